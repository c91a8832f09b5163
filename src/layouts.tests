// Every way to lay out an address's parts, for the tests that shouldn't depend on one.

pub type Part = street | house | postcode | town

pub fn orders(parts: [Part]) -> List<List<Part>> {
  if parts.is_empty() { return [[]] }
  parts.flat_map(last => orders(parts.filter(part => part != last)).map(rest => rest + [last]))
}

// All the orders, with and without the street and the town.
pub const layouts: List<List<Part>> = orders([:street, :house, :postcode, :town])
  + orders([:street, :house, :postcode])
  + orders([:house, :postcode, :town])
  + orders([:house, :postcode])

// A position in `layouts`.
pub type Layout = Int where 0 <= it < 38

pub data Address { street: Text, house: Text, postcode: Text, town: Text }

pub fn Address.part(self, part: Part) -> Str {
  match part {
    :street => @street
    :house => @house
    :postcode => @postcode
    :town => @town
  }
}

pub fn Address.laid_out(self, layout: [Part]) -> Text { layout.map(part => @part(part)).join(" ") }

expect Set.of(layouts).size == 38
