// Tests streets whose names are easily taken for each other.
import ./layouts { Address, layouts }
import ./outcomes { listed, outcome }
import ./samples { lookalike_register, register_of, sample_register, spread_register }

test "pl. may stand for plaats as well as plein" {
  expect outcome("Kerkpl. 1, 1017GC", lookalike_register()) == "choose Kerkplein 1, Kerkplaats 1"
  expect outcome("Kerkpl. 3, 1017GC", lookalike_register()) == "choose Kerkplein 3, Kerkplaats 3A"
  expect outcome("Kerkpl. 2, 1017GC", lookalike_register()) == "Kerkplaats 2"
  expect outcome("Kerkpln 1, 1017GC", lookalike_register()) == "Kerkplein 1"
  expect outcome("Mariapl. 4, 3511LH", lookalike_register()) == "Mariaplaats 4"
  expect outcome("Mariaplein 4, 3511LH", lookalike_register()) == "street: Mariaplaats 4 / "
  expect outcome("Kerkpl. 1, 3511LH", lookalike_register())
    == "street:  / Kerkplein 1, Kerkplaats 1"
  expect outcome("4 Mariapl., second floor, 1017GC", lookalike_register())
    == "street:  / Mariaplaats 4"
}

type Ending = plein | plaats | plantsoen | straat

table Typed | stands_for: [Ending] {
  pl        | [:plein, :plaats, :plantsoen]
  pln       | [:plein]
  plein     | [:plein]
  plaats    | [:plaats]
  plantsoen | [:plantsoen]
}

// The star is where the ending goes.
table Shape | name: Str {
  joined    | "Kerk*"
  apart     | "Van Beuningen *"
  first     | "* van de Vrede"
  inside    | "2e Kerk* Noord"
}

data Home { ending: Ending, is_in_postcode: Bool, has_number: Bool, has_letter: Bool }

fn Home.id(self) -> Text {
  "{@ending.name} {@is_in_postcode} {@has_number} {@has_letter}"
}

fn Home.row(self, shape: Shape) -> Text {
  number = if @has_number { 7 } else { 8 }
  letter = if @has_letter { "A" } else { "" }
  postcode = if @is_in_postcode { "1012JS" } else { "1012ZZ" }
  "{@id()},{shape.name.replace("*", @ending.name)},{number},{letter},,{postcode},Amsterdam\n"
}

// A model of the answer for number 7 in 1012JS, which also has Dam 7. `meant` are the homes on the
// streets that were meant.
fn outcome_by_model(homes: [Home], meant: [Home]) -> Text {
  by_postcode = homes.filter(home => home.has_number and home.is_in_postcode).map(home => home.id())
  by_street = meant.filter(home => home.has_number).map(home => home.id())
  both_sides = "{listed(by_postcode + ["dam"])} / {listed(by_street)}"
  if not meant.any(home => home.is_in_postcode) { return "street: {both_sides}" }

  fits = meant.filter(home => home.has_number and home.is_in_postcode)
  if fits.is_empty() { return "number: {both_sides}" }
  for home in fits {
    if not home.has_letter and fits.all(other => other.ending == home.ending) { return home.id() }
  }

  "choose {listed(fits.map(home => home.id()))}"
}

test "an ending means every street that it can stand for, and no other" (
  homes: Set<Home>,
  shape: Shape,
) {
  register =
    register_of("dam,Dam,7,,,1012JS,Amsterdam\n" + homes.map(home => home.row(shape)).join(""))
  for typed in Typed.all {
    meant = homes.keys().filter(home => typed.stands_for.has(home.ending))
    street = shape.name.replace("*", typed.name)
    address = Address { street, house: "7", postcode: "1012JS", town: "Amsterdam" }
    for layout in layouts.filter(layout => layout.has(:street)) {
      // A street that the register lacks can't always be told from a suffix.
      if meant.is_empty() and layout[0] is not :street { continue }

      text = address.laid_out(layout)
      expect (text, outcome(text, register, :by_id))
        == (text, outcome_by_model(homes.keys(), meant))
    }
  }
}

test "each pl in a name has its own ending, and the other words keep theirs" {
  register = register_of(
    "a,Hofplaats bij het Plantsoen,7,,,1012JS,Amsterdam\n"
      + "b,Hofplein bij het Plantsoen,7,,,1012JS,Amsterdam"
  )
  expect outcome("Hofpl. bij het Pl. 7, 1012JS", register) == "choose a, b"
  expect outcome("Hofplaats bij het Pl. 7, 1012JS", register) == "a"
  expect outcome("Hofpln bij het Pl. 7, 1012JS", register) == "b"
  expect outcome("{"pl ".repeat(37)} 7, 1012JS", register) == "street: a, b / "
}

test "pl is only plein in a town's name, and in a street's registered name" {
  register = register_of("a,Kerkpl.,7,,,1012JS,Marktplaats", `{"Marktplaats": {}}`)
  expect outcome("{each("Kerkpl", "Kerkplein")} 7, 1012JS", register) == "a"
  expect outcome("Kerkplaats 7, 1012JS", register) == "street: a / "
  expect outcome("Kerkplein 7, 1012JS Marktpl", register) == "town: a / "
}

test "the start of a street's name isn't a floor, even if that street lacks the door" {
  expect outcome("16 {each("Tweede", "2e")} Weteringdwarsstraat, 1017SV", lookalike_register())
    == "street: Weteringdwarsstraat 16-2 / "

  expect outcome("Weteringdwarsstraat 16 tweede, 1017SV", lookalike_register())
    == "Weteringdwarsstraat 16-2"
  expect outcome("16-2 Weteringdwarsstraat, 1017SV", lookalike_register())
    == "Weteringdwarsstraat 16-2"
  expect outcome("12 Tweede Weteringdwarsstraat, 1017SW", lookalike_register())
    == "Tweede Weteringdwarsstraat 12"
}

test "a street isn't mistaken for a shorter one and a house number" {
  expect outcome(
    "Jol 12 3, 8243EB",
    sample_register(",Jol 12,3,,,8243EA,Utrecht\n,Jol,12,,,8243EB,Utrecht"),
  ) == "street:  / Jol 12 3"
}

test "the start of another door's street isn't taken for a suffix" {
  row = ",Tweede Kerkstraat,12,,,1017ZZ,Amsterdam"
  told = outcome(
    each("1017GC 12 Tweede Kerkstraat", "Tweede Kerkstraat 12, 1017GC"),
    sample_register(row),
  )
  expect told.starts_with("street: ")
  expect told.contains("Kerkstraat 12-2") and told.ends_with(" / Tweede Kerkstraat 12")
}

test "a longer street that's only in another town counts only if it has the door" {
  expect outcome(
    "1017GC 12 Tweede Kerkstraat",
    sample_register(",Tweede Kerkstraat,13,,,2011ZZ,Haarlem"),
  ) == "Kerkstraat 12-2"
  expect outcome(
    "1017GC 12 Tweede Kerkstraat",
    sample_register(",Tweede Kerkstraat,12,,,2011ZZ,Haarlem"),
  ).starts_with("street: ")
}

test "a suffix isn't doubted just because a street without that door has its name" {
  (text, door) = each(("1017GC 12 huis", "Kerkstraat 12-H"), ("12 huis Dam 1012JS", "Dam 12-H"))
  expect outcome(text, sample_register(",Huis,13,,,1017ZZ,Amsterdam\n,Dam,12,,H,1012JS,Amsterdam"))
    == door
}

test "a reading that goes with the postcode beats one that has a shorter street" {
  expect outcome(
    "1017ZZ 12 Tweede Kerkstraat",
    sample_register(",Tweede Kerkstraat,12,,,1017ZZ,Amsterdam"),
  ) == "Tweede Kerkstraat 12"
}

// Part of the longer street's name, with the house that's typed, reads as a door on the shorter.
table Overlap | longer: Str        | house: Str | shorter_door: Str {
  ordinal     | "Tweede Hofstraat" | "7"        | "Hofstraat,7,,2"
  digits      | "3e Hofstraat"     | "7"        | "Hofstraat,7,,III"
  unfinished  | "Tweede Hofstraat" | "7"        | "Hofstraat,7,,2A"
  side        | "Achter Oosteinde" | "7"        | "Oosteinde,7,,A"
  initial     | "A. Frankstraat"   | "7"        | "Frankstraat,7,A,"
  abbreviated | "Eerste Hofplaats" | "7"        | "Hofplantsoen,7,,1"
  numbered    | "Jol 12"           | "3"        | "Jol,12,,3"
}

test "a street in the postcode's town is never read as a shorter one, whatever doors it has" {
  overlap = each(Overlap.all)
  (number, letter) = each((overlap.house, ""), (overlap.house, "B"), ("99", ""))

  // The postcode is in two towns, and either counts.
  town = each("Amsterdam", "Haarlem")
  register = register_of(
    "shorter,{overlap.shorter_door},1012JS,Amsterdam\nborder,Grens,1,,,1012JS,Haarlem\n"
      + "longer,{overlap.longer},{number},{letter},,1012ZZ,{town}"
  )

  by_postcode = if overlap is :numbered { "" } else { "shorter" }
  by_street = if number == overlap.house { "longer" } else { "" }
  street = overlap.longer.replace("plaats", "pl.")
  address = Address { street, house: overlap.house, postcode: "1012JS", town }
  for layout in layouts.filter(layout => layout.has(:street)) {
    text = address.laid_out(layout)
    expect (text, outcome(text, register)) == (text, "street: {by_postcode} / {by_street}")
  }

  expect outcome(register.doors[0].spelling(), register) == "shorter"
}

test "a door whose suffix is part of a street that the postcode covers too is only offered" {
  overlap = each(Overlap.all.filter(overlap => overlap is not :numbered))
  register = register_of(
    "shorter,{overlap.shorter_door},1012JS,Amsterdam\nlonger,{overlap.longer},99,,,1012JS,Amsterdam"
  )

  street = overlap.longer.replace("plaats", "pl.")
  address = Address { street, house: "7", postcode: "1012JS", town: "Amsterdam" }
  for layout in layouts.filter(layout => layout.has(:street)) {
    text = address.laid_out(layout)
    expected = if text.contains("7 {street}") { "choose shorter" } else { "number: shorter / " }

    expect (text, outcome(text, register)) == (text, expected)
  }
}

test "a door is found if its suffix isn't typed as part of a longer street's name" {
  register = spread_register("2E,Weteringdwarsstraat,2,E,,1017SV,Amsterdam")
  expect outcome("16 Tweede Weteringdwarsstraat, 1017SV", register)
    == "choose Weteringdwarsstraat 16-2"
  expect outcome("Weteringdwarsstraat 16 tweede, 1017SV", register) == "Weteringdwarsstraat 16-2"
  expect outcome("16 tweede etage Weteringdwarsstraat, 1017SV", register)
    == "Weteringdwarsstraat 16-2"
  expect outcome("16 tweede 1017SV Weteringdwarsstraat", register) == "Weteringdwarsstraat 16-2"
  expect outcome("16-2 Weteringdwarsstraat, 1017SV", register) == "Weteringdwarsstraat 16-2"
  expect outcome("12 Tweede Weteringdwarsstraat, 1017SV", register)
    == "Tweede Weteringdwarsstraat 12"

  expect outcome("2e Weteringdwarsstraat, 1017SV", register) == "choose 2E"
  expect outcome("Weteringdwarsstraat 2e, 1017SV", register) == "2E"
}

test "a door is found if it takes just its number from a street's name, or all of that name" {
  register = register_of(
    "a,Jol,12,,3,1012JS,Amsterdam\nb,Jol 12,99,,,1012JS,Amsterdam\n"
      + "c,Jol,7,,H,1012JS,Amsterdam\nd,Huis,99,,,1012JS,Amsterdam"
  )
  expect outcome("Jol 12-3, 1012JS", register) == "a"
  expect outcome(each("1012JS 7 huis", "7 huis Jol 1012JS"), register) == "c"
}
