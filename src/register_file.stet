// Reads the supplied register from CSV. One bad row refuses the whole file, because a door that's
// left out could make an ambiguous address look certain.
import csv
import ./door { Addition, Door, DoorId, HouseNumber, Letter, Name, Postcode, Street }
import ./register { Register }
import ./towns { Towns }

data Row is csv.Csv {
  id: DoorId,
  street: Name,
  number: HouseNumber,
  letter: Letter,
  addition: Addition,
  postcode: Text,
  town: Name,
}

pub data BadRow { line: Int, problem: Text }

BadRow is Shown {
  fn text(self) -> Text { "line {@line}: {@problem}" }
}

pub fn parse(text: Str, towns: Towns) -> Register {
  var streets = Map<(Text, Text), Frozen<Street>>()  // so that a street's doors share one copy
  var register = Register(), rows = csv.named_reader(text, csv.guess_separator(text))
  while rows.next() {
    line = rows.line
    row = rows.decode<Row>(csv.RecordOptions { trim_cells: true })
    postcode = Postcode.parse(row.postcode)
      else fail BadRow { line, problem: "the postcode must be like 1017GC" }

    // Without this, a town that's misspelled in one file would silently lose its conventions.
    town = towns.get(row.town)
      else fail BadRow { line, problem: "{row.town} isn't in the towns file" }
    street =
      streets.get_or_insert_by((row.street, row.town), () => Frozen.of(Street(row.street, town)))

    Row { id, number, letter, addition, .. } = take row
    register.add(Door { id, street, number, letter, addition, postcode }) catch duplicate {
      fail BadRow { line, problem: "an earlier row has the same {duplicate.name}" }
    }
  }

  register
}
