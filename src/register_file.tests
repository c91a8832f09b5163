import ./towns as town_file

const header = "id,street,number,letter,addition,postcode,town\n"

fn load(text: Str) -> Register { parse(text, town_file.parse(`{"Amsterdam": {}}`)) }

test "a row becomes a door with an official spelling" {
  register = load("{header}1,Dam,7,,,1012js,Amsterdam\n2, Dam ,7,a,02,1012 JS,Amsterdam\n")
  expect register.doors.map(door => door.spelling())
    == ["Dam 7, 1012 JS Amsterdam", "Dam 7a-02, 1012 JS Amsterdam"]
}

test "columns are found by name, between commas or semicolons" {
  text = "town;postcode;use;street;number;letter;addition;id\nAmsterdam;1012JS;home;Dam;7;;;1"
  expect load(text).spelled("Dam 7, 1012 JS Amsterdam") == 0
}

test "an identifier or an address can't be registered twice" {
  first = "{header}1,Dam,7,,,1012JS,Amsterdam\n"
  expect load("{first}1,Dam,8,,,1012JS,Amsterdam") fails BadRow {
    line: 3,
    problem: "an earlier row has the same id",
  }

  expect load("{first}2,Dam,7,,,1012 js,Amsterdam") fails BadRow {
    line: 3,
    problem: "an earlier row has the same address",
  }
}

test "a malformed postcode is refused" {
  postcode = each("", "0123AB", "1012", "1012J", "1012JSX", "10123S", "+012JS", "101éJS")
  expect load("{header}1,Dam,7,,,{postcode},Amsterdam") fails BadRow { line: 2, .. }
}

test "a malformed number, letter or addition is refused" {
  cells = each("0,,", "100000,,", "7a,,", "7,AB,", "7,1,", "7,,12345", "7,,1-2")
  expect load("{header}1,Dam,{cells},1012JS,Amsterdam") fails csv.RecordError { line: 2, .. }
}

test "every town needs an entry in the towns file" {
  expect load("{header}1,Dam,7,,,1506BC,Zaandam") fails BadRow {
    line: 2,
    problem: "Zaandam isn't in the towns file",
  }
}

test "a street can't begin with a line break" {
  expect load("{header}1,\"\nDam\",7,,,1012JS,Amsterdam") fails csv.RecordError {
    column: "street",
    ..,
  }
}
