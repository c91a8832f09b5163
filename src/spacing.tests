// Tests that spaces and apostrophes between the letters of a name don't matter.
import ./layouts { Address, Layout, layouts }
import ./outcomes { outcome }
import ./register { Register }
import ./samples { register_of, village_register }

test "a space in a name doesn't turn its address away" {
  expect outcome("Laan van Nieuw Oost-Indië 12, 2593 BT s' Gravenhage", village_register())
    == "Laan van Nieuw Oost-Indië 12"
  expect outcome("t' Hoogt 4, 3512 GW Utrecht", village_register()) == "'t Hoogt 4"
  expect outcome("Lincoln weg 1, 1033 SN Amsterdam", village_register()) == "Lincolnweg 1"
  expect outcome("Tiende weg 1, 2011BB Haarlem", village_register()) == "Tiendeweg 1"
  expect outcome("Burg wal 1, Haarlem", village_register()) == "Burgwal 1"
}

// Pieces of these look like abbreviations, or are.
table Name    | official: Str                 | short: Str {
  ending      | "Lincolnweg"                  | "Lincolnwg"
  ordinal     | "Tiendeweg"                   | "Tiendewg."
  title       | "Burgwal"                     | "Burgwal"
  article     | "'t Hoogt"                    | "t Hoogt"
  titled      | "Professor van Drostlaan"     | "Prof. v. Drostln"
  abbreviated | "St. Vaastgracht"             | "Sint Vaastgr"
  numbered    | "Tweede Kaplanstraat"         | "2de Kaplanstr."
  dated       | "5 Decemberplein"             | "5 Decemberpln"
  apart       | "Burgemeester Lincoln Singel" | "Burg. Lincoln Sngl"
}

table Gap    | text: Str {
  space      | " "
  apostrophe | "'"
  after      | "' "
  before     | " ’"
  both       | " ‘ "
}

type Gaps = List<(u8, Gap)> where it.size <= 4

fn with_gaps(name: Str, gaps: Gaps) -> Text {
  var text: Text = name
  for (choice, gap) in gaps {
    places = List
      .filled_by(text.size - 1, at => at + 1)
      .filter(at => text[at - 1].is_letter() and text[at].is_letter())
    text.insert(places[Int(choice) % places.size], gap.text)
  }

  text
}

// Each name is a street in Ede, and a town with a street called Dam.
fn names_register() -> Register {
  rows = Name.all.map(name => {
    "street {name.name},{name.official},7,,,6711AA,Ede\n"
      + "town {name.name},Dam,7,,,{2000 + Int(name)}AA,{name.official}\n"
  })

  towns = Name.all.map(name => ", \"{name.official}\": \{}")
  register_of(rows.join(""), "\{\"Ede\": \{}{towns.join("")}}")
}

fn expect_found_as(register: Register, name: Name, typed: Str, layout: Layout) {
  on_street = Address { street: typed, house: "7", postcode: "6711AA", town: "Ede" }
  in_town = Address { street: "Dam", house: "7", postcode: "{2000 + Int(name)}AA", town: typed }
  var expected: List<(Text, Text)> = [
    ("{typed} 7, Ede", "street {name.name}"),
    ("Dam 7, {typed}", "town {name.name}"),
  ]

  if layouts[layout].size == 4 {
    expected.push((on_street.laid_out(layouts[layout]), "street {name.name}"))
    expected.push((in_town.laid_out(layouts[layout]), "town {name.name}"))
  }

  for (text, id) in expected { expect (text, outcome(text, register)) == (text, id) }
}

test "a street or a town is found with gaps between any of its letters" (
  gaps: Gaps,
  layout: Layout,
) {
  register = names_register()
  for name in Name.all {
    for spelling in [name.official, name.short] {
      expect_found_as(register, name, with_gaps(spelling, gaps), layout)
    }
  }
}

test "a street or a town is found with its own spaces left out" (gaps: Gaps, layout: Layout) {
  register = names_register()
  for name in Name.all {
    expect_found_as(register, name, with_gaps(name.official.replace(" ", ""), gaps), layout)
  }
}

test "a town after half a postcode may have a gap" {
  expect outcome("Dam 7, 2000 Lincoln weg", names_register()) == "town ending"
}

const twin_rows = """
  burgwal,Burgwal,1,,,2011BA,Haarlem
  mayor,Burgemeester Wal,1,,,2011BA,Haarlem
  mayor-2,Burgemeester Wal,2,,,2011BA,Haarlem
  tithe,Tiendeweg,1,,,2011BB,Haarlem
  tenth,Tiende Weg,1,,,2011BC,Haarlem
  burgh,Dam,1,,,4328AA,Burgh
  initial,Dam,1,,,4329AA,Burgemeester H
  """

test "words that could name two streets or towns have the doors of both" {
  register = register_of(twin_rows, `{"Haarlem": {}, "Burgh": {}, "Burgemeester H": {}}`)
  expect outcome("Burg wal 1, {each("Haarlem", "2011BA")}", register, :by_id)
    == "choose burgwal, mayor"
  expect outcome("Burg wal 2, Haarlem", register) == "mayor-2"
  expect outcome("{each("Tiende weg", "Tiendeweg")} 1, Haarlem", register, :by_id)
    == "choose tenth, tithe"
  expect outcome("Tiende weg 1, 2011BB", register) == "tithe"
  expect outcome("Dam 1, Burg h", register, :by_id) == "choose burgh, initial"
}

test "a piece of a word is no abbreviation in the register, or where it's typed without a gap" {
  register = register_of(twin_rows, `{"Haarlem": {}, "Burgh": {}, "Burgemeester H": {}}`)
  expect outcome("Burgwal 1, Haarlem", register) == "burgwal"
  expect outcome("Burgemeester Wal 1, Haarlem", register) == "mayor"
  expect outcome("10e weg 1, Haarlem", register) == "tenth"
  expect outcome("Dam 1, Burgh", register) == "burgh"
}
