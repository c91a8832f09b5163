// Tries the country on registers whose streets, towns, suffixes and postcodes look like it.
import ./explain { explain }
import ./layouts { Address, layouts }
import ./resolve { Candidate, resolve }
import ./samples { register_of }

const lookalike_towns = """
  \{
    "Amsterdam": \{"also_called": ["Amsterdam-Noord"]},
    "Hoek van Holland": \{}, "Nederland": \{}, "Velsen-Noord": \{}
  }
  """

// An identifier says what's special about its door.
const lookalike_rows = """
  10,Kerkstraat,10,,,1017GC,Amsterdam
  12,Kerkstraat,12,,,1017GC,Amsterdam
  12-NL,Kerkstraat,12,,NL,1017GC,Amsterdam
  14-NL,Kerkstraat,14,,NL,1017GC,Amsterdam
  16,Kerkstraat,16,,,1017GC,Amsterdam
  16-THE,Kerkstraat,16,,THE,1017GC,Amsterdam
  16-ZUID,Kerkstraat,16,,ZUID,1017GC,Amsterdam
  18,Kerkstraat,18,,,1017GC,Amsterdam
  1017,Kerkstraat,1017,,,1017GC,Amsterdam
  1500,Kerkstraat,1500,,,1017GC,Amsterdam
  in-NL,Kerkstraat,20,,,1017NL,Amsterdam
  plein,Plein 1944,3,,,1018AB,Amsterdam
  hof,Hof van Holland,10,,,1019AB,Amsterdam
  holland,Holland,18,,,1019AC,Amsterdam
  hoek,Kerkstraat,10,,,3151AA,Hoek van Holland
  village,Kerkstraat,10,,,8362AA,Nederland
  velsen,Kerkstraat,10,,,1951AA,Velsen-Noord
  """

fn ids(register: Register, candidates: [Candidate]) -> Text {
  candidates.map(candidate => "{register.doors[candidate.position].id}").sorted().join(" ")
}

fn outcome(text: Str) -> Text {
  register = register_of(lookalike_rows, lookalike_towns)
  match resolve(register, text) {
    :found(position) => register.doors[position].id
    :choose(candidates) => "choose {ids(register, candidates)}"
    :unreadable(reason) => reason.name
    :unmatched(readings) => match explain(register, readings) {
      :disagreement(told) => "{told.about.name}: {ids(register, told.by_street)}"
      :not_found(reason, nearby) => "{reason.name}: {ids(register, nearby)}"
    }
  }
}

test "a street or a town keeps the Holland that it ends with" {
  country = each("", ", Holland", ", NL")
  expect outcome("Kerkstraat 10, {each("3151AA", "3151", "")} Hoek van Holland{country}") == "hoek"
  expect outcome("Kerkstraat 99, 3151AA Hoek van Holland{country}") == "unknown_number: "
  expect outcome("Kerkstraat 12, 1017GC Hoek van Holland{country}") == "town: "
  expect outcome("1019AB 10 Hof van Holland{country}") == "hof"
  expect outcome("1017GC 10 Hof van Holland{country}") == "street: hof"
  expect outcome("1017GC 12 Hof van Holland{country}") == "street: "
  expect outcome("Amsterdam, Hof van Holland{country}") == "no_number"
}

test "a town that's called Nederland turns nobody away, and is never a guess" {
  expect outcome("Kerkstraat 10, 1017GC {each("", "Amsterdam")} Nederland") == "10"
  expect outcome("Kerkstraat 99, 1017GC Amsterdam, Nederland") == "unknown_number: "
  expect outcome("Kerkstraat 10, {each("8362AA", "8362", "Nederland,")} Nederland") == "village"
  expect outcome("Kerkstraat 10, Nederland") == "choose 10 hoek velsen village"
}

test "a street that's called Holland disagrees with the postcode if it has the door" {
  expect outcome(each("1019AC 18 Holland", "Amsterdam 18 Holland")) == "holland"
  expect outcome("1017GC 18 Holland") == "street: holland"
  expect outcome("1017GC 10 Holland") == "10"
  expect outcome("Kerkstraat 18, 1017GC Holland") == "18"
}

test "a door with the country's words for its suffix is a rival" {
  expect outcome("1017GC 12 NL") == "choose 12 12-NL"
  expect outcome("1017GC 16 The Netherlands") == "choose 16 16-THE 16-ZUID"
  expect outcome("1017GC 14 NL") == "14-NL"
  expect outcome("1017GC 12 NL, {each("NL", "Nederland")}") == "12-NL"
  expect outcome("1017GC 12 Nederland") == "12"

  expect outcome("Kerkstraat 12, NL-1017 {each("GC", "")} Amsterdam") == "choose 12 12-NL"
  expect outcome("Kerkstraat 12-NL, 1017 GC Amsterdam") == "12-NL"
  expect outcome("Kerkstraat 12-NL, 1017 GC Amsterdam, NL") == "choose 12 12-NL"
  expect outcome("Kerkstraat 12-NL, NL-1017 GC Amsterdam, NL") == "12-NL"
  expect outcome("Kerkstraat 14-NL, 1017 GC Amsterdam, NL") == "14-NL"
}

test "a postcode keeps its NL" {
  country = each("", ", NL", ", Nederland")
  expect outcome("Kerkstraat 20, {each("", "NL-")}1017 NL{country}") == "in-NL"
  expect outcome("Kerkstraat 1017 NL 1500 Amsterdam{country}") == "number: 1500"
  expect outcome("Kerkstraat 10, 1017 NL{country}") == "number: 10 hoek velsen village"
  expect outcome("Kerkstraat 18, 9999 NL{country}") == "unknown_postcode: 18"
  expect outcome("Amsterdam, Kerkstraat, 1017 NL{country}") == "no_number"
}

test "the country doesn't make a postcode of other digits" {
  expect outcome("{each("1017GC", "Amsterdam, Kerkstraat")} 1500, NL") == "1500"
  expect outcome("Kerkstraat 1500, NL-1017 {each("GC", "")} Amsterdam") == "1500"
  expect outcome("Kerkstraat 1502, NL-1017 {each("GC", "")} Amsterdam") == "unknown_number: "
  expect outcome(each("1017GC 1017, NL", "Kerkstraat 1017, NL-1017 GC")) == "1017"
  expect outcome("Amsterdam, 3 Plein 1944, NL") == "plein"
  expect outcome("Amsterdam, 99 Plein 1944, NL") == "unknown_number: "
}

test "NL isn't the country before other digits" {
  expect outcome("Kerkstraat NL 1500, Amsterdam") == "no_postcode"
  expect outcome("Kerkstraat NL 1500, 1017GC") == "street: "
  expect outcome("NL 1500 Kerkstraat, Amsterdam") == "no_postcode"
  expect outcome("3 Plein NL 1944, Amsterdam") == "no_postcode"
  expect outcome("Amsterdam, Kerkstraat NL 1500, NL") == "no_number"
}

test "a province isn't the country, even if its first word could be part of the address" {
  expect outcome("Kerkstraat 10, 1017GC Amsterdam, Noord-Holland") == "town: "
  expect outcome("Amsterdam, Kerkstraat 16, Zuid-Holland") == "unknown_suffix: 16 16-THE 16-ZUID"
  expect outcome("Kerkstraat 10, 1017GC Amsterdam-Noord, Nederland") == "10"
  expect outcome("1017GC 16 Zuid, Nederland") == "16-ZUID"
}

test "a town's own Noord isn't a province" {
  expect outcome("Kerkstraat 10, {each("1951AA", "")} Velsen-Noord, Holland") == "velsen"
  expect outcome("Kerkstraat 99, 1951AA Velsen-Noord, Holland") == "unknown_number: "
}

// A house with a door for each suffix that the start of a province could be taken for.
fn tempting_register() -> Register {
  cells: [Str] = [",", "N,", "Z,", ",ZUID", ",2", ",2N", ",2Z", "A,", "A,N", "A,Z"]
  register_of(cells.map(suffix => "\"{suffix}\",Dam,7,{suffix},2011AA,Haarlem\n").join(""))
}

table Gap  | text: Str {
  space    | " "
  comma    | ", "
  dash     | "-"
  dot      | "."
  bracket  | " ("
  line     | "\n"
  no_break | "\u{a0}"
}

test "no way to write the province gives a door, in any layout" (
  before: Gap,
  inside: Gap,
  has_prefix: Bool,
) {
  register = tempting_register()
  for house in ["7", "7-2", "7A"] {
    postcode = if has_prefix { "NL-2011 AA" } else { "2011AA" }
    address = Address { street: "Dam", house, postcode, town: "Haarlem" }
    for layout in layouts + [[:town, :street, :house], [:street, :house]] {
      for side in ["N", "n", "Z", "z", "Noord", "Zuid", "North", "South"] {
        text = "{address.laid_out(layout)}{before.text}{side}{inside.text}Holland"
        expect (text, resolve(register, text)) is (_, :unmatched(_))
      }
    }
  }
}

test "a letter that touches its number keeps its doors before Holland" (gap: Gap) {
  register = tempting_register()
  for start in ["2011AA", "NL-2011 AA", "Haarlem, Dam"] {
    for house in ["7N", "7z", "7-2N", "7 2Z"] {
      plain = resolve(register, "{start} {house}")
      expect plain is :found(_) | :choose(_)
      expect resolve(register, "{start} {house}{gap.text}Holland") == plain
    }
  }
}
