// Tests addresses that have the country, or something that looks like it.
import ./layouts { Address, Layout, layouts }
import ./outcomes { ask, outcome }
import ./resolve { resolve }
import ./samples { register_of, spread_register, village_register }

test "an address may end with the country" {
  text = each(
    "Kerkstraat 12-2, 1017 GC Amsterdam, Nederland",
    "kerkstr 12 second floor, 1017gc amsterdam, the netherlands",
    "1017GC 12 II (NL)",
    "1017GC 12 II N.L.",
  )
  expect outcome(text) == "Kerkstraat 12-2"
}

test "NL may come straight before the postcode, whole or half" {
  text = each(
    "Kerkstraat 12 II, NL-1017 GC Amsterdam",
    "NL 1017GC 12-2",
    "Kerkstraat 12-2, NL-1017 Amsterdam, Holland",
    "Kerkstraat 12-2, NL -1017 GC",
  )
  expect outcome(text) == "Kerkstraat 12-2"
  expect outcome("Kerkstraat 12-2, NL-9999 ZZ Amsterdam").starts_with("unknown_postcode: ")
}

test "no prefix but one NL may come before the postcode" {
  prefix = each("BE", "B", "Nederland", "Holland", "NL-NL", "NL-BE", "BE-NL", "NLD")
  expect outcome("Kerkstraat 12-2, {prefix}-1017 GC Amsterdam").starts_with("unknown_suffix: ")
}

test "the country needs no postcode or town" {
  expect outcome("Oudegracht 12 bis, Utrecht, Netherlands") == "Oudegracht 12-BS"
  expect outcome("Laan van Nieuw Oost-Indië 12 first floor, The Hague, The Netherlands")
    == "Laan van Nieuw Oost-Indië 12A"
  expect outcome("Kerkstraat 12 rood, Nederland") == "choose Kerkstraat 12-RD"
}

test "the country settles no choice, even after an official spelling" {
  expect outcome("Kerkstraat 12, 1017 GC Amsterdam, NL")
    == "choose Kerkstraat 12-H, Kerkstraat 12-1, Kerkstraat 12-2, Kerkstraat 12-3A, Kerkstraat 12-3V"
  expect outcome("Kerkstraat 16-2, 1017 GC Amsterdam, Nederland")
    == "choose Kerkstraat 16-II, Kerkstraat 16-2"
}

test "the country doesn't hide what's wrong with an address" {
  house = "Kerkstraat 12-2, Kerkstraat 12-H, Kerkstraat 12-1, Kerkstraat 12-3A, Kerkstraat 12-3V"
  expect outcome("Prinsengracht 12-2, 1017 GC Amsterdam, Nederland")
    == "street: {house} / Prinsengracht 12-2"
  expect outcome("Kerkstraat 12-2, 1017 GC Haarlem, Nederland")
    == "town: {house} / Kerkstraat 12-RD, Kerkstraat 12-ZW"
  expect outcome("Kerkstraat 99, 1017 GC Amsterdam, Nederland") == "unknown_number: "
  expect outcome("Kerkstraat, Amsterdam, Nederland") == "no_number"
  expect outcome("Nederland") == "no_postcode"
}

test "another country, a province or the country twice is a disagreement about the town" {
  ending = each(
    "België",
    "BE",
    "Noord-Holland",
    "New Holland",
    "Caribisch Nederland",
    "Netherlands Antilles",
    "The Holland",
    "Nederland, NL",
    "NL, België",
    "België, NL",
  )
  expect outcome("Kerkstraat 12-2, 1017 GC Amsterdam, {ending}").starts_with("town: ")
}

table Ending      | text: Str {
  nothing         | ""
  nederland       | ", Nederland"
  netherlands     | " NETHERLANDS."
  the_netherlands | "\nthe  Netherlands"
  holland         | " - holland"
  code            | " (NL)"
}

table NlPrefix | text: Str {
  nothing      | ""
  dash         | "NL-"
  space        | "nl "
  touching     | "NL"
  long_dash    | "N.L. – "
}

// The star is where the prefix goes.
fn expect_same_reply(register: Register, text: Str, prefix: NlPrefix, ending: Ending) {
  with_country = text.replace("*", prefix.text) + ending.text
  plain = text.replace("*", "")
  expect (with_country, ask(with_country, register)) == (with_country, ask(plain, register))
}

// Returns every street with every house, so most of these addresses are wrong in some way.
fn addresses_in(postcode: Str, town: Str) -> List<Address> {
  streets: [Str] = [
    "Kerkstraat",
    "Tweede Weteringdwarsstraat",
    "IJburglaan",
    "Plein 1944",
    "Molenweg",
  ]
  houses: [Str] = ["10", "12", "12 II", "12 rood", "14-2", "16", "3 B", "20", "99", "1500 II", ""]
  streets.flat_map(street => houses.map(house => Address { street, house, postcode, town }))
}

test "the country changes no reply to text with a whole postcode" (
  layout: Layout,
  prefix: NlPrefix,
  ending: Ending,
) {
  register = spread_register()
  localities: [(Str, Str)] = [
    ("*1017 GA", "Amsterdam"),
    ("*1017sv", "Zwolle"),
    ("*1087BS", "A'dam"),
    ("*2511 BT", "Den Haag"),
    ("*9999 ZZ", "Haarlem"),
  ]

  for (postcode, town) in localities {
    for address in addresses_in(postcode, town) {
      expect_same_reply(register, address.laid_out(layouts[layout]), prefix, ending)
    }
  }
}

test "the country changes no reply to text with half a postcode, or none" (
  layout: Layout,
  prefix: NlPrefix,
  ending: Ending,
) {
  register = spread_register()
  for town in ["", "Amsterdam", "Zwolle", "*1017 Amsterdam", "*2511 Den Haag", "*9999 Haarlem"] {
    for address in addresses_in("", town) {
      expect_same_reply(register, address.laid_out(layouts[layout]), prefix, ending)
    }
  }
}

// These towns, and the streets, suffixes and postcodes below, look like the country.
const namesake_towns = """
  \{
    "Amsterdam": \{"also_called": ["Amsterdam-Noord"]},
    "Hoek van Holland": \{}, "Nederland": \{}, "Velsen-Noord": \{}
  }
  """

// An identifier says what's special about its door.
const namesake_rows = """
  10,Kerkstraat,10,,,1017GC,Amsterdam
  12,Kerkstraat,12,,,1017GC,Amsterdam
  12-NL,Kerkstraat,12,,NL,1017GC,Amsterdam
  14-NL,Kerkstraat,14,,NL,1017GC,Amsterdam
  16,Kerkstraat,16,,,1017GC,Amsterdam
  16-THE,Kerkstraat,16,,THE,1017GC,Amsterdam
  16-ZUID,Kerkstraat,16,,ZUID,1017GC,Amsterdam
  18,Kerkstraat,18,,,1017GC,Amsterdam
  1017,Kerkstraat,1017,,,1017GC,Amsterdam
  1500,Kerkstraat,1500,,,1017GC,Amsterdam
  in-NL,Kerkstraat,20,,,1017NL,Amsterdam
  plein,Plein 1944,3,,,1018AB,Amsterdam
  hof,Hof van Holland,10,,,1019AB,Amsterdam
  holland,Holland,18,,,1019AC,Amsterdam
  hoek,Kerkstraat,10,,,3151AA,Hoek van Holland
  village,Kerkstraat,10,,,8362AA,Nederland
  velsen,Kerkstraat,10,,,1951AA,Velsen-Noord
  """

fn namesake_register() -> Register { register_of(namesake_rows, namesake_towns) }

test "a street or a town keeps the Holland that it ends with" {
  register = namesake_register()
  country = each("", ", Holland", ", NL")
  expect outcome("Kerkstraat 10, {each("3151AA", "3151", "")} Hoek van Holland{country}", register)
    == "hoek"
  expect outcome("Kerkstraat 99, 3151AA Hoek van Holland{country}", register) == "unknown_number: "
  expect outcome("Kerkstraat 12, 1017GC Hoek van Holland{country}", register)
    == "town: 12, 12-NL / "
  expect outcome("1019AB 10 Hof van Holland{country}", register) == "hof"
  expect outcome("1017GC 10 Hof van Holland{country}", register) == "street: 10 / hof"
  expect outcome("1017GC 12 Hof van Holland{country}", register) == "street: 12, 12-NL / "
  expect outcome("Amsterdam, Hof van Holland{country}", register) == "no_number"
}

test "a town that's called Nederland turns nobody away, and is never a guess" {
  register = namesake_register()
  expect outcome("Kerkstraat 10, 1017GC {each("", "Amsterdam")} Nederland", register) == "10"
  expect outcome("Kerkstraat 99, 1017GC Amsterdam, Nederland", register) == "unknown_number: "
  expect outcome("Kerkstraat 10, {each("8362AA", "8362", "Nederland,")} Nederland", register)
    == "village"
  expect outcome("Kerkstraat 10, Nederland", register) == "choose 10, hoek, village, velsen"
}

test "a street that's called Holland disagrees with the postcode if it has the door" {
  register = namesake_register()
  expect outcome(each("1019AC 18 Holland", "Amsterdam 18 Holland"), register) == "holland"
  expect outcome("1017GC 18 Holland", register) == "street: 18 / holland"
  expect outcome("1017GC 10 Holland", register) == "10"
  expect outcome("Kerkstraat 18, 1017GC Holland", register) == "18"
}

test "a door with the country's words for its suffix is a rival" {
  register = namesake_register()
  expect outcome("1017GC 12 NL", register) == "choose 12, 12-NL"
  expect outcome("1017GC 16 The Netherlands", register) == "choose 16, 16-THE, 16-ZUID"
  expect outcome("1017GC 14 NL", register) == "14-NL"
  expect outcome("1017GC 12 NL, {each("NL", "Nederland")}", register) == "12-NL"
  expect outcome("1017GC 12 Nederland", register) == "12"

  expect outcome("Kerkstraat 12, NL-1017 {each("GC", "")} Amsterdam", register)
    == "choose 12, 12-NL"
  expect outcome("Kerkstraat 12-NL, 1017 GC Amsterdam", register) == "12-NL"
  expect outcome("Kerkstraat 12-NL, 1017 GC Amsterdam, NL", register) == "choose 12, 12-NL"
  expect outcome("Kerkstraat 12-NL, NL-1017 GC Amsterdam, NL", register) == "12-NL"
  expect outcome("Kerkstraat 14-NL, 1017 GC Amsterdam, NL", register) == "14-NL"
}

test "a postcode keeps its NL" {
  register = namesake_register()
  country = each("", ", NL", ", Nederland")
  expect outcome("Kerkstraat 20, {each("", "NL-")}1017 NL{country}", register) == "in-NL"
  expect outcome("Kerkstraat 1017 NL 1500 Amsterdam{country}", register) == "number:  / 1500"
  expect outcome("Kerkstraat 10, 1017 NL{country}", register)
    == "number:  / 10, hoek, village, velsen"
  expect outcome("Kerkstraat 18, 9999 NL{country}", register) == "unknown_postcode: 18"
  expect outcome("Amsterdam, Kerkstraat, 1017 NL{country}", register) == "no_number"
}

test "the country doesn't make a postcode of other digits" {
  register = namesake_register()
  expect outcome("{each("1017GC", "Amsterdam, Kerkstraat")} 1500, NL", register) == "1500"
  expect outcome("Kerkstraat 1500, NL-1017 {each("GC", "")} Amsterdam", register) == "1500"
  expect outcome("Kerkstraat 1502, NL-1017 {each("GC", "")} Amsterdam", register)
    == "unknown_number: "
  expect outcome(each("1017GC 1017, NL", "Kerkstraat 1017, NL-1017 GC"), register) == "1017"
  expect outcome("Amsterdam, 3 Plein 1944, NL", register) == "plein"
  expect outcome("Amsterdam, 99 Plein 1944, NL", register) == "unknown_number: "
}

test "NL isn't the country before other digits" {
  register = namesake_register()
  expect outcome("Kerkstraat NL 1500, Amsterdam", register) == "no_postcode"
  expect outcome("Kerkstraat NL 1500, 1017GC", register) == "street: 1500 / "
  expect outcome("NL 1500 Kerkstraat, Amsterdam", register) == "no_postcode"
  expect outcome("3 Plein NL 1944, Amsterdam", register) == "no_postcode"
  expect outcome("Amsterdam, Kerkstraat NL 1500, NL", register) == "no_number"
}

test "a province isn't the country, even if its first word could be part of the address" {
  register = namesake_register()
  expect outcome("Kerkstraat 10, 1017GC Amsterdam, Noord-Holland", register) == "town: 10 / "
  expect outcome("Amsterdam, Kerkstraat 16, Zuid-Holland", register)
    == "unknown_suffix: 16, 16-THE, 16-ZUID"
  expect outcome("Kerkstraat 10, 1017GC Amsterdam-Noord, Nederland", register) == "10"
  expect outcome("1017GC 16 Zuid, Nederland", register) == "16-ZUID"
}

test "a town's own Noord isn't a province" {
  register = namesake_register()
  expect outcome("Kerkstraat 10, {each("1951AA", "")} Velsen-Noord, Holland", register) == "velsen"
  expect outcome("Kerkstraat 99, 1951AA Velsen-Noord, Holland", register) == "unknown_number: "
}

test "a shortened province isn't a suffix and the country" {
  expect outcome(
    each("Haarlem, Kerkstraat 12, Z-Holland", "2011KW 12 Z-Holland"),
    village_register(),
  ) == "unknown_suffix: Kerkstraat 12-RD, Kerkstraat 12-ZW"
  expect outcome("1017GC 22 {each("N-Holland", "N. Holland")}", village_register())
    == "unknown_suffix: Kerkstraat 22, Kerkstraat 22N"
}

test "a house letter is no province if it touches its number, or isn't before Holland" {
  text =
    each("1017GC 22N, Holland", "1017GC 22 N, Nederland", "Kerkstraat 22 N, Amsterdam, Holland")
  expect outcome(text, village_register()) == "Kerkstraat 22N"
}

// A house with a door for each suffix that the start of a province could be taken for.
fn tempting_register() -> Register {
  cells: [Str] = [",", "N,", "Z,", ",ZUID", ",2", ",2N", ",2Z", "A,", "A,N", "A,Z"]
  register_of(cells.map(suffix => "\"{suffix}\",Dam,7,{suffix},2011AA,Haarlem\n").join(""))
}

table Gap  | text: Str {
  space    | " "
  comma    | ", "
  dash     | "-"
  dot      | "."
  bracket  | " ("
  line     | "\n"
  no_break | "\u{a0}"
}

test "no way to write the province gives a door, in any layout" (
  before: Gap,
  inside: Gap,
  has_prefix: Bool,
) {
  register = tempting_register()
  for house in ["7", "7-2", "7A"] {
    postcode = if has_prefix { "NL-2011 AA" } else { "2011AA" }
    address = Address { street: "Dam", house, postcode, town: "Haarlem" }
    for layout in layouts + [[:town, :street, :house], [:street, :house]] {
      for side in ["N", "n", "Z", "z", "Noord", "Zuid", "North", "South"] {
        text = "{address.laid_out(layout)}{before.text}{side}{inside.text}Holland"
        expect (text, resolve(register, text)) is (_, :unmatched(_))
      }
    }
  }
}

test "a letter that touches its number keeps its doors before Holland" (gap: Gap) {
  register = tempting_register()
  for start in ["2011AA", "NL-2011 AA", "Haarlem, Dam"] {
    for house in ["7N", "7z", "7-2N", "7 2Z"] {
      plain = resolve(register, "{start} {house}")
      expect plain is :found(_) | :choose(_)
      expect resolve(register, "{start} {house}{gap.text}Holland") == plain
    }
  }
}
