// Pins down limits that README.md and NOTES.md give. Some of these answers are unwelcome, and a
// change that mends one has to change those pages too.
import ./outcomes { outcome }
import ./register { Register }
import ./samples { register_of, sample_register, towns_json }

const awkward_rows = """
  ,Noord,12,,,1741BD,Schagen
  ,Hoofdstraat,1,,,9342PA,Een
  ,Oudegracht,12,A,BS,3511AN,Utrecht
  ,Kerkstraat,24,B,G,1017GC,Amsterdam
  ,Kerkstraat,26,X,2,1017GC,Amsterdam
  ,Tweede Lincoln Weg,1,,,1033SN,Amsterdam
  """

fn awkward_register() -> Register { sample_register(awkward_rows, `"Schagen": {}, "Een": {},`) }

test "a town's whole name can be read as a suffix, unless it follows the postcode" {
  register = awkward_register()
  expect outcome("Kerkstraat 12, Een, 1017 GC", register) == "Kerkstraat 12-1"
  expect outcome("Kerkstraat 12, 1017 GC Een", register).starts_with("town: ")
}

test "a label only covers the word straight after it" {
  register = awkward_register()
  expect outcome("Oudegracht 12 app. A1, Utrecht", register) == "Oudegracht 12A-BS"
  expect outcome("Oudegracht 12A app. 1, Utrecht", register).starts_with("unknown_suffix: ")
}

test "a town's word loses a dash that has a space after it" {
  register = register_of(
    ",Kerkstraat,18,,O,1017GC,Amsterdam",
    towns_json.replace(`"sous":`, `"- 1e etage": ["-O"], "sous":`),
  )
  expect outcome("1017GC 18 1e etage", register) == "Kerkstraat 18-O"
}

test "a floor can be read as a house letter and more" {
  register = awkward_register()
  expect outcome("1017GC 24 b.g.", register) == "Kerkstraat 24B-G"
  expect outcome("1017GC 26 XII", register) == "Kerkstraat 26X-2"
}

test "a street called Noord makes a province of the Holland straight after it" {
  register = awkward_register()
  expect outcome("1741 BD Schagen, 12 Noord, Holland", register) == "unknown_suffix: Noord 12"
  expect outcome("1741 BD Schagen, 12 Noord, Nederland", register) == "Noord 12"
  expect outcome("Noord 12, 1741 BD Schagen, Holland", register) == "Noord 12"
}

test "a number in a street's name is taken for a house number that's left out" {
  register = awkward_register()
  expect outcome("2e Helmersstraat, 1054 CH Amsterdam", register) == "street:  / "
  expect outcome("Tweede Helmersstraat, 1054 CH Amsterdam", register) == "no_number"
}

test "an acute accent or a backtick isn't an apostrophe" {
  register = awkward_register()
  expect outcome("Kerkstraat 10, 1017 GC A{each("´", "`")}dam", register).starts_with("town: ")
  expect outcome("Kerkstraat 10, 1017 GC A’dam", register) == "Kerkstraat 10"
}

test "a space in a town's name can make a postcode of half of one" {
  register = awkward_register()
  expect outcome("Kerkstraat 10, 1017 Am sterdam", register).starts_with("unknown_postcode: ")
  expect outcome("Kerkstraat 10, Am sterdam", register) == "Kerkstraat 10"
}

test "a name's own gap can be left out, or its ordinal shortened, but not both" {
  register = awkward_register()
  expect outcome("{each("Tweede Lincolnweg", "2e Lincoln weg")} 1, Amsterdam", register)
    == "Tweede Lincoln Weg 1"
  expect outcome("2e Lincolnweg 1, Amsterdam", register) == "no_postcode"
}

test "outside a name, words can't be run together" {
  text = each("Kerkstraat 10, 1017GCAmsterdam", "1017GC 12 beganegrond")
  expect outcome(text, awkward_register()).starts_with("unknown_suffix: ")
}
