// The registers that several files of tests use. The sample is the one that README.md runs.
import ./register { Register }
import ./register_file
import ./towns

pub const register_csv: Str = embed "../sample/register.csv"
pub const towns_json: Str = embed "../sample/towns.json"

// A row with an empty identifier gets its street and house for one, as in "Kerkstraat 12A-2".
fn with_id(row: Str) -> Text {
  ["", street, number, letter, addition, ..] = row.split(',').list()[..] else return row
  "{street} {number}{letter}{if addition.is_empty() { "" } else { "-" }}{addition}{row}"
}

// A register with only these rows.
pub fn register_of(rows: Str, towns_file: Str = towns_json) -> Register {
  named = rows.lines().map(row => with_id(row)).join("\n")
  register_file.parse("{register_csv.cut('\n').0}\n{named}", towns.parse(towns_file))
}

// The sample's rows, with empty identifiers.
const sample_rows: Text =
  register_csv.lines()[1..].map(row => "{row.trim_prefix(row.cut(',').0)}\n").join("")

// `more_towns` has entries of a towns file, each followed by a comma.
pub fn sample_register(more_rows: Str = "", more_towns: Str = "") -> Register {
  register_of(sample_rows + more_rows, "\{{more_towns}{towns_json.trim_prefix("\{")}")
}

// These doors and streets are easily taken for each other.
const lookalike_rows = """
  ,Kerkstraat,10,,,1017GA,Amsterdam
  ,Kerkstraat,10,A,,1017GA,Amsterdam
  ,Kerkstraat,12,,1,1017GA,Amsterdam
  ,Kerkstraat,12,A,2,1017GA,Amsterdam
  ,Kerkstraat,12,I,2,1017GA,Amsterdam
  ,Kerkstraat,14,,3,1017GA,Amsterdam
  ,Kerkstraat,14,I,2,1017GA,Amsterdam
  ,Kerkstraat,20,I,II,1017GA,Amsterdam
  ,Kerkstraat,24,B,G,1017GA,Amsterdam
  ,Kerkplein,1,,,1017GC,Amsterdam
  ,Kerkplein,3,,,1017GC,Amsterdam
  ,Kerkplaats,1,,,1017GC,Amsterdam
  ,Kerkplaats,2,,,1017GC,Amsterdam
  ,Kerkplaats,3,A,,1017GC,Amsterdam
  ,Weteringdwarsstraat,16,,2,1017SV,Amsterdam
  ,Tweede Weteringdwarsstraat,12,,,1017SW,Amsterdam
  ,Mariaplaats,4,,,3511LH,Utrecht
  """

pub fn lookalike_register() -> Register { register_of(lookalike_rows) }

// These streets run through several postcodes and towns, and some numbers look like postcodes.
const spread_rows = """
  ,Kerkstraat,10,,,1017GA,Amsterdam
  ,Kerkstraat,12,,1,1017GA,Amsterdam
  ,Kerkstraat,12,,2,1017GA,Amsterdam
  ,Kerkstraat,14,,2,1017GA,Amsterdam
  ,Kerkstraat,20,,,1017GA,Amsterdam
  ,Kerkstraat,20,,1017,1017GA,Amsterdam
  ,Kerkstraat,10,A,,1017GB,Amsterdam
  ,Kerkstraat,14,,II,1018AB,Amsterdam
  ,Weteringdwarsstraat,16,,2,1017SV,Amsterdam
  ,Tweede Weteringdwarsstraat,12,,,1017SV,Amsterdam
  ,IJburglaan,1500,,2,1087BS,Amsterdam
  ,Kerkstraat,12,,ZW,2011KW,Haarlem
  ,Kerkstraat,12,,RD,2011KW,Haarlem
  ,Plein 1944,3,,,2511BT,'s-Gravenhage
  ,Plein 1944,3,B,,2511BT,'s-Gravenhage
  """

pub fn spread_register(more_rows: Str = "") -> Register {
  register_of("{spread_rows}\n{more_rows}")
}

const village_entries = """
  "Oosterblokker": \{},
  "Noordeinde": \{},
  "Valthermond": \{"floors": \{"2": ["-2"]}},
  "2e Valthermond": \{},
  """

// These names, or parts of them, can be read as something else.
const village_rows = """
  ,Oosterblokker,12,,,1696BA,Oosterblokker
  ,Oosterblokker,20,,,1696BB,Oosterblokker
  ,Kerkweg,12,,,1696AB,Oosterblokker
  ,Kerkweg,14,,,1696AB,Oosterblokker
  ,Noordeinde,10,,,2514GL,'s-Gravenhage
  ,Dorpsweg,1,,,1485EV,Noordeinde
  ,Dam,10,A,,1012JS,Amsterdam
  ,Zuiderdiep,12,,2,7876AA,Valthermond
  ,Zuiderdiep,2,E,,7876AA,Valthermond
  ,Zuiderdiep,14,,,7877AA,2e Valthermond
  ,Kerkstraat,22,,,1017GC,Amsterdam
  ,Kerkstraat,22,N,,1017GC,Amsterdam
  ,'t Hoogt,4,,,3512GW,Utrecht
  ,Lincolnweg,1,,,1033SN,Amsterdam
  ,Tiendeweg,1,,,2011BB,Haarlem
  ,Burgwal,1,,,2011BA,Haarlem
  """

// The sample, with those villages and rows added.
pub fn village_register(more_rows: Str = "") -> Register {
  sample_register("{village_rows}\n{more_rows}", village_entries)
}
