// The sample register, which the tests share with README.md.
import ./register { Register }
import ./register_file
import ./towns

pub const register_csv: Str = embed "../sample/register.csv"
pub const towns_json: Str = embed "../sample/towns.json"

pub fn sample_register(more_rows: Str = "") -> Register {
  register_file.parse(register_csv + more_rows, towns.parse(towns_json))
}

// A register with only these rows.
pub fn register_of(rows: Str, towns_file: Str = towns_json) -> Register {
  register_file.parse("{register_csv.cut('\n').0}\n{rows}", towns.parse(towns_file))
}

// These doors and streets are easily taken for each other.
const lookalike_rows = """
  1,Kerkstraat,10,,,1017GA,Amsterdam
  2,Kerkstraat,10,A,,1017GA,Amsterdam
  3,Kerkstraat,12,,1,1017GA,Amsterdam
  4,Kerkstraat,12,A,2,1017GA,Amsterdam
  5,Kerkstraat,12,I,2,1017GA,Amsterdam
  6,Kerkstraat,14,,3,1017GA,Amsterdam
  7,Kerkstraat,14,I,2,1017GA,Amsterdam
  8,Kerkstraat,20,I,II,1017GA,Amsterdam
  9,Kerkstraat,24,B,G,1017GA,Amsterdam
  10,Kerkplein,1,,,1017GC,Amsterdam
  11,Kerkplein,3,,,1017GC,Amsterdam
  12,Kerkplaats,1,,,1017GC,Amsterdam
  13,Kerkplaats,2,,,1017GC,Amsterdam
  14,Kerkplaats,3,A,,1017GC,Amsterdam
  15,Weteringdwarsstraat,16,,2,1017SV,Amsterdam
  16,Tweede Weteringdwarsstraat,12,,,1017SW,Amsterdam
  17,Mariaplaats,4,,,3511LH,Utrecht
  """

pub fn lookalike_register() -> Register { register_of(lookalike_rows) }

// These streets run through several postcodes and towns, and some numbers look like postcodes.
const spread_rows = """
  1,Kerkstraat,10,,,1017GA,Amsterdam
  2,Kerkstraat,12,,1,1017GA,Amsterdam
  3,Kerkstraat,12,,2,1017GA,Amsterdam
  4,Kerkstraat,14,,2,1017GA,Amsterdam
  5,Kerkstraat,20,,,1017GA,Amsterdam
  6,Kerkstraat,20,,1017,1017GA,Amsterdam
  7,Kerkstraat,10,A,,1017GB,Amsterdam
  8,Kerkstraat,14,,II,1018AB,Amsterdam
  9,Weteringdwarsstraat,16,,2,1017SV,Amsterdam
  10,Tweede Weteringdwarsstraat,12,,,1017SV,Amsterdam
  11,IJburglaan,1500,,2,1087BS,Amsterdam
  12,Kerkstraat,12,,ZW,2011KW,Haarlem
  13,Kerkstraat,12,,RD,2011KW,Haarlem
  14,Plein 1944,3,,,2511BT,'s-Gravenhage
  15,Plein 1944,3,B,,2511BT,'s-Gravenhage
  """

pub fn spread_register(more_rows: Str = "") -> Register {
  register_of("{spread_rows}\n{more_rows}")
}

const village_entries = """
  "Oosterblokker": \{},
  "Noordeinde": \{},
  "Valthermond": \{"floors": \{"2": ["-2"]}},
  "2e Valthermond": \{},
  """

// These names, or parts of them, can be read as something else.
const village_rows = """
  a,Oosterblokker,12,,,1696BA,Oosterblokker
  b,Oosterblokker,20,,,1696BB,Oosterblokker
  c,Kerkweg,12,,,1696AB,Oosterblokker
  d,Kerkweg,14,,,1696AB,Oosterblokker
  e,Noordeinde,10,,,2514GL,'s-Gravenhage
  f,Dorpsweg,1,,,1485EV,Noordeinde
  g,Dam,10,A,,1012JS,Amsterdam
  h,Zuiderdiep,12,,2,7876AA,Valthermond
  i,Zuiderdiep,2,E,,7876AA,Valthermond
  j,Zuiderdiep,14,,,7877AA,2e Valthermond
  k,Kerkstraat,22,,,1017GC,Amsterdam
  l,Kerkstraat,22,N,,1017GC,Amsterdam
  m,'t Hoogt,4,,,3512GW,Utrecht
  n,Lincolnweg,1,,,1033SN,Amsterdam
  o,Tiendeweg,1,,,2011BB,Haarlem
  p,Burgwal,1,,,2011BA,Haarlem
  """

// The sample, with those villages and rows added.
pub fn village_register(more_rows: Str = "") -> Register {
  register_file.parse(
    "{register_csv}{village_rows}\n{more_rows}",
    towns.parse("\{{village_entries}{towns_json.trim_prefix("\{")}"),
  )
}
