// The sample register, which the tests share with README.md.
import ./register { Register }
import ./register_file
import ./towns

pub const register_csv: Str = embed "../sample/register.csv"
pub const towns_json: Str = embed "../sample/towns.json"

pub fn sample_register(more_rows: Str = "") -> Register {
  register_file.parse(register_csv + more_rows, towns.parse(towns_json))
}

// A register with only these rows.
pub fn register_of(rows: Str, towns_file: Str = towns_json) -> Register {
  register_file.parse("{register_csv.cut('\n').0}\n{rows}", towns.parse(towns_file))
}
