// Decides which of a text's readings count, by how much of a postcode it has.
import ./reading { Reading, Unreadable }
import ./register { Register }
import ./resolve { any_door_fits }
import ./words { split }

fn without_postcode(register: Register, words: [Text]) -> List<Reading> fails Unreadable {
  readings = register.names.readings_without_postcode(words)
    .filter(reading => register.names.has_street_of(reading.place))
  if not any_door_fits(register, readings) { fail :no_postcode }
  readings
}

pub fn readings_of(register: Register, text: Str) -> List<Reading> fails Unreadable {
  words = split(text)
  register.names.readings_with_postcode(words) catch :no_postcode {
    without_postcode(register, words)
  }
}
