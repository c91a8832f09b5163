// Decides whether words have a whole postcode, half of one or none, and reads them that way.
import ./parser { postcodes_in }
import ./reading { Reading, Unreadable }
import ./register { Register }
import ./search { fits_door, rules_out_every_door }

fn on_registered_streets(register: Register, readings: [Reading]) -> List<Reading> {
  readings.filter_map(reading => {
    if register.names.recognizes_street(reading.place) { return reading }

    // A street that's inside the suffix only serves to say what's wrong. The same words mustn't
    // give a door both its street and its suffix, as they could on a street called Huis.
    named = try parser.with_street_from_suffix(register.names, reading)
    if fits_door(register, named) { none } else { named }
  })
}

// Four digits before the town only count as part of the street, the number or the suffix if a door
// fits that way, or if half a postcode would leave no registered street and house number.
fn without_whole_postcode(register: Register, words: [Text]) -> List<Reading> fails Unreadable {
  // No rival is lost: a reading of a registered street is only left out if it fits no door.
  claim every reading in parser.readings_with_half_postcode(register.names, words)
      + parser.readings_without_postcode(register.names, words) {
    if register.names.recognizes_street(reading.place) {
      rules_out_every_door(register.doors, reading) or (succeeds and result.has(reading))
    }
  }

  all_with_half = parser.readings_with_half_postcode(register.names, words)
  all_plain = parser.readings_without_postcode(register.names, words)
  with_half = all_with_half.filter(reading => register.names.recognizes_street(reading.place))
  plain = all_plain.filter(reading => register.names.recognizes_street(reading.place))
  if plain.any(reading => fits_door(register, reading)) { return with_half + plain }
  if with_half.any(reading => fits_door(register, reading)) { return with_half }

  unmatched_with_half = on_registered_streets(register, all_with_half)
  if not unmatched_with_half.is_empty() { return unmatched_with_half }
  if parser.is_street_without_number(register.names, words) { fail :no_number }

  unmatched = on_registered_streets(register, all_plain)
  if unmatched.is_empty() { fail :no_postcode }
  unmatched
}

// In "IJburglaan 1500 II", what looks like a postcode is a house number and its suffix. That only
// counts if the register lacks the postcode, the text has no other, and a door fits that way.
fn is_postcode_a_house(register: Register, words: [Text]) -> Bool {
  [(at, postcode)] = postcodes_in(words)[..] else return false
  if not register.lacks_postcode(:whole(postcode)) { return false }

  var readings = parser.readings_without_postcode(register.names, words)
    + parser.readings_with_half_postcode(register.names, words)
  readings.retain(
    reading => reading.number == postcode.digits and reading.suffix.first() == words[at + 1]
  )
  readings.any(reading => fits_door(register, reading))
}

// Returns the readings of one wording, in which every word counts.
pub fn readings_by_postcode(register: Register, words: [Text]) -> List<Reading> fails Unreadable {
  // Text that has a registered postcode is never read as if it had none.
  claim if succeeds and any (_, postcode) in postcodes_in(words) {
    any door in register.doors { door.postcode == postcode }
  } {
    result == parser.readings_with_postcode(register.names, words)
  }

  if is_postcode_a_house(register, words) { return without_whole_postcode(register, words) }

  parser.readings_with_postcode(register.names, words) catch :no_postcode {
    without_whole_postcode(register, words)
  }
}
