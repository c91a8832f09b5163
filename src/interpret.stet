// Decides which of a text's readings count, by how much of a postcode it has.
import ./reading { Reading, Unreadable, postcodes_in }
import ./register { Register }
import ./resolve { any_door_fits }
import ./words { split }

// This bounds the work for one datagram, and is far more than an address needs.
const max_words = 40

fn on_registered_streets(register: Register, readings: [Reading]) -> List<Reading> {
  readings.filter_map(reading => {
    if register.names.has_street_of(reading.place) { return reading }

    // A street that's inside the suffix only serves to say what's wrong. The same words mustn't
    // give a door both its street and its suffix, as they could on a street called Huis.
    named = try register.names.with_street_from_suffix(reading)
    if any_door_fits(register, [named]) { none } else { named }
  })
}

fn without_postcode(register: Register, words: [Text]) -> List<Reading> fails Unreadable {
  plain = on_registered_streets(register, register.names.readings_without_postcode(words))
  with_half = on_registered_streets(register, register.names.readings_with_half_postcode(words))
  if not with_half.is_empty() {
    // The digits only count as part of the street, the number or the suffix if a door fits that
    // way.
    return if any_door_fits(register, plain) { with_half + plain } else { with_half }
  }

  if register.names.is_street_without_number(words) and not any_door_fits(register, plain) {
    fail :no_number
  }

  if plain.is_empty() { fail :no_postcode }
  plain
}

// In "IJburglaan 1500 II", what looks like a postcode is a house number and its suffix. That only
// counts if the register lacks the postcode, the text has no other, and a door fits that way.
fn with_postcode_as_house(register: Register, words: [Text]) -> List<Reading>? {
  [(at, postcode)] = postcodes_in(words)[..] else return none
  if not register.lacks_postcode(:whole(postcode)) { return none }

  // All the readings are kept, since another may give a rival to that door.
  readings = without_postcode(register, words) catch _ { return none }
  as_house = readings.filter(
    reading => reading.number == postcode.digits and reading.suffix.first() == words[at + 1]
  )
  if any_door_fits(register, as_house) { readings } else { none }
}

pub fn readings_of(register: Register, text: Str) -> List<Reading> fails Unreadable {
  words = split(text)
  if words.size > max_words { fail :too_long }
  if with_postcode_as_house(register, words) is some(readings) { return readings }

  register.names.readings_with_postcode(words) catch :no_postcode {
    without_postcode(register, words)
  }
}
