// Decides which of a text's readings count, by how much of a postcode it has.
import ./reading { Reading, Unreadable }
import ./register { Register }
import ./resolve { any_door_fits }
import ./words { split }

fn on_registered_streets(register: Register, readings: [Reading]) -> List<Reading> {
  readings.filter_map(reading => {
    if register.names.has_street_of(reading.place) { return reading }

    // A street that's inside the suffix only serves to say what's wrong. The same words mustn't
    // give a door both its street and its suffix, as they could on a street called Huis.
    named = try register.names.with_street_from_suffix(reading)
    if any_door_fits(register, [named]) { none } else { named }
  })
}

fn without_postcode(register: Register, words: [Text]) -> List<Reading> fails Unreadable {
  plain = on_registered_streets(register, register.names.readings_without_postcode(words))
  with_half = on_registered_streets(register, register.names.readings_with_half_postcode(words))
  if not with_half.is_empty() {
    // The digits only count as part of the street, the number or the suffix if a door fits that
    // way.
    return if any_door_fits(register, plain) { with_half + plain } else { with_half }
  }

  if register.names.is_street_without_number(words) and not any_door_fits(register, plain) {
    fail :no_number
  }

  if plain.is_empty() { fail :no_postcode }
  plain
}

pub fn readings_of(register: Register, text: Str) -> List<Reading> fails Unreadable {
  words = split(text)
  register.names.readings_with_postcode(words) catch :no_postcode {
    without_postcode(register, words)
  }
}
