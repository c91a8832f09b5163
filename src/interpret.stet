// Decides which of a text's readings count, by how much of a postcode it has, whether it has the
// country, and whether a name is a town's or a street's.
import ./country
import ./namesakes
import ./parser { postcodes_in }
import ./reading { Reading, Unreadable }
import ./register { Register }
import ./search { fits_door, fits_door_in_any_postcode, rules_out_every_door }
import ./street_check { has_wrong_street }
import ./words { has_letter_on_last_number, split }

// This bounds the work for one datagram, and is far more than an address needs.
const max_words = 40

fn on_registered_streets(register: Register, readings: [Reading]) -> List<Reading> {
  readings.filter_map(reading => {
    if register.names.recognizes_street(reading.place) { return reading }

    // A street that's inside the suffix only serves to say what's wrong. The same words mustn't
    // give a door both its street and its suffix, as they could on a street called Huis.
    named = try parser.with_street_from_suffix(register.names, reading)
    if fits_door(register, named) { none } else { named }
  })
}

// Four digits before the town only count as part of the street, the number or the suffix if a door
// fits that way, or if half a postcode would leave no registered street and house number.
fn without_whole_postcode(register: Register, words: [Text]) -> List<Reading> fails Unreadable {
  // No rival is lost: a reading of a registered street is only left out if it fits no door.
  claim every reading in parser.readings_with_half_postcode(register.names, words)
      + parser.readings_without_postcode(register.names, words) {
    if register.names.recognizes_street(reading.place) {
      rules_out_every_door(register.doors, reading) or (succeeds and result.has(reading))
    }
  }

  all_with_half = parser.readings_with_half_postcode(register.names, words)
  all_plain = parser.readings_without_postcode(register.names, words)
  with_half = all_with_half.filter(reading => register.names.recognizes_street(reading.place))
  plain = all_plain.filter(reading => register.names.recognizes_street(reading.place))
  if plain.any(reading => fits_door(register, reading)) { return with_half + plain }
  if with_half.any(reading => fits_door(register, reading)) { return with_half }

  unmatched_with_half = on_registered_streets(register, all_with_half)
  if not unmatched_with_half.is_empty() { return unmatched_with_half }
  if parser.is_street_without_number(register.names, words) { fail :no_number }

  unmatched = on_registered_streets(register, all_plain)
  if unmatched.is_empty() { fail :no_postcode }
  unmatched
}

// In "IJburglaan 1500 II", what looks like a postcode is a house number and its suffix. That only
// counts if the register lacks the postcode, the text has no other, and a door fits that way.
fn is_postcode_a_house(register: Register, words: [Text]) -> Bool {
  [(at, postcode)] = postcodes_in(words)[..] else return false
  if not register.lacks_postcode(:whole(postcode)) { return false }

  var readings = parser.readings_without_postcode(register.names, words)
    + parser.readings_with_half_postcode(register.names, words)
  readings.retain(
    reading => reading.number == postcode.digits and reading.suffix.first() == words[at + 1]
  )
  readings.any(reading => fits_door(register, reading))
}

pub fn readings_of_words(register: Register, words: [Text]) -> List<Reading> fails Unreadable {
  // Text that has a registered postcode is never read as if it had none.
  claim if succeeds and any (_, postcode) in postcodes_in(words) {
    any door in register.doors { door.postcode == postcode }
  } {
    result == parser.readings_with_postcode(register.names, words)
  }

  if is_postcode_a_house(register, words) { return without_whole_postcode(register, words) }

  parser.readings_with_postcode(register.names, words) catch :no_postcode {
    without_whole_postcode(register, words)
  }
}

// Returns all of a wording's readings if one of them fits a door, and otherwise none. The door may
// be on a street that disagrees with the postcode, since the reply then has to say so.
fn readings_with_door(register: Register, words: [Text]) -> List<Reading> {
  claim every reading in result {
    readings_of_words(register, words) returns _ and readings_of_words(register, words).has(reading)
  }

  claim if readings_of_words(register, words) returns readings {
    every reading in readings {
      result.has(reading) or rules_out_every_door(register.doors, reading)
    }
  }

  readings = readings_of_words(register, words) catch _ { return [] }
  has_door = readings.any(reading => {
    fits_door(register, reading)
      or (has_wrong_street(register, reading) and fits_door_in_any_postcode(register, reading))
  })

  if has_door { readings } else { [] }
}

fn readings_of_wordings(register: Register, words: [Text], has_letter: Bool) -> List<Reading>
    fails Unreadable {
  claim if succeeds and not country.is_mentioned(words) {
    result == readings_of_words(register, words)
  }

  // Each reading has all the words but the country's, and keeps a registered postcode.
  claim if succeeds {
    every reading in result {
      any wording in country.wordings(register, words, has_letter) + [copy words] {
        country.keeps_all_but_country(wording, words)
          and readings_of_words(register, wording) returns _
          and readings_of_words(register, wording).has(reading)
      }
    }
  }

  claim if succeeds and country.names_postcode_of(register.doors, words) {
    every reading in result { reading.postcode is :whole(_) }
  }

  // No rival is lost: a reading of any wording is only left out if it fits no door.
  claim if words.size <= 40 and country.is_mentioned(words) {
    every wording in country.wordings(register, words, has_letter) {
      if readings_of_words(register, wording) returns readings {
        every reading in readings {
          rules_out_every_door(register.doors, reading) or (succeeds and result.has(reading))
        }
      }
    }
  }

  if words.size > max_words { fail :too_long }
  if not country.is_mentioned(words) { return readings_of_words(register, words) }

  // The wordings that fit a door are rivals. If none does, the likeliest says what's wrong.
  wordings = country.wordings(register, words, has_letter)
  others = wordings[1..].flat_map(wording => readings_with_door(register, wording))
  prove every at in 1..wordings.size {
    readings_with_door(register, wordings[at]) returns _
      and every reading in readings_with_door(register, wordings[at]) { others.has(reading) }
  }

  if others.is_empty() { return readings_of_words(register, wordings[0]) }
  readings_with_door(register, wordings[0]) + others
}

pub fn readings_of(register: Register, text: Str) -> List<Reading> fails Unreadable {
  readings = readings_of_wordings(register, split(text), has_letter_on_last_number(text))
  namesakes.decide(register, readings)
}
