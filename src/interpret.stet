// Turns text into the readings that count. country.stet gives its wordings, with and without the
// country, and postcodes.stet reads each of them. This keeps those that fit a door, and then
// namesakes.stet decides whether a name is a town's or a street's.
import ./country
import ./namesakes
import ./postcodes { readings_by_postcode }
import ./reading { Reading, Unreadable }
import ./register { Register }
import ./search { fits_door, fits_door_in_any_postcode, rules_out_every_door }
import ./street_check { has_wrong_street }

// This bounds the work for one datagram, and is far more than an address needs.
const max_words = 40

// Returns all of a wording's readings if one of them fits a door, and otherwise none. The door may
// be on a street that disagrees with the postcode, since the reply then has to say so.
fn readings_if_door_fits(register: Register, words: [Text]) -> List<Reading> {
  claim every reading in result {
    readings_by_postcode(register, words) returns _
      and readings_by_postcode(register, words).has(reading)
  }

  claim if readings_by_postcode(register, words) returns readings {
    every reading in readings {
      result.has(reading) or rules_out_every_door(register.doors, reading)
    }
  }

  readings = readings_by_postcode(register, words) catch _ { return [] }
  has_door = readings.any(reading => {
    fits_door(register, reading)
      or (has_wrong_street(register, reading) and fits_door_in_any_postcode(register, reading))
  })

  if has_door { readings } else { [] }
}

fn readings_in_any_wording(register: Register, typed: country.Typed) -> List<Reading>
    fails Unreadable {
  claim if succeeds and not country.is_mentioned(typed.words) {
    result == readings_by_postcode(register, typed.words)
  }

  // Each reading has all the words but the country's, and keeps a registered postcode.
  claim if succeeds {
    every reading in result {
      any wording in country.wordings(register, typed) + [copy typed.words] {
        country.keeps_all_but_country(wording, typed.words)
          and readings_by_postcode(register, wording) returns _
          and readings_by_postcode(register, wording).has(reading)
      }
    }
  }

  claim if succeeds and country.names_postcode_of(register.doors, typed.words) {
    every reading in result { reading.postcode is :whole(_) }
  }

  // No rival is lost: a reading of any wording is only left out if it fits no door.
  claim if typed.words.size <= 40 and country.is_mentioned(typed.words) {
    every wording in country.wordings(register, typed) {
      if readings_by_postcode(register, wording) returns readings {
        every reading in readings {
          rules_out_every_door(register.doors, reading) or (succeeds and result.has(reading))
        }
      }
    }
  }

  if typed.words.size > max_words { fail :too_long }
  if not country.is_mentioned(typed.words) { return readings_by_postcode(register, typed.words) }

  // The wordings that fit a door are rivals. If none does, the likeliest says what's wrong.
  wordings = country.wordings(register, typed)
  others = wordings[1..].flat_map(wording => readings_if_door_fits(register, wording))
  prove every at in 1..wordings.size {
    readings_if_door_fits(register, wordings[at]) returns _
      and every reading in readings_if_door_fits(register, wordings[at]) { others.has(reading) }
  }

  if others.is_empty() { return readings_by_postcode(register, wordings[0]) }
  readings_if_door_fits(register, wordings[0]) + others
}

pub fn readings_of(register: Register, text: Str) -> List<Reading> fails Unreadable {
  namesakes.decide(register, readings_in_any_wording(register, country.Typed(text)))
}
