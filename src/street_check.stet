// Checks a typed street against the postcode, and decides when a disagreement between them
// outweighs a door that fits.
import ./door { Door }
import ./fit
import ./reading { Reading }
import ./register { Register }
import ./search { fits_door_in_any_postcode }

// A street was typed, and the postcode has doors, but none on that street.
pub spec fn street_disagrees(doors: [Door], reading: Reading) -> Bool {
  reading.place.street != ""
    and (any door in doors { fit.is_in_postcode(door, reading.postcode) })
    and every door in doors {
      not fit.is_in_postcode(door, reading.postcode) or not fit.is_on_street(door, reading.place)
    }
}

pub fn has_wrong_street(register: Register, reading: Reading) -> Bool {
  claim result == street_disagrees(register.doors, reading)

  positions = register.in_postcode(reading.postcode)
  not positions.is_empty()
    and not positions.any(
      position => reading.place.agrees_on_street(register.doors[position].street)
    )
}

// This reading's street disagrees, and each reading whose street doesn't has less to go on: its
// postcode isn't registered, or less of it is in names that are.
pub spec fn disagrees_and_leads(register: Register, readings: [Reading], reading: Reading) -> Bool {
  street_disagrees(register.doors, reading) and every other in readings {
    street_disagrees(register.doors, other)
      or (other.postcode is not :missing
        and every door in register.doors { not fit.is_in_postcode(door, other.postcode) })
      or register.names.recognized_size(other.place) < register.names.recognized_size(reading.place)
  }
}

pub spec fn likeliest_street_disagrees(register: Register, readings: [Reading]) -> Bool {
  any reading in readings { disagrees_and_leads(register, readings, reading) }
}

// The reading's street is registered in one of its postcode's towns.
pub spec fn is_street_in_town(doors: [Door], reading: Reading) -> Bool {
  any door in doors {
    fit.is_on_street(door, reading.place) and any neighbor in doors {
      fit.is_in_postcode(neighbor, reading.postcode)
        and neighbor.street.town.name == door.street.town.name
    }
  }
}

pub fn has_street_in_town(register: Register, reading: Reading) -> Bool {
  claim result == is_street_in_town(register.doors, reading)

  doors = register.doors
  towns =
    Set.of(register.in_postcode(reading.postcode).map(position => doors[position].street.town.name))
  prove every neighbor in doors {
    if fit.is_in_postcode(neighbor, reading.postcode) { towns.has(neighbor.street.town.name) }
  }

  register.on_street(reading.place).any(position => towns.has(doors[position].street.town.name))
}

// It is, and another reading takes part of its name for a street that the postcode covers.
pub spec fn is_longer_street_in_town(doors: [Door], readings: [Reading], reading: Reading) -> Bool {
  (any shorter in readings {
    shorter.postcode == reading.postcode
      and shorter.place.street != ""
      and reading.place.street.contains(shorter.place.street)
      and not street_disagrees(doors, shorter)
  }) and is_street_in_town(doors, reading)
}

fn has_longer_street_in_town(register: Register, readings: [Reading], reading: Reading) -> Bool {
  claim result == is_longer_street_in_town(register.doors, readings, reading)

  is_longer = readings.any(
    other => reading.includes_street_of(other) and not has_wrong_street(register, other)
  )
  is_longer and has_street_in_town(register, reading)
}

// Whether the text is best read as a street that the postcode doesn't cover, which either has the
// door, or is a longer street in the postcode's town. A shorter street doesn't count, or
// "12 Tweede Kerkstraat" with its own postcode would be doubted because there's a Kerkstraat 12-2.
pub fn names_street_elsewhere(register: Register, readings: [Reading]) -> Bool {
  claim if result { likeliest_street_disagrees(register, readings) }
  claim every reading in readings {
    if disagrees_and_leads(register, readings, reading)
        and (is_longer_street_in_town(register.doors, readings, reading)
          or any door in register.doors { fit.apart_from_postcode(reading, door) }) {
      result
    }
  }

  for reading in readings {
    if not register.has_doors_on(reading.place) or not has_wrong_street(register, reading) {
      continue
    }

    has_door = fits_door_in_any_postcode(register, reading)
    if not has_door and not has_longer_street_in_town(register, readings, reading) { continue }

    size = register.names.recognized_size(reading.place)
    leads = readings.all(other => {
      register.names.recognized_size(other.place) < size
        or register.lacks_postcode(other.postcode)
        or has_wrong_street(register, other)
    })

    if leads {
      prove disagrees_and_leads(register, readings, reading)
      return true
    }
  }

  false
}
