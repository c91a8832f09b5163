// Decides between a town and a street that has its name, or part of it. "Oosterblokker 12, 1696 AB"
// can be read either way, and as a town it would fit number 12 on any street of the postcode.
import ./reading { Reading }
import ./register { Register }
import ./search { fits_door, fits_door_in_any_postcode, rules_out_every_door }
import ./street_check { has_street_in_town, has_wrong_street, is_street_in_town }
import ./words { is_apostrophes }

fn names_only_town(reading: Reading) -> Bool {
  reading.postcode is :whole(_)
    and reading.place.street.is_empty()
    and not reading.place.town.is_empty()
}

// Whether one reading has a registered street, and gets all of its names from the other's town.
fn are_namesakes(register: Register, as_street: Reading, as_town: Reading) -> Bool {
  (place, name) = (as_street.place, as_town.place.town)
  names_only_town(as_town)
    and as_street.postcode == as_town.postcode
    and register.names.recognizes_street(place)
    and (name.contains(place.street + place.town) or name.contains(place.town + place.street))
}

fn without_apostrophes(reading: Reading) -> Reading {
  Reading { ..reading, suffix: reading.suffix.filter(word => not is_apostrophes(word)) }
}

type Sense = street | town | either

fn sense(register: Register, as_street: Reading, as_town: Reading) -> Sense {
  if not are_namesakes(register, as_street, as_town) { return :either }
  if as_town.ends_with_town { return :town }

  // An apostrophe doesn't count here, or "10A' Dam" would be A'dam where "10A Dam" isn't.
  if fits_door_in_any_postcode(register, without_apostrophes(as_street)) { return :street }
  if as_street.place.street != as_town.place.town { return :town }
  if has_street_in_town(register, as_street) { :street } else { :either }
}

// A name that's taken for the town isn't reported as a street that the postcode doesn't cover.
fn without_mistaken_streets(register: Register, readings: [Reading]) -> List<Reading> {
  claim every reading in result { readings.has(reading) }
  claim every reading in readings {
    result.has(reading) or rules_out_every_door(register.doors, reading)
  }

  readings.filter(as_street => {
    is_town = readings.any(as_town => sense(register, as_street, as_town) is :town)
    not (is_town and has_wrong_street(register, as_street))
  })
}

// One reading's only name is a street in its postcode's town. The other takes that for the town,
// though it doesn't end the address straight after the postcode.
spec fn is_street_read_as_town(register: Register, as_street: Reading, as_town: Reading) -> Bool {
  as_town.postcode is :whole(_)
    and as_street.postcode == as_town.postcode
    and as_street.place.street == as_town.place.town
    and as_street.place.town == ""
    and as_town.place.street == ""
    and not as_town.ends_with_town
    and register.names.recognizes_street(as_street.place)
    and is_street_in_town(register.doors, as_street)
}

fn is_mistaken_town(register: Register, readings: [Reading], as_town: Reading) -> Bool {
  claim every as_street in readings {
    if is_street_read_as_town(register, as_street, as_town) { result }
  }

  names_only_town(as_town)
    and readings.any(as_street => sense(register, as_street, as_town) is :street)
}

// A mistaken town's door can be another's rival, but is never the only one.
fn without_mistaken_towns(register: Register, readings: [Reading]) -> List<Reading> {
  claim every reading in result { readings.has(reading) }
  claim every reading in readings {
    result.has(reading)
      or rules_out_every_door(register.doors, reading)
      or every kept in result { rules_out_every_door(register.doors, kept) }
  }

  // Such a street's name never gives a door just by being read as the town.
  claim every as_town in result {
    if any as_street in readings { is_street_read_as_town(register, as_street, as_town) } {
      any other in result {
        not is_mistaken_town(register, readings, other) and fits_door(register, other)
      }
    }
  }

  sound = readings.filter(reading => not is_mistaken_town(register, readings, reading))
  if sound.size == readings.size or not sound.any(reading => fits_door(register, reading)) {
    return sound
  }

  readings.filter(
    reading => not is_mistaken_town(register, readings, reading) or fits_door(register, reading)
  )
}

// Leaves out the readings that take a name in the wrong sense.
pub fn decide(register: Register, take readings: List<Reading>) -> List<Reading> {
  claim every reading in result { (old readings).has(reading) }

  // No choice is settled: a reading that fits a door is only left out if none that's kept fits one.
  claim every reading in old readings {
    result.has(reading)
      or rules_out_every_door(register.doors, reading)
      or every kept in result { rules_out_every_door(register.doors, kept) }
  }

  // All other text keeps its readings.
  claim if every reading in old readings {
    reading.postcode is not :whole(_) or reading.place.street != "" or reading.place.town == ""
  } {
    result == old readings
  }

  if not readings.any(reading => names_only_town(reading)) { return readings }
  without_mistaken_towns(register, without_mistaken_streets(register, readings))
}
