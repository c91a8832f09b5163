// Searches the register for the doors that readings fit. It decides nothing about them.
import ./door { Door, Postcode }
import ./fit { Fit }
import ./reading { Reading }
import ./register { Position, Register }

pub data Candidate { position: Position, fit: Fit }

// Each candidate is a door of the register, and none is there twice.
pub spec fn are_distinct_doors(candidates: [Candidate], register: Register) -> Bool {
  (every candidate in candidates { candidate.position < register.doors.size })
    and candidates.all_distinct(candidate => candidate.position)
}

fn doors_in_postcodes(register: Register, readings: [Reading]) -> List<Position> {
  claim result.all_distinct(position => position)
  claim every position in result { position < register.doors.size }
  claim every position, door in register.doors {
    if any reading in readings { reading.postcode == :whole(door.postcode) } {
      result.has(position)
    }
  }

  var postcodes = List<Postcode>(), positions = List<Position>()
  for reading in readings {
    invariant every position in positions {
      position < register.doors.size and postcodes.has(register.doors[position].postcode)
    }

    invariant every position, door in register.doors {
      if postcodes.has(door.postcode) { positions.has(position) }
    }

    :whole(postcode) = reading.postcode else continue
    if postcodes.has(postcode) { continue }
    postcodes.push(postcode)
    positions.extend(register.in_postcode(reading.postcode))
  }

  positions
}

// Returns the doors on the reading's street that it could mean.
fn doors_on_street(register: Register, reading: Reading) -> List<Position> {
  claim every position in result { position < register.doors.size }
  claim every position, door in register.doors {
    if fit.is_on_street(door, reading.place) and fit.is_consistent(reading, door) {
      result.has(position) or fit.rules_out(reading.suffix, door)
    }
  }

  var positions = List<Position>(), matcher = fit.Matcher(reading.suffix)
  for position in register.at_house(reading.place, reading.number) {
    door = register.doors[position]
    if reading.is_at_house_of(door) and matcher.fit(door) is not :unrelated {
      positions.push(position)
    }
  }

  positions
}

fn doors_to_try(register: Register, readings: [Reading]) -> List<Position> {
  claim result.all_distinct(position => position)
  claim every position in result { position < register.doors.size }
  claim every position, door in register.doors {
    every reading in readings {
      if fit.is_consistent(reading, door) {
        result.has(position) or fit.rules_out(reading.suffix, door)
      }
    }
  }

  in_postcodes = doors_in_postcodes(register, readings)
  if readings.all(reading => reading.postcode is :whole(_)) { return in_postcodes }

  var positions = Set.of(in_postcodes)
  for at, reading in readings {
    invariant every position in in_postcodes { positions.has(position) }
    invariant every position, door in register.doors {
      every tried in readings[..at] {
        if fit.is_on_street(door, tried.place) and fit.is_consistent(tried, door) {
          positions.has(position) or fit.rules_out(tried.suffix, door)
        }
      }
    }

    positions.extend(doors_on_street(register, reading))
  }

  positions.keys()
}

// Returns every door that any of the readings could mean.
pub fn candidates_for(register: Register, readings: [Reading]) -> List<Candidate> {
  claim are_distinct_doors(result, register)
  claim every candidate in result {
    candidate.position < register.doors.size
      and candidate.fit is not :unrelated
      and fit.of_readings(readings, register.doors[candidate.position]) returns _
      and candidate.fit == fit.of_readings(readings, register.doors[candidate.position])
      and any reading in readings {
        fit.is_consistent(reading, register.doors[candidate.position])
      }
  }

  claim every position, door in register.doors {
    if fit.of_readings(readings, door) returns how {
      how is :unrelated or result.has(Candidate { position, fit: how })
    }
  }

  // A door that a reading could mean has been looked at.
  claim every door in register.doors {
    every reading in readings {
      if fit.is_consistent(reading, door) {
        fit.rules_out(reading.suffix, door) or fit.of_readings(readings, door) returns _
      }
    }
  }

  positions = doors_to_try(register, readings)
  var candidates = List<Candidate>()
  for at, position in positions {
    invariant every candidate in candidates { positions[..at].has(candidate.position) }
    invariant every tried in positions[..at] {
      fit.of_readings(readings, register.doors[tried]) returns _
    }

    invariant every tried in positions[..at] {
      if fit.of_readings(readings, register.doors[tried]) returns how {
        how is :unrelated or candidates.has(Candidate { position: tried, fit: how })
      }
    }

    how = fit.of_readings(readings, register.doors[position])
    if how is not :unrelated { candidates.push(Candidate { position, fit: how }) }
  }

  candidates
}

// The reading's suffix has been tried on each door at its address, and fits none.
pub spec fn rules_out_every_door(doors: [Door], reading: Reading) -> Bool {
  every door in doors {
    if fit.is_consistent(reading, door) { fit.rules_out(reading.suffix, door) }
  }
}

// Whether the reading could mean any door, with all of it taken as typed.
pub fn fits_door(register: Register, reading: Reading) -> Bool {
  claim result or rules_out_every_door(register.doors, reading)

  if reading.postcode is not :whole(_) { return not doors_on_street(register, reading).is_empty() }

  var matcher = fit.Matcher(reading.suffix)
  positions = register.in_postcode(reading.postcode)
  for at, position in positions {
    invariant every tried in positions[..at] {
      if fit.is_consistent(reading, register.doors[tried]) {
        fit.rules_out(reading.suffix, register.doors[tried])
      }
    }

    door = register.doors[position]
    if reading.is_at_house_of(door) and matcher.fit(door) is not :unrelated { return true }
  }

  false
}

// Whether it could mean a door on the street that it names, whatever that door's postcode is.
pub fn fits_door_in_any_postcode(register: Register, reading: Reading) -> Bool {
  claim if any door in register.doors { fit.apart_from_postcode(reading, door) } { result }

  var matcher = fit.Matcher(reading.suffix)
  positions = register.at_house(reading.place, reading.number)
  for position in positions {
    if matcher.fit(register.doors[position]) is not :unrelated { return true }
  }

  false
}
