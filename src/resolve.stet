// Decides whether typed text means one door, or leaves a choice. An official spelling comes first,
// then a street that the postcode doesn't cover, and then the doors that the text's readings fit.
import ./door { Door, is_same_house }
import ./fit { Fit }
import ./interpret { readings_of }
import ./reading { Reading, Unreadable }
import ./register { Position, Register }
import ./search { Candidate, are_distinct_doors, candidates_for }
import ./street_check { names_street_elsewhere }
import ./suffix { adds_to, plainly_adds_to }

pub type Resolution =
  | found(Position)
  | choose(List<Candidate>)
  | unmatched(List<Reading>)
  | unreadable(Unreadable)

// Doors in two postcodes only count as one house for text that has no whole postcode.
spec fn may_share_house(readings: [Reading], a: Door, b: Door) -> Bool {
  a.postcode == b.postcode or every reading in readings { reading.postcode is not :whole(_) }
}

// Text that is complete for one door isn't taken as an unfinished form of a longer one, so "12" is
// 12 even beside a 12A. Every other candidate is a rival.
fn gives_way(readings: [Reading], other: Door, other_fit: Fit, exact: Door) -> Bool {
  other_fit is :incomplete
    and other.extends(exact)
    and (other.postcode == exact.postcode
      or readings.all(reading => reading.postcode is not :whole(_)))
}

fn sole_door(doors: [Door], readings: [Reading], candidates: [Candidate]) -> Position? {
  exact = try candidates.first_where(candidate => candidate.fit is :exact)
  for other in candidates {
    if other.position == exact.position { continue }
    if not gives_way(readings, doors[other.position], other.fit, doors[exact.position]) {
      return none
    }
  }

  exact.position
}

// The reading takes no part of a longer town's name for its number or suffix, unless the rest is
// its street and the door is in that town anyway, as with "10A Dam" in A'dam.
spec fn splits_no_town(doors: [Door], reading: Reading) -> Bool {
  every longer in reading.longer_towns {
    reading.place.town == "" and every door in doors {
      if fit.is_consistent(reading, door) { fit.is_in_typed_town(door, longer) }
    }
  }
}

// A firm reading can find a door, where any other only offers it. It has a whole postcode or a
// town, since the person may live in a town that the register lacks. And its suffix has no part of
// the name of a longer street that's in its postcode or, without a whole one, in its town.
pub spec fn is_firm(doors: [Door], reading: Reading) -> Bool {
  (reading.postcode is :whole(_) or reading.place.town != "")
    and splits_no_town(doors, reading)
    and every longer in reading.longer_streets {
      every door in doors {
        if fit.is_on_street(door, longer) {
          not fit.is_in_postcode(door, reading.postcode)
            and (reading.postcode is :whole(_) or not fit.is_in_typed_town(door, reading.place))
        }
      }
    }
}

fn can_find(register: Register, reading: Reading) -> Bool {
  claim result == is_firm(register.doors, reading)

  goes_by_town = reading.postcode is not :whole(_)
  if goes_by_town and reading.place.town.is_empty() { return false }

  for longer in reading.longer_towns {
    if not reading.place.town.is_empty() { return false }
    for position in register.in_postcode(reading.postcode) {
      door = register.doors[position]
      if reading.is_at_house_of(door) and not longer.names_town(door.street.town) { return false }
    }
  }

  for longer in reading.longer_streets {
    for position in register.on_street(longer) {
      door = register.doors[position]
      if reading.postcode.covers(door) { return false }
      if goes_by_town and reading.place.names_town(door.street.town) { return false }
    }
  }

  true
}

// Whether a firm reading is among those that fit the door exactly.
fn is_named_firmly(register: Register, readings: [Reading], door: Door) -> Bool {
  claim if result and fit.of_readings(readings, door) returns :exact {
    any reading in readings {
      fit.is_consistent(reading, door)
        and is_firm(register.doors, reading)
        and any meaning in door.meanings_of(reading.suffix) {
          meaning.suffix == door.suffix() and not meaning.is_doubtful
        }
    }
  }

  // This usually saves working out the fit again.
  if readings.all(reading => not reading.is_at_house_of(door) or can_find(register, reading)) {
    return true
  }

  readings.any(reading => {
    reading.is_at_house_of(door)
      and can_find(register, reading)
      and fit.of_suffix(reading.suffix, door) is :exact
  })
}

fn settle(register: Register, readings: [Reading]) -> Resolution {
  // A door is found only if it fits exactly, and the whole register has no rival to it.
  claim if result is :found(found) {
    found < register.doors.size and fit.of_readings(readings, register.doors[found]) is :exact
  }

  claim if result is :found(found) {
    every position, door in register.doors {
      if fit.of_readings(readings, door) returns how {
        position == found
          or how is :unrelated
          or (how is :incomplete
            and door.extends(register.doors[found])
            and may_share_house(readings, door, register.doors[found]))
      }
    }
  }

  // The same, without relying on how a fit is worked out. One firm reading gives the found door's
  // house and its whole suffix, by a meaning that isn't doubtful. So nobody is sent to another
  // postcode, house, street or town than the one that they typed.
  claim if result is :found(found) {
    any reading in readings {
      fit.is_consistent(reading, register.doors[found])
        and is_firm(register.doors, reading)
        and any meaning in register.doors[found].meanings_of(reading.suffix) {
          meaning.suffix == register.doors[found].suffix() and not meaning.is_doubtful
        }
    }
  }

  // No meaning of any reading could be another door.
  claim if result is :found(found) {
    every position, door in register.doors {
      every reading in readings {
        if position != found and fit.is_consistent(reading, door) {
          if door.meanings_of(reading.suffix) returns meanings {
            every meaning in meanings {
              meaning.suffix != door.suffix()
                and if plainly_adds_to(door.suffix(), meaning.suffix) {
                  not (meaning.is_floor and meaning.suffix.letter == door.suffix().letter)
                    and is_same_house(door, register.doors[found])
                    and may_share_house(readings, door, register.doors[found])
                    and adds_to(door.suffix(), register.doors[found].suffix())
                }
            }
          }
        }
      }
    }
  }

  // A choice has every door that fits, and text isn't turned away while one does.
  claim every position, door in register.doors {
    if fit.of_readings(readings, door) returns how {
      how is :unrelated
        or result is :found(_)
        or (result is :choose(listed) and listed.has(Candidate { position, fit: how }))
    }
  }

  // It has no other door, and none twice.
  claim if result is :choose(listed) {
    not listed.is_empty() and are_distinct_doors(listed, register) and every candidate in listed {
      fit.of_readings(readings, register.doors[candidate.position]) is not :unrelated
    }
  }

  // Nobody is asked to choose when just one door fits, and a firm reading fits it exactly.
  claim if result is :choose([only]) {
    door = register.doors[only.position]
    every reading in readings {
      if fit.is_consistent(reading, door) and is_firm(register.doors, reading) {
        if fit.of_suffix(reading.suffix, door) returns how { how is not :exact }
      }
    }
  }

  candidates = candidates_for(register, readings)
  if candidates.is_empty() { return :unmatched(readings) }
  if sole_door(register.doors, readings, candidates) is some(position)
      and is_named_firmly(register, readings, register.doors[position]) {
    :found(position)
  } else {
    :choose(candidates)
  }
}

pub fn resolve(register: Register, text: Str) -> Resolution {
  // An address in its official spelling always resolves to itself.
  claim every position, door in register.doors {
    if door.spelling() == text { result is :found(found) and found == position }
  }

  // No other text is settled on one door while it fits another exactly.
  claim if result is :found(found) and register.doors[found].spelling() != text {
    every position, door in register.doors {
      if fit.of_readings(readings_of(register, text), door) returns how {
        position == found or how is not :exact
      }
    }
  }

  // All that `settle` promises holds for any other text that can be read, unless it names a street
  // that the postcode doesn't cover.
  claim if register.spelled(text) is none and readings_of(register, text) returns readings {
    if names_street_elsewhere(register, readings) {
      result is :unmatched(kept) and kept == readings
    } else {
      result == settle(register, readings)
    }
  }

  if register.spelled(text) is some(position) { return :found(position) }

  readings = readings_of(register, text) catch reason { return :unreadable(reason) }
  if names_street_elsewhere(register, readings) { return :unmatched(readings) }
  settle(register, readings)
}
