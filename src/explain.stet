// Says why text matched no door. It goes by the likeliest reading, which is safe because nothing
// here can settle on a door.
import ./door { Door }
import ./fit
import ./names
import ./reading { Reading, TypedPostcode }
import ./register { Position, Register }
import ./resolve { Candidate, are_distinct_doors }

// What was typed that doesn't go with the postcode. With `number`, the postcode covers part of the
// street, but not that house or flat.
pub type Subject = street | town | number

pub data Disagreement {
  about: Subject,
  postcode: TypedPostcode,
  by_postcode: List<Candidate>,  // the doors with that number if the postcode is right
  by_street: List<Candidate>,    // and if the street is
}

pub type Unknown = unknown_postcode | unknown_street | unknown_number | unknown_suffix

pub type Explanation =
  | disagreement(Disagreement)
  | not_found(reason: Unknown, nearby: List<Candidate>)

// Whether the suffix means anything in a town that these doors are in.
fn has_meaning(register: Register, positions: [Position], suffix: [Text]) -> Bool {
  var towns = Set<Text>()
  for position in positions {
    door = register.doors[position]
    if towns.add(door.street.town.name) and not door.meanings_of(suffix).is_empty() { return true }
  }

  false
}

// Prefers a postcode and then names that the register has, then a likely street, then a suffix that
// makes sense with no street, and then a house that the register has.
fn likelihood(register: Register, reading: Reading) -> (Bool, Int, Int, Bool, Bool, Bool) {
  positions = register.in_postcode(reading.postcode)
  (
    not register.lacks_postcode(reading.postcode),
    register.names.recognized_size(reading.place),
    Int(names.plausibility_as_street(reading.place.street)),
    reading.place.street.is_empty() and has_meaning(register, positions, reading.suffix),
    positions.any(position => register.doors[position].number == reading.number),
    positions.any(position => reading.place.agrees_with(register.doors[position].street)),
  )
}

fn with_number(register: Register, positions: [Position], reading: Reading) -> List<Candidate> {
  claim if positions.all_distinct(position => position) { are_distinct_doors(result, register) }
  claim every candidate in result {
    positions.has(candidate.position)
      and register.doors[candidate.position].number == reading.number
      and candidate.fit == fit.of_suffix(reading.suffix, register.doors[candidate.position])
  }

  claim every position in positions {
    if register.doors[position].number == reading.number {
      any candidate in result { candidate.position == position }
    }
  }

  var candidates = List<Candidate>(), matcher = fit.Matcher(reading.suffix)
  for at, position in positions {
    invariant every candidate in candidates { positions[..at].has(candidate.position) }

    door = register.doors[position]
    if door.number != reading.number { continue }
    candidates.push(Candidate { position, fit: matcher.fit(door) })
  }

  candidates
}

// A street was typed, and the postcode has doors, but none on that street.
pub spec fn street_disagrees(doors: [Door], reading: Reading) -> Bool {
  reading.place.street != ""
    and (any door in doors { fit.is_in_postcode(door, reading.postcode) })
    and every door in doors {
      not fit.is_in_postcode(door, reading.postcode) or not fit.is_on_street(door, reading.place)
    }
}

pub fn has_wrong_street(register: Register, reading: Reading) -> Bool {
  claim result == street_disagrees(register.doors, reading)

  positions = register.in_postcode(reading.postcode)
  not positions.is_empty()
    and not positions.any(
      position => reading.place.agrees_on_street(register.doors[position].street)
    )
}

// Whether the reading fits a door on a street that its postcode doesn't cover.
pub fn fits_door_elsewhere(register: Register, reading: Reading) -> Bool {
  has_wrong_street(register, reading)
    and with_number(register, register.at_house(reading.place, reading.number), reading)
      .any(candidate => candidate.fit is not :unrelated)
}

pub spec fn lists_distinct_doors(explanation: Explanation, register: Register) -> Bool {
  match explanation {
    :disagreement(found) => are_distinct_doors(found.by_postcode, register)
      and are_distinct_doors(found.by_street, register)
    :not_found(_, nearby) => are_distinct_doors(nearby, register)
  }
}

// The candidates are just the doors that have the reading's number on each side.
spec fn offers_both_sides(found: Disagreement, doors: [Door], reading: Reading) -> Bool {
  found.postcode == reading.postcode and every position, door in doors {
    has_number = door.number == reading.number
    is_in_town = fit.is_in_town(door, reading.place)
    (any candidate in found.by_postcode { candidate.position == position })
        == (has_number and fit.is_in_postcode(door, reading.postcode))
      and (any candidate in found.by_street { candidate.position == position })
        == (has_number and fit.is_on_street(door, reading.place) and is_in_town)
  }
}

// Whether the door is outside the postcode, but on a street with one of these neighbors in it. A
// street of the same name in another town is no reason to doubt the postcode.
fn is_further_along(
  doors: [Door],
  postcode: TypedPostcode,
  neighbors: [Position],
  door: Door,
) -> Bool {
  claim every position in neighbors {
    if not fit.is_in_postcode(door, postcode) and doors.get(position)?.street == door.street {
      result
    }
  }

  not postcode.covers(door) and neighbors.any(position => {
    street = doors[position].street
    street.key == door.street.key and street.town.name == door.street.town.name
  })
}

fn explain_without_postcode(register: Register, reading: Reading) -> Explanation {
  claim lists_distinct_doors(result, register)

  // The street is unknown just if the town lacks it, and then the other towns' doors are nearby.
  claim result is :not_found(reason, nearby)
    and (reason is :unknown_street) == (every door in register.doors {
      not (fit.is_on_street(door, reading.place) and fit.is_in_town(door, reading.place))
    })
    and every position, door in register.doors {
      (any candidate in nearby { candidate.position == position })
        == (door.number == reading.number
          and fit.is_on_street(door, reading.place)
          and (reason is :unknown_street or fit.is_in_town(door, reading.place)))
    }

  doors = register.doors
  place = reading.place
  positions = register.on_street(place)
  if not positions.any(position => place.agrees_with(doors[position].street)) {
    return :not_found(:unknown_street, with_number(register, positions, reading))
  }

  house = with_number(register, register.at_house(place, reading.number), reading)
  :not_found(if house.is_empty() { :unknown_number } else { :unknown_suffix }, house)
}

fn explain_reading(register: Register, reading: Reading) -> Explanation {
  claim lists_distinct_doors(result, register)
  claim if reading.postcode is :missing { result == explain_without_postcode(register, reading) }
  claim if result is :disagreement(found) { offers_both_sides(found, register.doors, reading) }
  claim if street_disagrees(register.doors, reading) {
    result is :disagreement(found) and found.about is :street
  }

  claim if result is :disagreement(found) and found.about is :street {
    street_disagrees(register.doors, reading)
  }

  // A door further along one of the postcode's streets is never said to be missing.
  claim if result is :not_found(_, _) {
    every door in register.doors {
      if not fit.is_in_postcode(door, reading.postcode) and fit.apart_from_postcode(reading, door) {
        every neighbor in register.doors {
          not fit.is_in_postcode(neighbor, reading.postcode) or neighbor.street != door.street
        }
      }
    }
  }

  if reading.postcode is :missing { return explain_without_postcode(register, reading) }

  Reading { postcode, place, .. } = reading
  doors = register.doors
  positions = register.in_postcode(postcode)
  by_street = with_number(register, register.at_house(place, reading.number), reading)
  if positions.is_empty() { return :not_found(:unknown_postcode, by_street) }

  by_postcode = with_number(register, positions, reading)
  disagreement = Disagreement { about: :street, postcode, by_postcode, by_street }
  prove offers_both_sides(disagreement, doors, reading)
  if has_wrong_street(register, reading) { return :disagreement(disagreement) }

  neighbors = positions.filter(position => place.agrees_with(doors[position].street))
  if neighbors.is_empty() {
    return :disagreement(Disagreement { ..disagreement, about: :town })
  }

  // A block of flats can have several postcodes, so the door may be in another though the house
  // is in this one.
  further_along = by_street.filter(
    candidate => is_further_along(doors, postcode, neighbors, doors[candidate.position])
  )

  if further_along.all(candidate => candidate.fit is :unrelated) {
    house = by_postcode.filter(candidate => reading.is_at_house_of(doors[candidate.position]))
    if not house.is_empty() { return :not_found(:unknown_suffix, house) }
    if by_postcode.is_empty() and further_along.is_empty() {
      return :not_found(:unknown_number, [])
    }
  }

  :disagreement(Disagreement { ..disagreement, about: :number })
}

// This reading's street disagrees, and each reading whose street doesn't has less to go on: its
// postcode isn't registered, or less of it is in names that are.
pub spec fn disagrees_and_leads(register: Register, readings: [Reading], reading: Reading) -> Bool {
  street_disagrees(register.doors, reading) and every other in readings {
    street_disagrees(register.doors, other)
      or (other.postcode is not :missing
        and every door in register.doors { not fit.is_in_postcode(door, other.postcode) })
      or register.names.recognized_size(other.place) < register.names.recognized_size(reading.place)
  }
}

pub spec fn likeliest_street_disagrees(register: Register, readings: [Reading]) -> Bool {
  any reading in readings { disagrees_and_leads(register, readings, reading) }
}

// The reading's street is registered in one of its postcode's towns.
pub spec fn is_street_in_town(doors: [Door], reading: Reading) -> Bool {
  any door in doors {
    fit.is_on_street(door, reading.place) and any neighbor in doors {
      fit.is_in_postcode(neighbor, reading.postcode)
        and neighbor.street.town.name == door.street.town.name
    }
  }
}

pub fn has_street_in_town(register: Register, reading: Reading) -> Bool {
  claim result == is_street_in_town(register.doors, reading)

  doors = register.doors
  towns =
    Set.of(register.in_postcode(reading.postcode).map(position => doors[position].street.town.name))
  prove every neighbor in doors {
    if fit.is_in_postcode(neighbor, reading.postcode) { towns.has(neighbor.street.town.name) }
  }

  register.on_street(reading.place).any(position => towns.has(doors[position].street.town.name))
}

// It is, and another reading takes part of its name for a street that the postcode covers.
pub spec fn is_longer_street_in_town(doors: [Door], readings: [Reading], reading: Reading) -> Bool {
  (any shorter in readings {
    shorter.postcode == reading.postcode
      and shorter.place.street != ""
      and reading.place.street.contains(shorter.place.street)
      and not street_disagrees(doors, shorter)
  }) and is_street_in_town(doors, reading)
}

fn has_longer_street_in_town(register: Register, readings: [Reading], reading: Reading) -> Bool {
  claim result == is_longer_street_in_town(register.doors, readings, reading)

  is_longer = readings.any(
    other => reading.includes_street_of(other) and not has_wrong_street(register, other)
  )
  is_longer and has_street_in_town(register, reading)
}

// Whether the text is best read as a street that the postcode doesn't cover, which either has the
// door, or is a longer street in the postcode's town. A shorter street doesn't count, or
// "12 Tweede Kerkstraat" with its own postcode would be doubted because there's a Kerkstraat 12-2.
pub fn names_street_elsewhere(register: Register, readings: [Reading]) -> Bool {
  claim if result { likeliest_street_disagrees(register, readings) }
  claim every reading in readings {
    if disagrees_and_leads(register, readings, reading)
        and (is_longer_street_in_town(register.doors, readings, reading)
          or any door in register.doors { fit.apart_from_postcode(reading, door) }) {
      result
    }
  }

  for reading in readings {
    positions = register.on_street(reading.place)
    if positions.is_empty() or not has_wrong_street(register, reading) { continue }
    has_door = positions.any(position => fit.apart_from_postcode(reading, register.doors[position]))
    if not has_door and not has_longer_street_in_town(register, readings, reading) { continue }

    size = register.names.recognized_size(reading.place)
    leads = readings.all(other => {
      register.names.recognized_size(other.place) < size
        or register.lacks_postcode(other.postcode)
        or has_wrong_street(register, other)
    })

    if leads {
      prove disagrees_and_leads(register, readings, reading)
      return true
    }
  }

  false
}

pub fn explain(register: Register, readings: [Reading]) -> Explanation {
  claim if likeliest_street_disagrees(register, readings) {
    result is :disagreement(found) and found.about is :street
  }

  claim if result is :disagreement(found) {
    any reading in readings {
      offers_both_sides(found, register.doors, reading)
        and (found.about is :street) == street_disagrees(register.doors, reading)
    }
  }

  claim lists_distinct_doors(result, register)

  likeliest = readings.max_by(reading => likelihood(register, reading))
    else panic("text with no reading is refused as unreadable")
  explain_reading(register, likeliest)
}
