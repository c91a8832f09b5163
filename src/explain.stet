// Says why text matched no door. It goes by the likeliest reading, which is safe because nothing
// here can settle on a door.
import ./door { Door }
import ./fit
import ./names
import ./reading { Reading, TypedPostcode }
import ./register { Position, Register }
import ./search { Candidate, are_distinct_doors }
import ./street_check { has_wrong_street, likeliest_street_disagrees, street_disagrees }

// What was typed that doesn't go with the postcode. With `number`, the postcode covers part of the
// street, but not that house or flat.
pub type Subject = street | town | number

pub data Disagreement {
  about: Subject,
  postcode: TypedPostcode,
  by_postcode: List<Candidate>,  // the doors with that number if the postcode is right
  by_street: List<Candidate>,    // and if the street is
}

pub type Unknown = unknown_postcode | unknown_street | unknown_number | unknown_suffix

pub type Explanation =
  | disagreement(Disagreement)
  | not_found(reason: Unknown, nearby: List<Candidate>)

// Whether the suffix means anything in a town that these doors are in.
fn has_meaning(register: Register, positions: [Position], suffix: [Text]) -> Bool {
  var towns = Set<Text>()
  for position in positions {
    door = register.doors[position]
    if towns.add(door.street.town.name) and not door.meanings_of(suffix).is_empty() { return true }
  }

  false
}

// Prefers a postcode and then names that the register has, then a likely street, then a suffix that
// makes sense with no street, and then a house that the register has.
fn likelihood(register: Register, reading: Reading) -> (Bool, Int, Int, Bool, Bool, Bool) {
  positions = register.in_postcode(reading.postcode)
  (
    not register.lacks_postcode(reading.postcode),
    register.names.recognized_size(reading.place),
    Int(names.plausibility_as_street(reading.place.street)),
    reading.place.street.is_empty() and has_meaning(register, positions, reading.suffix),
    positions.any(position => register.doors[position].number == reading.number),
    positions.any(position => reading.place.agrees_with(register.doors[position].street)),
  )
}

fn with_number(register: Register, positions: [Position], reading: Reading) -> List<Candidate> {
  claim if positions.all_distinct(position => position) { are_distinct_doors(result, register) }
  claim every candidate in result {
    positions.has(candidate.position)
      and register.doors[candidate.position].number == reading.number
      and candidate.fit == fit.of_suffix(reading.suffix, register.doors[candidate.position])
  }

  claim every position in positions {
    if register.doors[position].number == reading.number {
      any candidate in result { candidate.position == position }
    }
  }

  var candidates = List<Candidate>(), matcher = fit.Matcher(reading.suffix)
  for at, position in positions {
    invariant every candidate in candidates { positions[..at].has(candidate.position) }

    door = register.doors[position]
    if door.number != reading.number { continue }
    candidates.push(Candidate { position, fit: matcher.fit(door) })
  }

  candidates
}

pub spec fn lists_distinct_doors(explanation: Explanation, register: Register) -> Bool {
  match explanation {
    :disagreement(found) => are_distinct_doors(found.by_postcode, register)
      and are_distinct_doors(found.by_street, register)
    :not_found(_, nearby) => are_distinct_doors(nearby, register)
  }
}

// The candidates are just the doors that have the reading's number on each side.
spec fn offers_both_sides(found: Disagreement, doors: [Door], reading: Reading) -> Bool {
  found.postcode == reading.postcode and every position, door in doors {
    has_number = door.number == reading.number
    is_in_town = fit.is_in_town(door, reading.place)
    (any candidate in found.by_postcode { candidate.position == position })
        == (has_number and fit.is_in_postcode(door, reading.postcode))
      and (any candidate in found.by_street { candidate.position == position })
        == (has_number and fit.is_on_street(door, reading.place) and is_in_town)
  }
}

// Whether the door is outside the postcode, but on a street with one of these neighbors in it. A
// street of the same name in another town is no reason to doubt the postcode.
fn is_further_along(
  doors: [Door],
  postcode: TypedPostcode,
  neighbors: [Position],
  door: Door,
) -> Bool {
  claim every position in neighbors {
    if not fit.is_in_postcode(door, postcode) and doors.get(position)?.street == door.street {
      result
    }
  }

  not postcode.covers(door) and neighbors.any(position => {
    street = doors[position].street
    street.key == door.street.key and street.town.name == door.street.town.name
  })
}

fn explain_without_postcode(register: Register, reading: Reading) -> Explanation {
  claim lists_distinct_doors(result, register)

  // The street is unknown just if the town lacks it, and then the other towns' doors are nearby.
  claim result is :not_found(reason, nearby)
    and (reason is :unknown_street) == (every door in register.doors {
      not (fit.is_on_street(door, reading.place) and fit.is_in_town(door, reading.place))
    })
    and every position, door in register.doors {
      (any candidate in nearby { candidate.position == position })
        == (door.number == reading.number
          and fit.is_on_street(door, reading.place)
          and (reason is :unknown_street or fit.is_in_town(door, reading.place)))
    }

  doors = register.doors
  place = reading.place
  positions = register.on_street(place)
  if not positions.any(position => place.agrees_with(doors[position].street)) {
    return :not_found(:unknown_street, with_number(register, positions, reading))
  }

  house = with_number(register, register.at_house(place, reading.number), reading)
  :not_found(if house.is_empty() { :unknown_number } else { :unknown_suffix }, house)
}

fn explain_reading(register: Register, reading: Reading) -> Explanation {
  claim lists_distinct_doors(result, register)
  claim if reading.postcode is :missing { result == explain_without_postcode(register, reading) }
  claim if result is :disagreement(found) { offers_both_sides(found, register.doors, reading) }
  claim if street_disagrees(register.doors, reading) {
    result is :disagreement(found) and found.about is :street
  }

  claim if result is :disagreement(found) and found.about is :street {
    street_disagrees(register.doors, reading)
  }

  // A door further along one of the postcode's streets is never said to be missing.
  claim if result is :not_found(_, _) {
    every door in register.doors {
      if not fit.is_in_postcode(door, reading.postcode) and fit.apart_from_postcode(reading, door) {
        every neighbor in register.doors {
          not fit.is_in_postcode(neighbor, reading.postcode) or neighbor.street != door.street
        }
      }
    }
  }

  if reading.postcode is :missing { return explain_without_postcode(register, reading) }

  Reading { postcode, place, .. } = reading
  doors = register.doors
  positions = register.in_postcode(postcode)
  by_street = with_number(register, register.at_house(place, reading.number), reading)
  if positions.is_empty() { return :not_found(:unknown_postcode, by_street) }

  by_postcode = with_number(register, positions, reading)
  disagreement = Disagreement { about: :street, postcode, by_postcode, by_street }
  prove offers_both_sides(disagreement, doors, reading)
  if has_wrong_street(register, reading) { return :disagreement(disagreement) }

  neighbors = positions.filter(position => place.agrees_with(doors[position].street))
  if neighbors.is_empty() {
    return :disagreement(Disagreement { ..disagreement, about: :town })
  }

  // A block of flats can have several postcodes, so the door may be in another though the house
  // is in this one.
  further_along = by_street.filter(
    candidate => is_further_along(doors, postcode, neighbors, doors[candidate.position])
  )

  if further_along.all(candidate => candidate.fit is :unrelated) {
    house = by_postcode.filter(candidate => reading.is_at_house_of(doors[candidate.position]))
    if not house.is_empty() { return :not_found(:unknown_suffix, house) }
    if by_postcode.is_empty() and further_along.is_empty() {
      return :not_found(:unknown_number, [])
    }
  }

  :disagreement(Disagreement { ..disagreement, about: :number })
}

pub fn explain(register: Register, readings: [Reading]) -> Explanation {
  claim if likeliest_street_disagrees(register, readings) {
    result is :disagreement(found) and found.about is :street
  }

  claim if result is :disagreement(found) {
    any reading in readings {
      offers_both_sides(found, register.doors, reading)
        and (found.about is :street) == street_disagrees(register.doors, reading)
    }
  }

  claim lists_distinct_doors(result, register)

  likeliest = readings.max_by(reading => likelihood(register, reading))
    else panic("text with no reading is refused as unreadable")
  explain_reading(register, likeliest)
}
