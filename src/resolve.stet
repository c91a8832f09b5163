// Decides whether typed text means one door, or leaves a choice.
import ./door { Door, Postcode }
import ./fit { Fit }
import ./reading { Reading, Unreadable }
import ./register { Position, Register }

pub data Candidate { position: Position, fit: Fit }

pub type Resolution =
  | found(Position)
  | choose(List<Candidate>)
  | unmatched(List<Reading>)
  | unreadable(Unreadable)

// Returns every door that any of the readings could mean.
fn candidates_for(register: Register, readings: [Reading]) -> List<Candidate> {
  var postcodes = List<Postcode>(), candidates = List<Candidate>()
  for reading in readings { postcodes.push_unique(reading.postcode) }

  for postcode in postcodes {
    for position in register.in_postcode(postcode) {
      how = fit.of_readings(readings, register.doors[position])
      if how is not :unrelated { candidates.push(Candidate { position, fit: how }) }
    }
  }

  candidates
}

// Text that is complete for one door isn't taken as an unfinished form of a longer one, so "12" is
// 12 even beside a 12A. Every other candidate is a rival.
fn gives_way(other: Door, other_fit: Fit, exact: Door) -> Bool {
  other_fit is :incomplete and other.extends(exact)
}

fn sole_door(doors: [Door], candidates: [Candidate]) -> Position? {
  exact = try candidates.first_where(candidate => candidate.fit is :exact)
  for other in candidates {
    if other.position == exact.position { continue }
    if not gives_way(doors[other.position], other.fit, doors[exact.position]) { return none }
  }

  exact.position
}

pub fn resolve(register: Register, text: Str) -> Resolution {
  // An address in its official spelling always resolves to itself.
  claim every position, door in register.doors {
    if door.spelling() == text { result is :found(found) and found == position }
  }

  if register.spelled(text) is some(position) { return :found(position) }

  readings = register.names.readings(text) catch reason { return :unreadable(reason) }
  candidates = candidates_for(register, readings)
  if candidates.is_empty() { return :unmatched(readings) }
  if sole_door(register.doors, candidates) is some(position) {
    :found(position)
  } else {
    :choose(candidates)
  }
}
