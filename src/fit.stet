// How well typed text fits one door.
import ./conventions { Conventions, Meaning }
import ./door { Door }
import ./reading { Reading }
import ./suffix { Suffix }

// From best to worst. The text could mean the door in all but the last case.
pub type Fit =
  | exact
  | same_floor  // "third floor" for -3L
  | incomplete  // "12" for 12A
  | unrelated

fn of_meaning(conventions: Conventions, meaning: Meaning, registered: Suffix) -> Fit {
  if meaning.suffix == registered { return :exact }
  if not conventions.is_short_for(meaning.suffix, registered) { return :unrelated }
  if meaning.is_floor and meaning.suffix.letter == registered.letter {
    :same_floor
  } else {
    :incomplete
  }
}

fn better(a: Fit, b: Fit) -> Fit {
  if Int(a) <= Int(b) { a } else { b }
}

// The conventions are those of the door's own town, whichever town was typed.
pub fn of_suffix(words: [Text], door: Door) -> Fit {
  registered = door.suffix()
  conventions = door.street.town.conventions
  var best = Fit.unrelated
  for meaning in conventions.meanings(words) {
    best = better(best, of_meaning(conventions, meaning, registered))
  }

  best
}

// The reading has the door's postcode and number, and names no other street or town.
pub spec fn is_consistent(reading: Reading, door: Door) -> Bool {
  reading.postcode == door.postcode
    and reading.number == door.number
    and (reading.place.street == "" or reading.place.street == door.street.key)
    and (reading.place.town == "" or door.street.town.keys.has(reading.place.town))
}

pub fn of_readings(readings: [Reading], door: Door) -> Fit {
  claim result is :unrelated or any reading in readings { is_consistent(reading, door) }

  var best = Fit.unrelated
  for reading in readings {
    if reading.is_at_house_of(door) { best = better(best, of_suffix(reading.suffix, door)) }
  }

  best
}
