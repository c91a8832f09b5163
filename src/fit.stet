// How well typed text fits one door.
import ./conventions { Conventions, Meaning }
import ./door { Door }
import ./reading { Place, Reading, TypedPostcode }
import ./suffix { Suffix, plainly_adds_to }
import ./towns { Town }

// From best to worst. The text could mean the door in all but the last case.
pub type Fit =
  | exact
  | doubtful    // "III" for I-2
  | same_floor  // "third floor" for -3L
  | incomplete  // "12" for 12A
  | unrelated

// The fit takes account of this meaning. It may be better, by another meaning or a town's floors.
pub spec fn allows_for(fit: Fit, meaning: Meaning, registered: Suffix) -> Bool {
  if meaning.suffix == registered {
    return fit is :exact or (meaning.is_doubtful and fit is :doubtful)
  }

  if not plainly_adds_to(registered, meaning.suffix) { return true }
  if meaning.is_floor and meaning.suffix.letter == registered.letter {
    fit is :exact | :doubtful | :same_floor
  } else {
    fit is not :unrelated
  }
}

fn of_meaning(conventions: Conventions, meaning: Meaning, registered: Suffix) -> Fit {
  if meaning.suffix == registered {
    return if meaning.is_doubtful { :doubtful } else { :exact }
  }

  if not conventions.is_short_for(meaning.suffix, registered) { return :unrelated }
  if meaning.is_floor and meaning.suffix.letter == registered.letter {
    :same_floor
  } else {
    :incomplete
  }
}

fn better(a: Fit, b: Fit) -> Fit {
  if Int(a) <= Int(b) { a } else { b }
}

fn of_meanings(meanings: [Meaning], door: Door) -> Fit {
  if meanings.is_empty() { return :unrelated }

  registered = door.suffix()
  var best = Fit.unrelated
  for meaning in meanings {
    best = better(best, of_meaning(door.street.town.conventions, meaning, registered))
  }

  best
}

pub fn of_suffix(words: [Text], door: Door) -> Fit {
  claim every meaning in door.meanings_of(words) { allows_for(result, meaning, door.suffix()) }
  claim if result is :exact {
    any meaning in door.meanings_of(words) {
      meaning.suffix == door.suffix() and not meaning.is_doubtful
    }
  }

  of_meanings(door.meanings_of(words), door)
}

// The suffix has been tried on the door, and doesn't fit it.
pub spec fn rules_out(words: [Text], door: Door) -> Bool {
  of_suffix(words, door) returns _ and of_suffix(words, door) is :unrelated
}

data LocalMeanings { town: Frozen<Town>, meanings: List<Meaning> }

// Fits one typed suffix to many doors, and works out its meanings just once for each town.
pub type Matcher { pub readonly words: List<Text>, by_town: Map<Text, LocalMeanings> = Map() }
  claim every _, local in @by_town {
    local.town.conventions.meanings(@words) returns _
      and local.meanings == local.town.conventions.meanings(@words)
  }

pub fn Matcher.new(words: [Text]) -> Matcher { Matcher { words } }

pub fn Matcher.fit(edit self, door: Door) -> Fit {
  claim @words == old @words
  claim of_suffix(@words, door) returns _ and result == of_suffix(@words, door)

  town = door.street.town
  if @by_town.get(town.name) is some(local) and local.town == town {
    return of_meanings(local.meanings, door)
  }

  meanings = door.meanings_of(@words)
  how = of_meanings(meanings, door)
  @by_town[town.name] = LocalMeanings { town, meanings }
  how
}

// The door is on a street that the typed one stands for.
pub spec fn is_on_street(door: Door, place: Place) -> Bool {
  door.street.key == place.street or place.other_streets.has(door.street.key)
}

// The door is in a town that the typed one stands for.
pub spec fn is_in_typed_town(door: Door, place: Place) -> Bool {
  door.street.town.keys.has(place.town)
    or any key in place.other_towns { door.street.town.keys.has(key) }
}

// No town was typed, or the door's was.
pub spec fn is_in_town(door: Door, place: Place) -> Bool {
  place.town == "" or is_in_typed_town(door, place)
}

pub spec fn is_in_postcode(door: Door, typed: TypedPostcode) -> Bool {
  typed == :whole(door.postcode) or typed == :half(door.postcode.digits)
}

// The reading has the door's number, and its whole postcode or its street. It names no other
// postcode, street or town.
pub spec fn is_consistent(reading: Reading, door: Door) -> Bool {
  (reading.postcode is :whole(_) or reading.place.street != "")
    and (reading.postcode is :missing or is_in_postcode(door, reading.postcode))
    and reading.number == door.number
    and (reading.place.street == "" or is_on_street(door, reading.place))
    and is_in_town(door, reading.place)
}

// The reading names the door's street, and could mean the door if it weren't for the postcode.
// Only claims use this.
pub fn apart_from_postcode(reading: Reading, door: Door) -> Bool {
  reading.number == door.number
    and reading.place.names_street(door.street)
    and reading.place.agrees_with(door.street)
    and of_suffix(reading.suffix, door) is not :unrelated
}

pub fn of_readings(readings: [Reading], door: Door) -> Fit {
  claim result is :unrelated or any reading in readings {
    is_consistent(reading, door)
      and of_suffix(reading.suffix, door) returns _
      and of_suffix(reading.suffix, door) is not :unrelated
  }

  // No reading, and no meaning that the door's own town gives it, is overlooked.
  claim every reading in readings {
    if is_consistent(reading, door) and door.meanings_of(reading.suffix) returns meanings {
      every meaning in meanings { allows_for(result, meaning, door.suffix()) }
    }
  }

  // An exact fit has the house and the whole suffix from one reading.
  claim if result is :exact {
    any reading in readings {
      is_consistent(reading, door) and any meaning in door.meanings_of(reading.suffix) {
        meaning.suffix == door.suffix() and not meaning.is_doubtful
      }
    }
  }

  var best = Fit.unrelated
  for reading in readings {
    if reading.is_at_house_of(door) { best = better(best, of_suffix(reading.suffix, door)) }
  }

  best
}
