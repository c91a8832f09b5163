// All the registered doors, with the indexes that find them.
import ./door { Door, HouseNumber, Postcode }
import ./known_names { KnownNames }
import ./reading { Place, TypedPostcode }

// A door's position in `Register.doors`.
pub type Position = Size

pub type Register {
  pub readonly doors: List<Door> = [],
  pub readonly names: KnownNames = KnownNames(),
  ids: Set<Text> = Set(),
  by_spelling: Map<Text, Position> = Map(),
  by_postcode: Map<Postcode, List<Position>> = Map(),
  by_half_postcode: Map<u16, List<Position>> = Map(),
  by_street: Map<Text, List<Position>> = Map(),
}
  // Each door is found by its own spelling, and by no other text.
  claim every position, door in @doors { @by_spelling.get(door.spelling()) == position }
  claim every text, position in @by_spelling {
    position < @doors.size and @doors[position].spelling() == text
  }
  // A postcode's list has all of its doors.
  claim every position, door in @doors {
    @by_postcode.has(door.postcode) and @by_postcode[door.postcode].has(position)
  }
  claim every postcode, positions in @by_postcode {
    every position in positions {
      position < @doors.size and @doors[position].postcode == postcode
    }
  }
  // So has half a postcode's.
  claim every position, door in @doors {
    @by_half_postcode.has(door.postcode.digits)
      and @by_half_postcode[door.postcode.digits].has(position)
  }
  claim every digits, positions in @by_half_postcode {
    every position in positions {
      position < @doors.size and @doors[position].postcode.digits == digits
    }
  }
  // So has a street's.
  claim every position, door in @doors {
    @by_street.has(door.street.key) and @by_street[door.street.key].has(position)
  }
  claim every key, positions in @by_street {
    every position in positions {
      position < @doors.size and @doors[position].street.key == key
    }
  }
  // No list has a door twice, and no two doors have the same identifier.
  claim every _, positions in @by_postcode { positions.all_distinct(position => position) }
  claim every _, positions in @by_half_postcode { positions.all_distinct(position => position) }
  claim every _, positions in @by_street { positions.all_distinct(position => position) }
  claim every door in @doors { @ids.has(door.id) }
  claim @doors.all_distinct(door => door.id)

pub fn Register.new() -> Register { Register {} }

pub type Duplicate = id | address

pub fn Register.add(edit self, take door: Door) fails Duplicate {
  claim if succeeds { @doors == old @doors + [door] }

  spelling = door.spelling()
  if @ids.has(door.id) { fail :id }
  if @by_spelling.has(spelling) { fail :address }

  @ids.add(door.id)
  @by_spelling[spelling] = @doors.size
  @by_postcode.get_or_insert(door.postcode, []).push(@doors.size)
  @by_half_postcode.get_or_insert(door.postcode.digits, []).push(@doors.size)
  @by_street.get_or_insert(door.street.key, []).push(@doors.size)
  @names.add(door.street)
  @doors.push(door)
}

pub fn Register.spelled(self, text: Str) -> Position? {
  claim every position, door in @doors {
    if door.spelling() == text { result == position }
  }

  claim if result is some(position) {
    position < @doors.size and @doors[position].spelling() == text
  }

  @by_spelling.get(text)
}

pub fn Register.in_postcode(self, typed: TypedPostcode) -> [Position] {
  claim every position, door in @doors {
    if typed.covers(door) { result.has(position) }
  }

  claim every position in result { position < @doors.size and typed.covers(@doors[position]) }
  claim result.all_distinct(position => position)

  match typed {
    :whole(postcode) => @by_postcode.get(postcode) else []
    :half(digits) => @by_half_postcode.get(digits) else []
    :missing => []
  }
}

pub fn Register.lacks_postcode(self, typed: TypedPostcode) -> Bool {
  typed is not :missing and @in_postcode(typed).is_empty()
}

fn Register.with_street_key(self, key: Str) -> [Position] {
  claim every position, door in @doors {
    if door.street.key == key { result.has(position) }
  }

  claim every position in result {
    position < @doors.size and @doors[position].street.key == key
  }

  claim result.all_distinct(position => position)

  @by_street.get(key) else []
}

// Whether `on_street` has any doors, without gathering them.
pub fn Register.has_doors_on(self, place: Place) -> Bool {
  claim every door in @doors {
    if place.names_street(door.street) { result }
  }

  @by_street.has(place.street) or place.other_streets.any(key => @by_street.has(key))
}

// Covers each street that the typed one stands for, in all of the towns.
pub fn Register.on_street(self, place: Place) -> List<Position> {
  claim every position, door in @doors {
    if place.names_street(door.street) { result.has(position) }
  }

  claim every position in result {
    position < @doors.size and place.names_street(@doors[position].street)
  }

  claim result.all_distinct(position => position)

  var positions = copy @with_street_key(place.street)
  for key in place.other_streets {
    invariant every position in positions { position < @doors.size }
    invariant every position, door in @doors {
      positions.has(position)
        == (door.street.key == place.street
          or (place.other_streets.has(door.street.key) and not _rest.has(door.street.key)))
    }

    if key != place.street { positions.extend(@with_street_key(key)) }
  }

  positions
}

// Returns the doors with this number on the typed street, in the typed town or else in any.
pub fn Register.at_house(self, place: Place, number: HouseNumber) -> List<Position> {
  claim every position in result { position < @doors.size }
  claim every position, door in @doors {
    result.has(position)
      == (door.number == number
        and place.names_street(door.street)
        and place.agrees_with(door.street))
  }

  claim result.all_distinct(position => position)

  @on_street(place).filter(
    position => @doors[position].number == number and place.agrees_with(@doors[position].street)
  )
}
