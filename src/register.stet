// All the registered doors, with the indexes that find them.
import ./door { Door }

// A door's position in `Register.doors`.
pub type Position = Size

pub type Register {
  pub readonly doors: List<Door> = [],
  ids: Set<Text> = Set(),
  by_spelling: Map<Text, Position> = Map(),
}

pub fn Register.new() -> Register { Register {} }

pub type Duplicate = id | address

pub fn Register.add(edit self, take door: Door) fails Duplicate {
  spelling = door.spelling()
  if @ids.has(door.id) { fail :id }
  if @by_spelling.has(spelling) { fail :address }

  @ids.add(door.id)
  @by_spelling[spelling] = @doors.size
  @doors.push(door)
}

pub fn Register.spelled(self, text: Str) -> Position? { @by_spelling.get(text) }
