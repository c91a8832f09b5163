// A registered dwelling. Its parts have the forms that the national register, the BAG, gives them.
import ./conventions { Meaning }
import ./names
import ./suffix { Suffix, adds_to, plainly_adds_to }
import ./towns { Town }

pub type DoorId = Text where 1 <= it.size <= 64, "must be 1 to 64 bytes"

// A request is trimmed, so a spelling with white space at either end could never be asked for.
pub type Name = Text
  where 1 <= it.size <= 200 and it == it.trim(),
    "must be 1 to 200 bytes, with no white space around it"

pub type HouseNumber = Int where 1 <= it <= 99_999

pub type Letter = Text
  where it.size <= 1 and it.bytes.all(byte => byte.is_letter()), "must be one letter, or empty"

pub const max_addition_size = 4

pub type Addition = Text
  where it.size <= max_addition_size and it.bytes.all(byte => byte.is_letter() or byte.is_digit()),
    "must be at most 4 letters and digits"

pub type Postcode { pub readonly digits: u16, first: u8, second: u8 }

pub fn postcode_digits(word: [u8]) -> u16? {
  if word.size != 4 or word[0] == '0' { return none }
  u16.of(try word.parse_digits(10))
}

pub fn Postcode.of(digits: [u8], letters: [u8]) -> Postcode? {
  number = try postcode_digits(digits)
  [first, second] = letters.upper_ascii()[..] else return none
  if not first.is_letter() or not second.is_letter() { return none }
  Postcode { digits: number, first, second }
}

// Reads "1017GC" or "1017 GC".
pub fn Postcode.parse(text: [u8]) -> Postcode? {
  Postcode.of(try text.slice(0, 4), (try text.slice(4, text.size)).trim())
}

pub fn Postcode.spelling(self) -> Text { "{@digits} {Char(@first)}{Char(@second)}" }

pub data Street { name: Name, key: Text, town: Frozen<Town> }

pub fn Street.new(name: Name, town: Frozen<Town>) -> Street {
  Street { name, key: names.key_of(name), town }
}

pub data Door {
  id: DoorId,
  street: Frozen<Street>,
  number: HouseNumber,
  letter: Letter,
  addition: Addition,
  postcode: Postcode,
}

// The official spelling, such as "Kerkstraat 12A-2, 1017 GC Amsterdam".
pub fn Door.spelling(self) -> Text {
  claim result.trim() == result

  dash = if @addition.is_empty() { "" } else { "-" }
  "{@street.name} {@number}{@letter}{dash}{@addition}, {@postcode.spelling()} {@street.town.name}"
}

pub fn Door.suffix(self) -> Suffix { Suffix.of(@letter, @addition) }

// What a typed suffix could mean here. The conventions are those of the door's own town, whichever
// town was typed.
pub fn Door.meanings_of(self, words: [Text]) -> List<Meaning> {
  @street.town.conventions.meanings(words)
}

// A house may be in several postcodes.
pub spec fn is_same_house(a: Door, b: Door) -> Bool {
  a.street.town.name == b.street.town.name
    and a.street.name == b.street.name
    and a.number == b.number
}

// Whether this door's address is the other's with more added, as 12A-1 is to 12A and to 12.
pub fn Door.extends(self, other: Door) -> Bool {
  claim if result {
    is_same_house(self, other) and adds_to(@suffix(), other.suffix())
  }

  claim if is_same_house(self, other) and plainly_adds_to(@suffix(), other.suffix()) { result }

  @street.town.name == other.street.town.name
    and @street.name == other.street.name
    and @number == other.number
    and @street.town.conventions.is_short_for(other.suffix(), @suffix())
}

const decimal_digits = ascii_set("0123456789")

// A key that sorts a house's doors by letter and then by addition, with 2 before 10.
pub fn Door.list_order(self) -> (Text, Int, Text) {
  addition = @suffix().addition
  (@letter.lower_ascii(), addition.skip(0, decimal_digits), addition)
}
