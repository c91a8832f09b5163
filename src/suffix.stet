// What follows a house number, in a form that can be compared.
import ./door { max_addition_size }
import ./words { is_number, split }

// Both parts are in lower case, and the addition's numbers have no leading zeros.
pub data Suffix { letter: Text = "", addition: Text = "" }

pub fn without_leading_zeros(word: Str) -> Text {
  if is_number(word) and word.to_int() is some(number) { "{number}" } else { word }
}

pub fn Suffix.of(letter: Str, addition: Str) -> Suffix {
  Suffix {
    letter: letter.lower_ascii(),
    addition: split(addition).map(word => without_leading_zeros(word)).join(""),
  }
}

pub fn Suffix.is_empty(self) -> Bool { @letter.is_empty() and @addition.is_empty() }

fn ends_with_digit(text: [u8]) -> Bool { text.last() is some(byte) and byte.is_digit() }
fn starts_with_digit(text: [u8]) -> Bool { text.first() is some(byte) and byte.is_digit() }
fn is_roman(byte: u8) -> Bool { byte is 'i' | 'v' | 'x' }

// Whether putting one straight after the other would make a different number of the first, as 1 and
// 2 make 12, and I and V make IV.
pub fn runs_together(first: [u8], second: [u8]) -> Bool {
  if ends_with_digit(first) and starts_with_digit(second) { return true }
  start = if first.find_last_where(byte => not is_roman(byte)) is some(at) { at + 1 } else { 0 }
  if start == first.size or second.is_empty() { return false }

  joined = concat([first[start..], second[..1]])
  units = joined[joined.skip(0, "x")..]
  ["", "i", "ii", "iii", "iv", "v", "vi", "vii", "viii", "ix"].any(numeral => numeral == units)
}

// Returns none if no door could have the result.
pub fn Suffix.followed_by(self, next: Suffix) -> Suffix? {
  if not next.letter.is_empty() and not @is_empty() { return none }
  if runs_together(@addition, next.addition) { return none }
  if @addition.size + next.addition.size > max_addition_size { return none }
  Suffix { letter: @letter + next.letter, addition: @addition + next.addition }
}

// The claims' own terms, which share no code with `is_short_for`. `full` keeps all of `short` and
// adds to it, without making another number of it.
pub spec fn adds_to(full: Suffix, short: Suffix) -> Bool {
  size = short.addition.size
  full != short
    and (short.letter == "" or short.letter == full.letter)
    and short.addition.bytes.is_prefix_of(full.addition.bytes)
    and not (0 < size < full.addition.size
      and full.addition[size - 1].is_digit()
      and full.addition[size].is_digit())
}

// It also isn't just more letters after letters, which only a town's floors can tell apart.
pub spec fn plainly_adds_to(full: Suffix, short: Suffix) -> Bool {
  size = short.addition.size
  adds_to(full, short)
    and (not (0 < size < full.addition.size)
      or full.addition[size - 1].is_digit()
      or full.addition[size].is_digit())
}

// Whether this is `full` with its letter or the end of its addition left out. So -2 is short for
// A-2 and for -2L, but not for -21.
pub fn Suffix.is_short_for(self, full: Suffix) -> Bool {
  claim result == plainly_adds_to(full, self)

  if self == full or not (@letter.is_empty() or @letter == full.letter) { return false }
  rest = full.addition.bytes.strip_prefix(@addition) else return false
  @addition.is_empty() or rest.is_empty() or ends_with_digit(@addition) != starts_with_digit(rest)
}
