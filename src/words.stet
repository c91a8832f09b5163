// Splits typed text into words, so that "12A/2" and "12 a - 2" look alike.
import text_search
import unicode

type Kind = digit | letter | separator | symbol

fn is_dash(char: Char) -> Bool { char is '-' | '\u{2010}'..='\u{2015}' }
fn is_apostrophe(char: Char) -> Bool { char is '\'' | '‘' | '’' }

fn kind_of(char: Char) -> Kind {
  if char is '0'..='9' { return :digit }
  if unicode.is_letter(char) or char is '\u{300}'..='\u{36f}' { return :letter }  // or an accent
  if char.is_space() or is_dash(char) or is_apostrophe(char) { return :separator }
  if char is '\u{a0}' | ',' | '.' | '/' | ';' | ':' | '(' | ')' | '#' { return :separator }

  :symbol
}

// Returns the run of characters of this kind at the start, in lower case, and what follows it.
fn first_run(chars: [Char], kind: Kind) -> (Text, [Char]) {
  size = chars.find_where(char => kind_of(char) != kind) else chars.size
  var run = ""
  for char in chars[..size] { run.push_char(char.lower_ascii()) }
  (run, chars[size..])
}

// Returns the letters that come after any separators, and what follows them.
fn next_letters(chars: [Char]) -> (Text, [Char]) {
  first_run(first_run(chars, :separator).1, :letter)
}

fn ends_with_two_letters(chars: [Char]) -> Bool {
  chars.last_items(2).count(char => kind_of(char) is :letter) == 2
}

// A dash could be a minus sign if it touches the number after it, and not the word before it.
fn is_minus_sign(before: [Char], after: [Char]) -> Bool {
  (digits, rest) = first_run(after, :digit)
  if digits.is_empty() { return false }
  previous = before.find_last_where(char => kind_of(char) is not :separator) else return false
  if previous == before.size - 1 { return false }
  if ends_with_two_letters(before[..previous + 1]) { return true }

  // If other punctuation already joins the two, as in "12 (-1)", the dash isn't there for that.
  if before[previous + 1..].any(char => not char.is_space()) { return true }

  // After the house number, as in "12 -1" and "12 -3A", it's a dash that was badly spaced, unless
  // the words go on to name a floor.
  if is_ordinal_ending(first_run(rest, :letter).0) { return true }
  (next, later) = next_letters(rest)
  is_floor_noun(if is_ordinal_ending(next) { next_letters(later).0 } else { next })
}

// An apostrophe could count floors if it follows a number or its letter, and doesn't begin a word.
fn is_tick(before: [Char], after: [Char]) -> Bool {
  if before.last() is some(last) and kind_of(last) is :digit { return true }
  if after.first() is some(next) and kind_of(next) is :letter | :digit { return false }
  previous = before.find_last_where(char => kind_of(char) is not :separator or is_apostrophe(char))
    else return false
  kind_of(before[previous]) is :digit | :letter
    and not ends_with_two_letters(before[..previous + 1])
}

// Some punctuation says which floor is meant, as in `12''` and `etage -1`, and mustn't be dropped.
fn marks_floor(chars: [Char], at: Size) -> Bool {
  (is_apostrophe(chars[at]) and is_tick(chars[..at], chars[at + 1..]))
    or (is_dash(chars[at]) and is_minus_sign(chars[..at], chars[at + 1..]))
}

// A word is a run of digits, a run of letters, which loses its capitals and accents, or a run of
// symbols. Symbols are kept so that "12½" matches nothing, where dropping one would make it 12.
pub fn split(text: Str) -> List<Text> {
  chars = text.char_list()
  var words = List<Text>(), previous = Kind.separator
  for at, char in chars {
    kind = if marks_floor(chars, at) { Kind.symbol } else { kind_of(char) }
    if kind is not :separator {
      if kind != previous { words.push("") }
      edit word = words[words.size - 1]
      if kind is :letter and Int(char) > 127 {
        word.add(text_search.fold("{char}"))
      } else {
        word.push_char(char.lower_ascii())
      }
    }

    previous = kind
  }

  words.retain(word => not word.is_empty())  // An accent by itself folds to nothing.
  words
}

pub fn is_number(word: Str) -> Bool {
  not word.is_empty() and word.bytes.all(byte => byte.is_digit())
}

// Whether the word is a dash that was kept as a minus sign.
pub fn is_minus(word: Str) -> Bool { word.chars.all(char => is_dash(char)) }

// Whether the word at `at` is an apostrophe that was kept, but has letters on both sides. That may
// follow a suffix, as in "12A' Dam", or be inside a name, as in "t' Hoogt".
pub fn is_apostrophe_between_letters(words: [Text], at: Size) -> Bool {
  0 < at < words.size - 1
    and is_apostrophes(words[at])
    and not is_number(words[at - 1])
    and not is_number(words[at + 1])
}

pub fn is_apostrophes(word: Str) -> Bool { word.chars.all(char => is_apostrophe(char)) }

// Whether any dash could be a minus sign, including those that `split` drops.
pub fn has_dash_before_digit(text: Str) -> Bool {
  chars = text.char_list()
  for next in 1..chars.size {
    if is_dash(chars[next - 1]) and kind_of(chars[next]) is :digit { return true }
  }

  false
}

// Tells "22N" from "22 N", which have the same words.
pub fn has_letter_on_last_number(text: Str) -> Bool {
  chars = text.char_list()
  last = chars.find_last_where(char => kind_of(char) is :digit) else return false
  not split(first_run(chars[last + 1..], :letter).0).is_empty()
}

// Whether this word makes an ordinal of the number before it, as in "2e" and "2nd".
pub fn is_ordinal_ending(word: Str) -> Bool {
  word is "e" | "de" | "ste" | "st" | "nd" | "rd" | "th"
}

pub fn is_floor_noun(word: Str) -> Bool { word is "verdieping" | "verd" | "etage" | "et" | "floor" }

pub const dutch_ordinals: [Str] = [
  "eerste", "tweede", "derde", "vierde", "vijfde", "zesde", "zevende", "achtste", "negende",
  "tiende",
]
