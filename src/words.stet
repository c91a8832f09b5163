// Splits typed text into words, so that "12A/2" and "12 a - 2" look alike.
import text_search
import unicode

type Kind = digit | letter | separator | symbol

fn is_dash(char: Char) -> Bool { char is '-' | '\u{2010}'..='\u{2015}' }

fn kind_of(char: Char) -> Kind {
  if char is '0'..='9' { return :digit }
  if unicode.is_letter(char) or char is '\u{300}'..='\u{36f}' { return :letter }  // or an accent
  if char.is_space() or is_dash(char) { return :separator }
  if char is '\u{a0}' | ',' | '.' | '/' | ';' | ':' | '(' | ')' | '#' | '\'' | '’' {
    return :separator
  }

  :symbol
}

// Some punctuation says which floor is meant, as in `12''` and `etage -1`, and mustn't be dropped.
fn marks_floor(chars: [Char], at: Size) -> Bool {
  if chars[at] is '\'' | '’' { return at >= 1 and kind_of(chars[at - 1]) is :digit }

  if not (is_dash(chars[at]) and 1 <= at < chars.size - 1) { return false }
  if not (chars[at - 1].is_space() and kind_of(chars[at + 1]) is :digit) { return false }

  // Between bare numbers, as in "12 -1", it's only a dash that was badly spaced.
  follows_word = at >= 3 and chars[at - 3..at - 1].all(char => kind_of(char) is :letter)
  has_ending = chars.get(at + 2) is some(next) and kind_of(next) is :letter
  follows_word or has_ending
}

// A word is a run of digits, a run of letters, which loses its capitals and accents, or a run of
// symbols. Symbols are kept so that "12½" matches nothing, where dropping one would make it 12.
pub fn split(text: Str) -> List<Text> {
  chars = text.char_list()
  var words = List<Text>(), previous = Kind.separator
  for at, char in chars {
    kind = if marks_floor(chars, at) { Kind.symbol } else { kind_of(char) }
    if kind is not :separator {
      if kind != previous { words.push("") }
      edit word = words[words.size - 1]
      if kind is :letter and Int(char) > 127 {
        word.add(text_search.fold("{char}"))
      } else {
        word.push_char(char.lower_ascii())
      }
    }

    previous = kind
  }

  words.retain(word => not word.is_empty())  // An accent by itself folds to nothing.
  words
}

pub fn is_number(word: Str) -> Bool {
  not word.is_empty() and word.bytes.all(byte => byte.is_digit())
}

// Whether this word makes an ordinal of the number before it, as in "2e" and "2nd".
pub fn is_ordinal_ending(word: Str) -> Bool {
  word is "e" | "de" | "ste" | "st" | "nd" | "rd" | "th"
}

pub const dutch_ordinals: [Str] = [
  "eerste", "tweede", "derde", "vierde", "vijfde", "zesde", "zevende", "achtste", "negende",
  "tiende",
]
