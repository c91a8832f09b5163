// The ways to write a floor in Dutch and English. The ground floor is 0, so the first is upstairs.
// Which door is on that floor is for each town to say.
import ./words { dutch_ordinals, is_floor_noun, is_ordinal_ending }

// `size` counts the words that it takes.
pub data FloorPhrase { floor: Int, size: Size }

const roman_numerals: [Str] = ["i", "ii", "iii", "iv", "v", "vi", "vii", "viii", "ix", "x"]

// Each of these counts from 1.
const numerals: [[Str]] = [
  roman_numerals,
  ["een", "twee", "drie", "vier", "vijf", "zes", "zeven", "acht", "negen", "tien"],
  ["eenhoog", "tweehoog", "driehoog", "vierhoog", "vijfhoog", "zeshoog"],
  dutch_ordinals,
  ["first", "second", "third", "fourth", "fifth", "sixth", "seventh", "eighth", "ninth", "tenth"],
]

fn numeral(word: Str) -> Int? {
  for series in numerals {
    if series.find(word) is some(index) { return index + 1 }
  }

  word.to_int()
}

// Whether the word names a floor without spelling it out.
pub fn is_code(word: Str) -> Bool { word == "bg" or roman_numerals.has(word) }

fn is_floor_ending(word: Str) -> Bool { is_floor_noun(word) or word is "hoog" | "hg" | "h" }

// Returns every floor phrase that the words begin with. "2 e etage" begins with three, since the
// "e" could also be something that follows floor 2.
pub fn phrases_at_start(words: [Text]) -> List<FloorPhrase> {
  match words {
    [] => []
    ["begane", "grond", ..] | ["ground", "floor", ..] | ["b", "g", ..] => [
      FloorPhrase { floor: 0, size: 2 },
    ]
    ["bg" | "parterre", ..] => [FloorPhrase { floor: 0, size: 1 }]
    [noun, word, ..] if is_floor_noun(noun) => [
      FloorPhrase { floor: numeral(word) else return [], size: 2 },
    ]
    [word, ..] => {
      floor = numeral(word) else return []
      var longest = 1
      if longest < words.size and is_ordinal_ending(words[longest]) { longest += 1 }
      if longest < words.size and is_floor_ending(words[longest]) { longest += 1 }
      List.filled_by(longest, index => FloorPhrase { floor, size: index + 1 })
    }
  }
}
