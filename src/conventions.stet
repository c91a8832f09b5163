// A town's suffix conventions, and what a typed suffix could mean under them.
import ./floors
import ./suffix { Suffix, adds_to, plainly_adds_to, runs_together, without_leading_zeros }

// Says that these words may stand for this suffix, as "huis" does for -H in Amsterdam.
pub data Phrase { words: List<Text>, suffix: Suffix }

fn Phrase.begins(self, typed: [Text]) -> Bool { typed.first_items(@words.size) == @words }

// Says that this floor may be registered with this suffix.
pub data Floor { number: Int, suffix: Suffix }

pub data Conventions { floors: List<Floor> = [], phrases: List<Phrase> = [] }

// A suffix that was reached by naming a floor `is_floor`, and could mean any door on that floor.
// One `is_doubtful` if it's reached only by cutting a house letter off a word that means something
// whole, as I-2 is from "III".
pub data Meaning { suffix: Suffix, is_floor: Bool = false, is_doubtful: Bool = false }

fn Conventions.is_floor(self, suffix: Suffix) -> Bool {
  // No suffix at all is one door, and doesn't begin the suffixes of the doors above it.
  not suffix.is_empty() and @floors.any(floor => floor.suffix == suffix)
}

// Returns the size of the longest floor that the addition begins with, or 0. So -IVA is on
// floor -IV and not on -I.
fn Conventions.floor_size(self, addition: Str) -> Size {
  var size = 0
  for floor in @floors {
    if addition.starts_with(floor.suffix.addition) { size = max(size, floor.suffix.addition.size) }
  }

  size
}

// Adds the cases of `Suffix.is_short_for` in which letters follow letters, where only the town can
// say that the first ones are a floor. So -II may be short for -IIA, and -H for -HA.
pub fn Conventions.is_short_for(self, short: Suffix, full: Suffix) -> Bool {
  claim if plainly_adds_to(full, short) { result }
  claim if result { adds_to(full, short) }

  if short.is_short_for(full) { return true }
  if not (short.letter.is_empty() or short.letter == full.letter) { return false }
  rest = full.addition.bytes.strip_prefix(short.addition) else return false
  not rest.is_empty()
    and not runs_together(short.addition, rest)
    and @floor_size(full.addition) == short.addition.size
}

// One way to read the next `size` words.
type Piece { size: Size, meaning: Meaning }

// A lone letter can be registered as the house letter or as an addition, and nobody types them
// differently.
fn literal_suffixes(word: Str) -> List<Suffix> {
  addition = Suffix { addition: without_leading_zeros(word) }
  if word.size == 1 and word[0].is_letter() { return [Suffix { letter: word }, addition] }
  if word.bytes.all(byte => byte.is_letter() or byte.is_digit()) { [addition] } else { [] }
}

// What follows one of these is written on the door, so "app. 2" isn't the second floor.
fn is_label(word: Str) -> Bool {
  word is "app" | "appt" | "apt" | "appartement" | "apartment" | "flat" | "nr" | "unit"
}

fn Conventions.pieces_at_start(self, words: [Text]) -> List<Piece> {
  var pieces = List<Piece>()
  for at, word in words.first_items(2) {
    for suffix in literal_suffixes(word) {
      pieces.push(Piece { size: at + 1, meaning: Meaning { suffix } })
    }

    if not is_label(word) { break }
  }

  for phrase in @phrases {
    if phrase.begins(words) {
      // With more after them, the words may only begin a floor's name, as in Utrecht's "bis A".
      is_floor = phrase.words.size == words.size and @is_floor(phrase.suffix)
      meaning = Meaning { suffix: phrase.suffix, is_floor }
      pieces.push(Piece { size: phrase.words.size, meaning })
    }
  }

  for phrase in floors.phrases_at_start(words) {
    for floor in @floors {
      if floor.number != phrase.floor { continue }
      meaning = Meaning { suffix: floor.suffix, is_floor: @is_floor(floor.suffix) }
      pieces.push(Piece { size: phrase.size, meaning })
    }
  }

  pieces
}

// Tries every way to divide the words into pieces.
fn Conventions.join_pieces(self, words: [Text]) -> List<Meaning> {
  // `reached[n]` has the meanings of the first n words.
  var reached = List.filled(words.size + 1, Set<Meaning>())
  reached[0].add(Meaning { suffix: Suffix {} })
  for at in 0..words.size {
    starts = reached[at].keys()
    if starts.is_empty() { continue }
    for piece in @pieces_at_start(words[at..]) {
      // Words that mean "no suffix" contradict any others, as in "bis, ground floor".
      if piece.meaning.suffix.is_empty() and piece.size < words.size { continue }
      for start in starts {
        suffix = start.suffix.followed_by(piece.meaning.suffix) else continue

        // What follows a floor can't move it to another: "first floor A" isn't Utrecht's -BSA.
        if start.is_floor and 0 < start.suffix.addition.size < @floor_size(suffix.addition) {
          continue
        }

        reached[at + piece.size].add(Meaning { suffix, is_floor: piece.meaning.is_floor })
      }
    }
  }

  reached[words.size].keys()
}

// The house letter may have been typed against a floor's code, a town's word or the addition
// itself, as in "12AII". Other words aren't cut in two, or "geen" would be G, first floor.
fn Conventions.with_letter_split_off(self, words: [Text]) -> List<Meaning> {
  first = words.first() else return []
  if first.size < 2 or not first[0].is_letter() { return [] }
  letter = first.first_bytes(1)
  rest = first.trim_prefix(letter)
  is_shorthand = floors.is_code(rest) or @phrases.any(phrase => phrase.words[0] == rest)
  var apart: List<Text> = [letter, rest]
  apart.extend(words[1..])
  @join_pieces(apart).filter(meaning => {
    meaning.suffix.letter == letter and (is_shorthand or meaning.suffix.addition.starts_with(rest))
  })
}

fn Conventions.starts_with_floor_or_phrase(self, words: [Text]) -> Bool {
  not floors.phrases_at_start(words).is_empty() or @phrases.any(phrase => phrase.begins(words))
}

// Returns everything that the words could mean. Each meaning accounts for all of them.
pub fn Conventions.meanings(self, words: [Text]) -> List<Meaning> {
  uncut = @join_pieces(words)
  var all = Set.of(uncut)
  all.extend(@with_letter_split_off(words))

  // Where floor 2 is registered as -2, someone who types "2" has named that very door.
  var kept = all.keys()
    .filter(meaning => not (meaning.is_floor and all.has(Meaning { suffix: meaning.suffix })))
  for edit meaning in kept {
    needs_cut = not uncut.any(other => other.suffix == meaning.suffix)
    meaning.is_doubtful = needs_cut and @starts_with_floor_or_phrase(words)
  }

  kept
}
