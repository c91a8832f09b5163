// Compares the names of streets and towns, whatever their spacing and common abbreviations.
import ./words { dutch_ordinals, is_number, is_ordinal_ending, split }

// Each ending comes with its abbreviation.
const street_endings: [(Str, Str)] = [
  ("straat", "str"),
  ("plein", "pln"),
  ("plein", "pl"),
  ("laan", "ln"),
  ("gracht", "gr"),
  ("weg", "wg"),
  ("kade", "kd"),
  ("singel", "sngl"),
  ("dijk", "dk"),
  ("steeg", "stg"),
]

table written_out(word: Str) -> Str? {
  "burg" => "burgemeester"
  "dr"   => "dokter"
  "mr"   => "meester"
  "prof" => "professor"
  "st"   => "sint"
  "v"    => "van"
  else   => none
}

fn add_standard_form(edit name_key: Text, word: Str) {
  if written_out(word) is some(full) { return name_key.add(full) }
  if dutch_ordinals.find(word) is some(index) { return name_key.add("{index + 1}e") }
  for (ending, abbreviation) in street_endings {
    stem = word.strip_suffix(abbreviation) else continue
    name_key.add(stem)
    return name_key.add(ending)
  }

  name_key.add(word)
}

// Two names count as the same if their keys are equal. A misspelling has a different key.
pub fn key(words: [Text]) -> Text {
  var joined = "", follows_number = false
  for word in words {
    if follows_number and is_number(word) { joined.push(' ') }
    add_standard_form(
      edit joined,
      if follows_number and is_ordinal_ending(word) { "e" } else { word },
    )
    follows_number = is_number(word)
  }

  joined
}

pub fn key_of(name: Str) -> Text { key(split(name)) }

// What "pl" may stand for in a typed street. A key always has the first.
const pl_endings: [Str] = ["plein", "plaats", "plantsoen"]

// All the streets that the same words could stand for have the same family.
pub fn family(street_key: Str) -> Text {
  var common: Text = street_key
  for ending in pl_endings { common = common.replace(ending, "pl") }
  common
}

pub fn is_ambiguous(word: Str) -> Bool { word.ends_with("pl") }

// Whether the words have this key, with some choice of ending for each "pl".
pub fn could_stand_for(words: [Text], street_key: Str) -> Bool {
  var written = "", from = 0
  for at, word in words {
    if not is_ambiguous(word) { continue }
    written.add(key(words[from..at + 1]).trim_suffix(pl_endings[0]))
    chosen = pl_endings.first_where(ending => street_key.starts_with(written + ending))
    written.add(chosen else return false)
    from = at + 1
  }

  written + key(words[from..]) == street_key
}

// Tells a street that isn't in the register from a suffix that isn't understood.
pub fn ends_like_street(name_key: Str) -> Bool {
  street_endings.any(((ending, _)) => name_key.ends_with(ending))
}

pub type Plausibility = unlikely | possible | likely

// A number with only a few letters, such as "99 app", is more likely a house than a street.
pub fn plausibility_as_street(name_key: Str) -> Plausibility {
  if ends_like_street(name_key) { return :likely }
  starts_with_number = name_key.get(0) is some(first) and first.is_digit()
  has_few_letters = name_key.bytes.count(byte => byte.is_letter()) < 5
  if starts_with_number and has_few_letters { :unlikely } else { :possible }
}
