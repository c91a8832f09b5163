// The towns that share the office, and the JSON file that gives their conventions.
import json { Json }
import ./conventions { Conventions, Floor, Phrase }
import ./door { Addition, Letter, Name }
import ./names
import ./suffix { Suffix }
import ./words { has_dash_before_digit, split }

pub data Town {
  name: Name,
  // As they're written, since the index of names needs their letters as well as their keys.
  also_called: List<Name>,
  // Of its name and of those. A typed town is compared with these, for each door that's tried.
  keys: List<Text>,
  conventions: Conventions,
}

// By official name.
pub type Towns = Map<Text, Frozen<Town>>

data Entry is Json {
  also_called: List<Name> = [],
  floors: Map<Text, List<Text>> = Map(),
  words: Map<Text, List<Text>> = Map(),
}

pub data BadTown { town: Text, problem: Text }

BadTown is Shown {
  fn text(self) -> Text { "{@town}: {@problem}" }
}

// A suffix is given in its official spelling.
fn parse_suffix(town: Str, text: Str) -> Suffix {
  (letter, rest) = text.cut('-')
  addition = rest else ""
  if Letter.of(letter) is none or Addition.of(addition) is none or rest == "" {
    fail BadTown { town, problem: "'{text}' isn't a suffix such as A, -2 or A-2" }
  }

  Suffix.of(letter, addition)
}

fn Entry.conventions(self, town: Str) -> Conventions {
  var conventions = Conventions {}
  for number, suffixes in @floors {
    floor = number.to_int() else fail BadTown { town, problem: "'{number}' isn't a floor's number" }
    for text in suffixes {
      conventions.floors.push(Floor { number: floor, suffix: parse_suffix(town, text) })
    }
  }

  for phrase, suffixes in @words {
    // Splitting can drop a minus sign, and "1e etage" would then be the word "-1e etage".
    if has_dash_before_digit(phrase) {
      fail BadTown { town, problem: "'{phrase}' has a dash straight before a digit" }
    }

    words = split(phrase)
    if words.is_empty() { fail BadTown { town, problem: "'{phrase}' has no words" } }
    for text in suffixes {
      conventions.phrases.push(Phrase { words, suffix: parse_suffix(town, text) })
    }
  }

  conventions
}

pub fn parse(text: [u8]) -> Towns {
  var towns = Map<Text, Frozen<Town>>()
  for town, entry in json.decode_strict<Map<Text, Entry>>(text) {
    name = Name.of(town) else fail BadTown { town, problem: "the name is empty or too long" }
    var keys = entry.also_called.map(other => names.key_of(other))
    keys.push(names.key_of(name))
    towns[town] = Frozen.of(Town {
      name,
      also_called: entry.also_called,
      keys,
      conventions: entry.conventions(town),
    })
  }

  towns
}
