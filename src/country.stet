// Finds the Netherlands in an address. Its names can be other things too, as in Hoek van Holland,
// 12-NL and 1017 NL. So this gives each wording of the text, with the country's words and without
// them, and leaves it to the register's doors to rule some out.
import ./door { Postcode }
import ./reading { postcodes_in }
import ./register { Register }

// A name comes before any that it ends with.
const country_names: [Str] = ["thenetherlands", "netherlands", "nederland", "holland", "nl"]

// Returns where the name starts if the words end with it, however it's spaced.
fn start_of(words: [Text], name: Str) -> Size? {
  var rest = name
  for at, word in reverse words {
    rest = try rest.strip_suffix(word)
    if rest.is_empty() { return at }
  }

  none
}

fn is_registered(register: Register, postcode: Postcode) -> Bool {
  not register.lacks_postcode(:whole(postcode))
}

fn has_registered_postcode(register: Register, words: [Text]) -> Bool {
  postcodes_in(words).any(((_, postcode)) => is_registered(register, postcode))
}

fn last_postcode(words: [Text]) -> Postcode? {
  [digits, letters] = words.last_items(2) else return none
  Postcode.of(digits, letters)
}

// Whether the words end with a registered name that begins before `start`.
fn ends_with_name(register: Register, words: [Text], start: Size) -> Bool {
  for from in 0..start {
    if register.names.has_name(words[from..]) { return true }
  }

  false
}

// Whether the words from `start` on are the Holland of a province. That isn't so in "Velsen-Noord,
// Holland", where the word before is needed to make a registered name.
fn is_province(register: Register, words: [Text], start: Size) -> Bool {
  if start == 0 or start_of(words, "holland") is none { return false }
  if words[start - 1] is not "noord" | "zuid" | "north" | "south" { return false }

  for from in 0..start - 1 {
    if register.names.has_name(words[from..start])
        and not register.names.has_name(words[from..start - 1]) {
      return false
    }
  }

  true
}

// Whether the words from `start` on are the end of a longer registered name or postcode.
fn is_spoken_for(register: Register, words: [Text], start: Size) -> Bool {
  ends_with_name(register, words, start)
    or (last_postcode(words) is some(postcode) and is_registered(register, postcode))
}

// "9999 NL" is likelier to be a wrong postcode, unless there's a better use for its digits.
fn ends_with_unknown_postcode(register: Register, words: [Text], start: Size) -> Bool {
  last_postcode(words) is not none
    and not has_registered_postcode(register, words)
    and not ends_with_name(register, words[..start], start)
}

// Returns the positions where the address itself could end, the likeliest first.
fn address_ends(register: Register, words: [Text]) -> List<Size> {
  starts = country_names.filter_map(name => start_of(words, name))
  start = starts.first() else return [words.size]
  if is_province(register, words, start) { return [words.size] }

  if is_spoken_for(register, words, start) or ends_with_unknown_postcode(register, words, start) {
    [words.size] + starts
  } else {
    starts + [words.size]
  }
}

// Whether the words have anything in them that could be the country.
pub fn is_mentioned(words: [Text]) -> Bool {
  country_names.any(name => start_of(words, name) is not none)
}

// Returns the wordings, the likeliest first. The words as they were typed are always among them.
pub fn wordings(register: Register, words: [Text]) -> List<List<Text>> {
  var all: List<List<Text>> = address_ends(register, words).map(end => copy words[..end])

  // Taking its letters for the country mustn't leave the text without its postcode.
  if has_registered_postcode(register, words) {
    all.retain(wording => has_registered_postcode(register, wording))
  }

  all
}
