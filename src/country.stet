// Finds the Netherlands in an address. Its names can be other things too, as in Hoek van Holland,
// 12-NL and 1017 NL. So this gives each wording of the text, with the country's words and without
// them, and leaves it to the register's doors to rule some out.
import ./door { Door, Postcode, postcode_digits }
import ./parser { postcodes_in }
import ./postcodes { readings_by_postcode }
import ./register { Register }
import ./search { fits_door }
import ./words { has_letter_on_last_number, is_minus, is_number, split }

// A name comes before any that it ends with.
const country_names: [Str] = ["thenetherlands", "netherlands", "nederland", "holland", "nl"]

spec fn letters_of(words: [Text]) -> [u8] {
  first = words.first() else return []
  first.bytes + letters_of(words[1..])
}

spec fn is_netherlands(words: [Text]) -> Bool {
  letters = letters_of(words)
  letters == "nederland".bytes
    or letters == "netherlands".bytes
    or letters == "thenetherlands".bytes
    or letters == "holland".bytes
    or letters == "nl".bytes
}

// The wording has all the words, except perhaps for one name of the Netherlands at their end.
spec fn keeps_all_but_ending(wording: [Text], words: [Text]) -> Bool {
  wording.is_prefix_of(words)
    and (wording.size == words.size or is_netherlands(words[wording.size..]))
}

// The words at `start..past` are NL, perhaps with a dash, and four digits follow them.
spec fn is_prefix_at(words: [Text], start: Int, past: Int) -> Bool {
  0 <= start < past < words.size
    and postcode_digits(words[past]) is not none
    and (letters_of(words[start..past]) == "nl".bytes
      or (letters_of(words[start..past - 1]) == "nl".bytes and is_minus(words[past - 1])))
}

pub spec fn keeps_all_but_country(wording: [Text], words: [Text]) -> Bool {
  keeps_all_but_ending(wording, words) or any past in 0..words.size {
    any start in 0..past {
      is_prefix_at(words, start, past)
        and keeps_all_but_ending(wording, words[..start] + words[past..])
    }
  }
}

// The text's last word is a name of the Netherlands, and can't be the end of a province's.
spec fn plainly_ends_with_country(words: [Text], text: Str) -> Bool {
  match words {
    [.., "noord" | "zuid" | "north" | "south", "holland"] => false
    [.., before, "n" | "z", "holland"] => is_number(before) and has_letter_on_last_number(text)
    ["n" | "z", "holland"] => false
    [.., "nederland" | "netherlands" | "holland" | "nl"] => true
    else => false
  }
}

// Returns where the name starts if the words end with it, however it's spaced.
fn start_of(words: [Text], name: Str) -> Size? {
  claim if result is some(start) {
    start < words.size and letters_of(words[start..]) == name.bytes
  }

  claim if result is not none { name.ends_with(words[words.size - 1]) }
  claim if words.last() == name { result == words.size - 1 }

  var rest = name
  for at, word in reverse words {
    invariant rest.bytes + letters_of(words[at..]) == name.bytes

    rest = try rest.strip_suffix(word)
    if rest.is_empty() { return at }
  }

  none
}

// Whether a last Holland follows north or south. A letter that touches its number is neither.
fn ends_like_province(words: [Text], text: Str) -> Bool {
  claim not (result and plainly_ends_with_country(words, text))

  start = start_of(words, "holland") else return false
  match words[..start] {
    [.., before, "n" | "z"] if is_number(before) => not has_letter_on_last_number(text)
    [.., "noord" | "zuid" | "north" | "south" | "n" | "z"] => true
    else => false
  }
}

// A text's words. Those don't tell "22 N, Holland" from "22N, Holland", so whether it may end with
// a province is settled as it's split.
pub type Typed { pub readonly words: List<Text>, may_end_with_province: Bool }

spec fn Typed.has_country_last(self) -> Bool {
  @words.last() is some("nederland" | "netherlands" | "holland" | "nl")
    and not @may_end_with_province
}

pub fn Typed.new(text: Str) -> Typed {
  claim result.words == split(text)
  claim if plainly_ends_with_country(result.words, text) { result.has_country_last() }

  words = split(text)
  Typed { may_end_with_province: ends_like_province(words, text), words }
}

fn is_registered(register: Register, postcode: Postcode) -> Bool {
  not register.lacks_postcode(:whole(postcode))
}

pub spec fn names_postcode_of(doors: [Door], words: [Text]) -> Bool {
  any (_, postcode) in postcodes_in(words) {
    any door in doors { door.postcode == postcode }
  }
}

fn has_registered_postcode(register: Register, words: [Text]) -> Bool {
  claim result == names_postcode_of(register.doors, words)

  postcodes_in(words).any(((_, postcode)) => is_registered(register, postcode))
}

fn last_postcode(words: [Text]) -> Postcode? {
  [digits, letters] = words.last_items(2) else return none
  Postcode.of(digits, letters)
}

// Whether the words end with a registered name that begins before `start`.
fn ends_with_name(register: Register, words: [Text], start: Size) -> Bool {
  for from in 0..start {
    if register.names.is_street_or_town(words[from..]) { return true }
  }

  false
}

// Whether the last word is needed to make a longer registered name, as Noord is in Velsen-Noord.
fn needs_last_word(register: Register, words: [Text]) -> Bool {
  for from in 0..words.size - 1 {
    if register.names.is_street_or_town(words[from..])
        and not register.names.is_street_or_town(words[from..words.size - 1]) {
      return true
    }
  }

  false
}

// Whether the words from `start` on are the end of a longer registered name or postcode.
fn is_spoken_for(register: Register, words: [Text], start: Size) -> Bool {
  ends_with_name(register, words, start)
    or (last_postcode(words) is some(postcode) and is_registered(register, postcode))
}

// "9999 NL" is likelier to be a wrong postcode, unless there's a better use for its digits.
fn ends_with_unknown_postcode(register: Register, words: [Text], start: Size) -> Bool {
  last_postcode(words) is not none
    and not has_registered_postcode(register, words)
    and not ends_with_name(register, words[..start], start)
}

// Returns the words with and without a country at their end, the likeliest first.
fn with_and_without_ending(register: Register, typed: Typed) -> List<List<Text>> {
  claim every wording in result { keeps_all_but_ending(wording, typed.words) }
  claim any wording in result { wording == typed.words }
  claim if typed.has_country_last() {
    any wording in result { wording[..] == typed.words[..typed.words.size - 1] }
  }

  words = typed.words
  starts = country_names.filter_map(name => start_of(words, name))
  start = starts.first() else return [copy words]
  if typed.may_end_with_province and not needs_last_word(register, words[..start]) {
    return [copy words]
  }

  shorter: List<List<Text>> = starts.map(end => copy words[..end])
  if is_spoken_for(register, words, start) or ends_with_unknown_postcode(register, words, start) {
    [copy words] + shorter
  } else {
    shorter + [copy words]
  }
}

// An NL at `start..past`, and the four digits that follow it.
data Prefix { start: Size, past: Size, digits: u16 }

fn prefixes_in(words: [Text]) -> List<Prefix> {
  claim every prefix in result { is_prefix_at(words, prefix.start, prefix.past) }

  var prefixes = List<Prefix>()
  for past in 1..words.size {
    digits = postcode_digits(words[past]) else continue
    letters_end = if is_minus(words[past - 1]) { past - 1 } else { past }  // as in "NL -1017"
    start = start_of(words[..letters_end], "nl") else continue
    prefixes.push(Prefix { start, past, digits })
  }

  prefixes
}

// Whether the digits at `at` begin a postcode, whole or half. If the text has a registered one, no
// other counts.
fn begins_postcode(register: Register, words: [Text], at: Size) -> Bool {
  pair = words[at..].first_items(2)
  if has_registered_postcode(register, words) { return has_registered_postcode(register, pair) }
  if last_postcode(pair) is not none { return true }

  for past in at + 2..=words.size {
    if register.names.towns.has(words[at + 1..past]) { return true }
  }

  false
}

// Whether the words fit a door, but only if the digits aren't its postcode, as in
// "IJburglaan 1500 Amsterdam".
fn has_other_use_for(register: Register, words: [Text], digits: u16) -> Bool {
  readings = readings_by_postcode(register, words) catch _ { return false }
  fitting = readings.filter(reading => fits_door(register, reading))
  not fitting.is_empty() and fitting.all(reading => reading.postcode.digits() != digits)
}

// Returns the words with and without an NL before the postcode, and each of those with and without
// the ending, the likeliest first.
fn with_and_without_prefix(register: Register, typed: Typed) -> List<List<Text>> {
  claim every wording in result { keeps_all_but_country(wording, typed.words) }
  claim any wording in result { wording == typed.words }
  claim if typed.has_country_last() {
    any wording in result { wording[..] == typed.words[..typed.words.size - 1] }
  }

  words = typed.words
  with_prefix = with_and_without_ending(register, typed)
  prefixes = prefixes_in(words)
  prefix = prefixes.first_where(prefix => begins_postcode(register, words, prefix.past))
    else return with_prefix

  rest = Typed { ..typed, words: words[..prefix.start] + words[prefix.past..] }
  without_prefix = with_and_without_ending(register, rest)
    .filter(wording => begins_postcode(register, wording, prefix.start))
  if has_other_use_for(register, without_prefix[0], prefix.digits) { return with_prefix }

  if is_spoken_for(register, words[..prefix.past], prefix.start) {
    with_prefix + without_prefix
  } else {
    without_prefix + with_prefix
  }
}

// Whether the words have anything in them that could be the country.
pub fn is_mentioned(words: [Text]) -> Bool {
  country_names.any(name => start_of(words, name) is not none) or not prefixes_in(words).is_empty()
}

// Returns the wordings, the likeliest first. The words as they were typed are always among them.
pub fn wordings(register: Register, typed: Typed) -> List<List<Text>> {
  claim any wording in result { wording == typed.words }

  // The address is always tried without that last word, unless it would lose its postcode.
  claim if typed.has_country_last() {
    address = typed.words[..typed.words.size - 1]
    (any wording in result { wording[..] == address })
      or (names_postcode_of(register.doors, typed.words)
        and not names_postcode_of(register.doors, address))
  }

  // No other word is dropped, and so no other country is taken for the Netherlands.
  claim every wording in result { keeps_all_but_country(wording, typed.words) }

  claim if names_postcode_of(register.doors, typed.words) {
    every wording in result { names_postcode_of(register.doors, wording) }
  }

  var all = with_and_without_prefix(register, typed)

  // Taking its letters for the country mustn't leave the text without its postcode.
  if has_registered_postcode(register, typed.words) {
    all.retain(wording => has_registered_postcode(register, wording))
  }

  all
}
