// Separates typed text into street, number, suffix, postcode and town. There's often more than one
// way to do that: "Plein 1944 12" has two numbers, and "Zwanenveld 1234 HS" seems to have a
// postcode. So this gives every reading, and leaves it to the register to rule them out.
import ./door { HouseNumber, Postcode, postcode_digits }
import ./known_names { KnownNames }
import ./names
import ./reading { Place, Reading, TypedPostcode, Unreadable }
import ./words { is_number, is_ordinal_ending }

// This bounds the work for one datagram, and is far more than an address needs.
const max_postcodes = 3

// One run of words is a street, which may have a town at either end, or just a town.
fn places_in_run(known: KnownNames, words: [Text]) -> List<Place> {
  var places: List<Place> = [known.place(words)]
  town_sizes = known.towns.sizes_at_start(words)
  for cut in 0..words.size {
    (left, right) = (words[..cut], words[cut..])
    if known.towns.has(right) { places.push(known.place(left, right)) }
    if town_sizes.has(cut) { places.push(known.place(right, left)) }
  }

  places
}

// `runs` are the words before, between and after the postcode and the number with its suffix.
fn places(known: KnownNames, runs: [[Text]]) -> List<Place> {
  match runs.filter(run => not run.is_empty()) {
    [] => [Place {}]
    [run] => places_in_run(known, run)
    [first, second] => {
      place = known.place(first, second)
      if known.towns.has(first) { [place, known.place(second, first)] } else { [place] }
    }
    else => []
  }
}

// Whether words that come straight after a suffix could be names, and not more of that suffix.
fn could_be_names(known: KnownNames, words: [Text]) -> Bool {
  // A street that isn't registered may be followed by its town.
  if names.ends_like_street(names.key(words[..1])) {
    if words.size == 1 or known.towns.has(words[1..]) { return true }
  }

  places_in_run(known, words).any(place => known.recognizes_all(place))
}

// Returns the positions in `from..=to` where a suffix could end, the last one first.
fn suffix_ends(known: KnownNames, words: [Text], from: Size, to: Size) -> List<Size> {
  var ends: List<Size> = [to]
  for at in reverse from..to {
    if could_be_names(known, words[at..to]) { ends.push(at) }
  }

  ends
}

// Returns the registered streets whose names contain that of the place's, and run on into the
// suffix, which is `words[start..end]`.
fn longer_streets(
  known: KnownNames,
  words: [Text],
  place: Place,
  start: Size,
  end: Size,
) -> List<Place> {
  var streets = List<Place>()
  if start == end or place.street.is_empty() or not known.recognizes_all(place) { return streets }

  for from in 0..end {
    for size in known.streets.sizes_at_start(words[from..]) {
      // A name that's wholly in the suffix, as Huis can be, isn't a longer street.
      if from + size <= if from < start { start } else { end } { continue }

      longer = known.place(words[from..from + size])
      if longer.street != place.street and longer.street.contains(place.street) {
        streets.push(longer)
      }
    }
  }

  streets
}

// Returns the registered towns whose names run into the number and suffix at `start..end`, and
// contain that of the place's town or, if it has none, its street.
fn longer_towns(
  known: KnownNames,
  words: [Text],
  place: Place,
  start: Size,
  end: Size,
) -> List<Place> {
  var towns = List<Place>()
  shorter = if place.town.is_empty() { place.street } else { place.town }
  if shorter.is_empty() or not known.recognizes_all(place) { return towns }

  for from in 0..end {
    for size in known.towns.sizes_at_start(words[from..]) {
      if from + size <= start { continue }

      longer = known.place([], words[from..from + size])
      if longer.town != shorter and longer.town.contains(shorter) { towns.push(longer) }
    }
  }

  towns
}

fn house_number(word: Str) -> HouseNumber? { HouseNumber.of(try word.parse_digits(10)) }

fn is_number_label(word: Str) -> Bool { word is "nr" | "nummer" | "huisnr" | "huisnummer" }

// Returns the readings of the words outside `at..past`, which is where the postcode is. Half a
// postcode has its town there too.
fn readings_around(
  known: KnownNames,
  words: [Text],
  at: Size,
  past: Size,
  postcode: TypedPostcode,
) -> List<Reading> {
  claim every reading in result { reading.postcode == postcode }

  var readings = List<Reading>()
  for (from, to) in [(0, at), (past, words.size)] {
    first = from + (words[from..to].find_where(word => is_number(word)) else continue)
    ends = suffix_ends(known, words, first + 1, to)
    for start in first..to {
      number = house_number(words[start]) else continue
      label = if start > from and is_number_label(words[start - 1]) { start - 1 } else { start }
      for end in ends {
        if end <= start { break }
        runs = if start < at {
          [words[..label], words[end..at], words[past..]]
        } else {
          [words[..at], words[past..label], words[end..]]
        }

        var places = places(known, runs)
        if postcode is :half(_) {
          places.retain(place => place.town.is_empty())  // An address has one town.
          places = places.map(place => place.in_town_of(known.place([], words[at + 1..past])))
        }

        for place in take places {
          suffix = words[start + 1..end]
          longer_streets =
            longer_streets(known, words[from..to], place, start + 1 - from, end - from)
          longer_towns = longer_towns(known, words, place, start, end)
          ends_with_town = start < at and past < words.size and place.street.is_empty()
          readings.push(Reading {
            postcode,
            place,
            number,
            suffix,
            longer_streets,
            longer_towns,
            ends_with_town,
          })
        }
      }
    }
  }

  readings
}

// Returns the longest registered street that's in the suffix with more words after it.
fn street_inside(known: KnownNames, suffix: [Text]) -> Place? {
  var places = List<Place>()
  for to in reverse 1..suffix.size {
    // It may only be part of an unregistered street, as in "12 Dam Steeg" and "3e Kerkstraat 12".
    if names.ends_like_street(names.key(suffix[to..to + 1])) { break }
    if is_ordinal_ending(suffix[0]) and is_number(suffix[to]) { break }

    for from in 0..to {
      if known.streets.has(suffix[from..to]) { places.push(known.place(suffix[from..to])) }
    }
  }

  places.max_by(place => place.street.size)
}

// In "12 Prinsengracht, second floor", the street ends up in the suffix, where it wouldn't be
// checked against the postcode. This reading names it too. It keeps the whole suffix, so it fits no
// door that the other doesn't.
pub fn with_street_from_suffix(known: KnownNames, reading: Reading) -> Reading? {
  claim if result is some(named) { named.postcode == reading.postcode }

  if not reading.place.street.is_empty() { return none }
  place = try street_inside(known, reading.suffix)
  Reading { ..reading, place: place.in_town_of(reading.place) }
}

// Returns each pair of words that looks like a postcode, with the position of the first.
pub fn postcodes_in(words: [Text]) -> List<(Size, Postcode)> {
  var postcodes = List<(Size, Postcode)>()
  for next in 1..words.size {
    postcodes.push((next - 1, Postcode.of(words[next - 1], words[next]) else continue))
  }

  postcodes
}

pub fn readings_with_postcode(known: KnownNames, words: [Text]) -> List<Reading> fails Unreadable {
  claim if succeeds {
    every reading in result { reading.postcode is :whole(_) }
  }

  postcodes = postcodes_in(words)
  if postcodes.size > max_postcodes { fail :too_long }
  if postcodes.is_empty() { fail :no_postcode }

  var readings = postcodes.flat_map(
    ((at, postcode)) => readings_around(known, words, at, at + 2, :whole(postcode))
  )
  if readings.is_empty() { fail :no_number }
  readings.append(readings.filter_map(reading => with_street_from_suffix(known, reading)))
  readings
}

// A town that the register lacks is left to the readings that have it in their street or suffix.
pub fn readings_without_postcode(known: KnownNames, words: [Text]) -> List<Reading> {
  var readings = readings_around(known, words, words.size, words.size, :missing)
  readings.retain(reading => reading.place.town.is_empty() or known.recognizes_town(reading.place))
  readings
}

// Returns the readings in which four digits straight before the town are half a postcode.
pub fn readings_with_half_postcode(known: KnownNames, words: [Text]) -> List<Reading> {
  var readings = List<Reading>()
  for at, word in words {
    digits = postcode_digits(word) else continue
    for past in at + 2..=words.size {
      if known.towns.has(words[at + 1..past]) {
        readings.append(readings_around(known, words, at, past, :half(digits)))
      }
    }
  }

  readings
}

// Whether the words name a registered street, and have no house number outside that name.
pub fn is_street_without_number(known: KnownNames, words: [Text]) -> Bool {
  for from in 0..words.size {
    if from > 0 and house_number(words[from - 1]) is not none { break }

    // Other words before a name may make another street of it, as in "Nieuwe Kerkstraat".
    before = words[..from].filter(word => not is_number(word))
    if not before.is_empty() and not known.towns.has(before) { continue }

    for to in from + 1..=words.size {
      if words[to..].any(word => house_number(word) is not none) { continue }
      if known.streets.has(words[from..to]) { return true }
    }
  }

  false
}
