// Separates typed text into street, number, suffix, postcode and town. There's often more than one
// way to do that: "Plein 1944 12" has two numbers, and "Zwanenveld 1234 HS" seems to have a
// postcode. So this gives every reading, and leaves it to the register to rule them out.
import ./door { HouseNumber, Postcode, postcode_digits }
import ./known_names { KnownNames }
import ./names
import ./reading { Place, Reading, TypedPostcode, Unreadable }
import ./words { is_number, is_ordinal_ending }

// This bounds the work for one datagram, and is far more than an address needs.
const max_postcodes = 3

// The words at `start..end`. Every position in this file counts from the text's first word.
data Span { start: Size, end: Size }

fn Span.of(self, words: [Text]) -> [Text] { words[@start..@end] }
fn Span.is_empty(self) -> Bool { @start == @end }
fn Span.contains(self, other: Span) -> Bool { @start <= other.start and other.end <= @end }

// The postcode, which the rest of an address is read around. Half of one comes with the town after
// it, and its span has both. A missing one has an empty span at the end.
data Anchor { postcode: TypedPostcode, span: Span, town: Span? = none }

data House {
  number: HouseNumber,
  start: Size,   // of the number, or of a label before it, as in "nr 12"
  suffix: Span,  // straight after the number
  side: Span,    // all the words on its side of the postcode
}

fn House.span(self) -> Span { Span { start: @start, end: @suffix.end } }
fn House.number_and_suffix(self) -> Span { Span { start: @suffix.start - 1, end: @suffix.end } }
fn House.is_before(self, anchor: Anchor) -> Bool { @start < anchor.span.start }

// One run of words is a street, which may have a town at either end, or just a town.
fn places_in_run(known: KnownNames, words: [Text]) -> List<Place> {
  var places: List<Place> = [known.place(words)]
  town_sizes = known.towns.sizes_at_start(words)
  for cut in 0..words.size {
    (left, right) = (words[..cut], words[cut..])
    if known.towns.has(right) { places.push(known.place(left, right)) }
    if town_sizes.has(cut) { places.push(known.place(right, left)) }
  }

  places
}

// `runs` are the words before, between and after the postcode and the number with its suffix.
fn places_in_runs(known: KnownNames, runs: [[Text]]) -> List<Place> {
  match runs.filter(run => not run.is_empty()) {
    [] => [Place {}]
    [run] => places_in_run(known, run)
    [first, second] => {
      place = known.place(first, second)
      if known.towns.has(first) { [place, known.place(second, first)] } else { [place] }
    }
    else => []
  }
}

// Whether words that come straight after a suffix could be names, and not more of that suffix.
fn could_be_names(known: KnownNames, words: [Text]) -> Bool {
  // A street that isn't registered may be followed by its town.
  if names.ends_like_street(names.key(words[..1])) {
    if words.size == 1 or known.towns.has(words[1..]) { return true }
  }

  places_in_run(known, words).any(place => known.recognizes_all(place))
}

// Returns the positions in the span where a suffix could end, the last one first.
fn suffix_ends(known: KnownNames, words: [Text], span: Span) -> List<Size> {
  var ends: List<Size> = [span.end]
  for at in reverse span.start..span.end {
    if could_be_names(known, words[at..span.end]) { ends.push(at) }
  }

  ends
}

fn house_number(word: Str) -> HouseNumber? { HouseNumber.of(try word.parse_digits(10)) }

fn is_number_label(word: Str) -> Bool { word is "nr" | "nummer" | "huisnr" | "huisnummer" }

// Returns each way to take a number and a suffix from the words on one side of the postcode.
fn houses_on(known: KnownNames, words: [Text], side: Span) -> List<House> {
  first = side.start + (side.of(words).find_where(word => is_number(word)) else return [])
  ends = suffix_ends(known, words, Span { start: first + 1, end: side.end })

  var houses = List<House>()
  for at in first..side.end {
    number = house_number(words[at]) else continue
    start = if at > side.start and is_number_label(words[at - 1]) { at - 1 } else { at }
    for end in ends {
      if end <= at { break }
      houses.push(House { number, start, suffix: Span { start: at + 1, end }, side })
    }
  }

  houses
}

// Returns each way to take the words that are left as a street and a town.
fn places_around(known: KnownNames, words: [Text], anchor: Anchor, house: House) -> List<Place> {
  (first, second) = if house.is_before(anchor) {
    (house.span(), anchor.span)
  } else {
    (anchor.span, house.span())
  }

  var places = places_in_runs(known, [
    words[..first.start],
    words[first.end..second.start],
    words[second.end..],
  ])
  if anchor.town is some(town) {
    places.retain(place => place.town.is_empty())  // An address has one town.
    return places.map(place => place.in_town_of(known.place([], town.of(words))))
  }

  places
}

// Returns where the index's names are in `within`, if they have a word in `part`.
fn names_overlapping(index: names.Index, words: [Text], within: Span, part: Span) -> List<Span> {
  var spans = List<Span>()
  for start in within.start..part.end {
    for size in index.sizes_at_start(words[start..within.end]) {
      if start + size > part.start { spans.push(Span { start, end: start + size }) }
    }
  }

  spans
}

fn is_longer_name(longer: Str, shorter: Str) -> Bool {
  longer != shorter and longer.contains(shorter)
}

// Returns the registered streets whose names contain that of the place's, and run into the suffix.
fn longer_streets(known: KnownNames, words: [Text], house: House, place: Place) -> List<Place> {
  if house.suffix.is_empty() or place.street.is_empty() or not known.recognizes_all(place) {
    return []
  }

  names_overlapping(known.streets, words, house.side, house.suffix).filter_map(name => {
    // A name that's wholly in the suffix, as Huis can be, isn't a longer street.
    if house.suffix.contains(name) { return none }

    longer = known.place(name.of(words))
    if is_longer_name(longer.street, place.street) { longer } else { none }
  })
}

// Returns the registered towns whose names run into the number or the suffix, and contain that of
// the place's town or, if it has none, its street.
fn longer_towns(known: KnownNames, words: [Text], house: House, place: Place) -> List<Place> {
  shorter = if place.town.is_empty() { place.street } else { place.town }
  if shorter.is_empty() or not known.recognizes_all(place) { return [] }

  everywhere = Span { start: 0, end: words.size }
  names_overlapping(known.towns, words, everywhere, house.number_and_suffix()).filter_map(name => {
    longer = known.place([], name.of(words))
    if is_longer_name(longer.town, shorter) { longer } else { none }
  })
}

// Returns the readings of the words that the anchor leaves.
fn readings_around(known: KnownNames, words: [Text], anchor: Anchor) -> List<Reading> {
  claim every reading in result { reading.postcode == anchor.postcode }

  before = Span { start: 0, end: anchor.span.start }
  after = Span { start: anchor.span.end, end: words.size }

  var readings = List<Reading>()
  for house in houses_on(known, words, before) + houses_on(known, words, after) {
    // With the house before the postcode, any words after it are names.
    ends_with_name = house.is_before(anchor) and not after.is_empty()
    for place in take places_around(known, words, anchor, house) {
      readings.push(Reading {
        postcode: anchor.postcode,
        number: house.number,
        suffix: house.suffix.of(words),
        longer_streets: longer_streets(known, words, house, place),
        longer_towns: longer_towns(known, words, house, place),
        ends_with_town: ends_with_name and place.street.is_empty(),
        place,
      })
    }
  }

  readings
}

// Returns the longest registered street that's in the suffix with more words after it.
fn street_inside(known: KnownNames, suffix: [Text]) -> Place? {
  var places = List<Place>()
  for to in reverse 1..suffix.size {
    // It may only be part of an unregistered street, as in "12 Dam Steeg" and "3e Kerkstraat 12".
    if names.ends_like_street(names.key(suffix[to..to + 1])) { break }
    if is_ordinal_ending(suffix[0]) and is_number(suffix[to]) { break }

    for from in 0..to {
      if known.streets.has(suffix[from..to]) { places.push(known.place(suffix[from..to])) }
    }
  }

  places.max_by(place => place.street.size)
}

// In "12 Prinsengracht, second floor", the street ends up in the suffix, where it wouldn't be
// checked against the postcode. This reading names it too. It keeps the whole suffix, so it fits no
// door that the other doesn't.
pub fn with_street_from_suffix(known: KnownNames, reading: Reading) -> Reading? {
  claim if result is some(named) { named.postcode == reading.postcode }

  if not reading.place.street.is_empty() { return none }
  place = try street_inside(known, reading.suffix)
  Reading { ..reading, place: place.in_town_of(reading.place) }
}

// Returns each pair of words that looks like a postcode, with the position of the first.
pub fn postcodes_in(words: [Text]) -> List<(Size, Postcode)> {
  var postcodes = List<(Size, Postcode)>()
  for next in 1..words.size {
    postcodes.push((next - 1, Postcode.of(words[next - 1], words[next]) else continue))
  }

  postcodes
}

pub fn readings_with_postcode(known: KnownNames, words: [Text]) -> List<Reading> fails Unreadable {
  claim if succeeds {
    every reading in result { reading.postcode is :whole(_) }
  }

  postcodes = postcodes_in(words)
  if postcodes.size > max_postcodes { fail :too_long }
  if postcodes.is_empty() { fail :no_postcode }

  var readings = postcodes.flat_map(((at, postcode)) => {
    span = Span { start: at, end: at + 2 }
    readings_around(known, words, Anchor { postcode: :whole(postcode), span })
  })

  if readings.is_empty() { fail :no_number }
  readings.append(readings.filter_map(reading => with_street_from_suffix(known, reading)))
  readings
}

// A town that the register lacks is left to the readings that have it in their street or suffix.
pub fn readings_without_postcode(known: KnownNames, words: [Text]) -> List<Reading> {
  span = Span { start: words.size, end: words.size }
  var readings = readings_around(known, words, Anchor { postcode: :missing, span })
  readings.retain(reading => reading.place.town.is_empty() or known.recognizes_town(reading.place))
  readings
}

// Returns the readings in which four digits straight before the town are half a postcode.
pub fn readings_with_half_postcode(known: KnownNames, words: [Text]) -> List<Reading> {
  var readings = List<Reading>()
  for at, word in words {
    digits = postcode_digits(word) else continue
    for end in at + 2..=words.size {
      town = Span { start: at + 1, end }
      if not known.towns.has(town.of(words)) { continue }

      anchor = Anchor { postcode: :half(digits), span: Span { start: at, end }, town }
      readings.append(readings_around(known, words, anchor))
    }
  }

  readings
}

// Whether the words name a registered street, and have no house number outside that name.
pub fn is_street_without_number(known: KnownNames, words: [Text]) -> Bool {
  for from in 0..words.size {
    if from > 0 and house_number(words[from - 1]) is not none { break }

    // Other words before a name may make another street of it, as in "Nieuwe Kerkstraat".
    before = words[..from].filter(word => not is_number(word))
    if not before.is_empty() and not known.towns.has(before) { continue }

    for to in from + 1..=words.size {
      if words[to..].any(word => house_number(word) is not none) { continue }
      if known.streets.has(words[from..to]) { return true }
    }
  }

  false
}
