// Separates typed text into street, number, suffix, postcode and town. There's often more than one
// way to do that: "Plein 1944 12" has two numbers, and "Zwanenveld 1234 HS" seems to have a
// postcode. So this gives every reading, and leaves it to the register to rule them out.
import ./door { Door, HouseNumber, Postcode, Street, postcode_digits }
import ./names
import ./towns { Town }
import ./words { is_number, is_ordinal_ending }

// This bounds the work for one datagram, and is far more than an address needs.
const max_postcodes = 3

// The keys of the street and the town that were typed. One that was left out is empty.
pub data Place {
  street: Text = "",
  other_streets: Set<Text> = Set(),  // registered ones that it also stands for, as "Kerkpl." can
  town: Text = "",
  other_towns: List<Text> = [],  // likewise, as "Burg h" stands for Burgh
}

// Half a postcode is its digits, and counts as if all the postcodes that begin so were one.
pub type TypedPostcode = whole(Postcode) | half(u16) | missing

pub fn TypedPostcode.covers(self, door: Door) -> Bool {
  match self {
    :whole(postcode) => door.postcode == postcode
    :half(digits) => door.postcode.digits == digits
    :missing => false
  }
}

pub fn TypedPostcode.digits(self) -> u16? {
  match self {
    :whole(postcode) => postcode.digits
    :half(digits) => digits
    :missing => none
  }
}

pub fn TypedPostcode.spelling(self) -> Text {
  match self {
    :whole(postcode) => postcode.spelling()
    :half(digits) => "{digits}"
    :missing => ""
  }
}

pub data Reading {
  postcode: TypedPostcode,
  place: Place,
  number: HouseNumber,
  suffix: List<Text>,
  longer_streets: List<Place>,  // registered ones whose names it splits into a street and a suffix
  longer_towns: List<Place>,    // likewise, into a town and a number or suffix
  ends_with_town: Bool,         // as its only name, straight after a whole postcode
}

pub fn Place.names_street(self, street: Street) -> Bool {
  @street == street.key or @other_streets.has(street.key)
}

pub fn Place.names_town(self, town: Town) -> Bool {
  town.keys.has(@town) or @other_towns.any(key => town.keys.has(key))
}

pub fn Place.agrees_on_street(self, street: Street) -> Bool {
  @street.is_empty() or @names_street(street)
}

pub fn Place.agrees_with(self, street: Street) -> Bool {
  @agrees_on_street(street) and (@town.is_empty() or @names_town(street.town))
}

// Whether the reading and the door agree on everything but perhaps the suffix.
pub fn Reading.is_at_house_of(self, door: Door) -> Bool {
  @number == door.number
    and (@postcode is :missing or @postcode.covers(door))
    and (@postcode is :whole(_) or not @place.street.is_empty())
    and @place.agrees_with(door.street)
}

// Whether the other reading names a street for the same postcode, and this one's name contains it.
pub fn Reading.includes_street_of(self, other: Reading) -> Bool {
  @postcode == other.postcode
    and not other.place.street.is_empty()
    and @place.street.contains(other.place.street)
}

pub type Unreadable = no_postcode | no_number | too_long

// The names of all the register's streets and towns.
pub type KnownNames {
  streets: names.Index = names.Index(:street),
  towns: names.Index = names.Index(:town),
}

pub fn KnownNames.new() -> KnownNames { KnownNames {} }

pub fn KnownNames.add(edit self, street: Street) {
  @streets.add(street.name)
  @towns.add(street.town.name)
  for name in street.town.also_called { @towns.add(name) }
}

fn KnownNames.place(self, street_words: [Text], town_words: [Text] = []) -> Place {
  (street, town) = (names.key(street_words), names.key(town_words))
  other_streets = Set.of(@streets.other_keys(street_words, street))
  Place { street, other_streets, town, other_towns: @towns.other_keys(town_words, town) }
}

fn Place.in_town_of(self, other: Place) -> Place {
  Place { ..self, town: other.town, other_towns: other.other_towns }
}

pub fn KnownNames.has_street_of(self, place: Place) -> Bool {
  not place.street.is_empty()
    and (@streets.keys.has(place.street) or not place.other_streets.is_empty())
}

fn KnownNames.has_town_of(self, place: Place) -> Bool {
  @towns.keys.has(place.town) or not place.other_towns.is_empty()
}

pub fn KnownNames.has_town(self, words: [Text]) -> Bool { @towns.has(words) }

// Whether the words are the name of a registered street or town.
pub fn KnownNames.has_name(self, words: [Text]) -> Bool { @streets.has(words) or @towns.has(words) }

// Counts how many bytes of the place are in names that the register has.
pub fn KnownNames.recognized_size(self, place: Place) -> Int {
  street = if @has_street_of(place) { place.street.size } else { 0 }
  town = if @has_town_of(place) { place.town.size } else { 0 }
  street + town
}

fn KnownNames.has_names_of(self, place: Place) -> Bool {
  @recognized_size(place) == place.street.size + place.town.size
}

// One run of words is a street, which may have a town at either end, or just a town.
fn KnownNames.places_in_run(self, words: [Text]) -> List<Place> {
  var places: List<Place> = [@place(words)]
  town_sizes = @towns.sizes_at_start(words)
  for cut in 0..words.size {
    (left, right) = (words[..cut], words[cut..])
    if @towns.has(right) { places.push(@place(left, right)) }
    if town_sizes.has(cut) { places.push(@place(right, left)) }
  }

  places
}

// `runs` are the words before, between and after the postcode and the number with its suffix.
fn KnownNames.places(self, runs: [[Text]]) -> List<Place> {
  match runs.filter(run => not run.is_empty()) {
    [] => [Place {}]
    [run] => @places_in_run(run)
    [first, second] => {
      place = @place(first, second)
      if @towns.has(first) { [place, @place(second, first)] } else { [place] }
    }
    else => []
  }
}

// Whether words that come straight after a suffix could be names, and not more of that suffix.
fn KnownNames.could_be_names(self, words: [Text]) -> Bool {
  // A street that isn't registered may be followed by its town.
  if names.ends_like_street(names.key(words[..1])) {
    if words.size == 1 or @towns.has(words[1..]) { return true }
  }

  @places_in_run(words).any(place => @has_names_of(place))
}

// Returns the positions in `from..=to` where a suffix could end, the last one first.
fn KnownNames.suffix_ends(self, words: [Text], from: Size, to: Size) -> List<Size> {
  var ends: List<Size> = [to]
  for at in reverse from..to {
    if @could_be_names(words[at..to]) { ends.push(at) }
  }

  ends
}

// Returns the registered streets whose names contain that of the place's, and run on into the
// suffix, which is `words[start..end]`.
fn KnownNames.longer_streets(
  self,
  words: [Text],
  place: Place,
  start: Size,
  end: Size,
) -> List<Place> {
  var streets = List<Place>()
  if start == end or place.street.is_empty() or not @has_names_of(place) { return streets }

  for from in 0..end {
    for size in @streets.sizes_at_start(words[from..]) {
      // A name that's wholly in the suffix, as Huis can be, isn't a longer street.
      if from + size <= if from < start { start } else { end } { continue }

      longer = @place(words[from..from + size])
      if longer.street != place.street and longer.street.contains(place.street) {
        streets.push(longer)
      }
    }
  }

  streets
}

// Returns the registered towns whose names run into the number and suffix at `start..end`, and
// contain that of the place's town or, if it has none, its street.
fn KnownNames.longer_towns(
  self,
  words: [Text],
  place: Place,
  start: Size,
  end: Size,
) -> List<Place> {
  var towns = List<Place>()
  shorter = if place.town.is_empty() { place.street } else { place.town }
  if shorter.is_empty() or not @has_names_of(place) { return towns }

  for from in 0..end {
    for size in @towns.sizes_at_start(words[from..]) {
      if from + size <= start { continue }

      longer = @place([], words[from..from + size])
      if longer.town != shorter and longer.town.contains(shorter) { towns.push(longer) }
    }
  }

  towns
}

fn house_number(word: Str) -> HouseNumber? { HouseNumber.of(try word.parse_digits(10)) }

fn is_number_label(word: Str) -> Bool { word is "nr" | "nummer" | "huisnr" | "huisnummer" }

// Returns the readings of the words outside `at..past`, which is where the postcode is. Half a
// postcode has its town there too.
fn KnownNames.readings_around(
  self,
  words: [Text],
  at: Size,
  past: Size,
  postcode: TypedPostcode,
) -> List<Reading> {
  claim every reading in result { reading.postcode == postcode }

  var readings = List<Reading>()
  for (from, to) in [(0, at), (past, words.size)] {
    first = from + (words[from..to].find_where(word => is_number(word)) else continue)
    ends = @suffix_ends(words, first + 1, to)
    for start in first..to {
      number = house_number(words[start]) else continue
      label = if start > from and is_number_label(words[start - 1]) { start - 1 } else { start }
      for end in ends {
        if end <= start { break }
        runs = if start < at {
          [words[..label], words[end..at], words[past..]]
        } else {
          [words[..at], words[past..label], words[end..]]
        }

        var places = @places(runs)
        if postcode is :half(_) {
          places.retain(place => place.town.is_empty())  // An address has one town.
          places = places.map(place => place.in_town_of(@place([], words[at + 1..past])))
        }

        for place in take places {
          suffix = words[start + 1..end]
          longer_streets = @longer_streets(words[from..to], place, start + 1 - from, end - from)
          longer_towns = @longer_towns(words, place, start, end)
          ends_with_town = start < at and past < words.size and place.street.is_empty()
          readings.push(Reading {
            postcode,
            place,
            number,
            suffix,
            longer_streets,
            longer_towns,
            ends_with_town,
          })
        }
      }
    }
  }

  readings
}

// Returns the longest registered street that's in the suffix with more words after it.
fn KnownNames.street_inside(self, suffix: [Text]) -> Place? {
  var places = List<Place>()
  for to in reverse 1..suffix.size {
    // It may only be part of an unregistered street, as in "12 Dam Steeg" and "3e Kerkstraat 12".
    if names.ends_like_street(names.key(suffix[to..to + 1])) { break }
    if is_ordinal_ending(suffix[0]) and is_number(suffix[to]) { break }

    for from in 0..to {
      if @streets.has(suffix[from..to]) { places.push(@place(suffix[from..to])) }
    }
  }

  places.max_by(place => place.street.size)
}

// In "12 Prinsengracht, second floor", the street ends up in the suffix, where it wouldn't be
// checked against the postcode. This reading names it too. It keeps the whole suffix, so it fits no
// door that the other doesn't.
pub fn KnownNames.with_street_from_suffix(self, reading: Reading) -> Reading? {
  claim if result is some(named) { named.postcode == reading.postcode }

  if not reading.place.street.is_empty() { return none }
  place = try @street_inside(reading.suffix)
  Reading { ..reading, place: place.in_town_of(reading.place) }
}

// Returns each pair of words that looks like a postcode, with the position of the first.
pub fn postcodes_in(words: [Text]) -> List<(Size, Postcode)> {
  var postcodes = List<(Size, Postcode)>()
  for next in 1..words.size {
    postcodes.push((next - 1, Postcode.of(words[next - 1], words[next]) else continue))
  }

  postcodes
}

pub fn KnownNames.readings_with_postcode(self, words: [Text]) -> List<Reading> fails Unreadable {
  claim if succeeds {
    every reading in result { reading.postcode is :whole(_) }
  }

  postcodes = postcodes_in(words)
  if postcodes.size > max_postcodes { fail :too_long }
  if postcodes.is_empty() { fail :no_postcode }

  var readings =
    postcodes.flat_map(((at, postcode)) => @readings_around(words, at, at + 2, :whole(postcode)))
  if readings.is_empty() { fail :no_number }
  readings.append(readings.filter_map(reading => @with_street_from_suffix(reading)))
  readings
}

// A town that the register lacks is left to the readings that have it in their street or suffix.
pub fn KnownNames.readings_without_postcode(self, words: [Text]) -> List<Reading> {
  var readings = @readings_around(words, words.size, words.size, :missing)
  readings.retain(reading => reading.place.town.is_empty() or @has_town_of(reading.place))
  readings
}

// Returns the readings in which four digits straight before the town are half a postcode.
pub fn KnownNames.readings_with_half_postcode(self, words: [Text]) -> List<Reading> {
  var readings = List<Reading>()
  for at, word in words {
    digits = postcode_digits(word) else continue
    for past in at + 2..=words.size {
      if @towns.has(words[at + 1..past]) {
        readings.append(@readings_around(words, at, past, :half(digits)))
      }
    }
  }

  readings
}

// Whether the words name a registered street, and have no house number outside that name.
pub fn KnownNames.is_street_without_number(self, words: [Text]) -> Bool {
  for from in 0..words.size {
    if from > 0 and house_number(words[from - 1]) is not none { break }

    // Other words before a name may make another street of it, as in "Nieuwe Kerkstraat".
    before = words[..from].filter(word => not is_number(word))
    if not before.is_empty() and not @towns.has(before) { continue }

    for to in from + 1..=words.size {
      if words[to..].any(word => house_number(word) is not none) { continue }
      if @streets.has(words[from..to]) { return true }
    }
  }

  false
}
