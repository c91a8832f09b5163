// The names of all the register's streets and towns. The `recognizes` methods ask about a place,
// whose words have already been divided into a street and a town.
import ./door { Street }
import ./names
import ./reading { Place }

pub type KnownNames {
  pub readonly streets: names.Index = names.Index(:street),
  pub readonly towns: names.Index = names.Index(:town),
}

pub fn KnownNames.new() -> KnownNames { KnownNames {} }

pub fn KnownNames.add(edit self, street: Street) {
  @streets.add(street.name)
  @towns.add(street.town.name)
  for name in street.town.also_called { @towns.add(name) }
}

pub fn KnownNames.is_street_or_town(self, words: [Text]) -> Bool {
  @streets.has(words) or @towns.has(words)
}

pub fn KnownNames.place(self, street_words: [Text], town_words: [Text] = []) -> Place {
  (street, town) = (names.key(street_words), names.key(town_words))
  other_streets = @streets.other_keys(street_words, street)
  Place { street, other_streets, town, other_towns: @towns.other_keys(town_words, town) }
}

pub fn KnownNames.recognizes_street(self, place: Place) -> Bool {
  not place.street.is_empty()
    and (@streets.keys.has(place.street) or not place.other_streets.is_empty())
}

pub fn KnownNames.recognizes_town(self, place: Place) -> Bool {
  @towns.keys.has(place.town) or not place.other_towns.is_empty()
}

// Counts how many bytes of the place are in names that the register has.
pub fn KnownNames.recognized_size(self, place: Place) -> Int {
  street = if @recognizes_street(place) { place.street.size } else { 0 }
  town = if @recognizes_town(place) { place.town.size } else { 0 }
  street + town
}

// Whether the register has each name that was typed, if any was.
pub fn KnownNames.recognizes_all(self, place: Place) -> Bool {
  @recognized_size(place) == place.street.size + place.town.size
}
