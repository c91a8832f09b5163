// A reading is one way to take typed text as a street, number, suffix, postcode and town.
import ./door { Door, HouseNumber, Postcode, Street }
import ./towns { Town }

// The keys of the street and the town that were typed. One that was left out is empty.
pub data Place {
  street: Text = "",
  other_streets: Set<Text> = Set(),  // registered ones that it also stands for, as "Kerkpl." can
  town: Text = "",
  other_towns: Set<Text> = Set(),  // likewise, as "Burg h" stands for Burgh
}

// Half a postcode is its digits, and counts as if all the postcodes that begin so were one.
pub type TypedPostcode = whole(Postcode) | half(u16) | missing

pub fn TypedPostcode.covers(self, door: Door) -> Bool {
  match self {
    :whole(postcode) => door.postcode == postcode
    :half(digits) => door.postcode.digits == digits
    :missing => false
  }
}

pub fn TypedPostcode.digits(self) -> u16? {
  match self {
    :whole(postcode) => postcode.digits
    :half(digits) => digits
    :missing => none
  }
}

pub fn TypedPostcode.spelling(self) -> Text {
  match self {
    :whole(postcode) => postcode.spelling()
    :half(digits) => "{digits}"
    :missing => ""
  }
}

pub data Reading {
  postcode: TypedPostcode,
  place: Place,
  number: HouseNumber,
  suffix: List<Text>,
  longer_streets: List<Place>,  // registered ones whose names it splits into a street and a suffix
  longer_towns: List<Place>,    // likewise, into a town and a number or suffix
  ends_with_town: Bool,         // as its only name, straight after a whole postcode
}

pub fn Place.names_street(self, street: Street) -> Bool {
  @street == street.key or @other_streets.has(street.key)
}

pub fn Place.names_town(self, town: Town) -> Bool {
  town.keys.has(@town) or @other_towns.any(key => town.keys.has(key))
}

pub fn Place.in_town_of(self, other: Place) -> Place {
  Place { ..self, town: other.town, other_towns: other.other_towns }
}

pub fn Place.agrees_on_street(self, street: Street) -> Bool {
  @street.is_empty() or @names_street(street)
}

pub fn Place.agrees_with(self, street: Street) -> Bool {
  @agrees_on_street(street) and (@town.is_empty() or @names_town(street.town))
}

// Whether the reading and the door agree on everything but perhaps the suffix.
pub fn Reading.is_at_house_of(self, door: Door) -> Bool {
  @number == door.number
    and (@postcode is :missing or @postcode.covers(door))
    and (@postcode is :whole(_) or not @place.street.is_empty())
    and @place.agrees_with(door.street)
}

// Whether the other reading names a street for the same postcode, and this one's name contains it.
pub fn Reading.includes_street_of(self, other: Reading) -> Bool {
  @postcode == other.postcode
    and not other.place.street.is_empty()
    and @place.street.contains(other.place.street)
}

pub type Unreadable = no_postcode | no_number | too_long
