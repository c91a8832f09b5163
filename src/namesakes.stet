// Decides between a town and a street that has its name, or part of it. "Oosterblokker 12, 1696 AB"
// can be read either way, and as a town it would fit number 12 on any street of the postcode.
import ./explain { has_street_in_town, has_wrong_street }
import ./fit
import ./reading { Reading }
import ./register { Register }
import ./resolve { fits_door, rules_out_every_door }
import ./words { is_apostrophes }

fn names_only_town(reading: Reading) -> Bool {
  reading.postcode is :whole(_)
    and reading.place.street.is_empty()
    and not reading.place.town.is_empty()
}

// Whether one reading has a registered street, and gets all of its names from the other's town.
fn are_namesakes(register: Register, as_street: Reading, as_town: Reading) -> Bool {
  (place, name) = (as_street.place, as_town.place.town)
  names_only_town(as_town)
    and as_street.postcode == as_town.postcode
    and register.names.has_street_of(place)
    and (name.contains(place.street + place.town) or name.contains(place.town + place.street))
}

// An apostrophe doesn't count here, or "10A' Dam" would be A'dam where "10A Dam" isn't.
fn has_door_in_any_postcode(register: Register, as_street: Reading) -> Bool {
  plain = Reading { ..as_street, suffix: as_street.suffix.filter(word => not is_apostrophes(word)) }
  register.at_house(plain.place, plain.number)
    .any(position => fit.apart_from_postcode(plain, register.doors[position]))
}

type Sense = street | town | either

fn sense(register: Register, as_street: Reading, as_town: Reading) -> Sense {
  if not are_namesakes(register, as_street, as_town) { return :either }
  if as_town.ends_with_town { return :town }
  if has_door_in_any_postcode(register, as_street) { return :street }
  if as_street.place.street != as_town.place.town { return :town }
  if has_street_in_town(register, as_street) { :street } else { :either }
}

// A name that's taken for the town isn't reported as a street that the postcode doesn't cover.
fn is_mistaken_street(register: Register, readings: [Reading], as_street: Reading) -> Bool {
  readings.any(as_town => sense(register, as_street, as_town) is :town)
    and has_wrong_street(register, as_street)
}

fn is_mistaken_town(register: Register, readings: [Reading], as_town: Reading) -> Bool {
  readings.any(as_street => sense(register, as_street, as_town) is :street)
}

// Leaves out the readings that take a name in the wrong sense.
pub fn decide(register: Register, take readings: List<Reading>) -> List<Reading> {
  claim every reading in result { (old readings).has(reading) }

  // No choice is settled: a reading that fits a door is only left out if none that's kept fits one.
  claim every reading in old readings {
    result.has(reading)
      or rules_out_every_door(register.doors, reading)
      or every kept in result { rules_out_every_door(register.doors, kept) }
  }

  as_towns = readings.filter(reading => names_only_town(reading))
  if as_towns.is_empty() { return readings }

  left = readings.filter(reading => not is_mistaken_street(register, as_towns, reading))
  mistaken = as_towns.filter(reading => is_mistaken_town(register, left, reading))
  if mistaken.is_empty() { return left }

  // A mistaken town's door can be another's rival, but is never the only one.
  has_rival = left.any(reading => not mistaken.has(reading) and fits_door(register, reading))
  left.filter(reading => not mistaken.has(reading) or (has_rival and fits_door(register, reading)))
}
