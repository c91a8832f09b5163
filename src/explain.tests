import ./resolve { resolve }
import ./samples { sample_register }

fn listed(register: Register, candidates: [Candidate]) -> Text {
  candidates
    .map(candidate => "{register.doors[candidate.position].spelling().cut(',').0}")
    .join(", ")
}

fn why(text: Str, more_rows: Str = "") -> Text {
  register = sample_register(more_rows)
  :unmatched(readings) = resolve(register, text) else return "it matched"
  match explain(register, readings) {
    :disagreement(Disagreement { about, by_postcode, by_street, .. }) =>
      "{about.name}: {listed(register, by_postcode)} / {listed(register, by_street)}"
    :not_found(reason, nearby) => "{reason.name}: {listed(register, nearby)}"
  }
}

test "a street that isn't the postcode's is reported, with the doors on both sides" {
  text = each(
    "Tweede Helmersstraat 12, 1015 DV Amsterdam",
    "2e Helmersstr 12-2 1015DV",
    "1015DV Tweede Helmersstraat 12 II",
    "1015DV 12-2 Tweede Helmersstraat",
  )
  expect why(text) == "street: Prinsengracht 12-2 / Tweede Helmersstraat 12"
}

test "every street disagrees with every other street's postcode" {
  doors = sample_register().doors
  for door in doors {
    for other in doors.filter(other => other.street.name != door.street.name) {
      text = door.spelling().replace(door.street.name, other.street.name)
      expect why(text).starts_with("street: {door.street.name} {door.number}")
    }
  }
}

test "a street that's unknown or misspelled disagrees too" {
  street = each("Prinsegracht", "Molenhof", "5 Meiplein", "2e Molenhof")
  expect why("{street} 12-2, 1015DV") == "street: Prinsengracht 12-2 / "
  expect why("1015DV 12-2 Molenweg") == "street: Prinsengracht 12-2 / "
}

test "a street after the number is checked even if more follows it" {
  expect why("12 Prinsengracht, second floor, 1054CH Amsterdam")
    == "street: Tweede Helmersstraat 12 / Prinsengracht 12-2"
  expect why("12 Prinsengracht, 2nd floor, 1015DV Amsterdam")
    == "unknown_suffix: Prinsengracht 12-2"
}

test "a street isn't mistaken for a shorter one and a house number" {
  expect why("Jol 12 3, 8243EB", "a,Jol 12,3,,,8243EA,Utrecht\nb,Jol,12,,,8243EB,Utrecht")
    == "street:  / Jol 12 3"
}

test "the start of another door's street isn't taken for a suffix" {
  row = "a,Tweede Kerkstraat,12,,,1017ZZ,Amsterdam"
  told = why(each("1017GC 12 Tweede Kerkstraat", "Tweede Kerkstraat 12, 1017GC"), row)
  expect told.starts_with("street: ")
  expect told.contains("Kerkstraat 12-2") and told.ends_with(" / Tweede Kerkstraat 12")
}

test "a longer street that's only in another town counts only if it has the door" {
  expect why("1017GC 12 Tweede Kerkstraat", "a,Tweede Kerkstraat,13,,,2011ZZ,Haarlem")
    == "it matched"
  expect why("1017GC 12 Tweede Kerkstraat", "a,Tweede Kerkstraat,12,,,2011ZZ,Haarlem")
    .starts_with("street: ")
}

test "a suffix isn't doubted just because a street without that door has its name" {
  text = each("1017GC 12 huis", "12 huis Dam 1012JS")
  expect why(text, "a,Huis,13,,,1017ZZ,Amsterdam\nb,Dam,12,,H,1012JS,Amsterdam") == "it matched"
}

test "a reading that goes with the postcode beats one that has a shorter street" {
  expect why("1017ZZ 12 Tweede Kerkstraat", "a,Tweede Kerkstraat,12,,,1017ZZ,Amsterdam")
    == "it matched"
}

test "a street with the town's name, in another town, counts only if it has the door" {
  row = "a,Utrecht,12,,,1017ZZ,Amsterdam"
  expect why("3511AN 12 Utrecht", row).starts_with("street: ")
  expect why("12, 3511AN Utrecht", row) == "it matched"
  expect why("3511AN 12 Utrecht", "a,Utrecht,13,,,1017ZZ,Amsterdam") == "it matched"
}

test "a town that isn't the postcode's is reported" {
  expect why("Kerkstraat 10, 2011KW Amsterdam") == "town:  / Kerkstraat 10, Kerkstraat 10A"
  expect why("Kerkstraat 11, 1017GA Rotterdam") == "town: Kerkstraat 11 / "
  expect why("1017GA 11 Den Haag") == "town: Kerkstraat 11 / "
}

test "a house in another part of the street, or in the postcode's other street, is reported" {
  expect why("Kerkstraat 11, 1017GC") == "number:  / Kerkstraat 11"
  expect why("Kerkstraat 2, 1017GC", "a,Kerkhof,2,,,1017GC,Amsterdam") == "number: Kerkhof 2 / "
}

test "so is a flat in a block that has two postcodes" {
  expect why("Kerkstraat 11-4, 1017GA", "a,Kerkstraat,11,,4,1017GB,Amsterdam")
    == "number: Kerkstraat 11 / Kerkstraat 11, Kerkstraat 11-4"
}

test "and a house further along in either of a postcode's towns" {
  rows = "a,Grens,1,,,1165AA,Amsterdam\nb,Grens,2,,,1165AA,Haarlem\n"
  expect why("Grens 9, 1165AA", "{rows}c,Grens,9,,,1165AB,{each("Amsterdam", "Haarlem")}")
    == "number:  / Grens 9"
}

test "otherwise the reply names the part that the register doesn't have" {
  expect why("Kerkstraat 11, 9999ZZ") == "unknown_postcode: Kerkstraat 11"
  expect why("9999ZZ 11") == "unknown_postcode: "
  expect why(each("1017GC 11", "Kerkstraat 11, 2011KW", "1017GC 99-2")) == "unknown_number: "
  expect why(each("1017GA 11B", "Kerkstraat 11 kamer 3, 1017GA")) == "unknown_suffix: Kerkstraat 11"
}

test "a house number that the postcode doesn't have isn't taken for a street" {
  expect why(each("1017GC 99-12", "1017GC 99A-12", "99 app 12, 1017GC")) == "unknown_number: "
}

expect why("1017GC 99 appartement 12") == "unknown_number: "
