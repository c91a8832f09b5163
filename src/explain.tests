import ./outcomes { outcome }
import ./samples { sample_register }

test "a street that isn't the postcode's is reported, with the doors on both sides" {
  text = each(
    "Tweede Helmersstraat 12, 1015 DV Amsterdam",
    "2e Helmersstr 12-2 1015DV",
    "1015DV Tweede Helmersstraat 12 II",
    "1015DV 12-2 Tweede Helmersstraat",
  )
  expect outcome(text) == "street: Prinsengracht 12-2 / Tweede Helmersstraat 12"
}

test "every street disagrees with every other street's postcode" {
  doors = sample_register().doors
  for door in doors {
    for other in doors.filter(other => other.street.name != door.street.name) {
      text = door.spelling().replace(door.street.name, other.street.name)
      expect outcome(text).starts_with("street: {door.street.name} {door.number}")
    }
  }
}

test "a street that's unknown or misspelled disagrees too" {
  street = each("Prinsegracht", "Molenhof", "5 Meiplein", "2e Molenhof")
  expect outcome("{street} 12-2, 1015DV") == "street: Prinsengracht 12-2 / "
  expect outcome("1015DV 12-2 Molenweg") == "street: Prinsengracht 12-2 / "
}

test "a street after the number is checked even if more follows it" {
  expect outcome("12 Prinsengracht, second floor, 1054CH Amsterdam")
    == "street: Tweede Helmersstraat 12 / Prinsengracht 12-2"
  expect outcome("12 Prinsengracht, 2nd floor, 1015DV Amsterdam")
    == "unknown_suffix: Prinsengracht 12-2"
}

test "a street isn't mistaken for a shorter one and a house number" {
  expect outcome(
    "Jol 12 3, 8243EB",
    sample_register(",Jol 12,3,,,8243EA,Utrecht\n,Jol,12,,,8243EB,Utrecht"),
  ) == "street:  / Jol 12 3"
}

test "the start of another door's street isn't taken for a suffix" {
  row = ",Tweede Kerkstraat,12,,,1017ZZ,Amsterdam"
  told = outcome(
    each("1017GC 12 Tweede Kerkstraat", "Tweede Kerkstraat 12, 1017GC"),
    sample_register(row),
  )
  expect told.starts_with("street: ")
  expect told.contains("Kerkstraat 12-2") and told.ends_with(" / Tweede Kerkstraat 12")
}

test "a longer street that's only in another town counts only if it has the door" {
  expect outcome(
    "1017GC 12 Tweede Kerkstraat",
    sample_register(",Tweede Kerkstraat,13,,,2011ZZ,Haarlem"),
  ) == "Kerkstraat 12-2"
  expect outcome(
    "1017GC 12 Tweede Kerkstraat",
    sample_register(",Tweede Kerkstraat,12,,,2011ZZ,Haarlem"),
  ).starts_with("street: ")
}

test "a suffix isn't doubted just because a street without that door has its name" {
  (text, door) = each(("1017GC 12 huis", "Kerkstraat 12-H"), ("12 huis Dam 1012JS", "Dam 12-H"))
  expect outcome(text, sample_register(",Huis,13,,,1017ZZ,Amsterdam\n,Dam,12,,H,1012JS,Amsterdam"))
    == door
}

test "a reading that goes with the postcode beats one that has a shorter street" {
  expect outcome(
    "1017ZZ 12 Tweede Kerkstraat",
    sample_register(",Tweede Kerkstraat,12,,,1017ZZ,Amsterdam"),
  ) == "Tweede Kerkstraat 12"
}

test "a street with the town's name, in another town, counts only if it has the door" {
  row = ",Utrecht,12,,,1017ZZ,Amsterdam"
  expect outcome("3511AN 12 Utrecht", sample_register(row)).starts_with("street: ")
  expect outcome("12, 3511AN Utrecht", sample_register(row)) == "Oudegracht 12"
  expect outcome("3511AN 12 Utrecht", sample_register(",Utrecht,13,,,1017ZZ,Amsterdam"))
    == "Oudegracht 12"
}

test "a town that isn't the postcode's is reported" {
  expect outcome("Kerkstraat 10, 2011KW Amsterdam") == "town:  / Kerkstraat 10, Kerkstraat 10A"
  expect outcome("Kerkstraat 11, 1017GA Rotterdam") == "town: Kerkstraat 11 / "
  expect outcome("1017GA 11 Den Haag") == "town: Kerkstraat 11 / "
}

test "a house in another part of the street, or in the postcode's other street, is reported" {
  expect outcome("Kerkstraat 11, 1017GC") == "number:  / Kerkstraat 11"
  expect outcome("Kerkstraat 2, 1017GC", sample_register(",Kerkhof,2,,,1017GC,Amsterdam"))
    == "number: Kerkhof 2 / "
}

test "so is a flat in a block that has two postcodes" {
  expect outcome("Kerkstraat 11-4, 1017GA", sample_register(",Kerkstraat,11,,4,1017GB,Amsterdam"))
    == "number: Kerkstraat 11 / Kerkstraat 11-4, Kerkstraat 11"
}

test "and a house further along in either of a postcode's towns" {
  rows = ",Grens,1,,,1165AA,Amsterdam\n,Grens,2,,,1165AA,Haarlem\n"
  expect outcome(
    "Grens 9, 1165AA",
    sample_register("{rows},Grens,9,,,1165AB,{each("Amsterdam", "Haarlem")}"),
  ) == "number:  / Grens 9"
}

test "otherwise the reply names the part that the register doesn't have" {
  expect outcome("Kerkstraat 11, 9999ZZ") == "unknown_postcode: Kerkstraat 11"
  expect outcome("9999ZZ 11") == "unknown_postcode: "
  expect outcome(each("1017GC 11", "Kerkstraat 11, 2011KW", "1017GC 99-2")) == "unknown_number: "
  expect outcome(each("1017GA 11B", "Kerkstraat 11 kamer 3, 1017GA"))
    == "unknown_suffix: Kerkstraat 11"
}

test "a house number that the postcode doesn't have isn't taken for a street" {
  expect outcome(each("1017GC 99-12", "1017GC 99A-12", "99 app 12, 1017GC")) == "unknown_number: "
}

expect outcome("1017GC 99 appartement 12") == "unknown_number: "
