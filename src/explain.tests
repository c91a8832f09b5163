import ./layouts { Address, layouts }
import ./outcomes { ask, outcome }
import ./samples { sample_register }

test "a street that isn't the postcode's is reported, with the doors on both sides" {
  text = each(
    "Tweede Helmersstraat 12, 1015 DV Amsterdam",
    "2e Helmersstr 12-2 1015DV",
    "1015DV Tweede Helmersstraat 12 II",
    "1015DV 12-2 Tweede Helmersstraat",
  )
  expect outcome(text) == "street: Prinsengracht 12-2 / Tweede Helmersstraat 12"
}

test "every street disagrees with every other street's postcode" {
  doors = sample_register().doors
  for door in doors {
    for other in doors.filter(other => other.street.name != door.street.name) {
      text = door.spelling().replace(door.street.name, other.street.name)
      expect outcome(text).starts_with("street: {door.street.name} {door.number}")
    }
  }
}

test "a street that's unknown or misspelled disagrees with the postcode" {
  street = each("Prinsegracht", "Molenhof", "5 Meiplein", "2e Molenhof")
  expect outcome("{street} 12-2, 1015DV") == "street: Prinsengracht 12-2 / "
  expect outcome("1015DV 12-2 Molenweg") == "street: Prinsengracht 12-2 / "
}

test "a street after the number is checked even if more follows it" {
  expect outcome("12 Prinsengracht, second floor, 1054CH Amsterdam")
    == "street: Tweede Helmersstraat 12 / Prinsengracht 12-2"
  expect outcome("12 Prinsengracht, 2nd floor, 1015DV Amsterdam")
    == "unknown_suffix: Prinsengracht 12-2"
}

test "any other street is reported against a door's postcode, in every layout" {
  register = sample_register()
  street = each(
    "Kerkstraat",
    "Prinsengracht",
    "2e Helmersstr.",
    "Plein '40-'45",
    "Oudegracht",
    "Laan van Nieuw Oost-Indië",
    "Prinsegracht",
    "Van Baerlestraat",
    "5 Meiplein",
  )
  for door in register.doors.filter(door => door.street.key != names.key_of(street)) {
    postcode = door.postcode.spelling()
    start = `{"status":"disagreement","about":"street","postcode":"` + postcode + `"`
    house = "{door.number}{door.letter} {door.addition}"
    address = Address { street, house, postcode, town: door.street.town.name }
    for layout in layouts.filter(layout => layout.has(:street)) {
      text = address.laid_out(layout)
      expect (text, ask(text, register).cut_text(`,"postcode_covers"`).0) == (text, start)
    }
  }
}

test "no extra words hide a registered street that disagrees, wherever they stand" {
  register = sample_register()
  street = each("Prinsengracht", "2e Helmersstr.", "Plein '40-'45", "Laan van Nieuw Oost-Indië")
  address = Address { street, house: "12", postcode: "1017GC", town: "Amsterdam" }
  for extra in ["second floor", "2nd floor", "Centrum", "Rotterdam", "the Netherlands", "app 3"] {
    for layout in layouts.filter(layout => layout.has(:street)) {
      for at in 0..=layout.size {
        text = "{address.laid_out(layout[..at])} {extra} {address.laid_out(layout[at..])}"
        expect (text, outcome(text, register).cut(':').0) == (text, "street")
      }
    }
  }
}

test "a town that isn't the postcode's is reported" {
  expect outcome("Kerkstraat 10, 2011KW Amsterdam") == "town:  / Kerkstraat 10, Kerkstraat 10A"
  expect outcome("Kerkstraat 11, 1017GA Rotterdam") == "town: Kerkstraat 11 / "
  expect outcome("1017GA 11 Den Haag") == "town: Kerkstraat 11 / "
}

test "a house in another part of the street, or in the postcode's other street, is reported" {
  expect outcome("Kerkstraat 11, 1017GC") == "number:  / Kerkstraat 11"
  expect outcome("Kerkstraat 2, 1017GC", sample_register(",Kerkhof,2,,,1017GC,Amsterdam"))
    == "number: Kerkhof 2 / "
}

test "a flat in its block's other postcode is reported" {
  expect outcome("Kerkstraat 11-4, 1017GA", sample_register(",Kerkstraat,11,,4,1017GB,Amsterdam"))
    == "number: Kerkstraat 11 / Kerkstraat 11-4, Kerkstraat 11"
}

test "a house further along the street is reported in either of a postcode's towns" {
  rows = ",Grens,1,,,1165AA,Amsterdam\n,Grens,2,,,1165AA,Haarlem\n"
  expect outcome(
    "Grens 9, 1165AA",
    sample_register("{rows},Grens,9,,,1165AB,{each("Amsterdam", "Haarlem")}"),
  ) == "number:  / Grens 9"
}

test "if nothing disagrees, the reply names the part that the register doesn't have" {
  expect outcome("Kerkstraat 11, 9999ZZ") == "unknown_postcode: Kerkstraat 11"
  expect outcome("9999ZZ 11") == "unknown_postcode: "
  expect outcome(each("1017GC 11", "Kerkstraat 11, 2011KW", "1017GC 99-2")) == "unknown_number: "
  expect outcome(each("1017GA 11B", "Kerkstraat 11 kamer 3, 1017GA"))
    == "unknown_suffix: Kerkstraat 11"
}

test "a house number that the postcode doesn't have isn't taken for a street" {
  expect outcome(each("1017GC 99-12", "1017GC 99A-12", "99 app 12, 1017GC")) == "unknown_number: "
}

expect outcome("1017GC 99 appartement 12") == "unknown_number: "
