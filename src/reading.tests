const known = KnownNames {
  streets: Set.of(["kerkstraat", "dam"]),
  towns: Set.of(["amsterdam", "denhaag"]),
}

fn shown(text: Str) -> List<Text> {
  known.readings(text).map(reading => {
    Reading { postcode, place, number, suffix } = reading
    "{place.street}|{number}|{suffix.join(" ")}|{postcode.spelling()}|{place.town}"
  })
}

test "the parts can come in several orders" {
  text = each(
    "Dam 12 bis, 1017 GC Den Haag",
    "Dam 12 bis Den Haag 1017GC",
    "1017gc dam 12bis den haag",
    "1017 GC Den Haag, Dam 12 bis",
    "Den Haag 1017GC Dam 12 bis",
    "Dam 1017GC 12 bis Den Haag",
    "1017GC12bis Dam Den Haag",
  )
  expect shown(text).has("dam|12|bis|1017 GC|denhaag")
}

test "the street and the town can be left out" {
  expect shown(each("1017GC 12 bis", "12bis 1017 gc")) == ["|12|bis|1017 GC|"]
  expect shown("12, 1017GC Amsterdam").has("|12||1017 GC|amsterdam")
}

test "a label before the number isn't part of the street" {
  expect shown("Dam nr. 12, 1017GC") == ["dam|12||1017 GC|"]
  expect shown("1017NR huisnummer 12") == shown("1017NR 12")
}

test "each number could be the house number" {
  expect shown("Plein 1944 12, 6511JE") == ["plein|1944|12|6511 JE|", "plein1944|12||6511 JE|"]
}

test "a number and its suffix can look like a postcode" {
  expect shown("Zwanenveld 1234 HS 6538AB")
    == ["zwanenveld|6538|ab|1234 HS|", "zwanenveld|1234|hs|6538 AB|"]
}

test "a street that isn't registered is still read as a street" {
  expect shown(each("Molenweg 12 1017GC", "1017GC 12 Molenweg")).has("molenweg|12||1017 GC|")
}

expect shown(each("", "Dam 12", "Dam 12, 0123 AB", "Dam 12, 1017 Amsterdam")) fails :no_postcode

expect shown(
  each("Dam, 1017GC", "1017GC 0", "1017GC 100000", "1017GC 99999999999999999999")
) fails :no_number

expect shown(each("1017GC ".repeat(4), "1017GC" + " 1".repeat(39))) fails :too_long
expect shown("1017GC" + " 1".repeat(38)).size == 38
