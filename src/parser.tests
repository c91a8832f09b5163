import ./door { Door }
import ./layouts { Address, Layout, layouts }
import ./samples { register_of }
import ./words { split }

fn shown(text: Str) -> List<Text> {
  register = register_of(
    ",Kerkstraat,1,,,1017GC,Amsterdam\n,Dam,1,,,2511BT,Den Haag",
    `{"Amsterdam": {}, "Den Haag": {}}`,
  )

  readings_with_postcode(register.names, split(text)).map(reading => {
    Reading { postcode, place, number, suffix, .. } = reading
    "{place.street}|{number}|{suffix.join(" ")}|{postcode.spelling()}|{place.town}"
  })
}

test "the parts can come in several orders" {
  text = each(
    "Dam 12 bis, 1017 GC Den Haag",
    "Dam 12 bis Den Haag 1017GC",
    "1017gc dam 12bis den haag",
    "1017 GC Den Haag, Dam 12 bis",
    "Den Haag 1017GC Dam 12 bis",
    "Dam 1017GC 12 bis Den Haag",
    "1017GC12bis Dam Den Haag",
  )
  expect shown(text).has("dam|12|bis|1017 GC|denhaag")
}

test "the street and the town can be left out" {
  expect shown(each("1017GC 12 bis", "12bis 1017 gc")) == ["|12|bis|1017 GC|"]
  expect shown("12, 1017GC Amsterdam").has("|12||1017 GC|amsterdam")
}

test "a label before the number isn't part of the street" {
  expect shown("Dam nr. 12, 1017GC") == ["dam|12||1017 GC|"]
  expect shown("1017NR huisnummer 12") == shown("1017NR 12")
}

test "each number could be the house number" {
  expect shown("Plein 1944 12, 6511JE") == ["plein|1944|12|6511 JE|", "plein1944|12||6511 JE|"]
}

test "a number and its suffix can look like a postcode" {
  expect shown("Zwanenveld 1234 HS 6538AB")
    == ["zwanenveld|6538|ab|1234 HS|", "zwanenveld|1234|hs|6538 AB|"]
}

test "a street that isn't registered is still read as a street" {
  expect shown(each("Molenweg 12 1017GC", "1017GC 12 Molenweg")).has("molenweg|12||1017 GC|")
}

expect shown(each("", "Dam 12", "Dam 12, 0123 AB", "Dam 12, 1017 Amsterdam")) fails :no_postcode

expect shown(
  each("Dam, 1017GC", "1017GC 0", "1017GC 100000", "1017GC 99999999999999999999")
) fails :no_number

expect shown("1017GC ".repeat(4)) fails :too_long
expect shown("1017GC" + " 1".repeat(38)).size == 38

// These names are easily confused with a number, a postcode, a town or each other.
const confusing_rows = """
  a,jol,12,,,1012JS,Utrecht
  b,jol 12,3,,,1012JS,Utrecht
  c,utrecht,3,,,1012JS,'s-Gravenhage
  d,3 oktober,12,,,1234AB,'s-Gravenhage
  e,jol utrecht,1234,,,1012JS,Utrecht
  f,haag,1012,,,1234AB,Utrecht
  """

const pieces: [Str] = [
  "3", "12", "1234", "ab", "1012 js", "nr", "jol", "utrecht", "den", "haag", "oktober", "zolder",
]

type Piece = Int where 0 <= it < 12
type Edit = insert(at: u8, Piece) | remove(at: u8)
type Edits = List<Edit> where it.size <= 3

fn addresses_of(door: Door, house: Str) -> List<Address> {
  towns: [Str] = if door.street.town.name == "Utrecht" {
    ["utrecht"]
  } else {
    ["s gravenhage", "den haag"]
  }

  postcode = door.postcode.spelling().lower_ascii()
  towns.map(town => Address { street: door.street.name, house, postcode, town })
}

// A slow model, which works from the door to the text: it writes the door's address in every way,
// and returns each suffix that would make up the difference. So it accounts for every word.
fn suffixes_by_model(door: Door, text: Str) -> Set<Text> {
  var suffixes = Set<Text>()
  for label in ["", "nr "] {
    for address in addresses_of(door, "{label}{door.number} *") {
      for layout in layouts {
        (before, after) = " {address.laid_out(layout)} ".cut('*')
        rest = " {text} ".strip_prefix(before.trim_end()) else continue
        suffix = rest.strip_suffix(after else panic("the house has a star")) else continue
        if suffix == "" or suffix.starts_with(" ") { suffixes.add(suffix.trim()) }
      }
    }
  }

  suffixes
}

test "a door has just the readings that a slow model gives it" (
  home: u8,
  layout: Layout,
  edits: Edits,
) {
  register = register_of(confusing_rows)
  meant = register.doors[Int(home) % register.doors.size]
  for address in addresses_of(meant, "{meant.number}") {
    var typed: List<Text> = address.laid_out(layouts[layout]).words().map(word => "{word}")
    for change in edits {
      match change {
        :insert(at, piece) => typed.insert(Int(at) % (typed.size + 1), pieces[piece])
        :remove(at) => _ = typed.remove(Int(at) % typed.size)
      }
    }

    text = typed.join(" ")
    readings = readings_with_postcode(register.names, split(text)) catch reason {
      if reason is :too_long { continue }
      []
    }

    for door in register.doors {
      suffixes = readings
        .filter(reading => reading.is_at_house_of(door))
        .map(reading => reading.suffix.join(" "))
      expect Set.of(suffixes) == suffixes_by_model(door, text)
    }
  }
}
