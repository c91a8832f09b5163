// Tests towns whose names can be read as something else.
import ./layouts { Address, layouts, orders }
import ./outcomes { listed, outcome }
import ./register { Register }
import ./samples { register_of, sample_register, village_register }

test "a door that takes its number or suffix from a longer town's name is only offered" {
  expect outcome("Zuiderdiep 12, 2e Valthermond{each("", ", 7876 AA")}", village_register())
    == "choose Zuiderdiep 12-2"
  expect outcome(
    each("Zuiderdiep, 2e Valthermond", "Zuiderdiep 2E, Valthermond"),
    village_register(),
  ) == "choose Zuiderdiep 2E"
}

test "a door is found if the text lacks the longer town's name, or the door is in that town" {
  expect outcome("Zuiderdiep {each("12-2", "12 2e etage")}, Valthermond", village_register())
    == "Zuiderdiep 12-2"
  expect outcome("zuiderdiep 2e, 7876aa valthermond", village_register()) == "Zuiderdiep 2E"
  expect outcome("Zuiderdiep 14, 2e Valthermond", village_register()) == "Zuiderdiep 14"
}

test "a street with a town's name is checked against the postcode" {
  text = each("Oosterblokker 12, 1696 AB", "1696 AB Oosterblokker 12", "12 Oosterblokker, 1696 AB")
  expect outcome(text, village_register()) == "street: Kerkweg 12 / Oosterblokker 12"
  expect outcome("Oosterblokker 14, 1696 AB", village_register()) == "street: Kerkweg 14 / "
  expect outcome("Oosterblokker 12, 1017 GC", village_register())
    == "street: Kerkstraat 12-H, Kerkstraat 12-1, Kerkstraat 12-2, Kerkstraat 12-3A, "
      + "Kerkstraat 12-3V / Oosterblokker 12"
  expect outcome("Oosterblokker 20, 1696 BA", village_register()) == "number:  / Oosterblokker 20"
  expect outcome("Noordeinde 14, 2514GL", village_register()) == "unknown_number: "
}

test "a street that's part of a town's name is checked against the postcode if it has the door" {
  expect outcome("10A Dam, 1017 GC", village_register())
    == "street: Kerkstraat 10A, Kerkstraat 10 / Dam 10A"
  expect outcome("1017GC 22 A'dam", village_register()) == "Kerkstraat 22"
}

test "a name that's a street's and a town's still finds the street's own door, or the town's" {
  expect outcome("Oosterblokker 12, 1696 BA", village_register()) == "Oosterblokker 12"
  expect outcome(
    each("12, 1696 AB Oosterblokker", "Oosterblokker, Kerkweg 12, 1696 AB"),
    village_register(),
  ) == "Kerkweg 12"
  expect outcome("Noordeinde 1, 1485 EV", village_register()) == "Dorpsweg 1"
  expect outcome(each("10, 1017 GC A'dam", "Kerkstraat 10 A'dam, 1017 GC"), village_register())
    == "Kerkstraat 10"
}

test "a street with the town's name, in another town, counts only if it has the door" {
  row = ",Utrecht,12,,,1017ZZ,Amsterdam"
  expect outcome("3511AN 12 Utrecht", sample_register(row)).starts_with("street: ")
  expect outcome("12, 3511AN Utrecht", sample_register(row)) == "Oudegracht 12"
  expect outcome("3511AN 12 Utrecht", sample_register(",Utrecht,13,,,1017ZZ,Amsterdam"))
    == "Oudegracht 12"
}

// A house that's typed beside "Mond" makes the longer town's name, in the words of `joint`.
table Overlap | longer: Str   | house: Str | cells: Str | joint: Str {
  floor       | "2e Mond"     | "7 2e"     | "7,,2"     | "2e Mond"
  spelled     | "Tweede Mond" | "7 2de"    | "7,,2"     | "2de Mond"
  whole_house | "2e Mond"     | "2E"       | "2,E,"     | "2E Mond"
  number      | "3 Mond"      | "3"        | "3,,"      | "3 Mond"
  side        | "Achtermond"  | "7 achter" | "7,,A"     | "achter Mond"
  letter      | "'s-Mond"     | "7 S"      | "7,S,"     | "S Mond"
  trailing    | "Mond 4"      | "4 tweede" | "4,,2"     | "Mond 4"
}

const conventions = `"floors": {"2": ["-2"]}, "words": {"achter": ["-A"]}`

// The longer name is a town's own, or one that it's also called.
fn overlap_register(overlap: Overlap, street: Str, town: Str, is_official: Bool) -> Register {
  other = if is_official { overlap.longer } else { "Elders" }
  register_of(
    "door,{street},{overlap.cells},7876AA,{town}\nother,Diep,99,,,7877AA,{other}",
    "\{\"{town}\": \{{conventions}}, \"{other}\": \{\"also_called\": [\"{overlap.longer}\"]}}",
  )
}

fn expect_offered_if_joined(register: Register, overlap: Overlap, texts: [Text]) {
  for text in texts {
    expected = if text.contains(overlap.joint) { "choose door" } else { "door" }
    for country in ["", ", Nederland"] {
      expect (text, outcome(text + country, register)) == (text, expected)
    }
  }
}

test "a door is only offered if its house and its town make a longer town's name" {
  overlap = each(Overlap.all)
  register = overlap_register(overlap, "Diep", "Mond", is_official: each(true, false))
  address = Address { street: "Diep", house: overlap.house, postcode: "7876AA", town: "Mond" }
  var texts = layouts.map(layout => address.laid_out(layout))
  for town in ["Mond", "7876 Mond"] {
    texts.extend(
      orders([:street, :house, :town]).map(layout => Address { ..address, town }.laid_out(layout))
    )
  }

  expect_offered_if_joined(register, overlap, texts)
}

test "a door is only offered if its house and its street make a town's name, and no town is typed" {
  overlap = each(Overlap.all)
  register = overlap_register(overlap, "Mond", "Ede", is_official: each(true, false))
  address = Address { street: "Mond", house: overlap.house, postcode: "7876AA", town: "Ede" }
  for layout in layouts {
    text = address.laid_out(layout)
    if layout.has(:town) {
      expect (text, outcome(text, register)) == (text, "door")
    } else {
      expect_offered_if_joined(register, overlap, [text])
    }
  }
}

test "a street may make the name of the door's own town, or have a gap after another's" {
  register = register_of("dam,Dam,10,A,,1012JS,Amsterdam\ndamstraat,Damstraat,10,A,,2011AA,Haarlem")
  expect outcome("10A Dam, {each("1012JS", "Amsterdam", "1012 Amsterdam")}", register) == "dam"
  expect outcome("10A Dam straat, {each("2011AA", "Haarlem")}", register) == "damstraat"
}

// A street that has all or part of a town's name.
table Shared  | street: Str  | town: Str    | is_whole: Bool {
  whole       | "Blokker"    | "Blokker"    | true
  like_street | "Kinderdijk" | "Kinderdijk" | true
  part        | "Dam"        | "A Dam"      | false
}

// A home is on the street that shares the town's name or else on Kerkweg, and in that town or Ede.
data Home { is_on_street: Bool, is_in_town: Bool, is_in_postcode: Bool, has_number: Bool }

fn Home.id(self) -> Text {
  "{@is_on_street}-{@is_in_town}-{@is_in_postcode}-{@has_number}"
}

fn Home.row(self, shared: Shared) -> Text {
  street = if @is_on_street { shared.street } else { "Kerkweg" }
  number = if @has_number { 7 } else { 8 }
  letter = if @is_on_street and not shared.is_whole { "A" } else { "" }
  postcode = if @is_in_postcode { "1696AB" } else { "1696BA" }
  "{@id()},{street},{number},{letter},,{postcode},{if @is_in_town { shared.town } else { "Ede" }}\n"
}

// A model of the answer to number 7, the town's name and 1696AB. It's none where the name is taken
// for the town and no door fits, which the town's own tests cover.
fn outcome_by_model(homes: [Home], shared: Shared, ends_with_town: Bool) -> Text? {
  covered = homes.filter(home => home.is_in_postcode)
  by_postcode = covered.filter(home => home.has_number)
  by_street = homes.filter(home => home.is_on_street and home.has_number)
  is_near = homes.any(
    home => home.is_on_street and covered.any(other => other.is_in_town == home.is_in_town)
  )
  is_checked = not ends_with_town and (not by_street.is_empty() or (shared.is_whole and is_near))

  on_street =
    by_postcode.filter(home => home.is_on_street and (shared.is_whole or not ends_with_town))
  if on_street.is_empty() and is_checked {
    both_sides =
      [by_postcode, by_street].map(side => listed(side.map(home => home.id()))).join(" / ")
    if not covered.any(home => home.is_on_street) { return "street: {both_sides}" }

    is_further_along = by_street.any(
      home => covered.any(other => other.is_on_street and other.is_in_town == home.is_in_town)
    )
    if by_postcode.is_empty() and not is_further_along { return "unknown_number: " }
    return "number: {both_sides}"
  }

  fitting = by_postcode.filter(home => home.is_in_town or on_street.has(home))
  match fitting {
    [] => none
    // A door 7A is only offered for "7", or if its A may be part of another town's name.
    [only]
      if shared.is_whole or not only.is_on_street or (only.is_in_town and not ends_with_town) =>
        only.id()
    else => "choose {listed(fitting.map(home => home.id()))}"
  }
}

test "a name that's a town's and a street's gets the model's answer, in every layout" (
  homes: Set<Home>,
  shared: Shared,
) {
  if not homes.any(home => home.is_in_postcode) { return }

  register = register_of(
    "far,Verweg,1,,,9999ZZ,{shared.town}\n" + homes.map(home => home.row(shared)).join(""),
    "\{\"Ede\": \{}, \"{shared.town}\": \{}}",
  )

  for (postcode, country) in [("1696AB", ""), ("NL-1696 AB", ""), ("1696AB", ", Nederland")] {
    address = Address { street: "", house: "7", postcode, town: shared.town }
    for layout in orders([:house, :postcode, :town]) {
      text = address.laid_out(layout)

      // The A of "A Dam" can only be a suffix straight after the number.
      ends_with_town = layout == [:house, :postcode, :town]
      is_only_town = ends_with_town or not (shared.is_whole or text.contains("7 A Dam"))
      actual = outcome(text + country, register, :by_id)
      if outcome_by_model(homes.keys(), shared, is_only_town) is some(expected) {
        expect (text, actual) == (text, expected)
      } else {
        expect (text, actual.contains(":")) == (text, true)
        if ends_with_town or not shared.is_whole {
          expect (text, actual.starts_with("street")) == (text, false)
        }
      }
    }
  }
}

test "an apostrophe in the town's name doesn't hide the street's door" {
  register = register_of("dam,Dam,10,A,,1012JS,Amsterdam\nkerk,Kerkstraat,10,,,1017GC,Amsterdam")
  expect outcome("{each("10A' Dam", "10 A ' dam", "10 A'dam")}, 1017GC", register)
    == "street: kerk / dam"
}

test "a street inside a town's name is only checked if it has the door, even beside another town" {
  register = register_of(
    "kerk,Kerkstraat,7,,,1043AA,Amsterdam\ndijk,Sloterdijk,7,,,1043ZZ,Amsterdam",
    `{"Amsterdam": {"also_called": ["Amsterdam-Sloterdijk"]}}`,
  )
  expect outcome("Amsterdam Sloterdijk 7, 1043AA", register) == "street: kerk / dijk"
  expect outcome("Amsterdam Sloterdijk 8, 1043AA", register) == "unknown_number: "
  expect outcome("7, 1043AA Amsterdam Sloterdijk", register) == "kerk"
}

test "a street beside the town is no part of it, whatever their letters" {
  register = register_of("dam,Dam,10,,,1012JS,Amsterdam\nkerk,Kerkstraat,10,,,1017GC,Amsterdam")
  expect outcome("Amsterdam 99 Dam, 1017GC", register) == "street:  / "
}
