// Tests towns whose names can be read as something else, in every layout.
import ./explain { explain }
import ./layouts { Address, layouts, orders }
import ./register { Register }
import ./resolve { Candidate, resolve }
import ./samples { register_of }

fn ids(register: Register, candidates: [Candidate]) -> Text {
  candidates.map(candidate => "{register.doors[candidate.position].id}").sorted().join(" ")
}

fn outcome(register: Register, text: Str) -> Text {
  match resolve(register, text) {
    :found(position) => register.doors[position].id
    :choose(candidates) => "choose {ids(register, candidates)}"
    :unreadable(reason) => reason.name
    :unmatched(readings) => match explain(register, readings) {
      :disagreement(told) =>
        "{told.about.name}: {ids(register, told.by_postcode)} / {ids(register, told.by_street)}"
      :not_found(reason, nearby) => "{reason.name}: {ids(register, nearby)}"
    }
  }
}

// A house that's typed beside "Mond" makes the longer town's name, in the words of `joint`.
table Overlap | longer: Str   | house: Str | cells: Str | joint: Str {
  floor       | "2e Mond"     | "7 2e"     | "7,,2"     | "2e Mond"
  spelled     | "Tweede Mond" | "7 2de"    | "7,,2"     | "2de Mond"
  whole_house | "2e Mond"     | "2E"       | "2,E,"     | "2E Mond"
  number      | "3 Mond"      | "3"        | "3,,"      | "3 Mond"
  side        | "Achtermond"  | "7 achter" | "7,,A"     | "achter Mond"
  letter      | "'s-Mond"     | "7 S"      | "7,S,"     | "S Mond"
  trailing    | "Mond 4"      | "4 tweede" | "4,,2"     | "Mond 4"
}

const conventions = `"floors": {"2": ["-2"]}, "words": {"achter": ["-A"]}`

// The longer name is a town's own, or one that it's also called.
fn overlap_register(overlap: Overlap, street: Str, town: Str, is_official: Bool) -> Register {
  other = if is_official { overlap.longer } else { "Elders" }
  register_of(
    "door,{street},{overlap.cells},7876AA,{town}\nother,Diep,99,,,7877AA,{other}",
    "\{\"{town}\": \{{conventions}}, \"{other}\": \{\"also_called\": [\"{overlap.longer}\"]}}",
  )
}

fn expect_offered_if_joined(register: Register, overlap: Overlap, texts: [Text]) {
  for text in texts {
    expected = if text.contains(overlap.joint) { "choose door" } else { "door" }
    for country in ["", ", Nederland"] {
      expect (text, outcome(register, text + country)) == (text, expected)
    }
  }
}

test "a door is only offered if its house and its town make a longer town's name" {
  overlap = each(Overlap.all)
  register = overlap_register(overlap, "Diep", "Mond", is_official: each(true, false))
  address = Address { street: "Diep", house: overlap.house, postcode: "7876AA", town: "Mond" }
  var texts = layouts.map(layout => address.laid_out(layout))
  for town in ["Mond", "7876 Mond"] {
    texts.extend(
      orders([:street, :house, :town]).map(layout => Address { ..address, town }.laid_out(layout))
    )
  }

  expect_offered_if_joined(register, overlap, texts)
}

test "or its house and its street do, unless a town is typed too" {
  overlap = each(Overlap.all)
  register = overlap_register(overlap, "Mond", "Ede", is_official: each(true, false))
  address = Address { street: "Mond", house: overlap.house, postcode: "7876AA", town: "Ede" }
  for layout in layouts {
    text = address.laid_out(layout)
    if layout.has(:town) {
      expect (text, outcome(register, text)) == (text, "door")
    } else {
      expect_offered_if_joined(register, overlap, [text])
    }
  }
}

test "a street may make the name of the door's own town, or have a gap after another's" {
  register = register_of("dam,Dam,10,A,,1012JS,Amsterdam\ndamstraat,Damstraat,10,A,,2011AA,Haarlem")
  expect outcome(register, "10A Dam, {each("1012JS", "Amsterdam", "1012 Amsterdam")}") == "dam"
  expect outcome(register, "10A Dam straat, {each("2011AA", "Haarlem")}") == "damstraat"
}
