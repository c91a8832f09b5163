// Tests the rule against guessing from a resident's side. The tables say where each flat is and how
// its resident might describe it, so the answers owe nothing to the code's readings or meanings.
import ./layouts { Address, Layout, layouts }
import ./outcomes { found, offered, outcome }
import ./register { Register }
import ./samples
import ./towns

// How the sample's towns register each floor.
table Storey | town: Str       | floor: Int | letter: Str | addition: Str {
  h          | "Amsterdam"     | 0          | ""          | "H"
  hs         | "Amsterdam"     | 0          | ""          | "HS"
  one        | "Amsterdam"     | 1          | ""          | "1"
  i          | "Amsterdam"     | 1          | ""          | "I"
  two        | "Amsterdam"     | 2          | ""          | "2"
  ii         | "Amsterdam"     | 2          | ""          | "II"
  three      | "Amsterdam"     | 3          | ""          | "3"
  iii        | "Amsterdam"     | 3          | ""          | "III"
  four       | "Amsterdam"     | 4          | ""          | "4"
  iv         | "Amsterdam"     | 4          | ""          | "IV"
  beneden    | "Utrecht"       | 0          | ""          | ""
  bis        | "Utrecht"       | 1          | ""          | "BS"
  bis_a      | "Utrecht"       | 2          | ""          | "BSA"
  zwart      | "Haarlem"       | 0          | ""          | "ZW"
  rood       | "Haarlem"       | 1          | ""          | "RD"
  street     | "'s-Gravenhage" | 0          | ""          | ""
  a          | "'s-Gravenhage" | 1          | "A"         | ""
  b          | "'s-Gravenhage" | 2          | "B"         | ""
  c          | "'s-Gravenhage" | 3          | "C"         | ""
}

// By floor. These can only mean a floor, where a bare numeral could also be what's on the door.
const floor_names: [[Str]] = [
  ["begane grond", "ground floor", "parterre"],
  ["eerste verdieping", "1st floor", "I hoog", "etage 1"],
  ["tweede etage", "second floor", "2 hoog", "tweehoog"],
  ["3e verdieping", "third floor", "III hoog", "drie hoog"],
  ["4de etage", "floor 4", "IV hoog", "vierhoog"],
]

const numerals: [[Str]] = [["0"], ["1", "I"], ["2", "II"], ["03", "III"], ["4", "IV"]]

table Side | code: Str | amsterdam_word: Str {
  whole    | ""        | ""
  front    | "V"       | "voor"
  back     | "A"       | "achter"
  left     | "L"       | "links"
}

table Entrance | letter: Str {
  plain        | ""
  a            | "A"
  h            | "H"
  i            | "I"
}

data Flat { storey: Storey, side: Side, entrance: Entrance = :plain }

fn Flat.letter(self) -> Text { "{@entrance.letter}{@storey.letter}" }
fn Flat.addition(self) -> Text { "{@storey.addition}{@side.code}" }
fn Flat.id(self) -> Text { "7{@letter()}-{@addition()}" }

// Drops the parts that a town couldn't register. It has no room for two letters, a door without a
// suffix is the whole of its floor, and -IV and -BSA are floors of their own.
fn Flat.registrable(self) -> Flat {
  is_bare = @storey.letter == "" and @storey.addition == ""
  is_taken = (@storey, @side) is (:i, :front) | (:bis, :back)
  Flat {
    storey: @storey,
    side: if is_bare or is_taken { :whole } else { @side },
    entrance: if @storey.addition == "" { :plain } else { @entrance },
  }
}

// A floor can be registered in two ways, such as -2 and -II.
fn Flat.is_same_place(self, other: Flat) -> Bool {
  @entrance == other.entrance and @storey.floor == other.storey.floor and @side == other.side
}

fn house_of(flats: [Flat]) -> Register {
  rows = Set.of(flats)
    .keys()
    .map(flat => "{flat.id()},Dam,7,{flat.letter()},{flat.addition()},1012JS,{flat.storey.town}\n")
  samples.register_of(rows.join(""))
}

fn Flat.described(self, floor: Str, layout: Layout) -> Text {
  town = @storey.town
  side = if town == "Amsterdam" { @side.amsterdam_word } else { @side.code }
  Address {
    street: "Dam",
    house: "7{@entrance.letter} {floor} {side}",
    postcode: "1012JS",
    town,
  }.laid_out(layouts[layout])
}

// Spacing doesn't matter, so "7 III hoog" also describes the second floor of 7I.
fn reads_as(mine: Flat, floor: Str, other: Flat) -> Bool {
  (mine.entrance, floor, other.entrance, other.storey.floor) is (:plain, "III hoog", :i, 2)
}

fn check_house(mine: Flat, neighbors: [Flat], layout: Layout) {
  register = house_of(neighbors + [mine])
  for numeral in numerals[mine.storey.floor] {
    expect offered(mine.described(numeral, layout), register).has(mine.id())
  }

  for floor in floor_names[mine.storey.floor] {
    text = mine.described(floor, layout)
    expect offered(text, register).has(mine.id())

    // Naming the floor and not the side could still mean my flat.
    expect offered(Flat { ..mine, side: :whole }.described(floor, layout), register).has(mine.id())

    // Listing everyone wouldn't do: a flat that has its floor to itself is found.
    // One behind another entrance counts, since its letter could have been left out.
    is_alone = neighbors.all(other => {
      other == mine or not (other.storey.floor == mine.storey.floor or reads_as(mine, floor, other))
    })

    if is_alone { expect found(text, register) == mine.id() }
  }
}

// If my flat isn't registered, nobody else's is settled on.
fn check_house_without(mine: Flat, neighbors: [Flat], layout: Layout) {
  register = house_of(neighbors.filter(other => not other.is_same_place(mine)))
  for floor in floor_names[mine.storey.floor] {
    expect found(mine.described(floor, layout), register) is none
  }
}

test "whoever describes their flat gets it or is offered it, in any town, house and layout" (
  drawn: Flat,
  others: List<Flat>,
  layout: Layout,
) {
  mine = drawn.registrable()
  neighbors =
    others.filter(other => other.storey.town == mine.storey.town).map(other => other.registrable())
  check_house(mine, neighbors, layout)
  check_house_without(mine, neighbors, layout)
}

test "of any two flats in a town, describing one never settles on the other" {
  storey = each(Storey.all)
  var count = 0
  for other_storey in Storey.all.filter(other => other.town == storey.town) {
    for side in Side.all {
      for other_side in Side.all {
        mine = Flat { storey, side }.registrable()
        neighbor = Flat { storey: other_storey, side: other_side }.registrable()
        check_house(mine, [neighbor], count % layouts.size)
        check_house_without(mine, [neighbor], count % layouts.size)
        count += 1
      }
    }
  }
}

// The neighbors that are drawn above are spread over four towns, so they seldom fill a house.
test "whoever describes their flat gets it or is offered it, in a crowded house" (
  is_registered: [Bool; 32],
  layout: Layout,
) {
  flats = [Storey.one, Storey.two].flat_map(storey => {
    Side.all.flat_map(side => Entrance.all.map(entrance => Flat { storey, side, entrance }))
  })

  var neighbors = List<Flat>()
  for at, flat in flats {
    if is_registered[at] { neighbors.push(flat) }
  }

  for mine in flats { check_house(mine, neighbors, layout) }
}

test "whoever mistypes their house number is told so, and their floor isn't taken for a house" {
  storey = each(Storey.all)
  rows = List.filled_by(5, at => "{at},Dam,{at + 1},,,1012JS,{storey.town}\n")
  register = samples.register_of(rows.join(""))
  for floor in floor_names[storey.floor] + numerals[storey.floor] {
    for town in ["", storey.town] {
      for text in ["1012JS 99 {floor} {town}", "99 {floor}, 1012JS {town}"] {
        expect (text, outcome(text, register)) == (text, "unknown_number: ")
      }
    }
  }
}

// What residents call a floor in their own town, and the additions that it may have there.
const local_names: [(Str, Str, [Str])] = [
  ("Amsterdam", "huis", ["H", "HS"]),
  ("Amsterdam", "hs", ["H"]),
  ("Amsterdam", "souterrain", ["O"]),
  ("Amsterdam", "sous", ["O"]),
  ("Utrecht", "bis", ["BS"]),
  ("Utrecht", "boven", ["BS", "BSA"]),
  ("Haarlem", "beneden", ["ZW"]),
  ("Haarlem", "zwart", ["ZW"]),
  ("Haarlem", "boven", ["RD"]),
  ("Haarlem", "rood", ["RD"]),
]

test "whoever names their floor in their town's words is offered their flat, on whichever side" {
  (town, name, codes) = local_names[each(0..local_names.size)]
  sides = ["", "V", "L", "1", "2"]
  for code in codes {
    for mine in sides {
      for other in sides {
        rows = Set.of([mine, other]).map(side => "7-{side},Dam,7,,{code}{side},1012JS,{town}\n")
        register = samples.register_of(rows.join(""))
        expect offered("1012JS 7 {name}", register).has("7-{mine}")
        expect offered("1012JS 7 {name} {mine}", register).has("7-{mine}")
      }
    }
  }
}

test "a numeral can also be a house letter and a lower floor" {
  mine = Flat { storey: :iii, side: :front }
  neighbors = [Flat { storey: :ii, side: :front, entrance: :i }]
  check_house(mine, neighbors, 0)
  check_house_without(mine, neighbors, 0)
}

test "a door that takes its letter from a floor's name is only offered" {
  expect outcome("1017GA 12 III", samples.lookalike_register()) == "choose Kerkstraat 12I-2"
  expect outcome("1017GA 24 bg", samples.lookalike_register()) == "choose Kerkstraat 24B-G"
  expect outcome("1017GA 14 III", samples.lookalike_register())
    == "choose Kerkstraat 14-3, Kerkstraat 14I-2"
  expect outcome("1017GA 20 III", samples.lookalike_register()) == "choose Kerkstraat 20I-II"

  expect outcome("1017GA 12I II", samples.lookalike_register()) == "Kerkstraat 12I-2"
  expect outcome("1017GA 12AII", samples.lookalike_register()) == "Kerkstraat 12A-2"
  expect outcome("Kerkstraat 20I-II, 1017 GA Amsterdam", samples.lookalike_register())
    == "Kerkstraat 20I-II"
}

const floor_words: [Str] = [
  "ii", "iii", "iv", "vi", "vii", "viii", "ix", "bg", "een", "drie", "tien", "derde", "first",
  "et 2",
]

test "no floor's name or town's word is cut up to find a door, though that door is offered" {
  town = each(towns.parse(samples.towns_json).values())
  local_words = town.conventions.phrases.map(phrase => phrase.words.join(" "))
  for word in local_words.filter(word => word.size > 1) + floor_words.map(word => "{word}") {
    (letter, rest) = (word[..1], word[1..])
    additions = Set.of(Storey.all.map(storey => "{storey.addition}") + [rest.replace(" ", "")])
    for addition in additions.keys().filter(addition => addition.size <= 4) {
      row = "cut,Dam,7,{letter},{addition},1012JS,{town.name}\n"
      alone = samples.register_of(row)
      expect (word, found("1012JS 7 {word}", alone)) == (word, none)

      // The door that the pieces would find is a rival, even to the house that it's part of.
      if found("1012JS 7 {letter} {rest}", alone) is none { continue }
      expect offered("1012JS 7 {word}", alone) == ["cut"]
      shared = samples.register_of("{row}plain,Dam,7,,,1012JS,{town.name}")
      expect offered("1012JS 7 {word}", shared).has("cut")
    }
  }
}
