// Tests addresses with no postcode, half of one, or something that only looks like one.
import ./layouts { Address, orders }
import ./outcomes { listed, offered, outcome }
import ./samples { register_of, spread_register }

test "a street, a number and a town find a door" {
  expect outcome(each("kerkstr 12 II, Amsterdam", "A'dam, 12-2 Kerkstraat"), spread_register())
    == "Kerkstraat 12-2"
  expect outcome("Kerkstraat 12 eerste etage, Haarlem", spread_register()) == "Kerkstraat 12-RD"
  expect outcome("Plein 1944 3 second floor, Den Haag", spread_register()) == "Plein 1944 3B"
  expect outcome("Kerkstraat 12, Amsterdam", spread_register())
    == "choose Kerkstraat 12-1, Kerkstraat 12-2"
}

test "without a postcode, a house is one house across its postcodes" {
  expect outcome("Kerkstraat 10, Amsterdam", spread_register()) == "Kerkstraat 10"
  expect outcome("Kerkstraat 14-2, Amsterdam", spread_register())
    == "choose Kerkstraat 14-II, Kerkstraat 14-2"
  expect outcome("Kerkstraat 14-2, 1017GA", spread_register()) == "Kerkstraat 14-2"
}

test "with no town, each town's doors are offered by its own conventions, and none is found" {
  expect outcome("Kerkstraat 12 eerste etage", spread_register())
    == "choose Kerkstraat 12-RD, Kerkstraat 12-1"
  expect outcome("Kerkstraat 12 rood", spread_register()) == "choose Kerkstraat 12-RD"
  expect outcome("Kerkstraat 10", spread_register()) == "choose Kerkstraat 10, Kerkstraat 10A"
}

test "a door whose suffix is part of a longer street in its town is only offered" {
  expect outcome("16 Tweede Weteringdwarsstraat, {each("Amsterdam", "1017SV")}", spread_register())
    == "choose Weteringdwarsstraat 16-2"
  expect outcome("Weteringdwarsstraat 16 tweede, Amsterdam", spread_register())
    == "Weteringdwarsstraat 16-2"
  expect outcome("12 Tweede Weteringdwarsstraat, Amsterdam", spread_register())
    == "Tweede Weteringdwarsstraat 12"

  text = "12 Tweede Kerkstraat, Amsterdam"
  expect outcome(text, spread_register(",Tweede Kerkstraat,9,,,1099ZZ,Amsterdam"))
    == "choose Kerkstraat 12-2"
  expect outcome(text, spread_register(",Tweede Kerkstraat,12,,,1099ZZ,Amsterdam"))
    == "choose Tweede Kerkstraat 12, Kerkstraat 12-2"
  expect outcome(text, spread_register(",Tweede Kerkstraat,12,,,2011ZZ,Haarlem"))
    == "Kerkstraat 12-2"
}

test "without a postcode, the reply names the part that the register lacks" {
  expect outcome("Kerkstraat 99{each(", Amsterdam", "")}", spread_register()) == "unknown_number: "
  expect outcome("Kerkstraat 10, Haarlem", spread_register()) == "unknown_number: "
  expect outcome(
    each("Kerkstraat 12 rood, Amsterdam", "12 Kerkstraat, 2nd floor, Amsterdam"),
    spread_register(),
  ) == "unknown_suffix: Kerkstraat 12-1, Kerkstraat 12-2"

  everywhere = "Kerkstraat 12-RD, Kerkstraat 12-ZW, Kerkstraat 12-1, Kerkstraat 12-2"
  expect outcome("Kerkstraat 12, Den Haag", spread_register()) == "unknown_street: {everywhere}"
  expect outcome("Kerkstraat 99, Den Haag", spread_register()) == "unknown_street: "
  expect outcome("Kerkstraat 12 zolder", spread_register()) == "unknown_suffix: {everywhere}"
}

test "a town that the register lacks is like any other unknown word" {
  expect outcome("Kerkstraat 10, {each("Zwolle", "Langedijk", "Utrecht")}", spread_register())
    == "unknown_suffix: Kerkstraat 10, Kerkstraat 10A"
  expect outcome("Zwolle, Kerkstraat 10", spread_register()) == "no_postcode"
}

test "without a registered street, the form has to ask for a postcode" {
  text = each(
    "",
    "12",
    "Amsterdam",
    "12-2 Amsterdam",
    "Molenhof 10, Amsterdam",
    "Nieuwe Kerkstraat 10, Amsterdam",
    "Nieuwe Kerkstraat, Amsterdam",
  )
  expect outcome(text, spread_register()) == "no_postcode"
}

test "no door is found on a street that wasn't named apart from the suffix" {
  expect outcome("12 huis achter, Amsterdam", spread_register(",Huis,12,,HA,1099ZZ,Amsterdam"))
    == "unknown_suffix: Huis 12-HA"
  expect outcome("12, Amsterdam", spread_register(",-,12,,,1099ZZ,Amsterdam")) == "no_postcode"
}

test "with a registered street and no house number, the form has to ask for the number" {
  street = each(
    "Kerkstraat",
    "Kerkstr. 0",
    "100000 Kerkstraat",
    "Kerkstraat twaalf",
    "Plein 1944",
    "2e Weteringdwarsstraat",
  )
  expect outcome(each("{street}", "{street}, Amsterdam", "Den Haag, {street}"), spread_register())
    == "no_number"
}

test "half a postcode narrows the doors" {
  expect outcome("Kerkstraat 14-2, 1018 Amsterdam", spread_register()) == "Kerkstraat 14-II"
  expect outcome("Kerkstraat 10, 1017 Amsterdam", spread_register()) == "Kerkstraat 10"
  expect outcome(
    each("2511 Den Haag, Plein 1944 3", "3 Plein 1944, 2511 's-Gravenhage"),
    spread_register(),
  ) == "Plein 1944 3"
}

test "four digits before the town may also be in the street, the number or the suffix" {
  expect outcome("Kerkstraat 20, 1017 Amsterdam", spread_register())
    == "choose Kerkstraat 20, Kerkstraat 20-1017"
  expect outcome("IJburglaan 1500 Amsterdam", spread_register()) == "choose IJburglaan 1500-2"
  expect outcome("Kerkstraat, 1017 Amsterdam", spread_register()) == "unknown_number: "

  text = "3 Plein 1944 Den Haag"
  expect outcome(text, spread_register(",Plein,3,,,1944AA,'s-Gravenhage"))
    == "choose Plein 3, Plein 1944 3, Plein 1944 3B"

  // As half a postcode, the digits would disagree with a registered door.
  expect outcome(text, spread_register(",Plein,3,,,2511CR,'s-Gravenhage\n,Hof,3,,,1944AA,Haarlem"))
    == "Plein 1944 3"
}

test "half a postcode is checked as a whole one is" {
  house = "Kerkstraat 12-2, Kerkstraat 12-1"
  expect outcome("Kerkstraat 12-2, 1087 Amsterdam", spread_register()) == "street:  / {house}"
  expect outcome("Kerkstraat 12-2, 1018 Amsterdam", spread_register()) == "number:  / {house}"
  expect outcome("Kerkstraat 12-2, 2011 Amsterdam", spread_register())
    == "town: Kerkstraat 12-RD, Kerkstraat 12-ZW / {house}"
  expect outcome("Kerkstraat 12-2, 9999 Amsterdam", spread_register())
    == "unknown_postcode: {house}"
  expect outcome("Kerkstraat 99, 1017 Amsterdam", spread_register()) == "unknown_number: "
  expect outcome("Kerkstraat 10B, 1017 Amsterdam", spread_register())
    == "unknown_suffix: Kerkstraat 10, Kerkstraat 10A"
  expect outcome("12 Kerkstraat, 2nd floor, 1087 Amsterdam", spread_register())
    .starts_with("street: ")
}

test "a longer street is checked against half a postcode" {
  expect outcome("16 Tweede Weteringdwarsstraat, 1017 Amsterdam", spread_register())
    == "choose Weteringdwarsstraat 16-2"

  rows = ",Tweede Kerkstraat,9,,,1099ZZ,Amsterdam\n,Kerkstraat 12,9,,,1099ZZ,Amsterdam"
  expect outcome("14 Tweede Kerkstraat, 1017 Amsterdam", spread_register(rows))
    == "street: Kerkstraat 14-2 / "
  expect outcome("Kerkstraat 12 2, 1017 Amsterdam", spread_register(rows)) == "street:  / "
}

test "digits are only half a postcode if there are four, straight before a registered town" {
  rest = each(
    "1017",
    "Amsterdam 1017",
    "1017 Zwolle",
    "101 Amsterdam",
    "0117 Amsterdam",
    "01017 Amsterdam",
  )
  expect outcome("Kerkstraat 10, {rest}", spread_register())
    == "unknown_suffix: Kerkstraat 10, Kerkstraat 10A"
  expect outcome("{each("10", "Molenhof 10")}, 1017 Amsterdam", spread_register()) == "no_postcode"
}

test "a number and its suffix may look like a postcode that isn't registered" {
  text = each(
    "IJburglaan 1500 II, Amsterdam",
    "1500 II hoog IJburglaan, Amsterdam",
    "IJburglaan 1500II, 1087 Amsterdam",
  )
  expect outcome(text, spread_register()) == "IJburglaan 1500-2"
  expect outcome("IJburglaan 1500 II", spread_register()) == "choose IJburglaan 1500-2"
}

test "four digits and two letters are a postcode if it's registered, or no door fits otherwise" {
  expect outcome(
    "Kerkstraat, 1017 GA Amsterdam",
    spread_register(each("", ",Kerkstraat,1017,,GA,1018AB,Amsterdam")),
  ) == "no_number"
  expect outcome(
    each("IJburglaan 1500 IV, Amsterdam", "IJburglaan 1500 II, Haarlem"),
    spread_register(),
  ) == "no_number"
}

test "a door whose number and suffix look like a postcode has the same rivals as any other" {
  expect outcome(
    "Plein 1944 nr 3B, Den Haag",
    spread_register(",Plein,1944,,3B,2511CR,'s-Gravenhage"),
  ) == "choose Plein 1944-3B, Plein 1944 3B"
}

test "a typed postcode is never dropped to get a match" {
  expect outcome("Kerkstraat 12-2, {each("9999", "1017")} ZZ Amsterdam", spread_register())
    == "unknown_postcode: Kerkstraat 12-2, Kerkstraat 12-1"
  expect outcome("IJburglaan 1500 II, 9999 ZZ Amsterdam", spread_register())
    .starts_with("unknown_postcode: ")
  expect outcome("Plein 1944 NR 3, Den Haag", spread_register()) == "unknown_postcode: "
}

// The rest compares whole answers with a model. That starts from an address's parts, so it owes
// nothing to the code's readings or meanings.

type Town = amsterdam | haarlem

table Street | official: Str | typed: Str {
  plain      | "Hofplaats"   | "hofpl."
  numbered   | "Laan 40-45"  | "Laan '40-'45"
}

// With two letters after it, the second looks like a postcode.
table Number | value: Int {
  low        | 7
  high       | 1500
}

table Flat  | cells: Str {
  whole     | ","
  lettered  | "A,"
  one       | ",1"
  two       | ",2"
  roman_two | ",II"
  red       | ",RD"
}

table Code  | digits: Str | letters: Str {
  here      | "1012"      | "AA"
  next_door | "1012"      | "AB"
  further   | "1013"      | "AA"
}

data Home { town: Town, street: Street, number: Number, flat: Flat, code: Code }

fn Home.id(self) -> Text {
  "{@town.name} {@street.name} {@number.name} {@flat.name} {@code.name}"
}

fn Home.row(self) -> Text {
  town = if @town is :amsterdam { "Amsterdam" } else { "Haarlem" }
  postcode = "{@code.digits}{@code.letters}"
  "{@id()},{@street.official},{@number.value},{@flat.cells},{postcode},{town}\n"
}

table Term    | typed: Str {
  nothing     | ""
  letter      | "A"
  roman       | "II"
  first_floor | "eerste etage"
}

table means(term: Term, town: Town, flat: Flat) -> Bool {
  :nothing     | _          | :whole     => true
  :letter      | _          | :lettered  => true
  :roman       | _          | :roman_two => true
  :roman       | :amsterdam | :two       => true
  :first_floor | :amsterdam | :one       => true
  :first_floor | :haarlem   | :red       => true
  _            | _          | _          => false
}

data Question { street: Street, number: Number, term: Term, town: Town?, digits: Text }

fn Question.texts(self) -> List<Text> {
  house = "{@number.value} {@term.typed}"
  town = "{@digits} {@town?.name else ""}"
  address = Address { street: @street.typed, house, postcode: "", town }
  orders([:street, :house, :town]).map(layout => address.laid_out(layout))
}

fn Question.fits(self, home: Home) -> Bool {
  @term is :nothing or means(@term, home.town, home.flat)
}

fn ids(homes: [Home]) -> Text { listed(homes.map(home => home.id())) }

fn outcome_by_model(homes: [Home], question: Question) -> Text {
  Question { street, number, term, town, digits } = question
  on_street = homes.filter(home => home.street == street)
  in_town = on_street.filter(home => town is none or town == home.town)
  house = in_town.filter(home => home.number == number)
  fitting = house.filter(home => home.code.digits.starts_with(digits) and question.fits(home))
  exact = fitting.filter(home => means(term, home.town, home.flat))
  if exact.size == 1 and town is not none { return exact[0].id() }
  if not fitting.is_empty() { return "choose {ids(fitting)}" }
  if on_street.is_empty() { return "no_postcode" }

  if digits == "" {
    if in_town.is_empty() {
      return "unknown_street: {ids(on_street.filter(home => home.number == number))}"
    }

    return if house.is_empty() { "unknown_number: " } else { "unknown_suffix: {ids(house)}" }
  }

  covered = homes.filter(home => home.code.digits == digits)
  numbered = covered.filter(home => home.number == number)
  both_sides = "{ids(numbered)} / {ids(house)}"
  if covered.is_empty() { return "unknown_postcode: {ids(house)}" }
  if not covered.any(home => on_street.has(home)) { return "street: {both_sides}" }
  if not covered.any(home => in_town.has(home)) { return "town: {both_sides}" }
  if house.is_empty() and numbered.is_empty() { return "unknown_number: " }

  nearby = house.filter(home => covered.has(home))
  if nearby.is_empty() or house.any(home => question.fits(home)) {
    "number: {both_sides}"
  } else {
    "unknown_suffix: {ids(nearby)}"
  }
}

// A town with no doors would be one that the register lacks.
const town_rows = "a,Dam,1,,,2000AA,Amsterdam\nb,Dam,1,,,2000AB,Haarlem\n"

const localities: [(Town?, Str)] = [
  (none, ""),
  (:amsterdam, ""),
  (:haarlem, ""),
  (:amsterdam, "1012"),
  (:haarlem, "1013"),
  (:amsterdam, "9999"),
]

test "an address without a whole postcode gets the model's answer, in every layout" (
  homes: Set<Home>,
  street: Street,
  number: Number,
  term: Term,
) {
  register = register_of(town_rows + homes.map(home => home.row()).join(""))
  for (town, digits) in localities {
    question = Question { street, number, term, town, digits }
    expected = outcome_by_model(homes.keys(), question)
    is_turned_away = expected == "no_postcode" or expected.contains(":")
    for text in question.texts() {
      if (number, term) is (:high, :roman) and is_turned_away {
        // No door fits, so 1500 II is a postcode, and any other number is taken for the house.
        kind = if street is :numbered or digits != "" { "unknown_postcode" } else { "no_number" }
        expect (text, outcome(text, register).cut(':').0) == (text, kind)
      } else {
        expect (text, outcome(text, register, :by_id)) == (text, expected)
      }
    }
  }
}

test "no extra or mistyped word is ignored, wherever it stands" {
  home = Home {
    town: :amsterdam,
    street: each(Street.all),
    number: each(Number.all),
    flat: :two,
    code: :here,
  }

  register = register_of(home.row() + Home { ..home, town: :haarlem, code: :further }.row())
  question = Question {
    street: home.street,
    number: home.number,
    term: :roman,
    town: home.town,
    digits: each("", "1012"),
  }

  for whole in question.texts() {
    expect outcome(whole, register) == home.id()

    words = whole.words().list()
    for at, word in words {
      extras = ["zolder", "nederland", "haarlem", "q", "99", "0", "½", "1013", "9999 ZZ", "1012 ZZ"]
      changes =
        ["q{word}", "{word}9"] + extras.flat_map(extra => ["{extra} {word}", "{word} {extra}"])
      for changed in changes {
        if changed == "{word} nederland" and at == words.size - 1 { continue }  // It belongs there.
        text = "{words[..at].join(" ")} {changed} {words[at + 1..].join(" ")}"
        expect (text, offered(text, register)) == (text, [])
      }
    }
  }
}
