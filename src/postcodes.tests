// Compares the answers to addresses with no postcode, or half of one, with a model. That starts
// from an address's parts, so it owes nothing to the code's readings or meanings.
import ./layouts { Address, orders }
import ./outcomes { listed, offered, outcome }
import ./samples { register_of }

type Town = amsterdam | haarlem

table Street | official: Str | typed: Str {
  plain      | "Hofplaats"   | "hofpl."
  numbered   | "Laan 40-45"  | "Laan '40-'45"
}

// With two letters after it, the second looks like a postcode.
table Number | value: Int {
  low        | 7
  high       | 1500
}

table Flat  | cells: Str {
  whole     | ","
  lettered  | "A,"
  one       | ",1"
  two       | ",2"
  roman_two | ",II"
  red       | ",RD"
}

table Code  | digits: Str | letters: Str {
  here      | "1012"      | "AA"
  next_door | "1012"      | "AB"
  further   | "1013"      | "AA"
}

data Home { town: Town, street: Street, number: Number, flat: Flat, code: Code }

fn Home.id(self) -> Text {
  "{@town.name} {@street.name} {@number.name} {@flat.name} {@code.name}"
}

fn Home.row(self) -> Text {
  town = if @town is :amsterdam { "Amsterdam" } else { "Haarlem" }
  postcode = "{@code.digits}{@code.letters}"
  "{@id()},{@street.official},{@number.value},{@flat.cells},{postcode},{town}\n"
}

table Term    | typed: Str {
  nothing     | ""
  letter      | "A"
  roman       | "II"
  first_floor | "eerste etage"
}

table means(term: Term, town: Town, flat: Flat) -> Bool {
  :nothing     | _          | :whole     => true
  :letter      | _          | :lettered  => true
  :roman       | _          | :roman_two => true
  :roman       | :amsterdam | :two       => true
  :first_floor | :amsterdam | :one       => true
  :first_floor | :haarlem   | :red       => true
  _            | _          | _          => false
}

data Question { street: Street, number: Number, term: Term, town: Town?, digits: Text }

fn Question.texts(self) -> List<Text> {
  house = "{@number.value} {@term.typed}"
  town = "{@digits} {@town?.name else ""}"
  address = Address { street: @street.typed, house, postcode: "", town }
  orders([:street, :house, :town]).map(layout => address.laid_out(layout))
}

fn Question.fits(self, home: Home) -> Bool {
  @term is :nothing or means(@term, home.town, home.flat)
}

fn ids(homes: [Home]) -> Text { listed(homes.map(home => home.id())) }

fn outcome_by_model(homes: [Home], question: Question) -> Text {
  Question { street, number, term, town, digits } = question
  on_street = homes.filter(home => home.street == street)
  in_town = on_street.filter(home => town is none or town == home.town)
  house = in_town.filter(home => home.number == number)
  fitting = house.filter(home => home.code.digits.starts_with(digits) and question.fits(home))
  exact = fitting.filter(home => means(term, home.town, home.flat))
  if exact.size == 1 and town is not none { return exact[0].id() }
  if not fitting.is_empty() { return "choose {ids(fitting)}" }
  if on_street.is_empty() { return "no_postcode" }

  if digits == "" {
    if in_town.is_empty() {
      return "unknown_street: {ids(on_street.filter(home => home.number == number))}"
    }

    return if house.is_empty() { "unknown_number: " } else { "unknown_suffix: {ids(house)}" }
  }

  covered = homes.filter(home => home.code.digits == digits)
  numbered = covered.filter(home => home.number == number)
  both_sides = "{ids(numbered)} / {ids(house)}"
  if covered.is_empty() { return "unknown_postcode: {ids(house)}" }
  if not covered.any(home => on_street.has(home)) { return "street: {both_sides}" }
  if not covered.any(home => in_town.has(home)) { return "town: {both_sides}" }
  if house.is_empty() and numbered.is_empty() { return "unknown_number: " }

  nearby = house.filter(home => covered.has(home))
  if nearby.is_empty() or house.any(home => question.fits(home)) {
    "number: {both_sides}"
  } else {
    "unknown_suffix: {ids(nearby)}"
  }
}

// A town with no doors would be one that the register lacks.
const town_rows = "a,Dam,1,,,2000AA,Amsterdam\nb,Dam,1,,,2000AB,Haarlem\n"

const localities: [(Town?, Str)] = [
  (none, ""),
  (:amsterdam, ""),
  (:haarlem, ""),
  (:amsterdam, "1012"),
  (:haarlem, "1013"),
  (:amsterdam, "9999"),
]

test "an address without a whole postcode gets the model's answer, in every layout" (
  homes: Set<Home>,
  street: Street,
  number: Number,
  term: Term,
) {
  register = register_of(town_rows + homes.map(home => home.row()).join(""))
  for (town, digits) in localities {
    question = Question { street, number, term, town, digits }
    expected = outcome_by_model(homes.keys(), question)
    is_turned_away = expected == "no_postcode" or expected.contains(":")
    for text in question.texts() {
      if (number, term) is (:high, :roman) and is_turned_away {
        // No door fits, so 1500 II is a postcode, and any other number is taken for the house.
        kind = if street is :numbered or digits != "" { "unknown_postcode" } else { "no_number" }
        expect (text, outcome(text, register).cut(':').0) == (text, kind)
      } else {
        expect (text, outcome(text, register, :by_id)) == (text, expected)
      }
    }
  }
}

test "no extra or mistyped word is ignored, wherever it stands" {
  home = Home {
    town: :amsterdam,
    street: each(Street.all),
    number: each(Number.all),
    flat: :two,
    code: :here,
  }

  register = register_of(home.row() + Home { ..home, town: :haarlem, code: :further }.row())
  question = Question {
    street: home.street,
    number: home.number,
    term: :roman,
    town: home.town,
    digits: each("", "1012"),
  }

  for whole in question.texts() {
    expect outcome(whole, register) == home.id()

    words = whole.words().list()
    for at, word in words {
      extras = ["zolder", "nederland", "haarlem", "q", "99", "0", "½", "1013", "9999 ZZ", "1012 ZZ"]
      changes =
        ["q{word}", "{word}9"] + extras.flat_map(extra => ["{extra} {word}", "{word} {extra}"])
      for changed in changes {
        if changed == "{word} nederland" and at == words.size - 1 { continue }  // It belongs there.
        text = "{words[..at].join(" ")} {changed} {words[at + 1..].join(" ")}"
        expect (text, offered(text, register)) == (text, [])
      }
    }
  }
}
