import ./resolve { resolve }
import ./samples { register_of, towns_json }

test "a town's entry gives its names and conventions" {
  towns = parse(
    `{"Utrecht": {"also_called": ["Utreg"], "floors": {"0": [""], "1": ["-BS", "A"]}, "words": {"Bis A": ["-BSA"]}}}`
  )
  town = towns["Utrecht"]
  expect town.keys == ["utreg", "utrecht"]
  expect town.conventions.floors.map(floor => (floor.number, floor.suffix))
    == [(0, Suffix {}), (1, Suffix { addition: "bs" }), (1, Suffix { letter: "a" })]
  expect town.conventions.phrases
    == [Phrase { words: ["bis", "a"], suffix: Suffix { addition: "bsa" } }]
}

expect parse(`{"Ede": {}}`)["Ede"].conventions == Conventions {}

test "a mistake in the file is refused" {
  expect parse(`{"Ede": {"flors": {}}}`) fails json.Error { .. }
  expect parse(`{"Ede": {}, "Ede": {}}`) fails json.Error { .. }
  expect parse(`{"Ede": {"floors": {"one": ["A"]}}}`) fails BadTown { town: "Ede", .. }
  expect parse(`{"Ede": {"words": {"-": ["A"]}}}`) fails BadTown { town: "Ede", .. }
}

expect parse_suffix("Ede", each("2", "AB", "-", "-ZWART", "-1-2")) fails BadTown { .. }

// The sample's towns, with one more of Amsterdam's words for the basement.
fn with_basement(word: Str) -> Text {
  towns_json.replace(`"sous":`, `"` + word + `": ["-O"], "sous":`)
}

test "a word with a dash straight before a digit is refused, by its town and itself" {
  word = each("-1e etage", "-1", "etage -1", "etage-1")
  expect parse(with_basement(word)) fails BadTown {
    town: "Amsterdam",
    problem: "'{word}' has a dash straight before a digit",
  }
}

test "a word may have any other dash, and a floor may be -1" {
  conventions = parse(with_basement(each("sous-sol", "1-onder")))["Amsterdam"].conventions
  expect conventions.floors.has(Floor { number: -1, suffix: Suffix { addition: "o" } })
}

table Sign | text: Str {
  hyphen   | "-"
  breaking | "\u{2010}"
  en_dash  | "–"
  em_dash  | "—"
  minus    | "−"
}

table Lead | text: Str {
  nothing  | ""
  space    | " "
  bracket  | "("
  noun     | "etage "
  touching | "verd"
  letter   | "A "
  number   | "2"
}

table Level | text: Str {
  bare      | "1"
  padded    | "01"
  ordinal   | "1e etage"
  high      | "2 hoog"
}

test "no word for a floor below the ground lets the floor above find the basement" (
  lead: Lead,
  sign: Sign,
  level: Level,
) {
  word = "{lead.text}{sign.text}{level.text}"
  _ = parse(with_basement(word)) catch BadTown(refusal) {
    expect refusal.town == "Amsterdam" and refusal.problem.contains(word)
    return
  }

  register = register_of("basement,Dam,7,,O,1012JS,Amsterdam", with_basement(word))
  expect resolve(register, "1012JS 7 {lead.text} {level.text}") is :unmatched(_)
}

type Neighbor = ede | epe | erp

// What a town may give a meaning to, with its place in the file.
table Term | typed: Str     | section: Str | key: Str {
  first    | "eerste etage" | "floors"     | "1"
  second   | "2 hoog"       | "floors"     | "2"
  bis      | "bis"          | "words"      | "bis"
  attic    | "op zolder"    | "words"      | "Op Zolder"
}

// None of these is short for another, or is what a term literally says.
table Code | spelling: Str | cells: Str {
  k        | "K"           | "K,"
  l        | "L"           | "L,"
  five     | "-5"          | ",5"
  rd       | "-RD"         | ",RD"
}

data Rule { town: Neighbor, term: Term, code: Code }

fn towns_file(rules: [Rule]) -> Text {
  entries = Neighbor.all.map(town => {
    sections = ["floors", "words"].map(section => {
      terms = Term.all.filter(term => term.section == section).map(term => {
        codes = Code.all.filter(code => rules.has(Rule { town, term, code }))
        "\"{term.key}\": [{codes.map(code => "\"{code.spelling}\"").join(", ")}]"
      })

      "\"{section}\": \{{terms.join(", ")}}"
    })

    "\"{town.name}\": \{{sections.join(", ")}}"
  })

  "\{{entries.join(", ")}}"
}

// The towns share a street's name, a postcode and a house number, so only the town tells them
// apart.
test "a term means all that a door's own town says, and nothing that another town says" (
  rules: List<Rule>,
) {
  var rows = ""
  for town in Neighbor.all {
    for code in Code.all {
      rows.add("{town.name} {code.name},Dam,7,{code.cells},1012JS,{town.name}\n")
    }
  }

  register = register_of(rows, towns_file(rules))
  for term in Term.all {
    for typed_town in ["", "ede", "epe", "erp"] {
      meant = Set.of(
        rules
          .filter(rule => rule.term == term and (typed_town == "" or typed_town == rule.town.name))
          .map(rule => "{rule.town.name} {rule.code.name}")
      )
      match resolve(register, "Dam 7 {term.typed}, 1012JS {typed_town}") {
        :found(position) => expect meant.keys() == [register.doors[position].id]
        :choose(candidates) => {
          expect meant.size > 1
          expect Set.of(candidates.map(each => "{register.doors[each.position].id}")) == meant
        }
        :unmatched(_) | :unreadable(_) => expect meant.is_empty()
      }
    }
  }
}

test "a town's other names aren't another town's" {
  register = register_of(
    "a,Dam,7,,,1012JS,Ede\nb,Dam,8,,,1012JS,Epe\n",
    `{"Ede": {"also_called": ["Ee"]}, "Epe": {}}`,
  )
  expect resolve(register, "Dam 7, 1012JS Ee") == :found(0)
  expect resolve(register, "Dam 8, 1012JS Ee") is :unmatched(_)
}
