// Tests that how an address is typed doesn't matter, except for the marks that could change a door.
import ./layouts { Address, Layout, Part, layouts }
import ./outcomes { found, offered, outcome }
import ./samples { sample_register, village_register }

// There's a space wherever one could be typed.
table Sample | street: Str                 | house: Str          | postcode: Str | town: Str      | door: Str {
  plain      | "kerk straat"               | "10"                | "1017 gc"     | "amsterdam"    | "Kerkstraat 10"
  letter     | "kerkstr"                   | "nr 10 a"           | "1017 gc"     | "a dam"        | "Kerkstraat 10A"
  side       | "kerkstraat"                | "12 3 v"            | "1017 gc"     | "amsterdam"    | "Kerkstraat 12-3V"
  floor      | "kerkstraat"                | "12 2 e verdieping" | "1017 gc"     | "amsterdam"    | "Kerkstraat 12-2"
  ordinal    | "2 e helmersstraat"         | "12"                | "1054 ch"     | "amsterdam"    | "Tweede Helmersstraat 12"
  bis        | "oudegracht"                | "12 bis a"          | "3511 an"     | "utrecht"      | "Oudegracht 12-BSA"
  accent     | "laan van nieuw oost indie" | "12 b"              | "2593 bt"     | "s gravenhage" | "Laan van Nieuw Oost-Indië 12B"
}

fn Sample.words(self, layout: [Part]) -> List<Text> {
  Address { street: @street, house: @house, postcode: @postcode, town: @town }.laid_out(layout)
    .words()
    .map(word => "{word}")
}

table Gap   | text: Str {
  space     | " "
  nothing   | ""
  spaces    | " \t\u{a0}"
  line      | "\r\n"
  comma     | ","
  dot       | ". "
  slash     | "/"
  dash      | "-"
  long_dash | " – "
  brackets  | ") ("
  others    | ";:#"
}

type Style = lower | upper | accented | decomposed

fn styled(word: Str, style: Style) -> Text {
  match style {
    :lower => word
    :upper => word.upper_ascii()
    :accented => word.replace("e", "ë").replace("a", "Á")
    :decomposed => word.replace("e", "e\u{308}").replace("i", "I\u{301}")
  }
}

test "case, accents, spacing and ordinary punctuation don't matter" (
  sample: Sample,
  layout: Layout,
  choices: [(Gap, Style); 16],
) {
  words = sample.words(layouts[layout])
  var text = ""
  for at, word in words {
    (gap, style) = choices[at]
    needs_gap = at > 0 and words[at - 1][0].is_digit() == word[0].is_digit()
    text.add(if needs_gap and gap is :nothing { " " } else { gap.text })
    text.add(styled(word, style))
  }

  expect found(text) == sample.door
}

test "a basement is never the floor above the ground, however it's spaced" {
  register = sample_register()
  gap = each(" ", "  ", "\t", ",", ", ", ". ", ": ", " (", " - ")
  for minus in ["-", "–", "−"] {
    for number in ["1", "01"] {
      for noun in ["etage", "verd", "verdieping", "floor"] {
        expect found("1017GC 12 {noun}{gap}{minus}{number}", register) is none
        for ending in ["", "e", " e", "ste", "st"] {
          expect found("1017GC 12{gap}{minus}{number}{ending} {noun}", register) is none
        }
      }

      expect found("1017GC 12{gap}{minus}{number}e", register) is none
    }
  }
}

test "a dash that's only badly spaced is still a dash" {
  register = sample_register()
  dash = each("-", " -", "- ", " - ", "  -")
  expect found("1017GC 12{dash}1", register) == "Kerkstraat 12-1"
  expect found("1017GC 12{dash}3A", register) == "Kerkstraat 12-3A"
  expect found("1017GC 12{dash}2 hoog", register) == "Kerkstraat 12-2"
  expect found("12-1{dash}1017GC", register) == "Kerkstraat 12-1"
}

expect found("1017GC 12{each("-1e etage", " etage-1", " etage - 1")}") == "Kerkstraat 12-1"

test "ticks that count floors are never dropped" {
  ticks = each("'", "''", "’", "’’", "‘", "\"", "′", "\u{02ba}")
  house = each("10", "10 ", "10A", "10 A ")
  register = sample_register()
  expect found("1017GC {house}{ticks}", register) is none
  expect found("Kerkstraat {house}{ticks}, 1017GC", register) is none
}

test "no punctuation hides a minus sign or ticks" {
  register = sample_register()
  mark = each(",", ".", "/", ";", ":", "(", ")", "#", "-", "–")
  for gap in [mark, " {mark}", "{mark} ", " {mark} "] {
    for house in ["12{gap}-1", "12{gap}–2", "10{gap}'", "10{gap}’’", "10A{gap}''"] {
      for layout in layouts {
        address = Address { street: "Kerkstraat", house, postcode: "1017GC", town: "Amsterdam" }
        expect found(address.laid_out(layout), register) is none
      }
    }
  }
}

test "an apostrophe after a suffix matches nothing" {
  expect outcome(
    each("1017GC 10A '", "1017GC 10A' Kerkstraat", "10 A ' Kerkstraat, Amsterdam"),
    village_register(),
  ) == "unknown_suffix: Kerkstraat 10, Kerkstraat 10A"
}

test "an apostrophe in a name is ordinary punctuation" {
  register = sample_register()
  mark = each("'", "’", "‘", "")
  expect found("2593BT 12 {mark}s-Gravenhage", register) == "Laan van Nieuw Oost-Indië 12"
  expect found("Plein {mark}40-{mark}45 1, 1064SW A{mark}dam", register) == "Plein '40-'45 1"
}

test "an extra word is never ignored, wherever it stands" {
  register = sample_register()
  sample = each(Sample.all)
  for layout in layouts {
    words = sample.words(layout)
    expect found(words.join(" "), register) == sample.door
    for at in 0..=words.size {
      for extra in ["zolder", "nederland", "haarlem", "prinsengracht", "q", "99", "0", "½", "?"] {
        if extra == "nederland" and at == words.size { continue }  // That's the country's place.
        text = "{words[..at].join(" ")} {extra} {words[at..].join(" ")}"
        expect offered(text, register).is_empty()
      }
    }
  }
}

test "a mistyped word is never ignored, wherever it stands" {
  register = sample_register()
  sample = each(Sample.all)
  for layout in layouts {
    words = sample.words(layout)
    for at, word in words {
      typo = if word[0].is_digit() { "9" } else { "q" }
      for mistyped in ["{typo}{word}", "{word}{typo}"] {
        text = "{words[..at].join(" ")} {mistyped} {words[at + 1..].join(" ")}"
        expect offered(text, register).is_empty()
      }
    }
  }
}
