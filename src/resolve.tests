import ./outcomes { found, offered, outcome }
import ./samples { sample_register }

// Adds a house with these suffixes at Dam 7, in Amsterdam.
fn with_house(suffixes: [Text]) -> Register {
  sample_register(
    suffixes
      .map(suffix => {
        (letter, addition) = suffix.cut('-')
        ",Dam,7,{letter},{addition else ""},1012JS,Amsterdam\n"
      })
      .join("")
  )
}

test "one apartment can be written in many ways" {
  house =
    each("12-2", "12 II", "12 second floor", "12/2", "12-02", "12ii", "12 2hg", "12, 2e etage")
  expect outcome(
    each("Kerkstraat {house}, 1017 GC Amsterdam", "1017gc {house}", "kerkstr {house} 1017GC A'dam")
  ) == "Kerkstraat 12-2"
}

test "each town has its own first floor" {
  expect outcome("1017GC 12 first floor") == "Kerkstraat 12-1"
  expect outcome("3511AN 12 first floor") == "Oudegracht 12-BS"
  expect outcome("2011KW 12 first floor") == "Kerkstraat 12-RD"
  expect outcome("2593BT 12 first floor, Den Haag") == "Laan van Nieuw Oost-Indië 12A"
}

test "a town's words mean nothing in another town" {
  expect outcome("2011KW 12 rood") == "Kerkstraat 12-RD"
  expect outcome("3511AN 12 bis") == "Oudegracht 12-BS"
  expect outcome("3511AN 12 bis A") == "Oudegracht 12-BSA"
  expect outcome("3511AN 12 beneden") == "Oudegracht 12"
  expect offered("1012JS 7 {each("rood", "bis", "beneden")}", with_house(["", "-RD", "-BS"]))
    .is_empty()
}

test "text that could mean two doors lists both" {
  expect outcome("1017GC 14 I") == "choose Kerkstraat 14-1, Kerkstraat 14I"
  expect outcome("1017GC 16-2") == "choose Kerkstraat 16-II, Kerkstraat 16-2"
  expect outcome("1017GC 12 III") == "choose Kerkstraat 12-3A, Kerkstraat 12-3V"
  expect outcome("3511AN 12 boven") == "choose Oudegracht 12-BS, Oudegracht 12-BSA"
  expect outcome("1012JS 7a", with_house(["A", "a", "-A"])) == "choose Dam 7-A, Dam 7A, Dam 7a"
  expect outcome("1012JS 7 2e", with_house(["-2", "-2E"])) == "choose Dam 7-2, Dam 7-2E"
}

test "an exact fit doesn't beat another reading's unfinished one, or a door on the same floor" {
  expect outcome("1012JS 7H", with_house(["-H", "H-1"])) == "choose Dam 7-H, Dam 7H-1"
  expect outcome("1012JS 7 2 hoog", with_house(["-2", "-2A"])) == "choose Dam 7-2, Dam 7-2A"
}

test "a floor that's registered in letters has its sides too" {
  expect outcome("1012JS 7 2 hoog", with_house(["-II", "-IIA"])) == "choose Dam 7-II, Dam 7-IIA"
  expect outcome("1012JS 7 begane grond", with_house(["-H", "-HA"])) == "choose Dam 7-H, Dam 7-HA"
  expect outcome("1012JS 7 II", with_house(["-2", "-IIA"])) == "choose Dam 7-2, Dam 7-IIA"
  expect outcome("1012JS 7 II", with_house(["-II", "-IIA"])) == "Dam 7-II"
  expect outcome("1012JS 7 4 hoog", with_house(["-IV", "-I"])) == "Dam 7-IV"
  expect offered("3511AN 12 eerste verdieping A").is_empty()
}

test "a town's word for a floor could mean any door on it" {
  register = sample_register(",Kerkstraat,12,,RDA,2011KW,Haarlem")
  expect outcome("2011KW 12 boven", register) == "choose Kerkstraat 12-RD, Kerkstraat 12-RDA"
  expect outcome("2011KW 12 rd", register) == "Kerkstraat 12-RD"
}

test "more words settle a choice" {
  expect outcome("1017GC 14 I hoog") == "Kerkstraat 14-1"
  expect outcome("1017GC 12 drie hoog achter") == "Kerkstraat 12-3A"
  expect outcome("1012JS 7 huis", with_house(["H", "-H"])) == "Dam 7-H"
}

test "a complete suffix isn't taken as unfinished" {
  expect outcome("1017GC 10") == "Kerkstraat 10"
  expect outcome("3511AN 12 begane grond") == "Oudegracht 12"
  expect outcome("1012JS 7-2", with_house(["-2", "-2A", "A-2", "-21"])) == "Dam 7-2"
}

test "an unfinished suffix isn't finished for you, even if one door is left" {
  expect outcome("1015DV 12") == "choose Prinsengracht 12-2"
  expect outcome("1012JS 7B", with_house(["A-1", "B-1", "B-2"])) == "choose Dam 7B-1, Dam 7B-2"
}

test "nothing that was typed is dropped to get a match" {
  expect offered("1017GC 10{each("B", " zolder", "-12", "²", "½", "''", " etage -1", " Utrecht")}")
    .is_empty()
  expect offered("{each("Prinsengracht", "Kerkstaat", "Oude Kerkstraat")} 10, 1017GC").is_empty()
}

expect offered("1017GC 12 {each("etage -1", "-1e verdieping", "-1st floor")}").is_empty()

test "a mark isn't dropped because there's punctuation before it" {
  expect offered(each("1017GC 12 (-1)", "1017GC 10-''")).is_empty()
}

test "two numbers, or a floor and a side, aren't taken for a higher floor" {
  register = with_house(["-I", "-II", "-III", "-IV"])
  expect offered("1012JS 7{each("-1-1", "-1-2", " I 1", " 1 hoog voor", " I voor")}", register)
    .is_empty()
}

test "an ordinary word isn't cut into a house letter and a floor" {
  register = with_house(["", "G-1", "H-2", "K-2"])
  expect offered("1012JS 7 {each("geen", "het tweede", "knr 2")}", register).is_empty()
}

test "a street's name can hold numbers" {
  expect outcome("2e Helmersstr 12 1054CH") == "Tweede Helmersstraat 12"
  expect outcome("plein 40-45 1 1064SW") == "Plein '40-'45 1"

  register = sample_register(",Jol 12,3,,,8243EA,Utrecht\n,Jol,12,,3,8243EA,Utrecht\n")
  expect outcome("Jol 12 3 8243EA", register) == "choose Jol 12 3, Jol 12-3"
}

test "two streets in one postcode need the street's name" {
  register = sample_register(",Kerkhof,11,,,1017GA,Amsterdam")
  expect outcome("1017GA 11", register) == "choose Kerkstraat 11, Kerkhof 11"
  expect outcome("1017GA Kerkhof 11", register) == "Kerkhof 11"
}

test "a door across a town's border is a rival, and not a longer address" {
  register = sample_register(",Grens,1,,,1165AA,Amsterdam\n,Grens,1,A,,1165AA,Haarlem")
  expect outcome("Grens 1, 1165AA", register) == "choose Grens 1, Grens 1A"
  expect outcome("Grens 1, 1165AA Amsterdam", register) == "Grens 1"
}

test "text with two possible postcodes is tried with both" {
  first = ",Veld,1234,,AB,6538CD,Utrecht\n"
  expect outcome("1234 AB 6538 CD", sample_register(first)) == "Veld 1234-AB"
  expect outcome("1234 AB 6538 CD", sample_register(first + ",Hof,6538,,CD,1234AB,Utrecht"))
    == "choose Veld 1234-AB, Hof 6538-CD"
}

const confusable: [Str] = [
  "", "A", "a", "-A", "H", "-H", "-HS", "I", "-I", "-1", "-01", "-II", "I-I", "-2", "-2E", "A-2",
  "-A2", "-0", "-BG", "-APP2",
]

test "of any two doors, each has its official spelling, and loosening that never gives the other" {
  for at, first in confusable {
    for second in confusable[..at] {
      register = with_house([first, second])
      for suffix in [first, second] {
        expect outcome("Dam 7{suffix}, 1012 JS Amsterdam", register) == "Dam 7{suffix}"
        loose = "1012js 7 {suffix.lower_ascii().replace("-", " ")}"
        expect found(loose, register) == "Dam 7{suffix}"
          or offered(loose, register).sorted() == ["Dam 7{first}", "Dam 7{second}"].sorted()
      }
    }
  }
}
