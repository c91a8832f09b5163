import ./words { split }

const numbered = Conventions {
  floors: [
    Floor { number: 1, suffix: Suffix { addition: "1" } },
    Floor { number: 2, suffix: Suffix { addition: "2" } },
  ],
  phrases: [
    Phrase { words: ["huis"], suffix: Suffix { addition: "h" } },
    Phrase { words: ["voor"], suffix: Suffix { addition: "v" } },
  ],
}

const lettered = Conventions {
  floors: [
    Floor { number: 0, suffix: Suffix {} },
    Floor { number: 2, suffix: Suffix { letter: "b" } },
  ],
}

// Writes each meaning as the register would, with a star if it stands for a whole floor, and a
// question mark if it's doubtful.
fn Conventions.shown(self, text: Str) -> List<Text> {
  @meanings(split(text))
    .map(meaning => {
      dash = if meaning.suffix.addition.is_empty() { "" } else { "-" }
      star = if meaning.is_floor { "*" } else { "" }
      doubt = if meaning.is_doubtful { "?" } else { "" }
      "{meaning.suffix.letter}{dash}{meaning.suffix.addition}{star}{doubt}"
    })
    .sorted()
}

test "without conventions, a suffix means what it says" {
  expect Conventions {}.shown("") == [""]
  expect Conventions {}.shown("A") == ["-a", "a"]
  expect Conventions {}.shown("a 02") == ["-a2", "a-2"]
  expect Conventions {}.shown("II") == ["-ii", "i-i?"]
  expect Conventions {}.shown("second floor").is_empty()
}

test "the town says which door a floor is" {
  expect numbered.shown("second floor") == ["-2*"]
  expect lettered.shown("second floor") == ["b*"]
  expect numbered.shown("2") == ["-2"]
  expect lettered.shown("2") == ["-2", "b*"]
  expect lettered.shown("begane grond") == [""]
}

test "a letter, a floor and a town's words combine" {
  expect numbered.shown("2 hoog voor") == ["-2v"]
  expect numbered.shown("B huis").has("b-h")
  expect numbered.shown("BII").has("b-2*")
  expect numbered.shown("I") == ["-1*", "-i", "i"]
  expect not numbered.shown("IV").has("-1v")
}

test "only a code or a town's word can have a house letter typed against it" {
  spelled_out = (
    "een,twee,drie,vier,acht,tien,eenhoog,tweehoog,eerste,tweede,first,second,parterre,"
      + "begane grond,ground floor,et 1,etage 2,verd 1,floor 2,app 1,apt 2,flat 1,nr 2,unit 1"
  )
  var town = numbered
  for floor in 0..=10 {
    town.floors.push(Floor { number: floor, suffix: Suffix { addition: "{floor}" } })
  }

  for letter in "abcdefghijklmnopqrstuvwxyz".chars {
    for rest in spelled_out.split(',') {
      text = "{letter}{rest}"
      for meaning in town.shown(text) { expect meaning.replace("-", "") == text.replace(" ", "") }
    }

    for (rest, addition) in [("ii", "2*"), ("bg", "0*"), ("huis", "h"), ("zw", "zw")] {
      doubt = if "{letter}{rest}" is "iii" | "vii" { "?" } else { "" }
      expect town.shown("{letter}{rest}").has("{letter}-{addition}{doubt}")
    }
  }
}

test "a cut is doubtful only in a town that has the word, and doesn't give it that suffix" {
  expect numbered.shown("huis") == ["-h", "-huis", "h-uis?"]
  expect lettered.shown("huis") == ["-huis", "h-uis"]

  town = Conventions {
    floors: [Floor { number: 0, suffix: Suffix { letter: "b", addition: "g" } }],
  }

  expect town.shown("bg") == ["-bg", "b-g"]
}

test "words that can't all be accounted for mean nothing" {
  expect numbered.shown(each("2 hoog zolder", "1 2", "2½", "etage -1", "third floor")).is_empty()
  expect lettered.shown("B begane grond").is_empty()
}

test "a label introduces a door and not a floor, and could itself be part of the suffix" {
  expect lettered.shown("app. 2") == ["-2", "-app2", "a-pp2"]
}

test "a higher Roman floor isn't a door on a lower one, even if the town doesn't list it" {
  town = Conventions { floors: [Floor { number: 1, suffix: Suffix { addition: "i" } }] }
  expect town.is_short_for(Suffix { addition: "i" }, Suffix { addition: "ia" })
  expect not town.is_short_for(
    Suffix { addition: "i" },
    Suffix { addition: each("ii", "iv", "iia") },
  )
}
