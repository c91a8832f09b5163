import ./words { split }

// Returns the floor that the whole text names.
fn floor_of(text: Str) -> Int? {
  typed = split(text)
  phrases_at_start(typed).first_where(phrase => phrase.size == typed.size)?.floor
}

test "a floor can be written in many ways" {
  expect floor_of(
    each(
      "2",
      "02",
      "II",
      "2e",
      "2hg",
      "2 hoog",
      "II hoog",
      "twee hoog",
      "tweehoog",
      "2de verdieping",
      "tweede etage",
      "etage 2",
      "second floor",
      "2nd floor",
      "floor 2",
    )
  ) == 2
}

expect floor_of(each("bg", "b.g.", "begane grond", "parterre", "ground floor")) == 0
expect floor_of(each("I", "één hoog", "1ste verd.", "first floor")) == 1
expect floor_of(each("X", "tien hoog", "tiende", "tenth floor")) == 10

expect floor_of(each("", "hoog", "etage", "etage -1", "2 3", "grond", "99999999999999999999"))
  is none

expect phrases_at_start(split("2e etage links")).map(phrase => phrase.size) == [1, 2, 3]

test "every numeral names its own floor" {
  series = each(
    "I II III IV V VI VII VIII IX X",
    "een twee drie vier vijf zes zeven acht negen tien",
    "eenhoog tweehoog driehoog vierhoog vijfhoog zeshoog",
    "eerste tweede derde vierde vijfde zesde zevende achtste negende tiende",
    "first second third fourth fifth sixth seventh eighth ninth tenth",
  )
  for below, word in series.words().list() { expect floor_of(word) == below + 1 }
}
