test "a town's entry gives its names and conventions" {
  towns = parse(
    `{"Utrecht": {"also_called": ["Utreg"], "floors": {"0": [""], "1": ["-BS", "A"]}, "words": {"Bis A": ["-BSA"]}}}`
  )
  town = towns["Utrecht"]
  expect town.keys == ["utreg", "utrecht"]
  expect town.conventions.floors[0] == [Suffix {}]
  expect town.conventions.floors[1] == [Suffix { addition: "bs" }, Suffix { letter: "a" }]
  expect town.conventions.phrases
    == [Phrase { words: ["bis", "a"], suffix: Suffix { addition: "bsa" } }]
}

expect parse(`{"Ede": {}}`)["Ede"].conventions == Conventions {}

test "a mistake in the file is refused" {
  expect parse(`{"Ede": {"flors": {}}}`) fails json.Error { .. }
  expect parse(`{"Ede": {}, "Ede": {}}`) fails json.Error { .. }
  expect parse(`{"Ede": {"floors": {"one": ["A"]}}}`) fails BadTown { town: "Ede", .. }
  expect parse(`{"Ede": {"words": {"-": ["A"]}}}`) fails BadTown { town: "Ede", .. }
}

expect parse_suffix("Ede", each("2", "AB", "-", "-ZWART", "-1-2")) fails BadTown { .. }
