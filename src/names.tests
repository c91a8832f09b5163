expect key_of(each("KERKSTRAAT", "Kerk straat", "kerkstr.", "Kerk-str")) == key_of("Kerkstraat")
expect key_of(each("2e Helmersstr", "2de Helmersstraat")) == key_of("Tweede Helmersstraat")
expect key_of("Burg. v. Leeuwenln") == key_of("Burgemeester van Leeuwenlaan")
expect key_of("St. Janspln") == key_of("Sint Jansplein")
expect key_of("s Gravenhage") == key_of("'s-Gravenhage")

expect key_of(each("Kerkstaat", "Kerklaan", "Nieuwe Kerkstraat", "Kerk")) != key_of("Kerkstraat")
expect key_of("Kempenaar 1 2") != key_of("Kempenaar 12")

expect ends_like_street(key_of("Dorpsstr.")) and not ends_like_street(key_of("zolder"))

test "each abbreviation stands for its own word, and no other" {
  short = "Astr Apln Aln Agr Awg Akd Asngl Adk Astg Burg Dr Mr Prof St v".words().list()
  full = (
    "Astraat Aplein Alaan Agracht Aweg Akade Asingel Adijk Asteeg "
      + "Burgemeester Dokter Meester Professor Sint van"
  )
  for i, abbreviation in short {
    for j, word in full.words().list() { expect (key_of(abbreviation) == key_of(word)) == (i == j) }
  }

  expect key_of("Apl") == key_of("Aplein")
}
