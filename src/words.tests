expect split("Kerkstraat 12A-2,1017GC") == ["kerkstraat", "12", "a", "2", "1017", "gc"]
expect split(" 12\u{a0}–\n2/b. ") == ["12", "2", "b"]
expect split("Plein '40-’45, 's-Gravenhage") == ["plein", "40", "45", "s", "gravenhage"]
expect split("INDIË Indie\u{308} \u{308} Ĳburg") == ["indie", "indie", "ijburg"]
expect split(" ,- ").is_empty()

test "a mark that could change the door is kept" {
  expect split("12²") == ["12", "²"]
  expect split("12½") == ["12", "½"]
  expect split("12+14") == ["12", "+", "14"]
  expect split("12''") == ["12", "'"]
  expect split("12 etage -1") == ["12", "etage", "-", "1"]
  expect split("12 -1e etage") == ["12", "-", "1", "e", "etage"]
  expect split("12A -1") == ["12", "a", "1"]
}

test "splitting loses no digit, and makes none" (text: Text) {
  expect split(text).join("").bytes.filter(byte => byte.is_digit())
    == text.bytes.filter(byte => byte.is_digit())
}

test "only spacing, ordinary punctuation and a stray accent can follow a number unseen" {
  var dropped = ""
  for code in 0..=0x10_ffff {
    char = Char.of(u32(code)) else continue
    if char.is_space() or char is '\u{300}'..='\u{36f}' { continue }
    if split("12{char}").size == 1 and not char.is_digit() { dropped.push_char(char) }
  }

  // U+0640 only stretches Arabic script, and is folded away with the accents.
  expect dropped == "#(),-./:;\u{640}‐‑‒–—―"
}
