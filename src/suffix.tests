fn written(text: Str) -> Suffix {
  (letter, addition) = text.cut('-')
  Suffix.of(letter, addition else "")
}

expect written("A-02") == written("a-2") and written("-B01") == written("-b1")
expect written("-0") != written("") and written("-10") != written("-1")
expect written("A") != written("-A")

expect written("A").followed_by(written("-2")) == written("A-2")
expect written("-BS").followed_by(written("-A")) == written("-BSA")
expect written("-1").followed_by(written(each("-2", "A", "-HOOG"))) is none

test "Roman numerals don't run together either" {
  expect written("-I").followed_by(written(each("-I", "-II", "-V", "-X"))) is none
  expect written(each("-II", "-V", "-X", "-AI")).followed_by(written("-I")) is none
  expect written("-I").followed_by(written("-A")) == written("-IA")
  expect written("-II").followed_by(written("-V")) == written("-IIV")
}

expect written("").is_short_for(written(each("A", "-2", "A-2")))
expect written("-2").is_short_for(written(each("A-2", "-2L", "A-2L")))
expect not written("-2").is_short_for(written(each("", "-2", "-21", "-3L")))
expect not written("-I").is_short_for(written("-II"))
expect not written("A").is_short_for(written(each("B-2", "-A2")))
