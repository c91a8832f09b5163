import ./samples { spread_register }

test "text may have 40 words, however much of a postcode it has" {
  start = each(
    "Kerkstraat 1017GA",
    "Kerkstraat 1017 Amsterdam",
    "Kerkstraat Den Haag",
    "IJburglaan 1500 II",
  )
  expect not readings_of(spread_register(), start + " 1".repeat(37)).is_empty()
  expect readings_of(spread_register(), start + " 1".repeat(38)) fails :too_long
}

test "the country's words count toward the 40" {
  (before, after) = each(("", "The Netherlands"), ("NL", "Holland"))
  expect not readings_of(spread_register(), "{before} 1017GA{" 1".repeat(36)} {after}").is_empty()
  expect readings_of(spread_register(), "{before} 1017GA{" 1".repeat(37)} {after}") fails :too_long
}
