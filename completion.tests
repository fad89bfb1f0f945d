test "a match is of the whole text, ignoring case and how an accent is encoded" {
  expect is_match("évian", each("évian", "ÉVIAN", "E\u{301}vian"))
}

test "more text, less text or another accent is no match" {
  expect not is_match("évian", each("évian ", " évian", "évia", "evian", "évian\u{303}", ""))
}

test "an option's fit ignores case and how an accent is encoded" {
  expect fit("new y", "New York") == :longer("ork")
  expect fit("ÉV", "e\u{301}vian") == :longer("ian")
  expect fit("ΟΔΟΣ", "οδος 5") == :longer(" 5")
  expect fit("paris", "Paris") == :exact
  expect fit("300 k", "300 \u{212a}") == :exact  // This is the Kelvin sign.
}

test "an option is unrelated unless it begins with the typed text, in whole characters" {
  expect fit("e", each("évian", "e\u{301}vian", "Le Mans", "")) == :unrelated
  expect fit("🇳", "🇳🇴 Norway") == :unrelated
  expect fit("parish", "Paris") == :unrelated
}

test "an option fits any number of its own first characters" (text: Text, count: u8) {
  typed = unicode.first_graphemes(text, count)
  expect fit(typed, text) == if typed == text { :exact } else { :longer(text[typed.size..]) }
}
