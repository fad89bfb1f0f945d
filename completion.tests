test "a match ignores case and how an accent is encoded" {
  expect remainder("new y", "New York") == "ork"
  expect remainder("ÉV", "e\u{301}vian") == "ian"
  expect remainder("ΟΔΟΣ", "οδος 5") == " 5"
  expect remainder("paris", "Paris") == ""
  expect remainder("300 k", "300 \u{212a}") == ""  // This is the Kelvin sign.
}

test "a match is of whole characters, from the start" {
  expect remainder("e", each("évian", "e\u{301}vian", "Le Mans", "")) is none
  expect remainder("🇳", "🇳🇴 Norway") is none
  expect remainder("parish", "Paris") is none
}

test "a suggestion is completed from any number of its own characters" (text: Text, count: u8) {
  typed = unicode.first_graphemes(text, count)
  expect remainder(typed, text) == text[typed.size..]
}
