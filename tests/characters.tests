// A widget or a pointer can put the caret inside a character, as a person sees one.
import unicode
import ../combobox { Edit, Key }
import ./driver { Driver }

fn with_caret(text: Str, caret: Int) -> Driver {
  var driver = Driver()
  driver.box.reset(text)
  expect driver.box.select(caret, caret)
  driver
}

fn after_edit(text: Str, caret: Int, change: Edit) -> Text {
  var driver = with_caret(text, caret)
  driver.apply(change)
  driver.field()
}

fn after_key(text: Str, caret: Int, key: Key) -> Text {
  var driver = with_caret(text, caret)
  driver.press(key)
  driver.field()
}

table Inside | text: Str       | caret: Int | deleted: Str   | end: Int {
  flag       | "🇳🇴🇫🇷"          | 4          | "\u{1f1f3}|🇫🇷" | 8
  conjunct   | "क्षमा"          | 3          | "क|मा"         | 9
  emoji      | "👩\u{200d}🚀x" | 4          | "👩|x"         | 11
}

test "inside a character, Delete removes exactly the rest of it" {
  inside = each(Inside.all)
  expect after_edit(inside.text, inside.caret, :delete) == inside.deleted
}

test "inside a character, Right goes to its end" {
  inside = each(Inside.all)
  expect after_key(inside.text, inside.caret, :right)
    == "{inside.text[..inside.end]}|{inside.text[inside.end..]}"
}

// One code point of each kind that Unicode's rules join to a neighbor, or keep apart from one.
table Piece       | text: Str {
  letter          | "a"
  accent          | "\u{301}"
  half_flag       | "\u{1f1f3}"
  emoji           | "👩"
  joiner          | "\u{200d}"
  consonant       | "\u{915}"
  virama          | "\u{94d}"
  vowel_sign      | "\u{93e}"
  prefix          | "\u{600}"
  hangul_lead     | "\u{1100}"
  hangul_vowel    | "\u{1161}"
  hangul_tail     | "\u{11a8}"
  hangul_syllable | "\u{ac00}"
  carriage_return | "\r"
  line_feed       | "\n"
}

// Tries all four keys with the caret at each place, against the edges of the whole text's
// characters.
fn expect_nearest_edges(pieces: [Piece]) {
  text = pieces.map(piece => piece.text).join("")
  var edges: List<Int> = [0]
  for character in unicode.graphemes(text) { edges.push(edges[edges.size - 1] + character.size) }
  for caret in 0..=text.size {
    if not text.is_boundary(caret) { continue }
    back = edges.filter(edge => edge < caret).max() else caret
    forward = edges.filter(edge => edge > caret).min() else caret
    expect after_edit(text, caret, :backspace) == "{text[..back]}|{text[caret..]}"
    expect after_edit(text, caret, :delete) == "{text[..caret]}|{text[forward..]}"
    expect after_key(text, caret, :left) == "{text[..back]}|{text[back..]}"
    expect after_key(text, caret, :right) == "{text[..forward]}|{text[forward..]}"
  }
}

test "the keys stop at the nearest edge of a character, in any text" (pieces: List<Piece>) {
  expect_nearest_edges(pieces)
}

// Generated lists seldom have the three or four pieces in a row that one of the longer rules needs.
test "the keys stop at the nearest edge of a character, in every text of four pieces" {
  first = each(Piece.all)
  for second in Piece.all {
    for third in Piece.all {
      for fourth in Piece.all { expect_nearest_edges([first, second, third, fourth]) }
    }
  }
}
