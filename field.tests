import ./helpers { drawn, parse_field }

fn after_edit(drawing: Str, change: Edit) -> Text { drawn(parse_field(drawing).edited(change)) }
fn after_move(drawing: Str, move: Move) -> Text { drawn(parse_field(drawing).moved(move)) }

test "new text replaces the selection" {
  expect after_edit("a|c", :insert("b")) == "ab|c"
  expect after_edit("a[xy]c", :paste("é")) == "aé|c"
}

test "a selection can run backward" {
  expect drawn(Field { text: "abcd", anchor: 3, caret: 1 }.edited(:insert("-"))) == "a-|d"
}

test "deleting removes only the selection, if there is one" {
  expect after_edit("a[bc]d", each(Edit.backspace, Edit.delete)) == "a|d"
}

test "deleting removes one whole character, as a person sees it" {
  character = each("x", "é", "e\u{301}", "🇳🇴", "👩\u{200d}🚀")
  expect after_edit("a{character}|b", :backspace) == "a|b"
  expect after_edit("a|{character}b", :delete) == "a|b"
}

test "there's nothing to delete past either end" {
  expect after_edit("|ab", :backspace) == "|ab"
  expect after_edit("ab|", :delete) == "ab|"
}

test "the caret moves by a character, or to an end of the selection or the text" {
  expect after_move("ae\u{301}|", :left) == "a|e\u{301}"
  expect after_move("a|e\u{301}", :right) == "ae\u{301}|"
  expect after_move("a[bc]d", :left) == "a|bcd"
  expect after_move("a[bc]d", :right) == "abc|d"
  expect after_move("a[bc]d", :home) == "|abcd"
  expect after_move("a[bc]d", :end) == "abcd|"
  expect after_move("|", each(Move.all)) == "|"
}

test "an offset outside the text or inside a code point is refused" {
  bad = each(-1, 1, 3)
  expect Field.of("é", bad, 0) is none and Field.of("é", 0, bad) is none
  expect Field.of("é", 2, 0) == Field { text: "é", anchor: 2, caret: 0 }
}

test "deleting never adds text" (field: Field) {
  expect field.edited(:backspace).text.size <= field.text.size
  expect field.edited(:delete).text.size <= field.text.size
}
