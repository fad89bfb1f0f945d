// Moving the caret or the selection, and a text widget's reports that do no more than that.
import unicode
import ../combobox { Cause, Edit, Field, Key, Options }
import ../helpers { parse_field }
import ./driver { Driver, batch }

test "a selection inside a code point is refused" {
  var driver = Driver()
  driver.insert("é")
  expect not driver.box.select(1, 1) and driver.field() == "é|"
}

test "the caret moves freely in a preview that reads the same as the typed text" {
  var driver = Driver(Options { completes_inline: false })
  driver.answer(driver.ask("one"), ["one"])
  for key in [Key.down, :home, :end] { driver.press(key) }
  expect driver.field() == "one|" and driver.box.showing == :preview
}

test "moving the caret keeps the completed text, which Escape can still undo" {
  var driver = Driver.completing()
  driver.press(:right)
  expect driver.field() == "paris|" and driver.popup() == "Le Parc >Paris Parma"
  driver.press(:escape)
  expect driver.field() == "pa|"
}

test "Left goes toward the start of the text, even if that's written from right to left" {
  var driver = Driver()
  driver.answer(driver.ask("חי"), ["חיפה"])
  expect driver.box.field.anchor == 4 and driver.box.field.caret == 8
  driver.press(:left)
  expect driver.box.field.anchor == 4 and driver.box.field.caret == 4
  expect driver.box.showing == :preview
}

// A widget reports the text that it was given.

test "a widget's echo of the completion's selection changes nothing" {
  var driver = Driver.completing()
  expect driver.box.select(2, 5) and driver.box.select(5, 2)
  expect driver.box.showing == :completion
}

test "an edit that changes nothing doesn't turn a completion or a preview into typed text" {
  var driver = Driver.completing()
  driver.apply(:native(driver.box.field, each(Cause.all)))
  expect driver.field() == "pa[ris]" and driver.box.typed.text == "pa"
  driver.press(:down)
  driver.apply(:delete)
  driver.press(:escape)
  expect driver.field() == "pa|"
}

test "an echo that has lost the selection's direction doesn't turn a completion into typed text" {
  var driver = Driver.completing()
  driver.apply(:native(Field { text: "paris", anchor: 5, caret: 2 }, each(Cause.all)))
  expect driver.field() == "pa[ris]" and driver.box.typed.text == "pa"
  driver.press(:escape)
  expect driver.field() == "pa|"
}

test "an echo of the selection that Escape restored doesn't reopen the popup" {
  var driver = Driver()
  driver.insert("pa")
  expect driver.box.select(2, 0)
  driver.press(:escape)
  driver.apply(:native(parse_field("[pa]"), :other))
  expect not driver.box.is_open and driver.box.field.caret == 0
}

test "a widget that drops a completion's selection hasn't typed it, unless it says so" {
  var driver = Driver.completing()
  cause = each(Cause.all)
  driver.apply(:native(parse_field("paris|"), cause))
  driver.press(:escape)
  expect driver.field() == if cause is :deleting | :other { "pa|" } else { "paris|" }
}

test "a widget's report that only moves the caret in a preview isn't typing" {
  var driver = Driver()
  driver.answer(driver.ask("pa"), ["Paris", "Parma"])
  driver.press(:down)

  // Many widgets move their caret to the start when they're given new text.
  driver.apply(:native(parse_field("|Parma"), each(Cause.all)))
  expect driver.field() == "|Parma" and driver.popup() == "Paris >Parma"
  expect driver.wait().is_empty()
  driver.press(:escape)
  expect driver.field() == "pa|"
}

test "a widget's report of the accepted text doesn't reopen the popup, wherever its caret is" {
  var driver = Driver.completing()
  driver.press(:enter)
  driver.apply(:native(parse_field("|Paris"), each(Cause.all)))
  expect not driver.box.is_open and driver.field() == "|Paris" and driver.accepted() == "<Paris>"
}

// The caret moves in a completion, which makes it a preview, and a later move may undo that.

test "a completion that a widget echoes in two steps isn't accepted by leaving" {
  (first, anchor, caret) = each(("paris|", 2, 5), ("|paris", 5, 2))
  var driver = Driver()
  driver.answer(driver.ask("pa"), ["Paris"])
  driver.apply(:native(parse_field(first), :other))
  if each(true, false) {
    expect driver.box.select(anchor, caret)
  } else {
    driver.apply(:native(Field { text: "paris", anchor, caret }, each(Cause.all)))
  }

  expect driver.box.showing == :completion and driver.box.field == parse_field("pa[ris]")
  driver.box.leave()
  expect driver.field() == "pa|" and driver.accepted() is none
}

test "a completion whose text a widget echoes without its selection is accepted by leaving" {
  var driver = Driver()
  driver.answer(driver.ask("pa"), ["Paris"])
  driver.apply(:native(parse_field("paris|"), :other))
  driver.box.leave()
  expect driver.accepted() == "<Paris>"
}

test "results can replace a completion whose selection was put back" {
  var driver = Driver.completing()
  par = driver.ask("r")
  driver.press(:end)
  expect driver.box.select(3, 5)
  driver.answer(par, ["Parma"])
  expect driver.field() == "par[ma]"
}

test "putting back a completion's selection leaves it a preview, once an answer was taken" {
  var driver = Driver.completing()
  par = driver.ask("r")
  driver.press(:end)
  driver.answer(par, ["Paris"])
  expect driver.box.select(3, 5) and driver.box.showing == :preview
  driver.box.leave()
  expect driver.accepted() == "<Paris>"
}

test "a completion can still be restored after a request, a failure and a refused answer" {
  var driver = Driver()
  p = driver.ask("p")
  driver.answer(p, ["Paris"])
  driver.insert("a")
  driver.press(:end)
  driver.box.report_failure(driver.wait()[0])
  expect not driver.box.receive(p, batch(["Parma"]))
  expect driver.box.select(2, 5) and driver.box.showing == :completion
}

test "a match is a completion again once the caret is at the end, and has still won" {
  var driver = Driver()
  driver.answer(driver.ask("pe"), ["Pen"])
  pen = driver.ask("n")
  driver.press(:left)
  expect driver.box.showing == :preview
  driver.press(each(Key.right, Key.end))
  expect driver.box.showing == :completion
  driver.answer(pen, ["Pencil"])
  expect driver.field() == "pen|" and driver.box.showing == :typed and driver.popup() == "Pencil"
}

test "an arrow's preview never becomes a completion" {
  var driver = Driver()
  driver.apply(:paste("pa"))
  driver.answer(driver.wait()[0], ["Paris"])
  driver.press(:down)
  expect driver.box.select(2, 5)
  driver.box.leave()
  expect driver.accepted() == "<Paris>"
}

test "an arrow's preview doesn't become the earlier completion that it reads the same as" {
  var driver = Driver()
  driver.answer(driver.ask("Pa"), ["Paris", "Parma"])
  for key in [Key.end, :down, :up] { driver.press(key) }
  expect driver.box.select(2, 5) and driver.field() == "Pa[ris]"
  expect driver.box.showing == :preview
}

// A widget or a pointer can put the caret inside a character, as a person sees one.

fn with_caret(text: Str, caret: Int) -> Driver {
  var driver = Driver()
  driver.box.reset(text)
  expect driver.box.select(caret, caret)
  driver
}

fn after_edit(text: Str, caret: Int, change: Edit) -> Text {
  var driver = with_caret(text, caret)
  driver.apply(change)
  driver.field()
}

fn after_key(text: Str, caret: Int, key: Key) -> Text {
  var driver = with_caret(text, caret)
  driver.press(key)
  driver.field()
}

table Inside | text: Str       | caret: Int | deleted: Str   | end: Int {
  flag       | "🇳🇴🇫🇷"          | 4          | "\u{1f1f3}|🇫🇷" | 8
  conjunct   | "क्षमा"          | 3          | "क|मा"         | 9
  emoji      | "👩\u{200d}🚀x" | 4          | "👩|x"         | 11
}

test "inside a character, Delete removes exactly the rest of it" {
  inside = each(Inside.all)
  expect after_edit(inside.text, inside.caret, :delete) == inside.deleted
}

test "inside a character, Right goes to its end" {
  inside = each(Inside.all)
  expect after_key(inside.text, inside.caret, :right)
    == "{inside.text[..inside.end]}|{inside.text[inside.end..]}"
}

// One code point of each kind that Unicode's rules join to a neighbor, or keep apart from one.
table Piece       | text: Str {
  letter          | "a"
  accent          | "\u{301}"
  half_flag       | "\u{1f1f3}"
  emoji           | "👩"
  joiner          | "\u{200d}"
  consonant       | "\u{915}"
  virama          | "\u{94d}"
  vowel_sign      | "\u{93e}"
  prefix          | "\u{600}"
  hangul_lead     | "\u{1100}"
  hangul_vowel    | "\u{1161}"
  hangul_tail     | "\u{11a8}"
  hangul_syllable | "\u{ac00}"
  carriage_return | "\r"
  line_feed       | "\n"
}

// Tries all four keys with the caret at each place, against the edges of the whole text's
// characters.
fn expect_nearest_edges(pieces: [Piece]) {
  text = pieces.map(piece => piece.text).join("")
  var edges: List<Int> = [0]
  for character in unicode.graphemes(text) { edges.push(edges[edges.size - 1] + character.size) }
  for caret in 0..=text.size {
    if not text.is_boundary(caret) { continue }
    back = edges.filter(edge => edge < caret).max() else caret
    forward = edges.filter(edge => edge > caret).min() else caret
    expect after_edit(text, caret, :backspace) == "{text[..back]}|{text[caret..]}"
    expect after_edit(text, caret, :delete) == "{text[..caret]}|{text[forward..]}"
    expect after_key(text, caret, :left) == "{text[..back]}|{text[back..]}"
    expect after_key(text, caret, :right) == "{text[..forward]}|{text[forward..]}"
  }
}

test "the keys stop at the nearest edge of a character, in any text" (pieces: List<Piece>) {
  expect_nearest_edges(pieces)
}

// Generated lists seldom have the three or four pieces in a row that one of the longer rules needs.
test "the keys stop at the nearest edge of a character, in every text of four pieces" {
  first = each(Piece.all)
  for second in Piece.all {
    for third in Piece.all {
      for fourth in Piece.all { expect_nearest_edges([first, second, third, fourth]) }
    }
  }
}
