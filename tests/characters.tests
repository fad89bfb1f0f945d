// A widget or a pointer can put the caret inside a character, as a person sees one.
import ./driver { Driver }

fn with_caret(text: Str, caret: Int) -> Driver {
  var driver = Driver()
  driver.box.reset(text)
  expect driver.box.select(caret, caret)
  driver
}

table Inside | text: Str       | caret: Int | deleted: Str   | end: Int {
  flag       | "🇳🇴🇫🇷"          | 4          | "\u{1f1f3}|🇫🇷" | 8
  conjunct   | "क्षमा"          | 3          | "क|मा"         | 9
  emoji      | "👩\u{200d}🚀x" | 4          | "👩|x"         | 11
}

test "inside a character, Delete removes exactly the rest of it" {
  inside = each(Inside.all)
  var driver = with_caret(inside.text, inside.caret)
  driver.apply(:delete)
  expect driver.field() == inside.deleted
}

test "inside a character, Right goes to its end" {
  inside = each(Inside.all)
  var driver = with_caret(inside.text, inside.caret)
  driver.press(:right)
  expect driver.field() == "{inside.text[..inside.end]}|{inside.text[inside.end..]}"
}
