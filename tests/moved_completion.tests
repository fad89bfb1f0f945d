// The caret moves in a completion, which makes it a preview, and a later move may undo that.
import ../combobox { Cause, Field, Key, Options }
import ../helpers { parse_field }
import ./driver { Driver, batch }

test "a completion that a widget echoes in two steps isn't accepted by leaving" {
  (first, anchor, caret) = each(("paris|", 2, 5), ("|paris", 5, 2))
  var driver = Driver()
  driver.answer(driver.ask("pa"), ["Paris"])
  driver.apply(:native(parse_field(first), :other))
  if each(true, false) {
    expect driver.box.select(anchor, caret)
  } else {
    driver.apply(:native(Field { text: "paris", anchor, caret }, each(Cause.all)))
  }

  expect driver.box.showing == :completion and driver.box.field == parse_field("pa[ris]")
  driver.box.leave()
  expect driver.field() == "pa|" and driver.accepted() is none
}

test "a completion whose text a widget echoes without its selection is accepted by leaving" {
  var driver = Driver()
  driver.answer(driver.ask("pa"), ["Paris"])
  driver.apply(:native(parse_field("paris|"), :other))
  driver.box.leave()
  expect driver.accepted() == "<Paris>"
}

test "results can replace a completion whose selection was put back" {
  var driver = Driver.completing()
  par = driver.ask("r")
  driver.press(:end)
  expect driver.box.select(3, 5)
  driver.answer(par, ["Parma"])
  expect driver.field() == "par[ma]"
}

test "putting back a completion's selection leaves it a preview, once an answer was taken" {
  var driver = Driver.completing()
  par = driver.ask("r")
  driver.press(:end)
  driver.answer(par, ["Paris"])
  expect driver.box.select(3, 5) and driver.box.showing == :preview
  driver.box.leave()
  expect driver.accepted() == "<Paris>"
}

test "a completion can still be restored after a request, a failure and a refused answer" {
  var driver = Driver()
  p = driver.ask("p")
  driver.answer(p, ["Paris"])
  driver.insert("a")
  driver.press(:end)
  driver.box.report_failure(driver.wait()[0])
  expect not driver.box.receive(p, batch(["Parma"]))
  expect driver.box.select(2, 5) and driver.box.showing == :completion
}

test "a match is a completion again once the caret is at the end, and has still won" {
  var driver = Driver()
  driver.answer(driver.ask("pe"), ["Pen"])
  pen = driver.ask("n")
  driver.press(:left)
  expect driver.box.showing == :preview
  driver.press(each(Key.right, Key.end))
  expect driver.box.showing == :completion
  driver.answer(pen, ["Pencil"])
  expect driver.field() == "pen|" and driver.box.showing == :typed and driver.popup() == "Pencil"
}

test "an arrow's preview never becomes a completion" {
  var driver = Driver()
  driver.apply(:paste("pa"))
  driver.answer(driver.wait()[0], ["Paris"])
  driver.press(:down)
  expect driver.box.select(2, 5)
  driver.box.leave()
  expect driver.accepted() == "<Paris>"
}

test "an arrow's preview doesn't become the earlier completion that it reads the same as" {
  var driver = Driver()
  driver.answer(driver.ask("Pa"), ["Paris", "Parma"])
  for key in [Key.end, :down, :up] { driver.press(key) }
  expect driver.box.select(2, 5) and driver.field() == "Pa[ris]"
  expect driver.box.showing == :preview
}

test "Left goes toward the start of the text, even if that's written from right to left" {
  var driver = Driver()
  driver.answer(driver.ask("חי"), ["חיפה"])
  expect driver.box.field.anchor == 4 and driver.box.field.caret == 8
  driver.press(:left)
  expect driver.box.field.anchor == 4 and driver.box.field.caret == 4
  expect driver.box.showing == :preview
}

test "a selection inside a code point is refused" {
  var driver = Driver()
  driver.insert("é")
  expect not driver.box.select(1, 1) and driver.field() == "é|"
}

test "the caret moves freely in a preview that reads the same as the typed text" {
  var driver = Driver(Options { completes_inline: false })
  driver.answer(driver.ask("one"), ["one"])
  for key in [Key.down, :home, :end] { driver.press(key) }
  expect driver.field() == "one|" and driver.box.showing == :preview
}

test "a widget's report that only moves the caret in a preview isn't typing" {
  var driver = Driver()
  driver.answer(driver.ask("pa"), ["Paris", "Parma"])
  driver.press(:down)

  // Many widgets move their caret to the start when they're given new text.
  driver.apply(:native(parse_field("|Parma"), each(Cause.all)))
  expect driver.field() == "|Parma" and driver.popup() == "Paris >Parma"
  expect driver.wait().is_empty()
  driver.press(:escape)
  expect driver.field() == "pa|"
}
