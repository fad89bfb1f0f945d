import ../combobox { Cause, Key, Options }
import ../helpers { parse_field }
import ./driver { Driver, batch_with_ids }

test "the arrows preview each option in turn, and then what was typed" {
  var driver = Driver(Options { groups: ["A", "B", "C", "D"] })
  driver.insert("x")
  requests = driver.wait()
  driver.answer(requests[0], ["one", "two"])
  driver.answer(requests[2], ["three"])
  for expected in ["one|", "two|", "three|", "x|"] {
    driver.press(:down)
    expect driver.field() == expected
  }

  for expected in ["three|", "two|", "one|", "x|"] {
    driver.press(:up)
    expect driver.field() == expected
  }

  expect driver.wait().is_empty()
}

test "a preview shows its option's text, and not its id" {
  var driver = Driver()
  expect driver.box.receive(driver.ask("x"), batch_with_ids([("fr-75", "Paris")]))
  driver.press(each(Key.down, Key.up))
  expect driver.field() == "Paris|" and driver.box.highlight?.id == "fr-75"
}

test "a preview lasts while a delayed query is sent, and when that fails" {
  var driver = Driver()
  driver.answer(driver.ask("x"), ["one"])
  driver.insert("y")
  driver.press(:down)
  request = driver.wait()[0]
  expect request.query == "xy"
  expect driver.field() == "one|" and driver.popup() == ">one? (loading)"
  driver.box.report_failure(request)
  expect driver.field() == "one|" and driver.popup() == ">one? (failed)"
}

test "the highlight follows its option when late results move it" {
  var driver = Driver(Options { groups: ["Recent", "Places"] })
  driver.insert("x")
  driver.answer(driver.wait()[1], ["one", "two"])
  driver.insert("y")
  requests = driver.wait()
  driver.press(:down)
  driver.answer(requests[0], ["one"])
  expect driver.popup() == "Recent: one Places: >one? two? (loading)"
  driver.answer(requests[1], ["three", "two", "one"])
  expect driver.popup() == "Recent: one Places: three two >one"
}

test "a preview stays in the field when its option is dropped" {
  var driver = Driver()
  driver.answer(driver.ask("x"), ["one"])
  late = driver.ask("y")
  driver.press(:down)
  driver.answer(late, ["two"])
  expect driver.popup() == "two" and driver.field() == "one|"
  driver.press(:escape)
  expect driver.field() == "xy|"
}

test "Escape restores the typed text and selection, even after the caret has moved" {
  var driver = Driver()
  driver.answer(driver.ask(" Zoë  "), ["one", "two"])
  expect driver.box.select(5, 1)
  driver.press(:down)
  driver.press(each(Key.down, Key.left, Key.home))
  expect driver.box.press(:escape) == :handled
  expect driver.field() == " [Zoë]  " and driver.box.field.caret == 1
  expect not driver.box.is_open and driver.box.press(:escape) == :ignored
}

test "the caret moves freely in a preview that reads the same as the typed text" {
  var driver = Driver(Options { completes_inline: false })
  driver.answer(driver.ask("one"), ["one"])
  for key in [Key.down, :home, :end] { driver.press(key) }
  expect driver.field() == "one|" and driver.box.showing == :preview
}

test "editing a preview makes it the typed text" {
  var driver = Driver()
  driver.answer(driver.ask("x"), ["Main St"])
  driver.press(:down)
  driver.press(:home)
  expect driver.ask("12 ").query == "12 Main St" and driver.box.highlight is none
  driver.press(:escape)
  expect driver.field() == "12 |Main St"
}

test "a selection inside a code point is refused" {
  var driver = Driver()
  driver.insert("é")
  expect not driver.box.select(1, 1) and driver.field() == "é|"
}

test "late results don't reopen the popup, but are there when the user does" {
  var driver = Driver()
  late = driver.ask("x")
  driver.press(:escape)
  driver.answer(late, ["one"])
  expect not driver.box.is_open and driver.popup() == ""
  driver.press(:down)
  expect driver.popup() == ">one" and driver.wait().is_empty()
}

test "a closed popup asks for nothing until it's opened" {
  var driver = Driver()
  driver.insert("x")
  driver.press(:escape)
  expect driver.wait(10ms).is_empty() and driver.box.next_poll_in(driver.now) is none
  driver.box.open()
  expect driver.wait(0s).size == 1
}

test "opening the popup again retries what failed" {
  var driver = Driver()
  driver.box.report_failure(driver.ask("x"))
  driver.press(:escape)
  driver.press(:down)
  driver.answer(driver.wait(0s)[0], ["one"])
  expect driver.popup() == "one"
}

test "pasting the same text again retries what failed, if that opens the popup" {
  var driver = Driver()
  driver.box.report_failure(driver.ask("12 Main St"))
  driver.box.close()
  expect driver.box.select(0, 10)
  driver.apply(:paste("12 Main St"))
  expect driver.popup() == "(loading)"
  expect driver.wait().map(request => request.query) == ["12 Main St"]
}

test "an empty field can be opened only if it's long enough to look up" {
  var needs_text = Driver(), needs_none = Driver(Options { min_length: 0 })
  expect needs_text.box.press(:down) == :ignored and not needs_text.box.is_open
  needs_none.box.open()
  needs_none.answer(needs_none.wait(0s)[0], ["one"])
  expect needs_none.popup() == "one"
}

test "a widget's report that only moves the caret in a preview isn't typing" {
  var driver = Driver()
  driver.answer(driver.ask("pa"), ["Paris", "Parma"])
  driver.press(:down)

  // Many widgets move their caret to the start when they're given new text.
  driver.apply(:native(parse_field("|Parma"), each(Cause.all)))
  expect driver.field() == "|Parma" and driver.popup() == "Paris >Parma"
  expect driver.wait().is_empty()
  driver.press(:escape)
  expect driver.field() == "pa|"
}
