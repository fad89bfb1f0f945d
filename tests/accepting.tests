import ../combobox { Cause, Key, Suggestion }
import ../helpers { parse_field }
import ./driver { Driver }

test "Enter and Tab accept the highlighted option, in its own spelling" {
  var driver = Driver.completing()
  expect driver.accepted() is none
  expect driver.box.press(each(Key.enter, Key.tab)) == :accepted
  expect driver.accepted() == "<Paris>" and driver.field() == "Paris|"
  expect not driver.box.is_open and driver.wait().is_empty()
}

test "with nothing highlighted, Enter accepts the text and Tab just closes the popup" {
  var driver = Driver.completing()
  driver.apply(:backspace)
  if each(true, false) {
    expect driver.box.press(:enter) == :accepted and driver.accepted() == "pa"
  } else {
    expect driver.box.press(:tab) == :ignored and driver.accepted() is none
  }

  expect not driver.box.is_open and driver.field() == "pa|"
}

test "a preview whose option was dropped is accepted as text" {
  var driver = Driver.completing()
  late = driver.ask("r")
  driver.press(:down)
  driver.answer(late, ["Paris"])
  expect driver.box.press(each(Key.enter, Key.tab)) == :accepted and driver.accepted() == "Parma"
}

test "a second Enter is left for the form, and keeps the option" {
  var driver = Driver.completing()
  driver.press(:enter)
  expect driver.box.press(:enter) == :ignored and driver.accepted() == "<Paris>"
}

test "a click accepts the row that was drawn, or nothing if it has gone" {
  var driver = Driver.completing()
  keys = driver.option_keys()
  driver.answer(driver.ask("r"), ["Parma", "Parnu"])
  expect not driver.box.choose(keys[1]) and driver.accepted() is none

  // A browser takes the focus from the field before it reports the click.
  driver.box.close()
  expect driver.box.choose(keys[2]) and driver.accepted() == "<Parma>"
}

test "what was accepted lasts until the text changes" {
  var driver = Driver.completing()
  late = driver.ask("r")
  driver.press(:enter)
  driver.answer(late, ["Parma"])
  driver.press(:down)
  expect driver.popup() == "(loading)"
  driver.answer(driver.wait(0s)[0], ["Paris, Texas"])
  driver.press(:down)
  driver.press(:escape)
  driver.press(:left)
  expect driver.accepted() == "<Paris>" and driver.field() == "Pari|s"
  driver.apply(:backspace)
  expect driver.accepted() is none
}

test "the caller can fill in a value, and clear it" {
  var driver = Driver.completing()
  driver.box.accept(:option(Suggestion { id: "7", text: "Oslo", value: "<saved>" }))
  expect driver.accepted() == "<saved>" and driver.field() == "Oslo|" and not driver.box.is_open
  driver.box.reset()
  expect driver.accepted() is none and driver.field() == "|"
}

test "a widget's report of the accepted text doesn't reopen the popup, wherever its caret is" {
  var driver = Driver.completing()
  driver.press(:enter)
  driver.apply(:native(parse_field("|Paris"), each(Cause.all)))
  expect not driver.box.is_open and driver.field() == "|Paris" and driver.accepted() == "<Paris>"
}
