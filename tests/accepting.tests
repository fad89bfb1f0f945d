// How a value is accepted in any box: by a key, a click, the program, or the focus leaving.
import ../combobox { Key, Options, Suggestion }
import ./driver { Driver, batch_with_ids, with_parma_dropped }

test "Enter and Tab accept the highlighted option, in its own spelling" {
  var driver = Driver.completing()
  expect driver.accepted() is none
  expect driver.box.press(each(Key.enter, Key.tab)) == :accepted
  expect driver.accepted() == "<Paris>" and driver.field() == "Paris|"
  expect not driver.box.is_open and driver.wait().is_empty()
}

test "with nothing highlighted, Enter accepts the text and Tab just closes the popup" {
  var driver = Driver.completing()
  driver.apply(:backspace)
  if each(true, false) {
    expect driver.box.press(:enter) == :accepted and driver.accepted() == "pa"
  } else {
    expect driver.box.press(:tab) == :ignored and driver.accepted() is none
  }

  expect not driver.box.is_open and driver.field() == "pa|"
}

test "a preview whose option was dropped is accepted as text" {
  var driver = Driver.completing()
  late = driver.ask("r")
  driver.press(:down)
  driver.answer(late, ["Paris"])
  expect driver.box.press(each(Key.enter, Key.tab)) == :accepted and driver.accepted() == "Parma"
}

test "a second Enter is left for the form, and keeps the option" {
  var driver = Driver.completing()
  driver.press(:enter)
  expect driver.box.press(:enter) == :ignored and driver.accepted() == "<Paris>"
}

test "a click accepts the row that was drawn, or nothing if it has gone" {
  var driver = Driver.completing()
  keys = driver.option_keys()
  driver.answer(driver.ask("r"), ["Parma", "Parnu"])
  expect not driver.box.choose(keys[1]) and driver.accepted() is none

  // A browser takes the focus from the field before it reports the click.
  driver.box.close()
  expect driver.box.choose(keys[2]) and driver.accepted() == "<Parma>"
}

test "what was accepted lasts until the text changes" {
  var driver = Driver.completing()
  late = driver.ask("r")
  driver.press(:enter)
  driver.answer(late, ["Parma"])
  driver.press(:down)
  expect driver.popup() == "(loading)"
  driver.answer(driver.wait(0s)[0], ["Paris, Texas"])
  driver.press(:down)
  driver.press(:escape)
  driver.press(:left)
  expect driver.accepted() == "<Paris>" and driver.field() == "Pari|s"
  driver.apply(:backspace)
  expect driver.accepted() is none
}

test "the caller can fill in a value, and clear it" {
  var driver = Driver.completing()
  driver.box.accept(:option(Suggestion { id: "7", text: "Oslo", value: "<saved>" }))
  expect driver.accepted() == "<saved>" and driver.field() == "Oslo|" and not driver.box.is_open
  driver.box.reset()
  expect driver.accepted() is none and driver.field() == "|"
}

test "leaving accepts the option that an arrow previewed" {
  var driver = Driver(Options { is_strict: each(false, true) })
  driver.answer(driver.ask("p"), ["Paris", "Parma"])
  driver.press(:down)
  driver.box.leave()
  expect driver.accepted() == "<Parma>" and driver.field() == "Parma|" and not driver.box.is_open
}

test "leaving accepts a completion in which the caret has moved" {
  var driver = Driver.completing(Options { is_strict: each(false, true) })
  driver.press(:right)
  driver.box.leave()
  expect driver.accepted() == "<Paris>" and driver.field() == "Paris|" and not driver.box.is_open
}

test "leaving withdraws a completion that the user hasn't touched" {
  is_strict = each(false, true)
  var driver = Driver.completing(Options { is_strict })
  driver.box.leave()
  expect driver.status() == if is_strict { "no_match" } else { "undecided" }
  expect driver.accepted() is none and driver.field() == "pa|" and not driver.box.is_open
}

test "leaving doesn't accept an option that's highlighted but isn't previewed" {
  var driver = Driver.completing(Options { is_strict: each(false, true) })
  expect driver.box.receive(driver.ask("r"), batch_with_ids([("Paris", "Lutetia")]))
  expect driver.popup() == ">Lutetia" and driver.field() == "par|"
  driver.box.leave()
  expect driver.accepted() is none and driver.field() == "par|"
}

test "leaving a preview whose option was dropped restores the typed text" {
  (start, par) = with_parma_dropped()
  var driver = start
  driver.answer(par, ["Par"])
  driver.box.leave()
  expect driver.status() == "undecided" and driver.field() == "par|" and not driver.box.is_open
}

test "leaving keeps the value that was accepted" {
  var driver = Driver.completing(Options { is_strict: each(false, true) })
  driver.press(:tab)
  driver.box.leave()
  expect driver.accepted() == "<Paris>" and driver.wait().is_empty()
}

test "a click that's reported after leaving has accepted a preview finds its row gone" {
  var driver = Driver()
  driver.apply(:paste("pa"))
  driver.answer(driver.wait()[0], ["Paris", "Parma"])
  keys = driver.option_keys()
  driver.press(:down)
  driver.box.leave()
  expect driver.accepted() == "<Paris>"
  expect not driver.box.choose(keys[1]) and driver.accepted() == "<Paris>"
}
