// The focus leaves the field.
import ../combobox { Key, Options }
import ./driver { Driver, batch_with_ids, with_parma_dropped }

test "leaving accepts the option that an arrow previewed" {
  var driver = Driver(Options { is_strict: each(false, true) })
  driver.answer(driver.ask("p"), ["Paris", "Parma"])
  driver.press(:down)
  driver.box.leave()
  expect driver.accepted() == "<Parma>" and driver.field() == "Parma|" and not driver.box.is_open
}

test "leaving accepts a completion in which the caret has moved" {
  var driver = Driver.completing(Options { is_strict: each(false, true) })
  driver.press(:right)
  driver.box.leave()
  expect driver.accepted() == "<Paris>" and driver.field() == "Paris|" and not driver.box.is_open
}

test "leaving withdraws a completion that the user hasn't touched" {
  is_strict = each(false, true)
  var driver = Driver.completing(Options { is_strict })
  driver.box.leave()
  expect driver.status() == if is_strict { "no_match" } else { "undecided" }
  expect driver.accepted() is none and driver.field() == "pa|" and not driver.box.is_open
}

test "leaving doesn't accept an option that's highlighted but isn't previewed" {
  var driver = Driver.completing(Options { is_strict: each(false, true) })
  expect driver.box.receive(driver.ask("r"), batch_with_ids([("Paris", "Lutetia")]))
  expect driver.popup() == ">Lutetia" and driver.field() == "par|"
  driver.box.leave()
  expect driver.accepted() is none and driver.field() == "par|"
}

test "leaving a preview whose option was dropped restores the typed text" {
  (start, par) = with_parma_dropped()
  var driver = start
  driver.answer(par, ["Par"])
  driver.box.leave()
  expect driver.status() == "undecided" and driver.field() == "par|" and not driver.box.is_open
}

test "leaving a preview whose option was dropped checks the typed text" {
  (listed, status, field) = each(("Par", "accepted <Par>", "Par|"), ("Park", "no_match", "par|"))
  (start, par) = with_parma_dropped(Options { is_strict: true })
  var driver = start
  driver.answer(par, [listed])
  driver.box.leave()
  expect driver.status() == status and driver.field() == field and not driver.box.is_open
}

test "Enter and Tab act as Escape in a preview whose option was dropped" {
  (start, par) = with_parma_dropped(Options { is_strict: true })
  var driver = start
  driver.answer(par, ["Par"])
  expect driver.box.press(each(Key.enter, Key.tab)) == :handled
  expect driver.status() == "undecided" and driver.field() == "par|" and not driver.box.is_open
}

test "leaving keeps the value that was accepted" {
  var driver = Driver.completing(Options { is_strict: each(false, true) })
  driver.press(:tab)
  driver.box.leave()
  expect driver.accepted() == "<Paris>" and driver.wait().is_empty()
}

test "a check goes on if the toolkit closes the popup after the focus has left" {
  var driver = Driver(Options { is_strict: true })
  driver.insert("zz")
  driver.box.leave()
  driver.box.close()
  expect driver.status() == "waiting" and driver.box.next_poll_in(driver.now) == 0s
  driver.answer(driver.wait(0s)[0], [])
  expect driver.status() == "no_match"
}

test "closing the popup that Enter left open cancels its check" {
  var driver = Driver(Options { is_strict: true })
  driver.insert("zz")
  driver.press(:enter)
  expect driver.status() == "waiting" and driver.box.is_open
  driver.box.close()
  expect driver.status() == "undecided" and driver.wait().is_empty()
}

test "a click that's reported after leaving has accepted a preview finds its row gone" {
  var driver = Driver()
  driver.apply(:paste("pa"))
  driver.answer(driver.wait()[0], ["Paris", "Parma"])
  keys = driver.option_keys()
  driver.press(:down)
  driver.box.leave()
  expect driver.accepted() == "<Paris>"
  expect not driver.box.choose(keys[1]) and driver.accepted() == "<Paris>"
}
