// The focus leaves the field.
import ../combobox { Key, Options }
import ./driver { Driver, batch_with_ids }

// The field shows "par[is]".
fn completing(is_strict: Bool) -> Driver {
  var driver = Driver(Options { is_strict })
  driver.answer(driver.ask("par"), ["Paris"])
  expect driver.field() == "par[is]"
  driver
}

test "leaving accepts the option that an arrow previewed" {
  var driver = Driver(Options { is_strict: each(false, true) })
  driver.answer(driver.ask("p"), ["Paris", "Parma"])
  driver.press(:down)
  driver.box.leave()
  expect driver.accepted() == "<Parma>" and driver.field() == "Parma|" and not driver.box.is_open
}

test "leaving accepts a completion in which the caret has moved" {
  var driver = completing(is_strict: each(false, true))
  driver.press(:right)
  driver.box.leave()
  expect driver.accepted() == "<Paris>" and driver.field() == "Paris|" and not driver.box.is_open
}

test "leaving withdraws a completion that the user hasn't touched" {
  is_strict = each(false, true)
  var driver = completing(is_strict)
  driver.box.leave()
  expect driver.status() == if is_strict { "no_match" } else { "undecided" }
  expect driver.accepted() is none and driver.field() == "par|" and not driver.box.is_open
}

test "leaving doesn't accept an option that's highlighted but isn't previewed" {
  var driver = completing(is_strict: each(false, true))
  expect driver.box.receive(driver.ask("i"), batch_with_ids([("Paris", "Lutetia")]))
  expect driver.popup() == ">Lutetia" and driver.field() == "pari|"
  driver.box.leave()
  expect driver.accepted() is none and driver.field() == "pari|"
}

// The typed text is "pa", which the one option that's left would match.
fn with_parma_dropped(is_strict: Bool) -> Driver {
  var driver = Driver(Options { is_strict })
  driver.answer(driver.ask("p"), ["Paris", "Parma"])
  late = driver.ask("a")
  driver.press(:down)
  driver.answer(late, ["Pa"])
  expect driver.field() == "Parma|"
  driver
}

test "leaving a preview whose option was dropped only restores the typed text" {
  var driver = with_parma_dropped(is_strict: each(false, true))
  driver.box.leave()
  expect driver.status() == "undecided" and driver.field() == "pa|" and not driver.box.is_open
}

test "in a strict box, Enter and Tab do the same, and are handled as Escape is" {
  var driver = with_parma_dropped(is_strict: true)
  expect driver.box.press(each(Key.enter, Key.tab)) == :handled
  expect driver.status() == "undecided" and driver.field() == "pa|" and not driver.box.is_open
}

test "leaving keeps the value that was accepted" {
  var driver = completing(is_strict: each(false, true))
  driver.press(:tab)
  driver.box.leave()
  expect driver.accepted() == "<Paris>" and driver.wait().is_empty()
}
