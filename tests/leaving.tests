// The focus leaves the field.
import ./driver { Driver, batch_with_ids }

// The field shows "par[is]".
fn completing() -> Driver {
  var driver = Driver()
  driver.answer(driver.ask("par"), ["Paris"])
  expect driver.field() == "par[is]"
  driver
}

test "leaving accepts the option that an arrow previewed" {
  var driver = Driver()
  driver.answer(driver.ask("p"), ["Paris", "Parma"])
  driver.press(:down)
  driver.box.leave()
  expect driver.accepted() == "<Parma>" and driver.field() == "Parma|" and not driver.box.is_open
}

test "leaving accepts a completion in which the caret has moved" {
  var driver = completing()
  driver.press(:right)
  driver.box.leave()
  expect driver.accepted() == "<Paris>" and driver.field() == "Paris|" and not driver.box.is_open
}

test "leaving withdraws a completion that the user hasn't touched" {
  var driver = completing()
  driver.box.leave()
  expect driver.accepted() is none and driver.field() == "par|" and not driver.box.is_open
}

test "leaving doesn't accept an option that's highlighted but isn't previewed" {
  var driver = completing()
  expect driver.box.receive(driver.ask("i"), batch_with_ids([("Paris", "Lutetia")]))
  expect driver.popup() == ">Lutetia" and driver.field() == "pari|"
  driver.box.leave()
  expect driver.accepted() is none and driver.field() == "pari|"
}

test "leaving a preview whose option was dropped restores the typed text" {
  var driver = Driver()
  driver.answer(driver.ask("p"), ["Paris", "Parma"])
  late = driver.ask("a")
  driver.press(:down)
  driver.answer(late, ["Pa"])
  expect driver.field() == "Parma|"
  driver.box.leave()
  expect driver.accepted() is none and driver.field() == "pa|" and not driver.box.is_open
}

test "leaving keeps the value that was accepted" {
  var driver = completing()
  driver.press(:tab)
  driver.box.leave()
  expect driver.accepted() == "<Paris>" and driver.wait().is_empty()
}
