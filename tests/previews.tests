// The arrows preview options, and late results may move or drop the one that's previewed.
import ../combobox { Cause, Key, Options }
import ../helpers { parse_field }
import ./driver { Driver, batch, batch_with_ids, page, with_parma_dropped }

test "the arrows preview each option in turn, and then what was typed" {
  var driver = Driver(Options { groups: ["A", "B", "C", "D"] })
  driver.insert("x")
  requests = driver.wait()
  driver.answer(requests[0], ["one", "two"])
  driver.answer(requests[2], ["three"])
  for expected in ["one|", "two|", "three|", "x|"] {
    driver.press(:down)
    expect driver.field() == expected
  }

  for expected in ["three|", "two|", "one|", "x|"] {
    driver.press(:up)
    expect driver.field() == expected
  }

  expect driver.wait().is_empty()
}

test "a preview shows its option's text, and not its id" {
  var driver = Driver()
  expect driver.box.receive(driver.ask("x"), batch_with_ids([("fr-75", "Paris")]))
  driver.press(each(Key.down, Key.up))
  expect driver.field() == "Paris|" and driver.box.highlight?.id == "fr-75"
}

test "a preview lasts while a delayed query is sent, and when that fails" {
  var driver = Driver()
  driver.answer(driver.ask("x"), ["one"])
  driver.insert("y")
  driver.press(:down)
  request = driver.wait()[0]
  expect request.query == "xy"
  expect driver.field() == "one|" and driver.popup() == ">one? (loading)"
  driver.box.report_failure(request)
  expect driver.field() == "one|" and driver.popup() == ">one? (failed)"
}

test "the highlight follows its option when late results move it" {
  var driver = Driver(Options { groups: ["Recent", "Places"] })
  driver.insert("x")
  driver.answer(driver.wait()[1], ["one", "two"])
  driver.insert("y")
  requests = driver.wait()
  driver.press(:down)
  driver.answer(requests[0], ["one"])
  expect driver.popup() == "Recent: one Places: >one? two? (loading)"
  driver.answer(requests[1], ["three", "two", "one"])
  expect driver.popup() == "Recent: one Places: three two >one"
}

test "a preview stays in the field when its option is dropped" {
  var driver = Driver()
  driver.answer(driver.ask("x"), ["one"])
  late = driver.ask("y")
  driver.press(:down)
  driver.answer(late, ["two"])
  expect driver.popup() == "two" and driver.field() == "one|"
  driver.press(:escape)
  expect driver.field() == "xy|"
}

test "Escape restores the typed text and selection, even after the caret has moved" {
  var driver = Driver()
  driver.answer(driver.ask(" Zoë  "), ["one", "two"])
  expect driver.box.select(5, 1)
  driver.press(:down)
  driver.press(each(Key.down, Key.left, Key.home))
  expect driver.box.press(:escape) == :handled
  expect driver.field() == " [Zoë]  " and driver.box.field.caret == 1
  expect not driver.box.is_open and driver.box.press(:escape) == :ignored
}

test "editing a preview makes it the typed text" {
  var driver = Driver()
  driver.answer(driver.ask("x"), ["Main St"])
  driver.press(:down)
  driver.press(:home)
  expect driver.ask("12 ").query == "12 Main St" and driver.box.highlight is none
  driver.press(:escape)
  expect driver.field() == "12 |Main St"
}

// Results drop the previewed option, and later ones may list it again.

test "a previewed option that comes back is highlighted, and accepted as it's now listed" {
  (start, par) = with_parma_dropped()
  var driver = start, answer = batch(["Paris", "Parma"])
  answer.suggestions[1].value = "<new>"
  expect driver.box.receive(par, answer)
  expect driver.popup() == "Paris >Parma"
  expect driver.field() == "Parma|" and driver.box.typed.text == "par"

  key = each(Key.enter, Key.escape)
  driver.press(key)
  if key == :enter { expect driver.accepted() == "<new>" } else { expect driver.field() == "par|" }
}

test "a previewed option can come back renamed on a later page, after the caret has moved" {
  (start, par) = with_parma_dropped()
  var driver = start
  driver.press(:left)
  expect driver.box.receive(par, page(["Paris"], "2"))
  driver.box.load_more(0)
  expect driver.box.receive(driver.wait(0s)[0], batch_with_ids([("Parma", "Parma, Italy")]))
  expect driver.popup() == "Paris >Parma, Italy" and driver.field() == "Parm|a"
  driver.press(:tab)
  expect driver.accepted() == "<Parma>" and driver.field() == "Parma, Italy|"
}

test "a widget's reports and a failed request don't stop a previewed option from coming back" {
  (start, par) = with_parma_dropped()
  var driver = start
  reported = each("Parma|", "|Parma", "[Parma]")
  driver.apply(:native(parse_field(reported), each(Cause.all)))
  driver.box.report_failure(par)
  driver.box.load_more(0)
  driver.answer(driver.wait(0s)[0], ["Parma"])
  expect driver.popup() == ">Parma" and driver.field() == reported
}

test "a completion in which the caret has moved gets its option back each time, even if stale" {
  var driver = Driver()
  driver.answer(driver.ask("p"), ["Palermo"])
  requests = ["a", "l", "e", "r"].map(letter => driver.ask(letter))
  driver.press(:end)
  for at, expected in [
    "Paleru? (loading)",
    ">Palermo? (loading)",
    "Paleru? (loading)",
    ">Palermo",
  ] {
    driver.answer(requests[at], [if at % 2 == 0 { "Paleru" } else { "Palermo" }])
    expect driver.popup() == expected and driver.field() == "palermo|"
  }
}

test "an option that only reads the same isn't the one that was previewed" {
  (start, par) = with_parma_dropped()
  var driver = start
  expect driver.box.receive(par, batch_with_ids([("Paris", "Paris"), ("parma-ohio", "Parma")]))
  expect driver.popup() == "Paris Parma"
  driver.press(:enter)
  expect driver.accepted() == "Parma"
}

test "another group's option with the same id isn't the one that was previewed" {
  var driver = Driver(Options { groups: ["A", "B"] })
  driver.answer(driver.ask("x"), ["one"])
  driver.insert("y")
  requests = driver.wait()
  driver.press(:down)
  driver.answer(requests[0], [])
  driver.answer(requests[1], ["one"])
  expect driver.popup() == "B: one" and driver.field() == "one|"
}

test "an arrow forgets a preview's dropped option" {
  (start, par) = with_parma_dropped()
  var driver = start
  (key, expected) = each((Key.down, "Paris|"), (Key.up, "Palermo|"))
  driver.press(key)
  driver.answer(par, ["Parma"])
  expect driver.field() == expected and driver.box.highlight is none
}

test "an edit forgets a preview's dropped option" {
  (start, par) = with_parma_dropped()
  var driver = start
  driver.apply(:backspace)
  driver.answer(par, ["Parma"])
  expect driver.field() == "Parm|" and driver.popup() == "Parma? (loading)"
}

type Ending = escape | close | enter | reset

test "Escape, closing, accepting and a reset forget a preview's dropped option" {
  (start, par) = with_parma_dropped()
  var driver = start
  match each(Ending.all) {
    :escape => driver.press(:escape)
    :close => driver.box.close()
    :enter => driver.press(:enter)
    :reset => driver.box.reset("Parma")
  }

  // Accepting and a reset start a new query, and the others still wait for "par".
  driver.box.open()
  driver.answer(driver.wait(0s).first() else par, ["Parma"])
  expect driver.popup() == "Parma"
}
