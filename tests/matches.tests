// A match is an option whose whole text has been typed. It wins the completion over longer options.
import ../combobox { Edit, Key, Options, Request }
import ../helpers { parse_field }
import ./driver { Driver, batch_with_ids, page }

fn with_pencil_and_pen(typed: Str, options: Options = Options {}) -> Driver {
  var driver = Driver(options)
  driver.answer(driver.ask(typed), ["Pencil", "Pen"])
  driver
}

test "a match wins over a longer option before it, and is only accepted by a key" {
  var driver = with_pencil_and_pen("pen", Options { is_strict: each(false, true) })
  expect driver.field() == "pen|" and driver.box.typed.text == "pen"
  expect driver.popup() == "Pencil >Pen" and driver.status() == "undecided"
  expect driver.box.press(each(Key.enter, Key.tab)) == :accepted
  expect driver.accepted() == "<Pen>" and driver.field() == "Pen|"
}

test "typing a name's last letter switches to it, even if it's stale, and typing on leaves it" {
  var driver = with_pencil_and_pen("pe")
  expect driver.field() == "pe[ncil]"
  driver.apply(each(Edit.insert("n"), Edit.native(parse_field("pen|"), :typing)))
  expect driver.field() == "pen|" and driver.popup() == "Pencil? >Pen? (loading)"
  expect driver.wait().map(request => request.query) == ["pen"]
  driver.insert("c")
  expect driver.field() == "penc[il]" and driver.popup() == ">Pencil? Pen? (loading)"
}

test "the first match wins, in whichever group it is" {
  var driver = Driver(Options { groups: ["A", "B"], is_strict: each(false, true) })
  driver.insert("pe")
  requests = driver.wait()
  driver.answer(requests[0], ["Pencil"])
  driver.answer(requests[1], ["Pen", "PEN"])
  driver.insert("n")
  expect driver.popup() == "A: Pencil? (loading) B: >Pen? PEN? (loading)"
  driver.press(:tab)
  expect driver.accepted() == "<Pen>"
}

test "a match on a later page wins too" {
  var driver = Driver()
  expect driver.box.receive(driver.ask("pe"), page(["Pencil"], "2"))
  driver.box.load_more(0)
  driver.answer(driver.wait(0s)[0], ["Pen"])
  driver.insert("n")
  expect driver.field() == "pen|" and driver.popup() == "Pencil? >Pen? (loading)"
}

test "of several matches, the one that was highlighted stays" {
  var driver = Driver()
  driver.answer(driver.ask("p"), ["Pen"])
  driver.answer(driver.ask("e"), ["Pencil", "PEN", "Pen"])
  expect driver.field() == "pe[n]"
  driver.insert("n")
  expect driver.field() == "pen|" and driver.popup() == "Pencil? PEN? >Pen? (loading)"
}

test "a match isn't highlighted where nothing would complete the text" {
  is_pasted = each(true, false)
  var driver = Driver(Options { completes_inline: is_pasted })
  driver.apply(if is_pasted { :paste("pen") } else { :insert("pen") })
  driver.answer(driver.wait()[0], ["Pencil", "Pen"])
  expect driver.field() == "pen|" and driver.box.highlight is none
}

test "a match isn't highlighted after deleting back to its name" {
  var driver = with_pencil_and_pen("pens")
  driver.apply(:backspace)
  expect driver.field() == "pen|" and driver.box.highlight is none
  driver.answer(driver.wait()[0], ["Pencil", "Pen"])
  expect driver.field() == "pen|" and driver.box.highlight is none
}

test "a match ignores case, but not accents" {
  var without = Driver(), with_match = Driver()
  without.answer(without.ask("pate"), ["Pate knife", "Pâte"])
  expect without.field() == "pate[ knife]"
  with_match.answer(with_match.ask("pate"), ["Pate knife", "Pâte", "PATE"])
  expect with_match.field() == "pate|" and with_match.popup() == "Pate knife Pâte >PATE"
}

test "the arrows go on from a match, and Escape restores what was typed" {
  var driver = with_pencil_and_pen("pen")
  driver.press(:up)
  expect driver.field() == "Pencil|" and driver.popup() == ">Pencil Pen"
  driver.press(:escape)
  expect driver.field() == "pen|" and not driver.box.is_open and driver.status() == "undecided"
}

test "a match that arrives late wins if the completion's option is dropped" {
  var driver = Driver()
  driver.answer(driver.ask("pe"), ["Pencil"])
  driver.answer(driver.ask("n"), ["Penknife", "Pen"])
  expect driver.field() == "pen|" and driver.popup() == "Penknife >Pen"
}

test "if results drop the highlighted match, another match takes its place" {
  var driver = with_pencil_and_pen("pe")
  expect driver.box.receive(driver.ask("n"), batch_with_ids([("Pencil", "Pencil"), ("2", "Pen")]))
  expect driver.field() == "pen|" and driver.box.highlight?.id == "2"
}

// Returns a box in which Pen has completed "pen", and the requests for "pe" and "pen".
fn with_pen_ahead_of_its_answers() -> (Driver, Request, Request) {
  var driver = with_pencil_and_pen("p")
  pe = driver.ask("e")
  pen = driver.ask("n")
  expect driver.field() == "pen|" and driver.box.highlight?.id == "Pen"
  (driver, pe, pen)
}

test "a match that's dropped leaves the typed text, and completes it again when it comes back" {
  (start, pe, pen) = with_pen_ahead_of_its_answers()
  var driver = start
  driver.answer(pe, ["Pencil", "Peg"])
  expect driver.field() == "pen|" and driver.box.highlight is none
  driver.answer(pen, ["Pencil", "Pen"])
  expect driver.field() == "pen|" and driver.popup() == "Pencil >Pen"
  driver.press(:enter)
  expect driver.accepted() == "<Pen>"
}

test "after a match is dropped, a longer option has to wait for the next edit" {
  (start, pe, pen) = with_pen_ahead_of_its_answers()
  var driver = start
  driver.answer(pe, ["Pencil", "Peg"])
  driver.answer(pen, ["Pencil"])
  expect driver.field() == "pen|" and driver.box.highlight is none
  driver.insert("c")
  expect driver.field() == "penc[il]"
}

test "a longer option that the user previews after a match still gets its highlight back" {
  (start, pe, pen) = with_pen_ahead_of_its_answers()
  var driver = start
  driver.press(:up)
  driver.answer(pe, ["Peg"])
  driver.answer(pen, ["Pencil", "Pen"])
  expect driver.field() == "Pencil|" and driver.popup() == ">Pencil Pen"
}

// A highlighted option that stays listed outranks all of that (rule 2 of NOTES.md).

test "a late match doesn't take the highlight from an option that's still listed" {
  var driver = Driver()
  driver.answer(driver.ask("pe"), ["Pencil"])
  driver.answer(driver.ask("n"), ["Pencil", "Pen"])
  expect driver.field() == "pen[cil]" and driver.popup() == ">Pencil Pen"
}

test "a match from a slower group doesn't take the highlight from a listed option" {
  var driver = Driver(Options { groups: ["A", "B"] })
  driver.insert("pen")
  requests = driver.wait()
  driver.answer(requests[0], ["Pencil"])
  driver.answer(requests[1], ["Pen"])
  expect driver.field() == "pen[cil]" and driver.popup() == "A: >Pencil B: Pen"
}

test "a match that's renamed keeps the highlight, but no longer option inherits it" {
  (start, pe, pen) = with_pen_ahead_of_its_answers()
  var driver = start
  expect driver.box.receive(pe, batch_with_ids([("Pen", "Pen, blue")]))
  expect driver.field() == "pen[, blue]" and driver.box.highlight?.id == "Pen"
  driver.answer(pen, ["Pencil"])
  expect driver.field() == "pen|" and driver.box.highlight is none
}
