// Which answers are taken, and the options that a group then lists.
import ../combobox { Batch, ComboBox, Options, Suggestion }
import ./driver { Driver, batch, batch_with_ids }

test "results for an older query don't replace newer ones" {
  var driver = Driver()
  older = driver.ask("p")
  driver.answer(driver.ask("a"), ["Paris"])
  expect not driver.box.receive(older, batch(["Perth"]))
  expect driver.popup() == ">Paris"
}

test "a query is still older if it has the same text" {
  var driver = Driver()
  older = driver.ask("p")
  driver.insert("x")
  driver.apply(:backspace)
  driver.answer(driver.wait()[0], ["Paris"])
  driver.answer(older, ["Perth"])
  expect driver.popup() == "Paris"
}

test "outdated results are shown as stale until newer ones arrive" {
  var driver = Driver()
  older = driver.ask("p")
  newer = driver.ask("a")
  driver.answer(older, ["Perth"])
  expect driver.popup() == "Perth? (loading)"
  driver.answer(newer, [])
  expect driver.popup() == "" and driver.box.is_open
}

test "a request's second answer is ignored" {
  var driver = Driver()
  request = driver.ask("p")
  expect driver.box.receive(request, batch(["Paris"]))
  expect not driver.box.receive(request, batch(["Perth"]))
  driver.box.report_failure(request)
  expect driver.popup() == ">Paris"
}

test "results from before the field was emptied never come back" {
  var driver = Driver()
  driver.answer(driver.ask("p"), ["Perth"])
  late = driver.ask("a")
  driver.apply(:backspace)
  driver.apply(:backspace)
  driver.insert("r")
  driver.answer(late, ["Paris"])
  expect driver.popup() == "(loading)"
}

test "an id that's repeated is listed once" {
  var driver = Driver()
  driver.answer(driver.ask("p"), ["Paris", "Perth", "Paris"])
  expect driver.popup() == ">Paris Perth"
}

test "options are told apart by their ids, and not by how they read" {
  var driver = Driver()
  found = batch_with_ids([("1", "Main St"), ("2", "Main St"), ("1", "High St")])
  expect driver.box.receive(driver.ask("x"), found)
  driver.press(:up)
  expect driver.popup() == "Main St >Main St"
  driver.press(:enter)
  expect driver.accepted() == "<2>"
}

// Work that grew with the square of the list would run out of time here.
test "a list of 100,000 options is stored, completed and browsed" {
  var driver = Driver()
  streets: List<Text> = List.filled_by(100_000, number => "{number} Main St")
  driver.answer(driver.ask("99999"), streets.map(street => street[..]))
  expect driver.field() == "99999[ Main St]" and driver.box.rows().size == 100_000
  driver.press(:up)
  expect driver.field() == "99998 Main St|"
}

unique type Voucher { code: Int }

test "a value needn't be one that can be copied or compared" {
  var box = ComboBox<Voucher>.new(Options { delay: 0s })
  box.apply(:insert("s"), Clock.monotonic())
  request = box.poll(Clock.monotonic())[0]
  suggestion = Suggestion { id: "1", text: "Sale", value: Voucher { code: 7 } }
  expect box.receive(request, Batch { suggestions: [suggestion] })
  expect box.rows()[0] is :option(row) and row.value.code == 7
  expect box.press(:enter) == :accepted
  expect box.accepted is some(:option(sale)) and sale.value.code == 7
}
