// When the popup opens and closes, and how its rows are laid out.
import ../combobox { Options }
import ./driver { Driver }

test "an empty field can be opened only if it's long enough to look up" {
  var needs_text = Driver(), needs_none = Driver(Options { min_length: 0 })
  expect needs_text.box.press(:down) == :ignored and not needs_text.box.is_open
  needs_none.box.open()
  needs_none.answer(needs_none.wait(0s)[0], ["one"])
  expect needs_none.popup() == "one"
}

test "late results don't reopen the popup, but are there when the user does" {
  var driver = Driver()
  late = driver.ask("x")
  driver.press(:escape)
  driver.answer(late, ["one"])
  expect not driver.box.is_open and driver.popup() == ""
  driver.press(:down)
  expect driver.popup() == ">one" and driver.wait().is_empty()
}

test "a closed popup asks for nothing until it's opened" {
  var driver = Driver()
  driver.insert("x")
  driver.press(:escape)
  expect driver.wait(10ms).is_empty() and driver.box.next_poll_in(driver.now) is none
  driver.box.open()
  expect driver.wait(0s).size == 1
}

test "opening the popup again retries what failed" {
  var driver = Driver()
  driver.box.report_failure(driver.ask("x"))
  driver.press(:escape)
  driver.press(:down)
  driver.answer(driver.wait(0s)[0], ["one"])
  expect driver.popup() == "one"
}

test "pasting the same text again retries what failed, if that opens the popup" {
  var driver = Driver()
  driver.box.report_failure(driver.ask("12 Main St"))
  driver.box.close()
  expect driver.box.select(0, 10)
  driver.apply(:paste("12 Main St"))
  expect driver.popup() == "(loading)"
  expect driver.wait().map(request => request.query) == ["12 Main St"]
}

test "groups keep their order, whichever answers first, and an empty one has no heading" {
  var driver = Driver(Options { groups: ["Recent", "Shops", "Places"] })
  driver.insert("p")
  requests = driver.wait()
  driver.answer(requests[2], ["Paris"])
  expect driver.popup() == "Recent: (loading) Shops: (loading) Places: >Paris"
  driver.answer(requests[1], [])
  driver.answer(requests[0], ["Perth"])
  expect driver.popup() == "Recent: Perth Places: >Paris"
}
