// Asking for a group's further pages, by the arrows or by `load_more`.
import ../combobox { Key, Options, Request }
import ./driver { Driver, page }

// Returns a box that lists one page, and the request that it answered.
fn with_first_page() -> (Driver, Request) {
  var driver = Driver()
  request = driver.ask("x")
  expect driver.box.receive(request, page(["one", "two"], "after two"))
  (driver, request)
}

test "the next page is asked for when the highlight reaches the last option" {
  var driver = with_first_page().0
  driver.press(:down)
  expect driver.popup() == ">one two (more)" and driver.wait().is_empty()
  driver.press(:down)
  request = driver.wait(0s)[0]
  expect request.query == "x" and request.page == "after two"

  driver.press(:down)
  expect driver.popup() == "one >two (loading)" and driver.wait().is_empty()
  driver.answer(request, ["two", "three"])
  expect driver.popup() == "one >two three"
  driver.press(:down)
  driver.press(:down)
  expect driver.field() == "x|" and driver.wait().is_empty()
}

test "a page that fails can be tried again, and doesn't hold up the highlight" {
  var driver = with_first_page().0
  driver.press(:up)
  driver.box.report_failure(driver.wait(0s)[0])
  driver.press(:down)
  expect driver.popup() == "one two (failed)"
  driver.box.load_more(0)
  again = driver.wait(0s)[0]
  expect again.page == "after two"
  driver.answer(again, ["three"])
  expect driver.popup() == "one two three"
}

test "an earlier page's second answer or failure isn't taken for the next page's" {
  (start, first) = with_first_page()
  var driver = start
  driver.box.load_more(0)
  second = driver.wait(0s)[0]
  driver.answer(first, ["other"])
  driver.box.report_failure(first)
  expect driver.popup() == "one two (loading)" and driver.box.is_awaited(second)
}

test "a new query starts from its first page, and an old query's page isn't added to it" {
  var driver = with_first_page().0
  driver.box.load_more(0)
  late = driver.wait(0s)[0]
  request = driver.ask("y")
  expect request.page is none
  driver.answer(request, ["new"])
  driver.answer(late, ["three"])
  expect driver.popup() == "new"
}

test "scrolling to the next page leaves a preview alone" {
  var driver = with_first_page().0
  driver.press(:down)
  driver.box.load_more(0)
  expect driver.field() == "one|" and driver.popup() == ">one two (loading)"
}

test "a row at the end of a group names that group, so a click on it asks the right source" {
  var driver = Driver(Options { groups: ["", "", "", ""] })
  driver.insert("x")
  requests = driver.wait()
  driver.answer(requests[0], [])
  driver.box.report_failure(requests[1])
  expect driver.box.receive(requests[2], page([], "2"))
  expect driver.box.rows() is [:failed(1), :more(2), :loading(3)]

  clicked = each(1, 2)
  driver.box.load_more(clicked)
  expect driver.wait(0s).map(request => request.group) == [clicked]
}

// Returns a box whose only row is `more`.
fn with_empty_first_page() -> Driver {
  var driver = Driver()
  expect driver.box.receive(driver.ask("p"), page([], "2"))
  expect driver.popup() == "(more)" and driver.box.next_poll_in(driver.now) is none
  driver
}

test "each arrow asks for one more page, until a group has options" {
  var driver = with_empty_first_page()
  driver.press(:down)
  second = driver.wait(0s)
  expect second.size == 1 and second[0].query == "p" and second[0].page == "2"
  driver.press(:down)
  expect driver.wait(0s).is_empty()
  expect driver.box.receive(second[0], page([], "3"))
  expect driver.box.next_poll_in(driver.now) is none

  driver.press(:up)
  third = driver.wait(0s)
  expect third.size == 1 and third[0].page == "3"
  driver.answer(third[0], ["Paris"])
  expect driver.field() == "p|" and driver.popup() == "Paris"
  driver.press(:down)
  driver.press(:enter)
  expect driver.accepted() == "<Paris>"
}

test "the highlight doesn't wait for an empty group's page, and an arrow doesn't retry it" {
  var driver = Driver(Options { groups: ["", ""] })
  driver.insert("p")
  firsts = driver.wait()
  driver.answer(firsts[0], ["Paris", "Parma"])
  expect driver.box.receive(firsts[1], page([], "2")) and driver.field() == "p[aris]"
  driver.press(:down)
  expect driver.field() == "Parma|"
  seconds = driver.wait(0s)
  expect seconds.size == 1 and seconds[0].group == 1 and seconds[0].page == "2"

  driver.box.report_failure(seconds[0])
  driver.press(:up)
  expect driver.field() == "Paris|" and driver.wait().is_empty()
}

test "an arrow that opens the popup asks for an empty group's next page, and `open` doesn't" {
  var driver = with_empty_first_page()
  driver.press(:escape)
  driver.box.open()
  expect driver.box.next_poll_in(driver.now) is none
  driver.press(:escape)
  driver.press(each(Key.down, Key.up))
  expect driver.box.is_open and driver.wait(0s).map(request => request.page) == ["2"]
}

test "an empty `next_page` counts as another page" {
  var driver = Driver()
  driver.apply(:paste("p"))
  expect driver.box.receive(driver.wait()[0], page(["Pan"], ""))
  expect driver.popup() == "Pan (more)"
  driver.press(:down)
  expect driver.field() == "Pan|" and driver.box.showing == :preview
  expect driver.box.next_poll_in(driver.now) == 0s
  expect driver.wait(0s).map(request => request.page) == [""]
}
