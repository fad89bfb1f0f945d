// When requests are due, how long they're awaited, and what their failure does.
import ../combobox { Options }
import ./driver { Driver }

test "a query is sent once, when the user pauses" {
  var driver = Driver()
  expect driver.box.next_poll_in(driver.now) is none
  driver.insert("p")
  expect driver.wait(100ms).is_empty()
  driver.insert("a")
  expect driver.box.next_poll_in(driver.now) == 150ms
  expect driver.wait(149ms).is_empty()
  expect driver.wait(1ms).map(request => request.query) == ["pa"]
  expect driver.box.next_poll_in(driver.now) is none and driver.wait().is_empty()
}

test "someone who never pauses still gets suggestions" {
  var driver = Driver(), sizes = List<Int>()
  for _ in 0..13 {
    driver.insert("a")
    for request in driver.wait(100ms) { sizes.push(request.query.size) }
  }

  expect sizes == [6, 12]
}

test "typing that was broken off doesn't cut the next pause short" {
  var driver = Driver()
  driver.insert("p")
  driver.box.close()
  expect driver.wait(10s).is_empty()
  driver.insert("a")
  expect driver.box.next_poll_in(driver.now) == 150ms
}

test "either delay can be zero or endless" {
  var eager = Driver(Options { delay: 0s }), patient = Driver(Options { max_delay: forever })
  eager.insert("a")
  expect eager.wait(0s).size == 1
  for _ in 0..100 {
    patient.insert("a")
    expect patient.wait(100ms).is_empty()
  }

  expect patient.wait(50ms).size == 1
}

test "text that's too short isn't looked up" {
  var driver = Driver(Options { min_length: 2 })
  driver.insert("e\u{301}")
  expect not driver.box.is_open and driver.wait().is_empty()
  expect driver.ask("t").query == "e\u{301}t" and driver.box.is_open
}

test "each group is asked separately" {
  var driver = Driver(Options { groups: ["Recent", "Places"] })
  driver.insert("p")
  expect driver.wait().map(request => request.group) == [0, 1]
}

test "a request is awaited until it's answered or the text changes" {
  var driver = Driver()
  first = driver.ask("p")
  expect driver.box.is_awaited(first)
  second = driver.ask("a")
  expect not driver.box.is_awaited(first) and driver.box.is_awaited(second)
  driver.answer(second, [])
  expect not driver.box.is_awaited(second)
}

test "a request for a group or a query that a box doesn't have can't be its own" {
  var driver = Driver(), other = Driver(Options { groups: ["A", "B"] })
  own = driver.ask("p")
  other.insert("p")
  expect driver.box.could_have_sent(own) and not driver.box.could_have_sent(other.wait()[1])
  expect not driver.box.could_have_sent(other.ask("a"))
}

test "`max_delay` also caps `delay`" {
  var driver = Driver(Options { delay: 1s })
  driver.insert("p")
  expect driver.wait(599ms).is_empty()
  expect driver.wait(1ms).map(request => request.query) == ["p"]
}

test "only the current request's failure is shown, and it isn't sent again by itself" {
  var driver = Driver()
  driver.answer(driver.ask("p"), ["Perth"])
  older = driver.ask("a")
  newer = driver.ask("r")
  driver.box.report_failure(older)
  expect driver.popup() == "Perth? (loading)"
  driver.box.report_failure(newer)
  expect driver.popup() == "Perth? (failed)" and driver.wait().is_empty()

  // The answer may still turn up after its caller has given up on it.
  driver.answer(newer, ["Paris"])
  expect driver.popup() == ">Paris"
}

test "a request that timed out and then fails doesn't fail its second try" {
  var driver = Driver()
  first = driver.ask("p")
  driver.box.report_failure(first)
  driver.box.load_more(0)
  second = driver.wait(0s)[0]
  driver.box.report_failure(first)
  expect driver.popup() == "(loading)"
  expect driver.box.is_awaited(second) and not driver.box.is_awaited(first)

  // An answer is as good from either.
  driver.answer(each(first, second), ["Paris"])
  expect driver.popup() == ">Paris"
}
