// What Enter and Tab do in a strict box, and the verdicts of the check that they start.
import ../combobox { Batch, Key, Options, Outcome, Request }
import ./driver { Driver, batch, batch_with_ids, page }

test "Enter asks for pasted text at once, and the answer accepts the option that matches" {
  var driver = Driver.strict("paris")
  expect driver.box.press(:enter) == :handled and driver.status() == "waiting"
  requests = driver.wait(0s)
  expect requests.map(request => request.query) == ["paris"]
  expect driver.box.receive(requests[0], batch(["Paris Nord", "Paris"]))
  expect driver.status() == "accepted <Paris>"
  expect driver.field() == "Paris|" and not driver.box.is_open
}

test "Enter and Tab say so if their check accepts at once" {
  var driver = Driver.strict("paris")
  driver.answer(driver.wait()[0], ["Paris Nord", "Paris"])
  expect driver.status() == "undecided"
  expect driver.box.press(each(Key.enter, Key.tab)) == :accepted
  expect driver.status() == "accepted <Paris>"
}

test "a box isn't strict by default, and accepts free text even if it's listed" {
  var driver = Driver()
  driver.apply(:paste("paris"))
  if each(false, true) { driver.answer(driver.wait()[0], ["Paris Nord", "Paris"]) }
  expect driver.box.press(:enter) == :accepted and driver.status() == "accepted paris"
}

test "text goes from empty to too short to no match, until an option is chosen" {
  var driver = Driver(Options { is_strict: true, min_length: 2 })
  expect driver.box.press(:enter) == :ignored and driver.status() == "undecided"
  driver.insert("p")
  (key, outcome) = each((Key.enter, Outcome.handled), (Key.tab, Outcome.ignored))
  expect driver.box.press(key) == outcome and driver.status() == "too_short"
  expect driver.box.next_poll_in(driver.now) is none
  driver.insert("a")
  expect driver.status() == "undecided"

  driver.press(:enter)
  driver.answer(driver.wait(0s)[0], ["Paris", "Parma"])
  expect driver.status() == "no_match" and driver.field() == "pa|"
  expect driver.popup() == "Paris Parma"
  driver.press(:down)
  expect driver.status() == "no_match" and driver.field() == "Paris|"
  expect driver.box.press(:enter) == :accepted and driver.status() == "accepted <Paris>"
}

test "empty text isn't checked, even if it's long enough and an option matches it" {
  var driver = Driver(Options { is_strict: true, min_length: 0 })
  driver.box.open()
  driver.answer(driver.wait()[0], [""])
  expect driver.box.press(each(Key.enter, Key.tab)) == :ignored
  expect driver.status() == "undecided" and not driver.box.is_open
}

test "the program can set free text, and the keys leave it alone" {
  var driver = Driver.strict("Paris")
  driver.box.accept(:free_text("Atlantis"))
  driver.box.open()
  expect driver.box.press(each(Key.enter, Key.tab)) == :ignored
  expect driver.status() == "accepted Atlantis" and not driver.box.is_open
}

test "a stale option doesn't count, and the check fetches no further page" {
  var driver = Driver.strict("Paris")
  first = driver.wait()[0]
  driver.insert("x")
  driver.apply(:backspace)
  driver.press(:enter)
  second = driver.wait(0s)[0]
  driver.answer(first, ["Paris"])
  expect driver.popup() == "Paris? (loading)" and driver.status() == "waiting"
  expect driver.box.receive(second, page([], "2"))
  expect driver.status() == "no_match" and driver.box.next_poll_in(driver.now) is none
}

// Returns a box with two groups that's checking "Paris", and their requests.
fn checking_two_groups() -> (Driver, List<Request>) {
  var driver = Driver.strict("Paris", Options { groups: ["A", "B"] })
  driver.press(:enter)
  requests = driver.wait(0s)
  (driver, requests)
}

fn second_paris() -> Batch<Text> { batch_with_ids([("second", "Paris")]) }

test "a later group's match waits for the earlier group's answer" {
  (start, requests) = checking_two_groups()
  var driver = start
  expect driver.box.receive(requests[1], second_paris()) and driver.status() == "waiting"
  (listed, expected) = each(
    ("Paris", "accepted <Paris>"),
    ("Parma", "accepted <second>"),
    ("Paris PARIS", "ambiguous"),
  )

  driver.answer(requests[0], listed.words().list())
  expect driver.status() == expected
}

test "an earlier group's match doesn't wait for a later group" {
  (start, requests) = checking_two_groups()
  var driver = start
  driver.answer(requests[0], ["Paris"])
  expect driver.status() == "accepted <Paris>"
  expect not driver.box.receive(requests[1], second_paris())
}

test "a failure rejects the text, and Enter asks again for just what failed" {
  (start, requests) = checking_two_groups()
  var driver = start
  expect driver.box.receive(requests[1], second_paris())
  driver.box.report_failure(requests[0])
  expect driver.status() == "lookup_failed" and driver.popup() == "A: (failed) B: Paris"
  driver.press(:enter)
  again = driver.wait(0s)
  expect again.map(request => request.group) == [0] and driver.status() == "waiting"
  driver.answer(again[0], [])
  expect driver.status() == "accepted <second>"
}

test "Tab and leaving check the text with the popup closed" {
  var driver = Driver.strict("Paris")
  if each(true, false) { expect driver.box.press(:tab) == :ignored } else { driver.box.leave() }
  expect driver.status() == "waiting" and not driver.box.is_open
  requests = driver.wait(0s)
  expect requests.size == 1
  (listed, expected) = each(("Paris", "accepted <Paris>"), ("Parma", "no_match"))
  driver.answer(requests[0], [listed])
  expect driver.status() == expected and not driver.box.is_open
}

test "Tab accepts the first of two matches, where leaving rejects the text as ambiguous" {
  var driver = Driver(Options { is_strict: true })
  found = batch_with_ids([("illinois", "Springfield"), ("missouri", "Springfield")])
  expect driver.box.receive(driver.ask("springfield"), found)
  if each(true, false) {
    expect driver.box.press(:tab) == :accepted and driver.status() == "accepted <illinois>"
  } else {
    driver.box.leave()
    expect driver.status() == "ambiguous"
  }
}
