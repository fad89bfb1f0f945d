// What a strict box's check asks for, what cancels it, and how long its rejection lasts.
import ../combobox { Key, Options, Request }
import ../helpers { parse_field }
import ./driver { Driver, batch, page }

// Returns a box in which this key has started a check of "Paris", and its request.
fn checking(key: Key) -> (Driver, Request) {
  var driver = Driver.strict("Paris")
  driver.press(key)
  request = driver.wait(0s)[0]
  (driver, request)
}

type Canceling = escape | backspace | down | up | close | reset

test "Escape, an edit, an arrow, closing an open popup and a reset cancel a check, with no verdict" {
  (start, request) = checking(each(Key.enter, Key.tab))
  var driver = start
  match each(Canceling.all) {
    :escape => expect driver.box.press(:escape) == :handled
    :backspace => driver.apply(:backspace)
    :down => driver.press(:down)
    :up => driver.press(:up)
    :close => {
      driver.box.open()
      driver.box.close()
    }
    :reset => driver.box.reset("Paris")
  }

  driver.answer(request, ["Paris"])
  expect driver.status() == "undecided"
}

test "the program's value cancels a check" {
  (start, request) = checking(:enter)
  var driver = start
  driver.box.accept(:free_text("Paris"))
  driver.answer(request, ["Paris"])
  expect driver.status() == "accepted Paris"
}

type Harmless = left | enter | tab | leave | select | echo | report | idle_delete | open

test "a check outlasts caret moves, echoes and opening, and starting again sends nothing twice" {
  (start, request) = checking(each(Key.enter, Key.tab))
  var driver = start
  match each(Harmless.all) {
    :left => driver.press(:left)
    :enter => driver.press(:enter)
    :tab => driver.press(:tab)
    :leave => driver.box.leave()
    :select => expect driver.box.select(0, 5)
    :echo => driver.apply(:native(parse_field("Paris|"), :typing))
    :report => driver.apply(:native(parse_field("|Paris"), :deleting))
    :idle_delete => driver.apply(:delete)
    :open => driver.box.open()
  }

  expect driver.wait().is_empty()
  driver.answer(request, ["Paris"])
  expect driver.status() == "accepted <Paris>"
}

test "a closed popup stops asking when its check is cancelled" {
  var driver = Driver.strict("Paris")
  driver.press(:tab)
  expect driver.box.press(:escape) == :handled and driver.wait().is_empty()
  expect driver.box.press(:escape) == :ignored
}

test "an answer that comes after its timeout accepts nothing until the next check" {
  (start, request) = checking(each(Key.enter, Key.tab))
  var driver = start
  driver.box.report_failure(request)
  expect driver.box.receive(request, batch(["Paris"])) and driver.status() == "lookup_failed"
  expect driver.box.press(:enter) == :accepted
}

test "a first try's late failure doesn't reject the second check" {
  (start, request) = checking(:tab)
  var driver = start
  driver.box.report_failure(request)
  driver.box.leave()
  expect driver.wait(0s).size == 1
  driver.box.report_failure(request)
  expect driver.status() == "waiting"
}

test "a check waits for a later page that's loading, and asks again for one that failed" {
  var driver = Driver.strict("Paris")
  expect driver.box.receive(driver.wait()[0], page(["Paris"], "2"))
  driver.box.load_more(0)
  driver.press(:tab)
  driver.box.report_failure(driver.wait(0s)[0])
  expect driver.status() == "lookup_failed"
  driver.press(:tab)
  again = driver.wait(0s)[0]
  expect again.page == "2" and driver.status() == "waiting"
  driver.answer(again, ["PARIS"])
  expect driver.status() == "ambiguous"
}

test "a rejection outlasts all but new text, a value, another check or a reset" {
  (start, request) = checking(:enter)
  var driver = start
  driver.answer(request, ["Parish"])
  for key in [Key.left, :end, :down, :escape] { driver.press(key) }
  driver.box.open()
  driver.box.close()

  // Typing the same text again is an edit, so completion resumes.
  expect driver.box.select(4, 5)
  driver.insert("s")
  expect driver.field() == "Paris[h]" and driver.status() == "no_match"
  driver.box.reset("Paris")
  expect driver.status() == "undecided"
}

test "a box with no groups rejects at once" {
  var driver = Driver.strict("Paris", Options { groups: [] })
  expect driver.box.press(:enter) == :handled and driver.status() == "no_match"
}

test "a check waits for a lost request without limit, and nothing sends it again" {
  var driver = Driver.strict("pen")
  driver.press(:enter)
  expect driver.wait(0s).size == 1
  expect driver.wait(24h).is_empty() and driver.status() == "waiting"
  driver.press(:escape)
  expect driver.status() == "undecided"
  driver.press(:enter)
  driver.box.load_more(0)
  expect driver.status() == "waiting" and driver.wait().is_empty()
}
