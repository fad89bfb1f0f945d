// All that only a strict box does: starting a check, its verdict, and what ends it.
import ../combobox { Batch, Key, Options, Outcome, Request, Suggestion }
import ../helpers { parse_field }
import ./driver { Driver, batch, batch_with_ids, page, with_parma_dropped }

// What Enter, Tab and leaving do.

test "a box isn't strict by default, and accepts free text even if it's listed" {
  var driver = Driver()
  driver.apply(:paste("paris"))
  if each(false, true) { driver.answer(driver.wait()[0], ["Paris Nord", "Paris"]) }
  expect driver.box.press(:enter) == :accepted and driver.status() == "accepted paris"
}

test "Enter asks for pasted text at once, and the answer accepts the option that matches" {
  var driver = Driver.strict("paris")
  expect driver.box.press(:enter) == :handled and driver.status() == "waiting"
  requests = driver.wait(0s)
  expect requests.map(request => request.query) == ["paris"]
  expect driver.box.receive(requests[0], batch(["Paris Nord", "Paris"]))
  expect driver.status() == "accepted <Paris>"
  expect driver.field() == "Paris|" and not driver.box.is_open
}

test "Enter and Tab say so if their check accepts at once" {
  var driver = Driver.strict("paris")
  driver.answer(driver.wait()[0], ["Paris Nord", "Paris"])
  expect driver.status() == "undecided"
  expect driver.box.press(each(Key.enter, Key.tab)) == :accepted
  expect driver.status() == "accepted <Paris>"
}

test "Tab and leaving check the text with the popup closed" {
  var driver = Driver.strict("Paris")
  if each(true, false) { expect driver.box.press(:tab) == :ignored } else { driver.box.leave() }
  expect driver.status() == "waiting" and not driver.box.is_open
  requests = driver.wait(0s)
  expect requests.size == 1
  (listed, expected) = each(("Paris", "accepted <Paris>"), ("Parma", "no_match"))
  driver.answer(requests[0], [listed])
  expect driver.status() == expected and not driver.box.is_open
}

test "Tab accepts the first of two matches, where leaving rejects the text as ambiguous" {
  var driver = Driver(Options { is_strict: true })
  found = batch_with_ids([("illinois", "Springfield"), ("missouri", "Springfield")])
  expect driver.box.receive(driver.ask("springfield"), found)
  if each(true, false) {
    expect driver.box.press(:tab) == :accepted and driver.status() == "accepted <illinois>"
  } else {
    driver.box.leave()
    expect driver.status() == "ambiguous"
  }
}

test "text goes from empty to too short to no match, until an option is chosen" {
  var driver = Driver(Options { is_strict: true, min_length: 2 })
  expect driver.box.press(:enter) == :ignored and driver.status() == "undecided"
  driver.insert("p")
  (key, outcome) = each((Key.enter, Outcome.handled), (Key.tab, Outcome.ignored))
  expect driver.box.press(key) == outcome and driver.status() == "too_short"
  expect driver.box.next_poll_in(driver.now) is none
  driver.insert("a")
  expect driver.status() == "undecided"

  driver.press(:enter)
  driver.answer(driver.wait(0s)[0], ["Paris", "Parma"])
  expect driver.status() == "no_match" and driver.field() == "pa|"
  expect driver.popup() == "Paris Parma"
  driver.press(:down)
  expect driver.status() == "no_match" and driver.field() == "Paris|"
  expect driver.box.press(:enter) == :accepted and driver.status() == "accepted <Paris>"
}

test "empty text isn't checked, even if it's long enough and an option matches it" {
  var driver = Driver(Options { is_strict: true, min_length: 0 })
  driver.box.open()
  driver.answer(driver.wait()[0], [""])
  expect driver.box.press(each(Key.enter, Key.tab)) == :ignored
  expect driver.status() == "undecided" and not driver.box.is_open
}

test "the program can set free text, and the keys leave it alone" {
  var driver = Driver.strict("Paris")
  driver.box.accept(:free_text("Atlantis"))
  driver.box.open()
  expect driver.box.press(each(Key.enter, Key.tab)) == :ignored
  expect driver.status() == "accepted Atlantis" and not driver.box.is_open
}

test "leaving a preview whose option was dropped checks the typed text" {
  (listed, status, field) = each(("Par", "accepted <Par>", "Par|"), ("Park", "no_match", "par|"))
  (start, par) = with_parma_dropped(Options { is_strict: true })
  var driver = start
  driver.answer(par, [listed])
  driver.box.leave()
  expect driver.status() == status and driver.field() == field and not driver.box.is_open
}

test "Enter and Tab act as Escape in a preview whose option was dropped" {
  (start, par) = with_parma_dropped(Options { is_strict: true })
  var driver = start
  driver.answer(par, ["Par"])
  expect driver.box.press(each(Key.enter, Key.tab)) == :handled
  expect driver.status() == "undecided" and driver.field() == "par|" and not driver.box.is_open
}

// Which group decides a check.

test "a stale option doesn't count, and the check fetches no further page" {
  var driver = Driver.strict("Paris")
  first = driver.wait()[0]
  driver.insert("x")
  driver.apply(:backspace)
  driver.press(:enter)
  second = driver.wait(0s)[0]
  driver.answer(first, ["Paris"])
  expect driver.popup() == "Paris? (loading)" and driver.status() == "waiting"
  expect driver.box.receive(second, page([], "2"))
  expect driver.status() == "no_match" and driver.box.next_poll_in(driver.now) is none
}

// Returns a box with two groups that's checking "Paris", and their requests.
fn checking_two_groups() -> (Driver, List<Request>) {
  var driver = Driver.strict("Paris", Options { groups: ["A", "B"] })
  driver.press(:enter)
  requests = driver.wait(0s)
  (driver, requests)
}

fn second_paris() -> Batch<Text> { batch_with_ids([("second", "Paris")]) }

test "a later group's match waits for the earlier group's answer" {
  (start, requests) = checking_two_groups()
  var driver = start
  expect driver.box.receive(requests[1], second_paris()) and driver.status() == "waiting"
  (listed, expected) = each(
    ("Paris", "accepted <Paris>"),
    ("Parma", "accepted <second>"),
    ("Paris PARIS", "ambiguous"),
  )

  driver.answer(requests[0], listed.words().list())
  expect driver.status() == expected
}

test "an earlier group's match doesn't wait for a later group" {
  (start, requests) = checking_two_groups()
  var driver = start
  driver.answer(requests[0], ["Paris"])
  expect driver.status() == "accepted <Paris>"
  expect not driver.box.receive(requests[1], second_paris())
}

test "a failure rejects the text, and Enter asks again for just what failed" {
  (start, requests) = checking_two_groups()
  var driver = start
  expect driver.box.receive(requests[1], second_paris())
  driver.box.report_failure(requests[0])
  expect driver.status() == "lookup_failed" and driver.popup() == "A: (failed) B: Paris"
  driver.press(:enter)
  again = driver.wait(0s)
  expect again.map(request => request.group) == [0] and driver.status() == "waiting"
  driver.answer(again[0], [])
  expect driver.status() == "accepted <second>"
}

test "a check waits for a later page that's loading, and asks again for one that failed" {
  var driver = Driver.strict("Paris")
  expect driver.box.receive(driver.wait()[0], page(["Paris"], "2"))
  driver.box.load_more(0)
  driver.press(:tab)
  driver.box.report_failure(driver.wait(0s)[0])
  expect driver.status() == "lookup_failed"
  driver.press(:tab)
  again = driver.wait(0s)[0]
  expect again.page == "2" and driver.status() == "waiting"
  driver.answer(again, ["PARIS"])
  expect driver.status() == "ambiguous"
}

test "a box with no groups rejects at once" {
  var driver = Driver.strict("Paris", Options { groups: [] })
  expect driver.box.press(:enter) == :handled and driver.status() == "no_match"
}

// What cancels a check, and how long a check or a rejection lasts.

// Returns a box in which this key has started a check of "Paris", and its request.
fn checking(key: Key) -> (Driver, Request) {
  var driver = Driver.strict("Paris")
  driver.press(key)
  request = driver.wait(0s)[0]
  (driver, request)
}

type Canceling = escape | backspace | down | up | close | reset

test "Escape, an edit, an arrow, closing an open popup and a reset cancel a check, with no verdict" {
  (start, request) = checking(each(Key.enter, Key.tab))
  var driver = start
  match each(Canceling.all) {
    :escape => expect driver.box.press(:escape) == :handled
    :backspace => driver.apply(:backspace)
    :down => driver.press(:down)
    :up => driver.press(:up)
    :close => {
      driver.box.open()
      driver.box.close()
    }
    :reset => driver.box.reset("Paris")
  }

  driver.answer(request, ["Paris"])
  expect driver.status() == "undecided"
}

test "the program's value cancels a check" {
  (start, request) = checking(:enter)
  var driver = start
  driver.box.accept(:free_text("Paris"))
  driver.answer(request, ["Paris"])
  expect driver.status() == "accepted Paris"
}

type Harmless = left | enter | tab | leave | select | echo | report | idle_delete | open

test "a check outlasts caret moves, echoes and opening, and starting again sends nothing twice" {
  (start, request) = checking(each(Key.enter, Key.tab))
  var driver = start
  match each(Harmless.all) {
    :left => driver.press(:left)
    :enter => driver.press(:enter)
    :tab => driver.press(:tab)
    :leave => driver.box.leave()
    :select => expect driver.box.select(0, 5)
    :echo => driver.apply(:native(parse_field("Paris|"), :typing))
    :report => driver.apply(:native(parse_field("|Paris"), :deleting))
    :idle_delete => driver.apply(:delete)
    :open => driver.box.open()
  }

  expect driver.wait().is_empty()
  driver.answer(request, ["Paris"])
  expect driver.status() == "accepted <Paris>"
}

test "a closed popup stops asking when its check is cancelled" {
  var driver = Driver.strict("Paris")
  driver.press(:tab)
  expect driver.box.press(:escape) == :handled and driver.wait().is_empty()
  expect driver.box.press(:escape) == :ignored
}

test "an answer that comes after its timeout accepts nothing until the next check" {
  (start, request) = checking(each(Key.enter, Key.tab))
  var driver = start
  driver.box.report_failure(request)
  expect driver.box.receive(request, batch(["Paris"])) and driver.status() == "lookup_failed"
  expect driver.box.press(:enter) == :accepted
}

test "a first try's late failure doesn't reject the second check" {
  (start, request) = checking(:tab)
  var driver = start
  driver.box.report_failure(request)
  driver.box.leave()
  expect driver.wait(0s).size == 1
  driver.box.report_failure(request)
  expect driver.status() == "waiting"
}

test "a rejection outlasts all but new text, a value, another check or a reset" {
  (start, request) = checking(:enter)
  var driver = start
  driver.answer(request, ["Parish"])
  for key in [Key.left, :end, :down, :escape] { driver.press(key) }
  driver.box.open()
  driver.box.close()

  // Typing the same text again is an edit, so completion resumes.
  expect driver.box.select(4, 5)
  driver.insert("s")
  expect driver.field() == "Paris[h]" and driver.status() == "no_match"
  driver.box.reset("Paris")
  expect driver.status() == "undecided"
}

test "a check waits for a lost request without limit, and nothing sends it again" {
  var driver = Driver.strict("pen")
  driver.press(:enter)
  expect driver.wait(0s).size == 1
  expect driver.wait(24h).is_empty() and driver.status() == "waiting"
  driver.press(:escape)
  expect driver.status() == "undecided"
  driver.press(:enter)
  driver.box.load_more(0)
  expect driver.status() == "waiting" and driver.wait().is_empty()
}

test "a check goes on if the toolkit closes the popup after the focus has left" {
  var driver = Driver(Options { is_strict: true })
  driver.insert("zz")
  driver.box.leave()
  driver.box.close()
  expect driver.status() == "waiting" and driver.box.next_poll_in(driver.now) == 0s
  driver.answer(driver.wait(0s)[0], [])
  expect driver.status() == "no_match"
}

test "closing the popup that Enter left open cancels its check" {
  var driver = Driver(Options { is_strict: true })
  driver.insert("zz")
  driver.press(:enter)
  expect driver.status() == "waiting" and driver.box.is_open
  driver.box.close()
  expect driver.status() == "undecided" and driver.wait().is_empty()
}

// A check ignores white space at both ends of a text, and nothing else does.

// Pastes the text into a strict box, leaves, and answers with these options.
fn checked(pasted: Str, listed: [Str]) -> Driver {
  var driver = Driver.strict(pasted)
  driver.box.leave()
  requests = driver.wait(0s)
  expect requests.map(request => request.query) == [pasted]
  driver.answer(requests[0], listed)
  driver
}

test "a check ignores white space around the typed text, though the query keeps it" {
  before = each(" ", "\n", "\u{a0}")
  after = each(" ", "\n", "\u{a0}")
  driver = checked("{before}pen{after}", ["Pen"])
  expect driver.status() == "accepted <Pen>" and driver.field() == "Pen|"
}

test "a check ignores white space around an option's text, and accepts the option as it is" {
  driver = checked("pen", ["\tPen\r\n"])
  expect driver.status() == "accepted <\tPen\r\n>" and driver.field() == "\tPen\r\n|"
}

test "options that differ only in the white space around them are ambiguous" {
  expect checked(each(" pen ", "Pen", "Pen "), ["Pen", "Pen "]).status() == "ambiguous"
}

test "a check tells apart inner spaces, apostrophes, ß and SS, and Turkish İ and i" {
  (one, other) = each(
    ("pen holder", "pen  holder"),
    ("pen holder", "pen\u{a0}holder"),
    ("pen holder", "penholder"),
    ("l'eau", "l’eau"),
    ("straße", "STRASSE"),
    ("izmir", "İzmir"),
  )

  expect checked(one, [other]).status() == "no_match"
  expect checked(other, [one]).status() == "no_match"
}

test "text that's all white space is checked, and only matches a blank option" {
  expect checked("  ", ["Pen"]).status() == "no_match"
  expect checked("  ", ["Pen", ""]).status() == "accepted <>"
}

test "the shortest length counts every space" {
  (pasted, expected) = each(("p ", "too_short"), (" p ", "waiting"))
  var driver = Driver.strict(pasted, Options { min_length: 3 })
  driver.box.leave()
  expect driver.status() == expected
}

test "completion counts every space, even where a check then doesn't" {
  var driver = Driver(Options { is_strict: true })
  driver.answer(driver.ask("pen "), ["Pen", "Pen holder"])
  expect driver.field() == "pen [holder]"
  driver.box.leave()
  expect driver.status() == "accepted <Pen>"
}

// Every character that Unicode lists as White_Space.
const white_space = "\t\n\u{b}\u{c}\r \u{85}\u{a0}\u{1680}\u{2000}\u{2001}\u{2002}\u{2003}\u{2004}"
  + "\u{2005}\u{2006}\u{2007}\u{2008}\u{2009}\u{200a}\u{2028}\u{2029}\u{202f}\u{205f}\u{3000}"

fn spaces(picks: [u8]) -> Text {
  all: List<Text> = white_space.chars.map(space => "{space}")
  picks.map(pick => all[Int(pick) % all.size]).join("")
}

// Two spellings have the same number if a check should take them for the same name.
table Spelling | text: Str     | name: Int {
  pen          | "pen"         | 0
  capital_pen  | "PEN"         | 0
  holder       | "pen holder"  | 1
  wide_holder  | "pen  holder" | 2
  cafe         | "café"        | 3
  split_cafe   | "Cafe\u{301}" | 3
}

data Padded { before: List<u8>, spelling: Spelling, after: List<u8> }

fn Padded.text(self) -> Text { spaces(@before) + @spelling.text + spaces(@after) }

test "a check goes by the names, whatever space is around them" (typed: Padded, all: List<Padded>) {
  listed = all.first_items(5)
  ids = List.filled_by(listed.size, at => at)
  expected = match ids.filter(id => listed[id].spelling.name == typed.spelling.name) {
    [] => "no_match"
    [only] => "accepted <{only}>"
    else => "ambiguous"
  }

  var driver = Driver.strict(typed.text())
  driver.box.leave()
  suggestions =
    ids.map(id => Suggestion<Text> { id: "{id}", text: listed[id].text(), value: "<{id}>" })
  expect driver.box.receive(driver.wait(0s)[0], Batch { suggestions })
  expect driver.status() == expected
}
