// A check ignores white space at both ends of a text, and nothing else does.
import ../combobox { Options }
import ./driver { Driver }

// Pastes the text into a strict box, leaves, and answers with these options.
fn checked(pasted: Str, listed: [Str]) -> Driver {
  var driver = Driver.strict(pasted)
  driver.box.leave()
  requests = driver.wait(0s)
  expect requests.map(request => request.query) == [pasted]
  driver.answer(requests[0], listed)
  driver
}

test "a check ignores white space around the typed text, though the query keeps it" {
  before = each(" ", "\n", "\u{a0}")
  after = each(" ", "\n", "\u{a0}")
  driver = checked("{before}pen{after}", ["Pen"])
  expect driver.status() == "accepted <Pen>" and driver.field() == "Pen|"
}

test "a check ignores white space around an option's text, and accepts the option as it is" {
  driver = checked("pen", ["\tPen\r\n"])
  expect driver.status() == "accepted <\tPen\r\n>" and driver.field() == "\tPen\r\n|"
}

test "options that differ only in the white space around them are ambiguous" {
  expect checked(each(" pen ", "Pen", "Pen "), ["Pen", "Pen "]).status() == "ambiguous"
}

test "a check tells apart inner spaces, apostrophes, ß and SS, and Turkish İ and i" {
  (one, other) = each(
    ("pen holder", "pen  holder"),
    ("pen holder", "pen\u{a0}holder"),
    ("pen holder", "penholder"),
    ("l'eau", "l’eau"),
    ("straße", "STRASSE"),
    ("izmir", "İzmir"),
  )

  expect checked(one, [other]).status() == "no_match"
  expect checked(other, [one]).status() == "no_match"
}

test "text that's all white space is checked, and only matches a blank option" {
  expect checked("  ", ["Pen"]).status() == "no_match"
  expect checked("  ", ["Pen", ""]).status() == "accepted <>"
}

test "the shortest length counts every space" {
  (pasted, expected) = each(("p ", "too_short"), (" p ", "waiting"))
  var driver = Driver.strict(pasted, Options { min_length: 3 })
  driver.box.leave()
  expect driver.status() == expected
}

test "completion counts every space, even where a check then doesn't" {
  var driver = Driver(Options { is_strict: true })
  driver.answer(driver.ask("pen "), ["Pen", "Pen holder"])
  expect driver.field() == "pen [holder]"
  driver.box.leave()
  expect driver.status() == "accepted <Pen>"
}
