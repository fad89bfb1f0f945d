// A check ignores white space at both ends of a text, and nothing else does.
import ../combobox { Batch, Options, Suggestion }
import ./driver { Driver }

// Pastes the text into a strict box, leaves, and answers with these options.
fn checked(pasted: Str, listed: [Str]) -> Driver {
  var driver = Driver.strict(pasted)
  driver.box.leave()
  requests = driver.wait(0s)
  expect requests.map(request => request.query) == [pasted]
  driver.answer(requests[0], listed)
  driver
}

test "a check ignores white space around the typed text, though the query keeps it" {
  before = each(" ", "\n", "\u{a0}")
  after = each(" ", "\n", "\u{a0}")
  driver = checked("{before}pen{after}", ["Pen"])
  expect driver.status() == "accepted <Pen>" and driver.field() == "Pen|"
}

test "a check ignores white space around an option's text, and accepts the option as it is" {
  driver = checked("pen", ["\tPen\r\n"])
  expect driver.status() == "accepted <\tPen\r\n>" and driver.field() == "\tPen\r\n|"
}

test "options that differ only in the white space around them are ambiguous" {
  expect checked(each(" pen ", "Pen", "Pen "), ["Pen", "Pen "]).status() == "ambiguous"
}

test "a check tells apart inner spaces, apostrophes, ß and SS, and Turkish İ and i" {
  (one, other) = each(
    ("pen holder", "pen  holder"),
    ("pen holder", "pen\u{a0}holder"),
    ("pen holder", "penholder"),
    ("l'eau", "l’eau"),
    ("straße", "STRASSE"),
    ("izmir", "İzmir"),
  )

  expect checked(one, [other]).status() == "no_match"
  expect checked(other, [one]).status() == "no_match"
}

test "text that's all white space is checked, and only matches a blank option" {
  expect checked("  ", ["Pen"]).status() == "no_match"
  expect checked("  ", ["Pen", ""]).status() == "accepted <>"
}

test "the shortest length counts every space" {
  (pasted, expected) = each(("p ", "too_short"), (" p ", "waiting"))
  var driver = Driver.strict(pasted, Options { min_length: 3 })
  driver.box.leave()
  expect driver.status() == expected
}

test "completion counts every space, even where a check then doesn't" {
  var driver = Driver(Options { is_strict: true })
  driver.answer(driver.ask("pen "), ["Pen", "Pen holder"])
  expect driver.field() == "pen [holder]"
  driver.box.leave()
  expect driver.status() == "accepted <Pen>"
}

// Every character that Unicode lists as White_Space.
const white_space = "\t\n\u{b}\u{c}\r \u{85}\u{a0}\u{1680}\u{2000}\u{2001}\u{2002}\u{2003}\u{2004}"
  + "\u{2005}\u{2006}\u{2007}\u{2008}\u{2009}\u{200a}\u{2028}\u{2029}\u{202f}\u{205f}\u{3000}"

fn spaces(picks: [u8]) -> Text {
  all: List<Text> = white_space.chars.map(space => "{space}")
  picks.map(pick => all[Int(pick) % all.size]).join("")
}

// Two spellings have the same number if a check should take them for the same name.
table Spelling | text: Str     | name: Int {
  pen          | "pen"         | 0
  capital_pen  | "PEN"         | 0
  holder       | "pen holder"  | 1
  wide_holder  | "pen  holder" | 2
  cafe         | "café"        | 3
  split_cafe   | "Cafe\u{301}" | 3
}

data Padded { before: List<u8>, spelling: Spelling, after: List<u8> }

fn Padded.text(self) -> Text { spaces(@before) + @spelling.text + spaces(@after) }

test "a check goes by the names, whatever space is around them" (typed: Padded, all: List<Padded>) {
  listed = all.first_items(5)
  ids = List.filled_by(listed.size, at => at)
  expected = match ids.filter(id => listed[id].spelling.name == typed.spelling.name) {
    [] => "no_match"
    [only] => "accepted <{only}>"
    else => "ambiguous"
  }

  var driver = Driver.strict(typed.text())
  driver.box.leave()
  suggestions =
    ids.map(id => Suggestion<Text> { id: "{id}", text: listed[id].text(), value: "<{id}>" })
  expect driver.box.receive(driver.wait(0s)[0], Batch { suggestions })
  expect driver.status() == expected
}
