// When the typed text is completed, and what edits and results do to a completion. matches.tests
// has the rules for an option whose whole text has been typed.
import ../combobox { Cause, Edit, Field, Options }
import ../helpers { parse_field }
import ./driver { Driver, batch }

test "the first option that begins with the typed text completes it" {
  driver = Driver.completing()
  expect driver.field() == "pa[ris]" and driver.box.typed.text == "pa"
  expect driver.popup() == "Le Parc >Paris Parma" and driver.box.showing == :completion
}

test "typing on completes at once from what's listed, and asks only for what was typed" {
  var driver = Driver.completing()
  driver.insert("r")
  expect driver.field() == "par[is]"
  driver.insert("m")
  expect driver.field() == "parm[a]" and driver.wait()[0].query == "parm"
  driver.insert("a")
  expect driver.field() == "parma|" and driver.popup() == "Le Parc? Paris? >Parma? (loading)"
  driver.insert("x")
  expect driver.field() == "parmax|" and driver.box.highlight is none
}

test "deleting a completion leaves the typed text, and asks for nothing" {
  var driver = Driver.completing()
  driver.apply(each(Edit.backspace, Edit.delete, Edit.insert("")))
  expect driver.field() == "pa|" and driver.box.highlight is none and driver.wait().is_empty()
}

test "results that follow a deletion don't complete, until the user types again" {
  var driver = Driver()
  driver.insert("par")
  driver.apply(:backspace)
  driver.answer(driver.wait()[0], ["Paris"])
  expect driver.field() == "pa|" and driver.popup() == "Paris"
  driver.insert("r")
  expect driver.field() == "par[is]"
}

test "a widget's deletion doesn't complete, even if it's reported as typing" {
  var driver = Driver.completing()
  drawing = each("pa|", "p|")
  driver.apply(:native(parse_field(drawing), each(Cause.all)))
  expect driver.field() == drawing
}

test "a widget's deletion doesn't complete, even if it leaves some of what was selected" {
  var driver = Driver.completing()
  driver.apply(:native(parse_field("pari|"), each(Cause.all)))
  expect driver.field() == "pari|" and driver.box.highlight is none
  driver.answer(driver.wait()[0], ["Paris"])
  expect driver.field() == "pari|"
}

test "wherever a widget cuts a completion short, only typing its next character completes again" {
  characters = ["p", "e\u{301}", "🇳🇴", "a", "é", "s"]
  typed = each(1..characters.size)
  left = each(0..characters.size)
  cause = each(Cause.all)
  var driver = Driver()
  driver.answer(driver.ask(characters[..typed].join("")), [characters.join("")])
  driver.apply(:native(Field.with_caret_at_end(characters[..left].join("")), cause))
  expect (driver.box.showing == :completion) == (cause == :typing and left == typed + 1)
}

test "of a widget's other edits, only typing completes" {
  var driver = Driver.completing()
  cause = each(Cause.all)
  driver.apply(:native(parse_field("par|"), cause))
  expect driver.field() == if cause == :typing { "par[is]" } else { "par|" }
}

test "pasting, or typing before the end, doesn't complete" {
  var pasting = Driver.completing(), inserting = Driver.completing()
  pasting.apply(:paste("r"))
  expect pasting.field() == "par|"
  inserting.apply(:native(parse_field("p|r"), :other))
  inserting.insert("a")
  expect inserting.field() == "pa|r"
}

test "a better option that arrives late doesn't take over the completion" {
  var driver = Driver.completing()
  driver.answer(driver.ask("r"), ["Parish", "Paris"])
  expect driver.field() == "par[is]" and driver.popup() == "Parish >Paris"
  driver.insert("i")
  expect driver.field() == "pari[s]"
}

test "a completion is replaced or withdrawn when its option is dropped" {
  var driver = Driver.completing()
  driver.answer(driver.ask("r"), ["Parma"])
  expect driver.field() == "par[ma]"
  driver.answer(driver.ask("m"), ["Le Parme"])
  expect driver.field() == "parm|" and driver.box.highlight is none
}

test "an option that's renamed keeps the highlight, though it may no longer complete" {
  var driver = Driver.completing(), renamed = batch(["Parma", "Paris"])
  renamed.suggestions[1].text = "Lutetia"
  expect driver.box.receive(driver.ask("r"), renamed)
  expect driver.field() == "par|" and driver.popup() == "Parma >Lutetia"
}

test "Escape restores the typed text, and late results leave it alone" {
  var driver = Driver.completing()
  late = driver.ask("r")
  if each(true, false) { driver.press(:down) }
  driver.press(:escape)
  driver.box.open()
  driver.answer(late, ["Paris"])
  expect driver.field() == "par|"
}

test "completion can be turned off" {
  var driver = Driver(Options { completes_inline: false })
  driver.answer(driver.ask("pa"), ["Paris"])
  expect driver.field() == "pa|" and driver.popup() == "Paris"
}

test "completion compares whole characters, so typing part of one can switch options" {
  var driver = Driver()
  driver.answer(driver.ask("दि"), ["दिल्ली", "दिलशाद"])
  expect driver.field() == "दि[ल्ली]"
  driver.insert("ल")
  expect driver.field() == "दिल[शाद]" and driver.box.highlight?.id == "दिलशाद"
}

test "part of an option's first character doesn't complete" {
  var driver = Driver()
  driver.answer(driver.ask("क"), ["किताब"])
  expect driver.field() == "क|" and driver.box.highlight is none
}
