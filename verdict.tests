import ./group { Status, Suggestion }

// Each option's text is also its id.
fn listing(texts: [Str], status: Status = :answered) -> Group<Int> {
  suggestions = texts.map(text => Suggestion<Int> { id: text, text, value: 0 })
  Group { title: "", status, suggestions }
}

test "the first group that lists a match decides, whatever the later ones are doing" {
  later = listing(["paris", "PARIS"], each(Status.all))
  groups = [listing(["Parma"]), listing(["Paris Nord", "Paris"]), later]
  expect decide("paris", groups) == :accept(OptionKey { group: 1, id: "Paris" })
}

test "a group that's loading or has failed decides, whatever it lists" {
  (status, expected) = each(
    (Status.wanted, Verdict.wait),
    (Status.waiting, Verdict.wait),
    (Status.failed, Verdict.reject(:lookup_failed)),
  )

  expect decide("paris", [listing(["Paris"], status), listing(["Paris"])]) == expected
}

test "two matches in one group are ambiguous" {
  groups = [listing(["Paris", "Parma", "PARIS"]), listing(["Paris"])]
  expect decide("Paris", groups) == :reject(:ambiguous)
}

test "if no group decides, there's no match" {
  groups = [listing([]), listing(["Parma"])]
  expect decide("paris", groups[..each(0..=2)]) == :reject(:no_match)
}
