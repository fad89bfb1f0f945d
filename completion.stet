// Decides when typed text may be completed, and with what.

must only panic explicitly

import unicode
import ./field { Edit, Field }
import ./group { Group, OptionKey }
import ./navigation

// Only typing at the end of the text invites a completion. The text is checked as well as the
// cause, because some on-screen keyboards report a deletion as typing.
internal fn is_invited(before: Field, change: Edit, after: Field) -> Bool {
  kept = before.text[..before.start()]
  change is :insert(_) | :native(_, :typing)
    and before.end() == before.text.size
    and after.start() == after.text.size
    and after.text.size > kept.size
    and after.text.starts_with(kept)
    and (change is :insert(_) or not looks_cut_short(before, after))
}

// A keyboard may delete from the end, and leave part of the selection. If it leaves one character,
// that can't be told from typing on through a completion, and is taken for that.
fn looks_cut_short(before: Field, after: Field) -> Bool {
  require after.text.is_boundary(before.start())

  after.text.size < before.text.size
    and before.text.starts_with(after.text)
    and unicode.grapheme_count(after.text[before.start()..]) != 1
}

// Picks the option to complete the typed text with. A match beats one that only begins with that
// text. Between equals, the highlighted one stays, or else the first wins.
internal fn pick<T: Owned>(typed: Str, groups: [Group<T>], highlight: OptionKey?) -> OptionKey? {
  claim if highlight is some(key)
      and names_match(typed, groups, key)
      and groups[key.group].is_valid() {
    result == highlight
  }

  claim if lists_match(typed, groups) {
    result is some(key)
      and names_match(typed, groups, key)
      and (result == highlight or names_first_match(typed, groups, key))
  }

  var best: OptionKey? = none
  if navigation.place_of(groups, highlight) is some((group, index))
      and remainder(typed, groups[group].suggestions[index].text) is some(rest) {
    if rest.is_empty() { return highlight }
    best = highlight
  }

  for index, group in groups {
    invariant not lists_match(typed, groups[..index])

    for at, suggestion in group.suggestions {
      invariant every earlier in group.suggestions[..at] { not is_match(typed, earlier.text) }

      rest = remainder(typed, suggestion.text) else continue
      if rest.is_empty() { return OptionKey { group: index, id: suggestion.id } }
      if best is none { best = OptionKey { group: index, id: suggestion.id } }
    }
  }

  best
}

// Returns the rest of a suggestion that begins with the typed text. It compares whole graphemes, so
// that the rest never starts with an accent that would attach itself to what was typed.
internal fn remainder(typed: Str, suggestion: Str) -> Str? {
  from suggestion
  claim if result is some(rest) { suggestion.ends_with(rest) }

  var offered = unicode.graphemes(suggestion)
  for grapheme in unicode.graphemes(typed) {
    if not looks_alike(grapheme, try offered.next()) { return none }
  }

  offered.rest
}

// An option matches if it would complete the typed text with nothing left to add.
internal fn is_match(typed: Str, option: Str) -> Bool { remainder(typed, option) == "" }

// Case doesn't count, and nor does whether an accent is a character of its own.
fn looks_alike(a: Str, b: Str) -> Bool {
  if a.is_ascii() and b.is_ascii() { return a.equals_no_case_ascii(b) }
  unicode.fold_simple(unicode.nfd(a)) == unicode.fold_simple(unicode.nfd(b))
}

// The added text is selected, so that the next key replaces it.
internal fn completed(typed: Str, rest: Str) -> Field {
  text = typed + rest
  Field { anchor: typed.size, caret: text.size, text }
}

internal spec fn lists_match<T: Owned>(typed: Str, groups: [Group<T>]) -> Bool {
  any group in groups {
    any option in group.suggestions { is_match(typed, option.text) }
  }
}

internal spec fn names_match<T: Owned>(typed: Str, groups: [Group<T>], key: OptionKey) -> Bool {
  key.group < groups.size and any option in groups[key.group].suggestions {
    option.id == key.id and is_match(typed, option.text)
  }
}

spec fn names_first_match<T: Owned>(typed: Str, groups: [Group<T>], key: OptionKey) -> Bool {
  key.group < groups.size
    and not lists_match(typed, groups[..key.group])
    and any at, option in groups[key.group].suggestions {
      option.id == key.id
        and is_match(typed, option.text)
        and every earlier in groups[key.group].suggestions[..at] {
          not is_match(typed, earlier.text)
        }
    }
}
