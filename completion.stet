// Decides when typed text may be completed, and with what.

must only panic explicitly

import unicode
import ./field { Edit, Field }
import ./group { Group, OptionKey }
import ./navigation

// How an option's text compares with the typed text.
internal type Fit =
  | unrelated
  // It begins with the typed text, and goes on with this.
  | longer(Str)
  // Its whole text is the typed text. Such an option is called a match.
  | exact

// The options that may complete the typed text.
internal type Candidates = any_option | only_matches

// All that the box remembers about completing. Each edit replaces it, and until the next edit only
// the methods below change it.
internal type Completer =
  // Nothing completes the text. The last edit didn't invite that, or the user has moved on.
  | stopped
  // Results may complete the text, or replace its completion.
  | active(Candidates)
  // The caret has moved in a completion, which is now a preview. A later move may still undo that.
  | paused(Candidates)

internal fn Completer.after_edit(is_invited: Bool) -> Completer {
  if is_invited { :active(:any_option) } else { :stopped }
}

// The user has seen a match win, and may be about to accept it, so no longer option stands in.
internal fn Completer.keep_to_matches(edit self) {
  if self is :active(_) { self = :active(:only_matches) }
}

internal fn Completer.pause(edit self) {
  if self is :active(candidates) { self = :paused(candidates) }
}

internal fn Completer.resume(edit self) {
  if self is :paused(candidates) { self = :active(candidates) }
}

internal fn Completer.stop(edit self) { self = :stopped }

// Only typing at the end of the text invites a completion. The text is checked as well as the
// cause, because some on-screen keyboards report a deletion as typing.
internal fn is_invited(before: Field, change: Edit, after: Field) -> Bool {
  kept = before.text[..before.start()]
  change is :insert(_) | :native(_, :typing)
    and before.end() == before.text.size
    and after.start() == after.text.size
    and after.text.size > kept.size
    and after.text.starts_with(kept)
    and (change is :insert(_) or not looks_cut_short(before, after))
}

// A keyboard may delete from the end, and leave part of the selection. If it leaves one character,
// that can't be told from typing on through a completion, and is taken for that.
fn looks_cut_short(before: Field, after: Field) -> Bool {
  require after.text.is_boundary(before.start())

  after.text.size < before.text.size
    and before.text.starts_with(after.text)
    and unicode.grapheme_count(after.text[before.start()..]) != 1
}

// Picks the candidate to complete the typed text with. A match beats a longer option. Between
// equals, the highlighted one stays, or else the first wins.
internal fn pick<T: Owned>(
  typed: Str,
  groups: [Group<T>],
  highlight: OptionKey?,
  candidates: Candidates,
) -> OptionKey? {
  claim if highlight is some(key)
      and names_match(typed, groups, key)
      and groups[key.group].is_valid() {
    result == highlight
  }

  claim if lists_match(typed, groups) {
    result is some(key)
      and names_match(typed, groups, key)
      and (result == highlight or names_first_match(typed, groups, key))
  }

  claim if candidates == :only_matches and not lists_match(typed, groups) { result is none }

  takes_longer = candidates == :any_option
  var best_longer: OptionKey? = none
  if navigation.place_of(groups, highlight) is some((group, index)) {
    match fit(typed, groups[group].suggestions[index].text) {
      :exact => return highlight
      :longer(_) => if takes_longer { best_longer = highlight }
      :unrelated => {}
    }
  }

  for index, group in groups {
    invariant not lists_match(typed, groups[..index])

    for at, suggestion in group.suggestions {
      // So a match that's found here is the first one.
      invariant every earlier in group.suggestions[..at] { not is_match(typed, earlier.text) }

      match fit(typed, suggestion.text) {
        :exact => return OptionKey { group: index, id: suggestion.id }
        :longer(_) => if best_longer is none and takes_longer {
          best_longer = OptionKey { group: index, id: suggestion.id }
        }
        :unrelated => {}
      }
    }
  }

  best_longer
}

// This alone decides what a match is. It compares whole graphemes, so that the rest of a longer
// option never starts with an accent that would attach itself to what was typed.
internal fn fit(typed: Str, option: Str) -> Fit {
  from option
  claim if result is :longer(rest) { not rest.is_empty() and option.ends_with(rest) }

  var offered = unicode.graphemes(option)
  for grapheme in unicode.graphemes(typed) {
    if not looks_alike(grapheme, offered.next() else return :unrelated) { return :unrelated }
  }

  if offered.rest.is_empty() { :exact } else { :longer(offered.rest) }
}

internal fn is_match(typed: Str, option: Str) -> Bool { fit(typed, option) is :exact }

// Case doesn't count, and nor does whether an accent is a character of its own.
fn looks_alike(a: Str, b: Str) -> Bool {
  if a.is_ascii() and b.is_ascii() { return a.equals_no_case_ascii(b) }
  unicode.fold_simple(unicode.nfd(a)) == unicode.fold_simple(unicode.nfd(b))
}

// The added text is selected, so that the next key replaces it.
internal fn completed(typed: Str, rest: Str) -> Field {
  text = typed + rest
  Field { anchor: typed.size, caret: text.size, text }
}

// The options that could be picked, now or once a pause is over.
internal spec fn Completer.candidates(self) -> Candidates? {
  if self is :active(candidates) | :paused(candidates) { candidates } else { none }
}

internal spec fn lists_match<T: Owned>(typed: Str, groups: [Group<T>]) -> Bool {
  any group in groups {
    any option in group.suggestions { is_match(typed, option.text) }
  }
}

internal spec fn names_match<T: Owned>(typed: Str, groups: [Group<T>], key: OptionKey) -> Bool {
  key.group < groups.size and any option in groups[key.group].suggestions {
    option.id == key.id and is_match(typed, option.text)
  }
}

spec fn names_first_match<T: Owned>(typed: Str, groups: [Group<T>], key: OptionKey) -> Bool {
  key.group < groups.size
    and not lists_match(typed, groups[..key.group])
    and any at, option in groups[key.group].suggestions {
      option.id == key.id
        and is_match(typed, option.text)
        and every earlier in groups[key.group].suggestions[..at] {
          not is_match(typed, earlier.text)
        }
    }
}
