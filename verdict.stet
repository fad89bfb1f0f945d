// Decides whether the typed text names one option, from what the groups have answered so far.

must only panic explicitly

import ./completion
import ./group { Group, OptionKey }

// Why a strict box didn't accept the typed text.
pub type Rejection = too_short | lookup_failed | ambiguous | no_match

internal type Verdict = wait | accept(OptionKey) | reject(Rejection)

// An earlier group outranks a later one, so the order of the answers makes no difference. A group
// that has answered lists the current query's options, so a stale one is never looked at.
internal fn decide<T: Owned>(typed: Str, groups: [Group<T>]) -> Verdict {
  for index, group in groups {
    match group.status {
      :wanted | :waiting => return :wait
      :failed => return :reject(:lookup_failed)
      :answered => {}
    }

    options = group.suggestions
    first = options.find_where(option => is_match(typed, option.text)) else continue
    if options[first + 1..].any(option => is_match(typed, option.text)) {
      return :reject(:ambiguous)
    }

    return :accept(OptionKey { group: index, id: options[first].id })
  }

  :reject(:no_match)
}

// An option matches if it would complete the typed text with nothing left to add.
internal fn is_match(typed: Str, option: Str) -> Bool { completion.remainder(typed, option) == "" }
