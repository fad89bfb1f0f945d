// Decides whether the typed text names one option, from what the groups have answered so far.

must only panic explicitly

import unicode
import ./completion { is_match }
import ./group { Group, OptionKey }

// Why a strict box didn't accept the typed text.
pub type Rejection = too_short | lookup_failed | ambiguous | no_match

internal type Verdict = wait | accept(OptionKey) | reject(Rejection)

// An earlier group outranks a later one, so the order of the answers makes no difference. A group
// that has answered lists the current query's options, so a stale one is never looked at.
internal fn decide<T: Owned>(typed: Str, groups: [Group<T>]) -> Verdict {
  claim is_verdict(result, typed, groups)

  name = unicode.trim(typed)
  for index, group in groups {
    match group.status {
      :wanted | :waiting => return :wait
      :failed => return :reject(:lookup_failed)
      :answered => {}
    }

    options = group.suggestions
    first = options.find_where(option => is_match(name, unicode.trim(option.text))) else continue
    if options[first + 1..].any(option => is_match(name, unicode.trim(option.text))) {
      return :reject(:ambiguous)
    }

    return :accept(OptionKey { group: index, id: options[first].id })
  }

  :reject(:no_match)
}

// The verdict is that of the first group that's loading, has failed or lists a match.
internal spec fn is_verdict<T: Owned>(verdict: Verdict, typed: Str, groups: [Group<T>]) -> Bool {
  match verdict {
    :wait => any index, group in groups {
      group.status is :wanted | :waiting and passes_over(typed, groups, index)
    }
    :accept(key) => key.group < groups.size
      and passes_over(typed, groups, key.group)
      and has_only_match(typed, groups[key.group], key.id)
    :reject(:lookup_failed) => any index, group in groups {
      group.status == :failed and passes_over(typed, groups, index)
    }
    :reject(:ambiguous) => any index, group in groups {
      has_two_matches(typed, group) and passes_over(typed, groups, index)
    }
    :reject(:no_match) => passes_over(typed, groups, groups.size)
    :reject(:too_short) => false
  }
}

// Unlike completion, a check ignores white space at both ends of both texts.
internal spec fn is_trimmed_match(typed: Str, option: Str) -> Bool {
  // Few proofs need to look inside, and those of the box are much slower if they all do.
  opaque

  is_match(unicode.trim(typed), unicode.trim(option))
}

// Each group before this position has answered, and lists no match.
spec fn passes_over<T: Owned>(typed: Str, groups: [Group<T>], end: Int) -> Bool {
  every index, group in groups {
    if index < end {
      group.status == :answered
        and every option in group.suggestions { not is_trimmed_match(typed, option.text) }
    }
  }
}

spec fn has_only_match<T: Owned>(typed: Str, group: Group<T>, id: Str) -> Bool {
  group.status == :answered and any at, option in group.suggestions {
    option.id == id
      and is_trimmed_match(typed, option.text)
      and every i, other in group.suggestions { i == at or not is_trimmed_match(typed, other.text) }
  }
}

spec fn has_two_matches<T: Owned>(typed: Str, group: Group<T>) -> Bool {
  group.status == :answered and any i, a in group.suggestions {
    is_trimmed_match(typed, a.text)
      and any j, b in group.suggestions { i != j and is_trimmed_match(typed, b.text) }
  }
}
