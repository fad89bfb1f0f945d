// The state of a combo box whose suggestions arrive while its user keeps typing.
//
// It does no input or output and reads no clock. Its caller passes in edits, keys, the time and
// results, sends the requests that `poll` returns, and draws `field` and `rows()`.
//
// This file has the state, and the rules that every call keeps. Each part in box/ has one subject:
// first its calls, then their helpers, and then the spec functions that their claims use.

pub module

must only panic explicitly

part box/editing
part box/keys
part box/completing
part box/arrows
part box/accepting
part box/strict
part box/popup
part box/requests
part box/results

import unicode
import ./completion { Completer, lists_match, names_match }
import ./field as fields
import ./group as groups { Group, is_among, without_repeats }
import ./navigation
import ./verdict { is_trimmed_match, is_verdict }

pub type Field = fields.Field
pub type Edit = fields.Edit
pub type Cause = fields.Cause
pub type Suggestion<T: Owned> = groups.Suggestion<T>
pub type Batch<T: Owned> = groups.Batch<T>
pub type Request = groups.Request
pub type OptionKey = groups.OptionKey
pub type Rejection = verdict.Rejection

pub data Options {
  // A title for each source of suggestions, in the popup's order. An empty one gets no heading.
  groups: List<Text> = [""],
  // The shortest text that's looked up, in characters as a person sees them.
  min_length: Size = 1,
  // How long the user has to pause before a query is sent.
  delay: Duration = 150ms,
  // The longest that a query is put off while the user keeps typing.
  max_delay: Duration = 600ms,
  // Whether typed text is completed in the field from a suggestion that begins with it.
  completes_inline: Bool = true,
  // Whether the user can only accept an option. Text of their own is checked against the results.
  is_strict: Bool = false,
}

// Where the field's text came from.
pub type Showing = typed | completion | preview

pub type ComboBox<T: Owned> {
  options: Options,
  groups: List<Group<T>>,
  // What the text widget should show.
  pub readonly field: Field,
  // The field as the user left it. This is the query, and what Escape restores.
  pub readonly typed: Field,
  pub readonly showing: Showing = :typed,
  pub readonly highlight: OptionKey? = none,
  pub readonly is_open: Bool = false,
  // This is cleared when the typed text changes, so it never disagrees with it.
  pub readonly accepted: Accepted<T>? = none,
  // Whether a strict box is waiting for results, to accept or reject the typed text.
  pub readonly is_checking: Bool = false,
  // Why a strict box rejected the typed text.
  pub readonly rejection: Rejection? = none,
  // The option that the preview is of. Unlike the highlight, it's kept while it isn't listed.
  previewed: OptionKey? = none,
  completer: Completer = :stopped,
  query_number: Size = 0,
  burst: Burst? = none,
}
  claim every pub method {
    if (old self).is_valid() { @is_valid() }
  }

  // No group ever goes back to an older query.
  claim every pub method {
    if (old self).is_valid() {
      @query_number >= old @query_number
        and @groups.size == old @groups.size
        and every index, group in old @groups { @groups[index].query_number >= group.query_number }
    }
  }

  // Other text is always a newer query.
  claim every pub method {
    if (old self).is_valid() and @typed.text != old @typed.text {
      @query_number > old @query_number
    }
  }

  // Only results put options in a group, or say that its options are for another query.
  claim every pub method except [receive] {
    if (old self).is_valid() {
      @groups.size == old @groups.size and every index, group in @groups {
        group.differs_only_in_requests(old @groups[index])
          or (group.suggestions.size == 0 and @query_number > old @query_number)
      }
    }
  }

  // Only an edit, a choice or a check changes the typed text or the accepted value.
  claim every pub method except [apply, press, leave, choose, accept, reset, receive] {
    if (old self).is_valid() {
      @typed.text == old @typed.text and identical(@accepted, old @accepted)
    }
  }

  // However the popup opens, it doesn't show a failure from before, and asks for that again.
  claim every pub method {
    if (old self).is_valid() and @is_open and not old @is_open {
      every index, group in old @groups {
        if group.status == :failed { @groups[index].status == :wanted }
      }
    }
  }

  // No page is fetched unasked. Other calls only want a new query, or a retry as the popup opens.
  claim every pub method except [press, leave, load_more] {
    if (old self).is_valid() and @query_number == old @query_number {
      every index, group in old @groups {
        if @groups[index].status == :wanted and group.status != :wanted {
          group.status == :failed and @is_open and not old @is_open
        }
      }
    }
  }

  // A group only starts to wait for a request with a new number.
  claim every pub method {
    if (old self).is_valid() {
      every index, group in old @groups { @groups[index].counts_on_from(group) }
    }
  }

  // Once completion has stopped, only an edit can allow it again.
  claim every pub method except [apply] {
    if (old self).is_valid() and old @completer == :stopped { @is_done_completing() }
  }

  // Once a match has won, only an edit can let a longer option be picked again.
  claim every pub method except [apply] {
    if (old self).bars_longer_options() { @bars_longer_options() }
  }

  // A strict box stays strict, and only the program can give it free text.
  claim every pub method { @is_strict() == (old self).is_strict() }
  claim every pub method except [accept] {
    if (old self).is_valid() and @is_strict() and @accepted is some(:free_text(_)) {
      identical(@accepted, old @accepted)
    }
  }

  // Only a key or leaving starts a check.
  claim every pub method except [press, leave] {
    if @is_checking { old @is_checking }
  }

  // The calls that can end a rejection each say when they do.
  claim every pub method except [apply, press, leave, choose, accept, reset] {
    if not old @is_checking { @rejection == old @rejection }
  }

pub fn ComboBox.new(take options: Options = Options {}) -> ComboBox<T> {
  claim result.is_valid() and result.is_strict() == old options.is_strict

  ComboBox {
    groups: options.groups.map(title => Group<T> { title }),
    options,
    field: Field.with_caret_at_end(""),
    typed: Field.with_caret_at_end(""),
  }
}

fn ComboBox.show_typed(edit self) {
  @field = @typed
  @showing = :typed
  @highlight = none
  @previewed = none
}

// This holds of a new box, and every public method keeps it.
pub spec fn ComboBox.is_valid(self) -> Bool {
  @is_consistent() and if @is_checking { is_verdict(:wait, @typed.text, @groups) }
}

// This much also holds while a check has yet to look at what has just changed.
spec fn ComboBox.is_consistent(self) -> Bool {
  (every group in @groups { group.query_number <= @query_number and group.is_valid() })
    and (every group in @groups {
      if group.status == :answered { group.query_number == @query_number }
    })
    and (if @is_checking {
      @is_strict()
        and @rejection is none
        and @accepted is none
        and @showing == :typed
        and @highlight is none
        and @completer == :stopped
    })
    and (if @rejection is not none { @is_strict() and @accepted is none })
    and (if @highlight is some(key) { @is_listed(key) })
    and (if not @is_open {
      @showing == :typed and @highlight is none and @completer == :stopped
    })
    and (if @accepted is some(:option(option)) { option.text == @typed.text })
    and (if @accepted is some(:free_text(text)) { text == @typed.text })
    and (if @showing != :preview { @previewed is none })
    and match @showing {
      :typed => @field == @typed and @completer is :stopped | :active(_)
      :completion =>
        @completer is :active(_) and @has_completed_text() and @selects_only_added_text()
      :preview => @previewed is some(key)
        and @highlights_if_listed(key)
        and (@completer == :stopped or (@completer is :paused(_) and @has_completed_text()))
    }
}
