// Opening and closing the popup, and the rows that it shows.

part of combobox

// Opens the popup, if the text is long enough. Whatever is missing or failed is then due at once.
pub fn ComboBox.open(edit self) {
  claim @field == old @field and @typed == old @typed and @highlight == old @highlight
  claim @is_checking == old @is_checking

  if @is_open or not @is_long_enough(@typed.text) { return }
  @is_open = true
  @retry_failed()
}

// Closes the popup, restores what was typed, and cancels any check. If the popup is closed already,
// it changes nothing, since a toolkit may call it just after `leave` has started a check.
pub fn ComboBox.close(edit self) {
  claim if old @is_open {
    @field == old @typed and @typed == old @typed and not @is_open and not @is_checking
  } else {
    identical(self, old self)
  }

  if @is_open { @dismiss() }
}

// Restores what was typed and cancels any check, whether or not there's a popup to close.
fn ComboBox.dismiss(edit self) {
  @show_typed()
  @completer.stop()
  @is_open = false
  @is_checking = false
  @burst = none
}

// A line of the popup. The numbers are positions in `Options.groups`.
pub type Row<T: Owned> =
  | heading(Str)
  | option(OptionRow<T>)
  | loading(Size)
  | more(Size)
  | failed(Size)

pub data OptionRow<T: Owned> {
  key: OptionKey,
  text: Str,
  value: read T,
  is_highlighted: Bool,
  // Whether it was found for text that the user has changed since.
  is_stale: Bool,
}

// Returns the popup's rows from the top. If the popup is open and has none, nothing was found.
pub fn ComboBox.rows(self) -> List<Row<T>> {
  claim every row in result { @is_open and @is_true_row(row) }
  claim if @is_open {
    every index, _ in @groups { @draws_group(result, index) }
  }

  var rows = List<Row<T>>()
  if not @is_open { return rows }
  for index, group in @groups {
    footer: Row<T>? = match group.status {
      :wanted | :waiting => :loading(index)
      :failed => :failed(index)
      :answered => if group.next_page is none { none } else { :more(index) }
    }

    if group.suggestions.is_empty() and footer is none { continue }
    if not group.title.is_empty() { rows.push(:heading(group.title)) }
    for at, suggestion in group.suggestions {
      invariant every row in rows { @is_true_row(row) }
      invariant every drawn in group.suggestions[..at] { has_row(rows, index, drawn.id) }

      key = OptionKey { group: index, id: suggestion.id }
      rows.push(:option(OptionRow {
        is_highlighted: @highlight == key,
        key,
        text: suggestion.text,
        value: suggestion.value,
        is_stale: group.query_number != @query_number,
      }))
    }

    if footer is some(row) { rows.push(row) }
  }

  rows
}

// An option's row has that option's text and value, and any other row names a group that it's true
// of.
spec fn ComboBox.is_true_row(self, row: Row<T>) -> Bool {
  match row {
    :heading(title) => any group in @groups { group.title == title }
    :option(drawn) => {
      drawn.key.group < @groups.size
        and drawn.is_highlighted == (@highlight == drawn.key)
        and drawn.is_stale == (@groups[drawn.key.group].query_number != @query_number)
        and any option in @groups[drawn.key.group].suggestions {
          option.id == drawn.key.id
            and option.text == drawn.text
            and identical(option.value, drawn.value)
        }
    }
    :loading(at) => at < @groups.size and @groups[at].status is :wanted | :waiting
    :more(at) => at < @groups.size and @groups[at].offers_more()
    :failed(at) => at < @groups.size and @groups[at].status == :failed
  }
}

// None of the group's options is left out, and nor is its failure.
spec fn ComboBox.draws_group(self, rows: [Row<T>], index: Int) -> Bool {
  0 <= index < @groups.size
    and (every option in @groups[index].suggestions { has_row(rows, index, option.id) })
    and if @groups[index].status == :failed {
      any row in rows { row is :failed(at) and at == index }
    }
}

spec fn has_row<T: Owned>(rows: [Row<T>], group: Int, id: Str) -> Bool {
  any row in rows {
    row is :option(drawn) and drawn.key.group == group and drawn.key.id == id
  }
}
