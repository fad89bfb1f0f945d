// What each key does. arrows.stet, accepting.stet and editing.stet have the details.

part of combobox

pub type Key = up | down | enter | tab | escape | left | right | home | end

// What a key did. One that's ignored is the caller's to use, as Escape may be to close a dialog.
pub type Outcome = ignored | handled | accepted

pub fn ComboBox.press(edit self, key: Key) -> Outcome {
  spec is_strict_key = key is :enter | :tab and (old self).is_strict()
  spec may_check = is_strict_key and old @showing != :preview and (old self).has_text_to_check()

  // A preview doesn't touch what was typed, and Escape restores it.
  claim if key is :up | :down | :escape { @typed == old @typed }
  claim if result != :accepted and old @showing != :typed { @typed == old @typed }
  claim if result != :accepted and (old self).is_valid() { @typed.text == old @typed.text }
  claim if key == :escape and (old self).is_valid() { @field == old @typed and not @is_open }

  // The arrows show the highlighted option's own text, or else what was typed.
  claim if key is :up | :down and (old self).is_valid() {
    if @highlight is some(shown) { @previews(shown) } else { @field == @typed }
  }

  // Their preview never becomes a completion.
  claim if key is :up | :down and (old self).is_valid() { @is_done_completing() }

  // They reach the pages of a group that has no option for them to land on.
  claim if key is :up | :down and @is_open { @has_paged_empty_groups(old self) }

  // No key asks a group that's loading or has no more. Only opening or a check retries a failure.
  claim if result != :accepted {
    every index, group in old @groups {
      @groups[index].status == group.status
        or (key is :up | :down and group.offers_more())
        or (group.status == :failed and (may_check or (@is_open and not old @is_open)))
    }
  }

  claim if key is :left | :right | :home | :end {
    @field.text == old @field.text
      and @highlight == old @highlight
      and @is_checking == old @is_checking
  }

  // The option that's accepted is the one that was highlighted.
  claim if key is :enter | :tab and (old self).is_valid() and old @highlight is some(shown) {
    result == :accepted and @has_accepted((old self).find(shown))
  }

  // With none highlighted it's the field's text, unless the box is strict.
  claim if result == :accepted and old @highlight is none and not @is_strict() {
    @accepted is some(:free_text(text)) and text == old @field.text
  }

  // No other key accepts or replaces a value.
  claim if result == :accepted { key is :enter | :tab } else { identical(@accepted, old @accepted) }

  // A strict box judges the typed text instead, unless a preview was hiding it.
  claim if (old self).is_valid() and is_strict_key and old @highlight is none {
    if old @showing == :preview {
      @has_judged_nothing(old self)
    } else {
      @has_judged_typed_text(old self)
    }
  }

  claim if not is_strict_key and result != :accepted { @rejection == old @rejection }
  claim if key is :up | :down | :escape { not @is_checking }
  claim if key == :escape and old @is_checking { result == :handled }

  match key {
    :up | :down => return @press_arrow(is_down: key == :down)
    :enter | :tab => return @press_to_accept(is_enter: key == :enter)
    :escape => {
      if not @is_open and not @is_checking { return :ignored }
      @dismiss()
    }
    :left => @move_caret(@field.moved(:left))
    :right => @move_caret(@field.moved(:right))
    :home => @move_caret(@field.moved(:home))
    :end => @move_caret(@field.moved(:end))
  }

  :handled
}
