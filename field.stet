// A line of text with a selection, and the edits and caret moves that change it.

must only panic explicitly

import unicode

// The selection runs between the anchor and the caret, in either direction, and is empty when
// they're equal. Both count UTF-8 bytes.
pub data Field { text: Text, anchor: Size, caret: Size }
  where text.is_boundary(anchor) and text.is_boundary(caret)

pub type Edit =
  // Replaces the selection with text that the user typed.
  | insert(Text)
  // The same, but never starts a completion.
  | paste(Text)
  // These remove the selection, or else the character before or after the caret.
  | backspace
  | delete
  // A text widget made the edit by itself, and this is what it holds now.
  | native(Field, Cause)

// Why a text widget changed. Only typing can start a completion.
pub type Cause = typing | deleting | pasting | composing | other

pub type Move = left | right | home | end

// Returns none if an offset is outside the text or inside a code point.
pub fn Field.of(text: Str, anchor: Int, caret: Int) -> Field? {
  if not text.is_boundary(anchor) or not text.is_boundary(caret) { return none }
  Field { text, anchor, caret }
}

pub fn Field.with_caret_at_end(text: Str) -> Field {
  Field { text, anchor: text.size, caret: text.size }
}

pub fn Field.start(self) -> Size { min(@anchor, @caret) }
pub fn Field.end(self) -> Size { max(@anchor, @caret) }

// Ignores the direction of the selection, which a text widget may lose.
internal fn Field.looks_like(self, other: Field) -> Bool {
  @text == other.text and @start() == other.start() and @end() == other.end()
}

// The text also stays the same if the user enters it again over the selection, but that's an edit.
internal fn Field.is_only_reselected_by(self, change: Edit) -> Bool {
  :native(reported, cause) = change else return false
  is_entered_again = cause is :typing | :pasting | :composing
    and @start() < @end()
    and reported.start() == reported.end() == @end()

  reported.text == @text and not is_entered_again
}

internal fn Field.edited(self, change: Edit) -> Field {
  // The box's claims are about this result, so it has to be the edit that the user made.
  spec before = @text[..min(@anchor, @caret)]
  spec after = @text[max(@anchor, @caret)..]

  claim if change is :native(reported, _) {
    result == reported
  } else {
    result.anchor == result.caret
  }

  claim if change is :insert(text) | :paste(text) {
    result.text == before + text + after and result.caret == before.size + text.size
  }

  claim if change is :backspace | :delete and @anchor != @caret { result.text == before + after }
  claim if change is :backspace {
    result.text[result.caret..] == after and before.starts_with(result.text[..result.caret])
  }

  claim if change is :delete {
    result.text[..result.caret] == before and after.ends_with(result.text[result.caret..])
  }

  match change {
    :insert(text) | :paste(text) => @replaced(@start(), @end(), text)
    :backspace | :delete if @anchor != @caret => @replaced(@start(), @end(), "")
    :backspace => @replaced(@step_back(), @caret, "")
    :delete => @replaced(@caret, @step_forward(), "")
    :native(field, _) => field
  }
}

internal fn Field.moved(self, move: Move) -> Field {
  has_selection = @anchor != @caret
  caret = match move {
    :left => if has_selection { @start() } else { @step_back() }
    :right => if has_selection { @end() } else { @step_forward() }
    :home => 0
    :end => @text.size
  }

  Field { text: @text, anchor: caret, caret }
}

fn Field.replaced(self, start: Size, end: Size, text: Str) -> Field {
  require @text.is_boundary(start), @text.is_boundary(end)

  head = @text[..start] + text
  Field { text: head + @text[end..], anchor: head.size, caret: head.size }
}

// The caret steps over whole graphemes, so that a letter never loses just its accent.
fn Field.step_back(self) -> Size { unicode.grapheme_start(@text, @caret - 1) }

// The caret may be inside a grapheme, and where that ends depends on how it began.
fn Field.step_forward(self) -> Size {
  var edge = unicode.grapheme_start(@text, @caret)
  while edge <= @caret and edge < @text.size {
    decreases @text.size - edge

    edge += unicode.first_graphemes(@text[edge..], 1).size
  }

  edge
}
