// Tests draw a field as text: "ab|c" has a caret, and "a[bc]" has a selection.
import ./field { Field }

pub fn drawn(field: Field) -> Text {
  before = field.text[..field.start()]
  after = field.text[field.end()..]
  selected = field.text[field.start()..field.end()]
  if selected.is_empty() { "{before}|{after}" } else { "{before}[{selected}]{after}" }
}

pub fn parse_field(drawing: Str) -> Field {
  text = drawing.replace("|", "").replace("[", "").replace("]", "")
  if drawing.find('|') is some(caret) { return Field { text, anchor: caret, caret } }
  anchor = drawing.find('[') else panic("the drawing has no caret")
  Field { text, anchor, caret: drawing.find_or_end(']') - 1 }
}
