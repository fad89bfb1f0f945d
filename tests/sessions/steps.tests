// The steps that a session is made of.
import ../../combobox { Cause, Key }

// With so few letters and words, queries repeat and options often survive from batch to batch. The
// two ways to write an accented e differ in size, and the lone accent joins whatever is before it.
pub table Letter | text: Str {
  a              | "a"
  capital_a      | "A"
  b              | "b"
  e              | "e"
  e_acute        | "é"
  e_and_accent   | "E\u{301}"
  accent         | "\u{301}"
  flag           | "🇳🇴"
  space          | " "
}

pub table Word | text: Str {
  empty        | ""
  a            | "a"
  aa           | "Aa"
  ab           | "ab"
  aab          | "aAb"
  abe          | "abé"
  baba         | "baba"
  ea           | "ea"
  e_acute      | "Éab"
  e_and_accent | "e\u{301}a"
  flags        | "🇳🇴🇳🇴a"
  a_and_space  | "a "
  padded_ab    | "\u{a0}Ab\n"
}

// An id has nothing to do with its text, so options get renamed, and two can read the same.
pub type Id = Int where 0 <= it <= 12
pub data Found { id: Id, word: Word }

// Chooses one of a list's items, counting from the last, and wraps around. So 0 is the newest
// request, the last row or group, or the end of a text.
pub type Pick = u8

// A byte offset, counting from the start of the field's text. See `offset_in` for one past its end.
pub type Offset = u8

// What a text widget did by itself. It may report any cause for it.
pub type Native =
  | letter(Letter)
  | backspace
  | delete
  | cut_short(Pick)
  | echo
  | reversed_echo
  | reselect(Pick, Pick)
  | replace(Word, Pick, Pick)

// One thing that happens to a box. A wait is in milliseconds.
pub type Step =
  | letter(Letter)
  | paste(Word)
  | backspace
  | delete
  | native(Native, Cause)
  | select(Offset, Offset)
  | key(Key)
  | wait(u8)
  | answer(Pick, List<Found>, Bool)
  | time_out(Pick)
  | click(Pick)
  // A click on a key that may not be listed, in a group that may not exist.
  | click_any(u8, Id)
  | load_more(Pick)
  | open
  | close
  | leave
  | accept(Word, Id?)
  | reset(Word)
