// Random choices that the seeded sessions share.
import random
import ../../combobox { Cause }
import ./steps { Found, Letter, Step, Word }

pub fn one_of<T: Copy>(edit rng: random.Rng, items: [T]) -> T { items[rng.below(items.size)] }

// Most ids keep their text from one batch to the next, as real ones do.
pub fn random_page(edit rng: random.Rng) -> List<Found> {
  var page = List<Found>()
  for _ in 0..rng.below(8) {
    id = rng.below(Word.all.size)
    page.push(Found {
      id,
      word: if rng.below(5) == 0 { one_of(edit rng, Word.all) } else { Word.all[id] },
    })
  }

  page
}

// Returns a call that a text widget or the program makes.
pub fn random_call(edit rng: random.Rng) -> Step {
  word = one_of(edit rng, Word.all)
  first = u8(rng.below(256))
  second = u8(rng.below(256))
  cause = if rng.below(2) == 0 { Cause.typing } else { one_of(edit rng, Cause.all) }
  one_of(edit rng, [
    Step.native(:letter(one_of(edit rng, Letter.all)), cause),
    :native(:letter(:a), cause),
    :native(:backspace, cause),
    :native(:delete, cause),
    :native(:cut_short(1), cause),
    :native(:cut_short(first), cause),
    :native(:echo, cause),
    :native(:reversed_echo, cause),
    :native(:reselect(first, second), cause),
    :native(:reselect(0, 0), cause),
    :native(:replace(word, first, second), cause),
    :native(:replace(word, 0, 0), cause),
    :paste(word),
    :delete,
    :select(first, second),
    :select(first, first),
    :click(first),
    :click_any(first, rng.below(Word.all.size)),
    :open,
    :close,
    :leave,
    :accept(word, if first % 2 == 0 { none } else { 1 }),
    :reset(word),
    :reset(:empty),
  ])
}
