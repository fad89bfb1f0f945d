// The user spells out a word through its completions, while the sources list words that begin with
// one another, in any order and often more than once. So matches compete with longer options.
import random
import ../../combobox { Key }
import ./draws { one_of }
import ./harness { Session, Setup }
import ./steps { Found, Letter, Word }

fn run_spelling_session(seed: u64, is_strict: Bool) {
  var rng = random.new(seed)
  var session = Session(Setup {
    titles: [true, false][..1 + rng.below(2)],
    min_length: rng.below(2),
    is_strict,
  })

  spellings: List<List<Letter>> = [[:a, :capital_a, :b], [:a, :b, :e_and_accent], [:b, :a, :b, :a]]
  for _ in 0..10 {
    words = List.filled_by(3, _ => one_of(edit rng, [Word.a, :aa, :aab, :ab, :abe, :baba]))
    session.run(:reset(:empty))
    for letter in one_of(edit rng, spellings) {
      session.run(:letter(letter))
      for _ in 0..rng.below(4) {
        page = List.filled_by(rng.below(8), _ => {
          id = rng.below(6)
          Found { id, word: words[id % words.size] }
        })

        session.run(:load_more(u8(rng.below(2))))
        session.run(:wait(0))
        session.run(:answer(u8(rng.below(3)), page, rng.below(2) == 0))
      }

      if rng.below(6) == 0 { session.run(:key(one_of(edit rng, Key.all))) }
    }
  }

  session.finish()
}

test "the rules hold in sessions where the user spells out options' names" {
  run_spelling_session(u64(each(0..30)), is_strict: each(false, true))
}

test "the rules hold in a spelling session from any seed" (seed: u64, is_strict: Bool) {
  run_spelling_session(seed, is_strict)
}
