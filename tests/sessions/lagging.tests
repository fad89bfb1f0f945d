// The user types ahead of the sources, whose pages are short. So one preview outlasts several
// answers, its option leaves and comes back, and pages are often empty.
import random
import ../../combobox { Key }
import ./draws { one_of, random_call }
import ./harness { Session, Setup }
import ./steps { Found, Word }

fn run_lagging_session(seed: u64, is_strict: Bool) {
  var rng = random.new(seed)
  group_count = 1 + rng.below(2)
  var session = Session(Setup { titles: [true, false][..group_count], is_strict })

  for _ in 0..8 {
    for _ in 0..4 {
      session.run(:native(:replace(one_of(edit rng, [Word.a, :aa, :ab, :ea]), 0, 0), :typing))
      session.run(:wait(0))
    }

    session.run(:key(one_of(edit rng, [Key.up, :down, :left])))
    for age in reverse 0..4 * group_count {
      page = List.filled_by(rng.below(3), _ => {
        Found { id: rng.below(3), word: one_of(edit rng, [Word.aab, :abe]) }
      })

      session.run(:answer(u8(age), page, rng.below(2) == 0))
      pick = u8(rng.below(5))
      session.run(match rng.below(8) {
        0 => random_call(edit rng)
        1..=2 => :key(one_of(edit rng, Key.all))
        3 => :time_out(pick)
        4 => :load_more(pick)
        else => :wait(0)
      })
    }
  }

  session.finish()
}

test "the rules hold in sessions where the answers lag behind the user" {
  run_lagging_session(u64(each(0..100)), is_strict: each(false, true))
}

test "the rules hold in a lagging session from any seed" (seed: u64, is_strict: Bool) {
  run_lagging_session(seed, is_strict)
}
