// The caret leaves a completion, something may happen meanwhile, and then all that follows the
// typed text is selected again. So the completion is sometimes restored, and sometimes not.
import random
import ../../combobox { Cause, Key }
import ./draws { one_of, random_call, random_page }
import ./harness { Session, Setup }
import ./steps { Letter, Step }

fn run_reselecting_session(seed: u64, is_strict: Bool) {
  var rng = random.new(seed)
  var session = Session(Setup { is_strict })

  for _ in 0..10 {
    session.run(:reset(:empty))
    session.run(:letter(:a))
    session.run(:wait(0))
    session.run(:answer(0, random_page(edit rng) + random_page(edit rng), false))
    session.run(:letter(one_of(edit rng, [Letter.a, :b])))
    session.run(:wait(0))
    for _ in 0..1 + rng.below(4) {
      offset = u8(rng.below(5))
      session.run(match rng.below(10) {
        0 => random_call(edit rng)
        1 => :key(one_of(edit rng, [Key.up, :down]))
        2 => :time_out(0)
        3..=4 => :answer(u8(rng.below(2)), random_page(edit rng), false)
        5..=7 => :key(one_of(edit rng, [Key.left, :right, :home, :end]))
        else => :native(:reselect(offset, offset), one_of(edit rng, Cause.all))
      })
    }

    start = u8(session.model.typed.text.size)
    end = u8(session.model.field.text.size)
    session.run(one_of(edit rng, [Step.select(start, end), :select(end, start)]))
    if rng.below(2) == 0 { session.run(:answer(0, random_page(edit rng), false)) }
    session.run(:leave)
  }

  session.finish()
}

test "the rules hold in sessions where a completion's selection is put back" {
  run_reselecting_session(u64(each(0..30)), is_strict: each(false, true))
}

test "the rules hold in a reselecting session from any seed" (seed: u64, is_strict: Bool) {
  run_reselecting_session(seed, is_strict)
}
