// Sessions of 400 steps that are mostly typing, waiting and answers, under varied settings. They
// reach later pages, and highlights that have to follow their option.
import random
import ../../combobox { Key }
import ./draws { one_of, random_call, random_page }
import ./harness { Delay, Session, Setup }
import ./steps { Letter }

// `other_calls` is how many calls a widget or the program makes for every 20 other steps.
fn run_long_session(seed: u64, other_calls: Size, is_strict: Bool) {
  var rng = random.new(seed)
  var session = Session(Setup {
    titles: [true, false, true][..1 + rng.below(3)],
    min_length: one_of(edit rng, [0, 1, 1, 2]),
    completes_inline: rng.below(6) > 0,
    delay: one_of(edit rng, [Delay.instant, :short, :short, :long]),
    max_delay: one_of(edit rng, [Delay.instant, :short, :long, :long]),
    is_strict,
  })

  for _ in 0..400 {
    pick = u8(rng.below(5))
    session.run(match rng.below(20 + other_calls) {
      0..=1 => :letter(one_of(edit rng, [Letter.a, :b]))
      2 => :letter(one_of(edit rng, Letter.all))
      3..=4 => :backspace
      5..=6 => :key(one_of(edit rng, Key.all))
      7..=8 => :key(:down)
      9..=12 => :wait(u8(rng.below(256)))
      13 => :time_out(pick)
      14 => :load_more(pick)
      15..=19 => :answer(pick, random_page(edit rng), rng.below(2) == 0)
      else => random_call(edit rng)
    })
  }

  session.finish()
}

test "the rules hold in long sessions that are mostly typing, waiting and answers" {
  run_long_session(u64(each(0..60)), other_calls: each(0, 8), is_strict: false)
}

test "the rules hold in a strict box's long sessions" {
  run_long_session(u64(each(0..30)), other_calls: each(0, 8), is_strict: true)
}

test "the rules hold in a long session from any seed" (seed: u64, is_strict: Bool) {
  run_long_session(seed, other_calls: 4, is_strict: is_strict)
}
