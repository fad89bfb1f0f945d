// The user enters a word that the sources know, starts a check, and then mostly waits. So checks
// run on to each of their verdicts.
import random
import ../../combobox { Cause, Key }
import ./draws { one_of, random_call, random_page }
import ./harness { Delay, Session, Setup }
import ./steps { Step, Word }

// Returns each status that a waiting check went on to.
fn run_checking_session(seed: u64) -> Set<Text> {
  var rng = random.new(seed)
  var session = Session(Setup {
    titles: [true, false, true][..1 + rng.below(3)],
    min_length: rng.below(3),
    delay: one_of(edit rng, Delay.all),
    max_delay: :long,
    is_strict: true,
  })

  var reached = Set<Text>()
  for _ in 0..20 {
    session.run(:native(:replace(one_of(edit rng, Word.all), 0, 0), one_of(edit rng, Cause.all)))
    start = rng.below(4)
    for at in 0..12 {
      pick = u8(rng.below(3))
      was_checking = session.driver.box.is_checking
      session.run(match if at == start { 0 } else { rng.below(16) } {
        0 => one_of(edit rng, [Step.key(:enter), :key(:tab), :leave])
        1 => random_call(edit rng)
        2 => :key(one_of(edit rng, Key.all))
        3 => :load_more(pick)
        4..=5 => :time_out(pick)
        6..=9 => :wait(0)
        else => :answer(pick, random_page(edit rng) + random_page(edit rng), rng.below(2) == 0)
      })

      if was_checking { reached.add(session.driver.status().cut(' ').0) }
    }
  }

  session.finish()
  reached
}

test "the rules hold in sessions full of checks, which end in every way" {
  var reached = Set<Text>()
  for seed in 0..30 { reached.add_all(run_checking_session(u64(seed))) }
  expect reached.keys().sorted().join(" ")
    == "accepted ambiguous lookup_failed no_match undecided waiting"
}

test "the rules hold in a session full of checks from any seed" (seed: u64) {
  _ = run_checking_session(seed)
}
