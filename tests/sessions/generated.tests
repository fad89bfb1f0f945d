// Sessions whose settings and steps are all generated. They're short, but a failing one is shrunk.
import ./harness { Session, Setup }
import ./steps { Step }

test "the rules hold in any session" (setup: Setup, steps: List<Step>) {
  var session = Session(setup)
  for step in steps { session.run(step) }
  session.finish()
}
