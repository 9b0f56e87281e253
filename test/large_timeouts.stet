// Checks a million operations by 100 clients, of whose writes one in a hundred times out. It's
// timed against the same store with no timeouts. With a lane for each such write, it's 8 times as
// slow.

import causal
import random
import /tests/store { Setup }

data WrongVerdicts { report: Text }
data TooSlow { taken: Duration, baseline: Duration }

fn time_with(timeouts: F64) -> Duration {
  var rng = random.new(1)
  setup = Setup { clients: 100, keys: 100, replicas: 5, final_readers: 3, timeouts }
  history = store.record(setup, 1_000_000, edit rng)
  start = Clock.monotonic()
  report = causal.check_convergence(history)
  if not report.violations.is_empty() { fail WrongVerdicts { report: "{report}" } }
  Clock.monotonic() - start
}

// A busy machine can slow any one run, so there's a second try.
fn main() {
  for tries_left in reverse 0..2 {
    (taken, baseline) = (time_with(0.01), time_with(0.0))
    if taken <= baseline * 5 {
      Console.print("one write in a hundred times out: {taken}, and {baseline} if none does")
      return
    }

    if tries_left == 0 { fail TooSlow { taken, baseline } }
  }
}
