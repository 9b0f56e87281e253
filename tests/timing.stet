// Times a history against a plainer one of the same size, so that a slow machine fails no test.

import causal { Operation }

data WrongVerdicts { report: Text }
data TooSlow { title: Text, taken: Duration, baseline: Duration }

pub fn expect_all_hold(history: [Operation]) {
  report = causal.check_convergence(history)
  if not report.violations.is_empty() { fail WrongVerdicts { report: "{report}" } }
}

// A busy machine can slow any one run, so there are a few tries.
pub fn expect_within<E>(title: Str, factor: Int, run: fn() fails E, run_baseline: fn() fails E)
    fails E | TooSlow {
  for tries_left in reverse 0..3 {
    (taken, baseline) = (time_of(run), time_of(run_baseline))
    if taken <= baseline * factor + 200ms {
      Console.print("{title}: {taken}, against {baseline}")
      return
    }

    if tries_left == 0 { fail TooSlow { title, taken, baseline } }
  }
}

fn time_of<E>(run: fn() fails E) -> Duration fails E {
  start = Clock.monotonic()
  run()
  Clock.monotonic() - start
}
