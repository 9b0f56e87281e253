// What the scripts in test/ share, to time a history and to report a failure.

import causal { Operation }

pub data WrongVerdicts { found: Text }
pub data TooSlow { title: Text, taken: Duration, limit: Duration }

pub fn expect_all_hold(history: [Operation]) {
  report = causal.check_convergence(history)
  if not report.violations.is_empty() { fail WrongVerdicts { found: "{report}" } }
}

// Times a history against a plainer one of the same size, so that a slow machine fails no test. It
// may take `factor` times as long, plus the slack. A busy machine can slow any one run, so there
// are a few tries.
pub fn expect_within<E>(
  title: Str,
  factor: Int,
  run: fn() fails E,
  run_baseline: fn() fails E,
  slack: Duration = 200ms,
  tries: Size = 3,
) fails E | TooSlow {
  for tries_left in reverse 0..tries {
    (taken, baseline) = (time_of(run), time_of(run_baseline))
    limit = baseline * factor + slack
    if taken <= limit {
      Console.print("{title}: {taken}, against {baseline}")
      return
    }

    if tries_left == 0 { fail TooSlow { title, taken, limit } }
  }
}

fn time_of<E>(run: fn() fails E) -> Duration fails E {
  start = Clock.monotonic()
  run()
  Clock.monotonic() - start
}
