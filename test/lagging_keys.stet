// Checks that a store whose reads of some keys are behind is quick to catch. Each history is timed
// against the same one with no lag.

import causal { Operation }
import /tests/timing { expect_within }
import /tests/workloads { as_joined_logs, lagging, with_timeouts }

data WrongWitnesses { found: Text }

fn expect_witnesses(history: [Operation], expected: Str) {
  lines = causal.check(history).violations.map(violation => {
    "{violation.guarantee.title} {violation.witness.steps.map(step => step.position)}"
  })

  found = lines.join("\n")
  if found != expected { fail WrongWitnesses { found } }
}

type Recording = mixed | joined | with_timeouts

fn recorded(lags: [Size], recording: Recording) -> List<Operation> {
  history = lagging(200, lags, 200_000)
  match recording {
    :mixed => history
    :joined => as_joined_logs(history)
    :with_timeouts => with_timeouts(history, 0.01)
  }
}

fn compare(lags: [Size], recording: Recording) {
  (history, baseline) = (recorded(lags, recording), recorded(lags.map(_ => 0), recording))
  expect_within(
    "lags of {lags}, {recording}",
    10,
    () => { _ = causal.check(history) },
    () => { _ = causal.check(baseline) },
  )
}

fn main() {
  for recording in Recording.all {
    compare([10_000, 0], recording)
    compare([40_000, 0], recording)
    compare([10_000, 500], recording)
    compare([10_000, 20_000, 0, 0], recording)
  }

  (history, baseline) = (lagging(300, [20_000, 0], 1_000_000), lagging(300, [0, 0], 1_000_000))
  witnesses = """
    read your writes [63, 93]
    monotonic writes [173, 399, 400, 479]
    no stale reads [63, 93]
    causal consistency [63, 93]
    """

  expect_within(
    "a million operations",
    10,
    () => expect_witnesses(history, witnesses),
    () => expect_witnesses(baseline, ""),
  )
}
