// Checks that a store whose reads of some keys are behind is quick to catch. Each history is timed
// against the same one with no lag.

import causal { Operation }
import /tests/timing { expect_within }
import /tests/workloads { lagging }

data WrongWitnesses { found: Text }

fn expect_witnesses(history: [Operation], expected: Str) {
  found = causal.check(history).violations
    .map(
      violation => "{violation.guarantee.title} {violation.witness.steps.map(step => step.position)}"
    )
    .join("\n")
  if found != expected { fail WrongWitnesses { found } }
}

fn main() {
  (history, baseline) = (lagging(300, [20_000, 0], 1_000_000), lagging(300, [0, 0], 1_000_000))
  witnesses = """
    read your writes [63, 93]
    monotonic writes [173, 399, 400, 479]
    no stale reads [63, 93]
    causal consistency [63, 93]
    """

  expect_within(
    "a million operations",
    10,
    () => expect_witnesses(history, witnesses),
    () => expect_witnesses(baseline, ""),
  )
}
