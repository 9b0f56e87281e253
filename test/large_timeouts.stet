// Checks a million operations by 100 clients, of whose writes one in a hundred times out. It's
// timed against the same store with no timeouts. At that rate it passes whether or not lanes are
// joined, so it doesn't test checker/lanes.stet's speed.

import causal { Operation }
import random
import /tests/store { Setup }
import /tests/timing { expect_all_hold, expect_within }

fn recorded(timeouts: F64) -> List<Operation> {
  var rng = random.new(1)
  setup = Setup { clients: 100, keys: 100, replicas: 5, final_readers: 3, timeouts }
  store.record(setup, 1_000_000, edit rng)
}

fn main() {
  (history, baseline) = (recorded(0.01), recorded(0.0))
  expect_within(
    "one write in a hundred times out",
    5,
    () => expect_all_hold(history),
    () => expect_all_hold(baseline),
    slack: 0ms,
    tries: 2,
  )
}
