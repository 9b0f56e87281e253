// Times convergence when a writer never reads, and another client reads each of its values. Each
// write then overrules every timed-out write before it.

import /tests/timing { expect_all_hold, expect_within }
import /tests/workloads { watched, with_timeouts }

fn main() {
  history = watched(1, 1_000_000)
  marked = with_timeouts(history, 0.01)
  expect_within("two clients", 20, () => expect_all_hold(marked), () => expect_all_hold(history))
}
