// Checks that timed-out writes stay cheap when they're only read much later. Each history is timed
// against the same one with no marks.

import causal { Operation, final_read, read }
import /tests/timing { expect_all_hold, expect_within }
import /tests/workloads { loading, single_copy, with_timeouts }

fn compare(title: Str, history: [Operation], share: F64) {
  marked = with_timeouts(history, share)
  expect_within(title, 5, () => expect_all_hold(marked), () => expect_all_hold(history))
}

fn main() {
  keys = 500_000
  compare(
    "five clients read it all back",
    loading(5, keys) + List.filled_by(keys, n => read("c{n % 5}", "k{n}", "{n}")),
    0.1,
  )

  compare(
    "one client, and then final reads",
    loading(1, keys) + List.filled_by(keys, n => final_read("r", "k{n}", "{n}")),
    0.01,
  )

  compare("100 clients on a million keys", single_copy(100, 1_000_000, 1_000_000), 0.01)
}
