// Follows the README's advice on recording a history. If that advice changes, so must `recorded`.

import causal { Operation, read, write }
import ./helpers { broken }

// The store held this value at every key before the test began.
const starting_value = "0"

// The history for what some clients saw of a store that didn't start out empty.
fn recorded(observed: [Operation]) -> List<Operation> {
  [write("setup", "x", starting_value)] + observed
}

test "a client that gets the starting value back after its own write hasn't read its writes" {
  history = recorded([write("ann", "x", "1"), read("ann", "x", starting_value)])
  expect broken(history) == [:read_your_writes, :no_stale_reads, :causal_consistency]
}

test "a store that loses its starting data is caught" {
  expect broken(recorded([read("ann", "x", none)])).has(:causal_consistency)
}
