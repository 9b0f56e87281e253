// Where a history has several loops of writes, the order of the searches picks one. No claim says
// which, so this keeps a tester's report from changing when the searches are tuned.

import causal { Operation, read }
import random
import ./helpers { violations }
import ./histories { interleaved }
import ./workloads { watched, with_timeouts }

// Every write times out. One client reads them in order, and 40 others each read three at random.
fn tangle(seed: u64) -> List<Operation> {
  var rng = random.new(seed), history = with_timeouts(watched(3, 400), 1.0)
  for n in 0..120 { history.push(read("d{n / 3}", "x", "{rng.below(200)}")) }
  interleaved(history, edit rng)
}

test "the loop that's shown among several batches of timed-out writes stays the same" {
  expect [1, 2, 3, 4, 5].flat_map(seed => violations(tangle(u64(seed)))) == [
    "one order of writes: seen 1 15 56, seen 16 475 487, seen 4 9 15",
    "one order of writes: seen 1 13 473, seen 475 24 57",
    "one order of writes: seen 2 4 206, seen 211 200 440",
    "one order of writes: seen 0 4 142, seen 138 143 370",
    "one order of writes: seen 313 32 304, seen 10 5 372",
  ]
}
