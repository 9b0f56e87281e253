import causal { final_read, read, write }
import random
import ./helpers { broken }
import ./histories { random_history, with_final_reads }

test "to the eight verdicts, a final read has only seen what leads to it" {
  expect broken([write("ann", "x", "1"), final_read("r1", "x", none)]) == []
  expect broken([write("ann", "x", "1"), final_read("ann", "x", none)])
    == [:read_your_writes, :no_stale_reads, :causal_consistency]
}

test "marking reads as final changes none of the eight verdicts or their witnesses" (seed: u64) {
  var rng = random.new(seed)
  history = random_history(edit rng)
  marked = with_final_reads(history, edit rng)
  var expected = causal.check(history)
  expect "{causal.check(marked)}" == "{expected}"

  // A step quotes its operation as it was given.
  for edit violation in expected.violations {
    for edit step in violation.witness.steps { step.operation = marked[step.position] }
  }

  expect causal.check(marked) == expected
}
