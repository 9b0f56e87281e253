import causal { DuplicateValue, Operation, final_read, read, timed_out_write, write }
import ./helpers { outline, positions, witness_for }

// Each of the eleven guarantees that a history breaks, with the outline of its witness.
fn violations(history: [Operation]) -> List<Text> {
  report = causal.check_convergence(history)
  expect report.causal == causal.check(history)
  report.causal.violations.map(found => "{found.guarantee.title}: {positions(found.witness.steps)}")
    + report.violations.map(found => "{found.guarantee.title}: {outline(found.witness)}")
}

test "a timed-out write can be read" {
  history = [timed_out_write("ann", "x", "1"), read("bo", "x", "1"), final_read("r1", "x", "1")]
  expect violations(history) == []
}

test "a timed-out write that was read follows its client's earlier ones, and shows its mark" {
  history = [
    write("ann", "x", "1"),
    timed_out_write("ann", "y", "2"),
    read("bo", "y", "2"),
    read("bo", "x", none),
  ]

  expect violations(history) == [
    "monotonic writes: 0 1 2 3",
    "no stale reads: 0 1 2 3",
    "causal consistency: 0 1 2 3",
    "one order of writes: causal 0 1 2 3",
  ]

  witness = witness_for(history, :monotonic_writes)
  expect witness.steps[1].operation.is_timed_out
  expect "{witness}" == """
    #3 finds nothing, though the write at #0 comes before it
                #0 ann writes "1" to x
      and later #1 ann writes "2" to y (timed out)
      seen when #2 bo reads "2" from y
      and later #3 bo finds nothing at x
    """
}

test "a final read shows that a timed-out write took effect" {
  history = [
    timed_out_write("ann", "x", "1"),
    final_read("r1", "x", "1"),
    final_read("r2", "x", none),
  ]
  expect violations(history) == [
    "final reads agree: 1 differs from 2",
    "no lost writes: 2 loses 0",
    "one order of writes: 2 loses 0",
  ]
}

test "a retry needs a fresh value, even if nobody reads it" {
  history = [timed_out_write("ann", "x", "1"), write("ann", "x", "1")]
  expect causal.check(history) fails DuplicateValue { value: "1", first: 0, second: 1 }
  expect causal.check_convergence(history) fails DuplicateValue { value: "1", first: 0, second: 1 }
}

test "the mark means nothing on a read" {
  history = [write("ann", "x", "1"), read("bo", "x", "1"), read("bo", "x", none)]
  var marked = copy history
  for edit operation in marked[1..] { operation.is_timed_out = true }
  expect "{causal.check_convergence(marked)}" == "{causal.check_convergence(history)}"
}
