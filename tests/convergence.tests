import causal {
  ConvergenceGuarantee, DuplicateValue, Guarantee, Operation, final_read, read, timed_out_write,
  write,
}
import ./helpers { outline, positions }

// The outline of a guarantee's witness, if it has one.
fn verdict(history: [Operation], guarantee: ConvergenceGuarantee) -> Text {
  match causal.check_convergence(history).verdict(guarantee) {
    :holds => "holds"
    :violated(witness) => outline(witness)
  }
}

// The verdicts on convergence, for a history that breaks none of the eight.
fn verdicts(history: [Operation]) -> List<Text> {
  expect causal.check_convergence(history).causal.violations.is_empty()
  ConvergenceGuarantee.all.map(guarantee => verdict(history, guarantee))
}

fn all_hold(history: [Operation]) -> Bool { verdicts(history).all(text => text == "holds") }

// What's printed after the eight verdicts.
fn printed(history: [Operation]) -> Text {
  "{causal.check_convergence(history)}".strip_prefix("{causal.check(history)}\n")
    else panic("the eight verdicts come first")
}

fn two_writes() -> List<Operation> { [write("ann", "x", "1"), write("bo", "x", "2")] }

fn back_and_forth() -> List<Operation> { ["1", "2", "1"].map(value => read("cy", "x", value)) }

test "final reads have to agree, on either of two unrelated writes" {
  history = two_writes() + [final_read("r1", "x", "1"), final_read("r2", "x", "2")]
  expect verdicts(history) == ["2 differs from 3", "holds", "2 differs from 3"]
  expect printed(history) == """
    final reads agree: VIOLATED, since the final reads #2 and #3 of one key differ
                #2 r1 reads "1" from x
                #3 r2 reads "2" from x
    no lost writes: holds
    one order of writes: VIOLATED, as shown for final reads agree
    """

  winner = each("1", "2")
  expect all_hold(two_writes() + [final_read("r1", "x", winner), final_read("r2", "x", winner)])
}

test "the first final read that differs is shown with its key's first" {
  history = two_writes() + [
    write("ann", "y", "3"),
    final_read("r1", "y", "3"),
    read("r2", "x", "2"),
    final_read("r1", "x", "1"),
    final_read("r3", "x", "1"),
    final_read("r4", "x", "2"),
    final_read("r4", "y", none),
  ]

  expect verdict(history, :final_reads_agree) == "5 differs from 7"
}

test "finding nothing differs from any value, and invented values are compared too" {
  answers: List<Text?> = [none, "", "a"]
  (first, other) = (answers[each(0..3)], answers[each(0..3)])
  history = [final_read("r1", "x", first), final_read("r2", "x", other)]
  expect (verdict(history, :final_reads_agree) == "holds") == (first == other)
}

test "a final read mustn't return an overwritten value, though an ordinary one may" {
  writes: List<Operation> = [write("ann", "x", "1"), read("bo", "x", "1"), write("bo", "x", "2")]
  history = writes + [final_read("r1", "x", "1")]
  expect verdicts(history) == ["holds", "3 loses 0 1 2", "3 loses 0 1 2"]
  expect printed(history) == """
    final reads agree: holds
    no lost writes: VIOLATED, since the final read #3 returns the value of #0, which #2 overwrote
                #0 ann writes "1" to x
      seen when #1 bo reads "1" from x
      and later #2 bo writes "2" to x
                #3 r1 reads "1" from x
    one order of writes: VIOLATED, as shown for no lost writes
    """

  expect all_hold(writes + [read("r1", "x", "1")])
}

test "a final read mustn't find nothing at a key that's written, even later in the list" {
  history = [final_read("r1", "y", none), final_read("r1", "x", none), write("ann", "x", "1")]
  expect verdicts(history) == ["holds", "1 loses 2", "1 loses 2"]
  expect verdicts(history + [write("bo", "x", "2")]) == ["holds", "1 loses 2", "1 loses 2"]
  expect printed(history) == """
    final reads agree: holds
    no lost writes: VIOLATED, since the final read #1 finds nothing, though #2 wrote to that key
                #2 ann writes "1" to x
                #1 r1 finds nothing at x
    one order of writes: VIOLATED, as shown for no lost writes
    """
}

test "a lost write's chain goes to the nearest one" {
  history = [
    write("ann", "x", "1"),
    read("bo", "x", "1"),
    write("bo", "x", "2"),
    write("ann", "x", "3"),
    final_read("r1", "x", "1"),
  ]

  expect verdict(history, :no_lost_writes) == "4 loses 0 3"
}

test "in a cycle, only a client's own later write can be lost" {
  history = [
    read("ann", "x", "2"),
    write("ann", "x", "1"),
    read("bo", "x", "1"),
    write("bo", "x", "2"),
    final_read("r1", "x", "1"),
  ]

  expect verdict(history, :no_lost_writes) == "holds"
  expect verdict(history + [write("ann", "x", "3")], :no_lost_writes) == "4 loses 1 5"
}

test "reading 1, 2, 1 breaks one order of writes, and nothing else" {
  history = two_writes() + back_and_forth()
  expect verdicts(history) == ["holds", "holds", "seen 0 2 3, seen 1 3 4"]
  expect printed(history) == """
    final reads agree: holds, as there were no final reads to judge
    no lost writes: holds, as there were no final reads to judge
    one order of writes: VIOLATED, since no ranking of the writes lets each read return the highest that it saw
      #0 must rank below #1, since #3 had seen it, and returned the value of #1
                #0 ann writes "1" to x
      seen when #2 cy reads "1" from x
      and later #3 cy reads "2" from x
      #1 must rank below #0, since #4 had seen it, and returned the value of #0
                #1 bo writes "2" to x
      seen when #3 cy reads "2" from x
      and later #4 cy reads "1" from x
      so #0 would have to rank below itself
    """

  expect all_hold(history[..4])
  expect "{causal.check(history)}" == Guarantee.all.map(each => "{each.title}: holds").join("\n")
}

test "two writers can't each see the other's write win" {
  history = two_writes() + [read("ann", "x", "2"), read("bo", "x", "1")]
  expect verdicts(history) == ["holds", "holds", "seen 0 2, seen 1 3"]
}

test "one ranking has to serve all the keys" {
  history: List<Operation> = [
    write("ann", "x", "1"),
    write("ann", "y", "2"),
    write("bo", "y", "3"),
    write("bo", "x", "4"),
    final_read("r1", "x", "1"),
  ]

  crossed = history + [final_read("r1", "y", "3")]
  expect verdicts(crossed) == ["holds", "holds", "leads 0 1, final 1 5, leads 2 3, final 3 4"]
  expect printed(crossed) == """
    final reads agree: holds
    no lost writes: holds
    one order of writes: VIOLATED, since no ranking of the writes lets each read return the highest that it saw
      #0 must rank below #1, since it leads to that write
                #0 ann writes "1" to x
      and later #1 ann writes "2" to y
      #1 must rank below #2, since the final read #5 had seen every write, and returned the value of #2
                #1 ann writes "2" to y
                #5 r1 reads "3" from y
      #2 must rank below #3, since it leads to that write
                #2 bo writes "3" to y
      and later #3 bo writes "4" to x
      #3 must rank below #0, since the final read #4 had seen every write, and returned the value of #0
                #3 bo writes "4" to x
                #4 r1 reads "1" from x
      so #0 would have to rank below itself
    """

  expect all_hold(history + [final_read("r1", "y", "2")])
}

test "a stale read breaks one order of writes, while the final reads are right" {
  history = [
    write("ann", "x", "1"),
    read("ann", "x", none),
    final_read("r1", "x", "1"),
    final_read("r2", "x", "1"),
  ]

  violations = causal.check_convergence(history).causal.violations
  expect violations.map(violation => violation.guarantee)
    == [:read_your_writes, :no_stale_reads, :causal_consistency]
  expect violations.all(violation => positions(violation.witness.steps) == "0 1")
  expect verdict(history, :one_order_of_writes) == "causal 0 1"
  expect printed(history) == """
    final reads agree: holds
    no lost writes: holds
    one order of writes: VIOLATED, as shown for read your writes
    """
}

test "one order of writes takes a causal witness first, and then a lost write" {
  history = two_writes() + [final_read("r1", "x", "1"), final_read("r2", "x", none)]
  expect verdicts(history) == ["2 differs from 3", "3 loses 0", "3 loses 0"]
  expect verdict(history + [read("bo", "x", none)], :one_order_of_writes) == "causal 1 4"
}

test "the report says if there were no final reads, and a marked write isn't one" {
  history = two_writes().map(operation => Operation { ..operation, is_final: true })
  expect printed(history) == """
    final reads agree: holds, as there were no final reads to judge
    no lost writes: holds, as there were no final reads to judge
    one order of writes: holds
    """

  expect printed(history + [final_read("r1", "x", "1")]) == """
    final reads agree: holds
    no lost writes: holds
    one order of writes: holds
    """
}

test "a value that's written twice is refused when convergence is asked for too" {
  expect causal.check_convergence(two_writes() + [write("cy", "y", "1")]) fails DuplicateValue {
    value: "1",
    first: 0,
    second: 2,
  }
}

test "a loop gives a final read in place of a chain that shows the same" {
  history =
    two_writes() + back_and_forth() + [final_read("r1", "x", "2"), final_read("r2", "x", "2")]
  expect verdicts(history) == ["holds", "holds", "final 0 5, seen 1 3 4"]
}

test "a loop may start at a write that timed out" {
  history = [timed_out_write("ann", "x", "1"), write("ann", "x", "2")] + back_and_forth()
  expect verdicts(history) == ["holds", "holds", "seen 0 2 3, seen 1 3 4"]
  expect printed(history).lines()[4].trim() == `#0 ann writes "1" to x (timed out)`
}

test "all eleven hold of an empty history" {
  expect all_hold([])
  expect causal.check_convergence([]).keys_without_final_read.is_empty()
  expect printed([]) == """
    final reads agree: holds, as there were no final reads to judge
    no lost writes: holds, as there were no final reads to judge
    one order of writes: holds
    """
}
