import causal { DuplicateValue, Operation, final_read, read, timed_out_write, write }
import random
import ./helpers { violations, witness_for }
import ./histories { causal_history, random_history, with_final_reads, with_random_timeouts }

test "a timed-out write can be read" {
  history = [timed_out_write("ann", "x", "1"), read("bo", "x", "1"), final_read("r1", "x", "1")]
  expect violations(history) == []
}

test "a timed-out write that was read follows its client's earlier ones, and shows its mark" {
  history = [
    write("ann", "x", "1"),
    timed_out_write("ann", "y", "2"),
    read("bo", "y", "2"),
    read("bo", "x", none),
  ]

  expect violations(history) == [
    "monotonic writes: 0 1 2 3",
    "no stale reads: 0 1 2 3",
    "causal consistency: 0 1 2 3",
    "one order of writes: causal 0 1 2 3",
  ]

  witness = witness_for(history, :monotonic_writes)
  expect witness.steps[1].operation.is_timed_out
  expect "{witness}" == """
    #3 finds nothing, though the write at #0 comes before it
                #0 ann writes "1" to x
      and later #1 ann writes "2" to y (timed out)
      seen when #2 bo reads "2" from y
      and later #3 bo finds nothing at x
    """
}

test "a witness skips a timed-out write that nobody read, and a read that came too early" {
  history = [
    write("ann", "x", "1"),
    timed_out_write("ann", "x", "never read"),
    timed_out_write("ann", "y", "2"),
    read("ann", "y", none),
    read("bo", "y", "2"),
    read("bo", "x", none),
  ]

  expect "{causal.check(history)}" == """
    read your writes: holds
    monotonic reads: holds
    monotonic writes: VIOLATED, since #5 finds nothing, though the write at #0 comes before it
                #0 ann writes "1" to x
      and later #2 ann writes "2" to y (timed out)
      seen when #4 bo reads "2" from y
      and later #5 bo finds nothing at x
    writes follow reads: holds
    no invented values: holds
    no cycles: holds
    no stale reads: VIOLATED, as shown for monotonic writes
    causal consistency: VIOLATED, as shown for monotonic writes
    """
}

test "a final read shows that a timed-out write took effect" {
  history = [
    timed_out_write("ann", "x", "1"),
    final_read("r1", "x", "1"),
    final_read("r2", "x", none),
  ]
  expect violations(history) == [
    "final reads agree: 1 differs from 2",
    "no lost writes: 2 loses 0",
    "one order of writes: 2 loses 0",
  ]
}

test "a retry needs a fresh value, even if nobody reads it" {
  history = [timed_out_write("ann", "x", "1"), write("ann", "x", "1")]
  expect causal.check(history) fails DuplicateValue { value: "1", first: 0, second: 1 }
  expect causal.check_convergence(history) fails DuplicateValue { value: "1", first: 0, second: 1 }
}

test "the mark means nothing on a read" {
  history = [write("ann", "x", "1"), read("bo", "x", "1"), read("bo", "x", none)]
  var marked = copy history
  for edit operation in marked[1..] { operation.is_timed_out = true }
  expect "{causal.check_convergence(marked)}" == "{causal.check_convergence(history)}"
}

test "a timed-out write that nobody read can't be missed or lost" {
  var history = [
    write("ann", "x", "1"),
    timed_out_write("ann", "x", "2"),
    read("ann", "x", "1"),
    final_read("r1", "x", "1"),
  ]

  expect violations(history) == []
  history[1] = write("ann", "x", "2")
  expect violations(history) == [
    "read your writes: 0 1 2",
    "no stale reads: 0 1 2",
    "causal consistency: 0 1 2",
    "no lost writes: 3 loses 0 1",
    "one order of writes: causal 0 1 2",
  ]
}

test "a timed-out write can be lost once it's read, wherever that is in the list" {
  writes: List<Operation> = [write("ann", "x", "1"), timed_out_write("ann", "x", "2")]
  (seen, last) = (read("bo", "x", "2"), final_read("r1", "x", "1"))
  expect violations(writes + [seen, last])
    == ["no lost writes: 3 loses 0 1", "one order of writes: 3 loses 0 1"]
  expect violations([seen, last] + writes)
    == ["no lost writes: 1 loses 2 3", "one order of writes: 1 loses 2 3"]
  expect violations(writes + [last]) == []
}

test "a timed-out write that nobody read keeps its position, and isn't its key's first write" {
  history = [timed_out_write("ann", "x", "1"), write("bo", "x", "2"), final_read("r1", "x", none)]
  expect violations(history) == ["no lost writes: 2 loses 1", "one order of writes: 2 loses 1"]
}

test "a read of its value from another key doesn't show that a timed-out write took effect" {
  history = [timed_out_write("ann", "x", "1"), read("bo", "y", "1"), final_read("r1", "x", none)]
  expect violations(history)
    == ["no invented values: 1", "causal consistency: 1", "one order of writes: causal 1"]
}

test "a timed-out write may take effect after its client's next read" {
  history = [
    timed_out_write("ann", "x", "1"),
    read("ann", "x", none),
    read(each("ann", "bo"), "x", "1"),
  ]
  expect violations(history) == []
}

test "a timed-out write may take effect after its client's next write" {
  history = [
    timed_out_write("ann", "x", "1"),
    write("ann", "y", "2"),
    read("bo", "y", "2"),
    read("bo", "x", none),
    read("bo", "x", "1"),
  ]

  expect violations(history) == []
}

test "either a timed-out write or its retry may win" {
  retry = if each(false, true) { write("ann", "x", "2") } else { timed_out_write("ann", "x", "2") }
  (loser, winner) = if each(false, true) { ("1", "2") } else { ("2", "1") }
  history = [
    timed_out_write("ann", "x", "1"),
    retry,
    read("bo", "x", loser),
    final_read("r1", "x", winner),
  ]
  expect violations(history) == []
}

test "once its client has read a timed-out write, it mustn't be missed" {
  history = [timed_out_write("ann", "x", "1"), read("ann", "x", "1"), read("ann", "x", none)]
  expect violations(history) == [
    "monotonic reads: 0 1 2",
    "no stale reads: 0 1 2",
    "causal consistency: 0 1 2",
    "one order of writes: causal 0 1 2",
  ]
}

test "a client's own order goes on past a timed-out write" {
  history = [
    write("ann", "x", "1"),
    timed_out_write("ann", "y", "2"),
    read("ann", "x", none),
    read("bo", "y", "2"),
  ]

  expect violations(history)[0] == "read your writes: 0 2"
}

test "a timed-out write can't take effect before it's made" {
  expect violations([read("ann", "x", "1"), timed_out_write("ann", "x", "1")])
    == ["no cycles: 1 0 1", "causal consistency: 1 0 1", "one order of writes: causal 1 0 1"]
}

// The printed report, with each position replaced by its entry in `renumbered`.
fn report_words(history: [Operation], renumbered: [Int]) -> List<Text> {
  "{causal.check_convergence(history)}".words().map(word => {
    number = word.strip_prefix("#") else return "{word}"
    "#{renumbered[number.trim_suffix(",").to_int() else panic("{word} isn't a position")]}"
  })
}

test "leaving out the timed-out writes that nobody read only changes the positions" (seed: u64) {
  var rng = random.new(seed)
  faulty = with_final_reads(random_history(edit rng), edit rng)
  for unmarked in [faulty, causal_history(30, edit rng)] {
    history = with_random_timeouts(unmarked, edit rng)
    all = List.filled_by(history.size, at => at)
    kept = all.filter(at => match history[at].action {
      :write(value) if history[at].is_timed_out =>
        history.any(other => other.key == history[at].key and other.action == :read(value))
      else => true
    })

    expect report_words(history, all) == report_words(kept.map(at => history[at]), kept)
  }
}
