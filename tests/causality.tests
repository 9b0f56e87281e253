import causal { DuplicateValue, Guarantee, Operation, Step, Witness, read, write }
import ./helpers { broken, chain, witness_for }

test "an empty history keeps every guarantee" {
  report = causal.check([])
  guarantee = each(Guarantee.all)
  expect report.holds(guarantee) and report.verdict(guarantee) == :holds
}

test "a history with a duplicate value gets no verdicts" {
  expect causal.check([write("ann", "x", "1"), write("bo", "x", "1")]) fails DuplicateValue { .. }
}

test "the first read of an invented value is its own witness" {
  history = [write("ann", "x", "1"), read("bo", "x", "7"), read("cy", "y", "1")]
  expect broken(history) == [:no_invented_values, :causal_consistency]
  expect not causal.check(history).holds(:no_invented_values)
  expect witness_for(history, :no_invented_values) == Witness {
    anomaly: :invented_value,
    steps: [Step { link: none, position: 1, operation: read("bo", "x", "7") }],
  }
}

test "a read that's listed before its write isn't a cycle" {
  expect broken([read("bo", "x", "1"), write("ann", "x", "1")]) == []
}

test "reading your own write before you make it is a cycle" {
  history = [read("ann", "x", "1"), write("ann", "x", "1")]
  expect broken(history) == [:no_cycles, :causal_consistency]
  expect chain(history, :no_cycles) == [1, 0, 1]
}

test "two replies that answer each other are a cycle, and its witness skips what's between" {
  history = [
    read("ann", "y", "2"),
    write("ann", "z", "3"),
    read("ann", "z", "3"),
    write("ann", "x", "1"),
    read("bo", "x", "1"),
    write("bo", "y", "2"),
  ]

  witness = witness_for(history, :no_cycles)
  expect witness.anomaly == :cycle
  expect witness.steps.map(step => (step.link, step.position))
    == [(none, 5), (:read_of_write, 0), (:client_order, 3), (:read_of_write, 4), (:client_order, 5)]
}

test "nobody may see a reply before the post that it answers" {
  history = [
    write("ann", "post", "lost my ring"),
    read("bo", "post", "lost my ring"),
    write("bo", "reply", "found it"),
    read("cy", "reply", "found it"),
    read("cy", "post", none),
  ]

  expect witness_for(history, :causal_consistency).anomaly == :missed_write
  expect chain(history, :causal_consistency) == [0, 1, 2, 3, 4]
  expect broken(history[..4]) == []
}

test "a value that another client overwrote is stale, at the end of a chain of any length" {
  history = [
    write("ann", "x", "1"),
    read("bo", "x", "1"),
    write("bo", "x", "2"),
    write("bo", "y", "3"),
    read("cy", "y", "3"),
    write("cy", "z", "4"),
    read("di", "z", "4"),
    read("di", "x", "1"),
  ]

  expect broken(history) == [:no_stale_reads, :causal_consistency]
  expect witness_for(history, :no_stale_reads).anomaly == :overwritten_value(2)
  expect chain(history, :no_stale_reads) == [0, 1, 2, 3, 4, 5, 6, 7]
}

test "two writes with no causal link may be seen in either order" {
  history = [
    write("ann", "x", "1"),
    write("bo", "x", "2"),
    read("cy", "x", "1"),
    read("cy", "x", "2"),
    read("di", "x", "2"),
    read("di", "x", "1"),
    read("ann", "x", "2"),
    read("bo", "x", "1"),
    read("cy", "x", "1"),
  ]

  expect broken(history) == []
}

test "a client that has seen nothing may lag behind, whatever comes before it in the list" {
  writes: List<Operation> = [write("ann", "x", "1"), write("ann", "x", "2")]
  expect broken(writes + [read("bo", "x", none), read("bo", "x", "1")]) == []
}

test "a witness skips the rest of a long session" {
  var history = List.filled_by(500, n => write("ann", "x", "{n}"))
  history.push(read("bo", "x", "499"))
  history.grow_by(500, read("bo", "y", none))
  history.push(read("bo", "x", "0"))
  expect chain(history, :no_stale_reads) == [0, 499, 500, 1001]
}

test "causal consistency gets the shortest of the witnesses" {
  history = [write("ann", "x", "1"), read("ann", "x", none), read("bo", "x", "7")]
  expect chain(history, :no_stale_reads) == [0, 1]
  expect chain(history, :causal_consistency) == [2]
}

test "a cycle doesn't make a client's latest write older than its earlier ones" {
  cyclic: List<Operation> = [read("ann", "x", "2"), write("ann", "x", "1"), write("ann", "x", "2")]
  expect broken(cyclic + [read("ann", "x", "2")]) == [:no_cycles, :causal_consistency]
  expect chain(cyclic + [read("ann", "x", "1")], :no_stale_reads) == [1, 2, 3]
}
