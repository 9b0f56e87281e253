import causal { DuplicateValue, Guarantee, Step, Witness, read, write }
import ./helpers { broken, chain, witness_for }

test "an empty history keeps every guarantee" {
  report = causal.check([])
  guarantee = each(Guarantee.all)
  expect report.holds(guarantee) and report.verdict(guarantee) == :holds
}

test "a history with a duplicate value gets no verdicts" {
  expect causal.check([write("ann", "x", "1"), write("bo", "x", "1")]) fails DuplicateValue { .. }
}

test "the first read of an invented value is its own witness" {
  history = [write("ann", "x", "1"), read("bo", "x", "7"), read("cy", "y", "1")]
  expect broken(history) == [:no_invented_values]
  expect not causal.check(history).holds(:no_invented_values)
  expect witness_for(history, :no_invented_values) == Witness {
    anomaly: :invented_value,
    steps: [Step { link: none, position: 1, operation: read("bo", "x", "7") }],
  }
}

test "a read that's listed before its write isn't a cycle" {
  expect broken([read("bo", "x", "1"), write("ann", "x", "1")]) == []
}

test "reading your own write before you make it is a cycle" {
  history = [read("ann", "x", "1"), write("ann", "x", "1")]
  expect broken(history) == [:no_cycles]
  expect chain(history, :no_cycles) == [1, 0, 1]
}

test "two replies that answer each other are a cycle, and its witness skips what's between" {
  history = [
    read("ann", "y", "2"),
    write("ann", "z", "3"),
    read("ann", "z", "3"),
    write("ann", "x", "1"),
    read("bo", "x", "1"),
    write("bo", "y", "2"),
  ]

  witness = witness_for(history, :no_cycles)
  expect witness.anomaly == :cycle
  expect witness.steps.map(step => (step.link, step.position))
    == [(none, 5), (:read_of_write, 0), (:client_order, 3), (:read_of_write, 4), (:client_order, 5)]
}
