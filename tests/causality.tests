import causal { DuplicateValue, Guarantee, Step, Witness, read, write }
import ./helpers { broken, chain, witness_for }

test "an empty history keeps every guarantee" {
  report = causal.check([])
  guarantee = each(Guarantee.all)
  expect report.holds(guarantee) and report.verdict(guarantee) == :holds
}

test "a history with a duplicate value gets no verdicts" {
  expect causal.check([write("ann", "x", "1"), write("bo", "x", "1")]) fails DuplicateValue { .. }
}

test "the first read of an invented value is its own witness" {
  history = [write("ann", "x", "1"), read("bo", "x", "7"), read("cy", "y", "1")]
  expect broken(history) == [:no_invented_values]
  expect not causal.check(history).holds(:no_invented_values)
  expect witness_for(history, :no_invented_values) == Witness {
    anomaly: :invented_value,
    steps: [Step { link: none, position: 1, operation: read("bo", "x", "7") }],
  }
}
