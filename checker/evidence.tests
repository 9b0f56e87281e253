import ../causal { read, timed_out_write, write }
import ./witness { Anomaly }

fn recorded() -> List<Operation> {
  [
    write("ann", "x", "1"),
    write("ann", "x", "2"),
    write("ann", "y", "3"),
    read("bo", "x", "2"),
    read("bo", "x", "1"),
    read("bo", "y", none),
    read("bo", "y", "1"),
  ]
}

fn claimed(anomaly: Anomaly, start: Size, links: [(Link, Size)]) -> Witness {
  operations = recorded()
  rest = links.map(((link, position)) => Step { link, position, operation: operations[position] })
  Witness {
    anomaly,
    steps: [Step { link: none, position: start, operation: operations[start] }] + rest,
  }
}

fn accepts(anomaly: Anomaly, start: Size, links: [(Link, Size)]) -> Bool {
  is_evidence(claimed(anomaly, start, links), recorded())
}

test "a chain only shows the anomaly that it has" {
  links: List<(Link, Size)> = [(:client_order, 1), (:read_of_write, 3), (:client_order, 4)]
  expect accepts(:overwritten_value(1), 0, links)
  expect not accepts(:overwritten_value(each(0, 2, 3, 4)), 0, links)
  expect not accepts(each(Anomaly.cycle, :missed_write, :invented_value), 0, links)
}

test "a missed write has to be to the key that was read" {
  expect not accepts(:missed_write, 1, [(:read_of_write, 3), (:client_order, 5)])
}

test "a link can't join two clients, run backward or read another value" {
  expect not accepts(:missed_write, 2, [(each(Link.all), 5)])
  expect not accepts(:cycle, 0, [(:client_order, 1), (:client_order, 0)])
  expect not accepts(:overwritten_value(1), 0, [(:client_order, 1), (:read_of_write, 4)])
}

test "a link of client order can't start at a write that timed out" {
  has_timed_out = each(false, true)
  first = if has_timed_out { timed_out_write("ann", "x", "1") } else { write("ann", "x", "1") }
  history = [first, read("ann", "x", none)]
  steps = [
    Step { link: none, position: 0, operation: history[0] },
    Step { link: :client_order, position: 1, operation: history[1] },
  ]

  expect is_evidence(Witness { anomaly: :missed_write, steps }, history) == not has_timed_out
}

test "one step is only a witness if its value is invented" {
  expect accepts(:invented_value, 6, [])
  expect not accepts(:invented_value, each(0..6), [])
  expect not accepts(:cycle, 0, [])
}

test "a witness has to quote the history" {
  var witness = claimed(:invented_value, 6, [])
  witness.steps[0].position = each(5, 7)
  expect not is_evidence(witness, recorded())
  expect not is_evidence(Witness { anomaly: :cycle, steps: [] }, recorded())
}

// The guarantees that a witness could be filed under, apart from causal consistency. Only its links
// matter here.
fn opposed(anomaly: Anomaly, links: [Link]) -> List<Guarantee> {
  witness = claimed(anomaly, 0, links.map(link => (link, Size(0))))
  expect is_against(witness, :causal_consistency)
  Guarantee.all[..7].filter(guarantee => is_against(witness, guarantee))
}

const later = Link.client_order
const seen = Link.read_of_write

test "a missed write only counts against the session guarantee whose links it has" {
  expect opposed(:missed_write, [later]) == [:read_your_writes, :no_stale_reads]
  expect opposed(:missed_write, [seen, later]) == [:monotonic_reads, :no_stale_reads]
  expect opposed(:missed_write, [later, seen, later]) == [:monotonic_writes, :no_stale_reads]
  expect opposed(:missed_write, [seen, later, seen, later])
    == [:writes_follow_reads, :no_stale_reads]
  expect opposed(:missed_write, [later, seen, later, seen, later]) == [:no_stale_reads]
}

test "a backward read breaks more if the overwrite followed straight from the older write" {
  expect opposed(:overwritten_value(1), [later, seen, later])
    == [:monotonic_reads, :monotonic_writes, :no_stale_reads]
  expect opposed(:overwritten_value(2), [seen, later, seen, later])
    == [:monotonic_reads, :writes_follow_reads, :no_stale_reads]
  expect opposed(:overwritten_value(3), [later, seen, later, seen, later])
    == [:monotonic_reads, :no_stale_reads]
}

test "a cycle or an invented value counts against no other guarantee" {
  expect opposed(:cycle, [seen, later]) == [:no_cycles]
  expect opposed(:invented_value, []) == [:no_invented_values]
}
