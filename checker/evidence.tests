import ../causal { read, write }
import ./witness { Anomaly }

fn recorded() -> List<Operation> {
  [
    write("ann", "x", "1"),
    write("ann", "x", "2"),
    write("ann", "y", "3"),
    read("bo", "x", "2"),
    read("bo", "x", "1"),
    read("bo", "y", none),
    read("bo", "y", "1"),
  ]
}

fn claimed(anomaly: Anomaly, start: Size, links: [(Link, Size)]) -> Witness {
  operations = recorded()
  rest = links.map(((link, position)) => Step { link, position, operation: operations[position] })
  Witness {
    anomaly,
    steps: [Step { link: none, position: start, operation: operations[start] }] + rest,
  }
}

fn accepts(anomaly: Anomaly, start: Size, links: [(Link, Size)]) -> Bool {
  is_evidence(claimed(anomaly, start, links), recorded())
}

test "a chain only shows the anomaly that it has" {
  links: List<(Link, Size)> = [(:client_order, 1), (:read_of_write, 3), (:client_order, 4)]
  expect accepts(:overwritten_value(1), 0, links)
  expect not accepts(:overwritten_value(each(0, 2, 3, 4)), 0, links)
  expect not accepts(each(Anomaly.cycle, :missed_write, :invented_value), 0, links)
}

test "a missed write has to be to the key that was read" {
  expect not accepts(:missed_write, 1, [(:read_of_write, 3), (:client_order, 5)])
}

test "a link can't join two clients, run backward or read another value" {
  expect not accepts(:missed_write, 2, [(each(Link.all), 5)])
  expect not accepts(:cycle, 0, [(:client_order, 1), (:client_order, 0)])
  expect not accepts(:overwritten_value(1), 0, [(:client_order, 1), (:read_of_write, 4)])
}

test "one step is only a witness if its value is invented" {
  expect accepts(:invented_value, 6, [])
  expect not accepts(:invented_value, each(0..6), [])
  expect not accepts(:cycle, 0, [])
}

test "a witness has to quote the history" {
  var witness = claimed(:invented_value, 6, [])
  witness.steps[0].position = each(5, 7)
  expect not is_evidence(witness, recorded())
  expect not is_evidence(Witness { anomaly: :cycle, steps: [] }, recorded())
}
