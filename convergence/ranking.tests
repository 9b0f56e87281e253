import ../causal { Operation, final_read, read, write }
import ../checker/history { link_reads }

fn loop_start(history: [Operation]) -> Size? {
  order = Order(history, link_reads(history))
  find_loop_start(order, Demands(order))
}

test "two writes can be ranked unless each overrules the other" {
  history: List<Operation> = [write("ann", "x", "1"), write("bo", "x", "2"), read("ann", "x", "2")]
  expect loop_start(history) == none
  expect loop_start(history + [read("cy", "x", "1")]) == none
  expect loop_start(history + [read("bo", "x", "1")]) == 0
  expect loop_start(history + [final_read("cy", "x", "1")]) == 0
}

test "a loop starts at its earliest cause, wherever the search meets it" {
  history = [
    write("bo", "y", "1"),
    read("bo", "z", "post"),
    write("ann", "x", "2"),
    write("ann", "z", "post"),
    write("bo", "x", "3"),
    write("cy", "y", "4"),
    read("cy", "y", "1"),
  ]

  expect loop_start(history) == none
  expect loop_start([read("di", "z", "post")] + history[..] + [final_read("r1", "x", "2")]) == 3
}

test "the search can go deeper than the call stack" {
  size = 30_000
  writes = List.filled_by(size, n => write("ann", "x", "{n}"))
  expect loop_start([read("bo", "x", "{size - 1}")] + writes) == none
}
