import ../causal { Operation, final_read, read, timed_out_write, write }
import ./history { link_reads }

fn batch_sizes(history: [Operation]) -> List<Int> {
  batches_of(Order(history, link_reads(history))).map(batch => batch.writes.size)
}

test "timed-out writes fill up batches, and a client's other writes have their own" {
  history = [write("ann", "x", "first")]
    + List.filled_by(130, n => timed_out_write("ann", "x", "{n}"))
    + List.filled_by(130, n => read("bo", "x", "{n}"))
  expect batch_sizes(history) == [1, 64, 64, 2]
}

test "a timed-out write is left out until a read disputes it" {
  history: List<Operation> = [
    read("ann", "x", none),
    timed_out_write("ann", "x", "1"),
    read("bo", "x", "1"),
  ]
  expect batch_sizes(history) == []
  expect batch_sizes(history + [read("bo", "x", none)]) == [1]
  expect batch_sizes([final_read("r1", "x", "gone")] + history) == [1]
}
