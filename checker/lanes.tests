import ../causal { Operation, read, timed_out_write, write }
import ./history { link_reads }

// For each operation, the first one in its lane.
fn lane_starts(history: [Operation]) -> List<Int?> {
  lanes = Order(history, link_reads(history)).lanes
  lanes.map(lane => lanes.find(lane))
}

test "two timed-out writes share a lane if the first leads to the second" {
  history = [
    timed_out_write("ann", "x", "1"),
    read("bo", "x", "1"),
    write("bo", "y", "2"),
    read("ann", "y", "2"),
    timed_out_write("ann", "x", "3"),
    read("bo", "x", "3"),
  ]

  expect lane_starts(history) == [0, 1, 1, 3, 0, 1]
}

test "they don't if their client only learns of the first afterward" {
  history = [
    timed_out_write("ann", "x", "1"),
    timed_out_write("ann", "x", "2"),
    read("ann", "x", "1"),
    read("ann", "x", "2"),
    timed_out_write("ann", "x", "3"),
    timed_out_write("ann", "x", "4"),
    timed_out_write("ann", "x", "5"),
    read("bo", "x", "3"),
    read("bo", "x", "4"),
    read("bo", "x", "5"),
  ]

  expect lane_starts(history) == [0, 1, 2, 2, 0, 1, 6, 7, 7, 7]
}
