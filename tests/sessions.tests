import causal { Guarantee, Operation, read, write }
import ./helpers { broken, chain }

// The session guarantees that a history breaks. Any of them makes it causally inconsistent too.
fn broken_sessions(history: [Operation]) -> List<Guarantee> {
  all = broken(history)
  expect all.last_items(2) == [:no_stale_reads, :causal_consistency]
  all[..all.size - 2]
}

test "a client that finds nothing where it wrote hasn't read its writes" {
  history = [write("ann", "x", "1"), read("ann", "x", none)]
  expect broken_sessions(history) == [:read_your_writes]
  expect chain(history, :read_your_writes) == [0, 1]
}

test "a client that gets back the value that it replaced hasn't read its writes" {
  history = [
    write("bo", "x", "1"),
    read("ann", "x", "1"),
    write("ann", "x", "2"),
    read("ann", "x", "1"),
  ]
  expect broken_sessions(history) == [:read_your_writes]
  expect chain(history, :read_your_writes) == [0, 1, 2, 3]
}

test "a client may read someone else's write in place of its own, unless that one is older" {
  expect broken([write("bo", "x", "1"), write("ann", "x", "2"), read("ann", "x", "1")]) == []
}

test "a value that disappears is a backward read" {
  history = [write("ann", "x", "1"), read("bo", "x", "1"), read("bo", "x", none)]
  expect broken_sessions(history) == [:monotonic_reads]
  expect chain(history, :monotonic_reads) == [0, 1, 2]
}

test "a backward read's witness shows why its value is the older one" {
  history = [
    write("ann", "x", "1"),
    write("ann", "y", "2"),
    read("bo", "y", "2"),
    write("bo", "x", "3"),
    read("cy", "x", "3"),
    read("cy", "x", "1"),
  ]

  expect broken_sessions(history) == [:monotonic_reads]
  expect chain(history, :monotonic_reads) == [0, 1, 2, 3, 4, 5]
}

test "an unrelated write that's read in between doesn't hide a backward read" {
  history = [
    write("ann", "x", "1"),
    write("ann", "x", "2"),
    write("bo", "x", "3"),
    read("cy", "x", "2"),
    read("cy", "x", "3"),
    read("cy", "x", "1"),
  ]

  expect chain(history, :monotonic_reads) == [0, 1, 3, 5]
}

test "seeing a client's second write without its first breaks monotonic writes" {
  history = [
    write("ann", "x", "1"),
    write("ann", "y", "2"),
    read("bo", "y", "2"),
    read("bo", "x", none),
  ]
  expect broken_sessions(history) == [:monotonic_writes]
  expect chain(history, :monotonic_writes) == [0, 1, 2, 3]
}

test "so does seeing its two writes to one key in the wrong order" {
  history = [
    write("ann", "x", "1"),
    write("ann", "x", "2"),
    read("bo", "x", "2"),
    read("bo", "x", "1"),
  ]
  expect broken_sessions(history) == [:monotonic_reads, :monotonic_writes]
  expect chain(history, :monotonic_writes) == [0, 1, 2, 3]
}

test "seeing a reply without its post breaks writes follow reads" {
  history = [
    write("ann", "post", "1"),
    read("bo", "post", "1"),
    write("bo", "reply", "2"),
    read("cy", "reply", "2"),
    read("cy", "post", none),
  ]

  expect broken_sessions(history) == [:writes_follow_reads]
  expect chain(history, :writes_follow_reads) == [0, 1, 2, 3, 4]
}

test "so does seeing an edit and then the value that was edited" {
  history = [
    write("ann", "x", "1"),
    read("bo", "x", "1"),
    write("bo", "x", "2"),
    read("cy", "x", "2"),
    read("cy", "x", "1"),
  ]

  expect broken_sessions(history) == [:monotonic_reads, :writes_follow_reads]
  expect chain(history, :writes_follow_reads) == [0, 1, 2, 3, 4]
}

test "a write needn't follow what its client only read afterward" {
  history = [
    write("ann", "post", "1"),
    write("bo", "reply", "2"),
    read("bo", "post", "1"),
    read("cy", "reply", "2"),
    read("cy", "post", none),
  ]

  expect broken(history) == []
}

test "a backward read's witness takes the nearest overwrite, however the logs were joined" {
  // Each client adds one to a counter. A watcher sees every value, and then the first again.
  var logs = List.filled_by(1000, n => [read("c{n}", "x", "{n}"), write("c{n}", "x", "{n + 1}")])
  if each(false, true) { logs.reverse() }
  var history: List<Operation> = [write("ann", "x", "0")]
  for log in logs { history.extend(log) }
  for n in 1..=1000 { history.push(read("watcher", "x", "{n}")) }
  history.push(read("watcher", "x", "0"))
  expect chain(history, each(Guarantee.monotonic_reads, :writes_follow_reads)).size == 5
}
