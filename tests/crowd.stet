// Hides a few clients in a crowd. The crowd uses their keys, but neither group reads the other's
// writes. So if the crowd does nothing wrong, the report has to be the one that the few get alone.

import causal { Guarantee, Operation, Report, read, write }

// A short history whose last read breaks the guarantee. No other read does anything wrong.
pub fn lone_violation(guarantee: Guarantee) -> List<Operation> {
  post = write("ann", "k0", "post")
  reply: List<Operation> = [read("bo", "k0", "post"), write("bo", "k1", "reply")]
  second_reply: List<Operation> = [read("cy", "k1", "reply"), write("cy", "k2", "second reply")]
  match guarantee {
    :read_your_writes => [post, read("ann", "k0", none)]
    :monotonic_reads => [post, read("bo", "k0", "post"), read("bo", "k0", none)]
    :monotonic_writes => [
      post,
      write("ann", "k1", "more"),
      read("bo", "k1", "more"),
      read("bo", "k0", none),
    ]
    :writes_follow_reads => [post] + reply + [read("cy", "k1", "reply"), read("cy", "k0", none)]
    :no_invented_values => [post, read("bo", "k1", "post")]
    :no_cycles => [post, read("bo", "k1", "reply"), write("bo", "k1", "reply")]
    :no_stale_reads =>
      [post] + reply + second_reply + [read("di", "k2", "second reply"), read("di", "k0", none)]
    :causal_consistency => [post, reply[0], write("bo", "k0", "edit"), reply[1]]
      + second_reply
      + [read("di", "k2", "second reply"), read("di", "k0", "post")]
  }
}

// Each writer answers the one before it, and then each reader reads one of the writes.
pub fn crowd_of(writers: Size, readers: Size) -> List<Operation> {
  var crowd = List<Operation>()
  for n in 0..writers {
    if n > 0 {
      crowd.push(read("writer{n}", "k{(n - 1) % 3}", "crowd {n - 1}"))
    }

    crowd.push(write("writer{n}", "k{n % 3}", "crowd {n}"))
  }

  for n in 0..readers {
    crowd.push(read("reader{n}", "k{n % writers % 3}", "crowd {n % writers}"))
  }

  crowd
}

// The history with the crowd around it, and the report that this should get. Each of the history's
// operations goes before the crowd's operation at its place, and the places have to be in order.
pub fn hidden(
  history: [Operation],
  crowd: [Operation],
  places: [Size],
) -> (List<Operation>, Report) {
  var mixed = copy crowd, expected = causal.check(history)
  for at, operation in history { mixed.insert(places[at] + at, operation) }
  for edit violation in expected.violations {
    for edit step in violation.witness.steps { step.position += places[step.position] }
  }

  (mixed, expected)
}
