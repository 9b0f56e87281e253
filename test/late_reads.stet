// Checks that timed-out writes stay cheap when they're only read much later. Each history is timed
// against the same one with no marks.

import causal { Operation, final_read, read, write }
import random
import /tests/timing { expect_all_hold, expect_within }
import /tests/workloads { as_joined_logs, loading, single_copy, with_timeouts }

fn compare(title: Str, history: [Operation], share: F64) {
  marked = with_timeouts(history, share)
  expect_within(title, 5, () => expect_all_hold(marked), () => expect_all_hold(history))
}

type Reader = writer | stranger | anyone | final_reader
type Sequence = forward | backward | shuffled

// If `is_probed`, a writer finds each key empty before it writes there.
data Shape { reader: Reader, sequence: Sequence, is_probed: Bool, is_joined: Bool }

// Three clients write some keys, and those are read back. Then that's done again with fresh keys.
fn rounds_of(shape: Shape) -> List<Operation> {
  size = 20_000
  var rng = random.new(1), history = List<Operation>()
  for round in 0..2 {
    var numbers = List.filled_by(size, n => round * size + n)
    for n in numbers {
      if shape.is_probed { history.push(read("c{n % 3}", "k{n}", none)) }
      history.push(write("c{n % 3}", "k{n}", "{n}"))
    }

    match shape.sequence {
      :forward => {}
      :backward => numbers.reverse()
      :shuffled => rng.shuffle(edit numbers)
    }

    for n in numbers {
      history.push(match shape.reader {
        :writer => read("c{n % 3}", "k{n}", "{n}")
        :stranger => read("r", "k{n}", "{n}")
        :anyone => read("c{rng.below(100)}", "k{n}", "{n}")
        :final_reader => final_read("r", "k{n}", "{n}")
      })
    }
  }

  if shape.is_joined { as_joined_logs(history) } else { history }
}

fn main() {
  for reader in Reader.all {
    for sequence in Sequence.all {
      for (is_probed, is_joined) in [(false, false), (true, false), (true, true)] {
        shape = Shape { reader, sequence, is_probed, is_joined }
        compare("{shape}", rounds_of(shape), 0.1)
      }
    }
  }

  keys = 500_000
  compare(
    "five clients read it all back",
    loading(5, keys) + List.filled_by(keys, n => read("c{n % 5}", "k{n}", "{n}")),
    0.1,
  )

  compare(
    "one client, and then final reads",
    loading(1, keys) + List.filled_by(keys, n => final_read("r", "k{n}", "{n}")),
    0.01,
  )

  compare("100 clients on a million keys", single_copy(100, 1_000_000, 1_000_000), 0.01)
}
