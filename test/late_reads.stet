// Checks that timed-out writes stay cheap when they're only read much later. Each history is timed
// against the same one with no marks.

import causal { Operation, final_read, read, write }
import random
import /tests/timing { expect_all_hold, expect_within }
import /tests/workloads { as_joined_logs, loading, single_copy, with_timeouts }

fn compare(title: Str, history: [Operation], share: F64) {
  marked = with_timeouts(history, share)
  expect_within(title, 5, () => expect_all_hold(marked), () => expect_all_hold(history))
}

type Reader = writer | stranger | anyone | final_reader
type Sequence = forward | backward | shuffled

// A writer finds each probed key empty before it writes there. Reused keys are written in each
// round.
type KeyUse = fresh | probed | reused

data Shape { reader: Reader, sequence: Sequence, keys: KeyUse, is_joined: Bool }

// In each of two rounds, three clients write some keys, and then those are read back.
fn rounds_of(shape: Shape) -> List<Operation> {
  size = 20_000
  key_count = if shape.keys is :reused { size } else { 2 * size }
  var rng = random.new(1), history = List<Operation>()
  for round in 0..2 {
    var numbers = List.filled_by(size, n => round * size + n)
    for n in numbers {
      (client, key) = ("c{n % 3}", "k{n % key_count}")
      if shape.keys is :probed { history.push(read(client, key, none)) }
      history.push(write(client, key, "{n}"))
    }

    match shape.sequence {
      :forward => {}
      :backward => numbers.reverse()
      :shuffled => rng.shuffle(edit numbers)
    }

    for n in numbers {
      client = match shape.reader {
        :writer => "c{n % 3}"
        :anyone => "c{rng.below(100)}"
        :stranger | :final_reader => "r"
      }

      is_final = shape.reader is :final_reader and round == 1
      history.push(Operation { ..read(client, "k{n % key_count}", "{n}"), is_final })
    }
  }

  if shape.is_joined { as_joined_logs(history) } else { history }
}

fn main() {
  for reader in Reader.all {
    for sequence in Sequence.all {
      for (keys, is_joined) in [
        (KeyUse.fresh, false),
        (KeyUse.probed, true),
        (KeyUse.reused, false),
      ] {
        shape = Shape { reader, sequence, keys, is_joined }
        compare("{shape}", rounds_of(shape), 0.1)
      }
    }
  }

  keys = 500_000
  compare(
    "five clients read it all back",
    loading(5, keys) + List.filled_by(keys, n => read("c{n % 5}", "k{n}", "{n}")),
    0.1,
  )

  compare(
    "one client, and then final reads",
    loading(1, keys) + List.filled_by(keys, n => final_read("r", "k{n}", "{n}")),
    0.01,
  )

  compare("100 clients on a million keys", single_copy(100, 1_000_000, 1_000_000), 0.01)
}
