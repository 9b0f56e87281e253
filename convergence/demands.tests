import random
import ../causal { Operation, read, write }
import ../checker/history { link_reads }

fn Demands.stored_count(self) -> Int {
  sizes = List.filled_by(@groups.count(), group => @groups.members(u32(group)).size)
  sizes.sum() + @overruled.sum(losers => losers.size)
}

test "what's kept for a write grows with the batches, and not with the writes that it overrules" (
  seed: u64,
) {
  var rng = random.new(seed), history = List<Operation>()
  (writers, watchers, keys) = (rng.between(1, 4), rng.between(1, 4), rng.between(1, 3))
  (size, share) = (4000, [0.03, 0.2, 1.0][rng.below(3)])
  for n in 0..size {
    key = "k{rng.below(keys)}"
    history.push(Operation {
      ..write("w{rng.below(writers)}", key, "{n}"),
      is_timed_out: rng.chance(share),
    })

    history.push(read("r{rng.below(watchers)}", key, "{n}"))
  }

  // A writer's own lane may cut a batch short.
  batches = 2 * writers + history.count(operation => operation.is_timed_out).ceil_div(64)
  expect Demands(Order(history, link_reads(history))).stored_count() <= 2 * size * batches
}
