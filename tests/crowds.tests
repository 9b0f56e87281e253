import causal { Guarantee, Operation }
import random
import ./crowd { crowd_of, hidden, lone_violation }
import ./histories { random_history, with_random_timeouts }
import ./store { Setup }

fn expect_same_report(history: [Operation], others: [Operation], places: [Size]) {
  (mixed, expected) = hidden(history, others, places)
  expect causal.check(mixed) == expected
}

test "a lone violation is found wherever its clients come among 130 writers" {
  set_time_limit(120s)

  guarantee = each(Guarantee.all)
  (history, others) = (lone_violation(guarantee), crowd_of(130, 10))
  expect not causal.check(history).holds(guarantee)
  for place in 0..=others.size by 2 {
    expect_same_report(history, others, List.filled(history.size, Size(place)))
  }
}

test "a sound store's 200 clients change no verdict and no witness of some others" (seed: u64) {
  var rng = random.new(seed)
  others = store.record(Setup { clients: 200 }, 400, edit rng).map(renamed)
  history = random_history(edit rng)
  places = history.map(_ => Size(rng.below(others.size + 1))).sorted()
  expect_same_report(history, others, places)
}

test "nor do more timed-out writes than one search can take" (seed: u64) {
  var rng = random.new(seed)
  others = crowd_of(150, 10).map(operation => Operation { ..operation, is_timed_out: true })
  history = with_random_timeouts(random_history(edit rng), edit rng)
  places = history.map(_ => Size(rng.below(others.size + 1))).sorted()
  expect_same_report(history, others, places)
}

// The store's clients and values would otherwise have the same names as a random history's.
fn renamed(operation: Operation) -> Operation {
  Operation {
    client: "store {operation.client}",
    key: operation.key,
    action: match operation.action {
      :write(value) => :write("store {value}")
      :read(returned) => :read(returned.map(value => "store {value}"))
    },
  }
}
