// Follows the README's advice on recording a history. If that advice changes, so must `recorded`.

import causal { Operation, final_read, read, timed_out_write, write }
import random
import ./helpers { broken }
import ./histories { random_history, with_random_timeouts }

// What the store held at a key before the test began.
fn starting_value(key: Str) -> Text { "start of {key}" }

// The history for what some clients saw of a store that didn't start out empty. The writes at some
// positions timed out.
fn recorded(observed: [Operation], timed_out: [Size] = []) -> List<Operation> {
  var history = List<Operation>()
  for at, operation in observed {
    (client, key) = (operation.client, operation.key)
    if timed_out.has(at) and operation.action is :write(value) {
      history.push(timed_out_write(client, key, value))
    } else if operation.action == :read(starting_value(key)) {
      history.push(read(client, key, none))
    } else if operation.action == :read(none) {
      history.push(read(client, key, "gone"))
    } else {
      history.push(operation)
    }
  }

  history
}

// What the clients would have seen if the store had started with data.
fn with_starting_data(history: [Operation]) -> List<Operation> {
  history.map(operation => match operation.action {
    :read(none) => read(operation.client, operation.key, starting_value(operation.key))
    else => operation
  })
}

test "a client that gets the starting value back after its own write hasn't read its writes" {
  history = recorded([write("ann", "x", "1"), read("ann", "x", starting_value("x"))])
  expect broken(history) == [:read_your_writes, :no_stale_reads, :causal_consistency]
}

test "a store that loses its starting data is caught" {
  expect broken(recorded([read("ann", "x", none)])).has(:causal_consistency)
}

test "a write that timed out doesn't excuse the loss of the one before it" {
  observed = [write("ann", "x", "1"), write("ann", "y", "2"), read("ann", "x", starting_value("x"))]
  expect broken(recorded(observed, [1])).has(:read_your_writes)
}

test "a write that timed out may take effect late" {
  observed = [write("ann", "x", "1"), read("ann", "x", starting_value("x")), read("ann", "x", "1")]
  expect broken(recorded(observed, [0])) == []
}

test "starting data, and a timeout that has no effect, change no verdict" (seed: u64) {
  var rng = random.new(seed)
  history = random_history(edit rng)
  var observed = with_starting_data(history)
  at = Size(rng.below(observed.size))
  observed.insert(at, write(observed[at].client, observed[at].key, "lost"))
  expect broken(recorded(observed, [at])) == broken(history)
}

test "a client's last write keeps its causes if it times out and takes effect" (seed: u64) {
  var rng = random.new(seed)
  history = random_history(edit rng)
  var timed_out = List<Size>()
  for at, operation in history {
    is_last = history[at + 1..].all(later => later.client != operation.client)
    if is_last and operation.action is :write(_) { timed_out.push(at) }
  }

  found = broken(recorded(with_starting_data(history), timed_out))
  expect found.has(:causal_consistency) == broken(history).has(:causal_consistency)
}

test "a write that timed out and that nobody read isn't reported as lost" {
  observed = [write("ann", "x", "1"), write("ann", "x", "2"), final_read("r1", "x", "1")]
  expect causal.check_convergence(recorded(observed, [1])).violations.is_empty()
  expect causal.check_convergence(recorded([observed[0], observed[2]])).violations.is_empty()
}

// The way round that testers took before there was a mark: a made-up client makes the write, and is
// linked to the real one through a spare key.
fn with_made_up_clients(marked: [Operation]) -> List<Operation> {
  var history = List<Operation>()
  for at, operation in marked {
    if operation.is_timed_out {
      name = "timeout {at}"
      history.extend([write(operation.client, name, name), read(name, name, name)])
      history.push(Operation { ..operation, client: name, is_timed_out: false })
    } else {
      history.push(operation)
    }
  }

  history
}

test "the mark finds a history causal just when made-up clients do" (seed: u64) {
  var rng = random.new(seed)
  for _ in 0..10 {
    marked = with_random_timeouts(random_history(edit rng), edit rng)
    expect broken(marked).is_empty() == broken(with_made_up_clients(marked)).is_empty()
  }
}
