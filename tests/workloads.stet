// Long histories of everyday shapes, for the scripts that time the package.

import causal { Operation, final_read, read, write }
import random

// The same history, with about this share of its writes marked as timed out.
pub fn with_timeouts(history: [Operation], share: F64, seed: u64 = 2) -> List<Operation> {
  var rng = random.new(seed)
  history.map(operation => Operation {
    ..operation,
    is_timed_out: operation.action is :write(_) and rng.chance(share),
  })
}

// The same sessions, one after another.
pub fn as_joined_logs(history: [Operation]) -> List<Operation> {
  history.group_by(operation => operation.client).values().flat_map(session => session)
}

// The clients take turns to write each key once.
pub fn loading(clients: Size, keys: Size) -> List<Operation> {
  List.filled_by(keys, n => write("c{n % clients}", "k{n}", "{n}"))
}

// Random reads and writes of a store with one copy, and then a final read of each written key.
pub fn single_copy(clients: Size, keys: Size, size: Size) -> List<Operation> {
  var rng = random.new(1), values = Map<Text, Text>(), history = List<Operation>()
  for at in 0..size {
    (client, key) = ("c{rng.below(clients)}", "k{rng.below(keys)}")
    if rng.chance(0.5) {
      history.push(read(client, key, values.get(key)))
    } else {
      values[key] = "{at}"
      history.push(write(client, key, "{at}"))
    }
  }

  history + values.map((key, value) => final_read("r", key, value))
}

// The writers take turns to write one key and never read, and a watcher reads each value.
pub fn watched(writers: Size, size: Size) -> List<Operation> {
  List.filled_by(size, at => {
    turn = at / 2
    if at % 2 == 0 { write("c{turn % writers}", "x", "{turn}") } else { read("c", "x", "{turn}") }
  })
}

// Random reads and writes. Each key has a lag, and a read returns what its key held that many
// operations earlier.
pub fn lagging(clients: Size, lags: [Size], size: Size) -> List<Operation> {
  var rng = random.new(1), writes = List.filled(lags.size, List<Int>()), history = List<Operation>()
  for at in 0..size {
    (client, key) = ("c{rng.below(clients)}", rng.below(lags.size))
    if rng.chance(0.5) {
      arrived = writes[key].partition_point(source => source <= at - lags[key])
      history.push(read(client, "k{key}", writes[key].get(arrived - 1).map(source => "{source}")))
    } else {
      writes[key].push(at)
      history.push(write(client, "k{key}", "{at}"))
    }
  }

  history
}
