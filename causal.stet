// Checks clients' recorded reads and writes for session guarantees and causal consistency, without
// using clocks, and explains each violation as a chain of operations.

pub module

import ./checker/history

pub type Action = history.Action
pub type Operation = history.Operation
pub type DuplicateValue = history.DuplicateValue

// Records that a client wrote a value to a key. No other write may have the same value.
pub fn write(client: Str, key: Str, value: Str) -> Operation {
  Operation { client, key, action: :write(value) }
}

// Records that a client read a value from a key, or with none, that it found nothing there.
pub fn read(client: Str, key: Str, value: Str?) -> Operation {
  Operation { client, key, action: :read(value) }
}
