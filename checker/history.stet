// Recorded operations, and the link from each read to the write whose value it returned.
//
// A history is a list of operations, and each is known by its position in that list. Positions
// order one client's operations, and say nothing about those of two different clients.

import json

// The most that the graph library can hold.
pub const max_operations = 1 << 30

// A read returns none if it found nothing at its key.
pub type Action = write(Text) | read(Text?)

pub data Operation {
  client: Text,
  key: Text,
  action: Action,

  // The read was made after all writing had stopped and the replicas had caught up. This means
  // nothing on a write.
  is_final: Bool = false,

  // The write's client gave up waiting for an answer. This means nothing on a read.
  is_timed_out: Bool = false,
}

pub fn Operation.is_final_read(self) -> Bool { @is_final and @action is :read(_) }
pub fn Operation.is_timed_out_write(self) -> Bool { @is_timed_out and @action is :write(_) }

// The writes at these two positions have the same value, so a read of it could come from either.
pub data DuplicateValue { value: Text, first: Size, second: Size }

// Where an operation's value came from. A write's value is its own. A read found nothing, returned
// the write at some position, or invented a value that nobody wrote to its key.
pub type Origin = own | nothing | write(Size) | invented

// Returns the origin of each operation's value.
pub fn link_reads(operations: [Operation]) -> List<Origin> {
  claim fails == has_duplicates(operations)
  claim if fails duplicate { names_two_writes(duplicate, operations) }
  claim if succeeds { are_origins(result, operations) }

  writes = writes_by_value(operations)
  operations.map(operation => origin_of(operation, operations, writes))
}

fn writes_by_value(operations: [Operation]) -> Map<Text, Size> {
  var writes = Map<Text, Size>()
  for position, operation in operations {
    invariant every value, at in writes { at < position and operations[at].action == :write(value) }
    invariant every at in 0..position {
      if operations[at].action is :write(value) { writes.get(value) == at }
    }

    :write(value) = operation.action else continue
    if writes.get(value) is some(first) { fail DuplicateValue { value, first, second: position } }
    writes[value] = position
  }

  writes
}

fn origin_of(operation: Operation, operations: [Operation], writes: Map<Text, Size>) -> Origin {
  proved require every _, write in writes { write < operations.size }

  :read(returned) = operation.action else return :own
  value = returned else return :nothing
  write = writes.get(value) else return :invented
  if operations[write].key == operation.key { :write(write) } else { :invented }
}

pub spec fn has_duplicates(operations: [Operation]) -> Bool {
  any second, operation in operations {
    operation.action is :write(_)
      and any first in 0..second { operations[first].action == operation.action }
  }
}

pub spec fn names_two_writes(duplicate: DuplicateValue, operations: [Operation]) -> Bool {
  duplicate.first < duplicate.second < operations.size
    and operations[duplicate.first].action == :write(duplicate.value)
    and operations[duplicate.second].action == :write(duplicate.value)
}

// Whether the second operation read what the first wrote.
pub fn is_read_by(write: Operation, read: Operation) -> Bool {
  write.key == read.key
    and write.action is :write(value)
    and read.action is :read(some(returned))
    and returned == value
}

pub spec fn is_invented(operations: [Operation], read: Operation) -> Bool {
  read.action is :read(some(_)) and every write in operations { not is_read_by(write, read) }
}

pub spec fn are_origins(origins: [Origin], operations: [Operation]) -> Bool {
  origins.size == operations.size
    and every at, origin in origins { is_origin(operations, at, origin) }
}

spec fn is_origin(operations: [Operation], at: Int, origin: Origin) -> Bool {
  operation = operations.get(at) else return false
  match origin {
    :own => operation.action is :write(_)
    :nothing => operation.action is :read(none)
    :write(write) => write < operations.size and is_read_by(operations[write], operation)
    :invented => is_invented(operations, operation)
  }
}

Operation is Shown {
  fn text(self) -> Text {
    (client, key) = (name_text(@client), name_text(@key))
    match @action {
      :write(value) if @is_timed_out => "{client} writes {quoted(value)} to {key} (timed out)"
      :write(value) => "{client} writes {quoted(value)} to {key}"
      :read(some(value)) => "{client} reads {quoted(value)} from {key}"
      :read(none) => "{client} finds nothing at {key}"
    }
  }
}

// Anything but a plain word is quoted, so that a name can't be taken for part of the report.
pub fn name_text(name: Str) -> Text {
  is_plain = name.bytes.all(byte => byte.is_letter() or byte.is_digit() or "_-./:".has(byte))
  if is_plain and not name.is_empty() { name } else { quoted(name) }
}

// A JSON string. A faulty store may return anything, so this also escapes what JSON would let
// through to a terminal, such as a line separator.
fn quoted(text: Str) -> Text {
  var safe = ""
  for char in json.quote(text).chars {
    if char.is_unsafe_to_print() { safe.add(escaped(Int(char))) } else { safe.push_char(char) }
  }

  safe
}

// JSON writes a code above 16 bits as a pair of surrogates.
fn escaped(code: Int) -> Text {
  if code < 0x10000 { return "\\u{code.hex(4)}" }
  above = code - 0x10000
  "\\u{(0xd800 + above / 0x400).hex(4)}\\u{(0xdc00 + above % 0x400).hex(4)}"
}

DuplicateValue is Shown {
  fn text(self) -> Text {
    "the history is ambiguous: #{@first} and #{@second} both write {quoted(@value)}"
  }
}
