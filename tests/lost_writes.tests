// What a tester may conclude from the line on lost writes.

import causal { Operation, final_read, read, timed_out_write, write }
import random
import ./helpers { violations }
import ./histories { causal_history, random_history, with_final_reads, with_random_timeouts }
import ./model { Model }

fn line_for(history: [Operation]) -> Text {
  "{causal.check_convergence(history)}".lines()
      .first_where(line => line.starts_with("no lost writes"))
    else panic("each guarantee has a line")
}

fn keys_without_final_read(history: [Operation]) -> List<Text> {
  causal.check_convergence(history).keys_without_final_read
}

test "a final read of an invented value loses its key's first write" {
  history = [
    write("ann", "x", "1"),
    read("ann", "x", "gone"),
    final_read("r1", "x", "gone"),
    final_read("r2", "x", "gone"),
  ]

  expect violations(history) == [
    "no invented values: 1",
    "causal consistency: 1",
    "no lost writes: 2 loses 0",
    "one order of writes: causal 1",
  ]

  expect "{causal.check_convergence(history)}".ends_with("""
    no lost writes: VIOLATED, since the final read #2 returns a value that nobody wrote to that key, though #0 wrote to it
                #0 ann writes "1" to x
                #2 r1 reads "gone" from x
    one order of writes: VIOLATED, as shown for no invented values
    """)
}

test "it doesn't lose a timed-out write that nobody read" {
  (unread, last) = (timed_out_write("ann", "x", "1"), final_read("r1", "x", "gone"))
  expect line_for([unread, last]) == "no lost writes: holds"
  expect violations([unread, last])
    == ["no invented values: 1", "causal consistency: 1", "one order of writes: causal 1"]
  expect violations([unread, write("bo", "x", "2"), last]) == [
    "no invented values: 2",
    "causal consistency: 2",
    "no lost writes: 2 loses 1",
    "one order of writes: causal 2",
  ]
}

test "it loses nothing at a key that nobody wrote" {
  history = [write("ann", "x", "1"), final_read("r1", "x", "1"), final_read("r1", "y", "gone")]
  expect line_for(history) == "no lost writes: holds"
  expect violations(history)
    == ["no invented values: 2", "causal consistency: 2", "one order of writes: causal 2"]
}

test "the witness is the first final read that loses a write in any way" {
  history = [
    write("ann", "x", "1"),
    write("ann", "y", "2"),
    final_read("r1", "x", "2"),
    final_read("r2", "x", none),
  ]

  expect violations(history) == [
    "no invented values: 2",
    "causal consistency: 2",
    "final reads agree: 2 differs from 3",
    "no lost writes: 2 loses 0",
    "one order of writes: causal 2",
  ]

  expect line_for(history).ends_with("though #0 wrote to it")
  expect keys_without_final_read(history) == ["y"]
}

fn four_keys() -> List<Operation> {
  [
    write("ann", "x", "1"),
    write("ann", "z", "2"),
    write("ann", "y", "3"),
    timed_out_write("ann", "w", "4"),
    read("bo", "z", "2"),
    final_read("r1", "x", "1"),
  ]
}

test "the line names the first written key with no final read, and counts the rest" {
  start = "no lost writes: holds, but there was no final read of"
  expect violations(four_keys()) == []
  expect line_for(four_keys()) == "{start} z, or of 1 other written key"
  expect line_for(four_keys() + [read("bo", "w", "4")]) == "{start} z, or of 2 other written keys"
  expect line_for(four_keys() + [final_read("r1", "z", "2")]) == "{start} y"
  expect line_for([write("ann", "my\nkey", "1"), final_read("r1", "x", none)])
    == "{start} \"my\\nkey\""
}

test "a large count has no commas" {
  history = List.filled_by(1002, n => write("ann", "k{n}", "{n}")) + [final_read("r1", "k0", "0")]
  expect violations(history) == []
  expect line_for(history)
    == "no lost writes: holds, but there was no final read of k1, or of 1000 other written keys"
}

test "as data, those keys come in the order of their first writes that count" {
  expect keys_without_final_read(four_keys()) == ["z", "y"]
  expect keys_without_final_read(four_keys() + [read("bo", "w", "4")]) == ["z", "y", "w"]
  expect keys_without_final_read([timed_out_write("ann", "y", "0")] + four_keys()) == ["z", "y"]
}

test "with no final reads at all, they're only given as data" {
  history = [write("ann", "x", "1"), write("ann", "y", "2")]
  expect line_for(history) == "no lost writes: holds, as there were no final reads to judge"
  expect keys_without_final_read(history) == ["x", "y"]
}

test "a bare \"holds\" means that the final reads found a written value at every written key" (
  seed: u64,
) {
  var rng = random.new(seed)
  for _ in 0..10 {
    faulty = with_final_reads(random_history(edit rng), edit rng)
    for unmarked in [faulty, causal_history(12, edit rng)] {
      for history in [unmarked, with_random_timeouts(unmarked, edit rng)] {
        if line_for(history) == "no lost writes: holds" { expect_every_key_was_found(history) }
      }
    }
  }
}

fn expect_every_key_was_found(history: [Operation]) {
  model = Model(history)
  for written in model.writes() {
    reads = model.final_reads().filter(at => history[at].key == history[written].key)
    expect not reads.is_empty() and reads.all(at => model.source(at) is not none)
  }
}
