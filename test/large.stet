// Checks large histories with the built package, and prints how long each took.

import causal { Guarantee, Operation, read, write }
import random
import /tests/crowd { crowd_of, hidden, lone_violation }
import /tests/store { Setup }
import /tests/timing { WrongVerdicts }

data WrongReport { title: Text, guarantee: Guarantee, report: Text }

fn try_history(title: Str, history: [Operation], expected: [Guarantee]) {
  start = Clock.monotonic()
  report = causal.check(history)
  Console.print("{title}: {history.size} operations in {Clock.monotonic() - start}")
  broken = report.violations.map(violation => violation.guarantee)
  if broken != expected { fail WrongVerdicts { found: "{broken}" } }
}

// Puts a lone violation of each guarantee after the crowd, and compares the whole report.
fn try_crowd(title: Str, others: [Operation]) {
  start = Clock.monotonic()
  for guarantee in Guarantee.all {
    history = lone_violation(guarantee)
    (mixed, expected) = hidden(history, others, List.filled(history.size, others.size))
    report = causal.check(mixed)
    if report != expected or report.holds(guarantee) {
      fail WrongReport { title, guarantee, report: "{report}" }
    }
  }

  Console.print("{title}: each lone violation in {Clock.monotonic() - start}")
}

fn recorded(setup: Setup, size: Size) -> List<Operation> {
  var rng = random.new(1)
  store.record(setup, size, edit rng)
}

// Clients take turns to read a key and overwrite it. Then one of them gets the very first value.
fn long_relay(turns: Size) -> List<Operation> {
  var history: List<Operation> = [write("c0", "x", "0")]
  for turn in 1..=turns {
    history.extend([read("c{turn % 10}", "x", "{turn - 1}"), write("c{turn % 10}", "x", "{turn}")])
  }

  history + [read("c0", "x", "0")]
}

// Writers answer each other. Watchers only read, and always find one key empty, though every writer
// wrote to it and visitors saw each of those values.
fn lost_key(writers: Size, rounds: Size) -> List<Operation> {
  var history = List.filled_by(writers, n => write("w{n}", "lost", "lost {n}"))
  for visitor in 0..writers {
    for n in 0..writers { history.push(read("visitor{visitor}", "lost", "lost {n}")) }
  }

  for round in 0..rounds {
    (writer, watcher) = ("w{round % writers}", "watcher{round % 7}")
    if round > 0 { history.push(read(writer, "x", "{round - 1}")) }
    history.extend([write(writer, "x", "{round}"), read(watcher, "x", "{round}")])
    history.push(read(watcher, "lost", none))
  }

  history
}

fn main() {
  stale: List<Guarantee> = [:no_stale_reads, :causal_consistency]
  busy = Setup { clients: 100, keys: 100, replicas: 5 }
  try_history("a causal store, 100 clients", recorded(busy, 1_000_000), [])
  try_history(
    "roaming clients",
    recorded(Setup { ..busy, clients: 20, keys: 5, is_sticky: false }, 1_000_000),
    Guarantee.all[..4] + stale,
  )

  try_history(
    "a causal store, 10,000 clients",
    recorded(Setup { ..busy, clients: 10_000 }, 100_000),
    [],
  )
  try_history(
    "a long relay",
    long_relay(500_000),
    [:read_your_writes, :monotonic_reads, :monotonic_writes, :writes_follow_reads] + stale,
  )
  try_history("a lost key", lost_key(100, 250_000), [:monotonic_writes] + stale)
  try_crowd("5,000 writers", crowd_of(5000, 0))
  try_crowd("70,000 readers", crowd_of(10, 70_000))
}
