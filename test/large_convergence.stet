// Checks large histories for convergence with the built package, each within the time that's
// promised for a million operations by 100 clients.

import causal { Operation, final_read, read, write }
import random
import /tests/store { Setup }
import /tests/timing { TooSlow, WrongVerdicts }
import /tests/workloads { watched }

const limit = 30s

// None of the eight may be violated. `expected` has the other violations, with each loop's size.
fn try_history(title: Str, history: [Operation], expected: Str) {
  start = Clock.monotonic()
  report = causal.check_convergence(history)
  time = Clock.monotonic() - start
  Console.print("{title}: {history.size} operations in {time}")
  found = report.violations
    .map(violation => match violation.witness {
      :ranking_loop(reasons) => "{reasons.size} writes from #{reasons[0].write().position}"
      else => "{violation.guarantee.title}"
    })
    .join(", ")

  if found != expected { fail WrongVerdicts { found } }
  if not report.causal.violations.is_empty() { fail WrongVerdicts { found: "{report}" } }
  if time > limit { fail TooSlow { title, taken: time, limit } }
}

const million = 1_000_000

fn recorded(setup: Setup) -> List<Operation> {
  var rng = random.new(1)
  store.record(setup, million, edit rng)
}

fn back_and_forth() -> List<Operation> {
  [
    write("c0", "fresh", "one"),
    write("c1", "fresh", "two"),
    read("c2", "fresh", "one"),
    read("c2", "fresh", "two"),
    read("c2", "fresh", "one"),
  ]
}

// Each client writes two keys, and then sees its neighbor's first write win over its own second.
// The only loop goes through them all.
fn ring(clients: Size) -> List<Operation> {
  var history = List<Operation>()
  for n in 0..clients {
    (client, next) = ("c{n}", (n + 1) % clients)
    history.extend([write(client, "ring{n}", "won {n}"), write(client, "ring{next}", "lost {n}")])
  }

  history + List.filled_by(clients, n => {
    next = (n + 1) % clients
    read("c{n}", "ring{next}", "won {next}")
  })
}

// Each key gets one write and one final read.
fn many_keys() -> List<Operation> {
  List.filled_by(million, at => {
    (client, key) = ("c{at / 2 % 100}", "k{at / 2}")
    if at % 2 == 0 { write(client, key, key) } else { final_read("r", key, key) }
  })
}

fn main() {
  busy = Setup { clients: 100, keys: 100, replicas: 1, final_readers: 3 }
  var history = recorded(busy)
  try_history("a single copy", history, "")
  try_history(
    "back and forth at the end",
    history[..million] + back_and_forth() + history[million..],
    "2 writes from #{million}",
  )

  try_history("a loop through every client, first", ring(100) + history, "200 writes from #0")
  try_history("the same loop, last", history + ring(100), "200 writes from #{history.size}")
  try_history(
    "a lost write",
    [write("c0", "k0", "old"), write("c0", "k0", "new")]
      + history
      + [final_read("r3", "k0", "old")],
    "final reads agree, no lost writes, one order of writes",
  )

  try_history("five replicas", recorded(Setup { ..busy, replicas: 5 }), "")

  // Each write that the watcher reads overrules one by every other writer.
  history = watched(99, million)
  try_history("a watcher", history, "")
  history.push(read("c", "x", "{million / 2 - 2}"))
  try_history("a watcher who goes back", history, "2 writes from #{million - 4}")
  try_history("many keys", many_keys(), "")
}
