// Checks that stale reads stay cheap on a key that many clients write, and many others read before
// they write something. Such a write is a *reply*, which "writes follow reads" has to look for. So
// each history is timed against the same operations with every reply made before its reads.

import causal { Operation, read, write }
import random

data TooSlow { title: Text, taken: Duration, baseline: Duration }

// Each client reads, and writes that it's done either after that or before.
fn with_replies(reads: [Operation], clients: [Text], is_after: Bool) -> List<Operation> {
  done = clients.map(client => write(client, "done {client}", "done {client}"))
  if is_after { reads + done } else { done + reads }
}

fn time_of(history: [Operation]) -> Duration {
  start = Clock.monotonic()
  _ = causal.check(history)
  Clock.monotonic() - start
}

// A busy machine can slow any one run, so there are a few tries.
fn compare(title: Str, history: [Operation], without_replies: [Operation]) {
  for tries_left in reverse 0..3 {
    (taken, baseline) = (time_of(history), time_of(without_replies))
    if taken <= baseline * 3 + 100ms {
      Console.print("{title}: {taken}, and {baseline} without replies")
      return
    }

    if tries_left == 0 { fail TooSlow { title, taken, baseline } }
  }
}

// Sensors write to one key. Dashboards poll it through a cache, which often has nothing.
fn polling(clients: Size, size: Size, is_after: Bool) -> List<Operation> {
  var rng = random.new(1), history = List<Operation>(), latest: Text? = none
  for at in 0..size {
    if rng.chance(0.3) {
      history.push(write("sensor{rng.below(clients)}", "x", "{at}"))
      latest = "{at}"
    } else {
      found = if rng.chance(0.3) { none } else { latest }
      history.push(read("dashboard{rng.below(clients)}", "x", found))
    }
  }

  with_replies(history, List.filled_by(clients, n => "dashboard{n}"), is_after)
}

fn main() {
  compare("dashboards", polling(150, 200_000, true), polling(150, 200_000, false))
}
