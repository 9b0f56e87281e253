// Checks that stale reads stay cheap on a key that many clients write, and many others read before
// they write something. Such a write is a *reply*, which "writes follow reads" has to look for. So
// each history is timed against the same operations with every reply made before its reads.

import causal { Operation, read, write }
import random
import /tests/timing { expect_within }

// Each client reads, and writes that it's done either after that or before.
fn with_replies(reads: [Operation], clients: [Text], is_after: Bool) -> List<Operation> {
  done = clients.map(client => write(client, "done {client}", "done {client}"))
  if is_after { reads + done } else { done + reads }
}

fn compare(title: Str, history: [Operation], without_replies: [Operation]) {
  expect_within(
    title,
    3,
    () => { _ = causal.check(history) },
    () => { _ = causal.check(without_replies) },
    slack: 100ms,
  )
}

// Sensors write to one key. Dashboards poll it through a cache, which often has nothing.
fn polling(clients: Size, size: Size, is_after: Bool) -> List<Operation> {
  var rng = random.new(1), history = List<Operation>(), latest: Text? = none
  for at in 0..size {
    if rng.chance(0.3) {
      history.push(write("sensor{rng.below(clients)}", "x", "{at}"))
      latest = "{at}"
    } else {
      found = if rng.chance(0.3) { none } else { latest }
      history.push(read("dashboard{rng.below(clients)}", "x", found))
    }
  }

  with_replies(history, List.filled_by(clients, n => "dashboard{n}"), is_after)
}

// What a stale read returns: nothing, a value that's a little old, or one of any age.
type Fault = loses | lags | jumps

// When the watchers read the replies.
type Replies = unread | read_first | read_last

data Shape { fault: Fault, replies: Replies, keys: Size, watchers: Size }

const crowd = 100
const rounds = 10_000

// Writers take turns to write a key and pass on a token. A watcher sees the token, so it should
// know of every writer's values, and then makes a stale read. The relays read only the first
// values.
fn watching(shape: Shape, is_after: Bool) -> List<Operation> {
  var rng = random.new(1), history = List<Operation>(), relay_reads = List<Operation>()
  relays = List.filled_by(crowd, n => "relay{n}")
  first_rounds = crowd * shape.keys
  for round in 0..rounds {
    (writer, key) = ("writer{round / shape.keys % crowd}", "k{round % shape.keys}")
    if round > 0 { history.push(read(writer, "token", "token {round - 1}")) }
    history.extend([write(writer, key, "{round}"), write(writer, "token", "token {round}")])
    if round < first_rounds {
      for relay in relays { relay_reads.push(read(relay, key, "{round}")) }
    }

    // A value is at least a turn of all the writers old, and no older than those the relays read.
    spare_turns = (round - 2 * first_rounds) / shape.keys
    if spare_turns <= 0 { continue }
    found: Text? = match shape.fault {
      :loses => none
      :lags => "{round - first_rounds}"
      :jumps => "{round - first_rounds - shape.keys * rng.below(spare_turns)}"
    }

    watcher = "watcher{rng.below(shape.watchers)}"
    history.extend([read(watcher, "token", "token {round}"), read(watcher, key, found)])
  }

  var reads_of_replies = List<Operation>()
  for n in 0..min(shape.watchers, crowd) {
    for relay in relays {
      reads_of_replies.push(read("watcher{n}", "done {relay}", "done {relay}"))
    }
  }

  with_replies(relay_reads, relays, is_after) + match shape.replies {
    :unread => history
    :read_first => reads_of_replies + history
    :read_last => history + reads_of_replies
  }
}

fn main() {
  compare("dashboards", polling(150, 200_000, true), polling(150, 200_000, false))
  for fault in Fault.all {
    for replies in Replies.all {
      for (keys, watchers) in [(1, 10), (4, 10), (1, rounds)] {
        shape = Shape { fault, replies, keys, watchers }
        compare("{shape}", watching(shape, true), watching(shape, false))
      }
    }
  }
}
