// Makes histories for the tests.

import causal { Operation, final_read, read, write }
import random { Rng }
import ./workloads { with_timeouts }

// An operation whose value is still to be filled in. A read's number picks what it returns.
pub data Draft { client: Int, key: Int, pick: Int? }

// Each write's value is its position. A read picks from nothing and the writes to its key: all of
// them if it may see the future, and otherwise those that are listed before it.
pub fn history_of(drafts: [Draft], sees_future: Bool) -> List<Operation> {
  List.filled_by(drafts.size, position => {
    draft = drafts[position]
    (client, key) = ("c{draft.client}", "k{draft.key}")
    pick = draft.pick else return write(client, key, "{position}")
    var choices: List<Text?> = [none]
    for at, other in drafts[..if sees_future { drafts.size } else { position }] {
      if other.pick is none and other.key == draft.key { choices.push("{at}") }
    }

    read(client, key, choices[choices.size - 1 - pick % choices.size])
  })
}

// Most reads return the latest write, so that a violation is often the only one, and far in.
pub fn random_history(edit rng: Rng) -> List<Operation> {
  (clients, keys) = (rng.between(1, 6), rng.between(1, 4))
  lag = [0.05, 0.2, 0.6][rng.below(3)]
  drafts = List.filled_by(rng.between(4, 28), _ => {
    pick = if rng.chance(lag) { rng.between(1, 4) } else { 0 }
    Draft {
      client: rng.below(clients),
      key: rng.below(keys),
      pick: if rng.chance(0.45) { none } else { pick },
    }
  })

  var history = history_of(drafts, rng.chance(0.2))
  if rng.chance(0.1) {
    history[rng.below(history.size)].action = :read("{rng.below(9)}")
  }

  history
}

// A causally consistent history whose final reads agree and lose nothing, so that only a loop of
// writes can be wrong with it. Where there's a choice of unrelated writes, it's made at random.
pub fn causal_history(size: Size, edit rng: Rng) -> List<Operation> {
  (clients, keys) = (rng.between(2, 6), rng.between(1, 5))
  var history = List<Operation>(), known = List.filled(clients, Set<Int>())
  var pasts = Map<Int, Set<Int>>()
  for position in 0..size {
    (client, key) = (rng.below(clients), "k{rng.below(keys)}")
    if rng.chance(0.55) {
      pasts[position] = known[client]
      _ = known[client].add(position)
      history.push(write("c{client}", key, "{position}"))
    } else {
      writes = pasts.keys().filter(at => history[at].key == key)
      source = unreplaced(writes, writes.filter(at => known[client].has(at)), pasts, edit rng)
      if source is some(at) {
        known[client].add_all(pasts[at])
        _ = known[client].add(at)
      }

      history.push(read("c{client}", key, source.map(at => "{at}")))
    }
  }

  for key in 0..keys {
    if rng.chance(0.3) { continue }
    writes = pasts.keys().filter(at => history[at].key == "k{key}")
    source = unreplaced(writes, writes, pasts, edit rng)
    history.push(final_read("r{key}", "k{key}", source.map(at => "{at}")))
  }

  history
}

// Picks one of a key's writes that isn't in the past of any that were seen.
fn unreplaced(writes: [Int], seen: [Int], pasts: Map<Int, Set<Int>>, edit rng: Rng) -> Int? {
  rng.choice(writes.filter(write => not seen.any(later => pasts[later].has(write))))
}

// The same history, with none, a few or many of its reads marked as final.
pub fn with_final_reads(history: [Operation], edit rng: Rng) -> List<Operation> {
  share = [0.0, 0.1, 0.4][rng.below(3)]
  history.map(operation => Operation {
    ..operation,
    is_final: operation.action is :read(_) and rng.chance(share),
  })
}

// The same history, with a few, many or all of its writes marked as timed out.
pub fn with_random_timeouts(history: [Operation], edit rng: Rng) -> List<Operation> {
  share = [0.1, 0.3, 0.6, 1.0][rng.below(4)]
  with_timeouts(history, share, rng.next())
}

// The same sessions, mixed in another way.
pub fn interleaved(history: [Operation], edit rng: Rng) -> List<Operation> {
  var sessions = history.reversed().group_by(operation => operation.client)
  var turns = history.map(operation => operation.client)
  rng.shuffle(edit turns)
  turns.map(client => sessions[client].pop() else panic("there's a turn for each operation"))
}
