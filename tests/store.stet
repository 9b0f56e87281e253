// A replicated store whose guarantees can be turned off, to record histories from.

import causal { Operation, final_read, read, timed_out_write, write }
import random { Rng }

pub data Setup {
  clients: Size = 6,
  keys: Size = 5,
  replicas: Size = 3,

  // A client always uses the same replica.
  is_sticky: Bool = true,

  // A replica holds a write back until it has its client's earlier writes.
  keeps_write_order: Bool = true,

  // A replica holds a write back until it has the writes that its client had read.
  follows_reads: Bool = true,

  // A replica keeps the write that arrived last, and not the one that was made last. Replicas then
  // disagree about the order of unrelated writes.
  last_arrival_wins: Bool = false,

  // The share of writes that time out. A quarter of those are never applied, and the others reach
  // even their client's replica like a message from another.
  timeouts: F64 = 0.0,

  // Once the replicas have caught up, this many clients read every key, each at the next replica.
  final_readers: Size = 0,
}

// A write is known by its position in the history, which is its value too.
data Write { position: Size, key: Size, needs: List<Size> }
data Message { write: Write, due: Size }

// The writes that a client's next write has to wait for, apart from those that are everywhere.
data Session { needs: List<Size> = [] }

type Replica { values: List<Size?>, has: List<Bool>, inbox: List<Message> = [] }

pub fn record(setup: Setup, size: Size, edit rng: Rng) -> List<Operation> {
  empty = Replica { values: List.filled(setup.keys, none), has: List.filled(size, false) }
  var replicas = List.filled(setup.replicas, empty)
  var sessions = List.filled(setup.clients, Session {}), history = List<Operation>()
  for position in 0..size {
    (client, key) = (rng.below(setup.clients), rng.below(setup.keys))
    home = if setup.is_sticky { client % setup.replicas } else { rng.below(setup.replicas) }
    edit session = sessions[client]
    if rng.chance(0.5) {
      found = replicas[home].values[key]
      if found is some(source) and setup.follows_reads { session.needs.push_unique(source) }
      history.push(read("c{client}", "k{key}", found.map(source => "{source}")))
    } else {
      session.needs.retain(needed => not replicas.all(replica => replica.has[needed]))
      made = Write { position, key, needs: copy session.needs }
      times_out = setup.timeouts > 0.0 and rng.chance(setup.timeouts)
      is_dropped = times_out and rng.chance(0.25)
      if setup.keeps_write_order and not times_out { session.needs.push(position) }
      for number, edit replica in replicas {
        if number == home and not times_out {
          replica.apply(setup, made)
        } else if not is_dropped {
          replica.inbox.push(Message { write: made, due: position + delay(edit rng) })
        }

        replica.catch_up(setup, position)
      }

      (name, place, value) = ("c{client}", "k{key}", "{position}")
      history.push(
        if times_out { timed_out_write(name, place, value) } else { write(name, place, value) }
      )
    }
  }

  for reader in 0..setup.final_readers {
    edit replica = replicas[reader % setup.replicas]
    while not replica.inbox.is_empty() { replica.catch_up(setup, size + longest_delay) }
    for key, found in replica.values {
      history.push(final_read("r{reader}", "k{key}", found.map(source => "{source}")))
    }
  }

  history
}

const longest_delay = 60

// Most messages are quick, and a few are slow enough for their replies to overtake them.
fn delay(edit rng: Rng) -> Size {
  rng.below(if rng.chance(0.3) { longest_delay } else { 3 })
}

fn Replica.catch_up(edit self, setup: Setup, now: Size) {
  for message in replace(edit @inbox, []) {
    if message.due <= now and message.write.needs.all(needed => @has[needed]) {
      @apply(setup, message.write)
    } else {
      @inbox.push(message)
    }
  }
}

fn Replica.apply(edit self, setup: Setup, made: Write) {
  @has[made.position] = true
  is_superseded = @values[made.key] is some(current) and current > made.position
  if setup.last_arrival_wins or not is_superseded { @values[made.key] = made.position }
}
