// Finds out whether a client had read a *reply* to a write: something that was written by a client
// who had read that write first. A search has to try many clients, and every miss asks, so each
// search also finds how long its answer will stay "no".

import ./definitions { had_read, saw_reply }
import ./order { Order }
import ./seen { Seen }

// Before the position `until`, a client read no reply to this write, or to a later one in its lane
// to that key.
data Lull { write: Size, until: Size }

// The last search for each client. Misses come one lane and key at a time, so one is enough.
pub type Replies { lulls: List<Lull?> }

pub spec fn Replies.is_for(self, order: Order) -> Bool {
  (every client in order.clients { client < @lulls.size }) and every read, client in order.clients {
    if @lulls[client] is some(lull) {
      lull.write < order.size()
        and (read > lull.until or not saw_any_reply(order, read, lull.write))
    }
  }
}

// The reader had read a reply to this write, or to a later one in its lane to that key.
pub spec fn saw_any_reply(order: Order, read: Int, write: Int) -> Bool {
  any post in 0..order.size() {
    order.is_or_replaces(post, write) and saw_reply(order.operations, read, post)
  }
}

pub fn Replies.new(order: Order) -> Replies {
  claim result.is_for(order)
  claim never panics

  Replies { lulls: List.filled((order.clients.max() else 0) + 1, none) }
}

pub fn Replies.had_read_any(edit self, order: Order, seen: Seen, read: Size, write: Size) -> Bool {
  proved require @is_for(order) and seen.is_for(order)
  proved require read < order.size() and write < order.size()

  claim @is_for(order)
  claim result == saw_any_reply(order, read, write)
  claim never panics

  reader = order.clients[read]
  if @lulls[reader] is some(lull)
      and read <= lull.until
      and order.is_or_replaces(write, lull.write) {
    return false
  }

  until = first_read_of_reply(order, seen, reader, write)
  @lulls[reader] = Lull { write, until }
  until < read
}

// This is the end of the history if the reader never reads one.
fn first_read_of_reply(order: Order, seen: Seen, reader: Size, write: Size) -> Size {
  proved require seen.is_for(order) and write < order.size()

  claim every read, client in order.clients {
    if client == reader { (result < read) == saw_any_reply(order, read, write) }
  }

  claim never panics

  var first = order.size()
  relays = possible_relays(order, seen, reader, write)
  for done, relay in relays {
    invariant every read, client in order.clients {
      if client == reader and first < read { saw_any_reply(order, read, write) }
    }

    invariant every at in 0..done {
      every read, client in order.clients {
        if client == reader and saw_reply_by(order, relays[at], read, write) { first < read }
      }
    }

    first = min(first, first_read_of_reply_by(order, seen, relay, reader, write) else continue)
  }

  first
}

// The reader had read such a reply by this client.
spec fn saw_reply_by(order: Order, relay: Int, read: Int, write: Int) -> Bool {
  any post in 0..order.size() {
    any reply, client in order.clients {
      client == relay
        and order.is_or_replaces(post, write)
        and had_read(order.operations, reply, post)
        and had_read(order.operations, read, reply)
    }
  }
}

// Whoever wrote a reply that the reader read is in both of these lists, so the shorter one will do.
fn possible_relays(order: Order, seen: Seen, reader: Size, write: Size) -> [Size] {
  proved require seen.is_for(order) and write < order.size()

  claim every read, client in order.clients {
    if client == reader and saw_any_reply(order, read, write) {
      any relay in result { saw_reply_by(order, relay, read, write) }
    }
  }

  relays = seen.relays_of(proof_only(order), order.lanes[write], order.keys[write])
  writers = seen.writers_read_by(proof_only(order), reader)
  if writers.size < relays.size { writers } else { relays }
}

fn first_read_of_reply_by(
  order: Order,
  seen: Seen,
  relay: Size,
  reader: Size,
  write: Size,
) -> Size? {
  proved require seen.is_for(order) and write < order.size()

  claim every read, client in order.clients {
    if client == reader {
      (result is some(first) and first < read) == saw_reply_by(order, relay, read, write)
    }
  }

  post = try seen.first_reaching(order, relay, write)
  seen.first_after(proof_only(order), reader, relay, post.read)?.read
}
