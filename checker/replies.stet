// Finds out whether a client had read a *reply* to a write: something that was written by a client
// who had read that write first. A search has to try many clients, and every miss asks, so each
// search also finds how long its answer will stay "no". Where that's still slow, as it is if a key
// lags while its readers go on writing, a survey spares most of the searches.

import ./definitions { had_read, saw_reply }
import ./order { Order }
import ./seen { Seen }
import ./survey { Survey, Visit, are_visits, visits_of }

// Before the position `until`, a client read no reply to this write, or to a later one in its lane
// to that key.
data Lull { write: Size, until: Size }

// Misses come one lane and key at a time, so it only keeps each client's last search, and the last
// survey.
pub type Replies {
  lulls: List<Lull?>,
  visits: List<Visit>,
  survey: Survey? = none,

  // By key, whether a write to it has needed a search.
  searched_keys: List<Bool>,

  // The lane of the last search, and how many relays have been tried for it since its last survey.
  lane: Size = 0,
  tried: Size = 0,
}

// About how many operations a survey covers in the time that it takes to try one relay. Once the
// searches have cost as much as a survey, one is made.
const operations_per_relay = 64

pub spec fn Replies.is_for(self, order: Order) -> Bool {
  are_lulls(@lulls, order)
    and are_visits(@visits, order)
    and (if @survey is some(survey) { survey.is_for(order) })
    and @tried <= @searched_keys.size == order.size()
}

spec fn are_lulls(lulls: [Lull?], order: Order) -> Bool {
  (every client in order.clients { client < lulls.size }) and every read, client in order.clients {
    if lulls[client] is some(lull) {
      lull.write < order.size()
        and (read > lull.until or not saw_any_reply(order, read, lull.write))
    }
  }
}

// The reader had read a reply to this write, or to a later one in its lane to that key.
pub spec fn saw_any_reply(order: Order, read: Int, write: Int) -> Bool {
  any post in 0..order.size() {
    order.is_or_replaces(post, write) and saw_reply(order.operations, read, post)
  }
}

pub fn Replies.new(order: Order) -> Replies {
  claim result.is_for(order)
  claim never panics

  Replies {
    lulls: List.filled((order.clients.max() else 0) + 1, none),
    visits: visits_of(order),
    searched_keys: List.filled(order.size(), false),
  }
}

// This is inline because every miss comes here, and few of them need a search.
pub inline fn Replies.had_read_any(
  edit self,
  order: Order,
  seen: Seen,
  read: Size,
  write: Size,
) -> Bool {
  proved require @is_for(order) and seen.is_for(order)
  proved require read < order.size() and write < order.size()

  claim @is_for(order)
  claim result == saw_any_reply(order, read, write)
  claim never panics

  reader = order.clients[read]
  if @lulls[reader] is some(lull)
      and read <= lull.until
      and order.is_or_replaces(write, lull.write) {
    return false
  }

  if @survey is some(survey) and survey.rules_out(order, read, write) { return false }
  @search(order, seen, read, write)
}

fn Replies.search(edit self, order: Order, seen: Seen, read: Size, write: Size) -> Bool {
  proved require @is_for(order) and seen.is_for(order)
  proved require read < order.size() and write < order.size()

  claim @is_for(order)
  claim result == saw_any_reply(order, read, write)
  claim never panics

  reader = order.clients[read]
  is_repeat = @lulls[reader] is some(lull) and order.are_alike(write, lull.write)
  relays = possible_relays(order, seen, reader, write)
  until = first_read_of_reply(order, seen, relays, reader, write)
  @lulls[reader] = Lull { write, until }

  // A survey wouldn't pay if each reader's first search settles the matter for good.
  if is_repeat or until < order.size() { @count_search(order, write, relays.size) }
  until < read
}

// A lane's first survey is of all the keys that have needed a search, which is enough if they lag
// alike. Any more are of one key each, since a reply to a fresher key stops a survey from helping.
fn Replies.count_search(edit self, order: Order, write: Size, relays: Size) {
  proved require @is_for(order) and write < order.size()

  claim @is_for(order)
  claim never panics

  (lane, key) = (order.lanes[write], order.keys[write])
  tried = if lane == @lane { @tried + relays } else { relays }
  @lane = lane
  @searched_keys[key] = true
  if tried <= order.size() / operations_per_relay {
    @tried = tried
    return
  }

  keys = if @survey?.lane == lane {
    List.filled_by(order.size(), each => each == key)
  } else {
    copy @searched_keys
  }

  @survey = Survey(order, @visits, lane, keys)
  @tried = 0
}

// This is the end of the history if the reader never reads one.
fn first_read_of_reply(
  order: Order,
  seen: Seen,
  relays: [Size],
  reader: Size,
  write: Size,
) -> Size {
  proved require seen.is_for(order) and write < order.size()
  proved require are_enough(relays, order, reader, write)

  claim every read, client in order.clients {
    if client == reader { (result < read) == saw_any_reply(order, read, write) }
  }

  claim never panics

  var first = order.size()
  for done, relay in relays {
    invariant every read, client in order.clients {
      if client == reader and first < read { saw_any_reply(order, read, write) }
    }

    invariant every at in 0..done {
      every read, client in order.clients {
        if client == reader and saw_reply_by(order, relays[at], read, write) { first < read }
      }
    }

    first = min(first, first_read_of_reply_by(order, seen, relay, reader, write) else continue)
  }

  first
}

// The reader had read such a reply by this client.
spec fn saw_reply_by(order: Order, relay: Int, read: Int, write: Int) -> Bool {
  any post in 0..order.size() {
    any reply, client in order.clients {
      client == relay
        and order.is_or_replaces(post, write)
        and had_read(order.operations, reply, post)
        and had_read(order.operations, read, reply)
    }
  }
}

// If the reader had read any such reply, it had read one by these clients.
spec fn are_enough(relays: [Size], order: Order, reader: Int, write: Int) -> Bool {
  every read, client in order.clients {
    if client == reader and saw_any_reply(order, read, write) {
      any relay in relays { saw_reply_by(order, relay, read, write) }
    }
  }
}

// Whoever wrote a reply that the reader read is in both of these lists, so the shorter one will do.
fn possible_relays(order: Order, seen: Seen, reader: Size, write: Size) -> [Size] {
  proved require seen.is_for(order) and write < order.size()

  claim are_enough(result, order, reader, write)

  relays = seen.relays_of(proof_only(order), order.lanes[write], order.keys[write])
  writers = seen.writers_read_by(proof_only(order), reader)
  if writers.size < relays.size { writers } else { relays }
}

fn first_read_of_reply_by(
  order: Order,
  seen: Seen,
  relay: Size,
  reader: Size,
  write: Size,
) -> Size? {
  proved require seen.is_for(order) and write < order.size()

  claim every read, client in order.clients {
    if client == reader {
      (result is some(first) and first < read) == saw_reply_by(order, relay, read, write)
    }
  }

  post = try seen.first_reaching(order, relay, write)
  seen.first_after(proof_only(order), reader, relay, post.read)?.read
}
