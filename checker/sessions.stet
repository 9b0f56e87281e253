// The session guarantees. Each rules out the stale reads whose chains have a certain shape.

import ./breaches
import ./definitions {
  breaks, had_read, is_behind, is_broken, is_owed, saw_later_write, went_back_in_session,
  went_back_to_post,
}
import ./finding { Finding }
import ./misses { Miss }
import ./order { Order }
import ./replies { Replies }
import ./report { Guarantee }
import ./seen { Seen }

// Is given every miss, in any order, and keeps the first read that breaks each guarantee.
pub type Sessions { seen: Seen, replies: Replies, first_reads: Map<Guarantee, Size> = Map() }

pub spec fn Sessions.is_for(self, order: Order) -> Bool {
  @seen.is_for(order) and @replies.is_for(order) and every guarantee, read in @first_reads {
    read < order.size() and breaks(order.operations, read, guarantee)
  }
}

// It knows that this read, or an earlier one, breaks the guarantee.
spec fn Sessions.has_caught(self, read: Int, guarantee: Guarantee) -> Bool {
  @first_reads.get(guarantee) is some(caught) and caught <= read
}

// It has forgotten no breach, except for an earlier one.
pub spec fn Sessions.improves_on(self, before: Sessions) -> Bool {
  every guarantee, read in before.first_reads { @has_caught(read, guarantee) }
}

// It has caught each guarantee that the read broke by missing this write.
pub spec fn Sessions.has_judged(self, order: Order, read: Int, write: Int) -> Bool {
  every guarantee: Guarantee {
    if is_behind(order.operations, read, write)
        and is_owed(order.operations, read, write, guarantee) {
      @has_caught(read, guarantee)
    }
  }
}

pub spec fn Sessions.has_judged_miss(self, order: Order, miss: Miss) -> Bool {
  every write in 0..order.size() {
    if miss.covers(order, write) { @has_judged(order, miss.read, write) }
  }
}

pub spec fn Sessions.is_finished(self, order: Order) -> Bool {
  @is_for(order) and every write in 0..order.size() {
    every read in 0..order.size() {
      if definitions.misses(order.operations, read, write) { @has_judged(order, read, write) }
    }
  }
}

// A write that the miss stands for breaks the guarantee.
spec fn is_breach(guarantee: Guarantee, order: Order, miss: Miss) -> Bool {
  any write in 0..order.size() {
    miss.covers(order, write) and is_owed(order.operations, miss.read, write, guarantee)
  }
}

pub fn Sessions.new(order: Order) -> Sessions {
  claim result.is_for(order)

  Sessions { seen: Seen(order), replies: Replies(order) }
}

pub fn Sessions.judge(edit self, order: Order, miss: Miss) {
  proved require @is_for(order) and miss.is_real(order)

  claim @is_for(order) and @improves_on(old self) and @has_judged_miss(order, miss)

  @consider(:read_your_writes, order, miss)
  @consider(:monotonic_reads, order, miss)
  @consider(:monotonic_writes, order, miss)
  @consider(:writes_follow_reads, order, miss)

  // The other guarantees owe a read nothing.
  prove every guarantee: Guarantee {
    if is_breach(guarantee, order, miss) { @has_caught(miss.read, guarantee) }
  } by {
    cases guarantee
  }
}

// This and `finds_breach` are inline so that each guarantee gets its own code, since every miss
// comes here.
inline fn Sessions.consider(edit self, guarantee: Guarantee, order: Order, miss: Miss) {
  proved require @is_for(order) and miss.is_real(order)

  claim @is_for(order) and @improves_on(old self)
  claim if is_breach(guarantee, order, miss) { @has_caught(miss.read, guarantee) }

  if @first_reads.get(guarantee) is some(known) and known <= miss.read { return }
  if finds_breach(guarantee, order, @seen, edit @replies, miss) {
    @first_reads[guarantee] = miss.read
  }
}

inline fn finds_breach(
  guarantee: Guarantee,
  order: Order,
  seen: Seen,
  edit replies: Replies,
  miss: Miss,
) -> Bool {
  proved require seen.is_for(order) and replies.is_for(order) and miss.is_real(order)

  claim replies.is_for(order)
  claim result == is_breach(guarantee, order, miss)

  match guarantee {
    :read_your_writes => order.is_in_order(miss.write, miss.read)
    :monotonic_reads => read_backward(order, seen, miss) is not none
    :monotonic_writes =>
      writes_reversed(order, seen, miss) or missed_earlier_write(order, seen, miss)
    :writes_follow_reads => read_and_write_reversed(order, seen, miss)
      or replies.had_read_any(order, seen, miss.read, miss.write)
    :no_invented_values | :no_cycles | :no_stale_reads | :causal_consistency => false
  }
}

pub fn Sessions.finding(self, order: Order, guarantee: Guarantee) -> Finding? {
  proved require @is_finished(order)
    and guarantee is :read_your_writes | :monotonic_reads | :monotonic_writes | :writes_follow_reads

  claim (result is none) == not is_broken(order.operations, guarantee)
  claim if result is some(found) { found.is_sound(guarantee, order.operations) }
  claim if result is some(found) { found.is_best(guarantee, order.operations) }

  breaches.explain(order, @seen, try @first_reads.get(guarantee), guarantee)
}

// The latest write that the client had read, of those that the miss stands for.
fn read_backward(order: Order, seen: Seen, miss: Miss) -> Size? {
  proved require seen.is_for(order) and miss.is_real(order)

  claim if result is some(latest) {
    miss.covers(order, latest) and had_read(order.operations, miss.read, latest)
  }

  claim every write in 0..order.size() {
    if miss.covers(order, write) and had_read(order.operations, miss.read, write) {
      result is some(latest) and latest >= write
    }
  }

  earlier = try seen.furthest_at_key(order, miss.read, order.lanes[miss.write])
  if earlier.write >= miss.write { earlier.write } else { none }
}

// The client read backward, from one of a writer's values to an earlier one.
fn writes_reversed(order: Order, seen: Seen, miss: Miss) -> Bool {
  proved require seen.is_for(order) and miss.is_real(order)

  claim result == any write in 0..order.size() {
    miss.covers(order, write) and went_back_in_session(order.operations, miss.read, write)
  }

  :write(source) = order.origins[miss.read] else return false
  order.clients[source] == order.clients[miss.write]
    and read_backward(order, seen, miss) is some(newer)
    and order.is_in_order(source, newer)
}

// The client had read something that the missed write's client wrote after it.
fn missed_earlier_write(order: Order, seen: Seen, miss: Miss) -> Bool {
  proved require seen.is_for(order) and miss.is_real(order)

  claim result == any write in 0..order.size() {
    miss.covers(order, write) and saw_later_write(order.operations, miss.read, write)
  }

  if order.timed_out[miss.write] { return false }
  later = seen.furthest_before(order, miss.read, order.clients[miss.write]) else return false
  later.write > miss.write
}

// The client read backward, from a write to a value that its writer had read before making it.
fn read_and_write_reversed(order: Order, seen: Seen, miss: Miss) -> Bool {
  proved require seen.is_for(order) and miss.is_real(order)

  claim result == any write in 0..order.size() {
    miss.covers(order, write) and went_back_to_post(order.operations, miss.read, write)
  }

  :write(source) = order.origins[miss.read] else return false
  newer = read_backward(order, seen, miss) else return false
  seen.read_before(order, newer, source) is not none
}
