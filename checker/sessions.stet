// The session guarantees. Each rules out the stale reads whose chains have a certain shape.

import ./causes { is_path, is_source }
import ./chains { Chains }
import ./definitions {
  had_read, is_behind, is_broken, is_first_to_break, is_owed, saw_later_write, saw_reply,
  went_back_in_session, went_back_to_post,
}
import ./finding { Finding, has_links_of }
import ./history { Operation }
import ./misses { Miss }
import ./order { Order }
import ./report { Guarantee }
import ./seen { Seen }
import ./stale

// A chain from a missed write to the read that missed it, in the shape that a guarantee forbids.
// If that shape begins at the older write that the read returned, `lead_in` has the steps from
// there.
data Breach { chain: List<Size>, lead_in: List<Size> = [] }

fn Breach.read(self) -> Size { @chain[@chain.size - 1] }

spec fn Breach.is_of(self, guarantee: Guarantee, order: Order) -> Bool {
  @chain.size >= 2
    and is_behind(order.operations, @read(), @chain[0])
    and is_owed(order.operations, @read(), @chain[0], guarantee)
    and @has_shape_of(guarantee, order.operations)
}

spec fn Breach.has_shape_of(self, guarantee: Guarantee, operations: [Operation]) -> Bool {
  whole = @lead_in + @chain
  is_path(operations, whole)
    and has_links_of(guarantee, operations, whole, 0)
    and if @lead_in.first() is some(source) {
      @chain.size == 3
        and is_source(operations, source, @chain[2])
        and guarantee is :monotonic_writes | :writes_follow_reads
    }
}

// Is given every miss, in any order, and keeps the first read that breaks each guarantee.
pub type Sessions { seen: Seen, breaches: Map<Guarantee, Breach> = Map() }

pub spec fn Sessions.is_for(self, order: Order) -> Bool {
  @seen.is_for(order) and every guarantee, breach in @breaches { breach.is_of(guarantee, order) }
}

// It knows that this read, or an earlier one, breaks the guarantee.
spec fn Sessions.has_caught(self, read: Int, guarantee: Guarantee) -> Bool {
  @breaches.get(guarantee) is some(breach)
    and breach.chain.last() is some(caught)
    and caught <= read
}

// It has forgotten no breach, except for an earlier one.
pub spec fn Sessions.improves_on(self, before: Sessions) -> Bool {
  every guarantee, breach in before.breaches {
    if breach.chain.last() is some(read) { @has_caught(read, guarantee) }
  }
}

// It has caught each guarantee that the read broke by missing this write.
pub spec fn Sessions.has_judged(self, order: Order, read: Int, write: Int) -> Bool {
  every guarantee: Guarantee {
    if is_behind(order.operations, read, write)
        and is_owed(order.operations, read, write, guarantee) {
      @has_caught(read, guarantee)
    }
  }
}

pub spec fn Sessions.has_judged_miss(self, order: Order, miss: Miss) -> Bool {
  every write in 0..order.size() {
    if miss.covers(order, write) { @has_judged(order, miss.read, write) }
  }
}

pub spec fn Sessions.is_finished(self, order: Order) -> Bool {
  @is_for(order) and every write in 0..order.size() {
    every read in 0..order.size() {
      if definitions.misses(order.operations, read, write) { @has_judged(order, read, write) }
    }
  }
}

// A write that the miss stands for breaks the guarantee.
spec fn is_breach(guarantee: Guarantee, order: Order, miss: Miss) -> Bool {
  any write in 0..order.size() {
    miss.covers(order, write) and is_owed(order.operations, miss.read, write, guarantee)
  }
}

// If a breach was found, it's a real one, by the miss's read.
spec fn is_about(breach: Breach?, guarantee: Guarantee, order: Order, miss: Miss) -> Bool {
  if breach is some(found) {
    found.is_of(guarantee, order) and found.read() == miss.read
  } else {
    true
  }
}

pub fn Sessions.new(order: Order) -> Sessions {
  claim result.is_for(order)

  Sessions { seen: Seen(order) }
}

pub fn Sessions.judge(edit self, order: Order, miss: Miss) {
  proved require @is_for(order) and miss.is_real(order)

  claim @is_for(order) and @improves_on(old self) and @has_judged_miss(order, miss)

  @consider(:read_your_writes, order, miss)
  @consider(:monotonic_reads, order, miss)
  @consider(:monotonic_writes, order, miss)
  @consider(:writes_follow_reads, order, miss)
}

// This and `find_breach` are inline so that each guarantee gets its own code, since every miss
// comes here.
inline fn Sessions.consider(edit self, guarantee: Guarantee, order: Order, miss: Miss) {
  proved require @is_for(order) and miss.is_real(order)

  claim @is_for(order) and @improves_on(old self)
  claim if is_breach(guarantee, order, miss) { @has_caught(miss.read, guarantee) }

  if @breaches.get(guarantee) is some(known) and known.read() <= miss.read { return }
  if find_breach(guarantee, order, @seen, miss) is some(breach) { @breaches[guarantee] = breach }
}

inline fn find_breach(guarantee: Guarantee, order: Order, seen: Seen, miss: Miss) -> Breach? {
  proved require seen.is_for(order) and miss.is_real(order)

  claim is_about(result, guarantee, order, miss)
  claim if is_breach(guarantee, order, miss) { result is not none }

  match guarantee {
    :read_your_writes => missed_own_write(order, miss)
    :monotonic_reads => read_backward(order, seen, miss)
    :monotonic_writes =>
      writes_reversed(order, seen, miss) else missed_earlier_write(order, seen, miss)
    :writes_follow_reads =>
      read_and_write_reversed(order, seen, miss) else missed_what_writer_read(order, seen, miss)
    :no_invented_values | :no_cycles | :no_stale_reads | :causal_consistency => none
  }
}

pub fn Sessions.finding(self, order: Order, guarantee: Guarantee) -> Finding? {
  proved require @is_finished(order)
    and guarantee is :read_your_writes | :monotonic_reads | :monotonic_writes | :writes_follow_reads

  claim (result is none) == not is_broken(order.operations, guarantee)
  claim if result is some(found) { found.is_sound(guarantee, order.operations) }
  claim if result is some(found) { found.is_best(guarantee, order.operations) }

  @breaches.get(guarantee)?.explain(order, proof_only(guarantee))
}

// If the read returned a value, this adds the chain that shows it to be the older one.
fn Breach.explain(self, order: Order, guarantee: ProofOnly<Guarantee>) -> Finding {
  proved require @is_of(guarantee, order)
    and is_first_to_break(@read(), order.operations, guarantee)

  claim result.is_sound(guarantee, order.operations)
  claim result.is_best(guarantee, order.operations)
  claim never panics

  :write(source) = order.origins[@read()]
    else return Finding { anomaly: :missed_write, chain: @chain }

  if @lead_in.is_empty() {
    return stale.overwritten(Chains(order, source).to(@chain[0]), @chain)
  }

  Finding { anomaly: :overwritten_value(@lead_in.size), chain: @lead_in + @chain }
}

// The client made the write itself.
fn missed_own_write(order: Order, miss: Miss) -> Breach? {
  is_own = order.clients[miss.write] == order.clients[miss.read] and miss.write < miss.read
  if is_own { Breach { chain: [miss.write, miss.read] } } else { none }
}

// The client had read the write, or a later one that its writer made to that key.
fn read_backward(order: Order, seen: Seen, miss: Miss) -> Breach? {
  proved require seen.is_for(order) and miss.is_real(order)

  claim is_about(result, :monotonic_reads, order, miss)
  claim if result is some(found) {
    found.lead_in.is_empty() and miss.covers(order, found.chain[0])
  }

  claim every write in 0..order.size() {
    if miss.covers(order, write) and had_read(order.operations, miss.read, write) {
      result is not none
    }
  }

  earlier = try seen.furthest_at_key(order, miss.read, order.clients[miss.write])
  if earlier.write < miss.write { return none }
  Breach { chain: [earlier.write, earlier.read, miss.read] }
}

// The client read backward, from one of a writer's values to an earlier one.
fn writes_reversed(order: Order, seen: Seen, miss: Miss) -> Breach? {
  proved require seen.is_for(order) and miss.is_real(order)

  claim is_about(result, :monotonic_writes, order, miss)
  claim every write in 0..order.size() {
    if miss.covers(order, write) and went_back_in_session(order.operations, miss.read, write) {
      result is not none
    }
  }

  :write(source) = order.origins[miss.read] else return none
  if order.clients[source] != order.clients[miss.write] { return none }
  Breach { ..try read_backward(order, seen, miss), lead_in: [source] }
}

// The client had read something that the missed write's client wrote after it.
fn missed_earlier_write(order: Order, seen: Seen, miss: Miss) -> Breach? {
  proved require seen.is_for(order) and miss.is_real(order)

  claim is_about(result, :monotonic_writes, order, miss)
  claim every write in 0..order.size() {
    if miss.covers(order, write) and saw_later_write(order.operations, miss.read, write) {
      result is not none
    }
  }

  later = try seen.furthest_before(order, miss.read, order.clients[miss.write])
  if later.write <= miss.write { return none }
  Breach { chain: [miss.write, later.write, later.read, miss.read] }
}

// The client read backward, from a write to a value that its writer had read before making it.
fn read_and_write_reversed(order: Order, seen: Seen, miss: Miss) -> Breach? {
  proved require seen.is_for(order) and miss.is_real(order)

  claim is_about(result, :writes_follow_reads, order, miss)
  claim every write in 0..order.size() {
    if miss.covers(order, write) and went_back_to_post(order.operations, miss.read, write) {
      result is not none
    }
  }

  :write(source) = order.origins[miss.read] else return none
  read_of_source = try seen.first_read(proof_only(order), order.clients[miss.write], source)
  backward = try read_backward(order, seen, miss)
  if read_of_source >= backward.chain[0] { return none }
  Breach { ..backward, lead_in: [source, read_of_source] }
}

// The client had read something that was written by a client who had read the missed write, or a
// later one that its writer made to that key.
fn missed_what_writer_read(order: Order, seen: Seen, miss: Miss) -> Breach? {
  proved require seen.is_for(order) and miss.is_real(order)

  claim is_about(result, :writes_follow_reads, order, miss)
  claim every write in 0..order.size() {
    if miss.covers(order, write) and saw_reply(order.operations, miss.read, write) {
      result is not none
    }
  }

  (writer, key) = (order.clients[miss.write], order.keys[miss.write])
  for relay in seen.relays_of(proof_only(order), writer, key) {
    reply = seen.furthest_before(order, miss.read, relay) else continue
    post = seen.first_reaching(order, relay, miss.write) else continue
    if post.read < reply.write {
      return Breach { chain: [post.write, post.read, reply.write, reply.read, miss.read] }
    }
  }

  none
}
