// The session guarantees. Each rules out the stale reads whose chains have a certain shape.

import ./chains { Chains }
import ./misses { Miss }
import ./order { Order }
import ./report { Guarantee }
import ./sightings { Sighting, Sightings }
import ./stale
import ./witness { Finding }

// A chain from a missed write to the read that missed it, in the shape that a guarantee forbids.
// `read_of_source` is a read that the witness has to take on its way to that write.
data Breach { chain: List<Size>, read_of_source: Size? = none }

fn Breach.read(self) -> Size { @chain[@chain.size - 1] }

// Is given every miss, in any order, and keeps the first read that breaks each guarantee.
pub type Sessions { seen: Seen, breaches: Map<Guarantee, Breach> = Map() }

pub fn Sessions.new(order: Order) -> Sessions { Sessions { seen: Seen(order) } }

pub fn Sessions.judge(edit self, order: Order, miss: Miss) {
  @consider(:read_your_writes, miss, _ => missed_own_write(order, miss))
  @consider(:monotonic_reads, miss, seen => read_backward(order, seen, miss))
  @consider(:monotonic_writes, miss, seen => {
    writes_reversed(order, seen, miss) else missed_earlier_write(order, seen, miss)
  })

  @consider(:writes_follow_reads, miss, seen => {
    read_and_write_reversed(order, seen, miss) else missed_what_writer_read(order, seen, miss)
  })
}

fn Sessions.consider(edit self, guarantee: Guarantee, miss: Miss, find: fn(Seen) -> Breach?) {
  if @breaches.get(guarantee) is some(known) and known.read() <= miss.read { return }
  if find(@seen) is some(breach) { @breaches[guarantee] = breach }
}

pub fn Sessions.finding(self, order: Order, guarantee: Guarantee) -> Finding? {
  @breaches.get(guarantee)?.explain(order)
}

// If the read returned a value, this adds the chain that shows it to be the older one.
fn Breach.explain(self, order: Order) -> Finding {
  :write(source) = order.origins[@read()]
    else return Finding { anomaly: :missed_write, chain: @chain }

  if @read_of_source is some(read) { return stale.overwritten([source, read, @chain[0]], @chain) }
  stale.overwritten(Chains(order, source).to(@chain[0]), @chain)
}

// The client made the write itself.
fn missed_own_write(order: Order, miss: Miss) -> Breach? {
  is_own = order.clients[miss.write] == order.clients[miss.read] and miss.write < miss.read
  if is_own { Breach { chain: [miss.write, miss.read] } } else { none }
}

// The client had read the write, or a later one that its writer made to that key.
fn read_backward(order: Order, seen: Seen, miss: Miss) -> Breach? {
  view = (order.clients[miss.read], order.clients[miss.write], order.keys[miss.read])
  earlier = try seen.at_key.get(view)?.furthest_before(miss.read)
  if earlier.write < miss.write { return none }
  Breach { chain: [earlier.write, earlier.read, miss.read] }
}

// The client read backward, from one of a writer's values to an earlier one.
fn writes_reversed(order: Order, seen: Seen, miss: Miss) -> Breach? {
  :write(source) = order.origins[miss.read] else return none
  if order.clients[source] != order.clients[miss.write] { return none }
  read_backward(order, seen, miss)
}

// The client had read something that the missed write's client wrote after it.
fn missed_earlier_write(order: Order, seen: Seen, miss: Miss) -> Breach? {
  later = try seen.furthest_before(order, miss.read, order.clients[miss.write])
  if later.write <= miss.write { return none }
  Breach { chain: [miss.write, later.write, later.read, miss.read] }
}

// The client read backward, from a write to a value that its writer had read before making it.
fn read_and_write_reversed(order: Order, seen: Seen, miss: Miss) -> Breach? {
  :write(source) = order.origins[miss.read] else return none
  read_of_source = try seen.first_reads.get((order.clients[miss.write], source))
  backward = try read_backward(order, seen, miss)
  if read_of_source < backward.chain[0] { Breach { ..backward, read_of_source } } else { none }
}

// The client had read something that was written by a client who had read the missed write, or a
// later one that its writer made to that key.
fn missed_what_writer_read(order: Order, seen: Seen, miss: Miss) -> Breach? {
  (writer, key) = (order.clients[miss.write], order.keys[miss.read])
  for relay in try seen.relays.get((writer, key)) {
    reply = seen.furthest_before(order, miss.read, relay) else continue
    post = seen.at_key[(relay, writer, key)].first_reaching(miss.write) else continue
    if post.read < reply.write {
      return Breach { chain: [post.write, post.read, reply.write, reply.read, miss.read] }
    }
  }

  none
}

// What the clients read of each other's writes.
type Seen {
  // By reader and writer.
  at_any_key: Map<(Size, Size), Sightings> = Map(),

  // By reader, writer and key.
  at_key: Map<(Size, Size, Size), Sightings> = Map(),

  // By writer and key, the clients who read one of those writes and then wrote something.
  relays: Map<(Size, Size), List<Size>> = Map(),

  // By reader and write, where it first read that write.
  first_reads: Map<(Size, Size), Size> = Map(),
}

fn Seen.new(order: Order) -> Seen {
  var last_writes = Map<Size, Size>()
  for position, origin in order.origins {
    if origin is :own { last_writes[order.clients[position]] = position }
  }

  var seen = Seen {}
  for read, origin in order.origins {
    :write(write) = origin else continue
    (reader, writer, key) = (order.clients[read], order.clients[write], order.keys[read])
    writes_later = last_writes.get(reader) is some(last) and last > read
    if writes_later and not seen.at_key.has((reader, writer, key)) {
      seen.relays.get_or_insert((writer, key), []).push(reader)
    }

    sighting = Sighting { read, write }
    seen.at_any_key.get_or_insert((reader, writer), Sightings()).add(sighting)
    seen.at_key.get_or_insert((reader, writer, key), Sightings()).add(sighting)
    _ = seen.first_reads.get_or_insert((reader, write), read)
  }

  seen
}

// The latest of a writer's writes, to any key, that a read's client had read before it.
fn Seen.furthest_before(self, order: Order, read: Size, writer: Size) -> Sighting? {
  @at_any_key.get((order.clients[read], writer))?.furthest_before(read)
}
