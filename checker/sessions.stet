// The session guarantees. Each rules out the stale reads whose chains have a certain shape.

import ./chains { Chains }
import ./misses { Miss }
import ./order { Order }
import ./report { Guarantee }
import ./sightings { Sighting, Sightings }
import ./stale
import ./witness { Finding }

// A chain from a missed write to the read that missed it, in the shape that a guarantee forbids.
data Breach { chain: List<Size> }

fn Breach.read(self) -> Size { @chain[@chain.size - 1] }

// Is given every miss, in any order, and keeps the first read that breaks each guarantee.
pub type Sessions { seen: Seen, breaches: Map<Guarantee, Breach> = Map() }

pub fn Sessions.new(order: Order) -> Sessions { Sessions { seen: Seen(order) } }

pub fn Sessions.judge(edit self, order: Order, miss: Miss) {
  @consider(:read_your_writes, miss, _ => missed_own_write(order, miss))
  @consider(:monotonic_reads, miss, seen => read_backward(order, seen, miss))
}

fn Sessions.consider(edit self, guarantee: Guarantee, miss: Miss, find: fn(Seen) -> Breach?) {
  if @breaches.get(guarantee) is some(known) and known.read() <= miss.read { return }
  if find(@seen) is some(breach) { @breaches[guarantee] = breach }
}

pub fn Sessions.findings(self, order: Order) -> Map<Guarantee, Finding> {
  Map.of(@breaches.entry_list(), entry => (entry.key, entry.value.explain(order)))
}

// If the read returned a value, this adds the chain that shows it to be the older one.
fn Breach.explain(self, order: Order) -> Finding {
  :write(source) = order.origins[@read()]
    else return Finding { anomaly: :missed_write, chain: @chain }

  stale.overwritten(Chains(order, source).to(@chain[0]), @chain)
}

// The client made the write itself.
fn missed_own_write(order: Order, miss: Miss) -> Breach? {
  is_own = order.clients[miss.write] == order.clients[miss.read] and miss.write < miss.read
  if is_own { Breach { chain: [miss.write, miss.read] } } else { none }
}

// The client had read the write, or a later one that its writer made to that key.
fn read_backward(order: Order, seen: Seen, miss: Miss) -> Breach? {
  view = (order.clients[miss.read], order.clients[miss.write], order.keys[miss.read])
  earlier = try seen.at_key.get(view)?.furthest_before(miss.read)
  if earlier.write < miss.write { return none }
  Breach { chain: [earlier.write, earlier.read, miss.read] }
}

// What the clients read of each other's writes.
type Seen {
  // By reader, writer and key.
  at_key: Map<(Size, Size, Size), Sightings> = Map(),
}

fn Seen.new(order: Order) -> Seen {
  var seen = Seen {}
  for read, origin in order.origins {
    :write(write) = origin else continue
    (reader, writer, key) = (order.clients[read], order.clients[write], order.keys[read])
    sighting = Sighting { read, write }
    seen.at_key.get_or_insert((reader, writer, key), Sightings()).add(sighting)
  }

  seen
}
