// Finds a shortest chain between given ends, backward from the goal. A loop can need two of these
// for each client, and checker/chains.stet jumps about in memory too much for that. This search
// only scans each client's reads, in order, and never visits what a link of client order skips.

import /checker/order { Order }

// A read, the write that it returned, and that write's client.
data Read { position: u32, source: u32, writer: u32 }

// Each client's reads of writes, in order.
pub type Routes { reads: List<List<Read>> }

// A goal, or a write from which it takes this many links to reach one.
data Stop { position: u32, client: u32, links: u32, onward: Onward? }

// A read of a stop's write, and the index of a later stop by the client that read it.
data Onward { read: u32, stop: Size }

pub fn Routes.new(order: Order) -> Routes {
  var reads = List.filled((order.clients.max() else 0) + 1, List<Read>())
  for position, origin in order.origins {
    :write(source) = origin else continue
    read = Read { position: u32(position), source: u32(source), writer: u32(order.clients[source]) }
    reads[order.clients[position]].push(read)
  }

  Routes { reads }
}

// A shortest chain from `start` to any of the goals, with both ends. It has to lead to one of them,
// and not to a write that one of them read.
pub fn Routes.chain(self, order: Order, start: Size, goals: [u32]) -> List<Size> {
  stops = @stops_before(order, goals)
  first = nearest_stop(stops, start, order.clients[start]) else panic("the start leads to a goal")
  var stop = stops[first], chain: List<Size> = [start]
  if stop.position != start { chain.push(stop.position) }
  while stop.onward is some(onward) {
    stop = stops[onward.stop]
    chain.push(onward.read)
    chain.push(stop.position)
  }

  chain
}

// The goals, and then a stop for each read that leads to one, with the fewest links first.
fn Routes.stops_before(self, order: Order, goals: [u32]) -> List<Stop> {
  var stops = goals.map(goal => Stop {
    position: goal,
    client: u32(order.clients[goal]),
    links: 0,
    onward: none,
  })

  var scanned = List.filled(@reads.size, Size(0)), done: Size = 0
  while stops.get(done) is some(stop) {
    add_stops(edit stops, done, @reads[stop.client], edit scanned[stop.client])
    done += 1
  }

  stops
}

// Adds a stop for each of a client's reads before the stop at this index, if it has none yet.
fn add_stops(edit stops: List<Stop>, index: Size, reads: [Read], edit scanned: Size) {
  (end, links) = (stops[index].position, stops[index].links + 2)
  while reads.get(scanned) is some(read) and read.position < end {
    onward = Onward { read: read.position, stop: index }
    stops.push(Stop { position: read.source, client: read.writer, links, onward })
    scanned += 1
  }
}

// The index of the stop that gives the shortest chain, of those at or after a client's operation.
fn nearest_stop(stops: [Stop], start: Size, client: Size) -> Size? {
  var nearest: Size? = none
  for index, stop in stops {
    if stop.client != client or stop.position < start { continue }
    if nearest is some(best) and stops[best].links_from(start) <= stop.links_from(start) {
      continue
    }

    nearest = index
  }

  nearest
}

fn Stop.links_from(self, start: Size) -> Int { Int(@links) + Int(@position != start) }
