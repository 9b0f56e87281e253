// Finds a shortest chain between given ends, backward from the goal. A loop can need two of these
// for each client, and checker/chains.stet jumps about in memory too much for that. This search
// only scans each client's reads, in order, and never visits what a link of client order skips.

import ../checker/causes {
  Length, in_order, is_link, is_or_leads_to, is_path, is_source, leads_to, leads_within,
}
import ../checker/definitions { has_no_chain_below }
import ../checker/order { Order }

// A read, the write that it returned, and that write's client.
data Read { position: u32, source: u32, writer: u32 }

// Each client's reads of writes, with the latest first.
pub type Routes { reads: List<List<Read>>, pub readonly order: ProofOnly<Order> }
  claim are_reads(@reads, @order) and total_of(@reads) <= @order.size()
  claim every at, origin in @order.origins {
    if origin is :write(_) { lists(@reads, @order, at) }
  }

// A goal, or a write from which it takes this many links to reach one.
data Stop { position: u32, client: u32, links: Size, onward: Onward? }

// A read of a stop's write, and the index of a later stop by the client that read it.
data Onward { read: u32, stop: Size }

pub fn Routes.new(order: Order) -> Routes {
  claim identical(result.order, order)
  claim never panics

  var reads = List.filled((order.clients.max() else 0) + 1, List<Read>())
  for position, origin in reverse order.origins {
    invariant are_reads(reads, order) and total_of(reads) <= order.size() - position
    invariant every own in reads {
      own.size <= order.size() - position and every read in own { read.position >= position }
    }

    invariant every at in position..order.size() {
      if order.origins[at] is :write(_) { lists(reads, order, at) }
    }

    :write(source) = origin else continue
    read = Read { position: u32(position), source: u32(source), writer: u32(order.clients[source]) }
    reads[order.clients[position]].push(read)
  }

  Routes { reads, order: proof_only(order) }
}

// A shortest chain from `start` to any of the goals, with both ends.
pub fn Routes.chain(self, order: Order, start: Size, goals: [u32]) -> List<Size> {
  proved require identical(@order, order) and are_goals(goals, start, order)

  claim is_path(order.operations, result) and result.size > 1 and result[0] == start
  claim any goal in goals { goal == result[result.size - 1] }
  claim has_no_chain_below(order.operations, start, result[result.size - 1], result.size - 1)
  claim never panics
  claim terminates

  stops = @stops_before(order, goals)
  prove every goal in goals {
    every links: Size {
      if leads_within(order.operations, start, goal, links) {
        is_within(stops, order, start, links)
      }
    }
  } by {
    no_chain_is_shorter(stops, goals, order, start, goal, 0, links)
  }

  proof start_is_reached(stops, goals, order, start)
  first = nearest_stop(stops, order, start) else panic("the start leads to a goal")
  spec total = stops[first].links_from(start)
  prove every goal in goals { has_no_chain_below(order.operations, start, goal, total) }

  var stop = stops[first], chain: List<Size> = [start]
  if stop.position != start { chain.push(stop.position) }
  while stop.onward is some(onward) {
    invariant stops.has(stop) and is_path(order.operations, chain)
    invariant chain[0] == start and chain[chain.size - 1] == stop.position
    invariant chain.size - 1 + stop.links == total
    decreases stop.links

    stop = stops[onward.stop]
    chain.push(onward.read)
    chain.push(stop.position)
  }

  chain
}

// The start leads to a goal, but it isn't one, and it doesn't lead to a write that one read. So the
// last link is one of client order, and all the stops are an even number of links away.
pub spec fn are_goals(goals: [u32], start: Int, order: Order) -> Bool {
  0 <= start < order.size()
    and goals.size <= order.size()
    and (any goal in goals { leads_to(order.operations, start, goal) })
    and every goal in goals {
      goal < order.size() and goal != start and every source in 0..order.size() {
        if is_source(order.operations, source, goal) {
          not is_or_leads_to(order.operations, start, source)
        }
      }
    }
}

// The goals, and then a stop for each read that leads to one, with the fewest links first.
fn Routes.stops_before(self, order: Order, goals: [u32]) -> List<Stop> {
  proved require identical(@order, order) and goals.size <= order.size()
  proved require every goal in goals { goal < order.size() }

  claim are_stops(result, goals, order) and has_goals(result, goals)
  claim every stop in result { is_followed(result, order, stop) }
  claim never panics
  claim terminates

  var stops = goals.map(goal => Stop {
    position: goal,
    client: u32(order.clients[goal]),
    links: 0,
    onward: none,
  })

  var waiting = copy @reads, done: Size = 0
  while done < stops.size {
    // The stops are a queue, and those before `done` have been followed.
    invariant are_stops(stops, goals, order) and are_waiting(waiting, stops, order)
    invariant every at in 0..done { is_followed(stops, order, stops[at]) }
    invariant if done < stops.size { stops[stops.size - 1].links <= stops[done].links + 2 }
    decreases goals.size + order.size() - done

    add_stops(edit stops, edit waiting, done, proof_only(goals), proof_only(order))
    done += 1
  }

  stops
}

// Adds a stop for each waiting read that a client made before its stop at this index.
fn add_stops(
  edit stops: List<Stop>,
  edit waiting: [List<Read>],
  index: Size,
  goals: ProofOnly<List<u32>>,
  order: ProofOnly<Order>,
) {
  proved require are_stops(stops, goals, order) and are_waiting(waiting, stops, order)
  proved require index < stops.size and stops[stops.size - 1].links <= stops[index].links + 2
  proved require stops.size + total_of(waiting) <= 2 * order.size()

  claim (old stops).is_prefix_of(stops)
  claim are_stops(stops, goals, order) and are_waiting(waiting, stops, order)
  claim stops.size + total_of(waiting) == old stops.size + total_of(old waiting)
  claim stops[stops.size - 1].links <= stops[index].links + 2
  claim is_followed(stops, order, stops[index])
  claim never panics
  claim terminates

  stop = stops[index]
  while waiting[stop.client].last() is some(read) and read.position < stop.position {
    invariant are_stops(stops, goals, order) and are_waiting(waiting, stops, order)
    invariant stops[stops.size - 1].links <= stop.links + 2
    decreases total_of(waiting)

    onward = Onward { read: read.position, stop: index }
    stops.push(Stop { position: read.source, client: read.writer, links: stop.links + 2, onward })
    _ = waiting[stop.client].pop()
  }
}

// The index of the stop that gives the shortest chain, of those at the start or after it in its
// client's order.
fn nearest_stop(stops: [Stop], order: Order, start: Size) -> Size? {
  proved require start < order.size()

  claim if result is some(best) { best < stops.size and stops[best].is_from(order, start) }
  claim every stop in stops {
    if stop.is_from(order, start) {
      result is some(best) and stops[best].links_from(start) <= stop.links_from(start)
    }
  }

  var nearest: Size? = none
  for index, stop in stops {
    if not stop.is_from(order, start) { continue }
    if nearest is some(best) and stops[best].links_from(start) <= stop.links_from(start) {
      continue
    }

    nearest = index
  }

  nearest
}

fn Stop.is_from(self, order: Order, start: Size) -> Bool {
  @client == order.clients[start]
    and (@position == start or (@position > start and not order.timed_out[start]))
}

fn Stop.links_from(self, start: Size) -> Int { @links + Int(@position != start) }

spec fn total_of(reads: [List<Read>]) -> Int { reads.sum(own => own.size) }

spec fn are_reads(reads: [List<Read>], order: Order) -> Bool {
  (every client in order.clients { client < reads.size }) and every client, own in reads {
    every b, read in own {
      is_source(order.operations, read.source, read.position)
        and order.clients[read.position] == client
        and order.clients[read.source] == read.writer
        and every a in 0..b { own[a].position > read.position }
    }
  }
}

spec fn lists(reads: [List<Read>], order: Order, at: Int) -> Bool {
  0 <= at < order.size()
    and order.clients[at] < reads.size
    and any read in reads[order.clients[at]] { read.position == at }
}

// Each read of a write is still waiting, or else that write has a stop.
spec fn are_waiting(waiting: [List<Read>], stops: [Stop], order: Order) -> Bool {
  are_reads(waiting, order) and every at, origin in order.origins {
    if origin is :write(source) {
      lists(waiting, order, at) or any stop in stops { stop.position == source }
    }
  }
}

spec fn are_stops(stops: [Stop], goals: [u32], order: Order) -> Bool {
  every index, stop in stops {
    stop.position < order.size()
      and stop.client == order.clients[stop.position]
      and stop.links <= 2 * index
      and (every earlier in 0..index { stops[earlier].links <= stop.links })
      and match stop.onward {
        none => stop.links == 0 and goals.has(stop.position)
        some(onward) => onward.stop < index
          and is_source(order.operations, stop.position, onward.read)
          and in_order(order.operations, onward.read, stops[onward.stop].position)
          and stop.links == stops[onward.stop].links + 2
      }
  }
}

spec fn has_goals(stops: [Stop], goals: [u32]) -> Bool {
  goals.size <= stops.size
    and every at, goal in goals { stops[at].position == goal and stops[at].links == 0 }
}

// Each write that the stop's client had read by then has a stop, two links further at most.
spec fn is_followed(stops: [Stop], order: Order, stop: Stop) -> Bool {
  every read, origin in order.origins {
    if origin is :write(source) and in_order(order.operations, read, stop.position) {
      any other in stops { other.position == source and other.links <= stop.links + 2 }
    }
  }
}

// The stops show a chain from this operation to a goal, of this many links at most.
spec fn is_within(stops: [Stop], order: Order, at: Int, most: Int) -> Bool {
  any stop in stops {
    (at == stop.position and stop.links <= most)
      or (in_order(order.operations, at, stop.position) and stop.links < most)
  }
}

proof fn no_chain_is_shorter(
  stops: [Stop],
  goals: [u32],
  order: Order,
  start: Int,
  end: Int,
  rest: Int,
  links: Int,
) {
  require are_goals(goals, start, order), are_stops(stops, goals, order)
  require every stop in stops { is_followed(stops, order, stop) }
  require is_within(stops, order, end, rest)
  decreases links

  claim if leads_within(order.operations, start, end, links) {
    is_within(stops, order, start, rest + links)
  }

  prove every via in 0..order.size() {
    if is_or_leads_to(order.operations, start, via) and is_link(order.operations, via, end) {
      is_within(stops, order, via, rest + 1)
    }
  }

  if links > 0 {
    prove every via in 0..order.size() {
      if leads_within(order.operations, start, via, links - 1)
          and is_link(order.operations, via, end) {
        is_within(stops, order, start, rest + links)
      }
    } by {
      no_chain_is_shorter(stops, goals, order, start, via, rest + 1, links - 1)
    }
  }
}

proof fn start_is_reached(stops: [Stop], goals: [u32], order: Order, start: Int) {
  require are_goals(goals, start, order), are_stops(stops, goals, order), has_goals(stops, goals)
  require every stop in stops { is_followed(stops, order, stop) }

  claim any stop in stops { stop.is_from(order, start) }

  prove every goal in goals {
    every length: Length {
      if leads_within(order.operations, start, goal, length.links) {
        is_within(stops, order, start, length.links)
      }
    }
  } by {
    no_chain_is_shorter(stops, goals, order, start, goal, 0, length.links)
  }
}
