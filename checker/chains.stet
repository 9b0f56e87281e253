// Searches for the chains with the fewest links. A link of client order may skip any number of that
// client's operations, which keeps a witness short in a long history.

import ./order { Order }

// An operation that a chain may begin at, and how many links it already took to get there.
pub data Start { position: Size, links: Size }

// How the search first came to an operation.
data Arrival { previous: Size?, links: Size }

// A shortest chain to each operation that a start leads to.
pub type Chains { arrivals: List<Arrival?> }

pub fn Chains.new(order: Order, start: Size) -> Chains {
  Chains.from_any(order, [Start { position: start, links: 0 }])
}

pub fn Chains.from_any(order: Order, starts: [Start]) -> Chains {
  var search = Search {
    arrivals: List.filled(order.size(), none),
    is_passed: List.filled(order.size(), false),
  }

  var waiting = starts.sorted_by(start => -start.links), links = 0
  while not (waiting.is_empty() and search.frontier.is_empty()) {
    while waiting.last() is some(start) and start.links == links {
      search.arrive(start.position, Arrival { previous: none, links })
      _ = waiting.pop()
    }

    links += 1
    for position in replace(edit search.frontier, []) { search.follow(order, position, links) }
  }

  Chains { arrivals: search.arrivals }
}

type Search {
  arrivals: List<Arrival?>,

  // The operations that have been reached, and whose links haven't been followed yet.
  frontier: List<Size> = [],

  // An operation is passed once a link of client order has led to it. So have all of its client's
  // later ones, and stopping there keeps the search linear.
  is_passed: List<Bool>,
}

fn Search.follow(edit self, order: Order, position: Size, links: Size) {
  arrival = Arrival { previous: position, links }
  for reader in order.readers.successors(position) { @arrive(reader, arrival) }

  var next = order.next_of_client[position]
  while next is some(later) and not @is_passed[later] {
    @is_passed[later] = true
    @arrive(later, arrival)
    next = order.next_of_client[later]
  }
}

fn Search.arrive(edit self, position: Size, arrival: Arrival) {
  if @arrivals[position] is none {
    @arrivals[position] = arrival
    @frontier.push(position)
  }
}

// Returns none if no start leads to this operation.
pub fn Chains.links_to(self, end: Size) -> Size? { @arrivals[end]?.links }

// The chain from a start to an operation that it leads to, with both ends.
pub fn Chains.to(self, end: Size) -> List<Size> {
  var chain: List<Size> = [end]
  while @arrival_at(chain[chain.size - 1]).previous is some(previous) { chain.push(previous) }
  chain.reverse()
  chain
}

fn Chains.arrival_at(self, position: Size) -> Arrival {
  @arrivals[position] else panic("a start leads to this operation")
}
