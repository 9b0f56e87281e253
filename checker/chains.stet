// Searches for the chains with the fewest links. A link of client order may skip any number of that
// client's operations, which keeps a witness short in a long history.

import ./order { Order }

// How the search first came to an operation.
data Arrival { previous: Size?, links: Size }

// A shortest chain to each operation that the start leads to.
pub type Chains { arrivals: List<Arrival?> }

pub fn Chains.new(order: Order, start: Size) -> Chains {
  var chains = Chains { arrivals: List.filled(order.size(), none) }
  var queue = Deque<Size>()
  chains.arrive(start, Arrival { previous: none, links: 0 }, edit queue)

  // An operation is passed once a link of client order has led to it. So have all of its client's
  // later ones, and stopping there keeps the search linear.
  var is_passed = List.filled(order.size(), false)
  while queue.pop_front() is some(position) {
    arrival = Arrival { previous: position, links: chains.arrival_at(position).links + 1 }
    for reader in order.readers.successors(position) { chains.arrive(reader, arrival, edit queue) }

    var next = order.next_of_client[position]
    while next is some(later) and not is_passed[later] {
      is_passed[later] = true
      chains.arrive(later, arrival, edit queue)
      next = order.next_of_client[later]
    }
  }

  chains
}

fn Chains.arrive(edit self, position: Size, arrival: Arrival, edit queue: Deque<Size>) {
  if @arrivals[position] is none {
    @arrivals[position] = arrival
    queue.push_back(position)
  }
}

fn Chains.arrival_at(self, position: Size) -> Arrival {
  @arrivals[position] else panic("the start leads to this operation")
}

// The chain from the start to an operation that it leads to, with both ends.
pub fn Chains.to(self, end: Size) -> List<Size> {
  var chain: List<Size> = [end]
  while @arrival_at(chain[chain.size - 1]).previous is some(previous) { chain.push(previous) }
  chain.reverse()
  chain
}
