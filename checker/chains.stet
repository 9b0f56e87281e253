// Searches for the chains with the fewest links. A link of client order may skip any number of that
// client's operations, which keeps a witness short in a long history.

import ./causes {
  in_order, is_link, is_or_leads_to, is_path, is_source, leads_to, leads_within, made_before,
}
import ./history { max_operations }
import ./order { Order }

// An operation that a chain may begin at, and how many links it already took to get there.
pub data Start { position: Size, links: Size }

// How the search first came to an operation.
data Arrival { previous: Size?, links: Size }

// A shortest chain to each operation that a start leads to.
pub type Chains {
  arrivals: List<Arrival?>,
  pub readonly starts: ProofOnly<List<Start>>,
  pub readonly order: ProofOnly<Order>,
}
  claim are_shortest(@arrivals, @starts, @order)

pub fn Chains.new(order: Order, start: Size) -> Chains {
  proved require start < order.size()

  claim identical(result.order, order) and result.starts == [Start { position: start, links: 0 }]

  Chains.from_any(order, [Start { position: start, links: 0 }])
}

pub fn Chains.from_any(order: Order, starts: [Start]) -> Chains {
  proved require are_in_range(starts, order)

  claim identical(result.order, order) and result.starts == starts
  claim never panics
  claim terminates

  var search = Search {
    arrivals: List.filled(order.size(), none),
    is_passed: List.filled(order.size(), false),
  }

  var waiting = starts.sorted_by(start => -start.links), links = 0
  spec latest = latest_of(starts)
  while not (waiting.is_empty() and search.frontier.is_empty()) {
    invariant 0 <= links
      and search.is_at(links, starts, order)
      and are_waiting(waiting, starts, search.arrivals, links, latest)
    invariant links + search.unreached_count() + min(search.frontier.size, 1)
      <= latest + order.size() + 1
    invariant every at, arrival in search.arrivals {
      if arrival is some(found) and found.links < links { is_followed(search.arrivals, order, at) }
    }

    decreases latest + order.size() + 1 - links

    spec before = search
    while waiting.last() is some(start) and start.links == links {
      invariant search.is_at(links, starts, order)
        and are_waiting(waiting, starts, search.arrivals, links, latest)
      invariant search.extends(before, links)
      invariant links <= latest or search == before

      search.arrive(start.position, Arrival { previous: none, links })
      _ = waiting.pop()
    }

    search.advance(order, links, proof_only(starts))
    links += 1
  }

  Chains { arrivals: search.arrivals, starts: proof_only(starts), order: proof_only(order) }
}

pub spec fn are_in_range(starts: [Start], order: Order) -> Bool {
  every start in starts {
    start.position < order.size() and start.links <= 2 * max_operations
  }
}

// The starts that haven't been taken yet, with the latest first.
spec fn are_waiting(
  waiting: [Start],
  starts: [Start],
  arrivals: [Arrival?],
  links: Int,
  latest: Int,
) -> Bool {
  (every start in waiting { starts.has(start) and links <= start.links <= latest })
    and (every b, start in waiting {
      every a in 0..b { waiting[a].links >= start.links }
    })
    and every start in starts {
      waiting.has(start) or is_within(arrivals, start.position, start.links)
    }
}

type Search {
  arrivals: List<Arrival?>,

  // The operations that have been reached, and whose links haven't been followed yet.
  frontier: List<Size> = [],

  // An operation is passed once a link of client order has led to it. So have all of its client's
  // later ones, and stopping there keeps the search linear.
  is_passed: List<Bool>,
}

// Follows every link from the frontier, which it took this many links to reach.
fn Search.advance(edit self, order: Order, links: Size, starts: ProofOnly<List<Start>>) {
  proved require @is_at(links, starts, order) and links <= 4 * max_operations

  claim @is_at(links + 1, starts, order)
    and @extends(Search { ..old self, frontier: [] }, links + 1)
  claim every at in old @frontier { is_followed(@arrivals, order, at) }

  reached = replace(edit @frontier, [])
  spec before = self
  for done, position in reached {
    invariant @is_at(links + 1, starts, order) and @extends(before, links + 1)
    invariant every at in 0..done { is_followed(@arrivals, order, reached[at]) }

    @follow(order, position, links + 1, starts)
  }
}

fn Search.follow(
  edit self,
  order: Order,
  position: Size,
  links: Size,
  starts: ProofOnly<List<Start>>,
) {
  proved require @is_at(links, starts, order) and links_at(@arrivals, position) == links - 1

  claim @is_at(links, starts, order) and @extends(old self, links)
  claim is_followed(@arrivals, order, position)

  arrival = Arrival { previous: position, links }
  readers = order.readers.successors(position)
  for reader in readers {
    invariant @has_arrived(links, starts, order)
      and @extends(old self, links)
      and @is_passed == old @is_passed

    @arrive(reader, arrival)
  }

  var next = if order.timed_out[position] { none } else { order.next_of_client[position] }
  while next is some(later) and not @is_passed[later] {
    invariant @has_arrived(links, starts, order)
      and @extends(old self, links)
      and @is_passed.size == order.size()
    invariant every reader in readers { is_within(@arrivals, reader, links) }
    invariant if next is some(at) { in_order(order.operations, position, at) }
    invariant every at, is_passed in @is_passed {
      is_passed
          == ((old @is_passed)[at]
            or (in_order(order.operations, position, at) and at < (next else order.size())))
        and if is_passed { is_within(@arrivals, at, links) }
    }

    decreases order.size() - (next else order.size())

    @is_passed[later] = true
    @arrive(later, arrival)
    next = order.next_of_client[later]
  }
}

fn Search.arrive(edit self, position: Size, arrival: Arrival) {
  if @arrivals[position] is none {
    @arrivals[position] = arrival
    @frontier.push(position)
  }
}

spec fn Search.is_at(self, links: Int, starts: [Start], order: Order) -> Bool {
  @has_arrived(links, starts, order)
    and @is_passed.size == order.size()
    and every at, is_passed in @is_passed {
      if is_passed {
        is_within(@arrivals, at, links) and every later in 0..order.size() {
          if made_before(order.operations, at, later) { @is_passed[later] }
        }
      }
    }
}

// No arrival took more than this many links, and the frontier has those that took them all.
spec fn Search.has_arrived(self, links: Int, starts: [Start], order: Order) -> Bool {
  are_real(@arrivals, starts, order)
    and @frontier.size + @unreached_count() <= order.size()
    and (every at in @frontier { links_at(@arrivals, at) == links })
    and every at, arrival in @arrivals {
      if arrival is some(found) {
        found.links < links or (found.links == links and @frontier.has(at))
      }
    }
}

// It has only added arrivals, of this many links.
spec fn Search.extends(self, before: Search, links: Int) -> Bool {
  @arrivals.size == before.arrivals.size
    and @frontier.size + @unreached_count() == before.frontier.size + before.unreached_count()
    and every at, was in before.arrivals {
      @arrivals[at] == was or (was is none and links_at(@arrivals, at) == links)
    }
}

spec fn Search.unreached_count(self) -> Int { @arrivals.count(arrival => arrival is none) }

// Each arrival is at a start, or is one link on from another.
spec fn are_real(arrivals: [Arrival?], starts: [Start], order: Order) -> Bool {
  arrivals.size == order.size() and every at, arrival in arrivals {
    if arrival is some(found) {
      match found.previous {
        none => any start in starts { start.position == at and start.links == found.links }
        some(previous) => is_link(order.operations, previous, at)
          and links_at(arrivals, previous) == found.links - 1
      }
    }
  }
}

// If this operation was reached, then so was all that it links to, by one link more at most.
spec fn is_followed(arrivals: [Arrival?], order: Order, at: Int) -> Bool {
  links = links_at(arrivals, at) else return true
  every next in 0..order.size() {
    if is_link(order.operations, at, next) { is_within(arrivals, next, links + 1) }
  }
}

spec fn is_within(arrivals: [Arrival?], at: Int, most: Int) -> Bool {
  links_at(arrivals, at) is some(links) and links <= most
}

spec fn links_at(arrivals: [Arrival?], at: Int) -> Int? {
  if 0 <= at < arrivals.size and arrivals[at] is some(found) { found.links } else { none }
}

spec fn are_shortest(arrivals: [Arrival?], starts: [Start], order: Order) -> Bool {
  opaque
  are_in_range(starts, order)
    and are_real(arrivals, starts, order)
    and (every start in starts { is_within(arrivals, start.position, start.links) })
    and (every at in 0..order.size() { is_followed(arrivals, order, at) })
    and every arrival in arrivals {
      if arrival is some(found) { found.links <= latest_of(starts) + order.size() + 1 }
    }
}

// The most links that any of these starts already took.
pub spec fn latest_of(starts: [Start]) -> Int {
  claim 0 <= result and every start in starts { start.links <= result }
  claim result == 0 or any start in starts { start.links == result }

  last = starts.last() else return 0
  max(latest_of(starts[..starts.size - 1]), last.links)
}

// Returns none if no start leads to this operation.
pub fn Chains.links_to(self, end: Size) -> Size? {
  proved require end < @order.size()

  spec operations = @order.operations
  claim (result is not none)
    == any start in @starts { is_or_leads_to(operations, start.position, end) }
  claim if result is some(links) { links <= latest_of(@starts) + @order.size() + 1 }
  claim every start in @starts {
    every other: Size {
      if leads_within(operations, start.position, end, other) {
        result is some(links) and links <= start.links + other
      }
    }
  }

  proof if links_at(@arrivals, end) is not none {
    arrival_is_led_to(@arrivals, @starts, @order, end)
  }

  prove every start in @starts {
    every other: Size {
      if leads_within(operations, start.position, end, other) {
        is_within(@arrivals, end, start.links + other)
      }
    }
  } by {
    no_chain_is_shorter(@arrivals, @order, start, end, other)
  }

  @arrivals[end]?.links
}

proof fn arrival_is_led_to(arrivals: [Arrival?], starts: [Start], order: Order, end: Int) {
  require are_real(arrivals, starts, order), links_at(arrivals, end) is not none
  decreases links_at(arrivals, end) else 0

  claim any start in starts { is_or_leads_to(order.operations, start.position, end) }

  if arrivals[end] is some(arrival) and arrival.previous is some(previous) {
    arrival_is_led_to(arrivals, starts, order, previous)
  }
}

proof fn no_chain_is_shorter(
  arrivals: [Arrival?],
  order: Order,
  start: Start,
  end: Int,
  links: Int,
) {
  require is_within(arrivals, start.position, start.links)
  require every at in 0..order.size() { is_followed(arrivals, order, at) }
  decreases links

  claim if leads_within(order.operations, start.position, end, links) {
    is_within(arrivals, end, start.links + links)
  }

  if links > 0 {
    prove every via in 0..order.size() {
      if leads_within(order.operations, start.position, via, links - 1) {
        is_within(arrivals, via, start.links + links - 1)
      }
    } by {
      no_chain_is_shorter(arrivals, order, start, via, links - 1)
    }
  }
}

// The chain from a start to an operation that it leads to, with both ends.
pub fn Chains.to(self, end: Size) -> List<Size> {
  proved require end < @order.size() and @links_to(end) is not none

  claim is_path(@order.operations, result) and result[result.size - 1] == end
  claim any start in @starts {
    start.position == result[0] and @links_to(end) == start.links + result.size - 1
  }

  claim never panics
  claim terminates

  proof unfold are_shortest(@arrivals, @starts, @order)
  var chain: List<Size> = [end]
  while @arrival_at(chain[chain.size - 1]).previous is some(previous) {
    invariant links_at(@arrivals, chain[chain.size - 1]) is some(left)
      and links_at(@arrivals, end) == left + chain.size - 1
    decreases links_at(@arrivals, chain[chain.size - 1]) else 0

    chain.push(previous)
  }

  chain.reverse()
  chain
}

fn Chains.arrival_at(self, position: Size) -> Arrival {
  @arrivals[position] else panic("a start leads to this operation")
}
