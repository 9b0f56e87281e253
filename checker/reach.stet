// Works out how every operation stands to a few writes, in two passes over the order. It does for
// writes of any lanes what horizons.stet does for the members of one, with a bit for each.

import ./causes { is_or_leads_to, leads_to, same_key, took_effect }
import ./definitions { is_behind, is_older }
import ./horizons { Edge, are_edges }
import ./order { Order }
import ./picks { Picks, max_picks }
import ./history

// All the picks are from `writes`.
pub type Reach {
  pub readonly writes: List<Size>,

  // By component, the writes that lead to it, and those that it leads to. Its own are in both.
  pasts: List<Picks>,
  futures: List<Picks>,

  by_key: List<Picks>,
  pub readonly order: ProofOnly<Order>,
}
  claim are_few_writes(@writes, @order)
  claim are_pasts(@pasts, @order, @writes) and are_futures(@futures, @order, @writes)
  claim are_by_key(@by_key, @order, @writes)

pub spec fn are_few_writes(writes: [Size], order: Order) -> Bool {
  writes.size <= max_picks and every write in writes { took_effect(order.operations, write) }
}

pub fn Reach.new(order: Order, edges: [Edge], writes: [Size]) -> Reach {
  proved require are_edges(edges, order) and are_few_writes(writes, order)

  claim identical(result.order, order) and result.writes == writes
  claim never panics

  Reach {
    writes,
    pasts: find_pasts(order, edges, writes),
    futures: find_futures(order, edges, writes),
    by_key: by_number(order.size(), writes.map(write => order.keys[write])),
    order: proof_only(order),
  }
}

// The writes that lead to this operation, or are it.
pub fn Reach.leading_to(self, order: Order, at: Size) -> Picks {
  proved require identical(@order, order) and at < order.size()

  claim every index, write in @writes {
    result.has(index) == is_or_leads_to(order.operations, write, at)
  }

  @pasts[order.components[at]]
}

pub fn Reach.at_key_of(self, order: Order, at: Size) -> Picks {
  proved require identical(@order, order) and at < order.size()

  claim every index in 0..max_picks {
    result.has(index) == (index < @writes.size and same_key(order.operations, at, @writes[index]))
  }

  @by_key[order.keys[at]]
}

// The writes to a read's key that are newer than what it returned.
pub fn Reach.ahead_of(self, order: Order, read: Size) -> Picks {
  proved require identical(@order, order) and read < order.size()

  claim every index in 0..max_picks {
    result.has(index)
      == (index < @writes.size and is_behind(order.operations, read, @writes[index]))
  }

  at_key = @at_key_of(order, read)
  if at_key.is_empty() { return at_key }
  match order.origins[read] {
    :nothing => at_key
    :write(source) => at_key.intersection(@newer_than(order, source))
    :own | :invented => Picks()
  }
}

fn Reach.newer_than(self, order: Order, source: Size) -> Picks {
  proved require identical(@order, order) and source < order.size()

  claim every index, write in @writes {
    result.has(index) == is_older(order.operations, source, write)
  }

  (past, future) = (@pasts[order.components[source]], @futures[order.components[source]])
  if future.intersection(past).is_empty() { return future }

  // In a cycle, only a client's own order can make one write newer than another.
  future.difference(past).union(Picks.of(@writes, write => order.is_in_order(source, write)))
}

fn find_pasts(order: Order, edges: [Edge], writes: [Size]) -> List<Picks> {
  proved require are_edges(edges, order) and are_few_writes(writes, order)

  claim are_pasts(result, order, writes)
  claim never panics

  var pasts = by_component(order, writes)
  for done, edge in edges {
    invariant pasts.size == order.size() and have_own(pasts, order, writes)
    invariant every at, component in order.components {
      every index, write in writes {
        if pasts[component].has(index) { is_or_leads_to(order.operations, write, at) }
      }
    }

    // Every edge into a component comes before those out of it, so one pass is enough.
    invariant every at in 0..done { is_part_of(pasts[edges[at].cause], pasts[edges[at].effect]) }

    pasts[edge.effect] = pasts[edge.effect].union(pasts[edge.cause])
  }

  prove every at, component in order.components {
    every index, write in writes {
      if leads_to(order.operations, write, at) { pasts[component].has(index) }
    }
  } by {
    order.passes_on(write, at, each => is_picked(pasts, order, each, index))
  }

  pasts
}

fn find_futures(order: Order, edges: [Edge], writes: [Size]) -> List<Picks> {
  proved require are_edges(edges, order) and are_few_writes(writes, order)

  claim are_futures(result, order, writes)
  claim never panics

  var futures = by_component(order, writes)
  for left, edge in reverse edges {
    invariant futures.size == order.size() and have_own(futures, order, writes)
    invariant every at, component in order.components {
      every index, write in writes {
        if futures[component].has(index) { is_or_leads_to(order.operations, at, write) }
      }
    }

    invariant every at in left..edges.size {
      is_part_of(futures[edges[at].effect], futures[edges[at].cause])
    }

    futures[edge.cause] = futures[edge.cause].union(futures[edge.effect])
  }

  prove every at, component in order.components {
    every index, write in writes {
      if leads_to(order.operations, at, write) { futures[component].has(index) }
    }
  } by {
    if not futures[component].has(index) {
      order.passes_on(at, write, each => not is_picked(futures, order, each, index))
    }
  }

  futures
}

fn by_component(order: Order, writes: [Size]) -> List<Picks> {
  proved require are_few_writes(writes, order)

  claim result.size == order.size()
  claim every component, picks in result {
    every index, write in writes { picks.has(index) == (order.components[write] == component) }
  }

  by_number(order.size(), writes.map(write => Size(order.components[write])))
}

// For each number below `limit`, where it is in the list.
fn by_number(limit: Size, numbers: [Size]) -> List<Picks> {
  proved require limit <= history.max_operations and numbers.size <= max_picks
  proved require every number in numbers { number < limit }

  claim result.size == limit
  claim every number, picks in result {
    every index in 0..max_picks {
      picks.has(index) == (index < numbers.size and numbers[index] == number)
    }
  }

  var all = List.filled(limit, Picks())
  for done, next in numbers {
    invariant every number, picks in all {
      every index in 0..max_picks {
        picks.has(index) == (index < done and numbers[index] == number)
      }
    }

    all[next].add(done)
  }

  all
}

spec fn are_by_key(by_key: [Picks], order: Order, writes: [Size]) -> Bool {
  by_key.size == order.size() and every at, key in order.keys {
    every index in 0..max_picks {
      by_key[key].has(index)
        == (index < writes.size and same_key(order.operations, at, writes[index]))
    }
  }
}

spec fn are_pasts(pasts: [Picks], order: Order, writes: [Size]) -> Bool {
  pasts.size == order.size() and every at, component in order.components {
    every index, write in writes {
      pasts[component].has(index) == is_or_leads_to(order.operations, write, at)
    }
  }
}

spec fn are_futures(futures: [Picks], order: Order, writes: [Size]) -> Bool {
  futures.size == order.size() and every at, component in order.components {
    every index, write in writes {
      futures[component].has(index) == is_or_leads_to(order.operations, at, write)
    }
  }
}

// Each write is picked for its own component.
spec fn have_own(all: [Picks], order: Order, writes: [Size]) -> Bool {
  every index, write in writes { is_picked(all, order, write, index) }
}

spec fn is_picked(all: [Picks], order: Order, at: Int, index: Int) -> Bool {
  0 <= at < order.size() and all.size == order.size() and all[order.components[at]].has(index)
}

spec fn is_part_of(part: Picks, whole: Picks) -> Bool {
  every index in 0..max_picks {
    if part.has(index) { whole.has(index) }
  }
}
