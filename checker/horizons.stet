// Works out how every operation stands to some *members* of one lane, in two passes over the order.
// The members can be any of the lane's operations. walk.stet passes just the writes, and lanes.stet
// passes the reads too.

import ./causes { is_link, is_or_leads_to, leads_to }
import ./order { Order }

// How an operation stands to the members: those at positions before `past_end` lead to it, and it
// leads to those from `future_start` on.
pub data Horizon { past_end: u32, future_start: u32 }

// A link between two components of the order.
pub data Edge { cause: u32, effect: u32 }

// Room for `find_horizons` to work in, which can be used again for each lane.
pub fn blank_horizons(order: Order) -> List<Horizon> {
  List.filled(order.size(), Horizon { past_end: 0, future_start: 0 })
}

// Works out each component's horizon for these members of one lane.
pub fn find_horizons(order: Order, edges: [Edge], members: [Size], edit horizons: [Horizon]) {
  proved require are_edges(edges, order)
    and is_lane(members, order)
    and horizons.size == order.size()

  claim are_horizons(horizons, order, members)
  claim never panics

  horizons.fill(Horizon { past_end: 0, future_start: u32(order.size()) })
  for done, member in members {
    // The members are in order, so setting `past_end` never lowers it.
    invariant every horizon in horizons {
      horizon.past_end <= if done == 0 { 0 } else { members[done - 1] + 1 }
    }

    edit horizon = horizons[order.components[member]]
    horizon.past_end = u32(member + 1)
    horizon.future_start = min(horizon.future_start, u32(member))
  }

  for done, edge in edges {
    invariant are_sound(horizons, order, members)

    // Every edge into a component comes before those out of it, so one pass is enough.
    invariant every at in 0..done {
      horizons[edges[at].cause].past_end <= horizons[edges[at].effect].past_end
    }

    inherited = horizons[edge.cause].past_end
    horizons[edge.effect].past_end = max(horizons[edge.effect].past_end, inherited)
  }

  for left, edge in reverse edges {
    invariant are_sound(horizons, order, members)
    invariant every member in members { includes(horizons, order, member) }
    invariant every each in edges {
      horizons[each.cause].past_end <= horizons[each.effect].past_end
    }

    invariant every at in left..edges.size {
      horizons[edges[at].cause].future_start <= horizons[edges[at].effect].future_start
    }

    inherited = horizons[edge.effect].future_start
    horizons[edge.cause].future_start = min(horizons[edge.cause].future_start, inherited)
  }

  prove every a in 0..order.size() {
    every b in 0..order.size() {
      if leads_to(order.operations, a, b) { rises(horizons, order, a, b) }
    }
  } by {
    order.passes_on(a, b, at => rises(horizons, order, a, at))
  }
}

// These are operations of one lane, in order.
pub spec fn is_lane(members: [Size], order: Order) -> Bool {
  (every member in members { member < order.size() }) and every b in 0..members.size {
    every a in 0..b {
      members[a] < members[b] and order.lanes[members[a]] == order.lanes[members[b]]
    }
  }
}

pub spec fn are_horizons(horizons: [Horizon], order: Order, members: [Size]) -> Bool {
  horizons.size == order.size() and every at, component in order.components {
    every member in members {
      (member < horizons[component].past_end) == is_or_leads_to(order.operations, member, at)
        and (member >= horizons[component].future_start)
          == is_or_leads_to(order.operations, at, member)
    }
  }
}

// The horizons may still leave out a member, but they take in none wrongly.
spec fn are_sound(horizons: [Horizon], order: Order, members: [Size]) -> Bool {
  horizons.size == order.size() and every at, component in order.components {
    every member in members {
      (if member < horizons[component].past_end { is_or_leads_to(order.operations, member, at) })
        and if member >= horizons[component].future_start {
          is_or_leads_to(order.operations, at, member)
        }
    }
  }
}

// A member's own horizon has it on both sides.
spec fn includes(horizons: [Horizon], order: Order, member: Int) -> Bool {
  horizon = horizon_at(horizons, order, member) else return false
  horizon.future_start <= member < horizon.past_end
}

spec fn rises(horizons: [Horizon], order: Order, a: Int, b: Int) -> Bool {
  first = horizon_at(horizons, order, a) else return false
  second = horizon_at(horizons, order, b) else return false
  first.past_end <= second.past_end and first.future_start <= second.future_start
}

spec fn horizon_at(horizons: [Horizon], order: Order, at: Int) -> Horizon? {
  if 0 <= at < order.size() and horizons.size == order.size() {
    horizons[order.components[at]]
  } else {
    none
  }
}

// A write that a read returned, with all that it takes to compare it with a lane's writes.
pub data Source { position: u32, component: u32, lane: u32 }

pub fn Source.new(order: Order, write: Size) -> Source {
  proved require write < order.size()

  Source { position: u32(write), component: order.components[write], lane: u32(order.lanes[write]) }
}

// In one of the writer's lanes, the writes from this position on are newer than the source. A cycle
// makes a write both a cause and an effect of the source, and then it only counts as newer by the
// writer's own order, which takes a source in the writer's own lane.
pub fn newer_writes_start(source: Source, writer: Size, horizons: [Horizon]) -> u32 {
  horizon = horizons[source.component]
  start = max(horizon.future_start, horizon.past_end)
  if source.lane == writer { min(start, source.position + 1) } else { start }
}

// In this order, every edge into a component comes before every edge out of it.
pub fn edges_by_effect(order: Order) -> List<Edge> {
  claim are_edges(result, order)
  claim never panics

  var edges = List<Edge>()
  for position, component in order.components {
    invariant every edge in edges { is_edge(edge, order) }
    invariant every at in 0..position { has_edges_of(edges, order, at) }

    if order.previous[position] is some(previous) {
      edges.push(Edge { cause: order.components[previous], effect: component })
    }

    if order.origins[position] is :write(write) {
      edges.push(Edge { cause: order.components[write], effect: component })
    }
  }

  edges.retain(edge => edge.cause != edge.effect)
  edges.sort_by_int(edge => edge.effect)
  edges
}

pub spec fn are_edges(edges: [Edge], order: Order) -> Bool {
  (every edge in edges {
    edge.cause < edge.effect < order.size() and is_edge(edge, order)
  })
    and (every at in 0..order.size() { has_edges_of(edges, order, at) })
    and every b in 0..edges.size {
      every a in 0..b { edges[a].effect <= edges[b].effect }
    }
}

spec fn is_edge(edge: Edge, order: Order) -> Bool {
  any a, cause in order.components {
    any b, effect in order.components {
      edge == Edge { cause, effect } and leads_to(order.operations, a, b)
    }
  }
}

spec fn has_edges_of(edges: [Edge], order: Order, at: Int) -> Bool {
  require 0 <= at < order.size()

  (if order.previous[at] is some(previous) {
    joins(edges, order.components[previous], order.components[at])
  })
    and if order.origins[at] is :write(write) {
      joins(edges, order.components[write], order.components[at])
    }
}

spec fn joins(edges: [Edge], cause: u32, effect: u32) -> Bool {
  cause == effect or edges.has(Edge { cause, effect })
}
