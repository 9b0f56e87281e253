// Puts a client's timed-out writes in the same lane where one leads to the next. Each lane costs
// the searches a pass over the whole history, so a lane for each such write would be slow.
//
// A timed-out write *settles* at the first of its client's other operations that it leads to, apart
// from timed-out writes. From there on, it leads to all that its client does.

import ./causes { is_link, is_or_leads_to, leads_to, same_client }
import ./horizons { Horizon, edges_by_effect, find_horizons, is_lane }
import ./order { Order, are_lanes }

pub fn joined_lanes(order: Order) -> List<Size> {
  claim are_lanes(result, order.clients, order.operations)
  claim never panics

  settled = find_settling(order)

  // `lasts` has the last write so far of each lane that another could join.
  var lanes = List<Size>(), lasts = List<Size>()
  for position, client in order.clients {
    invariant lanes.size == position and are_lanes_so_far(lanes, order)
    invariant lasts.size <= position and are_lasts(lasts, lanes, order)

    if not order.timed_out[position] {
      lanes.push(client)
    } else if not order.took_effect(position) {
      lanes.push(order.size() + position)
    } else if find_settled(order, settled, lasts, position) is some(index) {
      lanes.push(lanes[lasts[index]])
      lasts[index] = position
    } else {
      lanes.push(order.size() + position)
      lasts.push(position)
    }
  }

  lanes
}

spec fn are_lanes_so_far(lanes: [Size], order: Order) -> Bool {
  lanes.size <= order.size()
    and (every at, lane in lanes {
      if order.timed_out[at] {
        order.size() <= lane <= order.size() + at
      } else {
        lane == order.clients[at]
      }
    })
    and every a, lane in lanes {
      every b, other in lanes {
        if a < b and lane == other {
          same_client(order.operations, a, b) and leads_to(order.operations, a, b)
        }
      }
    }
}

spec fn are_lasts(lasts: [Size], lanes: [Size], order: Order) -> Bool {
  lanes.size <= order.size() and every index, last in lasts {
    last < lanes.size
      and order.timed_out[last]
      and (every earlier in 0..index { lasts[earlier] != last })
      and every at, lane in lanes {
        if lane == lanes[last] { at <= last }
      }
  }
}

// The index of one of these writes that had settled by the time that its client made `at`.
fn find_settled(order: Order, settled: Map<Size, Size>, writes: [Size], at: Size) -> Size? {
  proved require is_settling(settled, order) and at < order.size()
  proved require every write in writes { write < order.size() }

  claim if result is some(index) {
    index < writes.size
      and same_client(order.operations, writes[index], at)
      and leads_to(order.operations, writes[index], at)
  }

  claim never panics

  previous = try order.previous[at]
  prove is_link(order.operations, previous, at) and leads_to(order.operations, previous, at)
  writes.find_where(write => {
    order.clients[write] == order.clients[at]
      and settled.get(write) is some(start)
      and start <= previous
  })
}

// Where the timed-out writes settle. One that never does gets the end of the history. A client's
// are left out unless at least two of them were read.
fn find_settling(order: Order) -> Map<Size, Size> {
  claim is_settling(result, order)
  claim never panics

  edges = edges_by_effect(order)
  var horizons = List.filled(order.size(), Horizon { past_end: 0, future_start: 0 })
  var settled = Map<Size, Size>()
  positions: List<Size> = List.filled_by(order.size(), position => position)
  by_lane = positions.group_by(position => order.lanes[position])
  read_writes = positions.filter(at => order.timed_out[at] and order.took_effect(at))
  for client, writes in read_writes.group_by(write => order.clients[write]) {
    invariant horizons.size == order.size() and is_settling(settled, order)

    if writes.size < 2 { continue }
    own_lane = by_lane.get(client) else continue
    prove is_lane(own_lane, order)
    prove every at, lane in order.lanes {
      if lane == client { own_lane.has(at) }
    }

    find_horizons(order, edges, own_lane, edit horizons)
    for write in writes {
      invariant is_settling(settled, order)

      settled[write] = horizons[order.components[write]].future_start
    }
  }

  settled
}

// From where it settles, each write leads to the operations in its client's own lane.
spec fn is_settling(settled: Map<Size, Size>, order: Order) -> Bool {
  every write, start in settled {
    write < order.size() and every at, lane in order.lanes {
      if lane == order.clients[write] and at >= start {
        is_or_leads_to(order.operations, write, at)
      }
    }
  }
}
