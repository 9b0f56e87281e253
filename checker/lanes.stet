// Puts a client's timed-out writes in the same lane where one leads to the next. Each lane costs
// the searches a pass over the whole history, so a lane for each such write would be slow.
//
// A timed-out write *settles* at the first of its client's other operations that it leads to, apart
// from timed-out writes. From there on, it leads to all that its client does.

import ./causes { leads_to }
import ./horizons { Horizon, edges_by_effect, find_horizons }
import ./order { Order, are_lanes }

pub fn joined_lanes(order: Order) -> List<Size> {
  claim are_lanes(result, order.clients, order.operations)
  claim never panics

  settled = find_settling(order)

  // `lasts` has the last write so far of each lane that another could join.
  var lanes = List<Size>(), lasts = List<Size>()
  for position, client in order.clients {
    if not order.timed_out[position] {
      lanes.push(client)
    } else if not order.took_effect(position) {
      lanes.push(order.size() + position)
    } else if lasts.find_where(last => has_settled(order, settled, last, position)) is some(index) {
      lanes.push(lanes[lasts[index]])
      lasts[index] = position
    } else {
      lanes.push(order.size() + position)
      lasts.push(position)
    }
  }

  lanes
}

// Whether a write had settled by the time that its client made the operation `at`.
fn has_settled(order: Order, settled: Map<Size, Size>, write: Size, at: Size) -> Bool {
  order.clients[write] == order.clients[at]
    and settled.get(write) is some(start)
    and order.previous[at] is some(previous)
    and start <= previous
}

// Where the timed-out writes settle. One that never does gets the end of the history. A client's
// are left out unless at least two of them were read.
fn find_settling(order: Order) -> Map<Size, Size> {
  edges = edges_by_effect(order)
  var horizons = List.filled(order.size(), Horizon { past_end: 0, future_start: 0 })
  var settled = Map<Size, Size>()
  positions: List<Size> = List.filled_by(order.size(), position => position)
  for _, session in positions.group_by(position => order.clients[position]) {
    writes = session.filter(at => order.timed_out[at] and order.took_effect(at))
    if writes.size < 2 { continue }

    find_horizons(order, edges, session.filter(at => not order.timed_out[at]), edit horizons)
    for write in writes {
      settled[write] = horizons[order.components[write]].future_start
    }
  }

  settled
}
