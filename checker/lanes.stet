// Puts a client's timed-out writes in the same lane where one leads to the next. Each lane costs
// the searches a pass over the whole history, so a lane for each such write would be slow.
//
// A timed-out write *settles* at the first of its client's other operations that it leads to, apart
// from timed-out writes. From there on, it leads to all that its client does.

import ./causes { is_or_leads_to, leads_to, same_client }
import ./history { max_operations }
import ./horizons { Horizon, edges_by_effect, find_horizons, is_lane }
import ./order { Order, are_lanes }

pub fn joined_lanes(order: Order) -> List<Size> {
  claim are_lanes(result, order.clients, order.operations)
  claim never panics

  settled = find_settling(order)

  var lanes = List<Size>(), queues = Map<Size, Queue>()
  for position, client in order.clients {
    invariant lanes.size == position and are_lanes_so_far(lanes, order)
    invariant queues.size <= position and every owner, queue in queues {
      queue.size() <= position and every end: End {
        if queue.has(end) { is_end(end, owner, lanes, settled, order) }
      }
    }

    if not order.timed_out[position] {
      lanes.push(client)
    } else if settled.get(position) is some(settles) {
      edit queue = queues.get_or_insert(client, Queue())
      lane = queue.take_settled(order.previous[position])?.lane else (order.size() + position)
      queue.add(End { lane, write: position, settles })
      lanes.push(lane)
    } else {
      lanes.push(order.size() + position)
    }
  }

  lanes
}

// The last write so far of a lane that another could join, and where that write settles.
data End { lane: Size, write: Size, settles: Size }

// The ends of one client's lanes.
type Queue { unsettled: Heap<End> = Heap(), settled: Heap<End> = Heap() }

fn Queue.new() -> Queue { Queue {} }

spec fn Queue.size(self) -> Int { @unsettled.size + @settled.size }
spec fn Queue.has(self, end: End) -> Bool { @count(end) > 0 }

spec fn Queue.count(self, end: End) -> Int {
  opaque
  @unsettled.items().count(each => each == end) + @settled.items().count(each => each == end)
}

fn Queue.add(edit self, added: End) {
  proved require @size() < max_operations

  claim @size() == (old self).size() + 1
  claim every end: End { @count(end) == (old self).count(end) + Int(end == added) }
  claim never panics

  @unsettled.push(added, settles_sooner)
}

// Takes out the oldest lane whose last write has settled by this position. The positions mustn't go
// backward.
fn Queue.take_settled(edit self, position: Size?) -> End? {
  limit = try position
  while @unsettled.peek() is some(end) and end.settles <= limit {
    @settled.push(end, is_older_lane)
    _ = @unsettled.pop(settles_sooner)
  }

  @settled.pop(is_older_lane)
}

fn settles_sooner(a: End, b: End) -> Bool { a.settles < b.settles }
fn is_older_lane(a: End, b: End) -> Bool { a.lane < b.lane }

spec fn are_lanes_so_far(lanes: [Size], order: Order) -> Bool {
  lanes.size <= order.size()
    and (every at, lane in lanes {
      if order.timed_out[at] {
        order.size() <= lane <= order.size() + at
      } else {
        lane == order.clients[at]
      }
    })
    and every a, lane in lanes {
      every b, other in lanes {
        if a < b and lane == other {
          same_client(order.operations, a, b) and leads_to(order.operations, a, b)
        }
      }
    }
}

spec fn is_end(
  end: End,
  client: Int,
  lanes: [Size],
  settled: Map<Size, Size>,
  order: Order,
) -> Bool {
  end.write < lanes.size <= order.size()
    and order.timed_out[end.write]
    and order.clients[end.write] == client
    and settled.get(end.write) == end.settles
    and lanes[end.write] == end.lane
    and every at, lane in lanes {
      if lane == end.lane { at <= end.write }
    }
}

// Where the timed-out writes settle. One that never does gets the end of the history. A client's
// are left out unless at least two of them were read.
fn find_settling(order: Order) -> Map<Size, Size> {
  claim is_settling(result, order)
  claim never panics

  edges = edges_by_effect(order)
  var horizons = List.filled(order.size(), Horizon { past_end: 0, future_start: 0 })
  var settled = Map<Size, Size>()
  positions: List<Size> = List.filled_by(order.size(), position => position)
  by_lane = positions.group_by(position => order.lanes[position])
  read_writes = positions.filter(at => order.timed_out[at] and order.took_effect(at))
  for client, writes in read_writes.group_by(write => order.clients[write]) {
    invariant horizons.size == order.size() and is_settling(settled, order)

    if writes.size < 2 { continue }
    own_lane = by_lane.get(client) else continue
    prove is_lane(own_lane, order)
    prove every at, lane in order.lanes {
      if lane == client { own_lane.has(at) }
    }

    find_horizons(order, edges, own_lane, edit horizons)
    for write in writes {
      invariant is_settling(settled, order)

      settled[write] = horizons[order.components[write]].future_start
    }
  }

  settled
}

// From where it settles, each write leads to the operations in its client's own lane.
spec fn is_settling(settled: Map<Size, Size>, order: Order) -> Bool {
  every write, start in settled {
    write < order.size() and every at, lane in order.lanes {
      if lane == order.clients[write] and at >= start {
        is_or_leads_to(order.operations, write, at)
      }
    }
  }
}
