// Puts a client's timed-out writes in the same lane where one leads to the next. It's only for
// speed. A batch holds at most 64 writes of several lanes, but any number of one, so long lanes
// make for fewer batches. That pays when many writes time out. If 30% do, in a million operations
// by 100 clients on 100 keys, `check_convergence` takes 24 seconds with this and 57 without.
//
// A timed-out write *settles* at the first of its client's other operations that it leads to, apart
// from timed-out writes. From there on, it leads to all that its client does.

import ./causes { is_or_leads_to, leads_to, same_client }
import ./history { max_operations }
import ./horizons { blank_horizons, edges_by_effect, find_horizons, is_lane }
import ./order { Order, are_lanes }

pub fn joined_lanes(order: Order) -> List<Size> {
  claim are_lanes(result, order.clients, order.operations)
  claim never panics

  settled = find_settling(order)

  var lanes = List<Size>(), queues = Map<Size, Queue>()
  for position, client in order.clients {
    invariant lanes.size == position and are_lanes_so_far(lanes, order)
    invariant queues.size <= position
      and every owner, queue in queues { queue.is_for(owner, lanes, settled, order) }

    if not order.timed_out[position] {
      lanes.push(client)
    } else if settled.has(position) {
      join(edit lanes, edit queues.get_or_insert(client, Queue()), settled, order)
    } else {
      lanes.push(order.size() + position)
    }
  }

  lanes
}

// Gives the next operation, which is a timed-out write, a lane that has settled or else a new one.
fn join(edit lanes: List<Size>, edit queue: Queue, settled: Map<Size, Size>, order: Order) {
  proved require lanes.size < order.size() and are_lanes_so_far(lanes, order)
  proved require order.timed_out[lanes.size]
    and settled.has(lanes.size)
    and is_settling(settled, order)
  proved require queue.is_for(order.clients[lanes.size], lanes, settled, order)

  claim lanes.size == old lanes.size + 1 and (old lanes).is_prefix_of(lanes)
  claim are_lanes_so_far(lanes, order)
  claim queue.is_for(order.clients[old lanes.size], lanes, settled, order)
  claim never panics

  write = lanes.size
  var lane = order.size() + write
  if order.previous[write] is some(previous) and queue.take_settled(previous) is some(end) {
    prove is_end(end, order.clients[write], lanes, settled, order)
    prove leads_to(order.operations, previous, write)
      and leads_to(order.operations, end.write, write)
    lane = end.lane
  }

  lanes.push(lane)
  queue.add(End { lane, write, settles: settled[write] })
}

// The last write so far of a lane that another could join, and where that write settles.
data End { lane: Size, write: Size, settles: Size }

// The ends of one client's lanes.
type Queue { unsettled: Heap<End> = Heap(), settled: Heap<End> = Heap() }

fn Queue.new() -> Queue { Queue {} }

spec fn Queue.size(self) -> Int { @unsettled.size + @settled.size }
spec fn Queue.has(self, end: End) -> Bool { @count(end) > 0 }

spec fn Queue.count(self, end: End) -> Int {
  opaque
  @unsettled.items().count(each => each == end) + @settled.items().count(each => each == end)
}

spec fn Queue.has_settled_by(self, position: Int) -> Bool {
  every end in @settled.items() { end.settles <= position }
}

spec fn Queue.is_for(
  self,
  client: Int,
  lanes: [Size],
  settled: Map<Size, Size>,
  order: Order,
) -> Bool {
  @size() <= lanes.size <= order.size()
    and (every end: End {
      if @has(end) {
        @count(end) == 1 and is_end(end, client, lanes, settled, order)
      }
    })
    and every end in @settled.items() {
      any at in 0..lanes.size {
        order.clients[at] == client and not order.timed_out[at] and end.settles <= at
      }
    }
}

fn Queue.add(edit self, added: End) {
  proved require @size() < max_operations

  claim @size() == (old self).size() + 1 and identical(@settled, old @settled)
  claim every end: End { @count(end) == (old self).count(end) + Int(end == added) }
  claim never panics

  @unsettled.push(added, settles_sooner)
}

// Takes out the oldest lane whose last write has settled by this position. The positions mustn't go
// backward.
fn Queue.take_settled(edit self, position: Size) -> End? {
  proved require @size() <= max_operations and @has_settled_by(position)

  claim @size() <= (old self).size() and @has_settled_by(position)
  claim every end: End { @count(end) + Int(result == end) == (old self).count(end) }
  claim if result is some(end) { end.settles <= position }
  claim never panics
  claim terminates

  while @unsettled.peek() is some(next) and next.settles <= position {
    invariant every end: End { @count(end) == (old self).count(end) }
    decreases @unsettled.size

    @settled.push(next, is_older_lane)
    _ = @unsettled.pop(settles_sooner)
  }

  @settled.pop(is_older_lane)
}

fn settles_sooner(a: End, b: End) -> Bool { a.settles < b.settles }
fn is_older_lane(a: End, b: End) -> Bool { a.lane < b.lane }

spec fn are_lanes_so_far(lanes: [Size], order: Order) -> Bool {
  lanes.size <= order.size()
    and (every at, lane in lanes {
      if order.timed_out[at] {
        order.size() <= lane <= order.size() + at
      } else {
        lane == order.clients[at]
      }
    })
    and every a, lane in lanes {
      every b, other in lanes {
        if a < b and lane == other {
          same_client(order.operations, a, b) and leads_to(order.operations, a, b)
        }
      }
    }
}

spec fn is_end(
  end: End,
  client: Int,
  lanes: [Size],
  settled: Map<Size, Size>,
  order: Order,
) -> Bool {
  end.write < lanes.size <= order.size()
    and order.timed_out[end.write]
    and order.clients[end.write] == client
    and settled.get(end.write) == end.settles
    and lanes[end.write] == end.lane
    and every at, lane in lanes {
      if lane == end.lane { at <= end.write }
    }
}

// Where the timed-out writes settle. One that never does gets the end of the history. A client's
// are left out unless at least two of them were read.
fn find_settling(order: Order) -> Map<Size, Size> {
  claim is_settling(result, order)
  claim never panics

  edges = edges_by_effect(order)
  var horizons = blank_horizons(order)
  var settled = Map<Size, Size>()
  positions: List<Size> = List.filled_by(order.size(), position => position)
  by_lane = positions.group_by(position => order.lanes[position])
  read_writes = positions.filter(at => order.timed_out[at] and order.took_effect(at))
  for client, writes in read_writes.group_by(write => order.clients[write]) {
    invariant horizons.size == order.size() and is_settling(settled, order)

    if writes.size < 2 { continue }
    own_lane = by_lane.get(client) else continue
    prove is_lane(own_lane, order)
    prove every at, lane in order.lanes {
      if lane == client { own_lane.has(at) }
    }

    find_horizons(order, edges, own_lane, edit horizons)
    for write in writes {
      invariant is_settling(settled, order)

      settled[write] = horizons[order.components[write]].future_start
    }
  }

  settled
}

// From where it settles, each write leads to the operations in its client's own lane.
spec fn is_settling(settled: Map<Size, Size>, order: Order) -> Bool {
  every write, start in settled {
    write < order.size() and every at, lane in order.lanes {
      if lane == order.clients[write] and at >= start {
        is_or_leads_to(order.operations, write, at)
      }
    }
  }
}
