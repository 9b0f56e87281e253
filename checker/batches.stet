// Divides the writes into batches, each of which costs a search one pass over the history.
//
// Timed-out writes that are read late have a lane each, so those lanes are searched many at a time,
// or left out if no read disputes them.

import ./causes { took_effect }
import ./disputes { is_disputed, undisputed_by_key }
import ./horizons { is_lane }
import ./order { Order }
import ./picks { max_picks }
import ./reach { are_few_writes }

// The writes of one lane, for horizons.stet, or a few writes of several lanes, for reach.stet.
pub data Batch { writes: List<Size>, is_one_lane: Bool }

pub spec fn Batch.is_for(self, order: Order) -> Bool {
  if @is_one_lane {
    are_of_one_lane(@writes, order)
  } else {
    @writes.size > 0 and are_few_writes(@writes, order) and keep_lane_order(@writes, order)
  }
}

pub spec fn are_of_one_lane(writes: [Size], order: Order) -> Bool {
  first = writes.first() else return false
  first < order.size() and are_writes_by(writes, order.clients[first], order)
}

pub spec fn keep_lane_order(writes: [Size], order: Order) -> Bool {
  (every write in writes { write < order.size() }) and every b, later in writes {
    every a in 0..b {
      if order.lanes[writes[a]] == order.lanes[later] { writes[a] < later }
    }
  }
}

pub spec fn are_writes_by(writes: [Size], writer: Int, order: Order) -> Bool {
  is_lane(writes, order) and every write in writes {
    took_effect(order.operations, write) and order.clients[write] == writer
  }
}

// The lanes come in the order of their first writes, and none is split. That order decides which
// loop of writes a report shows, where there's a choice.
pub fn batches_of(order: Order) -> List<Batch> {
  claim result.size <= order.size() and every batch in result { batch.is_for(order) }
  claim every write in 0..order.size() {
    if took_effect(order.operations, write) and is_disputed(order.operations, write) {
      any batch in result { batch.writes.has(write) }
    }
  }

  claim never panics

  var batches = List<Batch>()
  undisputed = undisputed_by_key(order)
  by_lane = writes_by_lane(order)
  for _, writes in by_lane {
    invariant batches.size + _rest.size() <= by_lane.size
    invariant every batch in batches { batch.is_for(order) }
    invariant every batch in batches {
      every write in batch.writes { not _rest.has(order.lanes[write]) }
    }

    invariant every write, lane in order.lanes {
      if took_effect(order.operations, write)
          and is_disputed(order.operations, write)
          and not _rest.has(lane) {
        any batch in batches { batch.writes.has(write) }
      }
    }

    if writes.all(write => undisputed[order.keys[write]] == write) { continue }
    add_lane(edit batches, order, writes)
  }

  batches
}

fn add_lane(edit batches: List<Batch>, order: Order, writes: [Size]) {
  proved require batches.size < order.size() and are_of_one_lane(writes, order)
  proved require every batch in batches { batch.is_for(order) }
  proved require every batch in batches {
    every write in batch.writes { order.lanes[write] != order.lanes[writes[0]] }
  }

  claim every at, batch in batches {
    every write in batch.writes {
      writes.has(write) or (at < old batches.size and (old batches)[at].writes.has(write))
    }
  }

  claim old batches.size <= batches.size <= old batches.size + 1
  claim every batch in batches { batch.is_for(order) }
  claim every at, was in old batches { was.writes.is_prefix_of(batches[at].writes) }
  claim batches.last() is some(last) and every write in writes { last.writes.has(write) }
  claim never panics

  if batches.last() is some(last)
      and order.timed_out[last.writes[0]]
      and order.timed_out[writes[0]]
      and last.writes.size + writes.size <= max_picks {
    batches[batches.size - 1] = Batch { writes: last.writes + writes, is_one_lane: false }
  } else {
    batches.push(Batch { writes, is_one_lane: true })
  }
}

fn writes_by_lane(order: Order) -> Map<Size, List<Size>> {
  claim are_writes(result, order, order.size())
  claim never panics

  var writes = Map<Size, List<Size>>()
  for position, lane in order.lanes {
    invariant are_writes(writes, order, position)

    if order.took_effect(position) { writes.get_or_insert(lane, []).push(position) }
  }

  writes
}

// These are the writes before `end` that took effect, by lane.
spec fn are_writes(writes: Map<Size, List<Size>>, order: Order, end: Int) -> Bool {
  writes.size <= end
    and (every lane, own in writes {
      0 < own.size <= end and is_lane(own, order) and every write in own {
        write < end and took_effect(order.operations, write) and order.lanes[write] == lane
      }
    })
    and every at, lane in order.lanes {
      if at < end and took_effect(order.operations, at) {
        writes.get(lane) is some(own) and own.has(at)
      }
    }
}

// Divides one lane's writes by key, and keeps their order.
pub fn split_by_key(order: Order, writes: [Size]) -> Map<Size, List<Size>> {
  proved require is_lane(writes, order)

  claim are_by_key(result, writes, order)
  claim never panics

  writes.group_by(write => order.keys[write])
}

pub spec fn are_by_key(by_key: Map<Size, List<Size>>, writes: [Size], order: Order) -> Bool {
  (every key, of_key in by_key {
    of_key.size > 0
      and is_lane(of_key, order)
      and every write in of_key { writes.has(write) and order.keys[write] == key }
  })
    and every write in writes {
      write < order.size() and by_key.get(order.keys[write]) is some(of_key) and of_key.has(write)
    }
}
