// What the clients read of each other's writes.

import ./causes { in_order, is_source, is_write, same_key }
import ./definitions { had_read }
import ./history { Operation }
import ./order { Order }
import ./sightings { Sighting, Sightings }

pub type Seen {
  // By reader and writer.
  at_any_key: Map<(Size, Size), Sightings> = Map(),

  // By reader, the write's lane and key.
  at_key: Map<(Size, Size, Size), Sightings> = Map(),

  // By lane and key, the clients who read one of those writes and then wrote something.
  relays: Map<(Size, Size), List<Size>> = Map(),

  // By reader, the clients whose writes it read.
  writers: Map<Size, List<Size>> = Map(),

  // By reader and write, where it first read that write.
  first_reads: Map<(Size, Size), Size> = Map(),
}

pub spec fn Seen.is_for(self, order: Order) -> Bool {
  opaque
  @has_reads_before(order, order.size())
}

pub fn Seen.new(order: Order) -> Seen {
  claim result.is_for(order)
  claim never panics

  last_writes = last_writes_of(order)
  var seen = Seen {}
  for read, origin in order.origins {
    invariant are_at_any_key(seen.at_any_key, order, read)
    invariant are_at_key(seen.at_key, order, read)
    invariant are_relays(seen.relays, order, read)
    invariant are_writers(seen.writers, order, read)
    invariant are_first_reads(seen.first_reads, order, read)

    :write(write) = origin else continue
    (reader, writer) = (order.clients[read], order.clients[write])
    (lane, key) = (order.lanes[write], order.keys[read])
    writes_later = last_writes.get(reader) is some(last) and last > read
    prove if writes_after(order.operations, read) { writes_later }
    prove if writes_after(order.operations, read)
        and seen.at_key.get((reader, lane, key)) is some(earlier) {
      writes_after(order.operations, earlier.rising[0].read)
        and order.origins[earlier.rising[0].read] == :write(earlier.rising[0].write)
        and seen.relays.get((lane, key)) is some(readers)
        and readers.has(reader)
    }

    if writes_later and not seen.at_key.has((reader, lane, key)) {
      seen.relays.get_or_insert((lane, key), []).push(reader)
    }

    prove if seen.at_any_key.get((reader, writer)) is some(earlier) {
      order.origins[earlier.rising[0].read] == :write(earlier.rising[0].write)
        and seen.writers.get(reader) is some(writers)
        and writers.has(writer)
    }

    if not seen.at_any_key.has((reader, writer)) {
      seen.writers.get_or_insert(reader, []).push(writer)
    }

    sighting = Sighting { read, write }
    seen.at_any_key.get_or_insert((reader, writer), Sightings()).add(sighting)
    seen.at_key.get_or_insert((reader, lane, key), Sightings()).add(sighting)
    _ = seen.first_reads.get_or_insert((reader, write), read)
  }

  seen
}

// By client.
fn last_writes_of(order: Order) -> Map<Size, Size> {
  claim every at, origin in order.origins {
    if origin is :own { result.get(order.clients[at]) is some(last) and last >= at }
  }

  var last_writes = Map<Size, Size>()
  for position, origin in order.origins {
    if origin is :own { last_writes[order.clients[position]] = position }
  }

  last_writes
}

// The latest of a writer's writes, to any key, that a read's client had read before it.
pub fn Seen.furthest_before(self, order: Order, read: Size, writer: Size) -> Sighting? {
  proved require @is_for(order) and read < order.size()

  claim if result is some(found) {
    is_real(found, order)
      and in_order(order.operations, found.read, read)
      and order.clients[found.write] == writer
  }

  claim every write, client in order.clients {
    if client == writer and had_read(order.operations, read, write) {
      result is some(found) and found.write >= write
    }
  }

  @at_any_key.get((order.clients[read], writer))?.furthest_before(read)
}

// The same, among one lane's writes to the read's key.
pub fn Seen.furthest_at_key(self, order: Order, read: Size, lane: Size) -> Sighting? {
  proved require @is_for(order) and read < order.size()

  claim if result is some(found) {
    is_real(found, order)
      and in_order(order.operations, found.read, read)
      and order.lanes[found.write] == lane
      and same_key(order.operations, read, found.write)
  }

  claim every write, its_lane in order.lanes {
    if its_lane == lane
        and same_key(order.operations, read, write)
        and had_read(order.operations, read, write) {
      result is some(found) and found.write >= write
    }
  }

  @at_key.get((order.clients[read], lane, order.keys[read]))?.furthest_before(read)
}

// Where a client first read this write, or a later one in its lane to that key.
pub fn Seen.first_reaching(self, order: Order, reader: Size, write: Size) -> Sighting? {
  proved require @is_for(order) and write < order.size()

  claim if result is some(found) {
    is_real(found, order)
      and order.clients[found.read] == reader
      and order.is_or_replaces(found.write, write)
  }

  claim every read, origin in order.origins {
    if origin is :write(source)
        and order.clients[read] == reader
        and order.is_or_replaces(source, write) {
      result is some(found) and found.read <= read
    }
  }

  @at_key.get((reader, order.lanes[write], order.keys[write]))?.first_reaching(write)
}

// Where a client first read anything that a writer wrote after this position.
pub fn Seen.first_after(
  self,
  order: ProofOnly<Order>,
  reader: Size,
  writer: Size,
  position: Size,
) -> Sighting? {
  proved require @is_for(order) and position < order.size()

  claim if result is some(found) {
    is_real(found, order)
      and order.clients[found.read] == reader
      and order.clients[found.write] == writer
      and found.write > position
  }

  claim every read, origin in order.origins {
    if origin is :write(write)
        and order.clients[read] == reader
        and order.clients[write] == writer
        and write > position {
      result is some(found) and found.read <= read
    }
  }

  @at_any_key.get((reader, writer))?.first_reaching(position + 1)
}

// Where the client that made the operation `at` had first read this very write, before then.
pub fn Seen.read_before(self, order: Order, at: Size, write: Size) -> Size? {
  proved require @is_for(order) and at < order.size()

  claim if result is some(first) {
    is_source(order.operations, write, first) and in_order(order.operations, first, at)
  }

  claim if had_read(order.operations, at, write) { result is not none }

  first = try @first_reads.get((order.clients[at], write))
  if first < at { first } else { none }
}

// The clients who read one of a lane's writes to a key, and then wrote something.
pub fn Seen.relays_of(self, order: ProofOnly<Order>, lane: Size, key: Size) -> [Size] {
  proved require @is_for(order)

  claim every read, origin in order.origins {
    if origin is :write(write)
        and order.lanes[write] == lane
        and order.keys[write] == key
        and writes_after(order.operations, read) {
      result.has(order.clients[read])
    }
  }

  @relays.get((lane, key)) else []
}

// The clients whose writes a client read.
pub fn Seen.writers_read_by(self, order: ProofOnly<Order>, reader: Size) -> [Size] {
  proved require @is_for(order)

  claim every read, origin in order.origins {
    if origin is :write(write) and order.clients[read] == reader {
      result.has(order.clients[write])
    }
  }

  @writers.get(reader) else []
}

pub spec fn is_real(sighting: Sighting, order: Order) -> Bool {
  is_source(order.operations, sighting.write, sighting.read)
}

pub spec fn writes_after(operations: [Operation], read: Int) -> Bool {
  any write in 0..operations.size {
    is_write(operations, write) and in_order(operations, read, write)
  }
}

spec fn Seen.has_reads_before(self, order: Order, end: Int) -> Bool {
  are_at_any_key(@at_any_key, order, end)
    and are_at_key(@at_key, order, end)
    and are_relays(@relays, order, end)
    and are_writers(@writers, order, end)
    and are_first_reads(@first_reads, order, end)
}

// Each of these says that one of the maps is right for the reads before `end`.
spec fn are_at_any_key(map: Map<(Size, Size), Sightings>, order: Order, end: Int) -> Bool {
  map.size <= end
    and (every view, sightings in map {
      0 < sightings.rising.size <= end and every kept in sightings.rising {
        kept.read < end
          and is_real(kept, order)
          and view == (order.clients[kept.read], order.clients[kept.write])
      }
    })
    and every read, origin in order.origins {
      if read < end and origin is :write(write) {
        map.get((order.clients[read], order.clients[write])) is some(sightings)
          and sightings.reaches(read, write)
      }
    }
}

spec fn are_at_key(map: Map<(Size, Size, Size), Sightings>, order: Order, end: Int) -> Bool {
  map.size <= end
    and (every view, sightings in map {
      0 < sightings.rising.size <= end and every kept in sightings.rising {
        kept.read < end
          and is_real(kept, order)
          and view == (order.clients[kept.read], order.lanes[kept.write], order.keys[kept.read])
      }
    })
    and every read, origin in order.origins {
      if read < end and origin is :write(write) {
        map.get((order.clients[read], order.lanes[write], order.keys[read])) is some(sightings)
          and sightings.reaches(read, write)
      }
    }
}

spec fn are_relays(map: Map<(Size, Size), List<Size>>, order: Order, end: Int) -> Bool {
  map.size <= end
    and (every _, readers in map { readers.size <= end })
    and every read, origin in order.origins {
      if read < end and origin is :write(write) and writes_after(order.operations, read) {
        map.get((order.lanes[write], order.keys[read])) is some(readers)
          and readers.has(order.clients[read])
      }
    }
}

spec fn are_writers(map: Map<Size, List<Size>>, order: Order, end: Int) -> Bool {
  map.size <= end
    and (every _, writers in map { writers.size <= end })
    and every read, origin in order.origins {
      if read < end and origin is :write(write) {
        map.get(order.clients[read]) is some(writers) and writers.has(order.clients[write])
      }
    }
}

spec fn are_first_reads(map: Map<(Size, Size), Size>, order: Order, end: Int) -> Bool {
  map.size <= end
    and (every view, first in map {
      first < end and is_source(order.operations, view.1, first) and order.clients[first] == view.0
    })
    and every read, origin in order.origins {
      if read < end and origin is :write(write) {
        map.get((order.clients[read], write)) is some(first) and first <= read
      }
    }
}
