// Finds the stale reads. A read *misses* a write to its key if that write leads to it, and yet it
// returns nothing or an older value.

import ./batches { are_of_one_lane, are_writes_by, keep_lane_order, split_by_key }
import ./causes { took_effect }
import ./definitions { misses }
import ./horizons { Horizon, Source, are_horizons, newer_writes_start }
import ./order { Order }
import ./picks { Picks, max_picks }
import ./reach { Reach, are_few_writes }

// `write` is the first of one lane's writes that `read` missed.
pub data Miss { read: Size, write: Size }

pub spec fn Miss.is_real(self, order: Order) -> Bool { misses(order.operations, @read, @write) }

// A Miss stands for its lane's later writes to that key too.
pub spec fn Miss.covers(self, order: Order, write: Int) -> Bool {
  took_effect(order.operations, write) and order.is_or_replaces(write, @write)
}

// What the search needs of a read, kept together so that it doesn't jump about in memory.
data Read { position: u32, component: u32, source: Source? }

// The reads that could miss a write.
pub type Reads { by_key: Map<Size, List<Read>> }

pub spec fn Reads.is_for(self, order: Order) -> Bool { are_reads(@by_key, order, order.size()) }

pub fn Reads.new(order: Order) -> Reads {
  claim result.is_for(order)
  claim never panics

  Reads { by_key: reads_by_key(order) }
}

// Returns a Miss for each read that missed any of these writes.
pub fn Reads.misses_of_one_lane(
  self,
  order: Order,
  writes: [Size],
  horizons: [Horizon],
) -> List<Miss> {
  proved require @is_for(order)
  proved require are_of_one_lane(writes, order) and are_horizons(horizons, order, writes)

  claim every miss in result { miss.is_real(order) }
  claim every write in writes { has_misses_of(result, order, write) }
  claim never panics

  writer = order.clients[writes[0]]
  var found = List<Miss>()
  writes_by_key = split_by_key(order, writes)
  for key, writes_to_key in writes_by_key {
    invariant every miss in found { miss.is_real(order) }
    invariant every write in writes {
      _rest.has(order.keys[write]) or has_misses_of(found, order, write)
    }

    reads = @by_key.get(key) else continue
    spec before = found
    add_misses(order, reads, writer, writes_to_key, horizons, edit found)
    prove every write in writes {
      if has_misses_of(before, order, write) { has_misses_of(found, order, write) }
    }

    prove every write in writes_to_key { has_misses_of(found, order, write) }
    prove every write in writes {
      if order.keys[write] == key { writes_to_key.has(write) }
    }
  }

  found
}

// A read, and which of a few writes it missed.
pub data StaleRead { position: Size, missed: Picks }

// The reads that missed any of the writes that `reach` is for.
pub fn misses_of_several_lanes(order: Order, reach: Reach) -> List<StaleRead> {
  proved require identical(reach.order, order)

  claim are_stale_reads(result, order, reach.writes, order.size())
  claim never panics

  var found = List<StaleRead>()
  for position in 0..order.size() {
    invariant are_stale_reads(found, order, reach.writes, position)

    missed = reach.ahead_of(order, position).intersection(reach.leading_to(order, position))

    if not missed.is_empty() { found.push(StaleRead { position, missed }) }
  }

  found
}

// These are the reads before `end` that missed any of the writes.
pub spec fn are_stale_reads(reads: [StaleRead], order: Order, writes: [Size], end: Int) -> Bool {
  reads.size <= end
    and (every read in reads {
      every index, write in writes {
        read.missed.has(index) == misses(order.operations, read.position, write)
      }
    })
    and every at in 0..order.size() {
      every write in writes {
        if at < end and misses(order.operations, at, write) {
          any read in reads { read.position == at }
        }
      }
    }
}

// Returns a Miss for each of those reads that missed a write with the lane and key of `sample`.
pub fn misses_like(order: Order, sample: Size, reads: [StaleRead], writes: [Size]) -> List<Miss> {
  proved require are_few_writes(writes, order) and keep_lane_order(writes, order)
  proved require sample < order.size() and are_stale_reads(reads, order, writes, order.size())

  claim every miss in result { miss.is_real(order) }
  claim every write in writes {
    if order.are_alike(write, sample) { has_misses_of(result, order, write) }
  }

  claim never panics

  alike = Picks.of(writes, write => order.are_alike(write, sample))
  var found = List<Miss>()
  for done, read in reads {
    invariant every at in 0..done {
      every index, write in writes {
        if alike.has(index) and reads[at].missed.has(index) {
          has_miss(found, order, reads[at].position, write)
        }
      }
    }

    first = read.missed.intersection(alike).first() else continue
    found.push(Miss { read: read.position, write: writes[first] })
  }

  found
}

// Each read that missed this write is in the list.
pub spec fn has_misses_of(found: [Miss], order: Order, write: Int) -> Bool {
  every read in 0..order.size() {
    if misses(order.operations, read, write) { has_miss(found, order, read, write) }
  }
}

spec fn has_miss(found: [Miss], order: Order, read: Int, write: Int) -> Bool {
  any miss in found { miss.read == read and miss.covers(order, write) }
}

fn add_misses(
  order: Order,
  reads: [Read],
  writer: Size,
  writes: [Size],
  horizons: [Horizon],
  edit found: List<Miss>,
) {
  proved require are_writes_by(writes, writer, order) and are_horizons(horizons, order, writes)
  proved require every read in reads { is_read(read, order) }
  proved require every read in reads {
    every write in writes { order.keys[write] == order.keys[read.position] }
  }

  claim (old found).is_prefix_of(found)
  claim every at in (old found.size)..found.size { found[at].is_real(order) }

  claim every read in reads {
    every write in writes {
      if misses(order.operations, read.position, write) {
        has_miss(found, order, read.position, write)
      }
    }
  }

  for done, read in reads {
    invariant every at in 0..done {
      every write in writes {
        if misses(order.operations, reads[at].position, write) {
          has_miss(found, order, reads[at].position, write)
        }
      }
    }

    write = first_missed(read, writer, writes, horizons, proof_only(order)) else continue
    found.push(Miss { read: read.position, write })
  }
}

// `writes` are those to the read's key in one of `writer`'s lanes, and `horizons` are that lane's.
fn first_missed(
  read: Read,
  writer: Size,
  writes: [Size],
  horizons: [Horizon],
  order: ProofOnly<Order>,
) -> Size? {
  proved require are_writes_by(writes, writer, order) and are_horizons(horizons, order, writes)
  proved require is_read(read, order)
  proved require every write in writes { order.keys[write] == order.keys[read.position] }

  claim if result is some(first) {
    writes.has(first) and misses(order.operations, read.position, first)
  }

  claim every write in writes {
    if misses(order.operations, read.position, write) { result is some(first) and first <= write }
  }

  past_end = horizons[read.component].past_end
  newer_start = read.source.map(source => newer_writes_start(source, writer, horizons)) else 0
  prove every write in writes {
    misses(order.operations, read.position, write) == (newer_start <= write < past_end)
  }

  if newer_start >= past_end { return none }
  write = try writes.get(writes.partition_point(write => write < newer_start))
  if write < past_end { write } else { none }
}

// A read of an invented value is left out, since that value is neither older nor newer than any.
fn reads_by_key(order: Order) -> Map<Size, List<Read>> {
  claim are_reads(result, order, order.size())

  var reads = Map<Size, List<Read>>()
  for position, origin in order.origins {
    invariant are_reads(reads, order, position)

    source: Source? = match origin {
      :own | :invented => continue
      :nothing => none
      :write(write) => Source(order, write)
    }

    read = Read { position: u32(position), component: order.components[position], source }
    reads.get_or_insert(order.keys[position], []).push(read)
  }

  reads
}

// These are the reads before `end`, by key.
spec fn are_reads(reads: Map<Size, List<Read>>, order: Order, end: Int) -> Bool {
  reads.size <= end
    and (every key, of_key in reads {
      of_key.size <= end
        and every read in of_key { is_read(read, order) and order.keys[read.position] == key }
    })
    and every at, origin in order.origins {
      if at < end and origin is :nothing | :write(_) {
        reads.get(order.keys[at]) is some(of_key) and any read in of_key { read.position == at }
      }
    }
}

spec fn is_read(read: Read, order: Order) -> Bool {
  read.position < order.size()
    and read.component == order.components[read.position]
    and match read.source {
      none => order.origins[read.position] is :nothing
      some(source) => order.origins[read.position] == :write(source.position)
        and source.component == order.components[source.position]
        and source.lane == order.lanes[source.position]
    }
}
