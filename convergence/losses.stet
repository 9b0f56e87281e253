// Finds the writes that a store lost. A final read *loses* a write to its key if it returns
// nothing, an invented value or an older one, whether or not that write leads to it.

import ../checker/batches { split_by_key }
import ../checker/causes { is_path }
import ../checker/chains { Chains }
import ../checker/finding { steps_of }
import ../checker/history { Operation }
import ../checker/horizons { Horizon, Source, newer_writes_start }
import ../checker/order { Order }
import ../checker/reach { Reach }
import ../checker/stale { overwrites_of }
import ../checker/walk { BatchSearch, walk_batches }
import ../checker/witness { lone_step }
import ./divergence { Divergence }
import ./promises { has_lost_write, is_final, loses, loses_any }
import ./showing { is_chain_for_loss, shows_lost_write }

// Explains the first final read that loses a write.
pub fn find_lost_write(operations: [Operation], order: Order) -> Divergence? {
  proved require order.operations == operations

  claim (result is not none) == has_lost_write(operations)
  claim if result is some(witness) { shows_lost_write(witness, operations) }
  claim never panics

  read = try first_to_lose(order)
  chain = chain_to_lost_write(order, read)
  :lost_write(lone_step(read, operations), steps_of(chain, operations, order.origins))
}

fn first_to_lose(order: Order) -> Size? {
  claim if result is some(first) { loses_any(order.operations, first) }
  claim every write in 0..order.size() { has_caught(result, order, write) }
  claim never panics

  var losses = Losses { final_reads: final_reads_by_key(order) }
  if losses.final_reads.is_empty() { return none }
  walk_batches(order, edit losses)
  losses.first
}

// No read before this one loses the write.
spec fn has_caught(found: Size?, order: Order, write: Int) -> Bool {
  every read in 0..order.size() {
    if loses(order.operations, read, write) { found is some(first) and first <= read }
  }
}

// The final reads by key, and the first of them that loses any of the writes so far.
data Losses { final_reads: Map<Size, List<Size>>, first: Size? = none }

Losses is BatchSearch {
  spec fn is_for(self, order: Order) -> Bool {
    are_final_reads(@final_reads, order, order.size())
      and if @first is some(first) { loses_any(order.operations, first) }
  }

  spec fn has_searched(self, order: Order, write: Int) -> Bool { has_caught(@first, order, write) }

  fn search_one_lane(edit self, order: Order, writes: [Size], horizons: [Horizon]) {
    writes_by_key = split_by_key(order, writes)
    for key, writes_to_key in writes_by_key {
      invariant every write in writes {
        _rest.has(order.keys[write]) or has_caught(@first, order, write)
      }

      // A read that loses any of a lane's writes loses its last one to that key.
      last = writes_to_key[writes_to_key.size - 1]
      prove writes.has(last) and order.keys[last] == key
      prove every write in writes {
        if order.keys[write] == key { writes_to_key.has(write) and write <= last }
      }

      reads = @final_reads.get(key) else continue
      prove every read in reads {
        every write in writes {
          if order.keys[write] == key {
            loses(order.operations, read, write) == would_lose(order, read, write, horizons)
          }
        }
      }

      // So the last write stands for them all.
      prove every write in writes {
        every read in 0..order.size() {
          if order.keys[write] == key and loses(order.operations, read, write) {
            reads.has(read) and would_lose(order, read, last, horizons)
          }
        }
      }

      read = reads.first_where(read => would_lose(order, read, last, horizons)) else continue
      @first = min(@first else read, read)
    }
  }

  fn search_several_lanes(edit self, order: Order, reach: Reach) {
    for read, origin in order.origins {
      if not order.finals[read] { continue }
      lost = if origin is :invented {
        reach.at_key_of(order, read)
      } else {
        reach.ahead_of(order, read)
      }

      if lost.first() is not none {
        @first = min(@first else read, read)
        return
      }
    }
  }
}

fn final_reads_by_key(order: Order) -> Map<Size, List<Size>> {
  claim are_final_reads(result, order, order.size())

  var reads = Map<Size, List<Size>>()
  for position, key in order.keys {
    invariant are_final_reads(reads, order, position)

    if order.finals[position] { reads.get_or_insert(key, []).push(position) }
  }

  reads
}

// These are the final reads before `end`, by key and in order.
spec fn are_final_reads(reads: Map<Size, List<Size>>, order: Order, end: Int) -> Bool {
  reads.size <= end
    and (every key, of_key in reads {
      of_key.size <= end and every b, read in of_key {
        read < end
          and is_final(order.operations, read)
          and order.keys[read] == key
          and every a in 0..b { of_key[a] < read }
      }
    })
    and every at, key in order.keys {
      if at < end and is_final(order.operations, at) {
        reads.get(key) is some(of_key) and of_key.has(at)
      }
    }
}

// Whether a read returned nothing, an invented value, or one that's older than this write to its
// key. `horizons` are those of the write's lane.
fn would_lose(order: Order, read: Size, write: Size, horizons: [Horizon]) -> Bool {
  match order.origins[read] {
    :nothing | :invented => true
    :write(source) =>
      write >= newer_writes_start(Source(order, source), order.clients[write], horizons)
    :own => false
  }
}

// A shortest chain from the write that a read returned to a newer one, or if it returned no
// write, just its key's first.
fn chain_to_lost_write(order: Order, read: Size) -> List<Size> {
  proved require loses_any(order.operations, read)

  claim is_path(order.operations, result) and is_chain_for_loss(order.operations, read, result)
  claim never panics

  :write(source) = order.origins[read] else return [order.writes_to_key_of(read)[0]]
  from_source = Chains(order, source)
  nearest = overwrites_of(order, read, source, from_source).min_by(overwrite => overwrite.links)
    else panic("the read lost a write")
  from_source.to(nearest.position)
}
