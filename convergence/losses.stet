// Finds the writes that a store lost. A final read *loses* a write to its key if it returns nothing
// or an older value, whether or not that write leads to it.

import /checker/chains { Chains }
import /checker/finding { steps_of }
import /checker/history { Operation }
import /checker/horizons { Horizon, edges_by_effect, find_horizons }
import /checker/misses { Source, newer_writes_start, writes_by_client }
import /checker/order { Order }
import /checker/stale { overwrites_of }
import /checker/witness { lone_step }
import ./divergence { Divergence }

// Explains the first final read that loses a write.
pub fn find_lost_write(operations: [Operation], order: Order) -> Divergence? {
  read = try first_to_lose(operations, order)
  chain = chain_to_lost_write(order, read)
  :lost_write(lone_step(read, operations), steps_of(chain, operations, order.origins))
}

fn first_to_lose(operations: [Operation], order: Order) -> Size? {
  by_key = final_reads(operations).group_by(read => order.keys[read])
  if by_key.is_empty() { return none }

  edges = edges_by_effect(order)
  var horizons = List.filled(order.size(), Horizon { past_end: 0, future_start: 0 })
  var first: Size? = none
  for _, writes in writes_by_client(order) {
    find_horizons(order, edges, writes, edit horizons)

    // A read that loses any of a client's writes loses its last one to that key.
    for key, last in last_by_key(order, writes) {
      reads = by_key.get(key) else continue
      read = reads.first_where(read => returns_older(order, read, last, horizons)) else continue
      first = min(first else read, read)
    }
  }

  first
}

fn final_reads(operations: [Operation]) -> List<Size> {
  var reads = List<Size>()
  for position, operation in operations {
    if operation.is_final_read() { reads.push(position) }
  }

  reads
}

fn last_by_key(order: Order, writes: [Size]) -> Map<Size, Size> {
  var last = Map<Size, Size>()
  for write in writes { last[order.keys[write]] = write }
  last
}

// Whether a read returned nothing, or a value that's older than this write to its key. `horizons`
// are those of the write's client.
fn returns_older(order: Order, read: Size, write: Size, horizons: [Horizon]) -> Bool {
  match order.origins[read] {
    :nothing => true
    :write(source) =>
      write >= newer_writes_start(Source(order, source), order.clients[write], horizons)
    :own | :invented => false
  }
}

// A shortest chain from the write that a read returned to a newer one, or if it found nothing, just
// its key's first write.
fn chain_to_lost_write(order: Order, read: Size) -> List<Size> {
  :write(source) = order.origins[read] else return [order.writes_to_key_of(read)[0]]
  from_source = Chains(order, source)
  nearest = overwrites_of(order, read, source, from_source).min_by(overwrite => overwrite.links)
    else panic("the read lost a write")
  from_source.to(nearest.position)
}
