// Explains a stale read by the shortest chain that shows it.

import ./causes { is_source, leads_to }
import ./chains { Chains, Start }
import ./definitions { has_no_chain_below, has_no_overwrite_below, is_behind, is_first_to_break }
import ./finding { Finding }
import ./order { Order }

pub fn explain(order: Order, read: Size) -> Finding {
  proved require is_first_to_break(read, order.operations, :no_stale_reads)

  claim result.is_sound(:no_stale_reads, order.operations)
  claim result.is_best(:no_stale_reads, order.operations)
  claim never panics

  :write(source) = order.origins[read] else {
    starts = order.writes_to_key_of(read).map(position => Start { position, links: 0 })
    return Finding { anomaly: :missed_write, chain: Chains.from_any(order, starts).to(read) }
  }

  // The chain has to pass through a newer write, so a second search goes on from all of those.
  from_source = Chains(order, source)
  starts = overwrites_of(order, read, source, from_source)
  from_overwrites = Chains.from_any(order, starts)
  to_read = from_overwrites.to(read)
  to_overwrite = from_source.to(to_read[0])

  // Both parts are shortest, so no other overwrite gives a shorter chain.
  spec total = to_overwrite.size + to_read.size - 2
  prove from_overwrites.links_to(read) == total
  prove every start in starts {
    has_no_chain_below(order.operations, source, start.position, start.links)
  }

  // The second search counted the links up to each start, so it bounds the rest from any of them.
  prove every start in starts {
    has_no_chain_below(order.operations, start.position, read, total - start.links)
  }

  prove has_no_overwrite_below(order.operations, source, read, total)
  overwritten(to_overwrite, to_read)
}

// The writes to a read's key that are newer than its source, and how far each is from that.
pub fn overwrites_of(order: Order, read: Size, source: Size, from_source: Chains) -> List<Start> {
  proved require is_source(order.operations, source, read)
  proved require identical(from_source.order, order)
    and from_source.starts == [Start { position: source, links: 0 }]

  claim every start in result {
    start.position < order.size()
      and is_behind(order.operations, read, start.position)
      and from_source.links_to(start.position) == start.links
  }

  claim every write in 0..order.size() {
    if is_behind(order.operations, read, write) {
      any start in result { start.position == write }
    }
  }

  claim never panics

  writes = order.writes_to_key_of(read)
  var starts = List<Start>()
  for done, write in writes {
    invariant every at in 0..done {
      if is_behind(order.operations, read, writes[at]) {
        any start in starts { start.position == writes[at] }
      }
    }

    links = from_source.links_to(write) else continue
    if is_newer(order, write, source) { starts.push(Start { position: write, links }) }
  }

  starts
}

// Whether a write that `source` leads to is newer than it. In a cycle, only a client's own order
// can say so.
fn is_newer(order: Order, write: Size, source: Size) -> Bool {
  order.is_in_order(source, write) or order.components[write] != order.components[source]
}

// Joins a chain from a write to its overwrite with one from there to a read of the first write.
pub fn overwritten(to_overwrite: [Size], to_read: [Size]) -> Finding {
  proved require to_overwrite.size > 0 and to_overwrite.last() == to_read.first()

  overwrite = to_overwrite.size - 1
  Finding { anomaly: :overwritten_value(overwrite), chain: to_overwrite[..overwrite] + to_read }
}
