// Explains a stale read by the shortest chain that shows it.

import ./chains { Chains, Start }
import ./order { Order }
import ./witness { Finding }

pub fn explain(order: Order, read: Size) -> Finding {
  writes = order.writes_to_key_of(read)
  :write(source) = order.origins[read] else {
    starts = writes.map(position => Start { position, links: 0 })
    return Finding { anomaly: :missed_write, chain: Chains.from_any(order, starts).to(read) }
  }

  // The chain has to pass through a newer write, so a second search goes on from all of those.
  from_source = Chains(order, source)
  var starts = List<Start>()
  for write in writes {
    links = from_source.links_to(write) else continue
    if is_newer(order, write, source) { starts.push(Start { position: write, links }) }
  }

  from_overwrite = Chains.from_any(order, starts).to(read)
  overwritten(from_source.to(from_overwrite[0]), from_overwrite)
}

// Whether a write that `source` leads to is newer than it. In a cycle, only a client's own order
// can say so.
fn is_newer(order: Order, write: Size, source: Size) -> Bool {
  if order.clients[write] == order.clients[source] { return write > source }
  order.components[write] != order.components[source]
}

// Joins a chain from a write to its overwrite with one from there to a read of the first write.
pub fn overwritten(to_overwrite: [Size], to_read: [Size]) -> Finding {
  overwrite = to_overwrite.size - 1
  Finding { anomaly: :overwritten_value(overwrite), chain: to_overwrite[..overwrite] + to_read }
}
