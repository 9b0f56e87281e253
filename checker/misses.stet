// Finds the stale reads. A read *misses* a write to its key if that write leads to it, and yet it
// returns nothing or an older value.
//
// Vector clocks would need a number for each client at each operation. This takes one writer at a
// time instead, so it does the same work in memory that doesn't grow with the number of clients.

import ./order { Order }

// `write` is the first of one client's writes that `read` missed.
pub data Miss { read: Size, write: Size }

// A link between two components of the order.
data Edge { cause: u32, effect: u32 }

// What the search needs of a read, kept together so that it doesn't jump about in memory.
data Read { position: u32, component: u32, source: Source? }
data Source { position: u32, component: u32, client: u32 }

// How an operation stands to one client's writes: those at positions before `past_end` lead to it,
// and it leads to those from `future_start` on.
data Horizon { past_end: u32, future_start: u32 }

// Calls `visit` once for each stale read and each client that made a write that it missed.
pub fn for_each_miss(order: Order, visit: fn(Miss)) {
  edges = edges_by_effect(order)
  reads = reads_by_key(order)
  var horizons = List.filled(order.size(), Horizon { past_end: 0, future_start: 0 })
  for writer, writes in writes_by_client(order) {
    find_horizons(order, edges, writes, edit horizons)
    for key, writes_to_key in writes.group_by(write => order.keys[write]) {
      for read in reads.get(key) else continue {
        write = first_missed(read, writer, writes_to_key, horizons) else continue
        visit(Miss { read: read.position, write })
      }
    }
  }
}

// `writes` are those that `writer` made to the read's key, and `horizons` are that client's.
fn first_missed(read: Read, writer: Size, writes: [Size], horizons: [Horizon]) -> Size? {
  past_end = horizons[read.component].past_end
  newer_start = read.source.map(source => newer_writes_start(source, writer, horizons)) else 0
  if newer_start >= past_end { return none }
  write = try writes.get(writes.partition_point(write => write < newer_start))
  if write < past_end { write } else { none }
}

// The writer's writes from this position on are newer than the source. A cycle makes another
// client's write both a cause and an effect of the source, and then neither counts as newer.
fn newer_writes_start(source: Source, writer: Size, horizons: [Horizon]) -> u32 {
  if source.client == writer { return source.position + 1 }
  horizon = horizons[source.component]
  max(horizon.future_start, horizon.past_end)
}

// Works out each component's horizon for the writes of one client.
fn find_horizons(order: Order, edges: [Edge], writes: [Size], edit horizons: [Horizon]) {
  horizons.fill(Horizon { past_end: 0, future_start: u32(order.size()) })
  for write in writes {
    edit horizon = horizons[order.components[write]]
    horizon.past_end = u32(write + 1)
    horizon.future_start = min(horizon.future_start, u32(write))
  }

  for edge in edges {
    inherited = horizons[edge.cause].past_end
    horizons[edge.effect].past_end = max(horizons[edge.effect].past_end, inherited)
  }

  for edge in reverse edges {
    inherited = horizons[edge.effect].future_start
    horizons[edge.cause].future_start = min(horizons[edge.cause].future_start, inherited)
  }
}

// In this order, every edge into a component comes before every edge out of it.
fn edges_by_effect(order: Order) -> List<Edge> {
  var edges = List<Edge>()
  for position, component in order.components {
    if order.next_of_client[position] is some(next) {
      edges.push(Edge { cause: component, effect: order.components[next] })
    }

    if order.origins[position] is :write(write) {
      edges.push(Edge { cause: order.components[write], effect: component })
    }
  }

  edges.retain(edge => edge.cause != edge.effect)
  edges.sort_by_int(edge => edge.effect)
  edges
}

// A read of an invented value is left out, since that value is neither older nor newer than any.
fn reads_by_key(order: Order) -> Map<Size, List<Read>> {
  var reads = Map<Size, List<Read>>()
  for position, origin in order.origins {
    source: Source? = match origin {
      :own | :invented => continue
      :nothing => none
      :write(write) => Source {
        position: u32(write),
        component: order.components[write],
        client: u32(order.clients[write]),
      }
    }

    read = Read { position: u32(position), component: order.components[position], source }
    reads.get_or_insert(order.keys[position], []).push(read)
  }

  reads
}

fn writes_by_client(order: Order) -> Map<Size, List<Size>> {
  var writes = Map<Size, List<Size>>()
  for position, origin in order.origins {
    if origin is :own {
      writes.get_or_insert(order.clients[position], []).push(position)
    }
  }

  writes
}
