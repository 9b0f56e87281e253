// The order of cause and effect. One operation leads to another if a chain of links joins them,
// and each link is either one client's own order or a read of a write.

import graph { Graph }
import ./chains { Chains }
import ./history { Operation, Origin }
import ./witness { Finding }

pub type Order {
  // These have an item for each operation. Clients and keys are numbered from 0 as they appear.
  pub readonly origins: List<Origin>,
  pub readonly clients: List<Size>,
  pub readonly keys: List<Size>,
  pub readonly next_of_client: List<Size?>,

  // An edge from each write to each read of it.
  pub readonly readers: Graph,

  // Operations share a component only if they lead to each other, so without cycles each has its
  // own. A cause is never in a later component than its effect.
  pub readonly components: List<u32>,
}

pub fn Order.new(operations: [Operation], take origins: List<Origin>) -> Order {
  claim result.origins == old origins

  clients = numbered(operations.map(operation => operation.client[..]))
  keys = numbered(operations.map(operation => operation.key[..]))
  next_of_client = next_occurrences(clients)

  var read_links = List<(Int, Int)>(), effects_and_causes = List<(Int, Int)>()
  for position, origin in origins {
    if next_of_client[position] is some(next) { effects_and_causes.push((next, position)) }
    :write(write) = origin else continue
    read_links.push((write, position))
    effects_and_causes.push((position, write))
  }

  readers = graph_of(origins.size, read_links)
  components = graph_of(origins.size, effects_and_causes).strongly_connected_components().labels
  Order { origins, clients, keys, next_of_client, readers, components }
}

// Gives equal names the same number.
fn numbered(names: [Str]) -> List<Size> {
  var known = Map<Str, Size>(), numbers = List<Size>()
  for name in names { numbers.push(known.get_or_insert(name, known.size)) }
  numbers
}

// For each position, the next one that has the same number.
fn next_occurrences(numbers: [Size]) -> List<Size?> {
  var next = List<Size?>.filled(numbers.size, none), upcoming = Map<Size, Size>()
  for position, number in reverse numbers {
    next[position] = upcoming.get(number)
    upcoming[number] = position
  }

  next
}

fn graph_of(size: Size, edges: [(Int, Int)]) -> Graph {
  Graph.from_edges(size, edges) else panic("a graph can't hold more than 2^30 links")
}

pub fn Order.size(self) -> Size { @origins.size }

pub fn Order.writes_to_key_of(self, read: Size) -> List<Size> {
  var writes = List<Size>()
  for position, origin in @origins {
    if origin is :own and @keys[position] == @keys[read] { writes.push(position) }
  }

  writes
}

pub fn Order.find_invented_value(self) -> Finding? {
  Finding { anomaly: :invented_value, chain: [try @origins.find(:invented)] }
}

// Finds the first read that leads to the write that it read, and a shortest cycle through the two.
pub fn Order.find_cycle(self) -> Finding? {
  for read, origin in @origins {
    if origin is :write(write) and @components[write] == @components[read] {
      return Finding { anomaly: :cycle, chain: [write] + Chains(self, read).to(write) }
    }
  }

  none
}
