// What a history demands of a ranking of its writes. An operation ranks above its causes, and a
// write ranks above those that it *overrules*: the other writes to its key that a read of it had
// seen. Reads are ranked too, which changes nothing and saves listing all that a write leads to.

import /checker/history { Operation }
import /checker/horizons { Horizon, edges_by_effect, find_horizons }
import /checker/misses { writes_by_client }
import /checker/order { Order }

// Each list has an item for each operation.
pub type Demands {
  // Its client's previous operation, and the write that it read.
  pub readonly causes: List<List<u32>>,

  // Each client's last write that it overrules, unless that one leads to it. All the others follow
  // from these and the causes.
  pub readonly overruled: List<List<u32>>,
}

pub fn Demands.new(operations: [Operation], order: Order) -> Demands {
  Demands { causes: direct_causes(order), overruled: find_overruled(operations, order) }
}

// Counts through what's directly below an operation, with its causes first.
pub fn Demands.below(self, position: Size, index: Size) -> u32? {
  causes = @causes[position]
  if index < causes.size { causes[index] } else { @overruled[position].get(index - causes.size) }
}

fn direct_causes(order: Order) -> List<List<u32>> {
  var causes = List.filled(order.size(), List<u32>())
  for position, origin in order.origins {
    if order.next_of_client[position] is some(next) { causes[next].push(u32(position)) }
    if origin is :write(write) { causes[position].push(u32(write)) }
  }

  causes
}

fn find_overruled(operations: [Operation], order: Order) -> List<List<u32>> {
  edges = edges_by_effect(order)
  is_final = operations.map(operation => operation.is_final_read())
  var horizons = List.filled(order.size(), Horizon { past_end: 0, future_start: 0 })
  var overruled = List.filled(order.size(), List<u32>())
  for _, writes in writes_by_client(order) {
    find_horizons(order, edges, writes, edit horizons)
    by_key = writes.group_by(write => order.keys[write])
    for winner in 0..order.size() {
      loser = last_overruled(order, winner, by_key, horizons, is_final) else continue
      overruled[winner].push(u32(loser))
    }
  }

  overruled
}

// The last of one client's writes that `winner` overrules, unless that one leads to it. `by_key`
// has that client's writes, and `horizons` are that client's.
fn last_overruled(
  order: Order,
  winner: Size,
  by_key: Map<Size, List<Size>>,
  horizons: [Horizon],
  is_final: [Bool],
) -> Size? {
  past_end = horizons[order.components[winner]].past_end
  seen_end = seen_by_readers(order, winner, horizons, is_final)
  if seen_end <= past_end { return none }
  writes = try by_key.get(order.keys[winner])
  last = try writes.get(writes.partition_point(write => write < seen_end) - 1)
  if last >= past_end { last } else { none }
}

// Some read of `winner` had seen each of the client's writes before this position.
fn seen_by_readers(order: Order, winner: Size, horizons: [Horizon], is_final: [Bool]) -> Size {
  var end: Size = 0
  for read in order.readers.successors(winner) {
    if is_final[read] { return order.size() }
    end = max(end, horizons[order.components[read]].past_end)
  }

  end
}
