// The walk over the batches of writes, which three searches share: for misses, for lost writes and
// for overruled ones. It works out how every operation stands to each batch, and hands that to the
// search.
//
// Vector clocks would need a number for each lane at each operation. Taking one batch at a time
// does the same work in memory that doesn't grow with the number of lanes.

import ./batches { are_of_one_lane, batches_of, keep_lane_order }
import ./causes { took_effect }
import ./disputes { is_disputed }
import ./horizons { Horizon, are_horizons, blank_horizons, edges_by_effect, find_horizons }
import ./order { Order }
import ./reach { Reach }

// A search has a way to look at each kind of batch.
pub trait BatchSearch {
  // All that it has found so far is true of this order.
  spec is_for(self, order: Order) -> Bool

  // It has found all that there is to find about this write.
  spec has_searched(self, order: Order, write: Int) -> Bool

  // A search whose lists grow with each batch counts the batches here, to show that those fit.
  spec batches_kept(self) -> Int { 0 }

  // Takes all the writes of one lane, however many, with their horizons.
  search_one_lane(edit self, order: Order, writes: [Size], horizons: [Horizon])
    proved require @is_for(order) and @batches_kept() < order.size()
    proved require are_of_one_lane(writes, order) and are_horizons(horizons, order, writes)
    claim @is_for(order) and @batches_kept() <= (old self).batches_kept() + 1
    claim every write in 0..order.size() {
      if (old self).has_searched(order, write) or writes.has(write) { @has_searched(order, write) }
    }

  // Takes a few writes of several lanes, which are the ones that `reach` is for.
  search_several_lanes(edit self, order: Order, reach: Reach)
    proved require @is_for(order) and @batches_kept() < order.size()
    proved require identical(reach.order, order) and keep_lane_order(reach.writes, order)
    claim @is_for(order) and @batches_kept() <= (old self).batches_kept() + 1
    claim every write in 0..order.size() {
      if (old self).has_searched(order, write) or reach.writes.has(write) {
        @has_searched(order, write)
      }
    }
}

// It may skip a write that no read disputes, since there's nothing to find about one.
pub fn walk_batches<Search: BatchSearch>(order: Order, edit search: Search) {
  proved require search.is_for(order) and search.batches_kept() == 0

  claim search.is_for(order)
  claim every write in 0..order.size() {
    if took_effect(order.operations, write) and is_disputed(order.operations, write) {
      search.has_searched(order, write)
    }
  }

  claim never panics

  edges = edges_by_effect(order)
  var horizons = blank_horizons(order)
  batches = batches_of(order)
  for done, batch in batches {
    invariant search.is_for(order) and search.batches_kept() <= done
    invariant every at in 0..done {
      every write in batches[at].writes { search.has_searched(order, write) }
    }

    if batch.is_one_lane {
      find_horizons(order, edges, batch.writes, edit horizons)
      search.search_one_lane(order, batch.writes, horizons)
    } else {
      search.search_several_lanes(order, Reach(order, edges, batch.writes))
    }
  }
}
