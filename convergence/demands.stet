// What a history demands of a ranking of its writes. An operation ranks above its causes, and a
// write ranks above those that it *overrules*: the other writes to its key that a read of it had
// seen. Reads are ranked too, which changes nothing and saves listing all that a write leads to.

import ../checker/causes { is_link, leads_to }
import ../checker/order { Order }
import ./groups { Groups }
import ./overruled_writes { are_overruled, find_overruled, is_accounted_for }

// Each list has an item for each operation.
pub type Demands {
  // Its client's previous operation, and the write that it read.
  pub readonly causes: List<List<u32>>,

  // Groups that have each lane's last write that it overrules, unless that one leads to it. All the
  // others follow from these and the causes.
  pub readonly overruled: List<List<u32>>,

  pub readonly groups: Groups,
  pub readonly order: ProofOnly<Order>,
}
  claim are_causes(@causes, @order, @order.size())
  claim are_overruled(@overruled, @groups, @order)
  claim every loser in 0..@order.size() { is_accounted_for(@overruled, @groups, @order, loser) }

// These are the links to the operations before `end`.
spec fn are_causes(causes: [List<u32>], order: Order, end: Int) -> Bool {
  causes.size == order.size()
    and (every at, direct in causes {
      direct.size <= 2 * end and every cause in direct { is_link(order.operations, cause, at) }
    })
    and (every at, found in order.previous {
      if at < end and found is some(previous) { lists(causes, at, previous) }
    })
    and every at, origin in order.origins {
      if at < end and origin is :write(write) { lists(causes, at, write) }
    }
}

spec fn lists(all: [List<u32>], at: Int, item: Int) -> Bool {
  0 <= at < all.size and any listed in all[at] { listed == item }
}

// Induction over chains, backward: what's true of `b`, and is passed down to each direct cause, is
// true of all that leads to `b`.
pub proof fn Demands.passes_down(self, a: Int, b: Int, holds: fn(Int) -> Bool) {
  require holds(b)
  require every at, direct in @causes {
    every cause in direct {
      if holds(at) { holds(cause) }
    }
  }

  claim if leads_to(@order.operations, a, b) { holds(a) }

  if not holds(a) { @order.passes_on(a, b, at => not holds(at)) }
}

pub fn Demands.new(order: Order) -> Demands {
  claim identical(result.order, order)
  claim never panics

  (overruled, groups) = find_overruled(order)
  Demands { causes: direct_causes(order), overruled, groups, order: proof_only(order) }
}

// Counts through the groups directly below an operation, with its causes first.
pub fn Demands.below(self, position: Size, index: Size) -> u32? {
  proved require position < @causes.size

  causes = @causes[position]
  if index < causes.size { causes[index] } else { @overruled[position].get(index - causes.size) }
}

fn direct_causes(order: Order) -> List<List<u32>> {
  claim are_causes(result, order, order.size())
  claim never panics

  var causes = List.filled(order.size(), List<u32>())
  for position, origin in order.origins {
    if order.previous[position] is some(previous) { causes[position].push(u32(previous)) }
    if origin is :write(write) { causes[position].push(u32(write)) }
  }

  causes
}
