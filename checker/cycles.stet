// The search for "no cycles".

import ./chains { Chains }
import ./definitions { is_broken, reads_own_effect }
import ./finding { Finding }
import ./order { Order }

// Finds the first read that leads to the write that it read, and a shortest cycle through the two.
pub fn find_cycle(order: Order) -> Finding? {
  claim (result is none) == not is_broken(order.operations, :no_cycles)
  claim if result is some(found) { found.is_sound(:no_cycles, order.operations) }
  claim if result is some(found) { found.is_best(:no_cycles, order.operations) }
  claim never panics

  for read, origin in order.origins {
    // This is the first read in a cycle, if it's in one.
    invariant every at in 0..read { not reads_own_effect(order.operations, at) }

    if origin is :write(write) and order.components[write] == order.components[read] {
      return Finding { anomaly: :cycle, chain: [write] + Chains(order, read).to(write) }
    }
  }

  none
}
