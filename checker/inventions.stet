// The search for "no invented values".

import ./definitions { is_broken }
import ./finding { Finding }
import ./order { Order }

// Finds the first read of a value that nobody wrote to its key.
pub fn find_invented_value(order: Order) -> Finding? {
  claim (result is none) == not is_broken(order.operations, :no_invented_values)
  claim if result is some(found) { found.is_sound(:no_invented_values, order.operations) }
  claim if result is some(found) { found.is_best(:no_invented_values, order.operations) }

  Finding { anomaly: :invented_value, chain: [try order.origins.find(:invented)] }
}
