// Explains why no ranking of the writes will do, by a reason for each write in a loop.

import /checker/finding { steps_of }
import /checker/history { Operation }
import /checker/order { Order }
import /checker/witness { lone_step }
import ./demands { Demands }
import ./divergence { Divergence, Reason }
import ./loops { Overruling, shortest_loop }
import ./overruling { has_no_cycles }
import ./ranking { find_loop_start }
import ./routes { Routes }

// The history has to be causally consistent, and to have lost no writes.
pub fn find_ranking_loop(operations: [Operation], order: Order) -> Divergence? {
  proved require order.operations == operations and has_no_cycles(operations)

  demands = Demands(operations, order)
  start = try find_loop_start(order, demands)
  routes = Routes(order)
  var reasons = List<Reason>(), write = start
  for overruling in shortest_loop(demands, start) {
    if write != overruling.loser {
      chain = routes.chain(order, write, [u32(overruling.loser)])
      reasons.push(:leads_to(steps_of(chain, operations, order.origins)))
    }

    reasons.push(reason_for(overruling, operations, order, routes))
    write = overruling.winner
  }

  :ranking_loop(reasons)
}

// A final read of the winner if there's one, and otherwise the nearest read that had seen the
// loser.
fn reason_for(
  overruling: Overruling,
  operations: [Operation],
  order: Order,
  routes: Routes,
) -> Reason {
  reads = order.readers.successors(overruling.winner)
  if reads.first_where(read => operations[read].is_final_read()) is some(read) {
    return :final_read(lone_step(overruling.loser, operations), lone_step(read, operations))
  }

  chain = routes.chain(order, overruling.loser, reads)
  :seen_by_read(steps_of(chain, operations, order.origins))
}
