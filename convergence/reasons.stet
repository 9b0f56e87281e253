// Explains why no ranking of the writes will do, by a reason for each write in a loop.

import ../checker/causes { leads_to, took_effect }
import ../checker/definitions { is_broken }
import ../checker/finding { steps_of }
import ../checker/history { Operation, has_duplicates }
import ../checker/order { Order }
import ../checker/witness { lone_step }
import ./demands { Demands }
import ./divergence { Divergence, Reason }
import ./loops { Overruling, go_up_from, shortest_loop }
import ./overruling { meets_demands, only_overrules }
import ./promises { has_lost_write, has_ranking }
import ./ranking { find_loop_start }
import ./routes { Routes }
import ./showing { alternate, is_reason_below, lead_up_to, overruling_count, shows_loop, write_of }

pub fn find_ranking_loop(operations: [Operation], order: Order) -> Divergence? {
  proved require order.operations == operations and not has_duplicates(operations)
  proved require not is_broken(operations, :causal_consistency) and not has_lost_write(operations)

  claim (result is none) == has_ranking(operations)
  claim if result is some(witness) { shows_loop(witness, operations) }
  claim never panics

  proof overruling.causal_history_has_no_cycles(operations)
  proof overruling.faults_rule_out_a_ranking(operations)
  prove every ranks: List<Size> {
    if meets_demands(ranks, operations) { has_ranking(operations) }
  } by {
    overruling.demands_are_enough(ranks, operations)
  }

  demands = Demands(order)
  start = try find_loop_start(order, demands)
  :ranking_loop(reasons_for(shortest_loop(demands, start), start, operations, order))
}

fn reasons_for(
  overrulings: [Overruling],
  start: Size,
  operations: [Operation],
  order: Order,
) -> List<Reason> {
  proved require order.operations == operations and took_effect(operations, start)
  proved require go_up_from(overrulings, start, operations) and overrulings.size <= order.size() + 1

  claim if overrulings.last() is some(last) {
    result.size > 0 and write_of(result[0]) == start and lead_up_to(result, last.winner, operations)
  }

  claim alternate(result) and overruling_count(result) == overrulings.size
  claim never panics

  routes = Routes(order)
  var reasons = List<Reason>(), write = start
  for done, found in overrulings {
    invariant write == if done == 0 { start } else { overrulings[done - 1].winner }
    invariant alternate(reasons) and overruling_count(reasons) == done

    if write != found.loser {
      reasons.push(chain_between(write, found.loser, operations, order, routes))
    }

    reasons.push(reason_for(found, operations, order, routes))
    write = found.winner
  }

  reasons
}

fn chain_between(
  write: Size,
  next: Size,
  operations: [Operation],
  order: Order,
  routes: Routes,
) -> Reason {
  proved require order.operations == operations and identical(routes.order, order)
  proved require took_effect(operations, write) and took_effect(operations, next)
  proved require write != next and leads_to(operations, write, next)

  claim result is :leads_to(_)
    and write_of(result) == write
    and is_reason_below(result, next, operations)
  claim never panics

  :leads_to(steps_of(routes.chain(order, write, [u32(next)]), operations, order.origins))
}

// A final read of the winner if there's one, and otherwise the nearest read that had seen the
// loser.
fn reason_for(found: Overruling, operations: [Operation], order: Order, routes: Routes) -> Reason {
  proved require order.operations == operations and identical(routes.order, order)
  proved require only_overrules(operations, found.winner, found.loser)

  claim result is not :leads_to(_) and write_of(result) == found.loser
  claim is_reason_below(result, found.winner, operations)
  claim never panics

  reads = order.readers.successors(found.winner)
  if reads.first_where(read => order.finals[read]) is some(read) {
    return :final_read(lone_step(found.loser, operations), lone_step(read, operations))
  }

  :seen_by_read(steps_of(routes.chain(order, found.loser, reads), operations, order.origins))
}
