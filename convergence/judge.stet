// Runs the searches for each guarantee of convergence.

import ../checker/definitions { is_broken }
import ../checker/history { Operation, has_duplicates }
import ../checker/order { Order }
import ../checker/report { Report }
import ./agreement { find_disagreement }
import ./coverage { find_keys_without_final_read }
import ./divergence { Divergence }
import ./losses { find_lost_write }
import ./overruling
import ./promises { are_keys_without_final_read, is_kept }
import ./reasons { find_ranking_loop }
import ./showing { is_well_shown }
import ./verdicts { ConvergenceGuarantee, ConvergenceReport, ConvergenceViolation }

pub fn judge_convergence(
  operations: [Operation],
  order: Order,
  take causal: Report,
) -> ConvergenceReport {
  proved require order.operations == operations and not has_duplicates(operations)
  proved require causal.holds(:causal_consistency) == not is_broken(operations, :causal_consistency)

  claim result.causal == old causal and result.is_in_order()
  claim every guarantee: ConvergenceGuarantee {
    result.holds(guarantee) == is_kept(operations, guarantee)
  }

  claim every violation in result.violations { is_well_shown(violation, result, operations) }
  claim result.has_final_reads == any at in 0..operations.size { promises.is_final(operations, at) }
  claim are_keys_without_final_read(result.keys_without_final_read, operations)
  claim never panics

  proof overruling.faults_rule_out_a_ranking(operations)
  disagreement = find_disagreement(operations)
  lost_write = find_lost_write(operations, order)
  disorder: Divergence? = match causal.verdict(:causal_consistency) {
    :violated(witness) => :causal(witness)
    :holds => (copy lost_write) else (copy disagreement) else find_ranking_loop(operations, order)
  }

  var violations = List<ConvergenceViolation>()
  add_violation(edit violations, :final_reads_agree, disagreement)
  add_violation(edit violations, :no_lost_writes, lost_write)
  add_violation(edit violations, :one_order_of_writes, disorder)
  has_final_reads = order.finals.has(true)
  keys_without_final_read = find_keys_without_final_read(operations, order)
  ConvergenceReport { causal, violations, has_final_reads, keys_without_final_read }
}

fn add_violation(
  edit violations: List<ConvergenceViolation>,
  guarantee: ConvergenceGuarantee,
  take found: Divergence?,
) {
  if take found is some(witness) { violations.push(ConvergenceViolation { guarantee, witness }) }
}
