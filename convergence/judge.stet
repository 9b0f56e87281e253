// Runs the searches for each guarantee of convergence.

import /checker/history { Operation }
import /checker/order { Order }
import /checker/report { Report }
import ./agreement { find_disagreement }
import ./divergence { Divergence }
import ./losses { find_lost_write }
import ./reasons { find_ranking_loop }
import ./verdicts { ConvergenceGuarantee, ConvergenceReport, ConvergenceViolation }

pub fn judge_convergence(
  operations: [Operation],
  order: Order,
  take causal: Report,
) -> ConvergenceReport {
  proved require order.operations == operations

  disagreement = find_disagreement(operations)
  lost_write = find_lost_write(operations, order)
  disorder: Divergence? = match causal.verdict(:causal_consistency) {
    :violated(witness) => :causal(witness)
    :holds => (copy lost_write) else (copy disagreement) else find_ranking_loop(operations, order)
  }

  var violations = List<ConvergenceViolation>()
  for guarantee in ConvergenceGuarantee.all {
    found = match guarantee {
      :final_reads_agree => disagreement
      :no_lost_writes => lost_write
      :one_order_of_writes => disorder
    }

    if found is some(witness) { violations.push(ConvergenceViolation { guarantee, witness }) }
  }

  has_final_reads = operations.any(operation => operation.is_final_read())
  ConvergenceReport { causal, violations, has_final_reads }
}
