// Runs the searches for each guarantee of convergence.

import /checker/history { Operation }
import /checker/order { Order }
import /checker/report { Report }
import ./agreement
import ./losses
import ./verdicts { ConvergenceReport, ConvergenceViolation }

pub fn judge_convergence(
  operations: [Operation],
  order: Order,
  take causal: Report,
) -> ConvergenceReport {
  var violations = List<ConvergenceViolation>()
  if agreement.find_disagreement(operations) is some(witness) {
    violations.push(ConvergenceViolation { guarantee: :final_reads_agree, witness })
  }

  if losses.find_lost_write(operations, order) is some(witness) {
    violations.push(ConvergenceViolation { guarantee: :no_lost_writes, witness })
  }

  has_final_reads = operations.any(operation => operation.is_final_read())
  ConvergenceReport { causal, violations, has_final_reads }
}
