// Runs the searches for each guarantee of convergence.

import /checker/history { Operation }
import /checker/report { Report }
import ./agreement
import ./verdicts { ConvergenceReport, ConvergenceViolation }

pub fn judge_convergence(operations: [Operation], take causal: Report) -> ConvergenceReport {
  var violations = List<ConvergenceViolation>()
  if agreement.find_disagreement(operations) is some(witness) {
    violations.push(ConvergenceViolation { guarantee: :final_reads_agree, witness })
  }

  has_final_reads = operations.any(operation => operation.is_final_read())
  ConvergenceReport { causal, violations, has_final_reads }
}
