// Checks clients' recorded reads and writes for session guarantees and causal consistency, without
// using clocks, and explains each violation as a chain of operations. If asked, it also checks
// that the store's replicas converge.

pub module

import ./checker/definitions { has_best_witness, is_broken }
import ./checker/evidence { is_against, is_evidence }
import ./checker/history
import ./checker/order { Order }
import ./checker/report
import ./checker/violations
import ./checker/witness
import ./convergence/divergence
import ./convergence/judge
import ./convergence/promises { are_keys_without_final_read, is_final, is_kept }
import ./convergence/showing { is_well_shown }
import ./convergence/verdicts

pub type Action = history.Action
pub type Operation = history.Operation
pub type DuplicateValue = history.DuplicateValue

pub type Guarantee = report.Guarantee
pub type Report = report.Report
pub type Verdict = report.Verdict
pub type Violation = report.Violation

pub type Witness = witness.Witness
pub type Anomaly = witness.Anomaly
pub type Step = witness.Step
pub type Link = witness.Link

pub type ConvergenceGuarantee = verdicts.ConvergenceGuarantee
pub type ConvergenceReport = verdicts.ConvergenceReport
pub type ConvergenceVerdict = verdicts.ConvergenceVerdict
pub type ConvergenceViolation = verdicts.ConvergenceViolation
pub type Divergence = divergence.Divergence
pub type Reason = divergence.Reason

// Records that a client wrote a value to a key. No other write may have the same value.
pub fn write(client: Str, key: Str, value: Str) -> Operation {
  Operation { client, key, action: :write(value) }
}

// Records a write that the store never answered, and that may take effect later or never. It goes
// where its client made it. No other write may have the same value, not even a retry.
pub fn timed_out_write(client: Str, key: Str, value: Str) -> Operation {
  Operation { client, key, action: :write(value), is_timed_out: true }
}

// Records that a client read a value from a key, or with none, that it found nothing there.
pub fn read(client: Str, key: Str, take value: Text?) -> Operation {
  Operation { client, key, action: :read(value) }
}

// Records a read that was made after all writing had stopped and the replicas had caught up. It can
// go anywhere in the list, and to `check` it's an ordinary read.
pub fn final_read(client: Str, key: Str, take value: Text?) -> Operation {
  Operation { client, key, action: :read(value), is_final: true }
}

// Judges a history by every guarantee. Each client's operations have to be in the order that it
// made them, and different clients' may be mixed in any way. Every key starts out empty. It
// panics on a history of more than 2^30 operations.
pub fn check(operations: [Operation]) -> Report fails DuplicateValue {
  require operations.size <= history.max_operations

  claim never panics
  claim terminates

  // A history is refused exactly when it writes a value twice.
  claim fails == history.has_duplicates(operations)
  claim if fails duplicate { history.names_two_writes(duplicate, operations) }

  // Each verdict is the one that checker/definitions.stet gives.
  claim if succeeds {
    every guarantee: Guarantee {
      result.holds(guarantee) == not is_broken(operations, guarantee)
    }
  }

  claim if succeeds {
    result.holds(:causal_consistency) == result.violations.is_empty()
  }

  claim if succeeds { report.are_in_order(result.violations) }

  // A witness is a real chain, which shows that its own guarantee is broken.
  claim if succeeds {
    every violation in result.violations {
      is_evidence(violation.witness, operations)
        and is_against(violation.witness, violation.guarantee)
    }
  }

  // It's for the first read that breaks that guarantee, and takes no detours.
  claim if succeeds {
    every violation in result.violations {
      violation.guarantee is :causal_consistency or has_best_witness(violation, operations)
    }
  }

  // Causal consistency gets the shortest of the other witnesses.
  claim if succeeds and result.verdict(:causal_consistency) is :violated(witness) {
    (any other in result.violations {
      other.guarantee is not :causal_consistency and other.witness == witness
    }) and every other in result.violations { witness.steps.size <= other.witness.steps.size }
  }

  proof definitions.overall_verdict_follows(operations)
  causal_report(operations, Order(operations, history.link_reads(operations)))
}

// Judges a history as `check` does, and also by whether the store's replicas converge.
pub fn check_convergence(operations: [Operation]) -> ConvergenceReport fails DuplicateValue {
  require operations.size <= history.max_operations

  claim never panics
  claim terminates

  // It refuses the same histories as `check`, and gives the same eight verdicts and witnesses.
  claim fails == history.has_duplicates(operations)
  claim if fails duplicate { history.names_two_writes(duplicate, operations) }
  claim if succeeds { result.causal == check(operations) }

  // Each of the other verdicts is the one that convergence/promises.stet gives.
  claim if succeeds {
    every guarantee: ConvergenceGuarantee {
      result.holds(guarantee) == is_kept(operations, guarantee)
    }
  }

  claim if succeeds { result.is_in_order() }
  claim if succeeds {
    result.has_final_reads == any at in 0..operations.size { is_final(operations, at) }
  }

  claim if succeeds {
    are_keys_without_final_read(result.keys_without_final_read, operations)
  }

  // Each witness is as convergence/showing.stet says.
  claim if succeeds {
    every violation in result.violations { is_well_shown(violation, result, operations) }
  }

  order = Order(operations, history.link_reads(operations))
  proof definitions.overall_verdict_follows(operations)
  judge.judge_convergence(operations, order, causal_report(operations, order))
}

// The eight verdicts. It takes the order so that `check_convergence` only has to build one.
fn causal_report(operations: [Operation], order: Order) -> Report {
  proved require order.operations == operations

  report.with_overall_verdict(violations.find_violations(operations, order))
}
