// What a witness against convergence has to show, in terms of the history alone.

import ../checker/causes { finds_nothing, is_source, same_key, took_effect }
import ../checker/definitions { has_no_chain_below, reads_invention }
import ../checker/evidence { is_chain }
import ../checker/history { Operation }
import ../checker/witness { Step }
import ./divergence { Divergence, Reason }
import ./overruling { has_no_loop_below }
import ./promises { disagree, is_final, loses, loses_any }
import ./verdicts { ConvergenceReport, ConvergenceViolation }

// The violation, which is in this report, has the witness that its guarantee should have.
pub spec fn is_well_shown(
  violation: ConvergenceViolation,
  report: ConvergenceReport,
  operations: [Operation],
) -> Bool {
  witness = violation.witness
  match violation.guarantee {
    :final_reads_agree => shows_disagreement(witness, operations)
    :no_lost_writes => shows_lost_write(witness, operations)
    :one_order_of_writes => if report.causal.verdict(:causal_consistency) is :violated(chain) {
      witness is :causal(same) and same == chain
    } else if not report.holds(:no_lost_writes) {
      report.has_witness(:no_lost_writes, witness)
    } else if not report.holds(:final_reads_agree) {
      report.has_witness(:final_reads_agree, witness)
    } else {
      shows_loop(witness, operations)
    }
  }
}

// It has a key's first final read, and the first final read of all that differs from an earlier
// one.
pub spec fn shows_disagreement(witness: Divergence, operations: [Operation]) -> Bool {
  :disagreement(first, other) = witness else return false
  is_lone_step(first, operations)
    and is_lone_step(other, operations)
    and disagree(operations, first.position, other.position)
    and (every at in 0..first.position {
      not (is_final(operations, at) and same_key(operations, at, first.position))
    })
    and every a in 0..other.position {
      every b in 0..other.position { not disagree(operations, a, b) }
    }
}

// It has the first read that loses a write, and the chain for that read.
pub spec fn shows_lost_write(witness: Divergence, operations: [Operation]) -> Bool {
  :lost_write(read, chain) = witness else return false
  is_lone_step(read, operations)
    and (every at in 0..read.position { not loses_any(operations, at) })
    and is_chain(chain, operations)
    and is_chain_for_loss(operations, read.position, chain.map(step => step.position))
}

// A shortest chain from the read's value to any write that it loses, or else its key's first write.
pub spec fn is_chain_for_loss(operations: [Operation], read: Int, chain: [Size]) -> Bool {
  lost = chain.last() else return false
  loses(operations, read, lost)
    and if finds_nothing(operations, read) or reads_invention(operations, read) {
      chain.size == 1 and every write in 0..lost { not loses(operations, read, write) }
    } else {
      is_source(operations, chain[0], read) and every write in 0..operations.size {
        if loses(operations, read, write) {
          has_no_chain_below(operations, chain[0], write, chain.size - 1)
        }
      }
    }
}

// Each write has to rank below the next, and the last below the first. Two chains from write to
// write never come in a row, and no loop through the first write has fewer of the other reasons.
pub spec fn shows_loop(witness: Divergence, operations: [Operation]) -> Bool {
  :ranking_loop(reasons) = witness else return false
  first = reasons.first() else return false
  start = write_of(first)
  lead_up_to(reasons, start, operations)
    and alternate(reasons)
    and has_no_loop_below(operations, start, overruling_count(reasons))
}

// Each reason ranks its write below the next one's, and the last ranks its write below `end`.
pub spec fn lead_up_to(reasons: [Reason], end: Int, operations: [Operation]) -> Bool {
  every at, reason in reasons {
    is_reason_below(
      reason,
      if at + 1 < reasons.size { write_of(reasons[at + 1]) } else { end },
      operations,
    )
  }
}

// After a chain from write to write comes a reason of another kind.
pub spec fn alternate(reasons: [Reason]) -> Bool {
  every at, reason in reasons {
    if reason is :leads_to(_) {
      at + 1 < reasons.size and reasons[at + 1] is not :leads_to(_)
    }
  }
}

pub spec fn overruling_count(reasons: [Reason]) -> Int {
  reasons.count(reason => reason is not :leads_to(_))
}

// The reason is true of the history, and shows that its write has to rank below `next`.
pub spec fn is_reason_below(reason: Reason, next: Int, operations: [Operation]) -> Bool {
  opaque
  write = write_of(reason)
  took_effect(operations, write)
    and took_effect(operations, next)
    and write != next
    and match reason {
      :leads_to(chain) =>
        is_shortest_chain(chain, operations) and chain[chain.size - 1].position == next
      :seen_by_read(chain) => is_shortest_chain(chain, operations)
        and is_source(operations, next, chain[chain.size - 1].position)
        and same_key(operations, write, next)
      :final_read(step, read) => is_lone_step(step, operations)
        and is_lone_step(read, operations)
        and is_final(operations, read.position)
        and is_source(operations, next, read.position)
        and same_key(operations, write, next)
    }
}

// The position of a reason's write.
pub spec fn write_of(reason: Reason) -> Int {
  match reason {
    :leads_to(chain) | :seen_by_read(chain) => chain.first()?.position else -1
    :final_read(write, _) => write.position
  }
}

spec fn is_shortest_chain(chain: [Step], operations: [Operation]) -> Bool {
  chain.size > 1
    and is_chain(chain, operations)
    and has_no_chain_below(
      operations,
      chain[0].position,
      chain[chain.size - 1].position,
      chain.size - 1,
    )
}

spec fn is_lone_step(step: Step, operations: [Operation]) -> Bool {
  step.link is none and operations.get(step.position) == step.operation
}
