// What a witness against convergence has to show, in terms of the history alone.

import /checker/causes { finds_nothing, is_source, same_key }
import /checker/definitions { has_no_chain_below }
import /checker/evidence { is_chain }
import /checker/history { Operation }
import /checker/witness { Step }
import ./divergence { Divergence }
import ./promises { disagree, is_final, loses, loses_any }

// It has a key's first final read, and the first final read of all that differs from an earlier
// one.
pub spec fn shows_disagreement(witness: Divergence, operations: [Operation]) -> Bool {
  :disagreement(first, other) = witness else return false
  is_lone_step(first, operations)
    and is_lone_step(other, operations)
    and disagree(operations, first.position, other.position)
    and (every at in 0..first.position {
      not (is_final(operations, at) and same_key(operations, at, first.position))
    })
    and every a in 0..other.position {
      every b in 0..other.position { not disagree(operations, a, b) }
    }
}

// It has the first read that loses a write, and the chain for that read.
pub spec fn shows_lost_write(witness: Divergence, operations: [Operation]) -> Bool {
  :lost_write(read, chain) = witness else return false
  is_lone_step(read, operations)
    and (every at in 0..read.position { not loses_any(operations, at) })
    and is_chain(chain, operations)
    and is_chain_for_loss(operations, read.position, chain.map(step => step.position))
}

// A shortest chain from the read's value to any write that it loses, or else its key's first write.
pub spec fn is_chain_for_loss(operations: [Operation], read: Int, chain: [Size]) -> Bool {
  lost = chain.last() else return false
  loses(operations, read, lost)
    and if finds_nothing(operations, read) {
      chain.size == 1 and every write in 0..lost { not loses(operations, read, write) }
    } else {
      is_source(operations, chain[0], read) and every write in 0..operations.size {
        if loses(operations, read, write) {
          has_no_chain_below(operations, chain[0], write, chain.size - 1)
        }
      }
    }
}

spec fn is_lone_step(step: Step, operations: [Operation]) -> Bool {
  step.link is none and operations.get(step.position) == step.operation
}
