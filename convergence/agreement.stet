// Compares the final reads of each key. It takes no Order, which doesn't keep what they returned.

import ../checker/history { Operation }
import ../checker/witness { lone_step }
import ./divergence { Divergence }
import ./promises { has_disagreement, is_final }
import ./showing { shows_disagreement }

// Finds the first final read that differs from its key's first.
pub fn find_disagreement(operations: [Operation]) -> Divergence? {
  claim (result is not none) == has_disagreement(operations)
  claim if result is some(witness) { shows_disagreement(witness, operations) }
  claim never panics

  var first_reads = Map<Str, Size>()
  for position, operation in operations {
    invariant every key, first in first_reads {
      first < position and is_final(operations, first) and operations[first].key == key
    }

    invariant every at in 0..position {
      if is_final(operations, at) {
        first_reads.get(operations[at].key) is some(first)
          and first <= at
          and operations[first].action == operations[at].action
      }
    }

    if not operation.is_final_read() { continue }
    first = first_reads.get_or_insert(operation.key, position)
    if operations[first].action != operation.action {
      return :disagreement(lone_step(first, operations), lone_step(position, operations))
    }
  }

  none
}
