// Compares the final reads of each key.

import /checker/history { Operation }
import /checker/witness { lone_step }
import ./divergence { Divergence }

// Finds the first final read that differs from its key's first.
pub fn find_disagreement(operations: [Operation]) -> Divergence? {
  var first_reads = Map<Str, Size>()
  for position, operation in operations {
    if not operation.is_final_read() { continue }
    first = first_reads.get_or_insert(operation.key, position)
    if operations[first].action != operation.action {
      return :disagreement(lone_step(first, operations), lone_step(position, operations))
    }
  }

  none
}
