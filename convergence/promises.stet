// What each guarantee of convergence means, in terms of the history alone. The claims compare
// `check_convergence` with these.

import /checker/causes { is_source, is_write, leads_to, same_key }
import /checker/definitions { is_behind }
import /checker/history { Operation }

pub spec fn is_final(operations: [Operation], at: Int) -> Bool {
  0 <= at < operations.size and operations[at].is_final and operations[at].action is :read(_)
}

// Two final reads of one key returned different things.
pub spec fn disagree(operations: [Operation], a: Int, b: Int) -> Bool {
  is_final(operations, a)
    and is_final(operations, b)
    and same_key(operations, a, b)
    and operations[a].action != operations[b].action
}

pub spec fn has_disagreement(operations: [Operation]) -> Bool {
  any a in 0..operations.size {
    any b in 0..operations.size { disagree(operations, a, b) }
  }
}

// A final read returned nothing, or a value that's older than this write to its key.
pub spec fn loses(operations: [Operation], read: Int, write: Int) -> Bool {
  is_final(operations, read) and is_behind(operations, read, write)
}

pub spec fn loses_any(operations: [Operation], read: Int) -> Bool {
  any write in 0..operations.size { loses(operations, read, write) }
}

pub spec fn has_lost_write(operations: [Operation]) -> Bool {
  any read in 0..operations.size { loses_any(operations, read) }
}
