// What each guarantee of convergence means, in terms of the history alone. The claims compare
// `check_convergence` with these.

import ../checker/causes { finds_nothing, is_source, is_write, leads_to, same_key, took_effect }
import ../checker/definitions { is_behind, reads_invention }
import ../checker/history { Operation }
import ./verdicts { ConvergenceGuarantee }

pub spec fn is_kept(operations: [Operation], guarantee: ConvergenceGuarantee) -> Bool {
  match guarantee {
    :final_reads_agree => not has_disagreement(operations)
    :no_lost_writes => not has_lost_write(operations)
    :one_order_of_writes => has_ranking(operations)
  }
}

pub spec fn is_final(operations: [Operation], at: Int) -> Bool {
  0 <= at < operations.size and operations[at].is_final and operations[at].action is :read(_)
}

// Two final reads of one key returned different things.
pub spec fn disagree(operations: [Operation], a: Int, b: Int) -> Bool {
  is_final(operations, a)
    and is_final(operations, b)
    and same_key(operations, a, b)
    and operations[a].action != operations[b].action
}

pub spec fn has_disagreement(operations: [Operation]) -> Bool {
  any a in 0..operations.size {
    any b in 0..operations.size { disagree(operations, a, b) }
  }
}

// A final read returned nothing, an invented value, or one that's older than this write to its key.
pub spec fn loses(operations: [Operation], read: Int, write: Int) -> Bool {
  is_final(operations, read)
    and took_effect(operations, write)
    and same_key(operations, read, write)
    and (is_behind(operations, read, write) or reads_invention(operations, read))
}

pub spec fn loses_any(operations: [Operation], read: Int) -> Bool {
  any write in 0..operations.size { loses(operations, read, write) }
}

pub spec fn has_lost_write(operations: [Operation]) -> Bool {
  any read in 0..operations.size { loses_any(operations, read) }
}

// These are the written keys that have no final read, in the order of their first writes.
pub spec fn are_keys_without_final_read(keys: [Text], operations: [Operation]) -> Bool {
  opaque
  any writes: List<Size> {
    are_first_without_final_read(writes, operations, operations.size)
      and keys.size == writes.size
      and every at, write in writes { keys[at] == operations[write].key }
  }
}

// These are the writes before `end` that are the first to a key with no final read, in order.
pub spec fn are_first_without_final_read(
  writes: [Size],
  operations: [Operation],
  end: Int,
) -> Bool {
  (every b, write in writes {
    write < end
      and is_first_without_final_read(operations, write)
      and every a in 0..b { writes[a] < write }
  })
    and every write in 0..operations.size {
      if write < end and is_first_without_final_read(operations, write) { writes.has(write) }
    }
}

// This is the first write that took effect at its key, and that key has no final read.
pub spec fn is_first_without_final_read(operations: [Operation], write: Int) -> Bool {
  took_effect(operations, write) and every other in 0..operations.size {
    if same_key(operations, other, write) {
      not is_final(operations, other) and not (other < write and took_effect(operations, other))
    }
  }
}

// The write took effect at the read's key, and it leads to the read, or else the read is final.
pub spec fn has_seen(operations: [Operation], read: Int, write: Int) -> Bool {
  took_effect(operations, write)
    and same_key(operations, read, write)
    and (is_final(operations, read) or leads_to(operations, write, read))
}

pub spec fn has_ranking(operations: [Operation]) -> Bool {
  opaque
  any ranks: List<Size> { explains(ranks, operations) }
}

// There's a rank for each position, and only those of the writes that took effect matter. No two of
// them tie, each ranks below those that it leads to, and each read returns the highest that it has
// seen.
pub spec fn explains(ranks: [Size], operations: [Operation]) -> Bool {
  ranks.size == operations.size
    and (every a, rank in ranks {
      every b, other in ranks {
        if took_effect(operations, a) and took_effect(operations, b) {
          (a == b or rank != other) and if leads_to(operations, a, b) { rank < other }
        }
      }
    })
    and every at in 0..operations.size {
      is_write(operations, at) or returns_highest(ranks, operations, at)
    }
}

pub spec fn returns_highest(ranks: [Size], operations: [Operation], read: Int) -> Bool {
  if finds_nothing(operations, read) {
    return every write in 0..operations.size { not has_seen(operations, read, write) }
  }

  any source, highest in ranks {
    is_source(operations, source, read) and every write, rank in ranks {
      if has_seen(operations, read, write) { rank <= highest }
    }
  }
}
