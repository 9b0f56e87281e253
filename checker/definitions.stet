// What each guarantee means, in terms of the history alone. The claims compare `check` with these.

import ./causes {
  finds_nothing, in_order, is_source, leads_to, leads_within, same_key, took_effect,
}
import ./history { Operation, is_invented }
import ./report { Guarantee, Violation }
import ./witness { Anomaly }

pub spec fn is_broken(operations: [Operation], guarantee: Guarantee) -> Bool {
  opaque
  any read in 0..operations.size { breaks(operations, read, guarantee) }
}

// This is the first read in the list that breaks the guarantee, or none if no read does.
pub spec fn is_first_to_break(found: Size?, operations: [Operation], guarantee: Guarantee) -> Bool {
  (if found is some(first) {
    first < operations.size and breaks(operations, first, guarantee)
  })
    and every read in 0..operations.size {
      if breaks(operations, read, guarantee) { found is some(first) and first <= read }
    }
}

// Whether this operation is a read that breaks the guarantee.
pub spec fn breaks(operations: [Operation], read: Int, guarantee: Guarantee) -> Bool {
  match guarantee {
    :no_invented_values => reads_invention(operations, read)
    :no_cycles => reads_own_effect(operations, read)
    :no_stale_reads => is_stale(operations, read)
    :causal_consistency => reads_invention(operations, read)
      or reads_own_effect(operations, read)
      or is_stale(operations, read)
    :read_your_writes | :monotonic_reads | :monotonic_writes
      | :writes_follow_reads => any write in 0..operations.size {
        is_behind(operations, read, write) and is_owed(operations, read, write, guarantee)
      }
  }
}

// Whether a session guarantee forbids this read to be behind this write.
pub spec fn is_owed(operations: [Operation], read: Int, write: Int, guarantee: Guarantee) -> Bool {
  match guarantee {
    :read_your_writes => in_order(operations, write, read)
    :monotonic_reads => had_read(operations, read, write)
    :monotonic_writes =>
      saw_later_write(operations, read, write) or went_back_in_session(operations, read, write)
    :writes_follow_reads =>
      saw_reply(operations, read, write) or went_back_to_post(operations, read, write)
    :no_invented_values | :no_cycles | :no_stale_reads | :causal_consistency => false
  }
}

// The client that made the operation `at` had read this write before then.
pub spec fn had_read(operations: [Operation], at: Int, write: Int) -> Bool {
  any read in 0..operations.size {
    in_order(operations, read, at) and is_source(operations, write, read)
  }
}

// The reader had read something that the write's client wrote after it.
pub spec fn saw_later_write(operations: [Operation], read: Int, write: Int) -> Bool {
  any later in 0..operations.size {
    in_order(operations, write, later) and had_read(operations, read, later)
  }
}

// The reader had read the write, and now got an earlier one by the same client.
pub spec fn went_back_in_session(operations: [Operation], read: Int, write: Int) -> Bool {
  had_read(operations, read, write) and any source in 0..operations.size {
    is_source(operations, source, read) and in_order(operations, source, write)
  }
}

// The reader had read something whose writer had first read the write.
pub spec fn saw_reply(operations: [Operation], read: Int, write: Int) -> Bool {
  any reply in 0..operations.size {
    had_read(operations, reply, write) and had_read(operations, read, reply)
  }
}

// The reader had read the write, and now got one that its writer had read first.
pub spec fn went_back_to_post(operations: [Operation], read: Int, write: Int) -> Bool {
  had_read(operations, read, write) and any source in 0..operations.size {
    is_source(operations, source, read) and had_read(operations, write, source)
  }
}

pub spec fn reads_invention(operations: [Operation], read: Int) -> Bool {
  0 <= read < operations.size and is_invented(operations, operations[read])
}

pub spec fn reads_own_effect(operations: [Operation], read: Int) -> Bool {
  any write in 0..operations.size {
    is_source(operations, write, read) and leads_to(operations, read, write)
  }
}

pub spec fn is_stale(operations: [Operation], read: Int) -> Bool {
  any write in 0..operations.size { misses(operations, read, write) }
}

pub spec fn misses(operations: [Operation], read: Int, write: Int) -> Bool {
  leads_to(operations, write, read) and is_behind(operations, read, write)
}

// The write took effect at the read's key, and the read returned nothing or an older value.
pub spec fn is_behind(operations: [Operation], read: Int, write: Int) -> Bool {
  took_effect(operations, write)
    and same_key(operations, read, write)
    and (finds_nothing(operations, read) or any source in 0..operations.size {
      is_source(operations, source, read) and is_older(operations, source, write)
    })
}

// In a cycle, only a client's own order can make one write older than another.
pub spec fn is_older(operations: [Operation], a: Int, b: Int) -> Bool {
  in_order(operations, a, b) or (leads_to(operations, a, b) and not leads_to(operations, b, a))
}

pub spec fn has_best_witness(violation: Violation, operations: [Operation]) -> Bool {
  chain = violation.witness.steps.map(step => step.position)
  is_best_chain(operations, violation.guarantee, violation.witness.anomaly, chain)
}

// A witness with these positions is for the first read that breaks the guarantee, and is short.
pub spec fn is_best_chain(
  operations: [Operation],
  guarantee: Guarantee,
  anomaly: Anomaly,
  chain: [Size],
) -> Bool {
  opaque
  read = chain.get(if anomaly is :cycle { 1 } else { chain.size - 1 }) else return false
  is_first_to_break(read, operations, guarantee) and match anomaly {
    :invented_value => true
    :cycle => is_source(operations, chain[0], read)
      and has_no_chain_below(operations, read, chain[0], chain.size - 2)
    :missed_write => guarantee is not :no_stale_reads or every write in 0..operations.size {
      if is_behind(operations, read, write) {
        has_no_chain_below(operations, write, read, chain.size - 1)
      }
    }
    :overwritten_value(overwrite) => overwrite < chain.size
      and is_behind(operations, read, chain[overwrite])
      and if guarantee is :no_stale_reads {
        has_no_overwrite_below(operations, chain[0], read, chain.size - 1)
      } else {
        has_no_breach_below(operations, chain[0], read, guarantee, chain.size - 1)
      }
  }
}

// No chain from `a` to `b` has fewer links than this.
pub spec fn has_no_chain_below(operations: [Operation], a: Int, b: Int, least: Int) -> Bool {
  every links: Size {
    if leads_within(operations, a, b, links) { links >= least }
  }
}

// No chain from a write to a read of it, by way of a newer write, has fewer links than this.
pub spec fn has_no_overwrite_below(
  operations: [Operation],
  source: Int,
  read: Int,
  least: Int,
) -> Bool {
  every write in 0..operations.size {
    every links: Size {
      if is_behind(operations, read, write) and leads_within(operations, source, write, links) {
        has_no_chain_below(operations, write, read, least - links)
      }
    }
  }
}

// No chain from a write to a read of it shows in fewer links than this that the read breaks a
// session guarantee, whichever newer write it goes by.
pub spec fn has_no_breach_below(
  operations: [Operation],
  source: Int,
  read: Int,
  guarantee: Guarantee,
  least: Int,
) -> Bool {
  every write in 0..operations.size {
    if is_behind(operations, read, write) and is_owed(operations, read, write, guarantee) {
      if went_back(operations, read, write, guarantee) {
        least <= links_of(guarantee)
      } else {
        has_no_chain_below(operations, source, write, least - links_of(guarantee))
      }
    }
  }
}

// The links that the guarantee is about begin at the older write, and not at the missed one.
pub spec fn went_back(
  operations: [Operation],
  read: Int,
  write: Int,
  guarantee: Guarantee,
) -> Bool {
  (guarantee is :monotonic_writes and went_back_in_session(operations, read, write))
    or (guarantee is :writes_follow_reads and went_back_to_post(operations, read, write))
}

// How many links a session guarantee is about.
pub spec fn links_of(guarantee: Guarantee) -> Int {
  match guarantee {
    :read_your_writes => 1
    :monotonic_reads => 2
    :monotonic_writes => 3
    :writes_follow_reads => 4
    :no_invented_values | :no_cycles | :no_stale_reads | :causal_consistency => 0
  }
}

// A session guarantee only owes a read the writes that lead to it.
pub proof fn owed_write_leads_to_read(
  operations: [Operation],
  read: Int,
  write: Int,
  guarantee: Guarantee,
) {
  about is_owed(operations, read, write, guarantee)
  claim if is_owed(operations, read, write, guarantee) { leads_to(operations, write, read) }

  prove every at in 0..operations.size {
    every seen in 0..operations.size {
      if had_read(operations, at, seen) { leads_to(operations, seen, at) }
    }
  } by {
    read_write_leads_on(operations, at, seen)
  }
}

proof fn read_write_leads_on(operations: [Operation], at: Int, write: Int) {
  claim if had_read(operations, at, write) { leads_to(operations, write, at) }

  prove every read in 0..operations.size {
    if in_order(operations, read, at) and is_source(operations, write, read) {
      leads_to(operations, write, at)
    }
  } by {
    // The chain has these two links.
    causes.link_leads(operations, write, read)
    causes.link_leads(operations, read, at)
  }
}

// Causal consistency is broken exactly when some other guarantee is.
pub proof fn overall_verdict_follows(operations: [Operation]) {
  claim every guarantee: Guarantee {
    if is_broken(operations, guarantee) { is_broken(operations, :causal_consistency) }
  }

  claim if is_broken(operations, :causal_consistency) {
    is_broken(operations, :no_invented_values)
      or is_broken(operations, :no_cycles)
      or is_broken(operations, :no_stale_reads)
  }
}

// A client's own order only goes forward in the list, so a chain that comes back has to read a
// write.
pub proof fn cycle_has_a_read(operations: [Operation], at: Int) {
  claim if leads_to(operations, at, at) {
    any read in 0..operations.size { reads_own_effect(operations, read) }
  }

  if every read in 0..operations.size { not reads_own_effect(operations, read) } {
    causes.is_passed_on(operations, at, at, later => is_ahead(operations, at, later))
  }
}

spec fn is_ahead(operations: [Operation], start: Int, at: Int) -> Bool {
  leads_to(operations, start, at) and (at > start or not leads_to(operations, at, start))
}
