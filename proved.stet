// Proves that a store that kept its promise is never accused, and that one that broke it is always
// caught. The promise is stated from the store's side, without chains or witnesses, so these don't
// rest on checker/definitions.stet. Users of the package can't import this file.

import ./causal { ConvergenceGuarantee, Guarantee, Operation, Step, Witness }
import ./checker/causes { is_link, leads_to, same_key, took_effect }
import ./checker/definitions { cycle_has_a_read, is_broken }
import ./checker/evidence { is_chain, is_evidence }
import ./checker/history { has_duplicates, is_read_by, max_operations }
import ./convergence/promises
import ./proofs/interleaving { Mixing }
import ./proofs/interleaving_convergence
import ./proofs/marks { differ_only_in_final_marks }
import ./proofs/omission { Omission, has_no_unread_timeout }
import ./proofs/omission_convergence

// Holds (a, b) if the store knew of the operation at position a when it served the one at b.
pub type Knowledge = SpecSet<(Int, Int)>

// `check` also claims that it ends without a panic, and only fails on a duplicate value.
pub proof fn causal_store_is_never_accused(operations: [Operation], known: Knowledge) {
  require respects_causes(operations, known), serves_newest(operations, known)
  require operations.size <= max_operations

  claim if causal.check(operations) returns report { report.violations.is_empty() }

  if causal.check(operations) returns report and report.violations.first() is some(violation) {
    nothing_is_evidence(operations, known, violation.witness)
  }
}

// If the report is clean, then a store that kept its promise could have given these very answers:
// one that knew just what leads to each operation.
pub proof fn clean_report_means_a_causal_history(operations: [Operation], known: Knowledge) {
  require operations.size <= max_operations
  require every a in 0..operations.size {
    every b in 0..operations.size { known.has((a, b)) == leads_to(operations, a, b) }
  }

  claim if causal.check(operations) returns report and report.holds(:causal_consistency) {
    respects_causes(operations, known) and serves_newest(operations, known)
  }

  if causal.check(operations) returns report and report.holds(:causal_consistency) {
    unfold is_broken(operations, :causal_consistency)
    prove every at in 0..operations.size { not leads_to(operations, at, at) } by {
      cycle_has_a_read(operations, at)
    }

    prove respects_causes(operations, known)
    prove every read in 0..operations.size {
      not definitions.breaks(operations, read, :causal_consistency)
    }

    prove every read in 0..operations.size {
      every write in 0..operations.size { not definitions.misses(operations, read, write) }
    }

    prove every read in 0..operations.size {
      every write in 0..operations.size {
        if knew_write(operations, known, write, read) { causes.took_effect(operations, write) }
      }
    } by {
      causes.cause_took_effect(operations, write, read)
    }

    prove every source in 0..operations.size {
      every write in 0..operations.size {
        if leads_to(operations, source, write) { definitions.is_older(operations, source, write) }
      }
    }

    prove every read in 0..operations.size {
      every source in 0..operations.size {
        every write in 0..operations.size {
          if causes.is_source(operations, source, read) and known.has((source, write)) {
            not knew_write(operations, known, write, read)
          }
        }
      }
    }

    prove every read in 0..operations.size { not definitions.reads_invention(operations, read) }
  }
}

// The verdict on cycles is defined by reads, and yet it covers every cycle.
pub proof fn every_cycle_is_found(operations: [Operation]) {
  require operations.size <= max_operations

  claim if causal.check(operations) returns report {
    report.holds(:no_cycles) == every at in 0..operations.size { not leads_to(operations, at, at) }
  }

  unfold is_broken(operations, :no_cycles)
  prove every at in 0..operations.size {
    if leads_to(operations, at, at) { is_broken(operations, :no_cycles) }
  } by {
    cycle_has_a_read(operations, at)
  }

  prove every read in 0..operations.size {
    every write in 0..operations.size {
      if causes.is_source(operations, write, read) and leads_to(operations, read, write) {
        leads_to(operations, read, read)
      }
    }
  }
}

// "No lost writes" only holds if each final read of a written key returned a value that was written
// to it.
pub proof fn no_loss_means_written_values(operations: [Operation], write: Size, read: Size) {
  require operations.size <= max_operations, write < operations.size, read < operations.size
  require took_effect(operations, write), operations[read].is_final_read()
  require operations[read].key == operations[write].key

  claim if causal.check_convergence(operations) returns report and report.holds(:no_lost_writes) {
    any source in operations { is_read_by(source, operations[read]) }
  }
}

// And every written key has a final read, or else the report lists it.
pub proof fn key_has_final_read_or_is_listed(operations: [Operation], write: Size) {
  require operations.size <= max_operations, write < operations.size, took_effect(operations, write)

  claim if causal.check_convergence(operations) returns report {
    report.keys_without_final_read.has(operations[write].key)
      or any read in operations { read.is_final_read() and read.key == operations[write].key }
  }

  if causal.check_convergence(operations) returns report {
    key_without_final_read_is_listed(report.keys_without_final_read, operations, write, write)
  }
}

// The list goes by each key's first write, so this looks for that among those before `end`.
proof fn key_without_final_read_is_listed(
  keys: [Text],
  operations: [Operation],
  write: Int,
  end: Int,
) {
  require promises.are_keys_without_final_read(keys, operations)
  require took_effect(operations, write), 0 <= end <= write
  require every at in end..write {
    not (took_effect(operations, at) and same_key(operations, at, write))
  }

  decreases end

  claim keys.has(operations[write].key) or any at in 0..operations.size {
    promises.is_final(operations, at) and same_key(operations, at, write)
  }

  if end > 0 {
    is_earlier = took_effect(operations, end - 1) and same_key(operations, end - 1, write)
    key_without_final_read_is_listed(
      keys,
      operations,
      if is_earlier { end - 1 } else { write },
      end - 1,
    )
  } else {
    // This is the first.
    unfold promises.are_keys_without_final_read(keys, operations)
    prove promises.is_first_without_final_read(operations, write) or any at in 0..operations.size {
      promises.is_final(operations, at) and same_key(operations, at, write)
    }
  }
}

// How the clients are interleaved in the list changes no verdict, and no refusal.
pub proof fn interleaving_changes_no_verdict(mixing: Mixing, guarantee: Guarantee) {
  require mixing.is_fair(), mixing.first.size <= max_operations

  claim has_duplicates(mixing.first) == has_duplicates(mixing.second)
  claim if causal.check(mixing.first) returns first and causal.check(mixing.second) returns second {
    first.holds(guarantee) == second.holds(guarantee)
  }

  // Whatever is wrong in the first list is wrong in the second, and a mixing can be undone.
  interleaving.undoing_is_fair(mixing)
  interleaving.duplicates_stay(mixing)
  interleaving.duplicates_stay(mixing.undone())
  interleaving.broken_stays_broken(mixing, guarantee)
  interleaving.broken_stays_broken(mixing.undone(), guarantee)
}

// Nor does it change a verdict on convergence.
pub proof fn interleaving_changes_no_convergence(mixing: Mixing, guarantee: ConvergenceGuarantee) {
  require mixing.is_fair(), mixing.first.size <= max_operations

  claim if causal.check_convergence(mixing.first) returns first
      and causal.check_convergence(mixing.second) returns second {
    first.holds(guarantee) == second.holds(guarantee)
  }

  interleaving.undoing_is_fair(mixing)
  interleaving_convergence.bad_final_reads_stay(mixing)
  interleaving_convergence.bad_final_reads_stay(mixing.undone())
  interleaving_convergence.ranking_stays(mixing)
  interleaving_convergence.ranking_stays(mixing.undone())
}

// Marking reads as final changes none of the eight verdicts, and no refusal.
pub proof fn marks_change_no_verdict(
  first: [Operation],
  second: [Operation],
  guarantee: Guarantee,
) {
  require differ_only_in_final_marks(first, second), first.size <= max_operations

  claim has_duplicates(first) == has_duplicates(second)
  claim if causal.check(first) returns before and causal.check(second) returns after {
    before.holds(guarantee) == after.holds(guarantee)
  }

  marks.broken_stays_broken(first, second, guarantee)
  marks.broken_stays_broken(second, first, guarantee)
}

// Leaving out timed-out writes that nobody read changes none of the eight verdicts.
pub proof fn unread_timeouts_change_no_verdict(left_out: Omission, guarantee: Guarantee) {
  require left_out.is_fair(), left_out.longer.size <= max_operations

  claim if causal.check(left_out.longer) returns before
      and causal.check(left_out.shorter) returns after {
    before.holds(guarantee) == after.holds(guarantee)
  }

  omission.verdict_stays(left_out, guarantee)
}

// Nor does it change a verdict on convergence.
pub proof fn unread_timeouts_change_no_convergence(
  left_out: Omission,
  guarantee: ConvergenceGuarantee,
) {
  require left_out.is_fair(), left_out.longer.size <= max_operations

  claim if causal.check_convergence(left_out.longer) returns before
      and causal.check_convergence(left_out.shorter) returns after {
    before.holds(guarantee) == after.holds(guarantee)
  }

  omission_convergence.bad_final_reads_stay(left_out)
  omission_convergence.ranking_stays(left_out)
}

// And no witness of the eleven has such a write.
pub proof fn unread_timeouts_are_in_no_witness(operations: [Operation]) {
  require operations.size <= max_operations

  claim if causal.check(operations) returns report {
    every violation in report.violations {
      has_no_unread_timeout(violation.witness.steps, operations)
    }
  }

  claim if causal.check_convergence(operations) returns report {
    every violation in report.violations {
      omission_convergence.avoids_unread_timeouts(violation.witness, operations)
    }
  }

  if causal.check(operations) returns report {
    prove every violation in report.violations {
      has_no_unread_timeout(violation.witness.steps, operations)
    } by {
      omission.evidence_avoids_unread_timeouts(violation.witness, operations)
    }
  }

  if causal.check_convergence(operations) returns report {
    prove every violation in report.violations {
      omission_convergence.avoids_unread_timeouts(violation.witness, operations)
    } by {
      omission_convergence.shown_witness_avoids_them(violation.witness, operations)
    }
  }
}

// The store knew of the client's earlier operations that it had answered, of the write that it
// returned, and of all that those had known of. Nothing else has to be ordered.
pub spec fn respects_causes(operations: [Operation], known: Knowledge) -> Bool {
  size = operations.size
  (every a in 0..size { not known.has((a, a)) })
    and (every a in 0..size {
      every b in 0..size {
        if (a < b
              and operations[a].client == operations[b].client
              and not operations[a].is_timed_out_write())
            or is_read_by(operations[a], operations[b]) {
          known.has((a, b))
        }
      }
    })
    and every a in 0..size {
      every b in 0..size {
        every c in 0..size {
          if known.has((a, b)) and known.has((b, c)) { known.has((a, c)) }
        }
      }
    }
}

// A read found nothing only if the store knew of no write to its key. Otherwise it returned any
// write that none of the known ones had replaced.
pub spec fn serves_newest(operations: [Operation], known: Knowledge) -> Bool {
  every read, operation in operations {
    match operation.action {
      :write(_) => true
      :read(none) => every write in 0..operations.size {
        not knew_write(operations, known, write, read)
      }
      :read(some(_)) => any source in 0..operations.size {
        is_read_by(operations[source], operation) and every write in 0..operations.size {
          not (knew_write(operations, known, write, read) and known.has((source, write)))
        }
      }
    }
  }
}

pub spec fn knew_write(operations: [Operation], known: Knowledge, write: Size, read: Size) -> Bool {
  write < operations.size
    and read < operations.size
    and operations[write].action is :write(_)
    and operations[write].key == operations[read].key
    and known.has((write, read))
}

proof fn nothing_is_evidence(operations: [Operation], known: Knowledge, witness: Witness) {
  require respects_causes(operations, known), serves_newest(operations, known)
  require not has_duplicates(operations)

  claim not is_evidence(witness, operations)

  steps = witness.steps
  if is_evidence(witness, operations) and steps.size > 1 {
    chain_was_known(operations, known, steps, 0, steps.size - 1)
    if witness.anomaly is :overwritten_value(overwrite) {
      chain_was_known(operations, known, steps, 0, overwrite)
      chain_was_known(operations, known, steps, overwrite, steps.size - 1)
    }
  }
}

proof fn chain_was_known(
  operations: [Operation],
  known: Knowledge,
  steps: [Step],
  from: Size,
  to: Size,
) {
  require respects_causes(operations, known), is_chain(steps, operations), from < to < steps.size

  claim known.has((steps[from].position, steps[to].position))

  if from < to - 1 { chain_was_known(operations, known, steps, from, to - 1) }
}

// The promise allows two clients to see two unrelated writes in opposite orders, so the proof above
// covers such a history.
pub proof fn either_order_keeps_the_promise(operations: [Operation], known: Knowledge) {
  require operations == [
    causal.write("ann", "x", "1"),
    causal.write("bo", "x", "2"),
    causal.read("ann", "x", "2"),
    causal.read("bo", "x", "1"),
  ]
  require every a: Int {
    every b: Int { known.has((a, b)) == (0 <= a < 2 <= b < 4) }
  }

  claim respects_causes(operations, known) and serves_newest(operations, known)
}

// It also allows a write that timed out to take effect after its client's later operations.
pub proof fn late_write_keeps_the_promise(operations: [Operation], known: Knowledge) {
  require operations == [
    causal.timed_out_write("ann", "x", "1"),
    causal.read("ann", "x", none),
    causal.read("ann", "x", "1"),
  ]
  require every a: Int {
    every b: Int { known.has((a, b)) == (0 <= a < b and b == 2) }
  }

  claim respects_causes(operations, known) and serves_newest(operations, known)
}
