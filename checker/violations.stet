// Runs the searches, and checks each witness that they find.

import ./causes
import ./definitions { has_best_witness, is_broken, is_first_to_break, is_stale }
import ./evidence { is_against, is_evidence }
import ./finding { Finding }
import ./history { Operation }
import ./misses { MissFinder }
import ./order { Order }
import ./report { Guarantee, Violation, are_in_order }
import ./sessions { Sessions }
import ./stale
import ./witness { Witness }

// Finds the violation of each guarantee but causal consistency.
pub fn find_violations(operations: [Operation], order: Order) -> List<Violation> {
  proved require order.operations == operations

  claim every violation in result { is_well_shown(violation, operations) }
  claim are_in_order(result)

  claim every guarantee: Guarantee {
    if guarantee is not :causal_consistency {
      result.any(violation => violation.guarantee == guarantee) == is_broken(operations, guarantee)
    }
  }

  (sessions, first_stale) = judge_misses(order)
  var violations = List<Violation>()
  for done, guarantee in Guarantee.all {
    invariant every each: Guarantee {
      if each is not :causal_consistency {
        violations.any(violation => violation.guarantee == each)
          == (Int(each) < done and is_broken(operations, each))
      }
    }

    finding = find(guarantee, order, sessions, first_stale) else continue
    violations.push(Violation {
      guarantee,
      witness: checked_witness(finding, guarantee, operations, order),
    })
  }

  violations
}

spec fn is_well_shown(violation: Violation, operations: [Operation]) -> Bool {
  violation.guarantee is not :causal_consistency
    and is_evidence(violation.witness, operations)
    and is_against(violation.witness, violation.guarantee)
    and has_best_witness(violation, operations)
}

// Shows every miss to the session guarantees, and finds the first stale read.
fn judge_misses(order: Order) -> (Sessions, Size?) {
  claim result.0.is_finished(order)
  claim is_first_to_break(result.1, order.operations, :no_stale_reads)

  var finder = MissFinder(order), sessions = Sessions(order), first_stale: Size? = none
  by_lane = misses.writes_by_lane(order)
  for lane, writes in by_lane {
    invariant finder.is_for(order) and sessions.is_for(order)
    invariant if first_stale is some(first) { is_stale(order.operations, first) }
    invariant every write, its_lane in order.lanes {
      every read in 0..order.size() {
        if definitions.misses(order.operations, read, write) and not _rest.has(its_lane) {
          sessions.has_judged(order, read, write) and first_stale is some(first) and first <= read
        }
      }
    }

    spec before = first_stale
    spec judged = sessions
    found = finder.find(order, order.clients[writes[0]], writes)
    for done, miss in found {
      invariant sessions.is_for(order) and sessions.improves_on(judged)
      invariant every at in 0..done { sessions.has_judged_miss(order, found[at]) }
      invariant if first_stale is some(first) { is_stale(order.operations, first) }
      invariant if before is some(was) { first_stale is some(first) and first <= was }
      invariant every at in 0..done { first_stale is some(first) and first <= found[at].read }

      sessions.judge(order, miss)
      first_stale = min(first_stale else miss.read, miss.read)
    }

    prove every write, its_lane in order.lanes {
      if its_lane == lane and causes.took_effect(order.operations, write) {
        writes.has(write) and misses.has_misses_of(found, order, write)
      }
    }
  }

  (sessions, first_stale)
}

fn find(guarantee: Guarantee, order: Order, sessions: Sessions, first_stale: Size?) -> Finding? {
  proved require sessions.is_finished(order)
  proved require is_first_to_break(first_stale, order.operations, :no_stale_reads)

  claim if guarantee is not :causal_consistency {
    (result is none) == not is_broken(order.operations, guarantee)
  }

  claim if guarantee is :causal_consistency { result is none }
  claim if result is some(found) { found.is_sound(guarantee, order.operations) }
  claim if result is some(found) { found.is_best(guarantee, order.operations) }
  claim never panics

  match guarantee {
    :read_your_writes | :monotonic_reads | :monotonic_writes | :writes_follow_reads =>
      sessions.finding(order, guarantee)
    :no_invented_values => order.find_invented_value()
    :no_cycles => order.find_cycle()
    :no_stale_reads => first_stale.map(read => stale.explain(order, read))
    :causal_consistency => none  // It follows from the others.
  }
}

// These checks are proved to pass. They stay because they cost little, and because tests and
// unproved builds then can't make a false accusation either.
fn checked_witness(
  finding: Finding,
  guarantee: Guarantee,
  operations: [Operation],
  order: Order,
) -> Witness {
  proved require order.operations == operations and finding.is_sound(guarantee, operations)

  claim result.anomaly == finding.anomaly
    and result.steps.map(step => step.position) == finding.chain
  claim is_evidence(result, operations) and is_against(result, guarantee)
  claim never panics

  found = finding.witness(operations, order.origins)
  if not is_evidence(found, operations) { panic("a search made a false witness") }
  if not is_against(found, guarantee) { panic("a search blamed the wrong guarantee") }
  found
}
