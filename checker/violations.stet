// Runs the searches, and checks each witness that they find.

import ./cycles { find_cycle }
import ./definitions { has_best_witness, is_broken, is_first_to_break }
import ./evidence { is_against, is_evidence }
import ./finding { Finding }
import ./history { Operation }
import ./inventions { find_invented_value }
import ./order { Order }
import ./report { Guarantee, Violation, are_in_order }
import ./sessions { Sessions }
import ./stale
import ./tally { judge_misses }
import ./witness { Witness }

// Finds the violation of each guarantee but causal consistency.
pub fn find_violations(operations: [Operation], order: Order) -> List<Violation> {
  proved require order.operations == operations

  claim every violation in result { is_well_shown(violation, operations) }
  claim are_in_order(result)

  claim every guarantee: Guarantee {
    if guarantee is not :causal_consistency {
      result.any(violation => violation.guarantee == guarantee) == is_broken(operations, guarantee)
    }
  }

  (sessions, first_stale) = judge_misses(order)
  var violations = List<Violation>()
  for done, guarantee in Guarantee.all {
    invariant every each: Guarantee {
      if each is not :causal_consistency {
        violations.any(violation => violation.guarantee == each)
          == (Int(each) < done and is_broken(operations, each))
      }
    }

    finding = find(guarantee, order, sessions, first_stale) else continue
    violations.push(Violation {
      guarantee,
      witness: checked_witness(finding, guarantee, operations, order),
    })
  }

  violations
}

spec fn is_well_shown(violation: Violation, operations: [Operation]) -> Bool {
  violation.guarantee is not :causal_consistency
    and is_evidence(violation.witness, operations)
    and is_against(violation.witness, violation.guarantee)
    and has_best_witness(violation, operations)
}

fn find(guarantee: Guarantee, order: Order, sessions: Sessions, first_stale: Size?) -> Finding? {
  proved require sessions.is_finished(order)
  proved require is_first_to_break(first_stale, order.operations, :no_stale_reads)

  claim if guarantee is not :causal_consistency {
    (result is none) == not is_broken(order.operations, guarantee)
  }

  claim if guarantee is :causal_consistency { result is none }
  claim if result is some(found) { found.is_sound(guarantee, order.operations) }
  claim if result is some(found) { found.is_best(guarantee, order.operations) }
  claim never panics

  match guarantee {
    :read_your_writes | :monotonic_reads | :monotonic_writes | :writes_follow_reads =>
      sessions.finding(order, guarantee)
    :no_invented_values => find_invented_value(order)
    :no_cycles => find_cycle(order)
    :no_stale_reads => first_stale.map(read => stale.explain(order, read))
    :causal_consistency => none  // It follows from the others.
  }
}

// These checks are proved to pass. They stay because they cost little, and because tests and
// unproved builds then can't make a false accusation either.
fn checked_witness(
  finding: Finding,
  guarantee: Guarantee,
  operations: [Operation],
  order: Order,
) -> Witness {
  proved require order.operations == operations and finding.is_sound(guarantee, operations)

  claim result.anomaly == finding.anomaly
    and result.steps.map(step => step.position) == finding.chain
  claim is_evidence(result, operations) and is_against(result, guarantee)
  claim never panics

  found = finding.witness(operations, order.origins)
  if not is_evidence(found, operations) { panic("a search made a false witness") }
  if not is_against(found, guarantee) { panic("a search blamed the wrong guarantee") }
  found
}
