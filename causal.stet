// Checks clients' recorded reads and writes for session guarantees and causal consistency, without
// using clocks, and explains each violation as a chain of operations.

pub module

import ./checker/definitions { is_broken, is_first_to_break, is_stale }
import ./checker/evidence { is_against, is_evidence }
import ./checker/history
import ./checker/misses { MissFinder }
import ./checker/order { Order }
import ./checker/report
import ./checker/sessions { Sessions }
import ./checker/stale
import ./checker/witness { Finding }

pub type Action = history.Action
pub type Operation = history.Operation
pub type DuplicateValue = history.DuplicateValue

pub type Guarantee = report.Guarantee
pub type Report = report.Report
pub type Verdict = report.Verdict
pub type Violation = report.Violation

pub type Witness = witness.Witness
pub type Anomaly = witness.Anomaly
pub type Step = witness.Step
pub type Link = witness.Link

// Records that a client wrote a value to a key. No other write may have the same value.
pub fn write(client: Str, key: Str, value: Str) -> Operation {
  Operation { client, key, action: :write(value) }
}

// Records that a client read a value from a key, or with none, that it found nothing there.
pub fn read(client: Str, key: Str, take value: Text?) -> Operation {
  Operation { client, key, action: :read(value) }
}

// Judges a history by every guarantee. Each client's operations have to be in the order that it
// made them, and different clients' may be mixed in any way. Every key starts out empty.
pub fn check(operations: [Operation]) -> Report fails DuplicateValue {
  require operations.size <= history.max_operations

  claim fails == history.has_duplicates(operations)
  claim if fails duplicate { history.names_two_writes(duplicate, operations) }
  claim if succeeds {
    every violation in result.violations {
      is_evidence(violation.witness, operations)
        and is_against(violation.witness, violation.guarantee)
    }
  }

  claim if succeeds {
    every guarantee: Guarantee {
      if guarantee is :no_invented_values | :no_cycles | :no_stale_reads {
        result.holds(guarantee) == not is_broken(operations, guarantee)
      }
    }
  }

  claim if succeeds {
    result.holds(:causal_consistency) == result.violations.is_empty()
  }

  order = Order(operations, history.link_reads(operations))
  report.with_overall_verdict(find_violations(operations, order))
}

// Finds the violation of each guarantee but causal consistency.
fn find_violations(operations: [Operation], order: Order) -> List<Violation> {
  proved require order.operations == operations

  claim every violation in result {
    violation.guarantee is not :causal_consistency
      and is_evidence(violation.witness, operations)
      and is_against(violation.witness, violation.guarantee)
  }

  claim every guarantee: Guarantee {
    if guarantee is :no_invented_values | :no_cycles | :no_stale_reads {
      result.any(violation => violation.guarantee == guarantee) == is_broken(operations, guarantee)
    }
  }

  (sessions, first_stale) = judge_misses(order)
  var violations = List<Violation>()
  for done, guarantee in Guarantee.all {
    invariant every violation in violations {
      violation.guarantee is not :causal_consistency
        and is_evidence(violation.witness, operations)
        and is_against(violation.witness, violation.guarantee)
    }

    invariant every each: Guarantee {
      if each is :no_invented_values | :no_cycles | :no_stale_reads {
        violations.any(violation => violation.guarantee == each)
          == (Int(each) < done and is_broken(operations, each))
      }
    }

    finding = find(guarantee, order, sessions, first_stale) else continue
    violations.push(Violation {
      guarantee,
      witness: checked_witness(finding, guarantee, operations, order),
    })
  }

  violations
}

// Shows every miss to the session guarantees, and finds the first stale read.
fn judge_misses(order: Order) -> (Sessions, Size?) {
  claim is_first_to_break(result.1, order.operations, :no_stale_reads)

  var finder = MissFinder(order), sessions = Sessions(order), first_stale: Size? = none
  by_client = misses.writes_by_client(order)
  for writer, writes in by_client {
    invariant finder.is_for(order) and sessions.is_for(order)
    invariant if first_stale is some(first) { is_stale(order.operations, first) }
    invariant every write, client in order.clients {
      every read in 0..order.size() {
        if definitions.misses(order.operations, read, write) and not _rest.has(client) {
          first_stale is some(first) and first <= read
        }
      }
    }

    spec before = first_stale
    found = finder.find(order, writer, writes)
    for done, miss in found {
      invariant sessions.is_for(order)
      invariant if first_stale is some(first) { is_stale(order.operations, first) }
      invariant if before is some(was) { first_stale is some(first) and first <= was }
      invariant every at in 0..done { first_stale is some(first) and first <= found[at].read }

      sessions.judge(order, miss)
      first_stale = min(first_stale else miss.read, miss.read)
    }
  }

  (sessions, first_stale)
}

fn find(guarantee: Guarantee, order: Order, sessions: Sessions, first_stale: Size?) -> Finding? {
  proved require is_first_to_break(first_stale, order.operations, :no_stale_reads)

  claim if guarantee is :no_invented_values | :no_cycles | :no_stale_reads {
    (result is none) == not is_broken(order.operations, guarantee)
  }

  claim if guarantee is :causal_consistency { result is none }

  match guarantee {
    :read_your_writes | :monotonic_reads | :monotonic_writes | :writes_follow_reads =>
      sessions.finding(order, guarantee)
    :no_invented_values => order.find_invented_value()
    :no_cycles => order.find_cycle()
    :no_stale_reads => first_stale.map(read => stale.explain(order, read))
    :causal_consistency => none  // It follows from the others.
  }
}

fn checked_witness(
  finding: Finding,
  guarantee: Guarantee,
  operations: [Operation],
  order: Order,
) -> Witness {
  claim is_evidence(result, operations) and is_against(result, guarantee)

  found = finding.witness(operations, order.origins)
  if not is_evidence(found, operations) { panic("a search made a false witness") }
  if not is_against(found, guarantee) { panic("a search blamed the wrong guarantee") }
  found
}
