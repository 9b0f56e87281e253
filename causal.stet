// Checks clients' recorded reads and writes for session guarantees and causal consistency, without
// using clocks, and explains each violation as a chain of operations.

pub module

import ./checker/evidence { is_against, is_evidence }
import ./checker/history
import ./checker/misses
import ./checker/order { Order }
import ./checker/report
import ./checker/sessions { Sessions }
import ./checker/stale
import ./checker/witness { Finding }

pub type Action = history.Action
pub type Operation = history.Operation
pub type DuplicateValue = history.DuplicateValue

pub type Guarantee = report.Guarantee
pub type Report = report.Report
pub type Verdict = report.Verdict
pub type Violation = report.Violation

pub type Witness = witness.Witness
pub type Anomaly = witness.Anomaly
pub type Step = witness.Step
pub type Link = witness.Link

// Records that a client wrote a value to a key. No other write may have the same value.
pub fn write(client: Str, key: Str, value: Str) -> Operation {
  Operation { client, key, action: :write(value) }
}

// Records that a client read a value from a key, or with none, that it found nothing there.
pub fn read(client: Str, key: Str, take value: Text?) -> Operation {
  Operation { client, key, action: :read(value) }
}

// Judges a history by every guarantee. Each client's operations have to be in the order that it
// made them, and different clients' may be mixed in any way. Every key starts out empty.
pub fn check(operations: [Operation]) -> Report fails DuplicateValue {
  require operations.size <= history.max_operations

  claim fails == history.has_duplicates(operations)
  claim if fails duplicate { history.names_two_writes(duplicate, operations) }
  claim if succeeds {
    every violation in result.violations {
      is_evidence(violation.witness, operations)
        and is_against(violation.witness, violation.guarantee)
    }
  }

  claim if succeeds {
    result.holds(:no_invented_values)
      == not operations.any(read => history.is_invented(operations, read))
  }

  claim if succeeds {
    result.holds(:causal_consistency) == result.violations.is_empty()
  }

  order = Order(operations, history.link_reads(operations))
  var sessions = Sessions(order), first_stale: Size? = none
  misses.for_each_miss(order, miss => {
    sessions.judge(order, miss)
    first_stale = min(first_stale else miss.read, miss.read)
  })

  var violations = Guarantee.all.filter_map(guarantee => {
    finding = try match guarantee {
      :read_your_writes | :monotonic_reads | :monotonic_writes | :writes_follow_reads =>
        sessions.finding(order, guarantee)
      :no_invented_values => order.find_invented_value()
      :no_cycles => order.find_cycle()
      :no_stale_reads => first_stale.map(read => stale.explain(order, read))
      :causal_consistency => none  // It follows from the others.
    }

    Violation { guarantee, witness: checked_witness(finding, guarantee, operations, order) }
  })

  if violations.min_by(violation => violation.witness.steps.size) is some(shortest) {
    violations.push(Violation { guarantee: :causal_consistency, witness: shortest.witness })
  }

  Report { violations }
}

fn checked_witness(
  finding: Finding,
  guarantee: Guarantee,
  operations: [Operation],
  order: Order,
) -> Witness {
  claim is_evidence(result, operations) and is_against(result, guarantee)

  found = finding.witness(operations, order.origins)
  if not is_evidence(found, operations) { panic("a search made a false witness") }
  if not is_against(found, guarantee) { panic("a search blamed the wrong guarantee") }
  found
}
