// Checks clients' recorded reads and writes for session guarantees and causal consistency, without
// using clocks, and explains each violation as a chain of operations.

pub module

import ./checker/definitions { is_broken }
import ./checker/evidence { is_against, is_evidence }
import ./checker/history
import ./checker/order { Order }
import ./checker/report
import ./checker/violations
import ./checker/witness

pub type Action = history.Action
pub type Operation = history.Operation
pub type DuplicateValue = history.DuplicateValue

pub type Guarantee = report.Guarantee
pub type Report = report.Report
pub type Verdict = report.Verdict
pub type Violation = report.Violation

pub type Witness = witness.Witness
pub type Anomaly = witness.Anomaly
pub type Step = witness.Step
pub type Link = witness.Link

// Records that a client wrote a value to a key. No other write may have the same value.
pub fn write(client: Str, key: Str, value: Str) -> Operation {
  Operation { client, key, action: :write(value) }
}

// Records that a client read a value from a key, or with none, that it found nothing there.
pub fn read(client: Str, key: Str, take value: Text?) -> Operation {
  Operation { client, key, action: :read(value) }
}

// Judges a history by every guarantee. Each client's operations have to be in the order that it
// made them, and different clients' may be mixed in any way. Every key starts out empty.
pub fn check(operations: [Operation]) -> Report fails DuplicateValue {
  require operations.size <= history.max_operations

  claim never panics
  claim terminates

  claim fails == history.has_duplicates(operations)
  claim if fails duplicate { history.names_two_writes(duplicate, operations) }
  claim if succeeds {
    every violation in result.violations {
      is_evidence(violation.witness, operations)
        and is_against(violation.witness, violation.guarantee)
    }
  }

  claim if succeeds {
    every guarantee: Guarantee {
      result.holds(guarantee) == not is_broken(operations, guarantee)
    }
  }

  claim if succeeds {
    result.holds(:causal_consistency) == result.violations.is_empty()
  }

  order = Order(operations, history.link_reads(operations))
  proof definitions.overall_verdict_follows(operations)
  report.with_overall_verdict(violations.find_violations(operations, order))
}
