// Checks clients' recorded reads and writes for session guarantees and causal consistency, without
// using clocks, and explains each violation as a chain of operations.

pub module

import ./checker/evidence { is_evidence }
import ./checker/history
import ./checker/misses
import ./checker/order { Order }
import ./checker/report
import ./checker/sessions { Sessions }
import ./checker/stale
import ./checker/witness { Finding }

pub type Action = history.Action
pub type Operation = history.Operation
pub type DuplicateValue = history.DuplicateValue

pub type Guarantee = report.Guarantee
pub type Report = report.Report
pub type Verdict = report.Verdict
pub type Violation = report.Violation

pub type Witness = witness.Witness
pub type Anomaly = witness.Anomaly
pub type Step = witness.Step
pub type Link = witness.Link

// Records that a client wrote a value to a key. No other write may have the same value.
pub fn write(client: Str, key: Str, value: Str) -> Operation {
  Operation { client, key, action: :write(value) }
}

// Records that a client read a value from a key, or with none, that it found nothing there.
pub fn read(client: Str, key: Str, take value: Text?) -> Operation {
  Operation { client, key, action: :read(value) }
}

// Judges a history by every guarantee. Each client's operations have to be in the order that it
// made them, and different clients' may be mixed in any way. Every key starts out empty.
pub fn check(operations: [Operation]) -> Report fails DuplicateValue {
  claim fails == history.has_duplicates(operations)
  claim if succeeds {
    every violation in result.violations { is_evidence(violation.witness, operations) }
  }

  order = Order(operations, history.link_reads(operations))
  findings = find_violations(order)

  var violations = List<Violation>()
  for guarantee in Guarantee.all {
    finding = findings.get(guarantee) else continue
    found = finding.witness(operations, order.origins)
    if not is_evidence(found, operations) {
      panic("the search for {guarantee} made a false witness")
    }

    violations.push(Violation { guarantee, witness: found })
  }

  Report { violations }
}

fn find_violations(order: Order) -> Map<Guarantee, Finding> {
  var sessions = Sessions(order), first_stale: Size? = none
  misses.for_each_miss(order, miss => {
    sessions.judge(order, miss)
    first_stale = min(first_stale else miss.read, miss.read)
  })

  var findings = sessions.findings(order)
  if first_stale is some(read) { findings[:no_stale_reads] = stale.explain(order, read) }
  if order.find_cycle() is some(cycle) { findings[:no_cycles] = cycle }
  if order.origins.find(:invented) is some(position) {
    findings[:no_invented_values] = Finding { anomaly: :invented_value, chain: [position] }
  }

  if findings.values().min_by(finding => finding.chain.size) is some(shortest) {
    findings[:causal_consistency] = shortest
  }

  findings
}
