// The guarantees, and a verdict on each.

import ./witness { Witness }

// A read *misses* a write to its key if that write is among its causes, and yet it returns nothing
// or an older value.
pub table Guarantee   | title: Str {
  // A client never misses a write that it made, and that didn't time out.
  read_your_writes    | "read your writes"

  // A client never misses a write that it has read.
  monotonic_reads     | "monotonic reads"

  // Whoever has read a write never misses its writer's earlier writes, or goes back to one.
  monotonic_writes    | "monotonic writes"

  // Whoever has read a write never misses what its writer had read, or goes back to that.
  writes_follow_reads | "writes follow reads"

  // A read only returns a value that someone wrote to its key.
  no_invented_values  | "no invented values"

  // No operation is among its own causes.
  no_cycles           | "no cycles"

  // No read misses any write.
  no_stale_reads      | "no stale reads"

  // All of the above.
  causal_consistency  | "causal consistency"
}

pub type Verdict = holds | violated(Witness)

pub data Violation { guarantee: Guarantee, witness: Witness }

// There's one violation for each guarantee that was broken, in the order of Guarantee.all.
pub data Report { violations: List<Violation> }

pub spec fn are_in_order(violations: [Violation]) -> Bool {
  every b, later in violations {
    every a in 0..b { Int(violations[a].guarantee) < Int(later.guarantee) }
  }
}

// Causal consistency follows from the other guarantees, and gets the shortest of their witnesses.
pub fn with_overall_verdict(take violations: List<Violation>) -> Report {
  spec others = old violations

  claim others.is_prefix_of(result.violations)
  claim result.violations.size == if others.is_empty() { 0 } else { others.size + 1 }
  claim if result.violations.last() is some(overall) {
    overall.guarantee is :causal_consistency
      and (any other in others { other.witness == overall.witness })
      and every other in others { overall.witness.steps.size <= other.witness.steps.size }
  }

  if violations.min_by(violation => violation.witness.steps.size) is some(shortest) {
    violations.push(Violation { guarantee: :causal_consistency, witness: shortest.witness })
  }

  Report { violations }
}

pub fn Report.verdict(self, guarantee: Guarantee) -> Verdict {
  claim (result is :holds) == @holds(guarantee)
  claim if result is :violated(witness) {
    any violation in @violations {
      violation.guarantee == guarantee and violation.witness == witness
    }
  }

  found = @violations.first_where(violation => violation.guarantee == guarantee) else return :holds
  :violated(found.witness)
}

pub fn Report.holds(self, guarantee: Guarantee) -> Bool {
  not @violations.any(violation => violation.guarantee == guarantee)
}

// Prints every verdict. A witness that several guarantees share is only written out once.
Report is Shown {
  fn text(self) -> Text {
    Guarantee.all.map(guarantee => "{guarantee.title}: {@verdict_text(guarantee)}").join("\n")
  }
}

fn Report.verdict_text(self, guarantee: Guarantee) -> Text {
  :violated(witness) = @verdict(guarantee) else return "holds"
  first = @violations.first_where(violation => violation.witness == witness)
  if first is some(earlier) and earlier.guarantee != guarantee {
    return "VIOLATED, as shown for {earlier.guarantee.title}"
  }

  "VIOLATED, since {witness}"
}
