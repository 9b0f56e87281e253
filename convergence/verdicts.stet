// The guarantees of a store whose replicas converge, and a verdict on each.

import ../checker/history { name_text }
import ../checker/report { Report }
import ./divergence { Divergence }

pub table ConvergenceGuarantee | title: Str {
  // All final reads of a key return the same.
  final_reads_agree            | "final reads agree"

  // No final read of a written key finds nothing, or returns an invented or overwritten value.
  no_lost_writes               | "no lost writes"

  // One ranking of all the writes explains every read.
  one_order_of_writes          | "one order of writes"
}

pub type ConvergenceVerdict = holds | violated(Divergence)

pub data ConvergenceViolation { guarantee: ConvergenceGuarantee, witness: Divergence }

pub data ConvergenceReport {
  // The eight verdicts that `check` gives.
  causal: Report,

  // One for each guarantee that was broken, in the order of ConvergenceGuarantee.all.
  violations: List<ConvergenceViolation>,

  // Without any, the guarantees on final reads hold because there's nothing to judge.
  has_final_reads: Bool,

  // The written keys that have no final read, in the order of their first writes. "No lost writes"
  // says nothing about these. A timed-out write that nobody read doesn't count.
  keys_without_final_read: List<Text>,
}

pub spec fn ConvergenceReport.is_in_order(self) -> Bool {
  every b, later in @violations {
    every a in 0..b { Int(@violations[a].guarantee) < Int(later.guarantee) }
  }
}

pub spec fn ConvergenceReport.has_witness(
  self,
  guarantee: ConvergenceGuarantee,
  witness: Divergence,
) -> Bool {
  any violation in @violations {
    violation.guarantee == guarantee and violation.witness == witness
  }
}

pub fn ConvergenceReport.verdict(self, guarantee: ConvergenceGuarantee) -> ConvergenceVerdict {
  claim (result is :holds) == @holds(guarantee)
  claim if result is :violated(witness) { @has_witness(guarantee, witness) }

  found = @violations.first_where(violation => violation.guarantee == guarantee) else return :holds
  :violated(found.witness)
}

pub fn ConvergenceReport.holds(self, guarantee: ConvergenceGuarantee) -> Bool {
  not @violations.any(violation => violation.guarantee == guarantee)
}

// Prints the eight verdicts, and then those on convergence. A witness that several guarantees share
// is only written out once.
ConvergenceReport is Shown {
  fn text(self) -> Text {
    lines = ConvergenceGuarantee.all.map(each => "{each.title}: {@verdict_text(each)}")
    "{@causal}\n{lines.join("\n")}"
  }
}

fn ConvergenceReport.verdict_text(self, guarantee: ConvergenceGuarantee) -> Text {
  :violated(witness) = @verdict(guarantee) else return @holds_text(guarantee)
  if @first_title_for(witness) is some(title) and title != guarantee.title {
    return "VIOLATED, as shown for {title}"
  }

  "VIOLATED, since {witness}"
}

// Says so if a guarantee only holds for want of final reads. "One order of writes" judges ordinary
// reads too, so it never does.
fn ConvergenceReport.holds_text(self, guarantee: ConvergenceGuarantee) -> Text {
  unjudged = "holds, as there were no final reads to judge"
  match guarantee {
    :final_reads_agree => if @has_final_reads { "holds" } else { unjudged }
    :no_lost_writes => if @has_final_reads { "holds{@coverage_warning()}" } else { unjudged }
    :one_order_of_writes => "holds"
  }
}

// This is empty if every written key has a final read.
fn ConvergenceReport.coverage_warning(self) -> Text {
  first = @keys_without_final_read.first() else return ""
  rest = match @keys_without_final_read.size - 1 {
    0 => ""
    1 => ", or of 1 other written key"
    count => ", or of {count} other written keys"
  }

  ", but there was no final read of {name_text(first)}{rest}"
}

// The first of the eleven guarantees that has this witness.
fn ConvergenceReport.first_title_for(self, witness: Divergence) -> Str? {
  if witness is :causal(chain) {
    return @causal.violations.first_where(violation => violation.witness == chain)?.guarantee.title
  }

  @violations.first_where(violation => violation.witness == witness)?.guarantee.title
}
