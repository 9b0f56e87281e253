import causal { Divergence, Guarantee, Operation, Step, Witness }
import ./model { Model }

// The guarantees that a history breaks.
pub fn broken(operations: [Operation]) -> List<Guarantee> {
  causal.check(operations).violations.map(violation => violation.guarantee)
}

pub fn witness_for(operations: [Operation], guarantee: Guarantee) -> Witness {
  :violated(witness) = causal.check(operations).verdict(guarantee) else panic("{guarantee} holds")
  witness
}

// The positions of a witness's operations.
pub fn chain(operations: [Operation], guarantee: Guarantee) -> List<Size> {
  witness_for(operations, guarantee).steps.map(step => step.position)
}

pub fn positions(steps: [Step]) -> Text { steps.map(step => "{step.position}").join(" ") }

// The positions in each of a witness's chains, after a word for what it is.
pub fn outline(witness: Divergence) -> Text {
  match witness {
    :disagreement(first, other) => "{first.position} differs from {other.position}"
    :lost_write(read, chain) => "{read.position} loses {positions(chain)}"
    :causal(chain) => "causal {positions(chain.steps)}"
    :ranking_loop(reasons) => reasons
      .map(reason => match reason {
        :leads_to(chain) => "leads {positions(chain)}"
        :seen_by_read(chain) => "seen {positions(chain)}"
        :final_read(write, read) => "final {positions([write, read])}"
      })
      .join(", ")
  }
}

// Each of the eleven guarantees that a history breaks, with the outline of its witness.
pub fn violations(history: [Operation]) -> List<Text> {
  report = causal.check_convergence(history)
  expect report.causal == causal.check(history)
  report.causal.violations.map(found => "{found.guarantee.title}: {positions(found.witness.steps)}")
    + report.violations.map(found => "{found.guarantee.title}: {outline(found.witness)}")
}

// Each step is in the history, and the model agrees with its link from the one before.
pub fn expect_real_links(model: Model, history: [Operation], chain: [Step]) {
  for at, step in chain {
    expect step.operation == history[step.position]
    expect match step.link {
      none => at == 0
      some(:client_order) => model.in_order(chain[at - 1].position, step.position)
      some(:read_of_write) => model.is_read_by(chain[at - 1].position, step.position)
    }
  }
}
