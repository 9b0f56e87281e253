import causal { Guarantee, Operation, Witness }

// The guarantees that a history breaks.
pub fn broken(operations: [Operation]) -> List<Guarantee> {
  causal.check(operations).violations.map(violation => violation.guarantee)
}

pub fn witness_for(operations: [Operation], guarantee: Guarantee) -> Witness {
  :violated(witness) = causal.check(operations).verdict(guarantee) else panic("{guarantee} holds")
  witness
}

// The positions of a witness's operations.
pub fn chain(operations: [Operation], guarantee: Guarantee) -> List<Size> {
  witness_for(operations, guarantee).steps.map(step => step.position)
}
