// Checks a witness against the recorded operations alone. It uses nothing that the searches built,
// so a mistake in one of them can't become an accusation.

import ./history { Operation, is_read_by }
import ./witness { Link, Step, Witness }

// Whether every step and link is really in the history, and the chain shows its anomaly.
pub fn is_evidence(witness: Witness, operations: [Operation]) -> Bool {
  is_chain(witness.steps, operations) and shows_anomaly(witness, operations)
}

pub fn is_chain(steps: [Step], operations: [Operation]) -> Bool {
  steps.size > 0
    and steps[0].link is none
    and (steps.all(step => operations.get(step.position) == step.operation))
    and every at in 1..steps.size { follows(steps[at - 1], steps[at]) }
}

fn follows(previous: Step, step: Step) -> Bool {
  match step.link {
    none => false
    some(:client_order) =>
      previous.operation.client == step.operation.client and previous.position < step.position
    some(:read_of_write) => is_read_by(previous.operation, step.operation)
  }
}

fn shows_anomaly(witness: Witness, operations: [Operation]) -> Bool {
  steps = witness.steps
  first = steps.first() else return false
  last = steps[steps.size - 1]
  match witness.anomaly {
    :invented_value => steps.size == 1
      and last.operation.action is :read(some(_))
      and not operations.any(write => is_read_by(write, last.operation))
    :cycle => steps.size > 1 and first.position == last.position
    :missed_write => last.operation.action is :read(none) and writes_key_of(first, last)
    :overwritten_value(overwrite) => is_read_by(first.operation, last.operation)
      and overwrite < steps.size
      and writes_key_of(steps[overwrite], last)
      and steps[overwrite].position != first.position
  }
}

fn writes_key_of(write: Step, read: Step) -> Bool {
  write.operation.action is :write(_) and write.operation.key == read.operation.key
}
