// Checks a witness against the recorded operations alone. It uses nothing that the searches built,
// so a mistake in one of them can't become an accusation.

import ./history { Operation, is_read_by }
import ./report { Guarantee }
import ./witness { Link, Step, Witness }

// Whether every step and link is really in the history, and the chain shows its anomaly.
pub fn is_evidence(witness: Witness, operations: [Operation]) -> Bool {
  is_chain(witness.steps, operations) and shows_anomaly(witness, operations)
}

pub fn is_chain(steps: [Step], operations: [Operation]) -> Bool {
  steps.size > 0
    and steps[0].link is none
    and (steps.all(step => operations.get(step.position) == step.operation))
    and every at in 1..steps.size { follows(steps[at - 1], steps[at]) }
}

fn follows(previous: Step, step: Step) -> Bool {
  match step.link {
    none => false
    some(:client_order) => previous.operation.client == step.operation.client
      and previous.position < step.position
      and not previous.operation.is_timed_out_write()
    some(:read_of_write) => is_read_by(previous.operation, step.operation)
  }
}

fn shows_anomaly(witness: Witness, operations: [Operation]) -> Bool {
  steps = witness.steps
  first = steps.first() else return false
  last = steps[steps.size - 1]
  match witness.anomaly {
    :invented_value => steps.size == 1
      and last.operation.action is :read(some(_))
      and not operations.any(write => is_read_by(write, last.operation))
    :cycle => steps.size > 1 and first.position == last.position
    :missed_write => last.operation.action is :read(none) and writes_key_of(first, last)
    :overwritten_value(overwrite) => is_read_by(first.operation, last.operation)
      and overwrite < steps.size
      and writes_key_of(steps[overwrite], last)
      and steps[overwrite].position != first.position
  }
}

fn writes_key_of(write: Step, read: Step) -> Bool {
  write.operation.action is :write(_) and write.operation.key == read.operation.key
}

// Whether a witness is of the kind that this guarantee rules out. For a session guarantee, that
// goes by the links from the missed write on, or from the older write if the client went back to
// it.
pub fn is_against(witness: Witness, guarantee: Guarantee) -> Bool {
  missed = witness.missed_step()
  match guarantee {
    :read_your_writes => has_links(witness, missed, [:client_order])
    :monotonic_reads => has_links(witness, missed, [:read_of_write, :client_order])
    :monotonic_writes => has_links(witness, missed, [:client_order, :read_of_write, :client_order])
      or (missed == 1 and has_links(witness, 0, [:client_order, :read_of_write, :client_order]))
    :writes_follow_reads => has_links(witness, missed, reply_links)
      or (missed == 2 and has_links(witness, 0, reply_links))
    :no_invented_values => witness.anomaly is :invented_value
    :no_cycles => witness.anomaly is :cycle
    :no_stale_reads => missed is not none
    :causal_consistency => true
  }
}

// From a post to its reader, that client's reply, a reader of the reply and a later operation.
const reply_links: [Link; 4] = [:read_of_write, :client_order, :read_of_write, :client_order]

// Whether the steps after `start` have just these links.
fn has_links(witness: Witness, start: Size?, links: [Link]) -> Bool {
  from = start else return false
  witness.steps.size - from - 1 == links.size
    and every at, link in links { witness.steps[from + 1 + at].link == link }
}
