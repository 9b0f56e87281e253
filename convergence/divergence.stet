// What shows that a store's replicas don't converge.

import ../checker/history { is_read_by }
import ../checker/witness { Step, Witness, steps_text }

// - disagreement: two final reads of a key returned different things. `first` is that key's first.
// - lost_write: a final read returned the value of the chain's first write, though that leads to
//   its last, which is to the same key. If the read found nothing or an invented value, the chain
//   is just one write.
// - ranking_loop: each reason's write has to rank below the next one's, and the last below the
//   first.
// - causal: the witness against causal consistency, which also rules out any ranking.
pub type Divergence =
  | disagreement(first: Step, other: Step)
  | lost_write(read: Step, chain: List<Step>)
  | ranking_loop(reasons: List<Reason>)
  | causal(Witness)

// Why a write has to rank below the next one in a loop.
// - leads_to: a chain goes from it to the next write.
// - seen_by_read: a chain goes from it to a read of its key, which returned the next write.
// - final_read: a final read of its key returned the next write.
pub type Reason =
  | leads_to(chain: List<Step>)
  | seen_by_read(chain: List<Step>)
  | final_read(write: Step, read: Step)

// The write that has to rank below the next.
pub fn Reason.write(self) -> Step {
  match self {
    :leads_to(chain) | :seen_by_read(chain) => chain[0]
    :final_read(write, _) => write
  }
}

// Prints as a sentence, and then a line for each step.
Divergence is Shown {
  fn text(self) -> Text {
    match self {
      :disagreement(first, other) => {
        summary = "the final reads #{first.position} and #{other.position} of one key differ"
        "{summary}\n{steps_text([first, other])}"
      }
      :lost_write(read, chain) => "{loss_summary(read, chain)}\n{steps_text(chain + [read])}"
      :ranking_loop(reasons) => loop_text(reasons)
      :causal(witness) => "{witness}"
    }
  }
}

// If the read returned any write's value, the chain starts at that write.
fn loss_summary(read: Step, chain: [Step]) -> Text {
  (first, lost) = (chain[0].position, chain[chain.size - 1].position)
  outcome = if read.operation.action is :read(none) {
    "finds nothing, though #{lost} wrote to that key"
  } else if is_read_by(chain[0].operation, read.operation) {
    "returns the value of #{first}, which #{lost} overwrote"
  } else {
    "returns a value that nobody wrote to that key, though #{lost} wrote to it"
  }

  "the final read #{read.position} {outcome}"
}

fn loop_text(reasons: [Reason]) -> Text {
  var lines: List<Text> = ["no ranking of the writes lets each read return the highest that it saw"]
  for at, reason in reasons {
    (write, next) = (reason.write().position, reasons[(at + 1) % reasons.size].write().position)
    lines.push("  #{write} must rank below #{next}, since {reason_text(reason, next)}")
  }

  lines.push("  so #{reasons[0].write().position} would have to rank below itself")
  lines.join("\n")
}

fn reason_text(reason: Reason, next: Size) -> Text {
  returned = "and returned the value of #{next}"
  match reason {
    :leads_to(chain) => "it leads to that write\n{steps_text(chain)}"
    :seen_by_read(chain) =>
      "#{chain[chain.size - 1].position} had seen it, {returned}\n{steps_text(chain)}"
    :final_read(write, read) => {
      summary = "the final read #{read.position} had seen every write, {returned}"
      "{summary}\n{steps_text([write, read])}"
    }
  }
}
