// What shows that a store's replicas don't converge.

import /checker/witness { Step, steps_text }

// - disagreement: two final reads of a key returned different things. `first` is that key's first.
// - lost_write: a final read returned the value of the chain's first write, though that leads to
//   its last, which is to the same key. If the read found nothing, the chain is just one write.
pub type Divergence =
  | disagreement(first: Step, other: Step)
  | lost_write(read: Step, chain: List<Step>)

// Prints as a sentence, and then a line for each step.
Divergence is Shown {
  fn text(self) -> Text {
    match self {
      :disagreement(first, other) => {
        summary = "the final reads #{first.position} and #{other.position} of one key differ"
        "{summary}\n{steps_text([first, other])}"
      }
      :lost_write(read, chain) => "{loss_summary(read, chain)}\n{steps_text(chain + [read])}"
    }
  }
}

fn loss_summary(read: Step, chain: [Step]) -> Text {
  (first, lost) = (chain[0].position, chain[chain.size - 1].position)
  if read.operation.action is :read(none) {
    return "the final read #{read.position} finds nothing, though #{lost} wrote to that key"
  }

  "the final read #{read.position} returns the value of #{first}, which #{lost} overwrote"
}
