// What shows that a store's replicas don't converge.

import /checker/witness { Step, steps_text }

// - disagreement: two final reads of a key returned different things. `first` is that key's first.
pub type Divergence = disagreement(first: Step, other: Step)

// Prints as a sentence, and then a line for each step.
Divergence is Shown {
  fn text(self) -> Text {
    match self {
      :disagreement(first, other) => {
        summary = "the final reads #{first.position} and #{other.position} of one key differ"
        "{summary}\n{steps_text([first, other])}"
      }
    }
  }
}
