// The chain of operations that shows a violation.

import ./history { Operation }

// Why a step comes after the one before it: the same client made it later, or it read that write.
pub type Link = client_order | read_of_write

// An operation and its position in the history. The first step of a chain has no link.
pub data Step { link: Link?, position: Size, operation: Operation }

// A step that no link leads to.
pub fn lone_step(position: Size, operations: [Operation]) -> Step {
  Step { link: none, position, operation: operations[position] }
}

// What a chain shows.
// - invented_value: its one step reads a value that nobody wrote to that key.
// - cycle: it ends at the write that it starts with.
// - missed_write: it leads from a write to a read that found nothing at that key.
// - overwritten_value: it leads from a write to a read of it, by way of another write to that key,
//   which is `steps[overwrite]`.
pub type Anomaly = invented_value | cycle | missed_write | overwritten_value(overwrite: Size)

pub data Witness { anomaly: Anomaly, steps: List<Step> }

// Which step is the write that a stale read missed.
internal fn Witness.missed_step(self) -> Size? {
  match @anomaly {
    :missed_write => 0
    :overwritten_value(overwrite) => overwrite
    :invented_value | :cycle => none
  }
}

// Prints as a sentence, and then a line for each step.
Witness is Shown {
  fn text(self) -> Text { "{@summary()}\n{steps_text(@steps)}" }
}

// A line for each step, with its link from the one before.
pub fn steps_text(steps: [Step]) -> Text {
  width = steps.map(step => "#{step.position}".size).max() else 0
  var lines = List<Text>()
  for step in steps {
    link = match step.link {
      none => ""
      some(:client_order) => "and later"
      some(:read_of_write) => "seen when"
    }

    lines.push("  {link.pad_start(9)} {"#{step.position}".pad_end(width)} {step.operation}")
  }

  lines.join("\n")
}

fn Witness.summary(self) -> Text {
  (first, last) = (@steps[0].position, @steps[@steps.size - 1].position)
  match @anomaly {
    :invented_value => "#{last} reads a value that nobody wrote to that key"
    :cycle => "#{first} is among its own causes"
    :missed_write => "#{last} finds nothing, though the write at #{first} comes before it"
    :overwritten_value(overwrite) =>
      "#{last} reads the value of #{first}, which #{@steps[overwrite].position} had overwritten"
  }
}
