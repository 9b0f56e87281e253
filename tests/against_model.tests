import causal { Guarantee, Operation, Witness }
import random
import ./helpers { broken, expect_real_links }
import ./histories { Draft, history_of, interleaved, random_history, with_random_timeouts }
import ./model { Model }

fn expect_model_agrees(history: [Operation]) {
  model = Model(history)
  report = causal.check(history)
  for guarantee in Guarantee.all {
    first = model.first_to_break(guarantee)
    expect report.holds(guarantee) == (first is none)
    :violated(witness) = report.verdict(guarantee) else continue
    expect_real_links(model, history, witness.steps)
    expect has_shape_of(guarantee, witness)

    read =
      witness.steps[if witness.anomaly is :cycle { 1 } else { witness.steps.size - 1 }].position
    links = witness.steps.size - 1
    if guarantee is :causal_consistency {
      expect model.breaks(read, guarantee)
      expect report.violations.all(other => other.witness.steps.size >= witness.steps.size)
    } else {
      expect read == first
    }

    if guarantee is :no_cycles { expect links == model.cycle_links(read) }
    if guarantee is :no_stale_reads { expect links == model.stale_links(read) }
    if Guarantee.all[..4].has(guarantee) { expect links == model.session_links(read, guarantee) }
  }
}

// In a shape, `o` is a link of client order, `r` is a read of a write and `W` is the missed write.
fn has_shape_of(guarantee: Guarantee, witness: Witness) -> Bool {
  var shape =
    witness.steps[1..].map(step => if step.link == :client_order { "o" } else { "r" }).join("")
  match witness.anomaly {
    :missed_write => shape.insert(0, "W")
    :overwritten_value(overwrite) => shape.insert(overwrite, "W")
    :invented_value | :cycle => {}
  }

  match guarantee {
    :read_your_writes => shape.ends_with("Wo")
    :monotonic_reads => shape.ends_with("Wro")
    :monotonic_writes => shape.ends_with("Woro") or shape == "oWro"
    :writes_follow_reads => shape.ends_with("Wroro") or shape == "roWro"
    :no_invented_values => witness.anomaly is :invented_value
    :no_cycles => witness.anomaly is :cycle
    :no_stale_reads => shape.contains("W")
    :causal_consistency => true
  }
}

type Few = Int where 0 <= it <= 2
data Move { client: Few, key: Few, pick: Few? }
type Moves = List<Move> where it.size <= 20

test "the model agrees on generated histories" (moves: Moves, sees_future: Bool) {
  drafts = moves.map(move => Draft { client: move.client, key: move.key, pick: move.pick })
  expect_model_agrees(history_of(drafts, sees_future))
}

test "the model agrees on histories that are nearly right, in any interleaving" (seed: u64) {
  var rng = random.new(seed)
  for _ in 0..10 {
    history = random_history(edit rng)
    mixed = interleaved(history, edit rng)
    expect_model_agrees(history)
    expect_model_agrees(mixed)
    expect broken(mixed) == broken(history)
  }
}

test "the model agrees when writes time out, in any interleaving" (seed: u64) {
  var rng = random.new(seed)
  for _ in 0..10 {
    history = with_random_timeouts(random_history(edit rng), edit rng)
    mixed = interleaved(history, edit rng)
    expect_model_agrees(history)
    expect_model_agrees(mixed)
    expect broken(mixed) == broken(history)
  }
}

test "the model agrees on every history of four operations by two clients on two keys" {
  set_time_limit(120s)

  // Since interleaving doesn't matter, one client's operations all come first.
  for first_session in 2..=4 {
    for number in 0..10.pow(4) {
      drafts = List.filled_by(4, at => {
        digit = number / 10.pow(at) % 10
        pick = if digit < 8 { some(digit / 2) } else { none }
        Draft { client: Int(at >= first_session), key: digit % 2, pick }
      })

      expect_model_agrees(history_of(drafts, true))
    }
  }
}
