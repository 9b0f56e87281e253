// Compares the verdicts on convergence, and their witnesses, with the model.

import causal { ConvergenceGuarantee, ConvergenceReport, Divergence, Operation, Reason, Step }
import random
import ./helpers { expect_real_links }
import ./histories {
  Draft, causal_history, history_of, interleaved, random_history, with_final_reads,
  with_random_timeouts,
}
import ./model { Model }

fn witness_of(report: ConvergenceReport, guarantee: ConvergenceGuarantee) -> Divergence? {
  if report.verdict(guarantee) is :violated(witness) { witness } else { none }
}

fn step_at(history: [Operation], position: Int) -> Step {
  Step { link: none, position, operation: history[position] }
}

fn expect_model_agrees(history: [Operation]) {
  (model, report) = (Model(history), causal.check_convergence(history))
  expect report.causal == causal.check(history)
  expect report.has_final_reads == not model.final_reads().is_empty()
  expect report.keys_without_final_read == model.keys_without_final_read()
  expect report.violations.map(violation => violation.guarantee)
    == ConvergenceGuarantee.all.filter(guarantee => not report.holds(guarantee))

  disagreement = witness_of(report, :final_reads_agree)
  expect disagreement == model.disagreement().map(((first, other)) => {
    Divergence.disagreement(step_at(history, first), step_at(history, other))
  })

  loss = witness_of(report, :no_lost_writes)
  expect (loss is none) == (model.first_to_lose() is none)
  if loss is some(witness) { expect_first_loss(model, history, witness) }

  disorder = witness_of(report, :one_order_of_writes)
  if model.writes().size <= 6 { expect (disorder is none) == model.has_ranking() }
  if report.causal.verdict(:causal_consistency) is :violated(witness) {
    expect disorder == :causal(witness)
  } else if (loss else disagreement) is some(witness) {
    expect disorder == witness
  } else if disorder is some(witness) {
    expect_shortest_loop(model, history, witness)
  } else {
    expect model.writes().all(write => model.fewest_reasons(write) is none)
  }
}

fn expect_first_loss(model: Model, history: [Operation], witness: Divergence) {
  :lost_write(read, chain) = witness else panic("{witness} isn't a lost write")
  expect read.position == model.first_to_lose() and read == step_at(history, read.position)
  lost = model.lost_writes(read.position)
  if model.source(read.position) is some(source) {
    end = expect_shortest_chain(model, history, chain)
    expect chain[0].position == source and lost.has(end)
    expect chain.size - 1 == lost.filter_map(write => model.distance(source, write)).min()
  } else {
    expect chain == [step_at(history, lost[0])]
  }
}

fn expect_shortest_loop(model: Model, history: [Operation], witness: Divergence) {
  :ranking_loop(reasons) = witness else panic("{witness} isn't a loop")
  for at, reason in reasons {
    following = reasons[(at + 1) % reasons.size]
    (write, next) = (reason.write().position, following.write().position)
    expect model.writes().has(write) and write != next
    match reason {
      :leads_to(chain) => {
        expect expect_shortest_chain(model, history, chain) == next
        expect following is not :leads_to(_)
      }
      :seen_by_read(chain) => {
        expect model.is_read_by(next, expect_shortest_chain(model, history, chain))
        expect history[write].key == history[next].key
      }
      :final_read(step, read) => {
        expect step == step_at(history, write) and read == step_at(history, read.position)
        expect model.final_reads().has(read.position) and model.is_read_by(next, read.position)
        expect history[write].key == history[next].key
      }
    }
  }

  count = reasons.count(reason => reason is not :leads_to(_))
  expect count == model.fewest_reasons(reasons[0].write().position)

  // Each reason takes a search of the history, so there mustn't be many.
  writes = model.writes().map(write => history[write])
  writers = Set.of(writes.filter(write => not write.is_timed_out).map(write => write.client))
  expect count <= writers.size + writes.count(write => write.is_timed_out)
}

// Returns where the chain ends.
fn expect_shortest_chain(model: Model, history: [Operation], chain: [Step]) -> Int {
  expect_real_links(model, history, chain)
  end = chain[chain.size - 1].position
  expect model.distance(chain[0].position, end) == chain.size - 1
  end
}

fn broken(history: [Operation]) -> List<ConvergenceGuarantee> {
  causal.check_convergence(history).violations.map(violation => violation.guarantee)
}

test "the model agrees on histories with any fault, in any interleaving" (seed: u64) {
  var rng = random.new(seed)
  for _ in 0..5 {
    history = with_final_reads(random_history(edit rng), edit rng)
    mixed = interleaved(history, edit rng)
    expect_model_agrees(history)
    expect_model_agrees(mixed)
    expect broken(mixed) == broken(history)
  }
}

test "the model agrees on causal histories, in any interleaving" (seed: u64) {
  var rng = random.new(seed)
  for size in [6, 9, 12, 20, 35] {
    history = causal_history(size, edit rng)
    mixed = interleaved(history, edit rng)
    expect causal.check(history).violations.is_empty()
    expect_model_agrees(history)
    expect_model_agrees(mixed)
    expect broken(mixed) == broken(history)
  }
}

test "the model agrees on both kinds when writes time out" (seed: u64) {
  var rng = random.new(seed)
  for size in [9, 20, 35] {
    faulty = with_final_reads(random_history(edit rng), edit rng)
    for unmarked in [faulty, causal_history(size, edit rng)] {
      history = with_random_timeouts(unmarked, edit rng)
      expect_model_agrees(history)
      expect broken(interleaved(history, edit rng)) == broken(history)
    }
  }
}

test "those causal histories have loops with every kind of reason, and long ones" {
  var rng = random.new(1), loops = List<List<Reason>>()
  for _ in 0..300 {
    report = causal.check_convergence(causal_history(20, edit rng))
    if report.verdict(:one_order_of_writes) is :violated(:ranking_loop(reasons)) {
      loops.push(reasons)
    }
  }

  expect 30 <= loops.size <= 270
  expect loops.any(reasons => reasons.any(reason => reason is :leads_to(_)))
  expect loops.any(reasons => reasons.any(reason => reason is :seen_by_read(_)))
  expect loops.any(reasons => reasons.any(reason => reason is :final_read(_, _)))
  expect loops.any(reasons => reasons.count(reason => reason is not :leads_to(_)) >= 3)
}

type Few = Int where 0 <= it <= 2
data Move { client: Few, key: Few, pick: Few?, is_final: Bool }
type Moves = List<Move> where it.size <= 12

test "the model agrees on generated histories" (moves: Moves, sees_future: Bool) {
  drafts = moves.map(move => Draft { client: move.client, key: move.key, pick: move.pick })
  var history = history_of(drafts, sees_future)
  for at, move in moves { history[at].is_final = move.is_final }
  expect_model_agrees(history)
}
