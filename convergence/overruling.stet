// What forces one write to rank below another, and the proofs that a ranking exists just if nothing
// is forced below itself.

import ../checker/causes { Length, is_or_leads_to, is_source, leads_to, took_effect }
import ../checker/definitions { is_broken }
import ../checker/history { Operation, has_duplicates }
import ./promises { explains, has_disagreement, has_lost_write, has_ranking, has_seen }

// A read returned the winner, and had seen the loser, which is another write to its key.
pub spec fn overrules(operations: [Operation], winner: Int, loser: Int) -> Bool {
  winner != loser and any read in 0..operations.size {
    is_source(operations, winner, read) and has_seen(operations, read, loser)
  }
}

pub spec fn only_overrules(operations: [Operation], winner: Int, loser: Int) -> Bool {
  overrules(operations, winner, loser) and not leads_to(operations, loser, winner)
}

// There's a way up from `a` to `b` by this many overrulings, with or without chains around them.
pub spec fn climbs(operations: [Operation], a: Int, b: Int, count: Int) -> Bool {
  opaque

  decreases count

  if count <= 0 { return count == 0 and is_or_leads_to(operations, a, b) }
  any winner in 0..operations.size {
    any loser in 0..operations.size {
      climbs(operations, a, loser, count - 1)
        and overrules(operations, winner, loser)
        and is_or_leads_to(operations, winner, b)
    }
  }
}

// No loop through this write has fewer overrulings.
pub spec fn has_no_loop_below(operations: [Operation], write: Int, least: Int) -> Bool {
  every count in 1..least { not climbs(operations, write, write, count) }
}

pub spec fn is_at_or_below(operations: [Operation], a: Int, b: Int) -> Bool {
  opaque
  any length: Length { climbs(operations, a, b, length.links) }
}

// A loop passes through this write, and none comes back to it by a chain.
pub spec fn is_loop_start(operations: [Operation], start: Int) -> Bool {
  (any loser in 0..operations.size {
    is_at_or_below(operations, start, loser) and overrules(operations, start, loser)
  })
    and every cause in 0..operations.size {
      if leads_to(operations, cause, start) { not is_at_or_below(operations, start, cause) }
    }
}

pub spec fn has_no_cycles(operations: [Operation]) -> Bool {
  every at in 0..operations.size { not leads_to(operations, at, at) }
}

pub proof fn causal_history_has_no_cycles(operations: [Operation]) {
  require not is_broken(operations, :causal_consistency)

  claim has_no_cycles(operations)

  prove every at in 0..operations.size { not leads_to(operations, at, at) } by {
    definitions.cycle_has_a_read(operations, at)
  }
}

pub proof fn climb_is_below(operations: [Operation], a: Int, b: Int, length: Length) {
  require climbs(operations, a, b, length.links)
  claim is_at_or_below(operations, a, b)
}

pub proof fn loser_is_below(operations: [Operation], winner: Int, loser: Int) {
  require overrules(operations, winner, loser)
  claim is_at_or_below(operations, loser, winner)

  unfold climbs(operations, loser, loser, 0)
  unfold climbs(operations, loser, winner, 1)
  climb_is_below(operations, loser, winner, Length { links: 1 })
}

// Induction over climbs: what every chain and overruling passes up, every climb does.
pub proof fn is_passed_up(operations: [Operation], a: Int, b: Int, holds: fn(Int) -> Bool) {
  require holds(a)
  require every from in 0..operations.size {
    every to in 0..operations.size {
      if holds(from) and (leads_to(operations, from, to) or overrules(operations, to, from)) {
        holds(to)
      }
    }
  }

  require 0 <= a < operations.size, 0 <= b < operations.size

  claim if is_at_or_below(operations, a, b) { holds(b) }

  prove every length: Length {
    if climbs(operations, a, b, length.links) { holds(b) }
  } by {
    is_passed_up_by(operations, a, b, length.links, holds)
  }
}

proof fn is_passed_up_by(
  operations: [Operation],
  a: Int,
  b: Int,
  count: Int,
  holds: fn(Int) -> Bool,
) {
  require holds(a)
  require every from in 0..operations.size {
    every to in 0..operations.size {
      if holds(from) and (leads_to(operations, from, to) or overrules(operations, to, from)) {
        holds(to)
      }
    }
  }

  require 0 <= a < operations.size, 0 <= b < operations.size
  decreases count

  claim if climbs(operations, a, b, count) { holds(b) }

  if count > 0 {
    prove every loser in 0..operations.size {
      if climbs(operations, a, loser, count - 1) { holds(loser) }
    } by {
      is_passed_up_by(operations, a, loser, count - 1, holds)
    }
  }
}

proof fn climbs_further(operations: [Operation], a: Int, from: Int, to: Int, length: Length) {
  require climbs(operations, a, from, length.links)
  require leads_to(operations, from, to) or overrules(operations, to, from)

  claim is_at_or_below(operations, a, to)

  unfold climbs(operations, a, from, length.links)
  if leads_to(operations, from, to) {
    unfold climbs(operations, a, to, length.links)
    climb_is_below(operations, a, to, length)
  } else {
    unfold climbs(operations, a, to, length.links + 1)
    climb_is_below(operations, a, to, Length { links: length.links + 1 })
  }
}

pub proof fn climbs_join(operations: [Operation], a: Int, b: Int, c: Int) {
  require is_at_or_below(operations, a, b), is_at_or_below(operations, b, c)
  require 0 <= b < operations.size, 0 <= c < operations.size

  claim is_at_or_below(operations, a, c)

  prove every from in 0..operations.size {
    every to in 0..operations.size {
      if is_at_or_below(operations, a, from)
          and (leads_to(operations, from, to) or overrules(operations, to, from)) {
        is_at_or_below(operations, a, to)
      }
    }
  } by {
    prove every length: Length {
      if climbs(operations, a, from, length.links) { is_at_or_below(operations, a, to) }
    } by {
      climbs_further(operations, a, from, to, length)
    }
  }

  is_passed_up(operations, b, c, at => is_at_or_below(operations, a, at))
}

// No two operations tie, and every chain and overruling goes up.
pub spec fn meets_demands(ranks: [Size], operations: [Operation]) -> Bool {
  ranks.size == operations.size and every a, rank in ranks {
    every b, other in ranks {
      (a == b or rank != other)
        and if leads_to(operations, a, b) or overrules(operations, b, a) { rank < other }
    }
  }
}

pub proof fn demands_are_enough(ranks: List<Size>, operations: [Operation]) {
  require meets_demands(ranks, operations)
  require not is_broken(operations, :causal_consistency), not has_lost_write(operations)

  claim has_ranking(operations)
}

pub proof fn faults_rule_out_a_ranking(operations: [Operation]) {
  require not has_duplicates(operations)

  claim if has_ranking(operations) {
    not is_broken(operations, :causal_consistency)
      and not has_lost_write(operations)
      and not has_disagreement(operations)
      and every at in 0..operations.size { not is_loop_start(operations, at) }
  }

  prove every ranks: List<Size> {
    if explains(ranks, operations) {
      not is_broken(operations, :causal_consistency)
        and not has_lost_write(operations)
        and not has_disagreement(operations)
        and every at in 0..operations.size { not is_loop_start(operations, at) }
    }
  } by {
    ranking_has_no_bad_read(ranks, operations)
    prove every at in 0..operations.size { not is_loop_start(operations, at) } by {
      ranking_has_no_loop(ranks, operations, at)
    }
  }
}

proof fn ranking_has_no_bad_read(ranks: [Size], operations: [Operation]) {
  require explains(ranks, operations), not has_duplicates(operations)

  claim not is_broken(operations, :causal_consistency)
  claim not has_lost_write(operations) and not has_disagreement(operations)
}

proof fn ranking_has_no_loop(ranks: [Size], operations: [Operation], start: Int) {
  require explains(ranks, operations), not has_duplicates(operations), 0 <= start < operations.size

  claim not is_loop_start(operations, start)

  if took_effect(operations, start) {
    prove every loser in 0..operations.size {
      if is_at_or_below(operations, start, loser) { follows_rank(ranks, operations, start, loser) }
    } by {
      is_passed_up(operations, start, loser, at => follows_rank(ranks, operations, start, at))
    }
  }
}

// This is a write that ranks no lower than `start`, or one leads to it.
spec fn follows_rank(ranks: [Size], operations: [Operation], start: Int, at: Int) -> Bool {
  0 <= start < ranks.size and any write, rank in ranks {
    took_effect(operations, write)
      and rank >= ranks[start]
      and is_or_leads_to(operations, write, at)
  }
}
