// Proves that the guarantees of convergence don't depend on the timed-out writes that nobody read,
// and that no witness has one.

import ../checker/causes { is_source, took_effect }
import ../checker/history { Operation, max_operations }
import ../convergence/divergence { Divergence, Reason }
import ../convergence/promises {
  disagree, explains, has_disagreement, has_lost_write, has_ranking, has_seen, is_final, loses,
  returns_highest,
}
import ../convergence/showing { is_reason_below, shows_disagreement, shows_loop, shows_lost_write }
import ./omission {
  Omission, being_behind_stays, chain_avoids_unread_timeouts, has_no_unread_timeout, relations_stay,
}

pub proof fn bad_final_reads_stay(omission: Omission) {
  require omission.is_fair()

  spec (shorter, longer) = (omission.shorter, omission.longer)
  claim has_disagreement(shorter) == has_disagreement(longer)
  claim has_lost_write(shorter) == has_lost_write(longer)

  being_behind_stays(omission)
  prove every was in 0..longer.size {
    if is_final(longer, was) or took_effect(longer, was) { omission.keeps(was) }
  }

  prove every a, was in omission.kept {
    every b, other in omission.kept {
      disagree(shorter, a, b) == disagree(longer, was, other)
        and loses(shorter, a, b) == loses(longer, was, other)
    }
  }
}

pub proof fn ranking_stays(omission: Omission) {
  require omission.is_fair(), omission.longer.size <= max_operations

  claim has_ranking(omission.shorter) == has_ranking(omission.longer)

  // Each operation takes its rank with it, and any rank will do for one that was left out.
  prove every ranks: List<Size> {
    if explains(ranks, omission.longer) { has_ranking(omission.shorter) }
  } by {
    same_ranks_explain(omission, omission.kept.map(was => ranks[was]), ranks)
  }

  prove every ranks: List<Size> {
    if explains(ranks, omission.shorter) { has_ranking(omission.longer) }
  } by {
    same_ranks_explain(omission, ranks, omission.back.map(at => ranks.get(at) else 0))
  }
}

proof fn same_ranks_explain(omission: Omission, few: List<Size>, all: List<Size>) {
  require omission.is_fair(), omission.longer.size <= max_operations
  require few.size == omission.shorter.size, all.size == omission.longer.size
  require every at, was in omission.kept { few[at] == all[was] }

  spec (shorter, longer) = (omission.shorter, omission.longer)
  claim if explains(all, longer) { has_ranking(shorter) }
  claim if explains(few, shorter) { has_ranking(longer) }

  relations_stay(omission)
  prove every was in 0..longer.size {
    if took_effect(longer, was) { omission.keeps(was) }
  }

  prove every read, at in omission.kept {
    every write, was in omission.kept {
      has_seen(shorter, read, write) == has_seen(longer, at, was)
    }
  }

  prove every read, at in omission.kept {
    returns_highest(few, shorter, read) == returns_highest(all, longer, at)
  }
}

pub spec fn avoids_unread_timeouts(witness: Divergence, operations: [Operation]) -> Bool {
  match witness {
    :disagreement(first, other) => has_no_unread_timeout([first, other], operations)
    :lost_write(read, chain) =>
      has_no_unread_timeout([read], operations) and has_no_unread_timeout(chain, operations)
    :ranking_loop(reasons) => every reason in reasons { reason_avoids_them(reason, operations) }
    :causal(chain) => has_no_unread_timeout(chain.steps, operations)
  }
}

spec fn reason_avoids_them(reason: Reason, operations: [Operation]) -> Bool {
  match reason {
    :leads_to(chain) | :seen_by_read(chain) => has_no_unread_timeout(chain, operations)
    :final_read(write, read) => has_no_unread_timeout([write, read], operations)
  }
}

pub proof fn shown_witness_avoids_them(witness: Divergence, operations: [Operation]) {
  claim if shows_disagreement(witness, operations)
      or shows_lost_write(witness, operations)
      or shows_loop(witness, operations) {
    avoids_unread_timeouts(witness, operations)
  }

  if shows_lost_write(witness, operations) and witness is :lost_write(_, chain) {
    chain_avoids_unread_timeouts(chain, operations)
  }

  if shows_loop(witness, operations) and witness is :ranking_loop(reasons) {
    prove every at, reason in reasons { reason_avoids_them(reason, operations) }
  }
}
