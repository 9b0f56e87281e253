// Proves that the guarantees of convergence don't depend on how the clients are interleaved.

import ../checker/causes { is_source }
import ../checker/history { max_operations }
import ../convergence/promises {
  disagree, explains, has_disagreement, has_lost_write, has_ranking, has_seen, loses,
  returns_highest,
}
import ./interleaving { Mixing, relations_stay }

pub proof fn bad_final_reads_stay(mixing: Mixing) {
  require mixing.is_fair()

  claim if has_disagreement(mixing.first) { has_disagreement(mixing.second) }
  claim if has_lost_write(mixing.first) { has_lost_write(mixing.second) }

  relations_stay(mixing)
  prove every a, moved_a in mixing.moved {
    every b, moved_b in mixing.moved {
      (if disagree(mixing.first, a, b) { disagree(mixing.second, moved_a, moved_b) })
        and if loses(mixing.first, a, b) { loses(mixing.second, moved_a, moved_b) }
    }
  }
}

pub proof fn ranking_stays(mixing: Mixing) {
  require mixing.is_fair(), mixing.first.size <= max_operations

  claim if has_ranking(mixing.first) { has_ranking(mixing.second) }

  prove every ranks: List<Size> {
    if explains(ranks, mixing.first) { has_ranking(mixing.second) }
  } by {
    // Each operation takes its rank with it.
    moved_ranks_explain(mixing, ranks, mixing.back.map(at => ranks[at]))
  }
}

proof fn moved_ranks_explain(mixing: Mixing, ranks: [Size], moved: List<Size>) {
  require mixing.is_fair(), explains(ranks, mixing.first), moved.size == ranks.size
  require moved.size <= max_operations
  require every to, at in mixing.back { moved[to] == ranks[at] }

  claim has_ranking(mixing.second)

  (first, second) = (mixing.first, mixing.second)
  relations_stay(mixing.undone())
  prove every read, at in mixing.back {
    every write, was in mixing.back {
      has_seen(second, read, write) == has_seen(first, at, was)
        and is_source(second, write, read) == is_source(first, was, at)
    }
  }

  prove every read, at in mixing.back {
    if returns_highest(ranks, first, at) { returns_highest(moved, second, read) }
  }

  prove explains(moved, second)
}
