// Proves that the definitions don't depend on how the clients are interleaved in the list.

import ../checker/causes {
  finds_nothing, is_link, is_passed_on, is_source, is_write, leads_to, link_leads, made_before,
  same_client, same_key,
}
import ../checker/definitions { breaks, had_read, is_behind, is_broken, is_older, is_owed }
import ../checker/history { Operation, has_duplicates }
import ../checker/report { Guarantee }

// The operation at position `at` in the first list is at `moved[at]` in the second, and `back`
// undoes that.
pub spec data Mixing {
  first: List<Operation>,
  second: List<Operation>,
  moved: List<Int>,
  back: List<Int>,
}

// The two lists have the same operations, and each client's are in the same order.
pub spec fn Mixing.is_fair(self) -> Bool {
  size = @first.size
  @second.size == size
    and @moved.size == size
    and @back.size == size
    and (every at, to in @moved {
      0 <= to < size and @back[to] == at and @second[to] == @first[at]
    })
    and (every to, at in @back { 0 <= at < size and @moved[at] == to })
    and every a in 0..size {
      every b in 0..size {
        if made_before(@first, a, b) { @moved[a] < @moved[b] }
      }
    }
}

pub spec fn Mixing.undone(self) -> Mixing {
  Mixing { first: @second, second: @first, moved: @back, back: @moved }
}

pub proof fn undoing_is_fair(mixing: Mixing) {
  require mixing.is_fair()

  claim mixing.undone().is_fair()
}

pub proof fn duplicates_stay(mixing: Mixing) {
  require mixing.is_fair()

  claim if has_duplicates(mixing.first) { has_duplicates(mixing.second) }
}

pub proof fn broken_stays_broken(mixing: Mixing, guarantee: Guarantee) {
  require mixing.is_fair()

  claim if is_broken(mixing.first, guarantee) { is_broken(mixing.second, guarantee) }

  prove every read, to in mixing.moved {
    if breaks(mixing.first, read, guarantee) { breaks(mixing.second, to, guarantee) }
  } by {
    breach_stays(mixing, read, guarantee)
  }
}

proof fn breach_stays(mixing: Mixing, read: Int, guarantee: Guarantee) {
  require mixing.is_fair(), 0 <= read < mixing.first.size

  claim if breaks(mixing.first, read, guarantee) {
    breaks(mixing.second, mixing.moved[read], guarantee)
  }

  (first, second, to) = (mixing.first, mixing.second, mixing.moved[read])
  relations_stay(mixing)

  prove every write, moved in mixing.moved {
    if is_owed(first, read, write, guarantee) { is_owed(second, to, moved, guarantee) }
  }
}

pub proof fn relations_stay(mixing: Mixing) {
  require mixing.is_fair()

  claim every a, moved_a in mixing.moved {
    every b, moved_b in mixing.moved {
      leads_to(mixing.first, a, b) == leads_to(mixing.second, moved_a, moved_b)
        and if had_read(mixing.first, a, b) { had_read(mixing.second, moved_a, moved_b) }
    }
  }

  prove every a, moved_a in mixing.moved {
    every b, moved_b in mixing.moved {
      leads_to(mixing.first, a, b) == leads_to(mixing.second, moved_a, moved_b)
    }
  } by {
    // A chain carries over in each direction.
    chain_stays(mixing, a, b)
    chain_stays(mixing.undone(), moved_a, moved_b)
  }
}

proof fn chain_stays(mixing: Mixing, a: Int, b: Int) {
  require mixing.is_fair(), 0 <= a < mixing.first.size

  claim if leads_to(mixing.first, a, b) { leads_after(mixing, a, b) }

  is_passed_on(mixing.first, a, b, at => leads_after(mixing, a, at))
}

spec fn leads_after(mixing: Mixing, a: Int, b: Int) -> Bool {
  0 <= a < mixing.moved.size
    and 0 <= b < mixing.moved.size
    and leads_to(mixing.second, mixing.moved[a], mixing.moved[b])
}
