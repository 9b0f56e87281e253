// Proves that the eight definitions don't depend on which reads are marked as final.

import ../checker/causes { is_passed_on, leads_to }
import ../checker/definitions { breaks, is_broken, is_owed }
import ../checker/history { Operation }
import ../checker/report { Guarantee }

pub spec fn differ_only_in_final_marks(first: [Operation], second: [Operation]) -> Bool {
  first.size == second.size and every at, operation in first {
    operation.client == second[at].client
      and operation.key == second[at].key
      and operation.action == second[at].action
      and operation.is_timed_out == second[at].is_timed_out
  }
}

pub proof fn broken_stays_broken(first: [Operation], second: [Operation], guarantee: Guarantee) {
  require differ_only_in_final_marks(first, second)

  claim if is_broken(first, guarantee) { is_broken(second, guarantee) }

  prove every a in 0..first.size {
    every b in 0..first.size { leads_to(first, a, b) == leads_to(second, a, b) }
  } by {
    is_passed_on(first, a, b, at => leads_to(second, a, at))
    is_passed_on(second, a, b, at => leads_to(first, a, at))
  }

  prove every read in 0..first.size {
    every write in 0..first.size {
      if is_owed(first, read, write, guarantee) { is_owed(second, read, write, guarantee) }
    }
  }

  prove every read in 0..first.size {
    if breaks(first, read, guarantee) { breaks(second, read, guarantee) }
  }
}
