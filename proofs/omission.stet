// Proves that the eight definitions don't depend on the timed-out writes that nobody read, and that
// no witness has one.

import ../checker/causes {
  in_order, is_link, is_passed_on, is_source, is_write, leads_to, link_leads, took_effect,
}
import ../checker/definitions {
  breaks, had_read, is_behind, is_broken, is_owed, reads_invention, saw_later_write, saw_reply,
  went_back_in_session, went_back_to_post,
}
import ../checker/evidence { is_chain, is_evidence }
import ../checker/history { Operation }
import ../checker/report { Guarantee }
import ../checker/witness { Step, Witness }

// The operation at position `at` in the shorter list is at `kept[at]` in the longer one, and `back`
// undoes that.
pub spec data Omission {
  longer: List<Operation>,
  shorter: List<Operation>,
  kept: List<Int>,
  back: List<Int>,
}

pub spec fn is_unread_timeout(operations: [Operation], at: Int) -> Bool {
  is_write(operations, at) and not took_effect(operations, at)
}

// The shorter list is the longer one without some timed-out writes that nobody read.
pub spec fn Omission.is_fair(self) -> Bool {
  @kept.size == @shorter.size <= @longer.size
    and @back.size == @longer.size
    and (every at, was in @kept {
      0 <= was < @longer.size and @back[was] == at and @shorter[at] == @longer[was]
    })
    and (every a, was in @kept {
      every b, other in @kept { (a < b) == (was < other) }
    })
    and every was in 0..@longer.size { @keeps(was) or is_unread_timeout(@longer, was) }
}

pub spec fn Omission.keeps(self, was: Int) -> Bool {
  0 <= was < @back.size and 0 <= @back[was] < @kept.size and @kept[@back[was]] == was
}

pub proof fn verdict_stays(omission: Omission, guarantee: Guarantee) {
  require omission.is_fair()

  claim is_broken(omission.shorter, guarantee) == is_broken(omission.longer, guarantee)

  prove every read, was in omission.kept {
    breaks(omission.shorter, read, guarantee) == breaks(omission.longer, was, guarantee)
  } by {
    breach_stays(omission, read, guarantee)
  }
}

proof fn breach_stays(omission: Omission, read: Int, guarantee: Guarantee) {
  require omission.is_fair(), 0 <= read < omission.shorter.size

  claim breaks(omission.shorter, read, guarantee)
    == breaks(omission.longer, omission.kept[read], guarantee)

  (shorter, longer, at) = (omission.shorter, omission.longer, omission.kept[read])
  relations_stay(omission)
  being_behind_stays(omission)
  prove every write, was in omission.kept {
    is_owed(shorter, read, write, guarantee) == is_owed(longer, at, was, guarantee)
  } by {
    debt_stays(omission, read, write, guarantee)
  }

  prove reads_invention(shorter, read) == reads_invention(longer, at)
}

proof fn debt_stays(omission: Omission, read: Int, write: Int, guarantee: Guarantee) {
  require omission.is_fair(), 0 <= read < omission.shorter.size, 0 <= write < omission.shorter.size

  claim is_owed(omission.shorter, read, write, guarantee)
    == is_owed(omission.longer, omission.kept[read], omission.kept[write], guarantee)

  relations_stay(omission)
  prove every a, was in omission.kept {
    every b, other in omission.kept {
      had_read(omission.shorter, a, b) == had_read(omission.longer, was, other)
    }
  }

  (shorter, longer) = (omission.shorter, omission.longer)
  (at, was) = (omission.kept[read], omission.kept[write])
  prove every seen in 0..longer.size {
    if had_read(longer, at, seen) { omission.keeps(seen) }
  }

  prove saw_later_write(shorter, read, write) == saw_later_write(longer, at, was)
  prove went_back_in_session(shorter, read, write) == went_back_in_session(longer, at, was)
  prove saw_reply(shorter, read, write) == saw_reply(longer, at, was)
  prove went_back_to_post(shorter, read, write) == went_back_to_post(longer, at, was)
}

pub proof fn being_behind_stays(omission: Omission) {
  require omission.is_fair()

  claim every read, at in omission.kept {
    every write, was in omission.kept {
      is_behind(omission.shorter, read, write) == is_behind(omission.longer, at, was)
    }
  }

  relations_stay(omission)
}

pub proof fn relations_stay(omission: Omission) {
  require omission.is_fair()

  spec (shorter, longer) = (omission.shorter, omission.longer)
  claim every a, was in omission.kept { took_effect(shorter, a) == took_effect(longer, was) }
  claim every a, was in omission.kept {
    every b, other in omission.kept {
      is_source(shorter, a, b) == is_source(longer, was, other)
        and in_order(shorter, a, b) == in_order(longer, was, other)
        and leads_to(shorter, a, b) == leads_to(longer, was, other)
    }
  }

  claim every write in 0..longer.size {
    every read in 0..longer.size {
      if is_source(longer, write, read) { omission.keeps(write) and omission.keeps(read) }
    }
  }

  prove every a, was in omission.kept {
    every b, other in omission.kept { leads_to(shorter, a, b) == leads_to(longer, was, other) }
  } by {
    chain_stays(omission, a, b)
  }
}

proof fn chain_stays(omission: Omission, a: Int, b: Int) {
  require omission.is_fair(), 0 <= a < omission.shorter.size, 0 <= b < omission.shorter.size

  spec (shorter, longer, kept) = (omission.shorter, omission.longer, omission.kept)
  claim leads_to(shorter, a, b) == leads_to(longer, kept[a], kept[b])

  is_passed_on(shorter, a, b, at => leads_in_longer(omission, a, at))

  // No link starts at a write that was left out, so no chain passes through one.
  is_passed_on(
    longer,
    kept[a],
    kept[b],
    was => not omission.keeps(was) or leads_in_shorter(omission, a, was),
  )
}

spec fn leads_in_longer(omission: Omission, a: Int, b: Int) -> Bool {
  0 <= a < omission.kept.size
    and 0 <= b < omission.kept.size
    and leads_to(omission.longer, omission.kept[a], omission.kept[b])
}

spec fn leads_in_shorter(omission: Omission, a: Int, was: Int) -> Bool {
  omission.keeps(was) and leads_to(omission.shorter, a, omission.back[was])
}

pub spec fn has_no_unread_timeout(steps: [Step], operations: [Operation]) -> Bool {
  every step in steps { not is_unread_timeout(operations, step.position) }
}

// No link starts at such a write, so it could only be a chain's last step.
pub proof fn chain_avoids_unread_timeouts(steps: [Step], operations: [Operation]) {
  require is_chain(steps, operations)

  claim is_unread_timeout(operations, steps[steps.size - 1].position)
    or has_no_unread_timeout(steps, operations)
}

pub proof fn evidence_avoids_unread_timeouts(witness: Witness, operations: [Operation]) {
  require is_evidence(witness, operations)

  claim has_no_unread_timeout(witness.steps, operations)
}
