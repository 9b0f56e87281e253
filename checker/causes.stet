// What it means for one recorded operation to lead to another. The claims use these words, which
// are about the history alone. Each is false of a position that isn't in the history.

import ./history { Operation, is_read_by }

pub spec fn is_write(operations: [Operation], at: Int) -> Bool {
  0 <= at < operations.size and operations[at].action is :write(_)
}

pub spec fn is_timed_out(operations: [Operation], at: Int) -> Bool {
  is_write(operations, at) and operations[at].is_timed_out
}

// A write that timed out may never have happened, unless some read returned its value.
pub spec fn took_effect(operations: [Operation], write: Int) -> Bool {
  is_write(operations, write)
    and (not is_timed_out(operations, write)
      or any read in 0..operations.size { is_source(operations, write, read) })
}

pub spec fn finds_nothing(operations: [Operation], at: Int) -> Bool {
  0 <= at < operations.size and operations[at].action is :read(none)
}

pub spec fn same_client(operations: [Operation], a: Int, b: Int) -> Bool {
  0 <= a < operations.size
    and 0 <= b < operations.size
    and operations[a].client == operations[b].client
}

pub spec fn same_key(operations: [Operation], a: Int, b: Int) -> Bool {
  0 <= a < operations.size and 0 <= b < operations.size and operations[a].key == operations[b].key
}

// One client made `a`, and later `b`.
pub spec fn made_before(operations: [Operation], a: Int, b: Int) -> Bool {
  a < b and same_client(operations, a, b)
}

// A client's own order puts `a` before `b`. A write that timed out may take effect after anything
// that its client went on to do, so that order puts it before nothing.
pub spec fn in_order(operations: [Operation], a: Int, b: Int) -> Bool {
  made_before(operations, a, b) and not is_timed_out(operations, a)
}

// The read returned this write's value.
pub spec fn is_source(operations: [Operation], write: Int, read: Int) -> Bool {
  0 <= write < operations.size
    and 0 <= read < operations.size
    and is_read_by(operations[write], operations[read])
}

pub spec fn is_link(operations: [Operation], a: Int, b: Int) -> Bool {
  in_order(operations, a, b) or is_source(operations, a, b)
}

// Each of these positions links to the next.
pub spec fn is_path(operations: [Operation], chain: [Size]) -> Bool {
  chain.size > 0
    and (every at in chain { at < operations.size })
    and every step in 1..chain.size { is_link(operations, chain[step - 1], chain[step]) }
}

// A chain of at least one link and at most this many goes from `a` to `b`.
pub spec fn leads_within(operations: [Operation], a: Int, b: Int, links: Int) -> Bool {
  opaque

  decreases links

  links > 0
    and (is_link(operations, a, b) or any via in 0..operations.size {
      leads_within(operations, a, via, links - 1) and is_link(operations, via, b)
    })
}

// A number with no limit, where an Int would stop at 64 bits.
pub spec data Length { links: Int }

pub spec fn leads_to(operations: [Operation], a: Int, b: Int) -> Bool {
  opaque
  any length: Length { leads_within(operations, a, b, length.links) }
}

pub spec fn is_or_leads_to(operations: [Operation], a: Int, b: Int) -> Bool {
  a == b or leads_to(operations, a, b)
}

pub proof fn link_leads(operations: [Operation], a: Int, b: Int) {
  about leads_to(operations, a, b)
  claim if is_link(operations, a, b) { leads_to(operations, a, b) }

  if is_link(operations, a, b) {
    unfold leads_within(operations, a, b, 1)
    length_leads(operations, a, b, Length { links: 1 })
  }
}

proof fn length_leads(operations: [Operation], a: Int, b: Int, length: Length) {
  require leads_within(operations, a, b, length.links)
  claim leads_to(operations, a, b)
}

// Induction over chains: what every link passes on, every chain does.
pub proof fn is_passed_on(operations: [Operation], a: Int, b: Int, holds: fn(Int) -> Bool) {
  require every from in 0..operations.size {
    every to in 0..operations.size {
      if is_link(operations, from, to) and (from == a or holds(from)) { holds(to) }
    }
  }

  claim if leads_to(operations, a, b) { holds(b) }

  prove every length: Length {
    if leads_within(operations, a, b, length.links) { holds(b) }
  } by {
    is_passed_on_within(operations, a, b, length.links, holds)
  }
}

proof fn is_passed_on_within(
  operations: [Operation],
  a: Int,
  b: Int,
  links: Int,
  holds: fn(Int) -> Bool,
) {
  require every from in 0..operations.size {
    every to in 0..operations.size {
      if is_link(operations, from, to) and (from == a or holds(from)) { holds(to) }
    }
  }

  decreases links

  claim if leads_within(operations, a, b, links) { holds(b) }

  if links > 0 {
    prove every via in 0..operations.size {
      if leads_within(operations, a, via, links - 1) { holds(via) }
    } by {
      is_passed_on_within(operations, a, via, links - 1, holds)
    }
  }
}

proof fn leads_one_further(operations: [Operation], a: Int, b: Int, c: Int) {
  require leads_to(operations, a, b), is_link(operations, b, c)
  claim leads_to(operations, a, c)

  unfold leads_to(operations, a, b)
  prove every length: Length {
    if leads_within(operations, a, b, length.links) { leads_to(operations, a, c) }
  } by {
    unfold leads_within(operations, a, b, length.links)
    unfold leads_within(operations, a, c, length.links + 1)
    length_leads(operations, a, c, Length { links: length.links + 1 })
  }
}

pub proof fn chains_join(operations: [Operation], a: Int, b: Int, c: Int) {
  about leads_to(operations, a, b), leads_to(operations, b, c)
  claim if leads_to(operations, a, b) and leads_to(operations, b, c) { leads_to(operations, a, c) }

  if leads_to(operations, a, b) {
    prove every from in 0..operations.size {
      every to in 0..operations.size {
        if is_link(operations, from, to) and leads_to(operations, a, from) {
          leads_to(operations, a, to)
        }
      }
    } by {
      leads_one_further(operations, a, from, to)
    }

    is_passed_on(operations, b, c, at => leads_to(operations, a, at))
  }
}

// A write that timed out only leads on through a read of it.
pub proof fn cause_took_effect(operations: [Operation], write: Int, effect: Int) {
  claim if is_write(operations, write) and leads_to(operations, write, effect) {
    took_effect(operations, write)
  }

  if is_write(operations, write) and not took_effect(operations, write) {
    is_passed_on(operations, write, effect, _ => false)
  }
}
