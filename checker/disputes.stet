// Finds the timed-out writes that need no search. A read *disputes* a write to its key if it may
// have seen that write, and returned something else. Only such a read can miss a write, lose it, or
// have another overrule it.

import ./causes { is_source, is_write, leads_to, same_key }
import ./history { Operation }
import ./order { Order }

pub spec fn is_disputed(operations: [Operation], write: Int) -> Bool {
  any read in 0..operations.size { disputes(operations, read, write) }
}

pub spec fn disputes(operations: [Operation], read: Int, write: Int) -> Bool {
  same_key(operations, read, write)
    and not is_write(operations, read)
    and not is_source(operations, write, read)
    and (operations[read].is_final or leads_to(operations, write, read))
}

// For each key, its last timed-out write that was read, if it's plain that no read disputes it.
pub fn undisputed_by_key(order: Order) -> List<Size?> {
  claim result.size == order.size()
  claim every write, key in order.keys {
    if result[key] == write { not is_disputed(order.operations, write) }
  }

  claim never panics

  var undisputed = List<Size?>.filled(order.size(), none)
  for write, key in order.keys {
    if order.timed_out[write] and order.took_effect(write) { undisputed[key] = write }
  }

  for read, key in order.keys {
    invariant every found in undisputed {
      if found is some(at) { at < order.size() }
    }

    invariant every at, its_key in order.keys {
      if undisputed[its_key] == at {
        every earlier in 0..read { not disputes(order.operations, earlier, at) }
      }
    }

    write = undisputed[key] else continue
    if order.origins[read] is :own or order.origins[read] == :write(write) { continue }
    if order.finals[read] or order.components[write] <= order.components[read] {
      undisputed[key] = none
    }
  }

  undisputed
}
