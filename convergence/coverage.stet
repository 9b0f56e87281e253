// Finds the written keys that have no final read, where a lost write would go unnoticed.

import ../checker/causes { same_key, took_effect }
import ../checker/history { Operation }
import ../checker/order { Order }
import ./promises { are_keys_without_final_read, are_first_without_final_read, is_final }

pub fn find_keys_without_final_read(operations: [Operation], order: Order) -> List<Text> {
  proved require order.operations == operations

  claim are_keys_without_final_read(result, operations)
  claim never panics

  writes = first_writes_without_final_read(order)
  writes.map(write => operations[write].key)
}

fn first_writes_without_final_read(order: Order) -> List<Size> {
  spec operations = order.operations

  claim are_first_without_final_read(result, operations, operations.size)
  claim never panics

  var has_final_read = List.filled(order.size(), false)
  for position, key in order.keys {
    invariant every other, flag in has_final_read {
      flag == any at in 0..position { is_final(operations, at) and order.keys[at] == other }
    }

    if order.finals[position] { has_final_read[key] = true }
  }

  var is_written = List.filled(order.size(), false), writes = List<Size>()
  for position, key in order.keys {
    invariant every other, flag in is_written {
      flag == any at in 0..position { took_effect(operations, at) and order.keys[at] == other }
    }

    invariant writes.size <= position and are_first_without_final_read(writes, operations, position)

    if is_written[key] or not order.took_effect(position) { continue }
    is_written[key] = true
    if not has_final_read[key] { writes.push(position) }
  }

  writes
}
