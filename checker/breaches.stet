// Explains a read that breaks a session guarantee, by the shortest chain that has that guarantee's
// links.

import ./causes { in_order, is_path, is_source }
import ./chains { Chains }
import ./definitions {
  had_read, has_no_breach_below, has_no_chain_below, is_behind, is_first_to_break, is_owed,
  links_of, saw_reply, went_back,
}
import ./finding { Finding, has_links_of }
import ./order { Order }
import ./report { Guarantee }
import ./seen { Seen }
import ./stale

pub fn explain(order: Order, seen: Seen, read: Size, guarantee: Guarantee) -> Finding {
  proved require seen.is_for(order) and is_first_to_break(read, order.operations, guarantee)
  proved require guarantee is :read_your_writes | :monotonic_reads | :monotonic_writes
    | :writes_follow_reads

  claim result.is_sound(guarantee, order.operations)
  claim result.is_best(guarantee, order.operations)
  claim never panics

  :write(source) = order.origins[read] else {
    writes = order.writes_to_key_of(read)
    for done, write in writes {
      invariant every at in 0..done { not is_owed(order.operations, read, writes[at], guarantee) }

      chain = owed_chain(order, seen, write, read, guarantee) else continue
      return Finding { anomaly: :missed_write, chain }
    }

    panic("the read missed a write that it was owed")
  }

  from_source = Chains(order, source)
  overwrites = stale.overwrites_of(order, read, source, from_source)

  // A chain with just the guarantee's links is the shortest, since any other has some before those.
  for overwrite in overwrites {
    chain = backward_chain(order, seen, source, overwrite.position, read, guarantee) else continue
    return Finding { anomaly: :overwritten_value(chain.size - 3), chain }
  }

  nearest_first = overwrites.sorted_by(overwrite => overwrite.links)
  prove every write in 0..order.size() {
    if is_behind(order.operations, read, write) {
      not went_back(order.operations, read, write, guarantee)
        and any overwrite in nearest_first { overwrite.position == write }
    }
  }

  prove every overwrite in nearest_first {
    has_no_chain_below(order.operations, source, overwrite.position, overwrite.links)
  }

  for overwrite in nearest_first {
    chain = owed_chain(order, seen, overwrite.position, read, guarantee) else continue
    to_overwrite = from_source.to(overwrite.position)
    spec total = to_overwrite.size + chain.size - 2
    prove total == overwrite.links + links_of(guarantee)
    prove every other in nearest_first {
      if is_owed(order.operations, read, other.position, guarantee) {
        other.links >= overwrite.links
      }
    }

    prove has_no_breach_below(order.operations, source, read, guarantee, total)
    return stale.overwritten(to_overwrite, chain)
  }

  panic("the read missed a write that it was owed")
}

// The guarantee's links from a write to a read, if there are any.
fn owed_chain(
  order: Order,
  seen: Seen,
  write: Size,
  read: Size,
  guarantee: Guarantee,
) -> List<Size>? {
  proved require seen.is_for(order) and is_behind(order.operations, read, write)

  claim if result is some(chain) { has_shape(order, chain, write, read, guarantee) }
  claim if is_owed(order.operations, read, write, guarantee) {
    result is not none or went_back(order.operations, read, write, guarantee)
  }

  match guarantee {
    :read_your_writes => if order.is_in_order(write, read) { [write, read] } else { none }
    :monotonic_reads => [write, try seen.read_before(order, read, write), read]
    :monotonic_writes => {
      later = try seen.furthest_before(order, read, order.clients[write])
      if order.is_in_order(write, later.write) {
        [write, later.write, later.read, read]
      } else {
        none
      }
    }
    :writes_follow_reads => reply_chain(order, seen, write, read)
    :no_invented_values | :no_cycles | :no_stale_reads | :causal_consistency => none
  }
}

fn reply_chain(order: Order, seen: Seen, post: Size, read: Size) -> List<Size>? {
  proved require seen.is_for(order) and post < order.size() and read < order.size()

  claim if result is some(chain) { has_shape(order, chain, post, read, :writes_follow_reads) }
  claim if saw_reply(order.operations, read, post) { result is not none }

  reads_of_post = order.readers.successors(post)
  for done, read_of_post in reads_of_post {
    invariant every at in 0..done {
      every reply in 0..order.size() {
        not (in_order(order.operations, reads_of_post[at], reply)
          and had_read(order.operations, read, reply))
      }
    }

    reply = seen.furthest_before(order, read, order.clients[read_of_post]) else continue
    if read_of_post < reply.write { return [post, read_of_post, reply.write, reply.read, read] }
  }

  none
}

// The guarantee's links from the value that a read returned, through a newer write that its client
// had read, if there are any.
fn backward_chain(
  order: Order,
  seen: Seen,
  source: Size,
  write: Size,
  read: Size,
  guarantee: Guarantee,
) -> List<Size>? {
  proved require seen.is_for(order) and is_source(order.operations, source, read)
  proved require write < order.size()

  claim if result is some(chain) {
    has_shape(order, chain, source, read, guarantee)
      and guarantee is :monotonic_writes | :writes_follow_reads
      and chain[chain.size - 3] == write
  }

  claim if went_back(order.operations, read, write, guarantee) { result is not none }

  earlier = try seen.read_before(order, read, write)
  match guarantee {
    :monotonic_writes if order.is_in_order(source, write) => [source, write, earlier, read]
    :writes_follow_reads => [
      source,
      try seen.read_before(order, write, source),
      write,
      earlier,
      read,
    ]
    else => none
  }
}

// The chain joins these two operations by just the guarantee's links.
spec fn has_shape(order: Order, chain: [Size], from: Int, to: Int, guarantee: Guarantee) -> Bool {
  is_path(order.operations, chain)
    and chain[0] == from
    and chain[chain.size - 1] == to
    and has_links_of(guarantee, order.operations, chain, 0)
}
