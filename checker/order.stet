// The order of cause and effect. One operation leads to another if a chain of links joins them,
// and each link is either one client's own order or a read of a write. No link of client order
// starts at a write that timed out.

import graph { Graph }
import ./causes {
  in_order, is_link, is_or_leads_to, is_source, is_timed_out, leads_to, made_before, same_client,
  same_key, took_effect,
}
import ./components { Causes, components_of }
import ./history { Operation, Origin, are_origins, has_duplicates, max_operations }
import ./lanes { joined_lanes }

pub type Order {
  // The history, which only the claims read.
  pub readonly operations: ProofOnly<List<Operation>>,

  // These have an item for each operation. Clients and keys are numbered from 0 as they appear.
  pub readonly origins: List<Origin>,
  pub readonly clients: List<Size>,
  pub readonly keys: List<Size>,
  pub readonly timed_out: List<Bool>,
  pub readonly finals: List<Bool>,
  pub readonly next_of_client: List<Size?>,

  // The last operation that its client made before it, apart from writes that timed out.
  pub readonly previous: List<Size?>,

  // A *lane* has operations by one client, each of which leads to the next. The one with a client's
  // own number has all but its timed-out writes, whose lanes have numbers that no client has.
  pub readonly lanes: List<Size>,

  // An edge from each write to each read of it.
  pub readonly readers: Graph,

  // Operations share a component only if they lead to each other, so without cycles each has its
  // own. A cause is never in a later component than its effect.
  pub readonly components: List<u32>,
}
  claim @operations.size <= max_operations
  claim are_origins(@origins, @operations) and are_all_sources(@origins, @operations)
  claim @clients.size == @operations.size and @keys.size == @operations.size
  claim every a, client in @clients {
    every b, other in @clients { (client == other) == same_client(@operations, a, b) }
  }
  claim every a, key in @keys {
    every b, other in @keys { (key == other) == same_key(@operations, a, b) }
  }
  claim every client in @clients { client < @clients.size }
  claim every key in @keys { key < @keys.size }
  claim @timed_out.size == @operations.size
  claim every at, flag in @timed_out { flag == is_timed_out(@operations, at) }
  claim @finals.size == @operations.size
  claim every at, flag in @finals { flag == @operations[at].is_final_read() }
  claim are_next_of_client(@next_of_client, @operations)
  claim are_previous(@previous, @operations)
  claim are_lanes(@lanes, @clients, @operations)
  claim are_readers(@readers, @origins)
  claim are_components(@components, @operations)

pub spec fn are_all_sources(origins: [Origin], operations: [Operation]) -> Bool {
  every read, origin in origins {
    every write in 0..operations.size {
      if is_source(operations, write, read) { origin is :write(source) and source == write }
    }
  }
}

spec fn are_next_of_client(next_of_client: [Size?], operations: [Operation]) -> Bool {
  next_of_client.size == operations.size
    and (every at, next in next_of_client {
      if next is some(later) { made_before(operations, at, later) }
    })
    and every at, next in next_of_client {
      every later in 0..operations.size {
        if made_before(operations, at, later) { next is some(first) and first <= later }
      }
    }
}

spec fn are_previous(previous: [Size?], operations: [Operation]) -> Bool {
  previous.size == operations.size
    and (every at, found in previous {
      if found is some(last) { in_order(operations, last, at) }
    })
    and every at, found in previous {
      every earlier in 0..operations.size {
        if in_order(operations, earlier, at) { found is some(last) and earlier <= last }
      }
    }
}

pub spec fn are_lanes(lanes: [Size], clients: [Size], operations: [Operation]) -> Bool {
  lanes.size == clients.size
    and (every at, lane in lanes {
      if is_timed_out(operations, at) {
        lanes.size <= lane < 2 * lanes.size
      } else {
        lane == clients[at]
      }
    })
    and every a, lane in lanes {
      every b, other in lanes {
        if a < b and lane == other { same_client(operations, a, b) and leads_to(operations, a, b) }
      }
    }
}

spec fn are_readers(readers: Graph, origins: [Origin]) -> Bool {
  readers.node_count == origins.size
    and (every read, origin in origins {
      if origin is :write(write) {
        write < origins.size and readers.successors(write).has(u32.wrap(read))
      }
    })
    and every write in 0..origins.size {
      readers.successors(write).size <= origins.size and every read in readers.successors(write) {
        read < origins.size and origins[read] == :write(write)
      }
    }
}

spec fn are_components(components: [u32], operations: [Operation]) -> Bool {
  components.size == operations.size
    and (every component in components { component < components.size })
    and every a, first in components {
      every b, second in components {
        (if leads_to(operations, a, b) { first <= second })
          and (if first == second { is_or_leads_to(operations, a, b) })
      }
    }
}

pub fn Order.new(operations: [Operation], take origins: List<Origin>) -> Order {
  proved require operations.size <= max_operations
  proved require are_origins(origins, operations) and not has_duplicates(operations)

  claim result.operations == operations
  claim never panics

  clients = numbered(operations.map(operation => operation.client[..]))
  keys = numbered(operations.map(operation => operation.key[..]))
  timed_out = operations.map(operation => operation.is_timed_out_write())
  next_of_client = next_occurrences(clients)
  previous = previous_operations(clients, timed_out)
  lanes = separate_lanes(clients, timed_out)
  readers = readers_of(origins)
  components = find_components(origins, previous, proof_only(operations))
  var order = Order {
    operations: proof_only(operations),
    origins,
    clients,
    keys,
    timed_out,
    finals: operations.map(operation => operation.is_final_read()),
    next_of_client,
    previous,
    lanes,
    readers,
    components,
  }

  // It takes an Order to find out which lanes can be joined.
  if order.timed_out.has(true) { order.lanes = joined_lanes(order) }
  order
}

// Gives equal names the same number.
fn numbered(names: [Str]) -> List<Size> {
  proved require names.size <= max_operations

  claim result.size == names.size
  claim every number in result { number < names.size }
  claim every a, name in names {
    every b, other in names { (result[a] == result[b]) == (name == other) }
  }

  var known = Map<Str, Size>(), numbers = List<Size>()
  for position, name in names {
    invariant numbers.size == position and known.size <= position
    invariant every at, number in numbers { known.get(names[at]) == number }
    invariant every _, number in known { number < known.size }
    invariant every a, number in known {
      every b, other in known {
        if number == other { a == b }
      }
    }

    numbers.push(known.get_or_insert(name, known.size))
  }

  numbers
}

// For each position, the next one that has the same number.
fn next_occurrences(numbers: [Size]) -> List<Size?> {
  proved require numbers.size <= max_operations

  claim result.size == numbers.size
  claim every at, next in result { is_first_from(next, numbers, numbers[at], at + 1) }

  var next = List<Size?>.filled(numbers.size, none), upcoming = Map<Size, Size>()
  for position, number in reverse numbers {
    invariant every at in position..numbers.size {
      is_first_from(next[at], numbers, numbers[at], at + 1)
    }

    invariant every any_number: Size {
      is_first_from(upcoming.get(any_number), numbers, any_number, position)
    }

    next[position] = upcoming.get(number)
    upcoming[number] = position
  }

  next
}

spec fn is_first_from(found: Size?, numbers: [Size], number: Int, from: Int) -> Bool {
  (if found is some(at) { from <= at < numbers.size and numbers[at] == number })
    and every at, other in numbers {
      if at >= from and other == number { found is some(first) and first <= at }
    }
}

// For each position, the last one before it that has the same client and didn't time out.
fn previous_operations(clients: [Size], timed_out: [Bool]) -> List<Size?> {
  proved require clients.size == timed_out.size <= max_operations

  claim result.size == clients.size
  claim every at, found in result { is_last_before(found, clients, timed_out, clients[at], at) }

  var previous = List<Size?>(), latest = Map<Size, Size>()
  for position, client in clients {
    invariant previous.size == position and latest.size <= position

    invariant every any_client: Size {
      is_last_before(latest.get(any_client), clients, timed_out, any_client, position)
    }

    previous.push(latest.get(client))
    if not timed_out[position] { latest[client] = position }
  }

  previous
}

spec fn is_last_before(
  found: Size?,
  clients: [Size],
  timed_out: [Bool],
  client: Int,
  end: Int,
) -> Bool {
  end <= clients.size == timed_out.size
    and (if found is some(at) { at < end and clients[at] == client and not timed_out[at] })
    and every at, other in clients {
      if at < end and other == client and not timed_out[at] { found is some(last) and at <= last }
    }
}

// Gives each timed-out write a lane of its own.
fn separate_lanes(clients: [Size], timed_out: [Bool]) -> List<Size> {
  proved require clients.size == timed_out.size <= max_operations

  claim result.size == clients.size
  claim every at, lane in result {
    lane == if timed_out[at] { clients.size + at } else { clients[at] }
  }

  claim never panics

  var lanes = copy clients
  for position, is_apart in timed_out {
    if is_apart { lanes[position] = clients.size + position }
  }

  lanes
}

fn readers_of(origins: [Origin]) -> Graph {
  proved require origins.size <= max_operations
  proved require every origin in origins {
    if origin is :write(write) { write < origins.size }
  }

  claim are_readers(result, origins)

  var links = List<(Int, Int)>()
  for read, origin in origins {
    invariant every link in links {
      0 <= link.1 < read and origins[link.1] is :write(write) and write == link.0
    }

    invariant every at in 0..read {
      if origins[at] is :write(write) { links.has((write, at)) }
    }

    if origin is :write(write) { links.push((write, read)) }
  }

  Graph.from_edges(origins.size, links) else panic("a graph can hold a link for each operation")
}

fn find_components(
  origins: [Origin],
  previous: [Size?],
  operations: ProofOnly<List<Operation>>,
) -> List<u32> {
  proved require operations.size <= max_operations
  proved require are_origins(origins, operations) and are_all_sources(origins, operations)
  proved require are_previous(previous, operations)

  claim are_components(result, operations)

  direct = List.filled_by(origins.size, position => Causes {
    previous: previous[position] else position,
    source: if origins[position] is :write(write) { write } else { position },
  })

  found = components_of(direct, operations)
  prove every a in 0..found.size {
    every b in 0..found.size {
      if leads_to(operations, a, b) { found[a] <= found[b] }
    }
  } by {
    steps_pass_on(operations, origins, previous, a, b, at => is_no_later(found, a, at))
  }

  found
}

spec fn is_no_later(components: [u32], a: Int, b: Int) -> Bool {
  0 <= a < components.size and 0 <= b < components.size and components[a] <= components[b]
}

// This is `steps_pass_on`, for an Order that's been built.
pub proof fn Order.passes_on(self, a: Int, b: Int, holds: fn(Int) -> Bool) {
  require holds(a)
  require every at, found in @previous {
    if found is some(last) and holds(last) { holds(at) }
  }

  require every read, origin in @origins {
    if origin is :write(write) and holds(write) { holds(read) }
  }

  claim if leads_to(@operations, a, b) { holds(b) }

  steps_pass_on(@operations, @origins, @previous, a, b, holds)
}

// Induction over chains, a step at a time: what's true of `a`, and is passed on from each previous
// operation and to each write's readers, is true of all that `a` leads to.
proof fn steps_pass_on(
  operations: [Operation],
  origins: [Origin],
  previous: [Size?],
  a: Int,
  b: Int,
  holds: fn(Int) -> Bool,
) {
  require origins.size == operations.size,
    are_all_sources(origins, operations),
    are_previous(previous, operations)
  require holds(a)
  require every at, found in previous {
    if found is some(last) and holds(last) { holds(at) }
  }

  require every read, origin in origins {
    if origin is :write(write) and holds(write) { holds(read) }
  }

  claim if leads_to(operations, a, b) { holds(b) }

  prove every from in 0..operations.size {
    every to in 0..operations.size {
      if in_order(operations, from, to) and holds(from) { holds(to) }
    }
  } by {
    session_passes_on(operations, previous, from, to, holds)
  }

  causes.is_passed_on(operations, a, b, holds)
}

proof fn session_passes_on(
  operations: [Operation],
  previous: [Size?],
  a: Int,
  b: Int,
  holds: fn(Int) -> Bool,
) {
  require are_previous(previous, operations), in_order(operations, a, b), holds(a)
  require every at, found in previous {
    if found is some(last) and holds(last) { holds(at) }
  }

  decreases b - a

  claim holds(b)

  if previous[b] is some(last) and a < last {
    session_passes_on(operations, previous, a, last, holds)
  }
}

pub fn Order.size(self) -> Size { @origins.size }

// Whether a client's own order puts `a` before `b`.
pub fn Order.is_in_order(self, a: Size, b: Size) -> Bool {
  a < b and @clients[a] == @clients[b] and not @timed_out[a]
}

// Whether `later` is the same write, or a later one in its lane to that key.
pub fn Order.is_or_replaces(self, later: Int, write: Int) -> Bool {
  0 <= write <= later < @size() and @lanes[write] == @lanes[later] and @keys[write] == @keys[later]
}

// Whether two writes are in one lane, and to one key.
pub fn Order.are_alike(self, a: Size, b: Size) -> Bool {
  a < @size() and b < @size() and @lanes[a] == @lanes[b] and @keys[a] == @keys[b]
}

// Whether this is a write, and not one that timed out and that nobody read.
pub fn Order.took_effect(self, position: Size) -> Bool {
  proved require position < @size()

  claim result == took_effect(@operations, position)

  @origins[position] is :own
    and not (@timed_out[position] and @readers.successors(position).is_empty())
}

// The writes that took effect at a read's key.
pub fn Order.writes_to_key_of(self, read: Size) -> List<Size> {
  proved require read < @size()

  claim every write in result {
    took_effect(@operations, write) and same_key(@operations, read, write)
  }

  claim every write in 0..@size() {
    if took_effect(@operations, write) and same_key(@operations, read, write) { result.has(write) }
  }

  claim if result.first() is some(first) {
    every write in result { first <= write }
  }

  var writes = List<Size>()
  for position, key in @keys {
    if key == @keys[read] and @took_effect(position) { writes.push(position) }
  }

  writes
}
