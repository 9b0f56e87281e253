// A slow and plain checker, written from the definitions. It shares only the types with the
// package.

import causal { Guarantee, Operation }

// `distances[a][b]` is the fewest links in a chain from a to b, of at least one link.
pub type Model { operations: List<Operation>, distances: List<List<Int?>> = [] }

pub fn Model.new(operations: [Operation]) -> Model {
  var model = Model { operations }
  all = model.all()
  var distances = all.map(a => all.map(b => {
    if model.in_order(a, b) or model.is_read_by(a, b) { some(1) } else { none }
  }))

  for via in all {
    for a in all {
      first = distances[a][via] else continue
      for b in all {
        total = first + (distances[via][b] else continue)
        distances[a][b] = min(total, distances[a][b] else total)
      }
    }
  }

  Model { operations, distances }
}

fn Model.all(self) -> List<Int> { List.filled_by(@operations.size, position => position) }
fn Model.is_write(self, a: Int) -> Bool { @operations[a].action is :write(_) }

// A write that timed out only counts if it was read.
fn Model.is_counted_write(self, a: Int) -> Bool {
  @is_write(a) and (not @operations[a].is_timed_out or @all().any(read => @is_read_by(a, read)))
}

fn Model.same_key(self, a: Int, b: Int) -> Bool { @operations[a].key == @operations[b].key }
fn Model.leads_to(self, a: Int, b: Int) -> Bool { @distances[a][b] is not none }

// A client didn't wait for a write that timed out, so nothing that it did next has to follow that.
pub fn Model.in_order(self, a: Int, b: Int) -> Bool {
  was_answered = not (@is_write(a) and @operations[a].is_timed_out)
  a < b and @operations[a].client == @operations[b].client and was_answered
}

pub fn Model.is_read_by(self, write: Int, read: Int) -> Bool {
  @operations[write].action is :write(value)
    and @operations[read].action == :read(value)
    and @same_key(write, read)
}

pub fn Model.source(self, read: Int) -> Int? {
  @all().find_where(write => @is_read_by(write, read))
}

fn Model.is_older(self, a: Int, b: Int) -> Bool {
  if @in_order(a, b) { return true }
  @leads_to(a, b) and not @leads_to(b, a)
}

// The writes to a read's key that are newer than what it returned.
pub fn Model.newer_writes(self, read: Int) -> List<Int> {
  writes = @all().filter(write => @same_key(write, read) and @is_counted_write(write))
  if @operations[read].action == :read(none) { return writes }
  source = @source(read) else return []
  writes.filter(write => @is_older(source, write))
}

// Whether the client that made the operation `at` had read this write before then.
fn Model.had_read(self, at: Int, write: Int) -> Bool {
  @all().any(read => @in_order(read, at) and @is_read_by(write, read))
}

// Whether a read's client had read a write that has to come after some other, as `must_precede`
// says, and then missed that other write or went back to it.
fn Model.sees_out_of_order(self, read: Int, must_precede: fn(Int, Int) -> Bool) -> Bool {
  newer = @newer_writes(read)
  source = @source(read)
  @all().filter(write => @had_read(read, write)).any(seen => {
    newer.any(write => must_precede(write, seen))
      or (source is some(write) and must_precede(write, seen) and newer.has(seen))
  })
}

// Whether this operation is a read that breaks the guarantee.
pub fn Model.breaks(self, read: Int, guarantee: Guarantee) -> Bool {
  match guarantee {
    :read_your_writes => @newer_writes(read).any(write => @in_order(write, read))
    :monotonic_reads => @newer_writes(read).any(write => @had_read(read, write))
    :monotonic_writes => @sees_out_of_order(read, (a, b) => @in_order(a, b))
    :writes_follow_reads => @sees_out_of_order(read, (a, b) => @had_read(b, a))
    :no_invented_values => @operations[read].action is :read(some(_)) and @source(read) is none
    :no_cycles => @source(read) is some(write) and @leads_to(read, write)
    :no_stale_reads => @newer_writes(read).any(write => @leads_to(write, read))
    :causal_consistency =>
      [Guarantee.no_invented_values, :no_cycles, :no_stale_reads].any(part => @breaks(read, part))
  }
}

pub fn Model.first_to_break(self, guarantee: Guarantee) -> Int? {
  @all().find_where(read => @breaks(read, guarantee))
}

// The fewest links in a cycle through this read and its write.
pub fn Model.cycle_links(self, read: Int) -> Int? { 1 + try @distances[read][try @source(read)] }

// The fewest links that show that this read is stale.
pub fn Model.stale_links(self, read: Int) -> Int? {
  source = @source(read)
  lengths = @newer_writes(read).filter_map(write => {
    to_write = if source is some(start) { try @distances[start][write] } else { 0 }
    some(to_write + try @distances[write][read])
  })

  lengths.min()
}

// The fewest links that show that this read breaks a session guarantee. It tries every way to walk
// the guarantee's own links to the read.
pub fn Model.session_links(self, read: Int, guarantee: Guarantee) -> Int? {
  shape = ["o", "ro", "oro", "roro"][Int(guarantee)]
  source = @source(read)
  var lengths = List<Int>()
  for write in @newer_writes(read) {
    if @has_walk(write, shape, read) {
      to_write = if source is some(start) { try @distances[start][write] } else { 0 }
      lengths.push(to_write + shape.size)
    }

    // The links may also begin at the value that was read, and pass through the newer write.
    if source is some(start)
        and shape.strip_suffix("ro") is some(first_part)
        and @has_walk(start, first_part, write)
        and @has_walk(write, "ro", read) {
      lengths.push(shape.size)
    }
  }

  lengths.min()
}

// In a shape, `o` is a link of client order and `r` is a read of a write.
fn Model.has_walk(self, from: Int, shape: Str, to: Int) -> Bool {
  link = shape.get(0) else return from == to
  @all().any(next => {
    is_link = if link == 'o' { @in_order(from, next) } else { @is_read_by(from, next) }
    is_link and @has_walk(next, shape[1..], to)
  })
}

// The fewest links in a chain from a to b.
pub fn Model.distance(self, a: Int, b: Int) -> Int? { @distances[a][b] }

pub fn Model.writes(self) -> List<Int> { @all().filter(write => @is_counted_write(write)) }
fn Model.reads(self) -> List<Int> { @all().filter(read => not @is_write(read)) }
pub fn Model.final_reads(self) -> List<Int> { @reads().filter(read => @operations[read].is_final) }

// The first final read that differs from its key's first, after that one.
pub fn Model.disagreement(self) -> (Int, Int)? {
  for read in @final_reads() {
    first = try @final_reads().first_where(other => @same_key(other, read))
    if @operations[first].action != @operations[read].action { return (first, read) }
  }

  none
}

// A final read that returned no write's value loses all the writes to its key.
pub fn Model.lost_writes(self, read: Int) -> List<Int> {
  if @source(read) is not none { return @newer_writes(read) }
  @writes().filter(write => @same_key(write, read))
}

pub fn Model.first_to_lose(self) -> Int? {
  @final_reads().first_where(read => not @lost_writes(read).is_empty())
}

pub fn Model.keys_without_final_read(self) -> List<Text> {
  writes = @writes().filter(write => not @final_reads().any(read => @same_key(write, read)))
  Set.of(writes.map(write => @operations[write].key)).keys()
}

fn Model.has_seen(self, read: Int, write: Int) -> Bool {
  @same_key(write, read) and (@operations[read].is_final or @leads_to(write, read))
}

// Tries every way to rank the other writes above these, which are listed from the lowest up.
pub fn Model.has_ranking(self, lowest: [Int] = []) -> Bool {
  if lowest.size == @writes().size { return @explains_reads(lowest) }
  rest = @writes().filter(write => not lowest.has(write))
  rest.any(next => not rest.any(write => @leads_to(write, next)) and @has_ranking(lowest + [next]))
}

fn Model.explains_reads(self, ranking: [Int]) -> Bool {
  @reads().all(read => match ranking.last_where(write => @has_seen(read, write)) {
    none => @operations[read].action is :read(none)
    some(highest) => @is_read_by(highest, read)
  })
}

// Of all the loops through this write, the fewest reasons that rest on what a read returned.
pub fn Model.fewest_reasons(self, start: Int) -> Int? {
  (writes, reads) = (@writes(), @reads())
  var reached: List<Int> = [start]
  for count in 1..=writes.size {
    losers = writes.filter(write => reached.any(at => at == write or @leads_to(at, write)))
    reached = reads.filter_map(read => {
      winner = try @source(read)
      if losers.any(loser => loser != winner and @has_seen(read, loser)) { winner } else { none }
    })

    if reached.any(winner => winner == start or @leads_to(winner, start)) { return count }
  }

  none
}
