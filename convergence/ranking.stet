// Tries to rank a history's operations from the bottom up, by a depth-first search. It only gets
// stuck if the demands go around in a loop.

import ../checker/causes { leads_to }
import ../checker/order { Order }
import ./demands { Demands }
import ./overruling { has_no_cycles, is_at_or_below, is_loop_start, meets_demands, overrules }

// Returns none if a ranking meets all the demands. Otherwise returns a write that has to rank below
// itself, and is the earliest cause in its loop. The history can't have a cycle.
//
// The search ranks an operation's causes before it turns to what that overrules. So no loop comes
// back to this write by a chain, and the loop that was found has at most one overruling by each
// lane. That bounds the searches that it takes to explain the shortest.
pub fn find_loop_start(order: Order, demands: Demands) -> Size? {
  proved require identical(demands.order, order) and has_no_cycles(order.operations)

  claim if result is some(start) {
    start < order.size() and is_loop_start(order.operations, start)
  }

  claim if result is none {
    any ranks: List<Size> { meets_demands(ranks, order.operations) }
  }

  claim never panics
  claim terminates

  var search = Search {
    marks: List.filled(order.size(), :unvisited),
    passed: List.filled(demands.groups.count(), 0),
  }

  for position in 0..order.size() {
    if search.marks[position] is not :unvisited { continue }
    depth = search.explore(demands, position) else continue
    start = depth
      + (search.path[depth..].find_min_by(frame => order.components[frame.position])
        else panic("the path has a frame at that depth"))
    proof earliest_starts_a_loop(search, demands, depth, start)
    return search.path[start].position
  }

  proof ranks_meet_demands(search, demands)
  none
}

// An open operation is on the search's path.
type Mark = unvisited | open(depth: Size) | ranked(rank: Size)

// The first `done` groups that are directly below this one have been ranked.
data Frame { position: Size, done: Size }

type Search {
  marks: List<Mark>,

  // By group, how many of its first members are known to be ranked.
  passed: List<Size>,

  path: List<Frame> = [],
  ranked_count: Size = 0,
}

spec fn Search.is_for(self, demands: Demands) -> Bool {
  are_ranks(@marks, demands, @ranked_count)
    and are_passed(@passed, @marks, demands)
    and @ranked_count + @path.size + @unvisited_count() == @marks.size
    and (every at, mark in @marks {
      if mark is :open(depth) { depth < @path.size and @path[depth].position == at }
    })
    and (every depth, frame in @path {
      frame.position < @marks.size
        and @marks[frame.position] == :open(depth)
        and has_ranked(@marks, demands, frame)
    })
    and every depth in 1..@path.size { points_to(@path[depth - 1], demands, @path[depth].position) }
}

spec fn Search.unvisited_count(self) -> Int { @marks.count(mark => mark is :unvisited) }

// No two operations tie, and whatever is directly below a ranked one has a lower rank.
spec fn are_ranks(marks: [Mark], demands: Demands, count: Int) -> Bool {
  marks.size == demands.order.size()
    and (every at, mark in marks {
      if mark is :ranked(rank) {
        rank < count
          and (every cause in demands.causes[at] { has_rank_below(marks, cause, rank) })
          and every group in demands.overruled[at] {
            every loser in 0..marks.size {
              if demands.groups.has(group, loser) { has_rank_below(marks, loser, rank) }
            }
          }
      }
    })
    and every a, mark in marks {
      every b, other in marks {
        if mark is :ranked(_) and mark == other { a == b }
      }
    }
}

spec fn has_rank_below(marks: [Mark], at: Int, limit: Int) -> Bool {
  0 <= at < marks.size and marks[at] is :ranked(rank) and rank < limit
}

spec fn is_ranked(marks: [Mark], at: Int) -> Bool {
  0 <= at < marks.size and marks[at] is :ranked(_)
}

spec fn is_group_ranked(marks: [Mark], demands: Demands, group: u32) -> Bool {
  every member in 0..marks.size {
    if demands.groups.has(group, member) { is_ranked(marks, member) }
  }
}

spec fn are_passed(passed: [Size], marks: [Mark], demands: Demands) -> Bool {
  passed.size == demands.groups.count() and every group: u32 {
    if group < passed.size {
      every at, member in demands.groups.members(group) {
        if at < passed[group] { is_ranked(marks, member) }
      }
    }
  }
}

spec fn has_ranked(marks: [Mark], demands: Demands, frame: Frame) -> Bool {
  require frame.position < demands.order.size()

  (causes, losers) = (demands.causes[frame.position], demands.overruled[frame.position])
  frame.done <= causes.size + losers.size
    and (every at, cause in causes {
      if at < frame.done { is_ranked(marks, cause) }
    })
    and every at, group in losers {
      if causes.size + at < frame.done { is_group_ranked(marks, demands, group) }
    }
}

spec fn points_to(frame: Frame, demands: Demands, below: Int) -> Bool {
  frame.position < demands.order.size()
    and demands.below(frame.position, frame.done) is some(group)
    and 0 <= below < demands.order.size()
    and demands.groups.has(group, below)
}

// The last frame points to the one at this depth.
spec fn Search.loops_back(self, demands: Demands, depth: Int) -> Bool {
  0 <= depth < @path.size and points_to(@path[@path.size - 1], demands, @path[depth].position)
}

spec fn Search.left_in_frame(self, demands: Demands) -> Int {
  frame = @path.last() else return 0
  if frame.position >= demands.order.size() { return 0 }
  demands.causes[frame.position].size + demands.overruled[frame.position].size - frame.done
}

// Ranks an operation and all that are below it, or else returns the depth that the path loops back
// to.
fn Search.explore(edit self, demands: Demands, position: Size) -> Size? {
  proved require @is_for(demands) and @path.is_empty()
  proved require position < @marks.size and @marks[position] is :unvisited

  claim @is_for(demands)
  claim if result is some(depth) { @loops_back(demands, depth) } else { @path.is_empty() }
  claim every at, mark in @marks {
    if mark is :unvisited { at != position and (old @marks)[at] is :unvisited }
  }

  claim never panics
  claim terminates

  @enter(position, proof_only(demands))
  while @path.last() is some(frame) {
    invariant @is_for(demands)
    invariant every at, mark in @marks {
      if mark is :unvisited { at != position and (old @marks)[at] is :unvisited }
    }

    decreases (2 * @unvisited_count() + @path.size, @left_in_frame(demands))

    group = demands.below(frame.position, frame.done) else {
      @leave(proof_only(demands))
      continue
    }

    below = @first_unranked(demands, group) else {
      @path[@path.size - 1].done += 1
      continue
    }

    if @marks[below] is :open(depth) { return depth }
    @enter(below, proof_only(demands))
  }

  none
}

fn Search.first_unranked(edit self, demands: Demands, group: u32) -> u32? {
  proved require @marks.size == demands.order.size() and group < demands.groups.count()
  proved require are_passed(@passed, @marks, demands)

  claim identical(self, Search { ..old self, passed: @passed })
    and are_passed(@passed, @marks, demands)
  claim match result {
    some(member) =>
      member < @marks.size and demands.groups.has(group, member) and not is_ranked(@marks, member)
    none => is_group_ranked(@marks, demands, group)
  }

  claim never panics
  claim terminates

  members = demands.groups.members(group)
  while members.get(@passed[group]) is some(member) {
    decreases members.size - @passed[group]

    if @marks[member] is not :ranked(_) { return member }
    @passed[group] += 1
  }

  none
}

fn Search.enter(edit self, position: Size, demands: ProofOnly<Demands>) {
  proved require @is_for(demands) and position < @marks.size and @marks[position] is :unvisited
  proved require if @path.last() is some(frame) { points_to(frame, demands, position) }

  claim @is_for(demands) and @path.size == old @path.size + 1
  claim @unvisited_count() == (old self).unvisited_count() - 1
  claim every at, mark in @marks {
    if mark is :unvisited { at != position and (old @marks)[at] is :unvisited }
  }

  @marks[position] = :open(@path.size)
  @path.push(Frame { position, done: 0 })
}

fn Search.leave(edit self, demands: ProofOnly<Demands>) {
  proved require @is_for(demands) and @path.size > 0 and @left_in_frame(demands) == 0

  claim @is_for(demands) and @path.size == old @path.size - 1
  claim @unvisited_count() == (old self).unvisited_count()
  claim every at, mark in @marks {
    if mark is :unvisited { (old @marks)[at] is :unvisited }
  }

  @marks[@path[@path.size - 1].position] = :ranked(@ranked_count)
  @ranked_count += 1
  @path.truncate(@path.size - 1)
}

// All that leads to a ranked operation, or that it overrules, has a lower rank.
proof fn ranks_rise(marks: [Mark], demands: Demands, count: Int) {
  require are_ranks(marks, demands, count), has_no_cycles(demands.order.operations)

  claim every b, mark in marks {
    every a in 0..marks.size {
      if mark is :ranked(rank)
          and (leads_to(demands.order.operations, a, b)
            or overrules(demands.order.operations, b, a)) {
        has_rank_below(marks, a, rank)
      }
    }
  }

  prove every b, mark in marks {
    every a in 0..marks.size {
      if mark is :ranked(rank) and leads_to(demands.order.operations, a, b) {
        has_rank_below(marks, a, rank)
      }
    }
  } by {
    demands.passes_down(a, b, at => has_rank_below(marks, at, rank_of(mark) + 1))
  }
}

spec fn rank_of(mark: Mark) -> Size {
  if mark is :ranked(rank) { rank } else { 0 }
}

proof fn ranks_meet_demands(search: Search, demands: Demands) {
  require search.is_for(demands), has_no_cycles(demands.order.operations)
  require every mark in search.marks { mark is :ranked(_) }

  claim any ranks: List<Size> { meets_demands(ranks, demands.order.operations) }

  ranks_rise(search.marks, demands, search.ranked_count)
  prove meets_demands(search.marks.map(rank_of), demands.order.operations)
}

proof fn next_is_below(frame: Frame, demands: Demands, next: Int) {
  require points_to(frame, demands, next)

  claim is_at_or_below(demands.order.operations, next, frame.position)

  if frame.done >= demands.causes[frame.position].size {
    overruling.loser_is_below(demands.order.operations, frame.position, next)
  }
}

proof fn path_goes_down(search: Search, demands: Demands, from: Int, to: Int) {
  require search.is_for(demands), 0 <= from <= to < search.path.size
  decreases to - from

  claim is_at_or_below(
    demands.order.operations,
    search.path[to].position,
    search.path[from].position,
  )

  (operations, low) = (demands.order.operations, search.path[to].position)
  if from < to {
    path_goes_down(search, demands, from, to - 1)
    next_is_below(search.path[to - 1], demands, low)
    overruling.climbs_join(
      operations,
      low,
      search.path[to - 1].position,
      search.path[from].position,
    )
  }
}

proof fn earliest_starts_a_loop(search: Search, demands: Demands, depth: Int, start: Int) {
  require search.is_for(demands),
    search.loops_back(demands, depth),
    depth <= start < search.path.size
  require has_no_cycles(demands.order.operations)
  require every at in depth..search.path.size {
    demands.order.components[search.path[start].position]
      <= demands.order.components[search.path[at].position]
  }

  claim is_loop_start(demands.order.operations, search.path[start].position)

  (operations, path, marks) = (demands.order.operations, search.path, search.marks)
  (last, next) = (path.size - 1, if start == path.size - 1 { depth } else { start + 1 })
  (write, loser) = (path[start].position, path[next].position)

  // The next one in the loop isn't a cause, or it would be earlier. So the causes are all ranked.
  prove points_to(path[start], demands, loser) and not leads_to(operations, loser, write)
  prove overrules(operations, write, loser)
  prove every cause in demands.causes[write] { is_ranked(marks, cause) }

  // The rest of the loop goes from it down to the write.
  path_goes_down(search, demands, depth, start)
  if start < last {
    next_is_below(path[last], demands, path[depth].position)
    path_goes_down(search, demands, next, last)
    overruling.climbs_join(operations, write, path[depth].position, path[last].position)
  }

  // Nothing that's above the write can have been ranked, since the write hasn't.
  ranks_rise(marks, demands, search.ranked_count)
  prove every cause in 0..operations.size {
    if leads_to(operations, cause, write) { not is_at_or_below(operations, write, cause) }
  } by {
    demands.passes_down(cause, write, at => at == write or is_ranked(marks, at))
    overruling.is_passed_up(operations, write, cause, at => not is_ranked(marks, at))
  }
}
