// Searches backward from a write for the loop with the fewest overrulings. A chain costs nothing.

import ../checker/causes { Length, is_or_leads_to, leads_to }
import ../checker/history { Operation }
import ./demands { Demands }
import ./overruling {
  climbs, has_no_loop_below, is_at_or_below, is_loop_start, only_overrules, overrules,
}

pub data Overruling { loser: Size, winner: Size }

// The operation leads to the loser, or is it. It takes `count` overrulings to get from there to the
// start, and this is the first.
data Arrival { by: Overruling, count: Size }

// Each winner leads to the next loser, or is it. So does `start` to the first loser.
pub spec fn go_up_from(overrulings: [Overruling], start: Int, operations: [Operation]) -> Bool {
  every at, each in overrulings {
    only_overrules(operations, each.winner, each.loser)
      and is_or_leads_to(
        operations,
        if at == 0 { start } else { overrulings[at - 1].winner },
        each.loser,
      )
  }
}

// The overrulings of a loop from `start`, which is the last winner.
pub fn shortest_loop(demands: Demands, start: Size) -> List<Overruling> {
  proved require start < demands.order.size() and is_loop_start(demands.order.operations, start)

  claim go_up_from(result, start, demands.order.operations)
  claim result.last() is some(last) and last.winner == start
  claim has_no_loop_below(demands.order.operations, start, result.size)
  claim result.size <= demands.order.size() + 1
  claim never panics
  claim terminates

  var search = Search {
    arrivals: List.filled(demands.causes.size, none),
    frontier: [start],
    demands: proof_only(demands),
    start: proof_only(start),
  }

  var count: Size = 0
  while search.arrivals[start] is none {
    invariant identical(search.demands, demands)
      and search.start == start
      and search.has_finished(count)
    invariant count + search.unreached_count() + min(search.frontier.size, 1)
      <= demands.order.size() + 1
    invariant if search.arrivals[start] is some(arrival) { arrival.count == count }
    decreases demands.order.size() + 1 - count

    proof search.goes_on(count)
    if search.frontier.is_empty() { panic("a loop passes through the start") }
    count += 1
    search.add_losers(demands, count)
    search.add_causes(demands, proof_only(count))
  }

  prove every fewer in 1..count { not climbs(demands.order.operations, start, start, fewer) } by {
    search.climb_is_found(count, start, 0, fewer)
  }

  var overrulings: List<Overruling> = [search.arrival_at(start).by]
  for done in 1..count {
    invariant overrulings.size == done and go_up_from(overrulings, start, demands.order.operations)
    invariant search.takes(overrulings[done - 1].winner, count - done)

    overrulings.push(search.arrival_at(overrulings[done - 1].winner).by)
  }

  overrulings
}

type Search {
  arrivals: List<Arrival?>,

  // The operations that took the most overrulings so far.
  frontier: List<Size>,

  demands: ProofOnly<Demands>,
  start: ProofOnly<Size>,
}

// Replaces the frontier with the writes that it overrules.
fn Search.add_losers(edit self, demands: Demands, count: Size) {
  proved require identical(@demands, demands) and count > 0 and @has_finished(count - 1)

  claim @is_at(count) and @extends(Search { ..old self, frontier: [] }, count)
  claim @has_losers_below(count) and @has_causes_below(count)

  winners = replace(edit @frontier, [])
  spec before = self
  var is_added = List.filled(demands.groups.count(), false)
  for done, winner in winners {
    invariant @is_at(count) and @extends(before, count) and @has_groups(is_added, count)
    invariant every at in 0..done { @has_losers_of(winners[at], count) }

    spec outer = self
    groups = demands.overruled[winner]
    for added, group in groups {
      invariant @is_at(count) and @extends(before, count) and @extends(outer, count)
      invariant every at in 0..added { @has_group(groups[at], count) }

      if not is_added[group] { @add_group(demands, group, winner, count) }
      is_added[group] = true
    }
  }
}

fn Search.add_group(edit self, demands: Demands, group: u32, winner: Size, count: Size) {
  proved require identical(@demands, demands) and count > 0 and @is_at(count)
  proved require @takes(winner, count - 1) and demands.overruled[winner].has(group)

  claim @is_at(count) and @extends(old self, count) and @has_group(group, count)

  losers = demands.groups.members(group)
  for added, loser in losers {
    invariant @is_at(count) and @extends(old self, count)
    invariant every at in 0..added { @is_within(losers[at], count) }

    prove demands.groups.has(group, loser) and loser < @arrivals.size
    @arrive(loser, Arrival { by: Overruling { loser, winner }, count })
  }
}

// Adds all that leads to the frontier.
fn Search.add_causes(edit self, demands: Demands, count: ProofOnly<Size>) {
  proved require identical(@demands, demands) and count > 0 and @is_at(count)
  proved require @has_losers_below(count) and @has_causes_below(count)

  claim @has_finished(count) and @extends(old self, count)
  claim terminates

  var done: Size = 0
  while @frontier.get(done) is some(effect) {
    invariant @is_at(count) and @extends(old self, count) and done <= @frontier.size
    invariant every at in 0..done { @has_causes_of(@frontier[at], count) }
    decreases @arrivals.size - done

    spec outer = self
    arrival = @arrival_at(effect)
    causes = demands.causes[effect]
    for added, cause in causes {
      invariant @is_at(count) and @extends(old self, count) and @extends(outer, count)
      invariant every at in 0..added { @is_within(causes[at], count) }

      @arrive(cause, arrival)
    }

    done += 1
  }
}

fn Search.arrive(edit self, position: Size, arrival: Arrival) {
  proved require @is_at(arrival.count) and @is_real(position, arrival)

  claim @is_at(arrival.count) and @extends(old self, arrival.count)
  claim @is_within(position, arrival.count)

  if @arrivals[position] is none {
    @arrivals[position] = arrival
    @frontier.push(position)
  }
}

fn Search.arrival_at(self, position: Size) -> Arrival {
  @arrivals[position] else panic("the search has reached this operation")
}

spec fn Search.count_at(self, at: Int) -> Int? {
  if 0 <= at < @arrivals.size and @arrivals[at] is some(arrival) { arrival.count } else { none }
}

spec fn Search.is_within(self, at: Int, most: Int) -> Bool {
  @count_at(at) is some(count) and count <= most
}

// The search began at the start, with no overrulings, though that isn't among its arrivals.
spec fn Search.takes(self, at: Int, count: Int) -> Bool {
  if count == 0 { at == @start } else { @count_at(at) == count }
}

spec fn Search.unreached_count(self) -> Int { @arrivals.count(arrival => arrival is none) }

spec fn Search.is_real(self, at: Int, arrival: Arrival) -> Bool {
  0 <= at < @arrivals.size
    and arrival.count > 0
    and is_or_leads_to(@demands.order.operations, at, arrival.by.loser)
    and only_overrules(@demands.order.operations, arrival.by.winner, arrival.by.loser)
    and @takes(arrival.by.winner, arrival.count - 1)
}

// No arrival took more than this many overrulings, and the frontier has those that took them all.
spec fn Search.is_at(self, count: Int) -> Bool {
  @start < @arrivals.size == @demands.order.size()
    and (count == 0 or @frontier.size + @unreached_count() <= @arrivals.size)
    and (count > 0 or @frontier.has(@start))
    and (every at in @frontier { @takes(at, count) })
    and every at, arrival in @arrivals {
      if arrival is some(found) {
        @is_real(at, found)
          and (found.count < count or (found.count == count and @frontier.has(at)))
      }
    }
}

// It has only added arrivals, of this many overrulings.
spec fn Search.extends(self, before: Search, count: Int) -> Bool {
  identical(@demands, before.demands)
    and @start == before.start
    and @arrivals.size == before.arrivals.size
    and before.frontier.is_prefix_of(@frontier)
    and @frontier.size + @unreached_count() == before.frontier.size + before.unreached_count()
    and every at, was in before.arrivals {
      @arrivals[at] == was or (was is none and @count_at(at) == count)
    }
}

spec fn Search.has_causes_of(self, at: Int, count: Int) -> Bool {
  0 <= at < @demands.causes.size and every cause in @demands.causes[at] { @is_within(cause, count) }
}

spec fn Search.has_losers_of(self, at: Int, count: Int) -> Bool {
  0 <= at < @demands.overruled.size
    and every group in @demands.overruled[at] { @has_group(group, count) }
}

spec fn Search.has_group(self, group: u32, count: Int) -> Bool {
  every member in 0..@arrivals.size {
    if @demands.groups.has(group, member) { @is_within(member, count) }
  }
}

spec fn Search.has_groups(self, is_added: [Bool], count: Int) -> Bool {
  is_added.size == @demands.groups.count() and every group: u32 {
    if group < is_added.size and is_added[group] { @has_group(group, count) }
  }
}

spec fn Search.has_causes_below(self, limit: Int) -> Bool {
  every at, arrival in @arrivals {
    if arrival is some(found) and found.count < limit { @has_causes_of(at, found.count) }
  }
}

spec fn Search.has_losers_below(self, limit: Int) -> Bool {
  (limit <= 0 or @has_losers_of(@start, 1)) and every at, arrival in @arrivals {
    if arrival is some(found) and found.count < limit { @has_losers_of(at, found.count + 1) }
  }
}

// It has reached all that takes this many overrulings or fewer.
spec fn Search.has_finished(self, count: Int) -> Bool {
  @is_at(count) and @has_causes_below(count + 1) and @has_losers_below(count)
}

proof fn Search.reaches_causes(self, limit: Int, b: Int, count: Int) {
  require @has_finished(limit), @is_within(b, count)

  claim every a in 0..@arrivals.size {
    if is_or_leads_to(@demands.order.operations, a, b) { @is_within(a, count) }
  }

  prove every a in 0..@arrivals.size {
    if leads_to(@demands.order.operations, a, b) { @is_within(a, count) }
  } by {
    @demands.passes_down(a, b, at => @is_within(at, count))
  }
}

proof fn Search.reaches_loser(self, limit: Int, winner: Int, loser: Int, count: Int) {
  require @has_finished(limit), @has_losers_of(winner, count)
  require only_overrules(@demands.order.operations, winner, loser)

  claim @is_within(loser, count)

  prove every listed in 0..@arrivals.size {
    if @is_within(listed, count) and is_or_leads_to(@demands.order.operations, loser, listed) {
      @is_within(loser, count)
    }
  } by {
    @reaches_causes(limit, listed, count)
  }
}

// The search can't run out of operations before it's back at the start.
proof fn Search.goes_on(self, limit: Int) {
  require @has_finished(limit), limit >= 0, is_loop_start(@demands.order.operations, @start)

  claim if @frontier.is_empty() { @is_within(@start, limit) }

  operations = @demands.order.operations
  if @frontier.is_empty() and not @is_within(@start, limit) {
    prove every from in 0..operations.size {
      every to in 0..operations.size {
        if @is_within(to, limit)
            and (leads_to(operations, from, to) or overrules(operations, to, from)) {
          @is_within(from, limit)
        }
      }
    } by {
      @reaches_causes(limit, to, limit)
      if not leads_to(operations, from, to) { @reaches_loser(limit, to, from, limit) }
    }

    prove every loser in 0..operations.size {
      not (is_at_or_below(operations, @start, loser) and overrules(operations, @start, loser))
    } by {
      overruling.is_passed_up(operations, @start, loser, at => not @is_within(at, limit))

      // The search began with the writes that the start overrules.
      if only_overrules(operations, @start, loser) { @reaches_loser(limit, @start, loser, 1) }
    }
  }
}

// If the start climbs to `b`, and the search reached that, then it reached the start in time.
proof fn Search.climb_is_found(self, limit: Int, b: Int, taken: Int, more: Int) {
  require @has_finished(limit), is_loop_start(@demands.order.operations, @start)
  require if taken == 0 { b == @start and more > 0 } else { @is_within(b, taken) }
  require taken >= 0, more >= 0, taken + more <= limit
  decreases more

  claim if climbs(@demands.order.operations, @start, b, more) { @is_within(@start, taken + more) }

  operations = @demands.order.operations
  if taken > 0 { @reaches_causes(limit, b, taken) }
  if more > 0 {
    prove every winner in 0..operations.size {
      every loser in 0..operations.size {
        if climbs(operations, @start, loser, more - 1)
            and overrules(operations, winner, loser)
            and is_or_leads_to(operations, winner, b) {
          @is_within(@start, taken + more)
        }
      }
    } by {
      if taken == 0 {
        // Nothing that the start climbs to can lead back to it.
        overruling.climb_is_below(operations, @start, loser, Length { links: more - 1 })
        overruling.loser_is_below(operations, winner, loser)
        overruling.climbs_join(operations, @start, loser, winner)
        prove winner == @start and not leads_to(operations, loser, winner)
      }

      if not leads_to(operations, loser, winner) { @reaches_loser(limit, winner, loser, taken + 1) }
      @climb_is_found(limit, loser, taken + 1, more - 1)
    }
  }
}
