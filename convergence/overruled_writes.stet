// Finds what each write overrules: the other writes to its key that a read of it had seen.

import ../checker/batches { are_by_key, split_by_key }
import ../checker/causes { is_or_leads_to, is_source, leads_to, took_effect }
import ../checker/history { max_operations }
import ../checker/horizons { Horizon, are_horizons, is_lane }
import ../checker/order { Order }
import ../checker/picks { Picks, max_picks }
import ../checker/reach { Reach, are_few_writes }
import ../checker/walk { BatchSearch, walk_batches }
import ./groups { Groups }
import ./overruling { only_overrules }
import ./promises { is_final }

// Returns the fields `overruled` and `groups` of Demands, which says what they hold.
pub fn find_overruled(order: Order) -> (List<List<u32>>, Groups) {
  claim are_overruled(result.0, result.1, order)
  claim every loser in 0..order.size() { is_accounted_for(result.0, result.1, order, loser) }
  claim never panics

  var search = Overruled { losers: List.filled(order.size(), []), groups: Groups(order.size()) }
  walk_batches(order, edit search)
  (search.losers, search.groups)
}

pub spec fn are_overruled(overruled: [List<u32>], groups: Groups, order: Order) -> Bool {
  overruled.size == groups.operation_count() == order.size()
    and every winner, losers in overruled { are_losers(losers, groups, order, winner) }
}

spec fn are_losers(losers: [u32], groups: Groups, order: Order, winner: Int) -> Bool {
  every group in losers {
    group < groups.count() and every loser in 0..order.size() {
      if groups.has(group, loser) { only_overrules(order.operations, winner, loser) }
    }
  }
}

pub spec fn is_accounted_for(
  overruled: [List<u32>],
  groups: Groups,
  order: Order,
  loser: Int,
) -> Bool {
  every winner, losers in overruled { covers(losers, groups, order, winner, loser) }
}

spec fn covers(losers: [u32], groups: Groups, order: Order, winner: Int, loser: Int) -> Bool {
  if only_overrules(order.operations, winner, loser) { leads_to_any(losers, groups, order, loser) }
}

// The write is in one of these groups, or leads to one that is.
spec fn leads_to_any(losers: [u32], groups: Groups, order: Order, write: Int) -> Bool {
  any group in losers {
    any listed in 0..order.size() {
      groups.has(group, listed) and is_or_leads_to(order.operations, write, listed)
    }
  }
}

// For each write, the groups of writes that it overrules in the batches so far.
data Overruled { losers: List<List<u32>>, groups: Groups, batches: Size = 0 }

Overruled is BatchSearch {
  spec fn is_for(self, order: Order) -> Bool {
    are_overruled(@losers, @groups, order)
      and every losers in @losers { losers.size <= max_picks * @batches }
  }

  spec fn has_searched(self, order: Order, write: Int) -> Bool {
    is_accounted_for(@losers, @groups, order, write)
  }

  spec fn batches_kept(self) -> Int { @batches }

  // Adds to each write's list the last of these that it overrules.
  fn search_one_lane(edit self, order: Order, writes: [Size], horizons: [Horizon]) {
    by_key = split_by_key(order, writes)
    for winner in 0..order.size() {
      invariant are_overruled(@losers, @groups, order)

      // The lists only grow, so what earlier batches found is kept.
      invariant every at, was in old @losers {
        was.is_prefix_of(@losers[at]) and @losers[at].size <= was.size + Int(at < winner)
      }

      // The winners so far have all that they overrule in this lane.
      invariant every at in 0..winner {
        every loser in writes { covers(@losers[at], @groups, order, at, loser) }
      }

      loser = last_overruled(order, winner, by_key, horizons, proof_only(writes)) else continue
      @losers[winner].push(loser)
    }

    @batches += 1
  }

  // Writes that overrule the same ones share their groups.
  fn search_several_lanes(edit self, order: Order, reach: Reach) {
    var known = Map<Picks, List<u32>>()
    for winner in 0..order.size() {
      invariant are_overruled(@losers, @groups, order) and @groups.extends(old @groups)
      invariant every at, was in old @losers {
        was.is_prefix_of(@losers[at])
          and @losers[at].size <= was.size + max_picks * Int(at < winner)
      }

      invariant known.size <= winner
        and every picks, losers in known { stand_for(losers, @groups, order, reach.writes, picks) }
      invariant every at in 0..winner {
        every loser in reach.writes { covers(@losers[at], @groups, order, at, loser) }
      }

      picks = overruled_by(order, winner, reach)
      if picks.is_empty() { continue }
      if not known.has(picks) {
        known[picks] = groups_for(order, reach.writes, picks, edit @groups)
      }

      @losers[winner].extend(known[picks])
    }

    @batches += 1
  }
}

// The last of one lane's writes that `winner` overrules, unless that one leads to it. `by_key`
// has that lane's writes, and `horizons` are that lane's.
fn last_overruled(
  order: Order,
  winner: Size,
  by_key: Map<Size, List<Size>>,
  horizons: [Horizon],
  writes: ProofOnly<List<Size>>,
) -> u32? {
  proved require winner < order.size()
  proved require is_lane(writes, order) and are_horizons(horizons, order, writes)
  proved require every write in writes { took_effect(order.operations, write) }
  proved require are_by_key(by_key, writes, order)

  claim if result is some(last) {
    last < order.size() and only_overrules(order.operations, winner, last)
  }

  claim every loser in writes {
    if only_overrules(order.operations, winner, loser) {
      result is some(last) and is_or_leads_to(order.operations, loser, last)
    }
  }

  claim never panics

  past_end = horizons[order.components[winner]].past_end
  seen_end = seen_by_readers(order, winner, horizons, writes)

  // It only overrules what a read of it had seen, and what doesn't lead to it.
  prove every loser in writes {
    only_overrules(order.operations, winner, loser)
      == (order.keys[loser] == order.keys[winner] and past_end <= loser < seen_end)
  }

  if seen_end <= past_end { return none }
  rivals = try by_key.get(order.keys[winner])
  last = try rivals.get(rivals.partition_point(write => write < seen_end) - 1)
  prove every loser in rivals {
    if loser < seen_end { is_or_leads_to(order.operations, loser, last) }
  }

  // Any position fits in a u32.
  prove last < order.size() <= max_operations
  if last >= past_end { u32(last) } else { none }
}

// Of one lane's writes, those before this position lead to a read of `winner`, or else all do if
// it has a final read. `horizons` are that lane's.
fn seen_by_readers(
  order: Order,
  winner: Size,
  horizons: [Horizon],
  writes: ProofOnly<List<Size>>,
) -> Size {
  proved require winner < order.size()
  proved require are_horizons(horizons, order, writes)
  proved require every write in writes { took_effect(order.operations, write) }

  claim every write in writes {
    (write < result) == any read in 0..order.size() {
      is_source(order.operations, winner, read)
        and (is_final(order.operations, read) or leads_to(order.operations, write, read))
    }
  }

  claim never panics

  var end: Size = 0
  reads = order.readers.successors(winner)
  for done, read in reads {
    invariant every at in 0..done { not order.finals[reads[at]] }
    invariant every write in writes {
      (write < end) == any at in 0..done { leads_to(order.operations, write, reads[at]) }
    }

    if order.finals[read] { return order.size() }
    end = max(end, horizons[order.components[read]].past_end)
  }

  end
}

fn groups_for(order: Order, writes: [Size], picks: Picks, edit groups: Groups) -> List<u32> {
  proved require are_few_writes(writes, order) and groups.operation_count() == order.size()

  claim groups.extends(old groups) and stand_for(result, groups, order, writes, picks)
  claim never panics

  groups.add(last_of_each_lane(order, writes, picks))
}

// These groups have only picked writes, and any other that's picked leads to one of those.
spec fn stand_for(
  losers: [u32],
  groups: Groups,
  order: Order,
  writes: [Size],
  picks: Picks,
) -> Bool {
  losers.size <= max_picks
    and (every group in losers {
      group < groups.count() and every member in 0..order.size() {
        if groups.has(group, member) {
          any index, write in writes { picks.has(index) and write == member }
        }
      }
    })
    and every index, write in writes {
      if picks.has(index) { leads_to_any(losers, groups, order, write) }
    }
}

// Those of the few writes that `winner` overrules, and that don't lead to it.
fn overruled_by(order: Order, winner: Size, reach: Reach) -> Picks {
  proved require winner < order.size()
  proved require identical(reach.order, order)

  claim every index, loser in reach.writes {
    result.has(index) == only_overrules(order.operations, winner, loser)
  }

  claim never panics

  rivals = reach.at_key_of(order, winner).difference(reach.leading_to(order, winner))
  if rivals.is_empty() { return rivals }

  var seen = Picks()
  reads = order.readers.successors(winner)
  for done, read in reads {
    invariant every at in 0..done { not order.finals[reads[at]] }
    invariant every index, write in reach.writes {
      seen.has(index) == any at in 0..done { leads_to(order.operations, write, reads[at]) }
    }

    if order.finals[read] { return rivals }
    seen = seen.union(reach.leading_to(order, read))
  }

  rivals.intersection(seen)
}

// The picked writes, apart from any that the next one replaces in its lane.
fn last_of_each_lane(order: Order, writes: [Size], picks: Picks) -> List<u32> {
  proved require are_few_writes(writes, order)

  claim result.size <= max_picks
  claim every last in result {
    any index, write in writes { picks.has(index) and write == last }
  }

  claim every index, write in writes {
    if picks.has(index) {
      any last in result { is_or_leads_to(order.operations, write, last) }
    }
  }

  claim never panics

  var lasts = List<u32>()
  for index, write in reverse writes {
    if not picks.contains(index) { continue }
    if lasts.last() is some(next) and order.is_or_replaces(next, write) { continue }
    lasts.push(u32(write))
  }

  lasts.reversed()
}
