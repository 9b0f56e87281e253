// Searches backward from a write for the loop with the fewest overrulings. A chain costs nothing.

import ./demands { Demands }

pub data Overruling { loser: Size, winner: Size }

// The operation leads to the loser, or is it. It takes `count` overrulings to get from there to the
// start, and this is the first.
data Arrival { by: Overruling, count: Size }

// Each winner leads to the next loser, or is it. So does `start` to the first loser, and it's the
// last winner.
pub fn shortest_loop(demands: Demands, start: Size) -> List<Overruling> {
  var search = Search { arrivals: List.filled(demands.causes.size, none), frontier: [start] }
  var count: Size = 0
  while search.arrivals[start] is none {
    if search.frontier.is_empty() { panic("a loop passes through the start") }
    count += 1
    search.add_losers(demands, count)
    search.add_causes(demands)
  }

  var overrulings: List<Overruling> = [search.arrival_at(start).by]
  for _ in 1..count {
    overrulings.push(search.arrival_at(overrulings[overrulings.size - 1].winner).by)
  }

  overrulings
}

// The frontier has the operations that took the most overrulings so far.
type Search { arrivals: List<Arrival?>, frontier: List<Size> }

// Replaces the frontier with the writes that it overrules.
fn Search.add_losers(edit self, demands: Demands, count: Size) {
  for winner in replace(edit @frontier, []) {
    for loser in demands.overruled[winner] {
      @arrive(loser, Arrival { by: Overruling { loser, winner }, count })
    }
  }
}

// Adds all that leads to the frontier.
fn Search.add_causes(edit self, demands: Demands) {
  var done: Size = 0
  while @frontier.get(done) is some(effect) {
    arrival = @arrival_at(effect)
    for cause in demands.causes[effect] { @arrive(cause, arrival) }
    done += 1
  }
}

fn Search.arrive(edit self, position: Size, arrival: Arrival) {
  if @arrivals[position] is none {
    @arrivals[position] = arrival
    @frontier.push(position)
  }
}

fn Search.arrival_at(self, position: Size) -> Arrival {
  @arrivals[position] else panic("the search has reached this operation")
}
