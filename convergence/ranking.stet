// Tries to rank a history's operations from the bottom up, by a depth-first search. It only gets
// stuck if the demands go around in a loop.

import /checker/order { Order }
import ./demands { Demands }

// Returns none if a ranking meets all the demands. Otherwise returns a write that has to rank below
// itself, and is the earliest cause in its loop. The history can't have a cycle.
//
// The search ranks an operation's causes before it turns to what that overrules. So no loop comes
// back to this write by a chain, and the loop that was found has at most one overruling by each
// client. That bounds the searches that it takes to explain the shortest.
pub fn find_loop_start(order: Order, demands: Demands) -> Size? {
  var search = Search { marks: List.filled(order.size(), :unvisited) }
  for position in 0..order.size() {
    if search.marks[position] is not :unvisited { continue }
    depth = search.explore(demands, position) else continue
    return search.path[depth..].min_by(frame => order.components[frame.position])?.position
  }

  none
}

// An open operation is on the search's path.
type Mark = unvisited | open(depth: Size) | ranked(rank: Size)

// The first `done` operations that are directly below this one have been ranked.
data Frame { position: Size, done: Size }

type Search { marks: List<Mark>, path: List<Frame> = [], ranked_count: Size = 0 }

// Ranks an operation and all that are below it, or else returns the depth that the path loops back
// to.
fn Search.explore(edit self, demands: Demands, position: Size) -> Size? {
  @enter(position)
  while @path.last() is some(frame) {
    below = demands.below(frame.position, frame.done) else {
      @leave()
      continue
    }

    match @marks[below] {
      :unvisited => @enter(below)
      :open(depth) => return depth
      :ranked(_) => @path[@path.size - 1].done += 1
    }
  }

  none
}

fn Search.enter(edit self, position: Size) {
  @marks[position] = :open(@path.size)
  @path.push(Frame { position, done: 0 })
}

fn Search.leave(edit self) {
  @marks[@path[@path.size - 1].position] = :ranked(@ranked_count)
  @ranked_count += 1
  @path.truncate(@path.size - 1)
}
