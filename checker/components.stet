// Groups the operations that lead to each other, by Tarjan's search. The graph library has this
// search too, but not a proof of it, and every verdict on cycles and stale reads rests on it.

import ./causes { is_or_leads_to }
import ./history { Operation, max_operations }

// What an operation follows directly: its client's previous one, and the write that it read. If it
// has no such cause, it has its own position there.
pub data Causes { previous: Size, source: Size }

// Numbers each operation's component, so that a cause is never in a later one than its effect.
pub fn components_of(
  take causes: List<Causes>,
  operations: ProofOnly<List<Operation>>,
) -> List<u32> {
  proved require are_causes(causes, operations)

  claim result.size == old causes.size
  claim every at, direct in old causes {
    result[direct.previous] <= result[at]
      and result[direct.source] <= result[at]
      and result[at] < result.size
  }

  claim every a in 0..result.size {
    every b in 0..result.size {
      if result[a] == result[b] { is_or_leads_to(operations, a, b) }
    }
  }

  claim never panics
  claim terminates

  size = causes.size
  var search = Search { operations, causes, marks: List.filled(size, :unvisited) }
  for position in 0..size {
    invariant every at in 0..position { search.marks[at] is not :unvisited }

    if search.marks[position] is :unvisited { search.explore(position) }
  }

  search.marks.map(mark => match mark {
    :closed(component) => component
    :unvisited | :open(_) => panic("the search closes every operation")
  })
}

pub spec fn are_causes(causes: [Causes], operations: [Operation]) -> Bool {
  causes.size <= max_operations and every at, direct in causes {
    direct.previous < causes.size
      and direct.source < causes.size
      and is_or_leads_to(operations, direct.previous, at)
      and is_or_leads_to(operations, direct.source, at)
  }
}

// An open operation has a place on the stack, and a closed one has a component.
type Mark = unvisited | open(place: Size) | closed(component: u32)

// The search of the operation at the place `start`. It has found a way down the stack to `low`.
data Frame { start: Size, low: Size }

type Search {
  operations: ProofOnly<List<Operation>>,
  causes: List<Causes>,
  marks: List<Mark>,
  stack: List<Size> = [],
  path: List<Frame> = [],
  component_count: Size = 0,
}
  claim @marks.size == @causes.size and are_causes(@causes, @operations)
  claim @component_count + @stack.size + unvisited_count(@marks) <= @marks.size
  claim every place, at in @stack { at < @marks.size and @marks[at] == :open(place) }
  claim every at, mark in @marks {
    if mark is :open(place) { place < @stack.size and @stack[place] == at }
  }

  // The closed operations' components are right.
  claim every at, mark in @marks {
    if mark is :closed(component) {
      component < @component_count
        and is_closed_by(@marks[@causes[at].previous], component)
        and is_closed_by(@marks[@causes[at].source], component)
    }
  }
  claim every a, mark in @marks {
    every b, other in @marks {
      if mark is :closed(_) and mark == other { is_or_leads_to(@operations, a, b) }
    }
  }

  // Whatever is on the stack leads to all that's below it.
  claim every high in 0..@stack.size {
    every low in 0..high { is_or_leads_to(@operations, @stack[high], @stack[low]) }
  }

  // The frames divide up the stack.
  claim if @path.is_empty() { @stack.is_empty() } else { @path[0].start == 0 }
  claim every depth in 0..@path.size {
    every outer in 0..depth { @path[outer].start < @path[depth].start }
  }
  claim every frame in @path {
    frame.low <= frame.start < @stack.size
      and is_or_leads_to(@operations, @stack[frame.low], @stack[frame.start])
  }

  // The rest of a frame's operations are in its component, and their searches are over.
  claim every depth, frame in @path {
    every place, at in @stack {
      if frame.start < place and (depth == @path.size - 1 or place < @path[depth + 1].start) {
        is_or_leads_to(@operations, @stack[frame.start], at)
          and stays_above(@marks[@causes[at].previous], frame.low)
          and stays_above(@marks[@causes[at].source], frame.low)
      }
    }
  }

spec fn unvisited_count(marks: [Mark]) -> Int { marks.count(mark => mark is :unvisited) }

spec fn is_closed_by(mark: Mark, last: Int) -> Bool {
  mark is :closed(component) and component <= last
}

spec fn stays_above(mark: Mark, low: Int) -> Bool {
  mark is :closed(_) or (mark is :open(place) and place >= low)
}

// Closes an operation and all that lead to it.
fn Search.explore(edit self, position: Size) {
  proved require @path.is_empty() and position < @marks.size and @marks[position] is :unvisited

  claim @operations == old @operations and @causes == old @causes and @path.is_empty()
  claim every at, mark in @marks {
    if mark is :unvisited { at != position and (old @marks)[at] is :unvisited }
  }

  @enter(position)
  while @path.last() is some(frame) {
    decreases 2 * unvisited_count(@marks) + @path.size

    direct = @causes[@stack[frame.start]]
    if @marks[direct.previous] is :unvisited {
      @enter(direct.previous)
    } else if @marks[direct.source] is :unvisited {
      @enter(direct.source)
    } else {
      low = min(@lowest(direct.previous, frame), @lowest(direct.source, frame))
      if low == frame.start { @close() } else { @merge(low) }
    }
  }
}

// How far down the stack this frame can get, counting this cause.
fn Search.lowest(self, cause: Size, frame: Frame) -> Size {
  if @marks[cause] is :open(place) { min(place, frame.low) } else { frame.low }
}

fn Search.enter(edit self, position: Size) {
  proved require position < @marks.size and @marks[position] is :unvisited
  proved require if @path.last() is some(frame) {
    is_or_leads_to(@operations, position, @stack[frame.start])
  }

  claim @operations == old @operations and @causes == old @causes
  claim @path.size == old @path.size + 1
    and unvisited_count(@marks) == unvisited_count(old @marks) - 1
  claim every at, mark in @marks {
    if mark is :unvisited { at != position and (old @marks)[at] is :unvisited }
  }

  place = @stack.size
  @marks[position] = :open(place)
  @stack.push(position)
  @path.push(Frame { start: place, low: place })
}

// The last frame's operation has no unvisited cause, and `low` is as far down as the frame gets.
spec fn Search.can_leave(self, low: Int) -> Bool {
  frame = @path.last() else return false
  direct = @causes[@stack[frame.start]]
  0 <= low <= frame.low
    and is_or_leads_to(@operations, @stack[low], @stack[frame.start])
    and stays_above(@marks[direct.previous], low)
    and stays_above(@marks[direct.source], low)
}

// Ends the last frame, whose operations are in the same component as the previous frame's.
fn Search.merge(edit self, low: Size) {
  proved require @can_leave(low) and low < @path[@path.size - 1].start

  claim @operations == old @operations and @causes == old @causes and @marks == old @marks
  claim @path.size == old @path.size - 1

  @path.truncate(@path.size - 1)
  edit outer = @path[@path.size - 1]
  outer.low = min(outer.low, low)
}

// Ends the last frame, whose operations are a whole component.
fn Search.close(edit self) {
  proved require @path.size > 0 and @can_leave(@path[@path.size - 1].start)

  claim @operations == old @operations and @causes == old @causes
  claim @path.size == old @path.size - 1 and unvisited_count(@marks) == unvisited_count(old @marks)
  claim every at, mark in @marks {
    if mark is :unvisited { (old @marks)[at] is :unvisited }
  }

  start = @path[@path.size - 1].start
  close_from(edit @marks, @stack, start, u32(@component_count))
  @component_count += 1
  @stack.truncate(start)
  @path.truncate(@path.size - 1)
}

fn close_from(edit marks: [Mark], stack: [Size], start: Size, component: u32) {
  proved require every place, at in stack { at < marks.size and marks[at] == :open(place) }
  proved require every at, mark in marks {
    if mark is :open(place) { place < stack.size and stack[place] == at }
  }

  claim unvisited_count(marks) == unvisited_count(old marks)
  claim every at, was in old marks {
    marks[at] == if was is :open(place) and place >= start { :closed(component) } else { was }
  }

  for next in start..stack.size {
    invariant every at, was in old marks {
      marks[at]
        == if was is :open(place) and start <= place < next { :closed(component) } else { was }
    }

    marks[stack[next]] = :closed(component)
  }
}
