// A set of indexes into a short list. It's one word, so a search can carry it along every link.

import masks

pub const max_picks = 64

pub type Picks { bits: u64 = 0 }

pub spec fn Picks.has(self, index: Int) -> Bool {
  opaque
  has_bit(@bits, index)
}

pub fn Picks.new() -> Picks {
  claim every index in 0..max_picks { not result.has(index) }

  Picks {}
}

// The indexes of the items that pass the test.
pub fn Picks.of(items: [Size], test: pure fn(Size) -> Bool) -> Picks {
  proved require items.size <= max_picks

  claim every index in 0..max_picks {
    result.has(index) == (index < items.size and test(items[index]))
  }

  var picks = Picks()
  for done, item in items {
    invariant every index in 0..max_picks {
      picks.has(index) == (index < done and test(items[index]))
    }

    if test(item) { picks.add(done) }
  }

  picks
}

pub fn Picks.add(edit self, added: Size) {
  proved require added < max_picks

  claim every index in 0..max_picks { @has(index) == ((old self).has(index) or index == added) }

  @bits |= u64(1) <<% added
}

pub fn Picks.union(self, other: Picks) -> Picks {
  claim every index in 0..max_picks { result.has(index) == (@has(index) or other.has(index)) }

  Picks { bits: @bits | other.bits }
}

pub fn Picks.intersection(self, other: Picks) -> Picks {
  claim every index in 0..max_picks { result.has(index) == (@has(index) and other.has(index)) }

  Picks { bits: @bits & other.bits }
}

pub fn Picks.difference(self, other: Picks) -> Picks {
  claim every index in 0..max_picks { result.has(index) == (@has(index) and not other.has(index)) }

  Picks { bits: @bits & ~other.bits }
}

pub fn Picks.contains(self, index: Size) -> Bool {
  proved require index < max_picks

  claim result == @has(index)

  (@bits >> index) & 1 == 1
}

pub fn Picks.is_empty(self) -> Bool {
  claim if result {
    every index in 0..max_picks { not @has(index) }
  }

  @bits == 0
}

pub fn Picks.first(self) -> Size? {
  claim if result is some(first) { first < max_picks and @has(first) }
  claim every index in 0..max_picks {
    if @has(index) { result is some(first) and first <= index }
  }

  if @bits == 0 { none } else { masks.first_set_bit(@bits) }
}
