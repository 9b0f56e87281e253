// How far one client had got through another's writes, at each point in its session.

pub data Sighting { read: Size, write: Size }

// The reads that went further than any before them.
pub type Sightings { pub readonly rising: List<Sighting> = [] }
  claim every b, later in @rising {
    every a in 0..b {
      @rising[a].read < later.read and @rising[a].write < later.write
    }
  }

pub fn Sightings.new() -> Sightings { Sightings {} }

// By this read, the client had read this write or a later one.
pub spec fn Sightings.reaches(self, read: Int, write: Int) -> Bool {
  any kept in @rising { kept.read <= read and kept.write >= write }
}

// Reads have to be added in the order that they were made.
pub fn Sightings.add(edit self, sighting: Sighting) {
  proved require every kept in @rising { kept.read < sighting.read }

  claim @rising == old @rising or @rising == old @rising + [sighting]
  claim @reaches(sighting.read, sighting.write)

  if @rising.last() is some(last) and last.write >= sighting.write { return }
  @rising.push(sighting)
}

// The sighting of the latest write that was read before this position.
pub fn Sightings.furthest_before(self, position: Size) -> Sighting? {
  claim if result is some(found) { @rising.has(found) and found.read < position }
  claim every kept in @rising {
    if kept.read < position { result is some(found) and found.write >= kept.write }
  }

  @rising.get(@rising.partition_point(sighting => sighting.read < position) - 1)
}

// The first sighting of this write or a later one.
pub fn Sightings.first_reaching(self, write: Size) -> Sighting? {
  claim if result is some(found) { @rising.has(found) and found.write >= write }
  claim every kept in @rising {
    if kept.write >= write { result is some(found) and found.read <= kept.read }
  }

  @rising.get(@rising.partition_point(sighting => sighting.write < write))
}
