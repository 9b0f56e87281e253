// How far one client had got through another's writes, at each point in its session.

pub data Sighting { read: Size, write: Size }

// The reads that went further than any before them. Both the reads and the writes are rising.
pub type Sightings { rising: List<Sighting> = [] }

pub fn Sightings.new() -> Sightings { Sightings {} }

// Reads have to be added in the order that they were made.
pub fn Sightings.add(edit self, sighting: Sighting) {
  if @rising.last() is some(last) and last.write >= sighting.write { return }
  @rising.push(sighting)
}

// The sighting of the latest write that was read before this position.
pub fn Sightings.furthest_before(self, position: Size) -> Sighting? {
  @rising.get(@rising.partition_point(sighting => sighting.read < position) - 1)
}

// The first sighting of this write or a later one.
pub fn Sightings.first_reaching(self, write: Size) -> Sighting? {
  @rising.get(@rising.partition_point(sighting => sighting.write < write))
}
