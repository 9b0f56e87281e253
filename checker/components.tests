import graph { Graph }

// These causes come from no history, which only the proofs would look at.
fn components_for(direct: [Causes]) -> List<u32> { components_of(direct, proof_only([])) }

test "the components are those that the graph library finds" (picks: [(u8, u8)]) {
  size = picks.size
  direct = picks.map(((a, b)) => Causes { previous: Int(a) % size, source: Int(b) % size })
  found = components_for(direct)
  expected = Graph
    .of(direct, (edges, each) => edges.add_all([each.previous, each.source]))
    .strongly_connected_components()
  for a in 0..size {
    for b in 0..size {
      expect (found[a] == found[b]) == (expected.labels[a] == expected.labels[b])
    }
  }
}

test "a cycle can be deeper than the call stack" {
  size = 200_000
  ring = List.filled_by(size, at => Causes { previous: (at + 1) % size, source: at })
  expect components_for(ring).all(component => component == 0)
}
