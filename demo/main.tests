import system { FakeLog }

test "the panel ends as one loop, and the other designs keep theirs apart" {
  with Log = FakeLog.new() { expect panel().strands().size == 1 }
  expect wreath().strands().size == 12 and rosette().strands().size == 3
}

test "the tile ends as one loop, and still has its quarter turns" {
  with Log = FakeLog.new() {
    knot = tile()
    expect knot.strands().size == 1
    for set in knot.framework.sets(Symmetry { turns: 4 }) {
      expect Set.of(set.map(line => knot.framework.lines[line].kind)).size == 1
    }
  }
}

test "the pair's trefoils are woven opposite ways" {
  // In the usual hand, each would start by going over.
  expect pair().strands().map(strand => strand.passes[0].level) == [:over, :under]
}
