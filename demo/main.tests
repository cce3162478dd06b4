import system { FakeLog }
import ../drawing/matching

test "the panel ends as one loop, and the other designs keep theirs apart" {
  with Log = FakeLog.new() { expect panel().strands().size == 1 }
  expect wreath().strands().size == 12 and rosette().strands().size == 3
}

test "the tile ends as one loop, and still has its quarter turns" {
  with Log = FakeLog.new() {
    knot = tile()
    expect knot.strands().size == 1
    for set in knot.framework.sets(Symmetry { turns: 4 }) {
      expect Set.of(set.map(line => knot.framework.lines[line].kind)).size == 1
    }
  }
}

test "the pair's trefoils are woven opposite ways" {
  // In the usual hand, each would start by going over.
  expect pair().strands().map(strand => strand.passes[0].level) == [:over, :under]
}

// These files show what the designs should look like. To change one, print it with no background.
const pictures = embed "pictures/"

test "each design, and a plain grid, matches its saved picture" {
  with Log = FakeLog.new() {
    (name, knot) = each(
      ("panel.svg", panel()),
      ("tile.svg", tile()),
      ("wreath.svg", wreath()),
      ("rosette.svg", rosette()),
      ("pair.svg", pair()),
      ("grid.svg", Knot(Framework.grid(5, 3))),
    )
    (_, saved) = pictures.first_where(picture => picture.0 == name) else panic("it isn't saved")
    expect matching.are_files_alike(knotwork.svg(knot.ribbons()), saved.utf8_lossy())
  }
}

expect Knot(Framework.grid(5, 3)).ribbons().width.is_near(0.275, 1e-9)
