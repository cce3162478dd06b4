// Ribbons' middles meet only at crossings. The lower one has its gap there, so the middles of the
// pieces that are drawn don't meet at all.

import ../geometry/curves { Curve }
import ../geometry/plane { Point, point }
import ../knotwork { Knot }
import ../samples { Recipe }
import ../shapes { triangle }
import ./inspection { Meeting }
import ./ribbons { Ribbons }
import ./stretches { hairline }

fn meetings_in(drawn: Ribbons) -> List<Meeting> {
  inspection.meetings(drawn.pieces.map(piece => piece.curves))
}

fn straight_through(points: [Point]) -> List<Curve> {
  List.filled_by(points.size - 1, i => Curve.straight(points[i], points[i + 1]))
}

test "a meeting is seen between two paths, or within one, but not where a loop closes" {
  (a, b, c, d) = (point(0.0, 0.0), point(2.0, 0.0), point(2.0, 2.0), point(0.0, 2.0))
  center = point(1.0, 1.0)
  diagonals = [straight_through([a, center, c]), straight_through([b, center, d])]
  expect not inspection.meetings(diagonals).is_empty()
  expect not inspection.meetings([straight_through([a, c, b, d])]).is_empty()
  expect inspection.meetings([straight_through([a, b, c, d, a])]).is_empty()
}

// Other sizes only cut longer gaps in a hairline's curves, so it has the most chances to meet.
test "no middles meet, at the default sizes or in a hairline with no gap" (recipe: Recipe) {
  for knot in recipe.both_knots() {
    expect meetings_in(knot.ribbons()).is_empty()
    expect meetings_in(hairline(knot)).is_empty()
  }
}

test "where a gap is too small for floats to hold, middles meet only at crossings" (
  recipe: Recipe,
) {
  sample = recipe.framework()
  segments = sample.segments()
  drawn = Knot(sample).ribbons(width: 1e-300, gap: 0.0)
  crossings = drawn.pieces.filter_map(piece => piece.over_line).map(line => segments[line].middle())
  expect meetings_in(drawn).all(meeting => crossings.any(place => meeting.is_near(place, 1e-12)))
}

// The width and the pieces' lengths are the ones that this triangle has always been drawn with.
test "in a sliver, a hairpin's edges may overlap, but its middle doesn't meet itself" {
  knot = Knot(triangle((5.0, 2.0), (6.0, 0.0), (3.0, 5.0)))
  expect knot.strands().size == 1 and knot.ribbons().width.is_near(0.020314349316, 1e-12)
  for (drawn, lengths) in [
    (knot.ribbons(), [12.073824518, 8.735514333, 5.340384878]),
    (knot.ribbons(0.001), [12.108704953, 8.766024194, 5.376828053]),
    (knot.ribbons(0.03), [12.055528004, 8.719109712, 5.320305592]),
  ] {
    expect drawn.pieces.size == 3 and meetings_in(drawn).is_empty()
    for i, piece in drawn.pieces {
      expect inspection.fine_steps(piece.curves)
        .sum(step => step.length())
        .is_near(lengths[i], 1e-8)
    }
  }
}

// This is a stated limit, in README.md.
test "where a hairpin is too narrow for floats to hold, middles meet only at its tip" {
  drawn = Knot(triangle((0.0, 0.0), (3.0, 3.0), (1.0, 1.00000001))).ribbons()
  tips = drawn.pieces
    .flat_map(piece => piece.curves)
    .filter(curve => (curve.to - curve.from).length() < 1e-15)
  expect meetings_in(drawn).all(meeting => tips.any(tip => meeting.is_near(tip.from, drawn.width)))
}
