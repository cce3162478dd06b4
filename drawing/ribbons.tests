import ../framework { Framework, Line }
import ../geometry/plane { Point }
import ../knotwork { Knot }
import ./inspection

fn ends(piece: Piece) -> List<Point> {
  [piece.curves[0].from, piece.curves[piece.curves.size - 1].to]
}

test "at a square crossing, the lower ribbon stops one gap short of the upper one's edge" {
  ribbons = Knot(Framework.grid(3, 2)).ribbons(width: 0.2, gap: 0.05)
  expect ribbons.pieces.size == 17 and ribbons.width == 0.2 and ribbons.gap == 0.05

  middle = Point { x: 1.5, y: 1.0 }
  near = ribbons.pieces.flat_map(ends).filter(end => (end - middle).length() < 0.3)
  expect near.size == 2 and near.all(end => (end - middle).length().is_near(0.15, 1e-3))
}

test "a strand with no crossings is one closed piece" {
  var stick = Framework.grid(1, 0)
  stick.lines[0].kind = each(:wall, :cut)
  knot = Knot(stick)
  pieces = knot.ribbons(0.1).pieces
  expect pieces.size == knot.strands().size
  expect pieces.all(
    piece => piece.is_closed() and inspection.is_smooth(piece.curves + piece.curves)
  )
}

test "a size that can't be drawn is refused" {
  knot = Knot(Framework.grid(2, 2))
  bad = each(-1.0, F64.nan(), F64.infinity())
  expect knot.ribbons(width: bad) fails :bad_width
  expect knot.ribbons(width: 0.0) fails :bad_width
  expect knot.ribbons(width: 0.1, gap: bad) fails :bad_gap
  expect knot.ribbons(width: each(2.0, 1e300)) fails :too_wide(_)
  expect knot.ribbons(width: 0.1, gap: 3.0) fails :too_wide(_)
  expect knot.ribbons(width: 0.1, gap: 0.0).pieces.size == 12
}

test "a near miss that's too fine for floats is woven, but isn't drawn" {
  var near_miss = Framework.grid(1, 0)
  near_miss.lines.push(Line {
    from: near_miss.add_dot(0.3, 1e-20),
    to: near_miss.add_dot(0.3, 1.0),
  })

  knot = Knot(near_miss)
  expect knot.strands().size == 2
  expect knot.ribbons(0.1) fails :too_cramped(0)
}
