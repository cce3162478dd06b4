import ../framework { Framework }
import ../geometry/curves { Curve }
import ../knotwork { Knot }
import ../samples { Recipe }
import ./inspection
import ./svg_reader { Picture, read_picture }

fn stick(strand: Size, y: F64, over_line: Size?) -> Piece {
  Piece { strand, over_line, curves: [Curve.straight(Point { x: -3.0, y }, Point { x: 3.0, y })] }
}

test "a picture is scaled to fit, and each strand is stroked with its edge and then its color" {
  ribbons = Ribbons { width: 2.0 / 3.0, gap: 0.1, pieces: [stick(0, 5.0, 0), stick(0, 7.0, 1)] }
  outline = "M125.0,125.0C375.0,125.0 625.0,125.0 875.0,125.0M125.0,375.0C375.0,375.0 625.0,375.0 875.0,375.0"
  expect svg(ribbons, Paint { colors: [0xffd700], edge: 0, background: 0xfffff0 }) == """
    <svg xmlns="http://www.w3.org/2000/svg" width="1000.0" height="500.0" viewBox="0 0 1000.0 500.0">
    <rect width="100%" height="100%" fill="#fffff0"/>
    <path d="{outline}" fill="none" stroke="#000000" stroke-width="83.3"/>
    <path d="{outline}" fill="none" stroke="#ffd700" stroke-width="60.0"/>
    </svg>
    """
}

test "colors repeat, and only a closed piece is closed" {
  pieces: List<Piece> = [stick(0, 0.0, 0), stick(1, 1.0, none), stick(2, 2.0, 1)]
  picture = svg(Ribbons { width: 0.5, gap: 0.1, pieces }, Paint { colors: [0xff0000, 0x0000ff] })
  expect picture.count("#ff0000") == 2 and picture.count("#0000ff") == 1 and picture.count("Z") == 2
}

test "six colors are used in turn, unless more are given" {
  ribbons = Knot(Framework.grid(6, 6)).ribbons()
  eight = [0xb5483a, 0xd9a441, 0x7f9c3f, 0x2f7f6f, 0x3f6fae, 0x8a5a9e, 0xd98ab0, 0x8c8c8c]
  for (paint, expected) in [
    (Paint {}, 6),
    (Paint { colors: eight.map(color => Color(color)) }, 7),
  ] {
    strands = read_picture(svg(ribbons, paint)).strokes.chunks(2).map(strokes => strokes[1].color)
    expect strands.size == 7 and Set.of(strands).size == expected
  }
}

test "the default colors come in their order, each with the same dark edge" {
  strokes = read_picture(svg(Knot(Framework.grid(6, 6)).ribbons(), Paint {})).strokes
  expect strokes.chunks(2).map(pair => pair[1].color).join(" ")
    == "#2f7f6f #d9a441 #b5483a #3f6fae #8a5a9e #7f9c3f #2f7f6f"
  expect strokes.chunks(2).all(pair => pair[0].color == "#1f2624")
}

test "in a picture, the usual hand has the ribbon on top of a level line rising to the right" {
  [figure_of_eight] = read_picture(
    svg(Knot(Framework.grid(1, 0)).ribbons(), Paint {})
  ).strokes[0].runs else {
    panic("there's one piece")
  }

  top = figure_of_eight.curves[figure_of_eight.curves.size / 2]
  heading = top.first_control - top.from
  expect heading.x * heading.y < 0.0  // In a file, y is downward.
}

test "a thin ribbon is written with enough digits to see" {
  picture = svg(Ribbons { width: 6e-7, gap: 1e-7, pieces: [stick(0, 0.0, 0)] }, Paint {})
  expect picture.contains("stroke-width=\"0.0001000\"")
}

test "no ribbons make an empty picture" {
  picture = svg(Ribbons { width: 1.0, gap: 0.25, pieces: [] }, Paint {})
  expect picture.contains("viewBox=\"0 0 1000.0 1000.0\"") and not picture.contains("<path")
}

// The width that a test draws at, as a share of the default.
table Weight | share: F64 {
  full       | 1.0
  thin       | 0.1
  hairline   | 1e-5
}

fn woven(recipe: Recipe, weight: Weight) -> Ribbons {
  knot = Knot(recipe.framework())
  knot.ribbons(knot.ribbons().width * weight.share)
}

fn points_of(path: [Curve]) -> List<Point> {
  path.flat_map(curve => [curve.from, curve.first_control, curve.second_control, curve.to])
}

fn breadth(points: [Point]) -> F64 {
  bounds = Bounds.around(points)
  (bounds.high - bounds.low).length()
}

test "a knot's picture has each of its curves, moved and scaled alike" (
  recipe: Recipe,
  weight: Weight,
) {
  ribbons = woven(recipe, weight)
  paint = Paint { colors: [0x0000a1, 0x00b200, 0xc30000], edge: 0x123456 }
  strokes = read_picture(knotwork.svg(ribbons, paint)).strokes
  expect strokes.size == 2 * Knot(recipe.framework()).strands().size
  if strokes.is_empty() { return }

  var shown = List<Point>()
  for strand, pair in strokes.chunks(2) {
    (edge, inside) = (pair[0], pair[1])
    expect edge.color == "#123456" and inside.color == ["#0000a1", "#00b200", "#c30000"][strand % 3]
    expect edge.runs == inside.runs and edge.width == strokes[0].width
    expect (inside.width / edge.width).is_near(0.72, 0.01)

    pieces = ribbons.pieces.filter(piece => piece.strand == strand)
    expect edge.runs.map(run => (run.curves.size, run.is_closed))
      == pieces.map(piece => (piece.curves.size, piece.over_line is none))
    shown.append(edge.runs.flat_map(run => points_of(run.curves)))
  }

  // The file doesn't say how it was scaled, so that's measured from the points themselves.
  given = ribbons.pieces.flat_map(piece => points_of(piece.curves))
  scale = breadth(shown) / breadth(given)
  width = scale * ribbons.width
  expect (strokes[0].width / width).is_near(1.0, 0.01)
  for i, p in given {
    expect (shown[i] - shown[0] - (p - given[0]) * scale).length() < width / 30.0
  }
}

fn check_is_inside(picture: Picture) {
  expect max(picture.size.x, picture.size.y).is_near(1000.0, 1e-9)
  for stroke in picture.strokes {
    for run in stroke.runs {
      for curve in run.curves {
        reach = inspection.extent(curve).grown(stroke.width / 2.0)
        expect reach.low.x > 0.0 and reach.low.y > 0.0
        expect reach.high.x < picture.size.x and reach.high.y < picture.size.y
      }
    }
  }
}

test "the whole ribbon is inside the picture" (recipe: Recipe, weight: Weight) {
  check_is_inside(read_picture(knotwork.svg(woven(recipe, weight))))
}

test "a hairline on a long curve doesn't run off the edge" {
  recipe = Recipe { seed: 0, spread: :mixed_scales, has_barriers: false, has_locks: false }
  check_is_inside(read_picture(knotwork.svg(woven(recipe, :hairline))))
}

test "a loop with no crossings fits in its picture, however wide it is" {
  var stick = Framework.grid(1, 0)
  stick.lines[0].kind = :wall
  ribbons = Knot(stick).ribbons(each(5.0, 1e300, F64.max_value()))
  check_is_inside(read_picture(knotwork.svg(ribbons)))
}

fn heading(curve: Curve) -> Point { (curve.first_control - curve.from).normalize_or_zero() }

// A viewer takes the direction of a square end or a join from the control point that's next to it.
fn check_headings(ribbons: Ribbons) {
  strokes = read_picture(knotwork.svg(ribbons)).strokes
  edges = strokes.chunks(2).list().flat_map(pair => copy pair[0].runs)
  for i, piece in ribbons.pieces {
    for j, curve in piece.curves {
      shown = edges[i].curves[j]
      expect (heading(shown) - heading(curve)).length() < 0.02
      expect (heading(shown.reversed()) - heading(curve.reversed())).length() < 0.02
    }
  }
}

test "rounding doesn't skew a ribbon's ends or put a kink in it" (recipe: Recipe, weight: Weight) {
  check_headings(woven(recipe, weight))
}

test "an end is still square when its gap leaves only a sliver of a curve" {
  knot = Knot(
    Recipe { seed: 116, spread: :mixed_scales, has_barriers: true, has_locks: false }.framework()
  )
  ribbons = knot.ribbons(2.1 * knot.ribbons().width)
  expect ribbons.pieces.any(
    piece => piece.curves.any(curve => (curve.to - curve.from).length() < ribbons.width / 50.0)
  )
  check_headings(ribbons)
}

test "an empty picture has a size, however thin its ribbons would be" {
  picture = knotwork.svg(Knot(Framework {}).ribbons(1e-310))
  expect picture.contains("viewBox=\"0 0 1000.0 1000.0\"")
}

// From the least float above 0 to the greatest power of two.
type WidthPower = Int where -1074 <= it <= 1023

// The powers of two that a coordinate can be.
type ScalePower = Int where -332 <= it <= 332

// With no crossings, no width is refused.
test "a picture is made of numbers and is full size, for any width at any scale" (
  width: WidthPower,
  scale: ScalePower,
) {
  var walls = Framework.grid(each(0, 1), each(0, 1))
  for edit line in walls.lines { line.kind = :wall }
  for edit dot in walls.dots { dot *= F64(2).powi(scale) }
  picture = read_picture(knotwork.svg(Knot(walls).ribbons(F64(2).pow(F64(width)))))
  expect max(picture.size.x, picture.size.y).is_near(1000.0, 1e-9)
}
