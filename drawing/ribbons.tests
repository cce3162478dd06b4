import ../framework { Framework, Kind, Line }
import ../geometry/plane { Point, Segment }
import ../knotwork { Knot }
import ../model
import ../samples { Pattern, Recipe }
import ./inspection
import ./stretches { hairline, stretches_of }

fn ends(piece: Piece) -> List<Point> {
  [piece.curves[0].from, piece.curves[piece.curves.size - 1].to]
}

test "at a square crossing, the lower ribbon stops one gap short of the upper one's edge" {
  var knot = Knot(Framework.grid(3, 2))
  is_turned_over: Bool = each(false, true)
  if is_turned_over { knot.turn_over(0) }
  ribbons = knot.ribbons(width: 0.2, gap: 0.05)
  expect ribbons.pieces.size == 17 and ribbons.width == 0.2 and ribbons.gap == 0.05

  middle = Point { x: 1.5, y: 1.0 }
  near = ribbons.pieces.flat_map(ends).map(end => end - middle).filter(way => way.length() < 0.3)
  expect near.size == 2 and near.all(way => way.length().is_near(0.15, 1e-3))

  // The hand says which diagonal is underneath.
  expect near.all(way => (way.x * way.y < 0.0) == is_turned_over)
}

test "a strand with no crossings is one closed piece" {
  var stick = Framework.grid(1, 0)
  stick.lines[0].kind = each(:wall, :cut)
  knot = Knot(stick)
  pieces = knot.ribbons(0.1).pieces
  expect pieces.size == knot.strands().size
  expect pieces.all(
    piece => piece.is_closed() and inspection.is_smooth(piece.curves + piece.curves)
  )
}

test "a size that can't be drawn is refused" {
  knot = Knot(Framework.grid(2, 2))
  bad = each(-1.0, F64.nan(), F64.infinity())
  expect knot.ribbons(width: bad) fails :bad_width
  expect knot.ribbons(width: 0.0) fails :bad_width
  expect knot.ribbons(width: 0.1, gap: bad) fails :bad_gap
  expect knot.ribbons(width: each(2.0, 1e300)) fails :too_wide(_)
  expect knot.ribbons(width: 0.1, gap: 3.0) fails :too_wide(_)
  expect knot.ribbons(width: 0.1, gap: 0.0).pieces.size == 12
}

test "a near miss that's too fine for floats is woven, but isn't drawn" {
  var near_miss = Framework.grid(1, 0)
  near_miss.lines.push(Line {
    from: near_miss.add_dot(0.3, 1e-20),
    to: near_miss.add_dot(0.3, 1.0),
  })

  knot = Knot(near_miss)
  expect knot.strands().size == 2
  expect knot.ribbons(0.1) fails :too_cramped(0)
}

test "a line is too cramped when its clear space is under a billionth of its coordinates" {
  var stick = Framework.grid(1, 0)
  for edit dot in stick.dots { dot.y = 4.9e8 }
  expect Knot(stick).ribbons().pieces.size == 1
  for edit dot in stick.dots { dot.y = 5.1e8 }
  expect Knot(stick).ribbons() fails :too_cramped(0)
}

test "pieces are smooth, and each goes from underpass to underpass over one crossing" (
  recipe: Recipe,
) {
  for knot in recipe.both_knots() { check_pieces(knot) }
}

test "a gap is longer where the two ribbons run side by side" {
  recipe = Recipe { seed: 4922, spread: :scattered, has_barriers: false, has_locks: true }
  check_pieces(Knot(recipe.framework()))
}

// An end has to clear 1.65 widths of the upper ribbon at most, by three quarters of a width, and
// its middle is half a width from its corner.
const longest_gap_in_widths = 1.65 + 0.75 + 0.5

fn check_pieces(knot: Knot) {
  ribbons = knot.ribbons()
  middles = knot.framework.segments().map(segment => segment.middle())
  expect ribbons.pieces.all(piece => inspection.is_smooth(piece.curves))
  for number, strand in knot.strands() {
    crossing_count = strand.passes.count(pass => pass.level != :turned)
    expect ribbons.pieces.count(piece => piece.strand == number) == max(crossing_count / 2, 1)
  }

  for stretch in stretches_of(knot, ribbons) {
    expect stretch.path[stretch.path.size - 1].to == middles[stretch.over]
    expect (stretch.path[0].from - middles[stretch.under]).length()
      < longest_gap_in_widths * ribbons.width
  }
}

// The lines that a strand's pieces go through, in order, when its gaps are bridged.
fn lines_crossed(pieces: [Piece], lines: [Segment]) -> List<Size> {
  points = pieces.flat_map(
    piece => inspection.fine_steps(piece.curves).map(step => step.from) + [ends(piece)[1]]
  )
  var crossed = List<Size>()
  for i, from in points {
    step = Segment { from, to: points[(i + 1) % points.size] }
    for index, line in lines {
      if inspection.changes_side(step, line) { crossed.push(index) }
    }
  }

  crossed
}

test "each strand is drawn through the lines that it was traced through, and never through a wall" (
  recipe: Recipe,
) {
  knot = Knot(recipe.framework())
  pieces = hairline(knot).pieces
  expect pieces.map(piece => piece.strand).is_sorted()
  for number, strand in knot.strands() {
    traced =
      strand.passes.map(pass => pass.line).filter(line => knot.framework.lines[line].kind != :wall)
    drawn = lines_crossed(pieces.filter(piece => piece.strand == number), knot.framework.segments())
    expect each_rotation(traced).has(drawn)
  }
}

fn each_rotation(lines: [Size]) -> List<List<Size>> {
  List.filled_by(lines.size + 1, start => lines[start..] + lines[..start])
}

test "the usual hand is drawn at every crossing, except those that turning over swaps" (
  recipe: Recipe,
  pick: u8,
) {
  var knot = Knot(recipe.framework())
  check_hands(knot, swapped: [])
  if knot.strands().is_empty() { return }

  number = Int(pick) % knot.strands().size
  swapped = model.lines_to_swap(knot.strands(), number)
  knot.turn_over(number)
  check_hands(knot, swapped)
}

// Seen from either dot with y upward, the ribbon that starts on the left is on top, except at the
// lines that are swapped.
fn check_hands(knot: Knot, swapped: [Size]) {
  lines = knot.framework.segments()
  for stretch in stretches_of(knot, hairline(knot)) {
    (first, last) = (stretch.path[0], stretch.path[stretch.path.size - 1])
    expect veers_right(last.to - last.second_control, lines[stretch.over])
      != swapped.has(stretch.over)
    expect veers_right(first.first_control - first.from, lines[stretch.under])
      == swapped.has(stretch.under)
  }
}

// Whether a ribbon with this heading goes from a line's left to its right, as it goes along it.
// That's with y upward, as in arms.stet.
fn veers_right(heading: Point, line: Segment) -> Bool {
  along = line.to - line.from
  along.dot(heading) * along.cross(heading) < 0.0
}

test "a dot with no lines doesn't change the drawing, even on a crossing" (recipe: Recipe) {
  sample = recipe.framework()
  var dotted = copy sample
  dotted.dots.append(sample.segments().map(segment => segment.middle()) + sample.dots)
  expect Knot(dotted).ribbons() == Knot(sample).ribbons()
}

fn are_apart(ribbons: Ribbons) -> Bool {
  outlines = ribbons.pieces.map(piece => inspection.outline(piece.curves, ribbons.width))
  not inspection.any_within(outlines, ribbons.gap / 2.0)
}

test "at the default width, there's clear space between any two pieces" (recipe: Recipe) {
  expect recipe.both_knots().all(knot => are_apart(knot.ribbons()))
}

test "turning over doesn't change the default sizes" (recipe: Recipe) {
  (usual, other) = (Knot(recipe.framework()).ribbons(), recipe.turned_over_knot().ribbons())
  expect other.width == usual.width and other.gap == usual.gap
}

// Rosettes have many corners between lines of one length, which the other samples seldom do.
test "in either hand, a rosette's pieces are smooth and apart, and their middles don't meet" (
  pattern: Pattern,
) {
  var knot = Knot(pattern.ornament().framework)
  for is_turned_over in [false, true] {
    if is_turned_over and not knot.strands().is_empty() { knot.turn_over(0) }

    // A line may be aimed right at a dot, and miss it only by rounding. That has no picture.
    ribbons = knot.ribbons() catch :too_cramped(_) { return }
    expect are_apart(ribbons)
    expect inspection.meetings(ribbons.pieces.map(piece => piece.curves)).is_empty()
    check_pieces(knot)
  }
}

test "pieces are apart in the rare frameworks that once brought them too near" {
  hairpin_by_a_gap = Recipe { seed: 2453, spread: :lattice, has_barriers: false, has_locks: true }
  long_curve_by_a_loop = Recipe {
    seed: 1304,
    spread: :scattered,
    has_barriers: true,
    has_locks: true,
  }

  short_handle = Recipe { seed: 15, spread: :mixed_scales, has_barriers: false, has_locks: true }
  recipe = each(hairpin_by_a_gap, long_curve_by_a_loop, short_handle)
  expect are_apart(Knot(recipe.framework()).ribbons())
}

test "the default width is bold on a grid, whatever its scale" {
  scale = each(1e-99, 1.0, 1e99)
  var grid = Framework.grid(3, 2)
  for edit dot in grid.dots { dot *= scale }
  ribbons = Knot(grid).ribbons()
  expect (ribbons.width / scale).is_near(0.275, 1e-9) and ribbons.gap == ribbons.width / 4.0
}

expect Knot(Framework {}).ribbons().pieces.is_empty()

test "a near miss or a sliver that floats can hold is drawn, with its ribbons apart" {
  miss = each(1e-2, 1e-5, 1e-8)
  var shape = Framework.grid(1, 0)
  tip = shape.add_dot(0.3, miss)
  shape.lines.push(Line { from: each(0, shape.add_dot(0.3, 1.0)), to: tip })
  shape.lines[0].kind = each(Kind.all)
  ribbons = Knot(shape).ribbons()
  expect ribbons.width > miss / 20.0 and are_apart(ribbons)
  expect ribbons.pieces.all(piece => inspection.is_smooth(piece.curves))
}

test "a knot far from the origin is drawn as it would be near it" {
  var grid = Framework.grid(2, 2)
  for edit dot in grid.dots { dot += Point { x: 1e7, y: -1e7 } }
  ribbons = Knot(grid).ribbons()
  expect ribbons.width.is_near(0.275, 1e-6) and are_apart(ribbons)
}

test "a hairline's pieces are still smooth" {
  pieces = Knot(Framework.grid(1, 1)).ribbons(width: each(1e-9, 1e-300)).pieces
  expect pieces.size == 4 and pieces.all(piece => inspection.is_smooth(piece.curves))
}
