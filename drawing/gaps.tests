// What a width and a gap that the caller gives do to a drawing, and when they're refused.

import ../arms { Corners }
import ../framework { Framework, Kind, Line }
import ../geometry/curves { Curve, Pose, backward }
import ../geometry/plane { Point, Segment }
import ../knotwork { Knot }
import ../samples { Recipe }
import ./inspection
import ./layout { Layout }
import ./stretches { Stretch, hairline, stretches_of }

// A width of up to 16 times the default, or down to a sixteenth of it, in steps of a few percent.
type Boldness = Int where -64 <= it <= 64

// A gap of up to four widths.
type Sixteenths = Int where 0 <= it <= 64

data Sizes { width: F64, gap: F64 }

fn sizes_for(knot: Knot, boldness: Boldness, gap: Sixteenths) -> Sizes {
  width = knot.ribbons().width * F64(2).pow(F64(boldness) / 16.0)
  Sizes { width, gap: width * F64(gap) / 16.0 }
}

// How far an end has to be from the middle of the ribbon that it goes under.
fn Sizes.clearance(self) -> F64 { @width / 2.0 + @gap }

// Points on the ribbon that goes over a line, within this many clearances of the crossing. They
// stop at a barrier, past which that ribbon is only a neighbor.
fn upper_ribbon(knot: Knot, whole: [Stretch], line: Size, sizes: Sizes, reach: F64) -> List<Point> {
  whole.filter(stretch => stretch.over == line).flat_map(stretch => {
    path = up_to_a_barrier(knot, backward(stretch.path))
    inspection.walk(path, sizes.clearance() / 20.0, reach * sizes.clearance()).map(pose => pose.at)
  })
}

fn up_to_a_barrier(knot: Knot, path: [Curve]) -> List<Curve> {
  layout = Layout(knot.framework, Corners.of(knot.framework))
  gates = List.filled_by(4 * knot.framework.lines.size, arm => layout.arm(arm).gate().at)
  last = path.find_where(curve => gates.has(curve.to)) else return copy path
  copy path[..last + 1]
}

// How far a square end at this pose would be from the upper ribbon's middle, in clearances.
fn room_at(pose: Pose, upper: [Point], sizes: Sizes) -> F64 {
  to_edge = pose.heading.perpendicular() * (sizes.width / 2.0)
  end = Segment { from: pose.at - to_edge, to: pose.at + to_edge }
  (upper.map(p => end.distance_to(p)).min() else panic("nothing goes over")) / sizes.clearance()
}

fn end_of(stretch: Stretch) -> Pose {
  first = stretch.path[0]
  Pose { at: first.from, heading: (first.first_control - first.from).normalize_or_zero() }
}

// The code looks about two clearances along the upper ribbon, so these are either side of that.
const surely_seen = 1.95
const all_that_is_seen = 2.25

// Either every end leaves its gap, or the line that's named has a ribbon with nowhere to end.
fn check_sizes(knot: Knot, sizes: Sizes) {
  thin = hairline(knot)
  whole = stretches_of(knot, thin)
  ribbons = knot.ribbons(sizes.width, sizes.gap) catch e {
    :too_wide(line) = e else panic("these sizes can only be too wide")
    upper = upper_ribbon(knot, whole, line, sizes, all_that_is_seen)
    expect whole.any(
      stretch => stretch.under == line
        and inspection.walk(stretch.path, sizes.clearance() / 20.0, 5.0 * sizes.clearance())
          .all(pose => room_at(pose, upper, sizes) < 1.05)
    )
    return
  }

  expect ribbons.width == sizes.width and ribbons.gap == sizes.gap
  expect ribbons.pieces.map(piece => (piece.strand, piece.over_line))
    == thin.pieces.map(piece => (piece.strand, piece.over_line))
  expect ribbons.pieces.filter(piece => piece.is_closed())
    == thin.pieces.filter(piece => piece.is_closed())
  expect ribbons.pieces.all(piece => inspection.is_smooth(piece.curves))
  expect inspection.meetings(ribbons.pieces.map(piece => piece.curves)).is_empty()
  for i, stretch in stretches_of(knot, ribbons) {
    expect is_last_part(stretch.path, whole[i].path)
    upper = upper_ribbon(knot, whole, stretch.under, sizes, surely_seen)
    expect room_at(end_of(stretch), upper, sizes) > 0.95
  }
}

// Whether a path is what's left of another when some of its start is cut off.
fn is_last_part(part: [Curve], whole: [Curve]) -> Bool {
  skipped = whole.size - part.size
  if skipped < 0 or part[1..] != whole[skipped + 1..] { return false }

  (cut, uncut) = (part[0], whole[skipped])
  share = (cut.to - cut.second_control).length() / (uncut.to - uncut.second_control).length()
  [0.0, 0.25, 0.5, 1.0].all(
    t => (cut.point_at(1.0 - t) - uncut.point_at(1.0 - t * share)).length() < 1e-9
  )
}

test "given sizes only cut gaps in the same curves, and are refused only if an end has no room" (
  recipe: Recipe,
  boldness: Boldness,
  gap: Sixteenths,
) {
  for knot in recipe.both_knots() { check_sizes(knot, sizes_for(knot, boldness, gap)) }
}

test "sizes aren't refused when there's only a short stretch for an end to fit in" {
  (seed, spread, share, gap) = each(
    (2, samples.Spread.mixed_scales, 5.0, 0.25),
    (532, :scattered, 12.0, 0.0),
    (1321, :scattered, 5.0, 0.25),
  )
  knot = Knot(
    Recipe { seed: u32(seed), spread, has_barriers: seed % 2 == 0, has_locks: false }.framework()
  )
  width = share * knot.ribbons().width
  check_sizes(knot, Sizes { width, gap: gap * width })
}

// A crossing from (0, 0) to (16, 0), and up to two lines from its ends to a third dot. Such small,
// tight shapes leave the least room for a gap, and are rare among the samples.
data Wedge { x: Along, y: Across, first: Kind, second: Kind?, is_mirrored: Bool }

type Along = Int where 0 <= it <= 16
type Across = Int where 1 <= it <= 12

fn Wedge.framework(self) -> Framework {
  var wedge = Framework.grid(1, 0)
  wedge.dots[1].x = 16.0
  tip = wedge.add_dot(F64(@x), F64(if @is_mirrored { -@y } else { @y }))
  wedge.lines.push(Line { from: 0, to: tip, kind: @first })
  if @second is some(kind) { wedge.lines.push(Line { from: 1, to: tip, kind }) }
  wedge
}

test "in a tight corner, the default sizes fit, and bolder ones leave their gaps or are refused" (
  wedge: Wedge,
) {
  var knot = Knot(wedge.framework())
  for boldness in 0..=32 by 8 { check_sizes(knot, sizes_for(knot, boldness, 4)) }
  knot.turn_over(0)
  for boldness in 0..=32 by 8 { check_sizes(knot, sizes_for(knot, boldness, 4)) }
}

type Percent = Int where 0 <= it <= 100

test "sizes up to the defaults are never refused, and leave just the gap that was asked for" (
  recipe: Recipe,
  thinning: Percent,
  narrowing: Percent,
) {
  knot = Knot(recipe.framework())
  usual = knot.ribbons()
  sizes = Sizes {
    width: usual.width * F64(101 - thinning) / 101.0,
    gap: usual.gap * F64(100 - narrowing) / 100.0,
  }

  whole = stretches_of(knot, hairline(knot))
  for stretch in stretches_of(knot, knot.ribbons(sizes.width, sizes.gap)) {
    expect room_at(
      end_of(stretch),
      upper_ribbon(knot, whole, stretch.under, sizes, surely_seen),
      sizes,
    ) > 0.97
    expect room_at(
      end_of(stretch),
      upper_ribbon(knot, whole, stretch.under, sizes, all_that_is_seen),
      sizes,
    ) < 1.03
  }
}

test "a size that's left out takes its default, whether or not the other is given" (
  recipe: Recipe,
) {
  knot = Knot(recipe.framework())
  width = knot.ribbons().width
  expect knot.ribbons() == knot.ribbons(width, width / 4.0)
  expect knot.ribbons(width / 3.0) == knot.ribbons(width / 3.0, width / 3.0 / 4.0)
  expect knot.ribbons(gap: width / 9.0) == knot.ribbons(width, width / 9.0)
}

test "a width that's given is used even if neighbors overlap" {
  var rails = Framework.grid(1, 0)
  rails.lines.push(Line { from: rails.add_dot(0.0, 0.1), to: rails.add_dot(1.0, 0.1) })
  for edit line in rails.lines { line.kind = :wall }
  ribbons = Knot(rails).ribbons(0.05)
  outlines = ribbons.pieces.map(piece => inspection.outline(piece.curves, ribbons.width))
  expect ribbons.width == 0.05 and inspection.any_cross(outlines[0], outlines[1])
}
