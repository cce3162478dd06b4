// Shapes the ribbon that goes around each corner, from the middle of one line to the next.
//
// A free, round curve is tried first, and then tighter ones. If none of them stays in the corner's
// own space, the ribbon hugs the two lines, where there's always room.

import math { pi, tau }
import ../arms { Corners, is_left }
import ../geometry/box_tree { Bounds }
import ../geometry/curves { Curve, Pose }
import ../geometry/plane { Point, Segment }
import ../geometry/near_equal { is_at_least, is_under }
import ./layout { Arm, Layout }

// A corner that's wider than this, in radians, needs two curves to get around its dot.
const wide_angle = 3.5

// A free curve's distance to its own lines is at most this share of its distance to any other.
const nearness = 0.85

// A line only counts as the short one of two if it's under this share of the other's length. That
// allows for a regular figure whose coordinates were typed to a few places.
const short_share = 0.997

// A free curve from a crossing reaches past its dot by this share of half the line. A circle around
// the dot that just touched the ribbon's heading would reach 0.71, so this is a slightly snugger
// loop. It only sets the look, since each curve is then tested for room.
const loop_share = 0.6

// A hugging path gets around a corner of up to this many radians in one turn. The point of that
// turn runs away from the dot as the corner widens, and here it's about one and a half offsets out.
// It's a little over the outside of a right angle, so that such a common corner isn't on the edge.
const widest_single_turn = 1.55 * pi

// The space between two lines at a dot. Turning left by `angle` leads from the first to the second.
type Corner { first: Arm, second: Arm, angle: F64 }

// For each left arm, the path from its gate to the gate of the arm that it's tied to at a corner.
pub type Bends { pub readonly paths: List<List<Curve>> }

pub fn Bends.new(layout: Layout) -> Bends {
  corners = layout.corners
  paths = List.filled_by(corners.partners.size / 2, half => {
    Corner(layout.arm(2 * half), layout.arm(corners.partners[2 * half])).bend(layout)
  })

  Bends { paths }
}

// Returns the path from any arm's gate around its corner.
pub fn Bends.leaving(self, corners: Corners, arm: Size) -> List<Curve> {
  if is_left(arm) { @paths[arm / 2] } else { curves.backward(@paths[corners.partners[arm] / 2]) }
}

fn Corner.new(first: Arm, second: Arm) -> Corner {
  // Rounding may give a straight angle either sign, and both come to half a turn.
  turn = first.outward.cross(second.outward).atan2(first.outward.dot(second.outward))
  Corner { first, second, angle: if turn > 0.0 { turn } else { turn + tau } }
}

fn Corner.bend(self, layout: Layout) -> List<Curve> {
  // A free curve would give the outside of a walled corner an ear.
  if @first.kind == :wall and @second.kind == :wall and is_at_least(@angle, wide_angle) {
    return @hugging_path()
  }

  for fullness in [1.0, 0.7, 0.5, 0.35] {
    free = @free_path(fullness)
    if @has_room_for(free, layout) { return free }
    if @tucked_path(fullness) is some(tucked) and @has_room_for(tucked, layout) { return tucked }
  }

  @hugging_path()
}

fn Corner.has_room_for(self, path: [Curve], layout: Layout) -> Bool {
  steps = curves.chords(path, tolerance: min(@first.offset, @second.offset) / 10.0)
  @keeps_off_own_lines(steps) and @keeps_off_other_lines(steps, layout)
}

fn Corner.dot(self) -> Point { @first.half.span.from }

// The direction that's this far around from the first line.
fn Corner.direction(self, angle: F64) -> Point {
  @first.outward.rotate(Point { x: angle.cos(), y: angle.sin() })
}

fn Corner.free_path(self, fullness: F64) -> List<Curve> {
  start = @first.gate()
  end = Pose { at: @second.gate().at, heading: -@second.gate().heading }
  longest_handle = fullness * (@first.half.span.length() + @second.half.span.length()) / 2.0
  if is_under(@angle, wide_angle) { return [curves.between(start, end, longest_handle)] }

  outward = @direction(@angle / 2.0)
  reach = fullness * (loop_size(@first) + loop_size(@second)) / 2.0
  tip = Pose { at: @dot() + outward * reach, heading: outward.perpendicular() }
  [curves.between(start, tip, longest_handle), curves.between(tip, end, longest_handle)]
}

// Between a short line and a long one, a free curve strays toward the short line's far half. This
// path turns in beside the long line first, and then runs along it.
fn Corner.tucked_path(self, fullness: F64) -> List<Curve>? {
  // Rounding may decide this between lines of one length, but then the next test refuses both ways.
  is_outward = @first.half.span.length() < @second.half.span.length()
  (short, long) = if is_outward { (@first, @second) } else { (@second, @first) }

  // Between lines of one length, there's no telling which of them to tuck in beside.
  if is_at_least(short.half.span.length(), short_share * long.half.span.length()) { return none }

  from_dot = short.gate().at - @dot()
  across = from_dot.dot(long.sideways)
  along = from_dot.dot(long.outward) + (across - long.offset)
  has_room_to_turn = is_under(@angle, pi)
    and is_under(long.offset, across)
    and is_under(along + 2.0 * long.offset, long.half.span.length())
  if not has_room_to_turn { return none }

  beside = Pose {
    at: @dot() + long.outward * along + long.sideways * long.offset,
    heading: long.outward,
  }

  end = Pose { at: long.gate().at, heading: -long.gate().heading }
  path: List<Curve> = [
    curves.between(short.gate(), beside, short.half.span.length()),
    curves.between(beside, end, fullness * (end.at - beside.at).length() / 3.0),
  ]

  if is_outward { path } else { curves.backward(path) }
}

// How far past its dot an arm would go, if nothing were in the way.
fn loop_size(arm: Arm) -> F64 {
  match arm.kind {
    :crossing => loop_share * arm.half.span.length()
    :wall => arm.offset
    :cut => arm.half.span.length() - arm.offset
  }
}

fn Corner.hugging_path(self) -> List<Curve> {
  offset = min(@first.offset, @second.offset)

  // The path's sides are all `offset` from the dot.
  turn_count = if is_under(@angle, widest_single_turn) { 1 } else { 2 }
  turn = (@angle - pi) / F64(turn_count)
  var points: List<Point> = [@first.gate().at, @first.shoulder()]
  for i in 0..turn_count {
    outward = @direction(pi / 2.0 + (F64(i) + 0.5) * turn)
    points.push(@dot() + outward * (offset / (turn / 2.0).cos()))
  }

  points.extend([@second.shoulder(), @second.gate().at])
  curves.rounded(points, offset)
}

fn Corner.distance_to(self, p: Point) -> F64 {
  min(@first.half.span.distance_to(p), @second.half.span.distance_to(p))
}

// A path that keeps turning left around the dot can't cross itself, or either of its lines. Its
// start is tested as well as its end, since a mirror swaps them.
fn Corner.keeps_off_own_lines(self, steps: [Segment]) -> Bool {
  steps.all(step => @turns_left(step))
    and is_clear_of(@second, steps[0].from)
    and steps.all(step => is_clear_of(@first, step.to) and is_clear_of(@second, step.to))
}

// A step that heads straight toward the dot, or away from it, doesn't turn left, whichever way
// rounding tips it.
fn Corner.turns_left(self, step: Segment) -> Bool {
  least_miss = near_equal.margin * min(@first.offset, @second.offset)
  (step.from - @dot()).cross(step.to - step.from) > least_miss * step.length()
}

// Away from its gate, a ribbon has to leave room for the one on the line's other side.
fn is_clear_of(arm: Arm, p: Point) -> Bool {
  is_at_least(
    arm.half.span.distance_to(p),
    min(arm.offset / 2.0, (p - arm.gate().at).length() / 3.0),
  )
}

// Whether a path stays nearer to its own dot's halves than to any other dot's.
fn Corner.keeps_off_other_lines(self, steps: [Segment], layout: Layout) -> Bool {
  // How far each step gets from the corner's own two halves.
  strays = steps.map(step => max(@distance_to(step.from), @distance_to(step.to)))
  for other in layout.halves_near(area_to_search(steps, strays)) {
    if other.dot == @first.half.dot { continue }

    is_far_half = other.line == @first.half.line or other.line == @second.half.line
    is_too_near = if is_far_half {
      @crowds_far_half(steps, other.span)
    } else {
      crowds_neighbor(steps, strays, other.span)
    }

    if is_too_near { return false }
  }

  true
}

// A box around every half that a path could be too near to. That includes one whose distance only
// counts as equal to the limit. Otherwise, whether it was found would depend on how the box faces.
fn area_to_search(steps: [Segment], strays: [F64]) -> Bounds {
  var area = Bounds.of(steps[0])
  for i, step in steps {
    area = area.joined(Bounds.of(step).grown(near_equal.just_above(strays[i] / nearness)))
  }

  area
}

// Whether a path comes too near to half of a line that isn't one of the corner's two.
fn crowds_neighbor(steps: [Segment], strays: [F64], neighbor: Segment) -> Bool {
  for i, step in steps {
    if is_at_least(strays[i], nearness * neighbor.gap_to(step)) { return true }
  }

  false
}

// Whether a path comes too near to the far half of one of the corner's own lines. It starts level
// with that half, so its start isn't tested, and the rest only has to be nearer to its own halves.
fn Corner.crowds_far_half(self, steps: [Segment], far_half: Segment) -> Bool {
  steps[1..].any(step => is_at_least(@distance_to(step.from), far_half.distance_to(step.from)))
    or steps.any(step => @brushes_past(step, far_half.from))
}

// A long step can pass close by the far dot of a short line, though both of its ends are well
// clear.
fn Corner.brushes_past(self, step: Segment, far_dot: Point) -> Bool {
  nearest = step.from.mix(step.to, step.distance_along(far_dot) / step.length())
  is_at_least(@distance_to(nearest), nearness * (nearest - far_dot).length())
}
