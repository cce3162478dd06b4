// Cubic Bézier curves, and paths that are made of them end to end.

import ./box_tree { Bounds }
import ./plane { Point, Segment }
import ./near_equal { is_at_least, is_under }

// The curve leaves `from` toward `first_control`, and comes to `to` from `second_control`.
pub data Curve { from: Point, first_control: Point, second_control: Point, to: Point }

// A place on a path, and the way that the path goes there. The heading has a length of 1.
pub data Pose { at: Point, heading: Point }

// Wherever distances are measured, a curve is stood in for by a number of chords in this range.
const chords_per_curve = 8
const most_chords = 48

// A rounded corner takes a share of each leg, so at a half, nothing is left between two of them.
// Past this share, what's left is too short to be worth a curve, and they meet in the middle.
const most_rounded_share = 0.42

// Halving a range more times than this doesn't narrow it.
const float_bits = 53

pub fn Curve.straight(from: Point, to: Point) -> Curve {
  Curve {
    from,
    first_control: from.mix(to, 1.0 / 3.0),
    second_control: to.mix(from, 1.0 / 3.0),
    to,
  }
}

// Returns the parabola that rounds off the corner between two points.
fn Curve.rounding(from: Point, corner: Point, to: Point) -> Curve {
  Curve {
    from,
    first_control: corner.mix(from, 1.0 / 3.0),
    second_control: corner.mix(to, 1.0 / 3.0),
    to,
  }
}

// Returns Hobby's curve between two poses, which is close to an arc of a circle where one fits.
// Neither control is further than `longest_handle` from its end.
pub fn between(start: Pose, end: Pose, longest_handle: F64) -> Curve {
  chord = end.at - start.at
  length = chord.length()
  leaving = Point { x: chord.dot(start.heading), y: chord.cross(start.heading) } / length
  arriving = Point { x: chord.dot(end.heading), y: end.heading.cross(chord) } / length
  Curve {
    from: start.at,
    first_control: start.at
      + start.heading * min(length * hobby(leaving, arriving), longest_handle),
    second_control: end.at - end.heading * min(length * hobby(arriving, leaving), longest_handle),
    to: end.at,
  }
}

// A handle's share of the chord, from the cosine and sine of the angle to the chord at each end.
fn hobby(near: Point, far: Point) -> F64 {
  skew = F64(2).sqrt() * (near.y - far.y / 16.0) * (far.y - near.y / 16.0) * (near.x - far.x)
  (2.0 + skew) / (3.0 * (1.0 + 0.618034 * near.x + 0.381966 * far.x))
}

// Returns the point at t, which goes from 0 to 1 along the curve.
pub fn Curve.point_at(self, t: F64) -> Point { @split(t).0.to }

internal fn Curve.split(self, t: F64) -> (Curve, Curve) {
  a = @from.mix(@first_control, t)
  b = @first_control.mix(@second_control, t)
  c = @second_control.mix(@to, t)
  (before, after) = (a.mix(b, t), b.mix(c, t))
  middle = before.mix(after, t)
  (
    Curve { from: @from, first_control: a, second_control: before, to: middle },
    Curve { from: middle, first_control: after, second_control: c, to: @to },
  )
}

// Returns the least box that holds the whole curve.
pub fn bounds_of(curve: Curve) -> Bounds {
  var bounds = Bounds.around([curve.from, curve.to])
  first = curve.first_control - curve.from
  middle = curve.second_control - curve.first_control
  last = curve.to - curve.second_control
  for axis in 0..2 {
    for t in turning_points(first.component(axis), middle.component(axis), last.component(axis)) {
      if 0.0 < t < 1.0 { bounds = bounds.joined(Bounds.around([curve.point_at(t)])) }
    }
  }

  bounds
}

// Where one coordinate of a curve turns back, given its three steps from each point to the next.
// These are a quadratic's roots, and one that's missing is infinite or not a number. This form of
// them stays accurate when the quadratic is nearly linear, as it is for a rounded corner.
fn turning_points(first: F64, middle: F64, last: F64) -> [F64; 2] {
  (a, half_b) = (first - 2.0 * middle + last, middle - first)
  root = (half_b * half_b - a * first).sqrt()
  q = if half_b < 0.0 { root - half_b } else { -root - half_b }
  [q / a, first / q]
}

pub fn Curve.reversed(self) -> Curve {
  Curve { from: @to, first_control: @second_control, second_control: @first_control, to: @from }
}

pub fn backward(path: [Curve]) -> List<Curve> { path.reversed().map(curve => curve.reversed()) }

// Returns short straight steps that follow the path from end to end. If a tolerance is given, it
// takes more of them, up to a point, on a curve that they'd otherwise stray further from.
pub fn chords(path: [Curve], tolerance: F64 = F64.infinity()) -> List<Segment> {
  var steps = List<Segment>()
  for curve in path {
    count = near_equal.ceil((curve.sag() / tolerance).sqrt())
      .to_int_clamped(chords_per_curve, most_chords)
    var from = curve.from
    for step in 1..=count {
      to = if step == count { curve.to } else { curve.point_at(F64(step) / F64(count)) }
      steps.push(Segment { from, to })
      from = to
    }
  }

  steps
}

// A bound on how far the curve strays from one chord. With n chords, it's this over n squared.
fn Curve.sag(self) -> F64 {
  middle = @second_control - @first_control
  0.75 * max((@first_control - @from - middle).length(), (@to - @second_control - middle).length())
}

// Splits a path at the first pose that passes the test, or up to `tolerance` after it. Returns none
// if it finds no such pose. It tries `looks` poses on each curve, so it can miss a short stretch
// between two of them. The path's start isn't tested.
pub fn split_where(
  path: [Curve],
  looks: Size,
  tolerance: F64,
  is_far_enough: fn(Pose) -> Bool,
) -> (List<Curve>, List<Curve>)? {
  for index, curve in path {
    for step in 1..=looks {
      var high = F64(step) / F64(looks)
      if not is_far_enough(curve.pose_at(high)) { continue }

      var low = F64(step - 1) / F64(looks)
      for _ in 0..float_bits {
        if is_at_least(tolerance, (curve.point_at(high) - curve.point_at(low)).length()) { break }
        middle = (low + high) / 2.0
        if is_far_enough(curve.pose_at(middle)) { high = middle } else { low = middle }
      }

      // Splitting at the very end would leave a curve with no length, and so no heading.
      if high == 1.0 {
        if index + 1 == path.size { return none }
        return (copy path[..index + 1], copy path[index + 1..])
      }

      (before, after) = curve.split(high)
      return (path[..index] + [before], [after] + path[index + 1..])
    }
  }

  none
}

fn Curve.pose_at(self, t: F64) -> Pose {
  (before, after) = @split(t)
  Pose { at: before.to, heading: (after.first_control - before.second_control).normalize_or_zero() }
}

// Returns a smooth path from the first point to the last, by rounding off each corner between them.
// The rounding reaches about `radius` back along the legs, and takes up the first and last legs.
pub fn rounded(points: [Point], radius: F64) -> List<Curve> {
  require points.size >= 3

  var path = List<Curve>(), from = points[0]
  for i in 1..points.size - 2 {
    leg = Segment { from: points[i], to: points[i + 1] }
    share = radius / leg.length()
    if is_under(most_rounded_share, share) {
      path.push(Curve.rounding(from, leg.from, leg.middle()))
      from = leg.middle()
    } else {
      straight = Curve.straight(leg.from.mix(leg.to, share), leg.to.mix(leg.from, share))
      path.extend([Curve.rounding(from, leg.from, straight.from), straight])
      from = straight.to
    }
  }

  path.push(Curve.rounding(from, points[points.size - 2], points[points.size - 1]))
  path
}
