// Measures paths for the tests, more finely than the drawing code does and with its own arithmetic.

import ../geometry/box_tree { Bounds, BoxTree }
import ../geometry/curves { Curve, Pose }
import ../geometry/plane { Point, Segment, side_of }

const steps_per_curve = 20

pub fn fine_steps(path: [Curve]) -> List<Segment> {
  path.flat_map(curve => steps_along(curve, steps_per_curve))
}

// Steps that stray no further than this from the path.
pub fn steps_within(path: [Curve], error: F64) -> List<Segment> {
  path.flat_map(curve => steps_along(curve, max(1, steps_to_stay_within(curve, error))))
}

fn steps_along(curve: Curve, count: Size) -> List<Segment> {
  List.filled_by(count, step => Segment {
    from: point_on(curve, F64(step) / F64(count)),
    to: point_on(curve, F64(step + 1) / F64(count)),
  })
}

fn point_on(curve: Curve, t: F64) -> Point {
  s = 1.0 - t
  curve.from * (s * s * s)
    + curve.first_control * (3.0 * s * s * t)
    + curve.second_control * (3.0 * s * t * t)
    + curve.to * (t * t * t)
}

// The least box around a curve, found by narrowing in on its furthest point in each direction.
pub fn extent(curve: Curve) -> Bounds {
  var points: List<Point> = [curve.from, curve.to]
  for (x, y) in [(1.0, 0.0), (-1.0, 0.0), (0.0, 1.0), (0.0, -1.0)] {
    var best = 0.5, step = 1.0 / 64.0
    for _ in 0..6 {
      near = List.filled_by(65, i => (best + F64(i - 32) * step).clamp(0.0, 1.0))
      best = near.max_by(t => point_on(curve, t).dot(Point { x, y })) else best
      step /= 32.0
    }

    points.push(point_on(curve, best))
  }

  Bounds.around(points)
}

// Whether each curve starts exactly where the last one ended, and heading the same way.
pub fn is_smooth(path: [Curve]) -> Bool {
  for i in 1..path.size {
    arriving = (path[i - 1].to - path[i - 1].second_control).normalize() else return false
    leaving = (path[i].first_control - path[i].from).normalize() else return false
    if path[i].from != path[i - 1].to or (arriving - leaving).length() > 1e-3 { return false }
  }

  true
}

// Whether a step of one list goes right through a step of the other.
pub fn any_cross(these: [Segment], those: [Segment]) -> Bool {
  tree = BoxTree(those.map(Bounds.of))
  these.any(
    a => tree.touching(Bounds.of(a)).any(i => straddles(a, those[i]) and straddles(those[i], a))
  )
}

// Whether a step takes a path through a line. A point on the line counts as being to its left, so a
// path that has a point there still goes through just once.
pub fn changes_side(step: Segment, line: Segment) -> Bool {
  (side_of(line.from, line.to, step.from) >= 0) != (side_of(line.from, line.to, step.to) >= 0)
    and straddles(line, step)
}

fn straddles(a: Segment, b: Segment) -> Bool {
  side_of(b.from, b.to, a.from) * side_of(b.from, b.to, a.to) < 0
}

// The edge of the area that stroking a path with square ends would paint.
pub fn outline(path: [Curve], width: F64) -> List<Segment> {
  var left = List<Point>(), right = List<Point>()
  for curve in path {
    steps = max(steps_per_curve, steps_to_stay_within(curve, width / 50.0))
    for step in 0..=steps {
      t = F64(step) / F64(steps)
      to_edge = heading_on(curve, t).perpendicular() * (width / 2.0)
      left.push(point_on(curve, t) + to_edge)
      right.push(point_on(curve, t) - to_edge)
    }
  }

  corners = left + right.reversed()
  List.filled_by(corners.size, i => Segment {
    from: corners[i],
    to: corners[(i + 1) % corners.size],
  })
}

// A long curve with a thin ribbon needs many steps, or they'd stray further than the gap is wide.
fn steps_to_stay_within(curve: Curve, error: F64) -> Int {
  bending = max(
    (curve.from - curve.first_control * 2.0 + curve.second_control).length(),
    (curve.first_control - curve.second_control * 2.0 + curve.to).length(),
  )

  (0.75 * bending / error).sqrt().ceil().to_int() else panic("the curve isn't finite")
}

fn heading_on(curve: Curve, t: F64) -> Point {
  s = 1.0 - t
  velocity = (curve.first_control - curve.from) * (s * s)
    + (curve.second_control - curve.first_control) * (2.0 * s * t)
    + (curve.to - curve.second_control) * (t * t)
  velocity / velocity.length()
}

// Walks along a path by steps that are no longer than `stride`, until it's `reach` from its start.
pub fn walk(path: [Curve], stride: F64, reach: F64) -> List<Pose> {
  var poses = List<Pose>()
  for curve in path {
    top_speed = 3.0 * max(
      (curve.second_control - curve.first_control).length(),
      max((curve.first_control - curve.from).length(), (curve.to - curve.second_control).length()),
    )
    steps = (top_speed / stride).ceil().to_int() else panic("the curve isn't finite")
    for step in 0..=steps {
      t = F64(step) / F64(steps)
      if (point_on(curve, t) - path[0].from).length() > reach { return poses }
      poses.push(Pose { at: point_on(curve, t), heading: heading_on(curve, t) })
    }
  }

  poses
}

// Whether steps of two different outlines come within this distance of each other.
pub fn any_within(outlines: [List<Segment>], distance: F64) -> Bool {
  var steps = List<(Size, Segment)>()
  for owner, outline in outlines { steps.append(outline.map(step => (Size(owner), step))) }
  tree = BoxTree(steps.map(((_, step)) => Bounds.of(step)))
  steps.any(((owner, step)) => tree.touching(Bounds.of(step).grown(distance))
    .any(i => { steps[i].0 > owner and step.gap_to(steps[i].1) <= distance }))
}

// Two steps that have a point in common.
pub data Meeting { first: Segment, second: Segment }

pub fn Meeting.is_near(self, place: Point, distance: F64) -> Bool {
  @first.distance_to(place) <= distance and @second.distance_to(place) <= distance
}

// Wherever the paths cross or touch each other or themselves. Unlike `any_cross`, this sees a
// crossing that's just at the end of a curve, which is where a ribbon with no gap would have one.
pub fn meetings(paths: [List<Curve>]) -> List<Meeting> {
  // A step is bound to touch the one that follows it, and a closed path's first follows its last.
  var steps = List<Segment>(), next = List<Size?>()
  for path in paths {
    start = steps.size
    steps.append(fine_steps(path))
    for i in start + 1..steps.size { next.push(i) }
    next.push(if path[0].from == path[path.size - 1].to { start } else { none })
  }

  tree = BoxTree(steps.map(Bounds.of))
  var found = List<Meeting>()
  for i, step in steps {
    for j in tree.touching(Bounds.of(step)) {
      if j > i and next[i] != j and next[j] != i and step.touches(steps[j]) {
        found.push(Meeting { first: step, second: steps[j] })
      }
    }
  }

  found
}
