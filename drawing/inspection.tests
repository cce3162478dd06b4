// Measures paths for the tests, more finely than the drawing code does and with its own arithmetic.

import ../geometry/box_tree { Bounds, BoxTree }
import ../geometry/curves { Curve }
import ../geometry/plane { Point, Segment, side_of }

const steps_per_curve = 20

pub fn fine_steps(path: [Curve]) -> List<Segment> {
  path.flat_map(curve => List.filled_by(steps_per_curve, step => Segment {
    from: point_on(curve, step),
    to: point_on(curve, step + 1),
  }))
}

fn point_on(curve: Curve, step: Int) -> Point {
  t = F64(step) / F64(steps_per_curve)
  s = 1.0 - t
  curve.from * (s * s * s)
    + curve.first_control * (3.0 * s * s * t)
    + curve.second_control * (3.0 * s * t * t)
    + curve.to * (t * t * t)
}

// Whether each curve starts exactly where the last one ended, and heading the same way.
pub fn is_smooth(path: [Curve]) -> Bool {
  for i in 1..path.size {
    arriving = (path[i - 1].to - path[i - 1].second_control).normalize() else return false
    leaving = (path[i].first_control - path[i].from).normalize() else return false
    if path[i].from != path[i - 1].to or (arriving - leaving).length() > 1e-3 { return false }
  }

  true
}

// Whether a step of one list goes right through a step of the other.
pub fn any_cross(these: [Segment], those: [Segment]) -> Bool {
  tree = BoxTree(those.map(Bounds.of))
  these.any(
    a => tree.touching(Bounds.of(a)).any(i => straddles(a, those[i]) and straddles(those[i], a))
  )
}

fn straddles(a: Segment, b: Segment) -> Bool {
  side_of(b.from, b.to, a.from) * side_of(b.from, b.to, a.to) < 0
}
