import ../drawing/inspection
import ./plane { point }

fn is_near(a: Point, b: Point) -> Bool { (a - b).length() < 1e-3 }

fn quarter_turn(longest_handle: F64) -> Curve {
  start = Pose { at: point(1.0, 0.0), heading: point(0.0, 1.0) }
  between(start, Pose { at: point(0.0, 1.0), heading: point(-1.0, 0.0) }, longest_handle)
}

test "the curve between two poses on a circle follows the circle" {
  expect chords([quarter_turn(9.0)]).all(chord => chord.to.length().is_near(1.0, 1e-3))
  expect quarter_turn(0.25).first_control == point(1.0, 0.25)
  expect quarter_turn(0.25).second_control == point(0.25, 1.0)
}

test "a path that's walked backward has the same points" {
  path = [Curve.straight(point(1.0, -3.0), point(1.0, 0.0)), quarter_turn(9.0)]
  expect is_near(backward(path)[0].point_at(0.25), path[1].point_at(0.75))
  expect backward(backward(path)) == path
}

test "a path is split where it first passes the test" {
  path = [Curve.straight(point(1.0, -3.0), point(1.0, 0.0)), quarter_turn(9.0)]
  (before, after) =
    split_where(path, 8, 1e-4, pose => pose.heading.x <= -0.6) else panic("it turns that far")
  expect before.size == 2 and after.size == 1 and before[1].to == after[0].from
  expect is_near(after[0].from, point(0.8, 0.6)) and after[0].to == point(0.0, 1.0)

  expect split_where(path, 8, 1e-4, pose => pose.at.y >= 0.0) == ([path[0]], [path[1]])
  expect split_where(path, 8, 1e-4, pose => pose.at.y > 2.0) is none
  expect split_where(path[..1], 8, 1e-4, pose => pose.at.y >= 0.0) is none
}

test "rounding keeps the middle of a long leg straight, and uses up a short one" {
  points = [point(0.0, 1.0), point(0.0, 0.0), point(9.0, 0.0), point(9.0, 2.0), point(8.0, 2.0)]
  path = rounded(points, 1.0)
  ends = [point(1.0, 0.0), point(8.0, 0.0), point(9.0, 1.0), point(8.0, 2.0)]
  expect path.size == 4 and path[0].from == points[0]
  for i, end in ends { expect is_near(path[i].to, end) }
  for i in 1..4 {
    expect path[i].from == path[i - 1].to
    expect is_near(path[i].pose_at(0.0).heading, path[i - 1].pose_at(1.0).heading)
  }
}

// With so few values, many curves are straight, or parabolas, or have a cusp.
type Small = Int where -3 <= it <= 3

test "a curve's bounds are the least box around it, at any scale" (places: [(Small, Small); 4]) {
  for scale in [1e-100, 0.1, 1e99] {
    points = places.map(((x, y)) => point(F64(x), F64(y)) * scale)
    curve = Curve {
      from: points[0],
      first_control: points[1],
      second_control: points[2],
      to: points[3],
    }

    (found, searched) = (bounds_of(curve), inspection.extent(curve))
    expect (found.low - searched.low).length() < 1e-9 * scale
    expect (found.high - searched.high).length() < 1e-9 * scale
  }
}
