type Small = Int where -3 <= it <= 3

fn segment(x1: F64, y1: F64, x2: F64, y2: F64) -> Segment {
  Segment { from: point(x1, y1), to: point(x2, y2) }
}

test "the side of a point is exact, even one bit away from the line" (right: Small, up: Small) {
  bit = F64.epsilon() / 2.0
  near = point(0.75 + F64(right) * bit, 0.75 + F64(up) * bit)
  expect side_of(near, point(12.0, 12.0), point(24.0, 24.0)) == (up - right).sign()
}

test "the side of a point is exact at both ends of the range" {
  size = each(1e-100, 0.5e100)
  a = point(size, size)
  b = point(2.0 * size, 2.0 * size)
  expect side_of(a, b, point(0.0, 0.0)) == 0
  expect side_of(point(0.0, 0.0), b, point(size, size.nextafter(F64.infinity()))) == 1
}

test "the nearer of two points is found from anywhere, at both ends of the range" {
  size = each(1e-100, 1e100)
  (a, b) = (point(size, size / 2.0), point(-size, size / 2.0))
  far = each(0.0, 1e150, 1e200, F64.max_value())
  expect is_nearer(point(size, far), a, b) and not is_nearer(point(size, far), b, a)
  expect not is_nearer(point(0.0, far), a, b) and not is_nearer(point(0.0, far), b, a)
}

test "directions are ordered by their angle from the x axis" {
  compass = [(1, 0), (2, 1), (0, 1), (-1, 1), (-1, 0), (-1, -2), (0, -1), (3, -1)]
  points = compass.map(((x, y)) => point(F64(x + 5), F64(y + 7)))
  for i, a in points {
    for j, b in points { expect comes_before(point(5.0, 7.0), a, b) == (i < j) }
  }
}

test "segments touch if they cross, meet or overlap" {
  base = segment(0.0, 0.0, 4.0, 0.0)
  expect base.touches(segment(1.0, -1.0, 1.0, 1.0))
  expect base.touches(segment(1.0, 0.0, 1.0, 1.0))
  expect base.touches(segment(4.0, 0.0, 5.0, 0.0))
  expect base.touches(segment(-1.0, 0.0, 9.0, 0.0))
  expect not base.touches(segment(5.0, 0.0, 6.0, 0.0))
  expect not base.touches(segment(5.0, -1.0, 5.0, 1.0))
  expect not base.touches(segment(1.0, 1e-90, 1.0, 1.0))
}

expect is_in_range(point(0.0, -1e100)) and is_in_range(point(1e-100, 3.0))
expect not is_in_range(point(F64.nan(), 0.0)) and not is_in_range(point(0.0, F64.infinity()))
expect not is_in_range(point(1e101, 0.0)) and not is_in_range(point(0.0, -1e-101))

test "a distance is to the nearest point of a segment, which may be an end" {
  base = segment(0.0, 0.0, 4.0, 0.0)
  expect base.distance_to(point(1.0, -2.0)) == 2.0
  expect base.distance_to(point(-3.0, 4.0)) == 5.0 and base.distance_to(point(7.0, 4.0)) == 5.0
  expect segment(1.0, 1.0, 1.0, 1.0).distance_to(point(1.0, 3.0)) == 2.0
  expect base.gap_to(segment(1.0, -1.0, 1.0, 1.0)) == 0.0
  expect base.gap_to(segment(1.0, 3.0, 2.0, 0.5)) == 0.5
  expect base.gap_to(segment(6.0, -9.0, 6.0, 9.0)) == 2.0
}
