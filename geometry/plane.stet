// Points and straight segments. The questions about sides and touching are answered exactly, since
// one rounding error there would put a dot's lines in the wrong order.

import math
import vectors { Vec2 }

pub type Point = Vec2<F64>

pub data Segment { from: Point, to: Point }

// Within these sizes, the product of two coordinates neither overflows nor loses its last bits.
const smallest_coordinate = 1e-100
const largest_coordinate = 1e100

pub fn point(x: F64, y: F64) -> Point { Point { x, y } }

// Whether the exact tests below can be trusted with this point.
pub fn is_in_range(p: Point) -> Bool {
  [p.x, p.y].all(n => n == 0.0 or smallest_coordinate <= n.abs() <= largest_coordinate)
}

// Returns 1 if c is to the left of the way from a to b, -1 if it's to the right, and 0 if the three
// are in line. Left is the side that the y axis is on, seen along the x axis.
pub fn side_of(a: Point, b: Point, c: Point) -> Int {
  left = (b.x - a.x) * (c.y - a.y)
  right = (b.y - a.y) * (c.x - a.x)
  rounding = 4.0 * F64.epsilon() * (left.abs() + right.abs())
  area = if (left - right).abs() > rounding {
    left - right
  } else {
    math.exact_dot([a.x, -a.y, b.x, -b.y, c.x, -c.y], [b.y, b.x, c.y, c.x, a.y, a.x])
  }

  if area > 0.0 { 1 } else if area < 0.0 { -1 } else { 0 }
}

// Whether a comes before b when turning left around the center, starting along the x axis.
pub fn comes_before(center: Point, a: Point, b: Point) -> Bool {
  a_is_early = is_in_first_half_turn(center, a)
  if a_is_early != is_in_first_half_turn(center, b) { return a_is_early }
  side_of(center, a, b) > 0
}

fn is_in_first_half_turn(center: Point, p: Point) -> Bool {
  p.y > center.y or (p.y == center.y and p.x > center.x)
}

// Whether a is nearer to the place than b is. The place may be any finite point, and from far away
// the two distances round to the same float, so a close call is settled by their difference.
pub fn is_nearer(place: Point, a: Point, b: Point) -> Bool {
  (to_a, to_b) = ((a - place).length_squared(), (b - place).length_squared())
  if (to_a - to_b).abs() > 4.0 * F64.epsilon() * (to_a + to_b) { return to_a < to_b }

  // Shrinking every product by a power of two keeps its digits, and stops it from overflowing.
  shrink = if place.max_abs_component() > 1e200 { F64(2).powi(-350) } else { 1.0 }
  var difference = math.ExactSum.new()
  for (p, q) in [(a, a), (-b, b), (a * -2.0, place), (b * 2.0, place)] {
    difference.add_dot([p.x, p.y], [q.x * shrink, q.y * shrink])
  }

  difference.value() < 0.0
}

// Whether p lies on the segment, which includes its ends.
pub fn Segment.has(self, p: Point) -> Bool {
  min(@from.x, @to.x) <= p.x <= max(@from.x, @to.x)
    and min(@from.y, @to.y) <= p.y <= max(@from.y, @to.y)
    and side_of(@from, @to, p) == 0
}

// Whether the two have any point in common.
pub fn Segment.touches(self, other: Segment) -> Bool {
  if @has(other.from) or @has(other.to) or other.has(@from) or other.has(@to) { return true }
  @separates(other.from, other.to) and other.separates(@from, @to)
}

fn Segment.separates(self, a: Point, b: Point) -> Bool {
  side_of(@from, @to, a) * side_of(@from, @to, b) < 0
}

pub fn Segment.middle(self) -> Point { (@from + @to) / 2.0 }

pub fn Segment.length(self) -> F64 { (@to - @from).length() }

pub fn Segment.distance_to(self, p: Point) -> F64 {
  along = @to - @from
  reach = (p - @from).dot(along)
  if reach <= 0.0 { return (p - @from).length() }
  if reach >= along.length_squared() { return (p - @to).length() }
  along.cross(p - @from).abs() / along.length()
}

// How far along the segment its nearest point to p is.
pub fn Segment.distance_along(self, p: Point) -> F64 {
  (p - @from).dot((@to - @from).normalize_or_zero()).clamp(0.0, @length())
}

// The distance between the nearest points of the two.
pub fn Segment.gap_to(self, other: Segment) -> F64 {
  if @separates(other.from, other.to) and other.separates(@from, @to) { return 0.0 }
  min(
    min(@distance_to(other.from), @distance_to(other.to)),
    min(other.distance_to(@from), other.distance_to(@to)),
  )
}
