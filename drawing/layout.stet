// Measures how much room there is around each line, and places the arms in it.
//
// Each half of a line belongs to the dot at its end. A ribbon that goes around a dot stays nearer
// to that dot's halves than to any other's, and that's what keeps ribbons from running into each
// other, however uneven the framework is.

import math { pi }
import ../arms { Corners, dots_of, is_left, line_of, through }
import ../framework { Framework, Kind }
import ../geometry/box_tree { Bounds, BoxTree }
import ../geometry/curves { Pose }
import ../geometry/plane { Point, Segment }

// A ribbon that hugs a line is this share of the line's room away from it. It's far enough under a
// half that the ribbon can be rounded at its corners, and still stay on its own half of the room.
const offset_share = 0.38

// A ribbon crosses its line at half a right angle, give or take this many radians.
const greatest_extra_slant = 0.35

// Half of a line, from its dot to its middle.
pub data Half { line: Size, dot: Size, span: Segment }

pub type Layout {
  pub readonly framework: Framework,
  pub readonly corners: Corners,
  // For each line, the least distance from one of its halves to a half that belongs to another dot,
  // not counting its own other half. It's never more than half of the line's length.
  pub readonly rooms: List<F64>,
  halves: List<Half>,
  tree: BoxTree,
}

// Where an arm is. `outward` and `sideways` have a length of 1, and point from the dot to the
// middle of the line, and from the line to the arm's side of it. At a crossing, `slant` is the
// angle between the ribbon and the line.
pub data Arm { half: Half, kind: Kind, outward: Point, sideways: Point, offset: F64, slant: F64 }

// The framework has to have passed its check.
pub fn Layout.new(take framework: Framework, take corners: Corners) -> Layout {
  halves = halves_of(framework)
  tree = BoxTree(halves.map(half => Bounds.of(half.span)))
  rooms = List.filled_by(
    framework.lines.size,
    line => min(
      room_around(halves[2 * line], halves, tree),
      room_around(halves[2 * line + 1], halves, tree),
    ),
  )

  Layout { framework, corners, rooms, halves, tree }
}

fn halves_of(framework: Framework) -> List<Half> {
  var halves = List<Half>()
  for line, segment in framework.segments() {
    for dot in [framework.lines[line].from, framework.lines[line].to] {
      halves.push(Half {
        line,
        dot,
        span: Segment { from: framework.dots[dot], to: segment.middle() },
      })
    }
  }

  halves
}

fn room_around(half: Half, halves: [Half], tree: BoxTree) -> F64 {
  var room = half.span.length()
  for index in tree.touching(Bounds.of(half.span).grown(room)) {
    other = halves[index]
    if other.dot != half.dot and other.line != half.line {
      room = min(room, half.span.gap_to(other.span))
    }
  }

  room
}

// Returns the halves that may be in an area, and perhaps some others.
pub fn Layout.halves_near(self, area: Bounds) -> List<Half> {
  @tree.touching(area).map(index => @halves[index])
}

pub fn Layout.arm(self, arm: Size) -> Arm {
  half = @halves[arm / 2]
  outward = @along(arm) / @along(arm).length()
  Arm {
    half,
    kind: @framework.lines[line_of(arm)].kind,
    outward,
    sideways: if is_left(arm) { outward.perpendicular() } else { -outward.perpendicular() },
    offset: offset_share * @rooms[line_of(arm)],
    slant: pi / 4.0 + (@extra_slant(arm) + @extra_slant(through(:crossing, arm))) / 2.0,
  }
}

// The way from an arm's dot to the other end of its line.
fn Layout.along(self, arm: Size) -> Point {
  (near, far) = dots_of(@framework.lines, arm)
  @framework.dots[far] - @framework.dots[near]
}

// How much more steeply an arm would like to leave its line, given that the next line is longer or
// shorter. It's half the difference between the angles at the two ends of the chord that joins
// their middles, by the law of tangents. Without it, a stretched grid would have wobbly diagonals.
fn Layout.extra_slant(self, arm: Size) -> F64 {
  (own, next) = (@along(arm), @along(@corners.partners[arm]))
  sine = if is_left(arm) { own.cross(next) } else { next.cross(own) }

  // It's safe to let rounding decide this. Toward a straight angle, the answer goes to 0 anyway.
  // And two lines whose angle is within rounding of 0 are too cramped to be drawn.
  if sine <= 0.0 { return 0.0 }

  half_angle = sine.atan2(own.dot(next)) / 2.0
  unevenness = (next.length() - own.length()) / (next.length() + own.length())
  (unevenness / half_angle.tan()).atan().clamp(-greatest_extra_slant, greatest_extra_slant)
}

// Where the arm starts, heading for its corner. The arm that it's tied to at the middle of the line
// starts at the same point and heads the opposite way, so the ribbon is smooth there.
pub fn Arm.gate(self) -> Pose {
  middle = @half.span.to
  match @kind {
    :crossing => Pose { at: middle, heading: @sideways * @slant.sin() - @outward * @slant.cos() }
    :wall => Pose { at: middle + @sideways * @offset, heading: -@outward }
    :cut => Pose { at: middle - @outward * @offset, heading: @sideways }
  }
}

// The point that the arm heads for from its gate. It's `offset` from the line or from its middle.
pub fn Arm.shoulder(self) -> Point {
  gate = @gate()
  stretch = if @kind == :crossing { max(@slant.sin(), @slant.cos()) } else { 1.0 }
  gate.at + gate.heading * (@offset / stretch)
}
