// Finds which lines a symmetry sends onto each other.

import graph { UnionFind }
import math
import ./geometry/box_tree { Bounds, BoxTree }
import ./geometry/plane { Point, Segment }

// A number of equal turns, and perhaps a mirror, whose angle is in degrees from the x axis toward
// the y axis. Both go through the average of the dots that have lines.
pub data Symmetry { turns: Int, mirror: F64? = none }

// Why a symmetry is refused. The numbers are positions in the list of lines.
pub type Asymmetry =
  | no_turns
  | bad_angle
  | no_match(Size)
  // Only joining fails with this, and it names the set's first line.
  | mixed_kinds(Size)

Asymmetry is Shown {
  fn text(self) -> Text {
    match self {
      :no_turns => "a symmetry needs at least one turn"
      :bad_angle => "the mirror needs an angle that's a finite number"
      :no_match(line) => "the symmetry doesn't send line {line} onto exactly one line"
      :mixed_kinds(line) => "the lines in the set of line {line} aren't all of one kind"
    }
  }
}

// How far an end may miss, as a share of the shortest line's length.
const allowed_miss = 0.001

// Labels the lines, so that those which are sent onto each other have the same label. The
// symmetry's center is the average of the dots.
internal fn Symmetry.labels(self, lines: [Segment], dots: [Point]) -> List<Size> fails Asymmetry {
  claim if @turns < 1 or (@mirror is some(angle) and not angle.is_finite()) { fails }
  claim if succeeds { result.size == lines.size }
  claim if @moves_nothing() {
    succeeds and every line in 0..lines.size { result.get(line) == line }
  }

  if @turns < 1 { fail :no_turns }
  if @mirror is some(angle) and not angle.is_finite() { fail :bad_angle }
  if lines.is_empty() or @moves_nothing() { return List.filled_by(lines.size, line => Size(line)) }

  targets = Targets(centered(lines, dots))
  var matched = UnionFind()
  for line, segment in targets.lines {
    @each_image(segment, image => {
      _ = matched.union(line, targets.only_match(image) else fail Asymmetry.no_match(line))
    })
  }

  matched.labels(lines.size)
}

internal fn Symmetry.moves_nothing(self) -> Bool { @turns == 1 and @mirror is none }

// Moves the lines so that the average of the dots is at the origin.
fn centered(lines: [Segment], dots: [Point]) -> List<Segment> {
  // Far from the origin, a float may be too coarse to hold the center, so it's kept in two parts.
  rough = average(dots)
  rest = average(dots.map(dot => dot - rough))
  lines.map(line => Segment { from: line.from - rough - rest, to: line.to - rough - rest })
}

fn average(dots: [Point]) -> Point {
  Point { x: math.exact_sum(dots.map(dot => dot.x)), y: math.exact_sum(dots.map(dot => dot.y)) }
    / F64(dots.size)
}

// Visits where each turn sends a line, with and without the mirror, apart from the one that moves
// nothing.
fn Symmetry.each_image<E>(self, line: Segment, visit: fn(Segment) fails E) fails E {
  reflection = @mirror.map(angle => reflected(line, angle))
  if reflection is some(image) { visit(image) }

  // The turns go from coarse to fine. In plain order, a huge number of them would take forever to
  // move the line far enough to be refused.
  for level in reverse 0..63 {
    for multiple in 1..=(@turns - 1) >> level by 2 {
      degrees = 360.0 * F64(multiple << level) / F64(@turns)
      visit(rotated(line, degrees))
      if reflection is some(image) { visit(rotated(image, degrees)) }
    }
  }
}

fn reflected(line: Segment, degrees: F64) -> Segment {
  flip = Point { x: 1.0, y: -1.0 }
  flipped = Segment { from: line.from.times(flip), to: line.to.times(flip) }
  rotated(flipped, 2.0 * degrees.floor_mod(180.0))
}

// The angle is from 0 to 360 degrees. Quarter turns are made without any rounding.
fn rotated(line: Segment, degrees: F64) -> Segment {
  quarters = (degrees / 90.0).round()
  rest = (degrees - 90.0 * quarters).to_radians()
  var way = Point { x: rest.cos(), y: rest.sin() }
  for _ in 0..(quarters.to_int(0, 4) else panic("the angle is at most a whole turn")) {
    way = way.perpendicular()
  }

  Segment { from: line.from.rotate(way), to: line.to.rotate(way) }
}

// The lines that an image may land on.
type Targets { lines: List<Segment>, middles: BoxTree, tolerance: F64 }

fn Targets.new(take lines: List<Segment>) -> Targets {
  shortest = lines.map(line => line.length()).min() else panic("there are lines")
  middles = BoxTree(lines.map(line => Bounds.around([line.middle()])))
  Targets { lines, middles, tolerance: allowed_miss * shortest }
}

// Returns the line that the image lands on, either way round, if there's exactly one.
fn Targets.only_match(self, image: Segment) -> Size? {
  // A middle misses by no more than the ends do. Twice that leaves room for rounding.
  var found = @middles.touching(Bounds.around([image.middle()]).grown(2.0 * @tolerance))
  found.retain(at => {
    line = @lines[at]
    (@is_near(image.from, line.from) and @is_near(image.to, line.to))
      or (@is_near(image.from, line.to) and @is_near(image.to, line.from))
  })

  if found.size == 1 { found[0] } else { none }
}

fn Targets.is_near(self, a: Point, b: Point) -> Bool { (a - b).length() <= @tolerance }
