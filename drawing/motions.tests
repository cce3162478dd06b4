// Moves frameworks, knots and pictures, and says whether the pictures still match.

import random
import ../framework { Framework, Line }
import ../geometry/curves { Curve }
import ../geometry/plane { Point, point }
import ../knotwork { Knot }
import ../lookups { swapped_lines }
import ../shapes { together }
import ./matching { are_alike }
import ./ribbons { Ribbons }

// Mirrors in the y axis if asked to, and then turns, scales and shifts.
pub data Motion {
  is_mirrored: Bool = false,
  degrees: F64 = 0.0,
  scale: F64 = 1.0,
  shift: Point = Point.zero(),
}

pub fn mirror_in(x: F64) -> Motion { Motion { is_mirrored: true, shift: point(2.0 * x, 0.0) } }

fn Motion.move(self, p: Point) -> Point {
  angle = @degrees.to_radians()
  flipped = point(if @is_mirrored { -p.x } else { p.x }, p.y)
  flipped.rotate(point(angle.cos(), angle.sin())) * @scale + @shift
}

fn Motion.framework(self, take shape: Framework) -> Framework {
  for edit dot in shape.dots { dot = @move(dot) }
  shape
}

pub fn Motion.picture(self, take drawn: Ribbons) -> Ribbons {
  drawn.width *= @scale
  for edit piece in drawn.pieces {
    piece.curves = piece.curves.map(curve => Curve {
      from: @move(curve.from),
      first_control: @move(curve.first_control),
      second_control: @move(curve.second_control),
      to: @move(curve.to),
    })
  }

  drawn
}

// The framework, and after it a copy that has been moved.
pub fn with_copy(shape: Framework, motion: Motion) -> Framework {
  together(shape, motion.framework(shape))
}

// Whether the motion sends the first half of the pieces onto the second half.
pub fn has_matching_halves(drawn: Ribbons, motion: Motion) -> Bool {
  half = drawn.pieces.size / 2
  are_alike(motion.picture(Ribbons { ..drawn, pieces: drawn.pieces[..half] }), Ribbons {
    ..drawn,
    pieces: drawn.pieces[half..],
  })
}

// Whether moving a framework and then drawing it is the same as drawing it and then moving that.
pub fn is_drawn_alike(shape: Framework, motion: Motion) -> Bool {
  are_alike(motion.picture(Knot(shape).ribbons()), Knot(motion.framework(shape)).ribbons())
}

// Whether a picture matches itself after one of this many turns about the origin.
pub fn has_turns(drawn: Ribbons, turns: Int) -> Bool {
  are_alike(Motion { degrees: 360.0 / F64(turns) }.picture(drawn), drawn)
}

// Moves a knot, and lists its dots, its lines and their ends in a new order. The same motifs are
// turned over as before, or in a mirror image, all the others.
pub fn remade(knot: Knot, motion: Motion, edit rng: random.Rng) -> Knot {
  shape = knot.framework
  swapped = swapped_lines(Knot(shape), knot)
  var new_dots = List.filled_by(shape.dots.size, i => Size(i))
  var old_lines = List.filled_by(shape.lines.size, i => Size(i))
  rng.shuffle(edit new_dots)
  rng.shuffle(edit old_lines)

  var moved = copy shape
  for i, dot in shape.dots { moved.dots[new_dots[i]] = motion.move(dot) }
  for i, edit line in moved.lines {
    was = shape.lines[old_lines[i]]
    line = Line { ..was, from: new_dots[was.from], to: new_dots[was.to] }
    if rng.chance(0.5) { swap(edit line.from, edit line.to) }
  }

  fresh = Knot(moved)
  var made = copy fresh
  for number, strand in fresh.strands() {
    crossing = strand.passes.first_where(pass => pass.level != :turned) else continue
    should_turn = swapped.has(old_lines[crossing.line]) != motion.is_mirrored
    if should_turn and made.strands()[number] == strand { made.turn_over(number) }
  }

  made
}

// Draws a knot again in some other place, units, facing and order, and then its mirror image too.
pub fn check_redrawing(knot: Knot, seed: u64) {
  var rng = random.new(seed)
  drawn = knot.ribbons()
  for is_mirrored in [false, true] {
    scale = [1.0, 0.1, 25.4, 1e-60, 3e70][rng.below(5)]
    distance = [0.0, 30.0, 1e6 * drawn.width][rng.below(3)]
    motion = Motion {
      is_mirrored,
      degrees: if rng.chance(0.5) { 45.0 * F64(rng.below(8)) } else { 360.0 * rng.float() },
      scale,
      shift: point(rng.float() - 0.5, rng.float() - 0.5) * (distance * scale),
    }

    // With no lines there's nothing for the width to scale with.
    expected = if knot.framework.lines.is_empty() { drawn } else { motion.picture(drawn) }
    expect are_alike(expected, remade(knot, motion, edit rng).ribbons())
  }
}
