// The same shape is drawn the same way, wherever it stands and however it's listed.

import random
import ../framework { Framework, Kind, Line }
import ../geometry/curves { Curve }
import ../geometry/plane { Point, point }
import ../knotwork { Knot }
import ../lookups { swapped_lines }
import ../samples { Pattern, Recipe }
import ../shapes { chain, hook, nested_squares, pinwheel, together, triangle, wheel }
import ./matching { are_alike }
import ./ribbons { Ribbons }

// Mirrors in the y axis if asked to, and then turns, scales and shifts.
data Motion {
  is_mirrored: Bool = false,
  degrees: F64 = 0.0,
  scale: F64 = 1.0,
  shift: Point = Point.zero(),
}

fn mirror_in(x: F64) -> Motion { Motion { is_mirrored: true, shift: point(2.0 * x, 0.0) } }

fn Motion.move(self, p: Point) -> Point {
  angle = @degrees.to_radians()
  flipped = point(if @is_mirrored { -p.x } else { p.x }, p.y)
  flipped.rotate(point(angle.cos(), angle.sin())) * @scale + @shift
}

fn Motion.framework(self, take shape: Framework) -> Framework {
  for edit dot in shape.dots { dot = @move(dot) }
  shape
}

fn Motion.picture(self, take drawn: Ribbons) -> Ribbons {
  drawn.width *= @scale
  for edit piece in drawn.pieces {
    piece.curves = piece.curves.map(curve => Curve {
      from: @move(curve.from),
      first_control: @move(curve.first_control),
      second_control: @move(curve.second_control),
      to: @move(curve.to),
    })
  }

  drawn
}

// The framework, and after it a copy that has been moved.
fn with_copy(shape: Framework, motion: Motion) -> Framework {
  together(shape, motion.framework(shape))
}

// Whether the motion sends the first half of the pieces onto the second half.
fn has_matching_halves(drawn: Ribbons, motion: Motion) -> Bool {
  half = drawn.pieces.size / 2
  are_alike(motion.picture(Ribbons { ..drawn, pieces: drawn.pieces[..half] }), Ribbons {
    ..drawn,
    pieces: drawn.pieces[half..],
  })
}

// Whether moving a framework and then drawing it is the same as drawing it and then moving that.
fn is_drawn_alike(shape: Framework, motion: Motion) -> Bool {
  are_alike(motion.picture(Knot(shape).ribbons()), Knot(motion.framework(shape)).ribbons())
}

test "two copies of a motif match, side by side or drawn alone" {
  along = Motion { shift: point(30.0, 0.0) }
  knot = Knot(with_copy(hook(), along))
  expect knot.strands().size == 8 and has_matching_halves(knot.ribbons(), along)
  expect is_drawn_alike(hook(), along)
}

test "a motif matches itself in other units" {
  expect is_drawn_alike(hook(), Motion { scale: 0.1 })

  var fork = chain(
    [(1.0, 0.0), (0.0, 0.0), (1.0, 1.0), (0.0, 2.0), (1.0, 2.0)],
    [:wall, :cut, :cut, :crossing],
  )
  fork.lines.push(Line { from: 1, to: fork.add_dot(0.0, 1.0) })
  expect is_drawn_alike(fork, Motion { scale: each(10.0, 25.4) })
}

fn facing_trefoils(left: Framework, mirror: Motion) -> Knot {
  var knot = Knot(with_copy(left, mirror))
  knot.turn_over(1)
  knot
}

test "facing trefoils match once one is turned over" {
  drawn = facing_trefoils(triangle((0.0, 0.0), (5.0, 5.0), (1.0, 4.0)), mirror_in(7.0)).ribbons(0.2)
  expect drawn.pieces.size == 6 and has_matching_halves(drawn, mirror_in(7.0))
}

test "facing trefoils with two equal sides match at the default width" {
  drawn = facing_trefoils(triangle((0.0, 0.0), (6.0, 0.0), (3.0, 2.0)), mirror_in(8.0)).ribbons()
  expect drawn.pieces.size == 6 and has_matching_halves(drawn, mirror_in(8.0))
}

test "facing rings with barriers match once one is turned over" {
  ring =
    chain([(3.0, 1.0), (4.0, 0.0), (3.0, 3.0), (0.0, 2.0)], [:wall, :crossing, :cut, :crossing])
  var knot = Knot(with_copy(ring, mirror_in(5.0)))
  knot.turn_over(1)
  expect knot.strands().size == 2 and has_matching_halves(knot.ribbons(), mirror_in(5.0))
}

test "facing sides of two strands each match once both of one side's are turned over" {
  side = Framework {
    dots: [point(3.0, 2.0), point(0.0, 1.0), point(1.0, 1.0), point(4.0, 0.0)],
    lines: [
      Line { from: 0, to: 1 },
      Line { from: 2, to: 0, kind: :cut },
      Line { from: 3, to: 2 },
      Line { from: 0, to: 3, kind: :cut },
    ],
  }

  var knot = Knot(with_copy(side, mirror_in(6.0)))
  for strand in [2, 3] { knot.turn_over(strand) }
  expect knot.strands().size == 4 and has_matching_halves(knot.ribbons(), mirror_in(6.0))
}

fn has_turns(drawn: Ribbons, turns: Int) -> Bool {
  are_alike(Motion { degrees: 360.0 / F64(turns) }.picture(drawn), drawn)
}

test "a wheel of three spokes matches itself after a third of a turn" {
  expect has_turns(Knot(wheel(3)).ribbons(), 3)
}

test "that wheel still matches itself if it's typed to three places" {
  var typed = wheel(3)
  typed.dots = [point(0.0, 0.0), point(0.0, 1.0), point(0.866, -0.5), point(-0.866, -0.5)]
  expect has_turns(Knot(typed).ribbons(), 3)
}

test "a pinwheel matches itself after a fifth of a turn" {
  expect has_turns(Knot(pinwheel()).ribbons(), 5)
}

test "a hundred nested squares match themselves after a quarter turn" {
  knot = Knot(nested_squares(100))
  drawn = knot.ribbons()
  expect knot.strands().size == 200 and drawn.pieces.size == 400 and has_turns(drawn, 4)
}

// Moves a knot, and lists its dots, its lines and their ends in a new order. The same motifs are
// turned over as before, or in a mirror image, all the others.
fn remade(knot: Knot, motion: Motion, edit rng: random.Rng) -> Knot {
  shape = knot.framework
  swapped = swapped_lines(Knot(shape), knot)
  var new_dots = List.filled_by(shape.dots.size, i => Size(i))
  var old_lines = List.filled_by(shape.lines.size, i => Size(i))
  rng.shuffle(edit new_dots)
  rng.shuffle(edit old_lines)

  var moved = copy shape
  for i, dot in shape.dots { moved.dots[new_dots[i]] = motion.move(dot) }
  for i, edit line in moved.lines {
    was = shape.lines[old_lines[i]]
    line = Line { ..was, from: new_dots[was.from], to: new_dots[was.to] }
    if rng.chance(0.5) { swap(edit line.from, edit line.to) }
  }

  fresh = Knot(moved)
  var made = copy fresh
  for number, strand in fresh.strands() {
    crossing = strand.passes.first_where(pass => pass.level != :turned) else continue
    should_turn = swapped.has(old_lines[crossing.line]) != motion.is_mirrored
    if should_turn and made.strands()[number] == strand { made.turn_over(number) }
  }

  made
}

// Draws a knot again in some other place, units, facing and order, and then its mirror image too.
fn check_redrawing(knot: Knot, seed: u64) {
  var rng = random.new(seed)
  drawn = knot.ribbons()
  for is_mirrored in [false, true] {
    scale = [1.0, 0.1, 25.4, 1e-60, 3e70][rng.below(5)]
    distance = [0.0, 30.0, 1e6 * drawn.width][rng.below(3)]
    motion = Motion {
      is_mirrored,
      degrees: if rng.chance(0.5) { 45.0 * F64(rng.below(8)) } else { 360.0 * rng.float() },
      scale,
      shift: point(rng.float() - 0.5, rng.float() - 0.5) * (distance * scale),
    }

    // With no lines there's nothing for the width to scale with.
    expected = if knot.framework.lines.is_empty() { drawn } else { motion.picture(drawn) }
    expect are_alike(expected, remade(knot, motion, edit rng).ribbons())
  }
}

test "any framework's picture depends only on its shape, and on what's turned over" (
  recipe: Recipe,
  seed: u64,
) {
  check_redrawing(recipe.turned_over_knot(), seed)
}

fn picture_or_refusal(knot: Knot, width: F64) -> Ribbons? {
  knot.ribbons(width) catch :too_wide(_) { return none }
}

test "a given width is drawn alike in a moved mirror image, or is refused in both" (
  recipe: Recipe,
  seed: u64,
) {
  var rng = random.new(seed)
  knot = recipe.turned_over_knot()
  width = knot.ribbons().width * [0.5, 1.5, 2.0, 4.0][rng.below(4)]
  motion = Motion {
    is_mirrored: true,
    degrees: 360.0 * rng.float(),
    scale: 25.4,
    shift: point(3.0, 7.0),
  }

  drawn = picture_or_refusal(knot, width)
  redrawn = picture_or_refusal(remade(knot, motion, edit rng), width * motion.scale)
  expect (drawn is none) == (redrawn is none)
  if drawn is some(a) and redrawn is some(b) { expect are_alike(motion.picture(a), b) }
}

test "a rosette's picture depends only on its shape" (pattern: Pattern, seed: u64) {
  knot = Knot(pattern.ornament().framework)

  // A line may be aimed right at a dot, and miss it only by rounding. That has no picture.
  _ = knot.ribbons() catch :too_cramped(_) { return }
  check_redrawing(knot, seed)
}

// Lines of one length, straight angles and the like are rare among the samples, and common here.
test "the picture of each corner or triangle on small whole numbers depends only on its shape" {
  (first, second) = (each(Kind.all), each(Kind.all))
  var seed: u64 = 0
  for (x, y) in [(1.0, 0.0), (1.0, 1.0), (2.0, 0.0), (2.0, 1.0), (4.0, 3.0)] {
    for other in Framework.grid(4, 4).dots {
      dots = [(x, y), (0.0, 0.0), (other.x - 2.0, other.y - 2.0)]
      for shape in [chain(dots, [first, second]), chain(dots, [first, second, :crossing])] {
        // Some of these have one line on top of another.
        knot = Knot(shape) catch _ { continue }
        seed += 1
        check_redrawing(knot, seed)
      }
    }
  }
}

test "each regular wheel matches itself after a turn" {
  turns = each(3..=12)
  for rim in Kind.all {
    for spoke in Kind.all {
      expect has_turns(Knot(wheel(turns, rim, spoke)).ribbons(), turns)
    }
  }
}
