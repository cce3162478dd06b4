// The same shape is drawn the same way, wherever it stands and however it's listed.

import random
import ../framework { Framework, Kind, Line }
import ../geometry/plane { point }
import ../knotwork { Knot }
import ../samples { Pattern, Recipe }
import ../shapes { chain, hook, nested_squares, pinwheel, triangle, wheel }
import ./matching { are_alike }
import ./motions {
  Motion, check_redrawing, has_matching_halves, has_turns, is_drawn_alike, mirror_in, remade,
  with_copy,
}
import ./ribbons { Ribbons }

test "two copies of a motif match, side by side or drawn alone" {
  along = Motion { shift: point(30.0, 0.0) }
  knot = Knot(with_copy(hook(), along))
  expect knot.strands().size == 8 and has_matching_halves(knot.ribbons(), along)
  expect is_drawn_alike(hook(), along)
}

test "a motif matches itself in other units" {
  expect is_drawn_alike(hook(), Motion { scale: 0.1 })

  var fork = chain(
    [(1.0, 0.0), (0.0, 0.0), (1.0, 1.0), (0.0, 2.0), (1.0, 2.0)],
    [:wall, :cut, :cut, :crossing],
  )
  fork.lines.push(Line { from: 1, to: fork.add_dot(0.0, 1.0) })
  expect is_drawn_alike(fork, Motion { scale: each(10.0, 25.4) })
}

fn facing_trefoils(left: Framework, mirror: Motion) -> Knot {
  var knot = Knot(with_copy(left, mirror))
  knot.turn_over(1)
  knot
}

test "facing trefoils match once one is turned over" {
  drawn = facing_trefoils(triangle((0.0, 0.0), (5.0, 5.0), (1.0, 4.0)), mirror_in(7.0)).ribbons(0.2)
  expect drawn.pieces.size == 6 and has_matching_halves(drawn, mirror_in(7.0))
}

test "facing trefoils with two equal sides match at the default width" {
  drawn = facing_trefoils(triangle((0.0, 0.0), (6.0, 0.0), (3.0, 2.0)), mirror_in(8.0)).ribbons()
  expect drawn.pieces.size == 6 and has_matching_halves(drawn, mirror_in(8.0))
}

test "facing rings with barriers match once one is turned over" {
  ring =
    chain([(3.0, 1.0), (4.0, 0.0), (3.0, 3.0), (0.0, 2.0)], [:wall, :crossing, :cut, :crossing])
  var knot = Knot(with_copy(ring, mirror_in(5.0)))
  knot.turn_over(1)
  expect knot.strands().size == 2 and has_matching_halves(knot.ribbons(), mirror_in(5.0))
}

test "facing sides of two strands each match once both of one side's are turned over" {
  side = Framework {
    dots: [point(3.0, 2.0), point(0.0, 1.0), point(1.0, 1.0), point(4.0, 0.0)],
    lines: [
      Line { from: 0, to: 1 },
      Line { from: 2, to: 0, kind: :cut },
      Line { from: 3, to: 2 },
      Line { from: 0, to: 3, kind: :cut },
    ],
  }

  var knot = Knot(with_copy(side, mirror_in(6.0)))
  for strand in [2, 3] { knot.turn_over(strand) }
  expect knot.strands().size == 4 and has_matching_halves(knot.ribbons(), mirror_in(6.0))
}

test "a wheel of three spokes matches itself after a third of a turn" {
  expect has_turns(Knot(wheel(3)).ribbons(), 3)
}

test "that wheel still matches itself if it's typed to three places" {
  var typed = wheel(3)
  typed.dots = [point(0.0, 0.0), point(0.0, 1.0), point(0.866, -0.5), point(-0.866, -0.5)]
  expect has_turns(Knot(typed).ribbons(), 3)
}

test "a pinwheel matches itself after a fifth of a turn" {
  expect has_turns(Knot(pinwheel()).ribbons(), 5)
}

test "a hundred nested squares match themselves after a quarter turn" {
  knot = Knot(nested_squares(100))
  drawn = knot.ribbons()
  expect knot.strands().size == 200 and drawn.pieces.size == 400 and has_turns(drawn, 4)
}

test "any framework's picture depends only on its shape, and on what's turned over" (
  recipe: Recipe,
  seed: u64,
) {
  check_redrawing(recipe.turned_over_knot(), seed)
}

fn picture_or_refusal(knot: Knot, width: F64) -> Ribbons? {
  knot.ribbons(width) catch :too_wide(_) { return none }
}

test "a given width is drawn alike in a moved mirror image, or is refused in both" (
  recipe: Recipe,
  seed: u64,
) {
  var rng = random.new(seed)
  knot = recipe.turned_over_knot()
  width = knot.ribbons().width * [0.5, 1.5, 2.0, 4.0][rng.below(4)]
  motion = Motion {
    is_mirrored: true,
    degrees: 360.0 * rng.float(),
    scale: 25.4,
    shift: point(3.0, 7.0),
  }

  drawn = picture_or_refusal(knot, width)
  redrawn = picture_or_refusal(remade(knot, motion, edit rng), width * motion.scale)
  expect (drawn is none) == (redrawn is none)
  if drawn is some(a) and redrawn is some(b) { expect are_alike(motion.picture(a), b) }
}

test "a rosette's picture depends only on its shape" (pattern: Pattern, seed: u64) {
  knot = Knot(pattern.ornament().framework)

  // A line may be aimed right at a dot, and miss it only by rounding. That has no picture.
  _ = knot.ribbons() catch :too_cramped(_) { return }
  check_redrawing(knot, seed)
}

// Lines of one length, straight angles and the like are rare among the samples, and common here.
test "the picture of each corner or triangle on small whole numbers depends only on its shape" {
  (first, second) = (each(Kind.all), each(Kind.all))
  var seed: u64 = 0
  for (x, y) in [(1.0, 0.0), (1.0, 1.0), (2.0, 0.0), (2.0, 1.0), (4.0, 3.0)] {
    for other in Framework.grid(4, 4).dots {
      dots = [(x, y), (0.0, 0.0), (other.x - 2.0, other.y - 2.0)]
      for shape in [chain(dots, [first, second]), chain(dots, [first, second, :crossing])] {
        // Some of these have one line on top of another.
        knot = Knot(shape) catch _ { continue }
        seed += 1
        check_redrawing(knot, seed)
      }
    }
  }
}

test "each regular wheel matches itself after a turn" {
  turns = each(3..=12)
  for rim in Kind.all {
    for spoke in Kind.all {
      expect has_turns(Knot(wheel(turns, rim, spoke)).ribbons(), turns)
    }
  }
}
