// Weaves, joins, turns over and draws frameworks that are large or awkward, and logs how long each
// takes.

import knotwork { Framework, Knot, Line }
import math { tau }
import random

// About 180,000 lines, half of them barriers.
fn large_grid() -> Framework {
  var grid = Framework.grid(300, 300), rng = random.new(1)
  for edit line in grid.lines {
    if rng.chance(0.5) {
      line.kind = if rng.chance(0.5) { :wall } else { :cut }
    }
  }

  grid
}

// Every spoke is near every other, so the time grows with the square of their number.
fn wheel(spokes: Size) -> Framework {
  var framework = Framework {}
  hub = framework.add_dot(0.0, 0.0)
  for i in 0..spokes {
    angle = tau * F64(i) / F64(spokes)
    dot = framework.add_dot(angle.cos(), angle.sin())
    framework.lines.extend([Line { from: hub, to: dot }, Line { from: dot, to: dot % spokes + 1 }])
  }

  framework
}

// Squares around one center, with a corner of the nth at n times (x, y). They're much slower than a
// wheel with as many lines, and most of all when they stand on their corners.
fn nested_squares(count: Size, x: F64, y: F64) -> Framework {
  var framework = Framework {}
  for n in 1..=count {
    first = framework.dots.size
    for i, (across, up) in [(x, y), (-y, x), (-x, -y), (y, -x)] {
      dot = framework.add_dot(F64(n) * across, F64(n) * up)
      framework.lines.push(Line { from: dot, to: first + (i + 1) % 4 })
    }
  }

  framework
}

// The limit is several times README.md's figure.
fn draws_squares_in_time(count: Size, x: F64, y: F64, limit: Duration) -> Bool {
  knot = Knot(nested_squares(count, x, y))
  started = Clock.monotonic()
  pieces = knot.ribbons().pieces
  took = Clock.monotonic() - started
  Log.line("{count} nested squares through ({x}, {y}): drawn in {took}")
  pieces.size == 4 * count and took <= limit
}

// They're upright, on their corners and in between.
fn draws_squares_whichever_way_they_face() -> Bool {
  [(1.0, 1.0), (1.0, 0.0), (2.0, 1.0)].all(((x, y)) => draws_squares_in_time(250, x, y, 5s))
    and draws_squares_in_time(1000, 1.0, 1.0, 40s)
}

fn joins_and_draws(name: Str, take framework: Framework) -> Bool {
  started = Clock.monotonic()
  var knot = Knot(framework)
  strand_count = knot.strands().size
  merge_count = knot.join().size
  joined = Clock.monotonic()
  ribbons = knot.ribbons()
  bytes = knotwork.svg(ribbons).size
  Log.line(
    "{name}: {merge_count} merges in {joined - started}, {bytes} bytes drawn in {Clock.monotonic() - joined}"
  )

  knot.strands().size == 1
    and merge_count == strand_count - 1
    and ribbons.pieces.size == knot.framework.lines.count(line => line.kind == :crossing)
}

// Every strand of a plain square grid crosses every other, so they're all one motif.
fn turns_over_a_large_motif() -> Bool {
  plain = Knot(Framework.grid(300, 300))
  var knot = copy plain
  started = Clock.monotonic()
  knot.turn_over(150)
  Log.line(
    "one motif of {knot.strands().size} strands: turned over in {Clock.monotonic() - started}"
  )
  is_all_swapped(plain, knot)
}

// Cutting every second line of a row leaves figures of eight, each a motif of its own.
fn turns_over_many_motifs() -> Bool {
  var row = Framework.grid(179_999, 0)
  for line in 1..row.lines.size by 2 { row.lines[line].kind = :cut }
  plain = Knot(row)
  var knot = copy plain
  started = Clock.monotonic()
  for strand in 0..knot.strands().size { knot.turn_over(strand) }
  Log.line("{knot.strands().size} motifs: each turned over in {Clock.monotonic() - started} in all")
  knot.strands().size == 90_000 and is_all_swapped(plain, knot)
}

fn is_all_swapped(before: Knot, after: Knot) -> Bool {
  before.strands().flat_map(strand => strand.passes.map(pass => pass.level == :over))
    == after.strands().flat_map(strand => strand.passes.map(pass => pass.level == :under))
}

fn main() -> u8 {
  if joins_and_draws("grid", large_grid())
      and joins_and_draws("wheel", wheel(1500))
      and draws_squares_whichever_way_they_face()
      and turns_over_a_large_motif()
      and turns_over_many_motifs() {
    0
  } else {
    1
  }
}
