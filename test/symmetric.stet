// Joins large frameworks by sets, and logs how long each takes.

import knotwork { Framework, Kind, Knot, Symmetry }
import random

// With 2 turns, every step on a plain square grid has to search the pairs of sets. This is the
// first size in README.md's last table.
fn joins_a_grid_in_time() -> Bool {
  started = Clock.monotonic()
  var knot = Knot(Framework.grid(21, 21))
  strand_count = knot.strands().size
  step_count = knot.join_by_sets(Symmetry { turns: 2 }).size
  took = Clock.monotonic() - started
  Log.line("21 by 21 with 2 turns: {step_count} steps in {took}")

  is_rim_clear = knot.framework.lines.all(line => {
    middle = (knot.framework.dots[line.from] + knot.framework.dots[line.to]) / 2.0
    line.kind == :crossing or (0.0 < middle.x < 21.0 and 0.0 < middle.y < 21.0)
  })

  strand_count == 22 and knot.strands().size == 2 and is_rim_clear and took <= 10s
}

// Barriers make many strands, and so many steps. The limit is several times README.md's figure.
fn joins_with_one_turn_in_time(side: Size, kinds: [Kind]) -> Bool {
  var grid = Framework.grid(side, side), rng = random.new(1)
  for edit line in grid.lines { line.kind = kinds[rng.below(kinds.size)] }
  var knot = Knot(grid)
  strand_count = knot.strands().size

  started = Clock.monotonic()
  step_count = knot.join_by_sets(Symmetry { turns: 1 }).size
  took = Clock.monotonic() - started
  Log.line("{side} by {side} of {kinds} with 1 turn: {step_count} steps in {took}")
  step_count == strand_count - 1 and knot.strands().size == 1 and took <= 5s
}

fn joins_any_barriers_in_time() -> Bool {
  mixes: List<List<Kind>> = [
    [:wall],
    [:cut],
    [:crossing],
    [:wall, :cut],
    [:crossing, :crossing, :wall, :cut],
  ]

  [100, 300].all(side => mixes.all(kinds => joins_with_one_turn_in_time(side, kinds)))
}

// About 180,000 lines, in sets of eight, and of four along the mirrors.
fn lists_and_marks_a_large_grid() -> Bool {
  started = Clock.monotonic()
  var grid = Framework.grid(300, 300)
  symmetry = Symmetry { turns: 4, mirror: 0.0 }
  sets = grid.sets(symmetry)
  grid.mark_set(1.5, 7.0, :wall, symmetry)
  Log.line("300 by 300: listed and marked in {Clock.monotonic() - started}")
  sets.size == 22_650 and grid.lines.count(line => line.kind == :wall) == 8
}

fn main() -> u8 {
  if joins_a_grid_in_time() and joins_any_barriers_in_time() and lists_and_marks_a_large_grid() {
    0
  } else {
    1
  }
}
