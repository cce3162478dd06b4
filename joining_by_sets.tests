import random
import ./knotwork { Asymmetry, Change, Framework, Kind, Knot, Merge, Step, Symmetry }
import ./lookups { lines_at }
import ./model { after }
import ./samples { Pattern, Recipe }
import ./shapes { ring }

const no_symmetry = Symmetry { turns: 1 }
const halves = Symmetry { turns: 2 }
const quarters = Symmetry { turns: 4 }

// The step that makes walls of the sets of the lines that have these middles.
fn walls(shape: Framework, symmetry: Symmetry, middles: [(F64, F64)]) -> Step {
  sets = shape.sets(symmetry)
  Step {
    changes: lines_at(shape, middles).map(line => Change {
      lines: sets.first_where(set => set.has(line)) else panic("every line is in a set"),
      kind: :wall,
    }),
  }
}

test "a square grid is joined in two steps of quarter turns" {
  grid = Framework.grid(4, 4)
  var knot = Knot(grid)
  expect knot.strands().size == 5
  made = knot.join_by_sets(quarters)
  expect made == [walls(grid, quarters, [(0.5, 1.0)]), walls(grid, quarters, [(1.5, 1.0)])]
  expect Knot(after(grid, made[0].changes)).strands().size == 3
  expect knot.strands().size == 1
    and knot.framework == after(grid, made[0].changes + made[1].changes)
}

test "one locked line keeps its whole set as it is" {
  var grid = Framework.grid(4, 4)
  grid.mark(3.0, 0.5, :crossing, is_locked: true)
  var knot = Knot(grid)
  expect knot.join_by_sets(quarters)
    == [walls(grid, quarters, [(1.0, 0.5)]), walls(grid, quarters, [(1.5, 1.0)])]
}

test "a symmetry may leave no step to make" {
  var knot = Knot(Framework.grid(4, 4))
  expect knot.join_by_sets(Symmetry { turns: 4, mirror: 0.0 }).is_empty()
  expect knot.strands().size == 5 and knot.framework == Framework.grid(4, 4)
}

test "a set of mixed kinds is refused until it's marked as one" {
  var grid = Framework.grid(4, 4)
  grid.mark(2.5, 3.0, :cut, is_locked: true)
  var knot = Knot(grid)
  expect knot.join_by_sets(quarters) fails Asymmetry.mixed_kinds(7)
  expect knot.framework == grid and lines_at(grid, [(1.5, 1.0)]) == [7]

  grid.mark_set(1.5, 1.0, :cut, quarters)
  knot = Knot(grid)
  expect knot.join_by_sets(quarters) == [walls(grid, quarters, [(0.5, 1.0)])]
  expect knot.strands().size == 1
}

test "of several mixed sets, the first is named" {
  var grid = Framework.grid(4, 4)
  grid.mark(1.5, 1.0, :cut)
  grid.mark(2.5, 4.0, :wall)
  var knot = Knot(grid)
  expect knot.join_by_sets(quarters) fails Asymmetry.mixed_kinds(1)
}

test "a bad symmetry is refused, and nothing is joined" {
  var knot = Knot(Framework.grid(3, 1))
  expect knot.join_by_sets(quarters) fails Asymmetry.no_match(0)
  expect knot.join_by_sets(Symmetry { turns: 0 }) fails Asymmetry.no_turns
  expect knot.join_by_sets(Symmetry { turns: 2, mirror: F64.infinity() }) fails Asymmetry.bad_angle
  expect knot.strands().size == 2 and knot.framework == Framework.grid(3, 1)
}

test "with no lines there are no steps" {
  var knot = Knot(Framework {})
  expect knot.join_by_sets(quarters).is_empty()
}

test "two sets change at once where one won't do, and less symmetry finishes the job" {
  grid = Framework.grid(5, 5)
  var knot = Knot(grid)
  expect knot.strands().size == 6
  expect knot.join_by_sets(quarters) == [walls(grid, quarters, [(0.5, 1.0), (2.0, 0.5)])]
  expect knot.strands().size == 2
  expect knot.join_by_sets(no_symmetry) == [walls(grid, no_symmetry, [(1.5, 1.0)])]
  expect knot.strands().size == 1
}

test "a step may take a barrier away" {
  var grid = Framework.grid(3, 2)
  grid.mark(1.5, 1.0, :cut)
  var knot = Knot(grid)
  expect knot.strands().size == 2
  expect knot.join_by_sets(halves)
    == [Step { changes: [Change { lines: lines_at(grid, [(1.5, 1.0)]), kind: :crossing }] }]
  expect knot.framework == Framework.grid(3, 2)
}

test "a barrier goes on the rim if there's no other step" {
  var grid = Framework.grid(3, 2)
  grid.mark(1.5, 1.0, :cut, is_locked: true)
  var knot = Knot(grid)
  expect knot.join_by_sets(halves).is_empty()
  mirror = Symmetry { turns: 1, mirror: 90.0 }
  expect knot.join_by_sets(mirror) == [walls(grid, mirror, [(1.5, 0.0)])]
  expect knot.strands().size == 1
}

test "plain joining puts walls on the rim, where joining by sets with 1 turn spares it" {
  var plain = Knot(Framework.grid(3, 3)), by_sets = copy plain
  expect plain.strands().size == 4

  on_rim: List<Size> = [0, 1, 2]
  inside: List<Size> = [4, 6, 7]
  expect plain.join() == on_rim.map(line => Merge { line, kind: :wall })
  expect by_sets.join_by_sets(no_symmetry)
    == inside.map(line => Step { changes: [Change { lines: [line], kind: :wall }] })
  expect plain.strands().size == 1 and by_sets.strands().size == 1

  rim = model.rim(Framework.grid(3, 3))
  expect on_rim.all(line => rim.has(line)) and not inside.any(line => rim.has(line))
}

test "the lines around a hole are changed last" {
  var knot = Knot(ring(8))
  expect knot.strands().size == 4
  lines: List<Size> = [16, 17, 0]
  expect knot.join_by_sets(no_symmetry)
    == lines.map(line => Step { changes: [Change { lines: [line], kind: :wall }] })
}

test "a grid of walls is joined by opening one line at each step, in order" {
  var grid = Framework.grid(50, 50)
  for edit line in grid.lines { line.kind = :wall }
  var knot = Knot(grid)
  expect knot.strands().size == 2501

  // Plain joining also opens the first wall that will do.
  var plain = copy knot
  expected =
    plain.join().map(merge => Step { changes: [Change { lines: [merge.line], kind: :crossing }] })
  expect knot.join_by_sets(no_symmetry) == expected
  expect expected.size == 2500 and knot.strands().size == 1
}

// Checks each step against the model's, and that the model has none left at the end.
fn expect_steps_of_model(shape: Framework, symmetry: Symmetry) {
  sets = shape.sets(symmetry)
  var knot = Knot(shape), expected = copy shape
  for step in knot.join_by_sets(symmetry) {
    expect model.next_step(expected, sets) == step.changes
    expected = after(expected, step.changes)
  }

  expect model.next_step(expected, sets) is none
  expect knot.framework == expected and knot.strands() == Knot(expected).strands()
}

test "an ornament is joined by the steps that trying everything prefers" (pattern: Pattern) {
  ornament = pattern.ornament()
  expect_steps_of_model(ornament.framework, ornament.symmetry)
}

// Grids often need two sets at once, or have to choose between that and the rim.
test "a marked grid is joined by the steps that trying everything prefers" (seed: u64) {
  var rng = random.new(seed)
  turns = [1, 2, 4][rng.below(3)]
  columns = 2 + rng.below(turns.clamp(2, 4))
  var grid = Framework.grid(columns, if turns == 4 { columns } else { 2 + rng.below(turns + 1) })
  symmetry = Symmetry { turns, mirror: if turns == 1 or rng.chance(0.3) { 90.0 } else { none } }
  for _ in 0..rng.below(6) {
    middle = grid.segments()[rng.below(grid.lines.size)].middle()
    grid.mark_set(middle.x, middle.y, Kind.all[rng.below(3)], symmetry)
    if rng.chance(0.4) { grid.lines[rng.below(grid.lines.size)].is_locked = true }
  }

  expect_steps_of_model(grid, symmetry)
  if turns == 1 { expect_steps_of_model(grid, no_symmetry) }
}

test "with no symmetry, the steps are those that trying everything prefers" (recipe: Recipe) {
  expect_steps_of_model(recipe.framework(), no_symmetry)
}

test "with one turn and no mirror, as few strands are left as plain joining leaves" (
  recipe: Recipe,
) {
  var by_sets = Knot(recipe.framework()), plain = copy by_sets
  expect by_sets.join_by_sets(no_symmetry).size == plain.join().size
  expect by_sets.strands().size == plain.strands().size
}

// The generated frameworks seldom come to these two choices.
test "of two pairs, the one that leaves fewer strands is preferred to the earlier one" {
  var grid = Framework.grid(7, 7)
  grid.mark_set(3.5, 0.0, :cut, quarters)
  expect_steps_of_model(grid, quarters)
}

test "a pair is ranked and listed by its earlier change, even if only one strand comes to that set" {
  var grid = Framework.grid(4, 4)
  symmetry = Symmetry { turns: 2, mirror: 0.0 }
  grid.mark_set(1.5, 2.0, :cut, symmetry)
  expect_steps_of_model(grid, symmetry)
}
