import ./lookups { line_at }
import ./model
import ./samples { Recipe }

test "a framework that isn't planar isn't woven" {
  var square = Framework.grid(1, 1)
  square.lines.push(Line { from: 0, to: 3 })
  expect Knot(square).strands().size == 2
  square.lines.push(Line { from: 1, to: 2 })
  expect Knot(square) fails :lines_touch(4, 5)
}

test "a knot has as many strands as the algebra says" (recipe: Recipe) {
  sample = recipe.framework()
  expect Knot(sample).strands().size == model.strand_count(sample)
}

test "the merges are just the changes to unlocked lines that lower the count" (recipe: Recipe) {
  sample = recipe.framework()
  knot = Knot(sample)
  suggested = knot.merges()
  expect Set.of(suggested).size == suggested.size
  for line in 0..sample.lines.size {
    for kind in Kind.all {
      var changed = copy sample
      changed.lines[line].kind = kind
      is_fewer = model.strand_count(changed) < knot.strands().size
      expect suggested.has(Merge { line, kind }) == (is_fewer and not sample.lines[line].is_locked)
    }
  }
}

test "a merge changes one line, and leaves one strand fewer" (recipe: Recipe) {
  before = Knot(recipe.framework())
  for merge in before.merges() {
    var knot = copy before, expected = copy before.framework
    knot.apply(merge)
    expected.lines[merge.line].kind = merge.kind
    expect knot.framework == expected and knot.strands().size == before.strands().size - 1
  }
}

test "removing a barrier is suggested first" {
  var row = Framework.grid(2, 0)
  row.lines[1].kind = :cut
  expect Knot(row).merges() == [Merge { line: 1, kind: :crossing }, Merge { line: 1, kind: :wall }]
}

test "merges are listed as crossings, walls and cuts, each in the order of the lines" (
  recipe: Recipe,
) {
  order: List<Kind> = [:crossing, :wall, :cut]
  suggested = Knot(recipe.framework()).merges()
  expect suggested
    .map(merge => (order.find(merge.kind) else panic("no such kind"), merge.line))
    .is_sorted()
}

test "a change that isn't a merge is refused, even if it was one before" {
  var square = Framework.grid(1, 1)
  square.lines[0].is_locked = true
  var knot = Knot(square)
  expect knot.apply(Merge { line: 4, kind: :wall }) fails :no_such_line
  expect knot.apply(Merge { line: 0, kind: :wall }) fails :locked
  expect knot.apply(Merge { line: 1, kind: :crossing }) fails :unchanged
  expect knot.framework == square

  stale = Merge { line: 2, kind: :wall }
  expect knot.merges().has(stale)
  knot.apply(Merge { line: 1, kind: :wall })
  expect knot.apply(stale) fails :same_strand
}

test "joining is the same as making its merges one by one" (recipe: Recipe) {
  var joined = Knot(recipe.framework()), stepped = copy joined
  for merge in joined.join() {
    count = model.strand_count(stepped.framework)
    stepped.apply(merge)
    expect model.strand_count(stepped.framework) == count - 1
  }

  expect joined.framework == stepped.framework and joined.strands() == stepped.strands()
  expect joined.merges().is_empty()
}

test "a joined knot is traced and drawn as its framework would be afresh" (recipe: Recipe) {
  var knot = Knot(recipe.framework())
  _ = knot.join()
  fresh = Knot(knot.framework)
  expect knot.strands() == fresh.strands() and knot.ribbons() == fresh.ribbons()
}

test "with no locks, joining leaves one loop for each separate part" (recipe: Recipe) {
  var knot = Knot(Recipe { ..recipe, has_locks: false }.framework())
  _ = knot.join()
  expect knot.strands().size == model.part_count(knot.framework)
}

test "no setting of the unlocked lines has fewer strands than joining leaves" (recipe: Recipe) {
  var sample = recipe.framework()
  free = min(sample.lines.size, 3)
  for index, edit line in sample.lines { line.is_locked = index >= free }

  var knot = Knot(sample)
  _ = knot.join()
  for setting in 0..Int(3).pow(free) {
    for line in 0..free {
      sample.lines[line].kind = Kind.all[setting / Int(3).pow(line) % 3]
    }

    expect model.strand_count(sample) >= knot.strands().size
  }
}

test "a ring that's fenced off by a locked line stays apart" {
  var row = Framework.grid(2, 0)
  row.mark(0.5, 0.0, :cut, is_locked: true)
  row.mark(1.5, 0.0, :cut)
  var knot = Knot(row)
  expect knot.join() == [Merge { line: 1, kind: :crossing }] and knot.strands().size == 2
}

test "joining leaves alone a locked line that was marked again" {
  var grid = Framework.grid(3, 2)
  expect Knot(grid).strands().size == 1
  grid.mark(1.5, 1.0, :wall, is_locked: true)
  grid.mark(1.5, 1.0, :cut)
  marked = line_at(grid, 1.5, 1.0)
  locked_cut = Line { from: 5, to: 6, kind: :cut, is_locked: true }
  expect grid.lines[marked] == locked_cut

  var knot = Knot(grid)
  expect knot.strands().size == 2 and knot.merges().all(merge => merge.line != marked)
  expect knot.join() == [Merge { line: line_at(grid, 0.5, 0.0), kind: :wall }]
  expect knot.strands().size == 1 and knot.framework.lines[marked] == locked_cut
}

test "joining may undo a mark that took the lock off" {
  var grid = Framework.grid(3, 2)
  grid.mark(1.5, 1.0, :wall, is_locked: true)
  grid.mark(1.5, 1.0, :cut, is_locked: false)
  marked = line_at(grid, 1.5, 1.0)
  expect grid.lines[marked] == Line { from: 5, to: 6, kind: :cut, is_locked: false }

  var knot = Knot(grid)
  expect knot.join() == [Merge { line: marked, kind: :crossing }]
  expect knot.framework == Framework.grid(3, 2)
}

test "marking a framework whose lines are all locked opens none of them to merges" {
  var grid = Framework.grid(3, 2)
  for edit line in grid.lines { line.is_locked = true }
  grid.mark(1.5, 1.0, :cut)
  expect grid.lines.count(line => line.is_locked) == 17

  var knot = Knot(grid)
  expect knot.strands().size == 2 and knot.merges().is_empty() and knot.join().is_empty()
  expect knot.apply(Merge { line: line_at(grid, 1.5, 1.0), kind: :crossing }) fails :locked
  expect knot.framework == grid
}

test "README.md's first example is joined by one merge, and drawn as 35 pieces" {
  var grid = Framework.grid(5, 3)
  grid.mark(2.5, 1.0, :wall, is_locked: true)
  grid.mark(2.5, 2.0, :wall, is_locked: true)

  var knot = Knot(grid)
  expect knot.strands().size == 2
  expect knot.join() == [Merge { line: 1, kind: :wall }] and knot.strands().size == 1

  drawn = knot.ribbons()
  expect drawn.pieces.size == 35
  expect drawn.width.is_near(0.275, 1e-12) and drawn.gap.is_near(0.06875, 1e-12)
  expect svg(drawn).contains(` width="1000.0" height="688.1" `)
}
