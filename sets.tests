import random
import ./framework { Flaw, Framework, Kind, Line }
import ./geometry/plane { Point }
import ./lookups { lines_at }
import ./samples { Pattern, Recipe }
import ./shapes { ring, triangle }
import ./symmetry { Asymmetry, Symmetry }

const quarters = Symmetry { turns: 4 }

fn add_line(edit shape: Framework, from: (F64, F64), to: (F64, F64)) {
  line = Line { from: shape.add_dot(from.0, from.1), to: shape.add_dot(to.0, to.1) }
  shape.lines.push(line)
}

test "quarter turns put a square grid's lines in sets of four" {
  grid = Framework.grid(4, 4)
  sets = grid.sets(quarters)
  expect sets.size == 10 and sets.all(set => set.size == 4)
  expect sets.has(lines_at(grid, [(1.5, 1.0), (3.0, 1.5), (1.0, 2.5), (2.5, 3.0)]))
}

test "a mirror pairs lines off, but for those across it, and a lone dot doesn't move it" {
  var grid = Framework.grid(3, 2)
  mirror = Symmetry { turns: 1, mirror: each(90.0, -90.0, 270.0, 90.0 + 180.0 * 1e12) }
  sets = grid.sets(mirror)
  expect sets.size == 10 and sets[0] == lines_at(grid, [(0.5, 0.0), (2.5, 0.0)])
  expect sets[1] == lines_at(grid, [(1.5, 0.0)])
  expect sets.filter(set => set.size == 1) == [0.0, 1.0, 2.0].map(y => lines_at(grid, [(1.5, y)]))

  _ = grid.add_dot(9.0, 9.0)
  expect grid.sets(mirror) == sets
}

test "a mirror's angle goes from the x axis toward the y axis" {
  var corner = Framework.grid(1, 1)
  corner.lines.retain(line => line.from == 0)
  expect corner.sets(Symmetry { turns: 1, mirror: 45.0 }) == [[0, 1]]
  expect corner.sets(Symmetry { turns: 1, mirror: -45.0 }) fails Asymmetry.no_match(0)
}

test "a symmetry that doesn't fit is refused, naming the first line with no match" {
  var grid = Framework.grid(3, 2)
  expect grid.sets(quarters) fails Asymmetry.no_match(0)
  expect grid.sets(Symmetry { turns: 1, mirror: 45.0 }) fails Asymmetry.no_match(0)

  grid.lines.push(Line { from: 0, to: 5 })
  expect grid.sets(Symmetry { turns: 2 }) fails Asymmetry.no_match(17)
}

test "the first line with no match is named, whichever turn it is that loses it" {
  var grid = Framework.grid(2, 2)
  _ = grid.lines.remove(each(1, 2, 6, 7, 8, 10, 11))
  expect grid.sets(Symmetry { turns: 4, mirror: 0.0 }) fails Asymmetry.no_match(0)
}

test "an end may miss by a thousandth of the shortest line, and no more" {
  expect triangle((0.0, 0.0), (1.0, 0.0), (0.5, 0.866)).sets(Symmetry { turns: 3 }) == [[0, 1, 2]]
  expect triangle((0.0, 0.0), (1.0, 0.0), (0.5, 0.86))
    .sets(Symmetry { turns: 3 }) fails Asymmetry.no_match(0)

  // The long line's image misses by as much as it tilts, at both ends.
  for (tilt, fits) in [(0.00199, true), (0.00201, false)] {
    var shape = Framework {}
    add_line(edit shape, (-1.0, 50.0), (1.0, 50.0))
    add_line(edit shape, (-tilt / 2.0, -9.0), (tilt / 2.0, 9.0))
    mirror = Symmetry { turns: 1, mirror: 90.0 }
    if fits {
      expect shape.sets(mirror) == [[0], [1]]
    } else {
      expect shape.sets(mirror) fails Asymmetry.no_match(1)
    }
  }
}

test "a line that lands on two has no match, but one turn with no mirror always fits" {
  var twins = Framework {}
  for y in [-1.0, -1.0001, 1.0, 1.0001] { add_line(edit twins, (0.0, y), (1.0, y)) }
  expect twins.sets(Symmetry { turns: 2 }) fails Asymmetry.no_match(0)
  expect twins.sets(Symmetry { turns: 1 }) == [[0], [1], [2], [3]]
}

test "with one turn and no mirror, each line is alone" (recipe: Recipe) {
  sample = recipe.framework()
  expect sample.sets(Symmetry { turns: 1 })
    == List.filled_by(sample.lines.size, line => List.filled(1, Size(line)))
}

test "the sets are those that an ornament was built from, at any scale" (pattern: Pattern) {
  ornament = pattern.ornament()
  for unit in [1.0, 1e-80, 1e95] {
    var scaled = copy ornament.framework
    for edit dot in scaled.dots { dot *= unit }
    expect scaled.sets(ornament.symmetry) == ornament.sets
  }
}

test "a symmetry fits far from the origin, where a float can't hold its center" {
  var grid = Framework.grid(3, 3)
  near = grid.sets(Symmetry { turns: 4, mirror: 45.0 })
  for edit dot in grid.dots { dot += Point { x: 6e15, y: -6e15 } }
  expect grid.sets(Symmetry { turns: 4, mirror: 45.0 }) == near
}

test "quarter turns about the origin fit however short a line is" {
  var cross = Framework {}
  for (x, y) in [(1.0, 0.0), (0.0, 1.0), (-1.0, 0.0), (0.0, -1.0)] {
    add_line(edit cross, (x, y), (2.0 * x, 2.0 * y))
    add_line(edit cross, (1e-90 * x, 1e-90 * y), (2e-90 * x, 2e-90 * y))
  }

  expect cross.sets(Symmetry { turns: 4, mirror: 45.0 }) == [[0, 2, 4, 6], [1, 3, 5, 7]]
}

test "a huge number of turns is refused at once, though the first of them move nothing far" {
  turns = each(100_000, 1_000_000_000_000, Int.max_value())
  expect ring(8).sets(Symmetry { turns }) fails Asymmetry.no_match(0)
}

test "with no lines there are no sets" {
  expect Framework.grid(0, 0).sets(Symmetry { turns: 5, mirror: 1.0 }).is_empty()
}

test "no turns and bad angles are refused, even with no lines" {
  shape = each(Framework.grid(3, 2), Framework {})
  expect shape.sets(Symmetry { turns: each(0, -1) }) fails Asymmetry.no_turns
  mirror = each(F64.nan(), F64.infinity(), -F64.infinity())
  expect shape.sets(Symmetry { turns: 1, mirror }) fails Asymmetry.bad_angle
}

test "malformed dots and lines are refused, but lines may touch" {
  var square = Framework.grid(1, 1)
  square.lines.extend([Line { from: 0, to: 3 }, Line { from: 1, to: 2 }])
  expect square.sets(quarters) == [[0, 1, 2, 3], [4, 5]]

  plain = Symmetry { turns: 1 }
  square.lines.push(Line { from: 2, to: 2 })
  expect square.sets(plain) fails Flaw.no_length(6)
  square.lines[6].to = 4
  expect square.sets(plain) fails Flaw.missing_dot(6)
  _ = square.add_dot(F64.nan(), 0.0)
  expect square.sets(plain) fails Flaw.dot_out_of_range(4)
}

test "marking a set changes all of its lines and no others, and each keeps its own lock" {
  var grid = Framework.grid(4, 4), expected = Framework.grid(4, 4)
  grid.mark(2.5, 3.0, :cut, is_locked: true)
  grid.mark_set(1.5, 1.0, :cut, quarters)
  for line in lines_at(grid, [(1.5, 1.0), (3.0, 1.5), (1.0, 2.5), (2.5, 3.0)]) {
    expected.lines[line].kind = :cut
    expected.lines[line].is_locked = [line] == lines_at(grid, [(2.5, 3.0)])
  }

  expect grid == expected
}

test "marking a set is marking the nearest line, and then each of the others in its set" (
  pattern: Pattern,
  seed: u64,
  kind: Kind,
  is_locked: Bool?,
) {
  ornament = pattern.ornament()
  var marked = copy ornament.framework, expected = copy marked, probe = copy marked
  if marked.lines.is_empty() { return }

  var rng = random.new(seed)
  (x, y) = (rng.float() * 9.0, rng.float() * -9.0)
  for edit line in probe.lines { line.kind = :crossing }
  probe.mark(x, y, :wall)
  for set in ornament.sets.filter(set => set.any(line => probe.lines[line].kind == :wall)) {
    for line in set {
      middle = expected.segments()[line].middle()
      expected.mark(middle.x, middle.y, kind, is_locked)
    }
  }

  marked.mark_set(x, y, kind, ornament.symmetry, is_locked)
  expect marked == expected
}

test "marking a set fails as marking does, or for its symmetry, and then changes nothing" {
  var grid = Framework.grid(3, 2), lone_dot = Framework.grid(0, 0)
  halves = Symmetry { turns: 2 }
  expect lone_dot.mark_set(0.0, 0.0, :wall, halves) fails Flaw.no_lines
  expect grid.mark_set(F64.nan(), 0.0, :wall, halves, is_locked: true) fails Flaw.bad_place
  expect grid.mark_set(1.5, 1.0, :wall, quarters, is_locked: true) fails Asymmetry.no_match(0)
  expect grid.mark_set(1.5, 1.0, :wall, Symmetry { turns: 0 }) fails Asymmetry.no_turns
  expect grid.mark_set(1.5, 1.0, :wall, Symmetry {
    turns: 2,
    mirror: F64.nan(),
  }) fails Asymmetry.bad_angle

  expect grid == Framework.grid(3, 2)

  grid.lines.push(Line { from: 2, to: 2 })
  expect grid.mark_set(1.5, 1.0, :wall, halves) fails Flaw.no_length(17)
  grid.lines[17].to = 12
  expect grid.mark_set(1.5, 1.0, :wall, halves) fails Flaw.missing_dot(17)
  expect grid.lines.all(line => line.kind == :crossing)
}
