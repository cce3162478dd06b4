import ./model
import ./samples { Pattern, Recipe }
import ./shapes { ring, together, triangle }

fn rim_lines(shape: Framework) -> List<Int> {
  is_on_rim = of(shape, Corners.of(shape))
  List.filled_by(shape.lines.size, line => Int(line)).filter(line => is_on_rim[line])
}

test "a grid's rim is its four sides" {
  grid = Framework.grid(4, 3)
  middles = rim_lines(grid).map(line => grid.segments()[line].middle())
  expect middles.size == 14
  expect middles.all(p => p.x == 0.0 or p.x == 4.0 or p.y == 0.0 or p.y == 3.0)
}

test "a space is a hole if it has seven lines around it, and not if it has six" {
  expect rim_lines(ring(6)) == List.filled_by(6, line => 6 + line)
  expect rim_lines(ring(7)) == List.filled_by(14, line => Int(line))
}

test "a line that pokes into a space counts once" {
  for (spokes, is_hole) in [(5, false), (6, true)] {
    var shape = ring(spokes)
    shape.lines.push(Line { from: 0, to: shape.add_dot(0.0, 0.0) })
    expect rim_lines(shape).has(1) == is_hole and rim_lines(shape).has(3 * spokes) == is_hole
  }
}

test "a part inside another has its own outside, and doesn't make a hole of the space around it" {
  shape = together(ring(6), triangle((0.0, 0.0), (1.0, 0.0), (0.0, 1.0)))
  expect rim_lines(shape) == [6, 7, 8, 9, 10, 11, 18, 19, 20]
}

test "the rim is what a walk round each space finds" (recipe: Recipe, pattern: Pattern) {
  for shape in [recipe.framework(), pattern.ornament().framework] {
    expect Set.of(rim_lines(shape)) == model.rim(shape)
  }
}
