import ./model
import ./samples { Recipe }

test "a framework that isn't planar isn't woven" {
  var square = Framework.grid(1, 1)
  square.lines.push(Line { from: 0, to: 3 })
  expect Knot(square).strands().size == 2
  square.lines.push(Line { from: 1, to: 2 })
  expect Knot(square) fails :lines_touch(4, 5)
}

test "a knot has as many strands as the algebra says" (recipe: Recipe) {
  sample = recipe.framework()
  expect Knot(sample).strands().size == model.strand_count(sample)
}
