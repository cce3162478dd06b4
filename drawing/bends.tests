import ../framework { Framework }
import ../samples { Recipe }
import ./inspection

fn bends_of(framework: Framework) -> Bends { Bends(Layout(framework), Corners.of(framework)) }

test "each bend goes smoothly from one gate to the next" (recipe: Recipe) {
  sample = recipe.framework()
  layout = Layout(sample)
  corners = Corners.of(sample)
  bends = Bends(layout, corners)
  for arm, partner in corners.partners {
    path = bends.leaving(corners, arm)
    (start, end) = (layout.arm(arm).gate(), layout.arm(partner).gate())
    expect inspection.is_smooth(
      [Curve.straight(start.at - start.heading, start.at)]
        + path
        + [Curve.straight(end.at, end.at - end.heading)]
    )
  }
}

test "bends never cross each other or themselves, or any line" (recipe: Recipe) {
  sample = recipe.framework()
  steps = bends_of(sample).paths.flat_map(inspection.fine_steps)
  expect not inspection.any_cross(steps, steps)

  // A bend ends on its line, so rounding can put its first or last step a little way across.
  inner_steps = bends_of(sample).paths.flat_map(path => {
    all = inspection.fine_steps(path)
    copy all[1..all.size - 1]
  })

  expect not inspection.any_cross(inner_steps, sample.segments())
}

test "the inside of a square grid is a plait of straight diagonals" {
  straight = bends_of(Framework.grid(3, 2)).paths.filter(path => {
    chord = Segment { from: path[0].from, to: path[path.size - 1].to }
    inspection.fine_steps(path).all(step => chord.distance_to(step.to) < 1e-9)
  })

  expect straight.size == 4 * 3 * 2
}
