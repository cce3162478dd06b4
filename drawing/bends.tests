import ../framework { Framework, Line }
import ../samples { Recipe }
import ./inspection

fn bends_of(framework: Framework) -> Bends { Bends(Layout(framework, Corners.of(framework))) }

test "each bend goes smoothly from one gate to the next" (recipe: Recipe) {
  sample = recipe.framework()
  corners = Corners.of(sample)
  layout = Layout(sample, corners)
  bends = Bends(layout)
  for arm, partner in corners.partners {
    path = bends.leaving(corners, arm)
    (start, end) = (layout.arm(arm).gate(), layout.arm(partner).gate())
    expect inspection.is_smooth(
      [Curve.straight(start.at - start.heading, start.at)]
        + path
        + [Curve.straight(end.at, end.at - end.heading)]
    )
  }
}

test "bends never cross each other or themselves, or any line" (recipe: Recipe) {
  sample = recipe.framework()
  steps = bends_of(sample).paths.flat_map(inspection.fine_steps)
  expect not inspection.any_cross(steps, steps)

  // A bend ends on its line, so rounding can put its first or last step a little way across.
  inner_steps = bends_of(sample).paths.flat_map(path => {
    all = inspection.fine_steps(path)
    copy all[1..all.size - 1]
  })

  expect not inspection.any_cross(inner_steps, sample.segments())
}

test "a long bend keeps clear of the loop around a short line's far dot" {
  (seed, spread) =
    each((1196, samples.Spread.scattered), (10075, :scattered), (19799, :mixed_scales))
  sample =
    Recipe { seed: u32(seed), spread, has_barriers: true, has_locks: seed == 1196 }.framework()
  steps = bends_of(sample).paths.flat_map(inspection.fine_steps)
  expect not inspection.any_cross(steps, steps)
}

fn is_straight(path: List<Curve>) -> Bool {
  chord = Segment { from: path[0].from, to: path[path.size - 1].to }
  inspection.fine_steps(path).all(step => chord.distance_to(step.to) < 1e-9)
}

test "the inside of a square grid is a plait of straight diagonals" {
  expect bends_of(Framework.grid(3, 2)).paths.count(is_straight) == 4 * 3 * 2
}

test "the diagonals are still straight in the middle of a stretched grid" {
  var grid = Framework.grid(3, 3)
  for edit dot in grid.dots { dot.x *= 2.0 }
  middle_square = Bounds { low: Point { x: 2.0, y: 1.0 }, high: Point { x: 4.0, y: 2.0 } }
  inside = bends_of(grid).paths
    .filter(path => middle_square.touches(Bounds.around([path[0].point_at(0.5)])))
  expect inside.size == 4 and inside.all(is_straight)
}

test "a ribbon from a short line turns in beside a long one, and doesn't double back" {
  var hook = Framework {}
  hub = hook.add_dot(0.0, 0.0)
  hook.lines = [
    Line { from: hub, to: hook.add_dot(12.0, 0.0) },
    Line { from: hub, to: hook.add_dot(1.0, 1.0) },
  ]
  steps = inspection.fine_steps(bends_of(hook).paths[0])
  short_middle = Point { x: 0.5, y: 0.5 }
  expect steps[steps.size - 1].to == short_middle
  expect steps.all(step => step.from.x > 0.48)
}
