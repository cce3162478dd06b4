import ../arms { through }
import ../framework { Line }
import ../samples { Recipe }

fn layout_of(framework: Framework) -> Layout { Layout(framework, Corners.of(framework)) }

test "a line's room is half its length, or less if another line is near" {
  expect layout_of(Framework.grid(2, 2)).rooms.all(room => room == 0.5)

  var near_miss = Framework.grid(1, 0)
  near_miss.lines.push(Line {
    from: near_miss.add_dot(0.25, 0.125),
    to: near_miss.add_dot(0.25, 9.0),
  })

  near_miss.lines.push(Line {
    from: near_miss.add_dot(50.0, 0.0),
    to: near_miss.add_dot(56.0, 0.0),
  })

  expect layout_of(near_miss).rooms == [0.125, 0.125, 3.0]
}

test "arms that are tied start from one point, and head opposite ways" (recipe: Recipe) {
  layout = layout_of(recipe.framework())
  for index in 0..4 * layout.framework.lines.size {
    arm = layout.arm(index)
    tied = layout.arm(through(arm.kind, index))
    expect arm.gate().at == tied.gate().at and arm.gate().heading == -tied.gate().heading

    to_shoulder = (arm.shoulder() - arm.gate().at).normalize_or_zero()
    expect (to_shoulder - arm.gate().heading).length() < 1e-6
  }
}
