// Finds the rim, where barriers look worst: the lines beside the outside of a part, or beside a
// hole.

import ./arms { Corners, dots_of, is_left, line_of }
import ./framework { Framework, Line }
import ./geometry/plane
import ./strands

// A space with more lines than this around it is a hole.
const most_lines_around_a_cell = 6

// Returns whether each line is on the rim.
pub fn of(framework: Framework, corners: Corners) -> List<Bool> {
  // With walls everywhere, one strand runs round each space. Strands know nothing of other parts,
  // so each part is taken alone.
  walls = framework.lines.map(line => Line { ..line, kind: :wall })
  var is_on_rim = List.filled(walls.size, false)
  for space in strands.trace(walls, corners).strands {
    left_arms = space.passes.map(pass => if is_left(pass.entry) { pass.entry } else { pass.exit })
    around = Set.of(left_arms.map(line_of))
    if around.size > most_lines_around_a_cell or is_outside(framework, corners, left_arms) {
      for line in around { is_on_rim[line] = true }
    }
  }

  is_on_rim
}

// Whether the space whose corners start at these arms is the outside of its part. All of a space's
// lines go upward or along the x axis from its lowest dot. So only the outside has a corner there
// that goes from the last line round to the first.
fn is_outside(framework: Framework, corners: Corners, left_arms: [Size]) -> Bool {
  dots = left_arms.map(arm => framework.dots[dots_of(framework.lines, arm).0])
  lowest = dots.min_by(dot => (dot.y, dot.x)) else panic("a space has corners")
  for i, arm in left_arms {
    from = framework.dots[dots_of(framework.lines, arm).1]
    to = framework.dots[dots_of(framework.lines, corners.partners[arm]).1]
    if dots[i] == lowest and not plane.comes_before(lowest, from, to) { return true }
  }

  false
}
