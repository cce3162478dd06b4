// Four arms of ribbon meet at the middle of each line: one on each side of each half of it.
//
//             arm 0 \   / arm 3
//     from ●──────────┼──────────● to
//             arm 1 /   \ arm 2
//
// Line n has the arms from 4n to 4n + 3. Looking out from an arm's own dot, the even arms are on
// the left and the odd arms are on the right. Each arm is tied to one other at the middle of its
// line, and to one other around a corner at its dot. A strand follows those two ties by turns.

import ./framework { Framework, Kind, Line }
import ./geometry/plane

pub fn line_of(arm: Size) -> Size { arm / 4 }

pub fn is_left(arm: Size) -> Bool { arm % 2 == 0 }

// The dot at the arm's own end of its line, and then the dot at the other end.
pub fn dots_of(lines: [Line], arm: Size) -> (Size, Size) {
  line = lines[line_of(arm)]
  if arm % 4 < 2 { (line.from, line.to) } else { (line.to, line.from) }
}

// Returns the arm that this one is tied to at the middle of a line of this kind.
pub fn through(kind: Kind, arm: Size) -> Int {
  match kind {
    :crossing => if arm % 4 < 2 { arm + 2 } else { arm - 2 }
    :wall => arm + 3 - 2 * (arm % 4)
    :cut => if is_left(arm) { arm + 1 } else { arm - 1 }
  }
}

// For each arm, the one that it's tied to around a corner.
pub type Corners { pub readonly partners: List<Size> }
  // The ties pair the arms off, and each joins a left arm to a right one.
  claim every arm, partner in @partners {
    partner < @partners.size and @partners[partner] == arm and partner % 2 != arm % 2
  }

// Ties each left arm to the right arm of the next line around its dot. The framework has to have
// passed its check.
pub fn Corners.of(framework: Framework) -> Corners {
  claim result.partners.size == 4 * framework.lines.size

  // At first, each half of a line is tied up as if it were alone at its dot.
  arm_count = 4 * framework.lines.size
  var corners = Corners { partners: List.filled_by(arm_count, arm => Size(through(:cut, arm))) }
  for fan in fans(framework) {
    for i in 1..fan.size { corners.swap_partners(fan[i - 1], fan[i]) }
  }

  corners
}

// For each dot, its left arms in the order of their lines around it.
fn fans(framework: Framework) -> List<List<Size>> {
  var fans = List.filled(framework.dots.size, List<Size>())
  for index, line in framework.lines {
    fans[line.from].push(4 * index)
    fans[line.to].push(4 * index + 2)
  }

  for dot, edit fan in fans {
    fan.sort_with(
      (a, b) => plane.comes_before(
        framework.dots[dot],
        framework.dots[dots_of(framework.lines, a).1],
        framework.dots[dots_of(framework.lines, b).1],
      )
    )
  }

  fans
}

fn Corners.swap_partners(edit self, a: Size, b: Size) {
  require is_left(a) and is_left(b)
  claim @partners.size == old @partners.size

  a_partner = @partners[a]
  b_partner = @partners[b]
  @partners[a] = b_partner
  @partners[b_partner] = a
  @partners[b] = a_partner
  @partners[a_partner] = b
}
