// Four arms of ribbon meet at the middle of each line: one on each side of each half of it.
//
//             arm 0 \   / arm 3
//     from ●──────────┼──────────● to
//             arm 1 /   \ arm 2
//
// Line n has the arms from 4n to 4n + 3. Looking out from an arm's own dot, the even arms are on
// the left and the odd arms are on the right. Each arm is tied to one other at the middle of its
// line, and to one other around a corner at its dot. A strand follows those two ties by turns.
//
// Throughout the code, left and right are as seen with y upward. An SVG file has y downward, which
// swaps them.

part proofs/arms

import ./framework { Framework, Kind, Line }
import ./geometry/plane

pub fn line_of(arm: Size) -> Size { arm / 4 }

pub fn is_left(arm: Size) -> Bool { arm % 2 == 0 }

// The dot at the arm's own end of its line, and then the dot at the other end.
pub fn dots_of(lines: [Line], arm: Size) -> (Size, Size) {
  line = lines[line_of(arm)]
  if arm % 4 < 2 { (line.from, line.to) } else { (line.to, line.from) }
}

// Returns the arm that this one is tied to at the middle of a line of this kind.
pub fn through(kind: Kind, arm: Size) -> Int {
  match kind {
    :crossing => if arm % 4 < 2 { arm + 2 } else { arm - 2 }
    :wall => arm + 3 - 2 * (arm % 4)
    :cut => if is_left(arm) { arm + 1 } else { arm - 1 }
  }
}

// For each arm, the one that it's tied to around a corner.
pub type Corners { pub readonly partners: List<Size>, fans: ProofOnly<List<List<Size>>> }
  // The ties pair the arms off, and each joins a left arm to a right one.
  claim every arm, partner in @partners {
    partner < @partners.size and @partners[partner] == arm and partner % 2 != arm % 2
  }

// Ties each left arm to the right arm of the next line around its dot. The framework has to have
// passed its check.
pub fn Corners.of(framework: Framework) -> Corners {
  claim result.partners.size == 4 * framework.lines.size
  claim result.circles_each_dot(framework.lines)

  // At first, each half of a line is tied up as if it were alone at its dot.
  arm_count = 4 * framework.lines.size
  all_fans = fans(framework)
  var corners = Corners {
    partners: List.filled_by(arm_count, arm => Size(through(:cut, arm))),
    fans: proof_only(all_fans),
  }

  for dot, fan in all_fans {
    invariant every done in 0..dot { is_ring(corners.partners, all_fans[done]) }

    // The dots that are still to come are as they were at first.
    invariant every later in dot..all_fans.size { is_loose(corners.partners, all_fans[later]) }

    spec before = corners.partners
    corners.tie_ring(fan)

    // No arm belongs to two dots, so tying one ring doesn't disturb another.
    prove every other in 0..all_fans.size {
      if other != dot {
        every arm in all_fans[other] { not fan.has(arm) and corners.partners[arm] == before[arm] }
      }
    }
  }

  corners
}

// Ties the loose arms of a fan into one ring, by adding them to it one at a time.
fn Corners.tie_ring(edit self, fan: [Size]) {
  proved require has_no_repeats(fan) and is_loose(@partners, fan)
  claim @partners.size == old @partners.size and @fans == old @fans
  claim is_ring(@partners, fan)
  claim every arm in 0..@partners.size {
    if is_left(arm) and not fan.has(arm) { @partners[arm] == (old @partners)[arm] }
  }

  for i in 1..fan.size {
    // The first i arms make a ring, and the rest are still loose.
    invariant every j, arm in fan {
      @partners[arm] == 1 + if j < i - 1 { fan[j + 1] } else if j == i - 1 { fan[0] } else { arm }
    }

    @swap_partners(fan[i - 1], fan[i])
  }
}

// For each dot, its left arms in the order of their lines around it.
fn fans(framework: Framework) -> List<List<Size>> {
  claim are_fans(result, framework.lines, 4 * framework.lines.size)

  var fans = List.filled(framework.dots.size, List<Size>())
  for index, line in framework.lines {
    invariant are_fans(fans, framework.lines, 4 * index)

    fans[line.from].push(4 * index)
    fans[line.to].push(4 * index + 2)
  }

  for dot, edit fan in fans {
    invariant are_fans(fans, framework.lines, 4 * framework.lines.size)

    fan.sort_with(
      (a, b) => plane.comes_before(
        framework.dots[dot],
        framework.dots[dots_of(framework.lines, a).1],
        framework.dots[dots_of(framework.lines, b).1],
      )
    )
  }

  fans
}

fn Corners.swap_partners(edit self, a: Size, b: Size) {
  require is_left(a) and is_left(b)
  claim @partners.size == old @partners.size and @fans == old @fans
  claim every arm in 0..@partners.size {
    if is_left(arm) {
      @partners[arm] == (old @partners)[if arm == a { b } else if arm == b { a } else { arm }]
    }
  }

  a_partner = @partners[a]
  b_partner = @partners[b]
  @partners[a] = b_partner
  @partners[b_partner] = a
  @partners[b] = a_partner
  @partners[a_partner] = b
}

// Whether the corners at each dot make one ring, which takes in all of that dot's lines.
pub spec fn Corners.circles_each_dot(self, lines: [Line]) -> Bool {
  @partners.size == 4 * lines.size
    and are_fans(@fans, lines, @partners.size)
    and every fan in @fans { is_ring(@partners, fan) }
}

// Whether each left arm below `end` is listed once, under its own dot, and nothing else is.
spec fn are_fans(fans: [List<Size>], lines: [Line], end: Int) -> Bool {
  (every dot, fan in fans {
    has_no_repeats(fan)
      and every arm in fan { arm < end and arm % 2 == 0 and dot_of(lines, arm) == dot }
  })
    and every arm in 0..end {
      if arm % 2 == 0 { fans.get(dot_of(lines, arm)) is some(fan) and fan.has(arm) }
    }
}

// Whether each of these left arms is tied to the right arm of the next, and the last to the first.
spec fn is_ring(partners: [Size], fan: [Size]) -> Bool {
  every i, arm in fan {
    arm < partners.size and partners[arm] == 1 + fan[if i + 1 == fan.size { 0 } else { i + 1 }]
  }
}

// Whether each of these left arms is tied to its own right arm.
spec fn is_loose(partners: [Size], fan: [Size]) -> Bool {
  every arm in fan {
    arm < partners.size and arm % 2 == 0 and partners[arm] == arm + 1
  }
}

spec fn has_no_repeats(fan: [Size]) -> Bool { fan.all_distinct(arm => arm) }

pub spec fn dot_of(lines: [Line], arm: Int) -> Int {
  line = lines.get(arm / 4) else return -1
  if arm % 4 < 2 { line.from } else { line.to }
}
