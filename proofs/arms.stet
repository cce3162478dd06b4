// What follows from the corners at each dot making one ring.

part of arms

pub proof fn a_corner_stays_at_its_dot(corners: Corners, lines: [Line], arm: Size) {
  require corners.circles_each_dot(lines) and arm < corners.partners.size
  claim dot_of(lines, corners.partners[arm]) == dot_of(lines, arm)

  spec left = if arm % 2 == 0 { arm } else { corners.partners[arm] }
  spec fan = corners.fans[dot_of(lines, left)]
  prove fan.has(left)
  if fan.find(left) is some(i) {
    spec next = fan[if i + 1 == fan.size { 0 } else { i + 1 }]
    prove corners.partners[left] == next + 1 and dot_of(lines, next + 1) == dot_of(lines, left)
  }
}
