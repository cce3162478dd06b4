// What follows from the corners at each dot making one ring.

part of arms

pub proof fn a_corner_stays_at_its_dot(corners: Corners, lines: [Line], arm: Size) {
  require corners.circles_each_dot(lines) and arm < corners.partners.size
  claim dot_of(lines, corners.partners[arm]) == dot_of(lines, arm)
}

// If labels are kept around each corner, and from each left arm to its own right arm, then all the
// arms at a dot have the same one.
pub proof fn one_label_for_each_dot(
  corners: Corners,
  lines: [Line],
  labels: [Int],
  a: Size,
  b: Size,
) {
  require corners.circles_each_dot(lines) and labels.size == corners.partners.size
  require every arm, partner in corners.partners {
    labels[partner] == labels[arm] and if arm % 2 == 0 { labels[arm + 1] == labels[arm] }
  }

  require a < labels.size and b < labels.size and a % 2 == 0 and b % 2 == 0
  require dot_of(lines, a) == dot_of(lines, b)
  claim labels[a] == labels[b]

  spec fan = corners.fans[dot_of(lines, a)]
  prove every i in 0..fan.size { labels[fan[i]] == labels[fan[0]] }
}
