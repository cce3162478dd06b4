// Why a connected framework with no locks is joined into one loop.
//
// With no merges left, one strand has all four arms of each line. The ring of corners at a dot
// passes that strand on to each of the dot's other lines, and so along any walk.

part of merges

pub proof fn one_loop(before: [Line], lines: [Line], corners: Corners, tracing: Tracing) {
  require is_connected(before) and respects_locks(lines, before)
  require every line in before { not line.is_locked }
  require tracing.is_right(lines, corners) and corners.circles_each_dot(before)
  require every merge: Merge { refusal(lines, tracing, merge) is not none }
  claim tracing.strands.size == 1

  spec labels = numbers(tracing)
  numbers_fit(lines, corners, tracing)
  unlocked_lines_have_one_strand(lines, corners, tracing)
  prove every walk: List<Size> {
    if is_walk(before, walk) { labels[4 * walk[walk.size - 1]] == labels[4 * walk[0]] }
  } by {
    one_label_along(before, corners, labels, walk, walk.size - 1)
  }

  prove every line in 0..lines.size { labels[4 * line] == labels[0] }
  prove every arm in 0..labels.size { labels[arm] == labels[0] }

  prove labels[first_arm(tracing, 0)] == 0
  prove labels[first_arm(tracing, tracing.strands.size - 1)] == tracing.strands.size - 1
}

proof fn one_label_along(lines: [Line], corners: Corners, labels: [Int], walk: [Size], step: Size) {
  require corners.circles_each_dot(lines) and fit_corners(labels, corners)
  require every line in 0..lines.size { has_one_label(labels, line) }
  require is_walk(lines, walk) and step < walk.size
  claim labels[4 * walk[step]] == labels[4 * walk[0]]

  if step > 0 {
    one_label_along(lines, corners, labels, walk, step - 1)
    one_label_where_lines_meet(lines, corners, labels, walk[step - 1], walk[step])
  }
}

proof fn one_label_where_lines_meet(
  lines: [Line],
  corners: Corners,
  labels: [Int],
  a: Size,
  b: Size,
) {
  require corners.circles_each_dot(lines) and fit_corners(labels, corners)
  require every line in 0..lines.size { has_one_label(labels, line) }
  require a < lines.size and b < lines.size and lines[a].meets(lines[b])
  claim labels[4 * a] == labels[4 * b]

  spec a_arm = if lines[a].from == lines[b].from or lines[a].from == lines[b].to {
    4 * a
  } else {
    4 * a + 2
  }

  spec b_arm = if lines[b].from == dot_of(lines, a_arm) { 4 * b } else { 4 * b + 2 }
  arms.one_label_for_each_dot(corners, lines, labels, a_arm, b_arm)
}

// The claim on `join` would say nothing if a slip made `is_connected` false of every framework.
pub proof fn a_chain_is_connected(lines: [Line]) {
  require 0 < lines.size <= 1 << 48
    and every i in 1..lines.size { lines[i - 1].to == lines[i].from }
  claim is_connected(lines)

  prove every last in 0..lines.size { reaches(lines, last) } by { a_chain_reaches(lines, last) }
}

proof fn a_chain_reaches(lines: [Line], last: Size) {
  require last < lines.size <= 1 << 48
    and every i in 1..lines.size { lines[i - 1].to == lines[i].from }
  claim reaches(lines, last)

  spec walk = List.filled_by(last + 1, line => line)

  // The lines in their own order are the walk that's needed.
  prove is_walk(lines, walk) and walk[0] == 0 and walk[walk.size - 1] == last
}
