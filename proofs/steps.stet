// Why the search misses no step, and why a step keeps the sets whole and the locks as they were.

part of steps

// Whether the changes are of sets, so that any two have the same lines or none in common.
spec fn are_apart(options: [Change], line_count: Int) -> Bool {
  every a in options {
    a.lines.size > 0 and are_in_order(a.lines, line_count) and every b in options {
      a.lines == b.lines or every line in a.lines { not b.lines.has(line) }
    }
  }
}

// Whether a step is made of these options, and leaves fewer strands than the limit.
spec fn lowers(lines: [Line], corners: Corners, limit: Int, options: [Change], step: Step) -> Bool {
  has_one_set_or_two(step)
    and (every change in step.changes { options.has(change) })
    and count(all_changed(lines, step.changes), corners) < limit
}

spec fn pair_lowers(lines: [Line], corners: Corners, limit: Int, a: Change, b: Change) -> Bool {
  a.lines != b.lines and count(changed(changed(lines, a), b), corners) < limit
}

// Whether only one strand comes to each of the lines.
spec fn has_one_strand_per_line(tracing: Tracing, change: Change) -> Bool {
  every line in change.lines {
    line < tracing.places.size / 4
      and merges.strands_at(tracing, line).0 == merges.strands_at(tracing, line).1
  }
}

proof fn one_or_two_changes(lines: [Line], series: [Change]) {
  claim if series.size == 1 { all_changed(lines, series) == changed(lines, series[0]) }
  claim if series.size == 2 {
    all_changed(lines, series) == changed(changed(lines, series[0]), series[1])
  }
}

proof fn either_order(lines: [Line], a: Change, b: Change) {
  require every line in a.lines { not b.lines.has(line) }
  claim changed(changed(lines, a), b) == changed(changed(lines, b), a)
}

// Only the strands of its two passes come to a line, so if they're the same, it has one label.
proof fn changed_lines_have_one_label(
  lines: [Line],
  corners: Corners,
  tracing: Tracing,
  change: Change,
) {
  require tracing.is_right(lines, corners) and has_one_strand_per_line(tracing, change)
  claim every line in change.lines { merges.has_one_label(numbers(tracing), line) }
}

proof fn one_change_needs_two_strands(
  lines: [Line],
  corners: Corners,
  tracing: Tracing,
  change: Change,
) {
  require tracing.is_right(lines, corners) and has_one_strand_per_line(tracing, change)
  claim count(changed(lines, change), corners) >= tracing.strands.size

  merges.numbers_fit(lines, corners, tracing)
  changed_lines_have_one_label(lines, corners, tracing, change)
  merges.no_fewer_strands(lines, corners, tracing, changed(lines, change))
}

proof fn two_changes_need_two_strands(
  lines: [Line],
  corners: Corners,
  tracing: Tracing,
  a: Change,
  b: Change,
) {
  require tracing.is_right(lines, corners)
    and has_one_strand_per_line(tracing, a)
    and has_one_strand_per_line(tracing, b)
  claim count(changed(changed(lines, a), b), corners) >= tracing.strands.size

  merges.numbers_fit(lines, corners, tracing)

  // The old strands' numbers fit after each of the two changes.
  merges.still_fit(numbers(tracing), lines, corners, a)
  merges.still_fit(numbers(tracing), changed(lines, a), corners, b)
  merges.no_fewer_strands(lines, corners, tracing, changed(changed(lines, a), b))
}

// It's enough to try the pairs whose first set is one where two strands meet.
proof fn no_step_lowers(lines: [Line], corners: Corners, tracing: Tracing, options: [Change]) {
  spec limit = tracing.strands.size

  require tracing.is_right(lines, corners) and are_apart(options, lines.size)
  require every change in options { count(changed(lines, change), corners) >= limit }
  require every a in options {
    has_one_strand_per_line(tracing, a)
      or every b in options { not pair_lowers(lines, corners, limit, a, b) }
  }

  claim every step: Step { not lowers(lines, corners, limit, options, step) } by {
    one_or_two_changes(lines, step.changes)
    if step.changes.size == 2 and lowers(lines, corners, limit, options, step) {
      spec a = step.changes[0]
      spec b = step.changes[1]
      either_order(lines, a, b)
      two_changes_need_two_strands(lines, corners, tracing, a, b)
    }
  }
}

proof fn a_change_keeps_sets(at_first: [Line], lines: [Line], sets: [List<Size>], change: Change) {
  require are_sets(sets, lines.size)
    and are_unmixed(lines, sets)
    and respects_sets(lines, at_first, sets)
  require sets.has(change.lines)
    and every line in change.lines { line < lines.size and not at_first[line].is_locked }
  claim are_unmixed(changed(lines, change), sets)
    and respects_sets(changed(lines, change), at_first, sets)
}

proof fn a_step_keeps_sets(
  at_first: [Line],
  lines: [Line],
  corners: Corners,
  sets: [List<Size>],
  step: Step,
) {
  require are_sets(sets, lines.size)
    and are_unmixed(lines, sets)
    and respects_sets(lines, at_first, sets)
  require is_step(lines, corners, sets, step)
  claim are_unmixed(all_changed(lines, step.changes), sets)
  claim respects_sets(all_changed(lines, step.changes), at_first, sets)

  one_or_two_changes(lines, step.changes)
  a_change_keeps_sets(at_first, lines, sets, step.changes[0])
  if step.changes.size == 2 {
    a_change_keeps_sets(at_first, changed(lines, step.changes[0]), sets, step.changes[1])
  }
}

// When each line is alone in its set, every merge is a step.
proof fn a_merge_is_a_step(
  lines: [Line],
  corners: Corners,
  sets: [List<Size>],
  merge: Merge,
  step: Step,
) {
  require are_sets(sets, lines.size) and every set in sets { set.size == 1 }
  require merge.line < lines.size and not lines[merge.line].is_locked
  require count(changed(lines, merge.as_change()), corners) < count(lines, corners)
  require step == Step { changes: [merge.as_change()] }

  claim is_step(lines, corners, sets, step)
  claim all_changed(lines, step.changes) == changed(lines, merge.as_change())
}

// A step would be a setting of the unlocked lines that has fewer strands.
proof fn the_fewest_leave_no_step(lines: [Line], corners: Corners, sets: [List<Size>]) {
  require is_fewest(count(lines, corners), lines, corners)
  claim every step: Step { not is_step(lines, corners, sets, step) }
}

proof fn one_more_step(
  at_first: [Line],
  corners: Corners,
  sets: [List<Size>],
  made: [Step],
  step: Step,
) {
  spec lines = all_changed(at_first, changes_of_steps(made))

  require are_steps_in_turn(made, at_first, corners, sets) and is_step(lines, corners, sets, step)

  claim are_steps_in_turn(made + [step], at_first, corners, sets)
  claim all_changed(at_first, changes_of_steps(made + [step])) == all_changed(lines, step.changes)
}
