// Why a change that's refused couldn't have lowered the number of strands, and why joining leaves
// as few as the locks allow.
//
// If one strand has all four arms of a line, the strands' numbers fit whatever kind that line is.
// Then no new strand has two of the old numbers, so there are at least as many as before.

part of merges

// A change is allowed just when its line is unlocked, and it would leave fewer strands.
pub proof fn refusals_are_right(lines: [Line], corners: Corners, tracing: Tracing) {
  require tracing.is_right(lines, corners)
  claim every merge: Merge {
    (refusal(lines, tracing, merge) is none)
      == (lines.get(merge.line) is some(line)
        and not line.is_locked
        and count(changed(lines, merge.as_change()), corners) < tracing.strands.size)
  } by {
    if merge.line < lines.size { refusal_is_right(lines, corners, tracing, merge) }
  }
}

proof fn refusal_is_right(lines: [Line], corners: Corners, tracing: Tracing, merge: Merge) {
  require tracing.is_right(lines, corners) and merge.line < lines.size

  spec after = changed(lines, merge.as_change())

  claim (refusal(lines, tracing, merge) is none)
    == (not lines[merge.line].is_locked and count(after, corners) < tracing.strands.size)

  if refusal(lines, tracing, merge) is none {
    one_strand_fewer(lines, corners, tracing, merge, trace(after, corners))
  } else if not lines[merge.line].is_locked {
    numbers_fit(lines, corners, tracing)

    // The change was refused because one strand has the whole line, so the numbers still fit.
    if lines[merge.line].kind != merge.kind {
      // Only the strands of its two passes come to a line, and here they're the same.
      two_strands_at_most(lines, corners, tracing, merge.line)
      still_fit(numbers(tracing), lines, corners, merge.as_change())
    }

    no_fewer_strands(lines, corners, tracing, after)
  }
}

// When no change of one line is a merge, changing several at once doesn't help either.
pub proof fn none_has_fewer(lines: [Line], corners: Corners, tracing: Tracing) {
  require tracing.is_right(lines, corners)
  require every merge: Merge { refusal(lines, tracing, merge) is not none }
  claim every setting: List<Line> {
    if respects_locks(setting, lines) { count(setting, corners) >= tracing.strands.size }
  } by {
    numbers_fit(lines, corners, tracing)
    unlocked_lines_have_one_strand(lines, corners, tracing)
    no_fewer_strands(lines, corners, tracing, setting)
  }
}

// When there are no merges left, one strand has all four arms of each unlocked line.
pub proof fn unlocked_lines_have_one_strand(lines: [Line], corners: Corners, tracing: Tracing) {
  require tracing.is_right(lines, corners)
  require every merge: Merge { refusal(lines, tracing, merge) is not none }
  claim every line in 0..lines.size {
    if not lines[line].is_locked { has_one_label(numbers(tracing), line) }
  } by {
    spec other_kind: Kind = if lines[line].kind == :wall { :cut } else { :wall }
    prove refusal(lines, tracing, Merge { line, kind: other_kind }) is not none
  }
}

// Other kinds of lines make at least as many strands, if the strands' numbers fit them too.
pub proof fn no_fewer_strands(lines: [Line], corners: Corners, tracing: Tracing, others: [Line]) {
  require tracing.is_right(lines, corners) and others.size == lines.size
  require fit(numbers(tracing), others, corners)
  claim count(others, corners) >= tracing.strands.size

  spec other = trace(others, corners)
  spec arms = range_list(0, tracing.strands.size).map(n => first_arm(tracing, n))
  prove every a in arms {
    every b in arms {
      if numbers(other)[a] == numbers(other)[b] { numbers(tracing)[a] == numbers(tracing)[b] }
    }
  } by {
    one_label_for_each_strand(numbers(tracing), others, corners, other, a, b)
  }

  pigeonhole_in_range(arms, arm => numbers(other).get(arm) else 0, 0, other.strands.size)
}
