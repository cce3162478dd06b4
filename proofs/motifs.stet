// Why a knot is still woven after a motif is turned over.

part of motifs

proof fn still_woven(
  lines: [Line],
  corners: Corners,
  before: Tracing,
  after: Tracing,
  group: [Size],
) {
  require before.is_right(lines, corners) and before.is_woven()
  require is_closed(before, group) and are_turned_over(after, before, group)
  claim after.has_paths_of(before)
  claim after.is_right(lines, corners)
  claim after.is_woven()
}

// The strands that pass through a line are just those that `strands_at` names.
proof fn strands_at_each_line(lines: [Line], corners: Corners, tracing: Tracing) {
  require tracing.is_right(lines, corners)
  claim every s, strand in tracing.strands {
    every pass in strand.passes {
      pass.line < lines.size
        and (s == strands_at(tracing, pass.line).0 or s == strands_at(tracing, pass.line).1)
    }
  } by {
    merges.two_strands_at_most(lines, corners, tracing, pass.line)
  }

  claim every line in 0..lines.size {
    comes_to(tracing, strands_at(tracing, line).0, line)
      and comes_to(tracing, strands_at(tracing, line).1, line)
  } by {
    prove tracing.finds(4 * line) and tracing.finds(4 * line + 1) and tracing.finds(4 * line + 2)
  }
}

spec fn comes_to(tracing: Tracing, strand: Int, line: Int) -> Bool {
  tracing.strands.get(strand) is some(found) and any pass in found.passes { pass.line == line }
}
