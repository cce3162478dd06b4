// Why a knot is still woven after a motif is turned over, and why doing that twice undoes it.

part of motifs

proof fn still_woven(
  lines: [Line],
  corners: Corners,
  before: Tracing,
  after: Tracing,
  group: [Size],
) {
  require before.is_right(lines, corners) and before.is_woven()
  require is_closed(before, group) and are_turned_over(after, before, group)
  claim after.has_paths_of(before)
  claim after.is_right(lines, corners)
  claim after.is_woven()
}

// The strands that pass through a line are just those that `strands_at` names.
proof fn strands_at_each_line(lines: [Line], corners: Corners, tracing: Tracing) {
  require tracing.is_right(lines, corners)
  claim every s, strand in tracing.strands {
    every pass in strand.passes {
      pass.line < lines.size
        and (s == strands_at(tracing, pass.line).0 or s == strands_at(tracing, pass.line).1)
    }
  }

  claim every line in 0..lines.size {
    comes_to(tracing, strands_at(tracing, line).0, line)
      and comes_to(tracing, strands_at(tracing, line).1, line)
  } by {
    prove tracing.finds(4 * line) and tracing.finds(4 * line + 1) and tracing.finds(4 * line + 2)
  }
}

spec fn comes_to(tracing: Tracing, strand: Int, line: Int) -> Bool {
  tracing.strands.get(strand) is some(found) and any pass in found.passes { pass.line == line }
}

// Turning over doesn't change which strands cross, so the second turn takes the same motif.
pub proof fn back_again(before: Tracing, once: Tracing, twice: Tracing, strand: Int) {
  require any first: List<Size> {
    is_motif(before, strand, first) and are_turned_over(once, before, first)
  }

  require any second: List<Size> {
    is_motif(once, strand, second) and are_turned_over(twice, once, second)
  }

  claim twice == before

  prove every first: List<Size> {
    every second: List<Size> {
      if is_motif(before, strand, first)
          and are_turned_over(once, before, first)
          and is_motif(once, strand, second)
          and are_turned_over(twice, once, second) {
        twice == before
      }
    }
  } by {
    same_motif(before, once, twice, strand, first, second)
  }
}

proof fn same_motif(
  before: Tracing,
  once: Tracing,
  twice: Tracing,
  strand: Int,
  first: [Size],
  second: [Size],
) {
  require is_motif(before, strand, first) and are_turned_over(once, before, first)
  require is_motif(once, strand, second) and are_turned_over(twice, once, second)
  claim twice == before

  // The same strands cross before and after.
  same_crossings(once, before)
  motif_is_within(before, strand, first, second, first.size)
  motif_is_within(once, strand, second, first, second.size)
}

proof fn same_crossings(one: Tracing, other: Tracing) {
  require one.has_paths_of(other)
  claim every a in 0..one.strands.size {
    every b in 0..one.strands.size {
      cross(one.strands[a], one.strands[b]) == cross(other.strands[a], other.strands[b])
    }
  }
}

// A chain of crossings can't lead out of a group that crosses no others.
proof fn motif_is_within(tracing: Tracing, strand: Int, motif: [Size], group: [Size], done: Int) {
  require is_motif(tracing, strand, motif) and 0 <= done <= motif.size
  require is_closed(tracing, group) and group.first() == strand
  claim every i in 0..done { group.has(motif[i]) }

  if done > 0 { motif_is_within(tracing, strand, motif, group, done - 1) }
}
