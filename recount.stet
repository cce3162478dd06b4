// Counts the strands that a change of several lines would leave, without tracing them again.
//
// Snipping the strands at each pass through those lines leaves stretches of ribbon, which the
// lines' new kind ties up again. The loops that they make are added to the strands that weren't
// snipped.

part proofs/recount

import graph { UnionFind }
import ./arms { Corners, line_of, through }
import ./changes { Change, changed }
import ./framework { Kind, Line, are_in_order }
import ./merges { count, first_arm, fit, numbers, strands_at }
import ./strands { Place, Tracing, trace }

// Whether two strands meet at any of the lines. If not, changing them can't lower the count.
pub fn may_lower(tracing: Tracing, change: Change) -> Bool {
  change.lines.any(line => strands_at(tracing, line).0 != strands_at(tracing, line).1)
}

// Returns how many strands there would be after the change.
pub fn count_after(lines: [Line], corners: Corners, tracing: Tracing, change: Change) -> Int {
  proved require tracing.is_right(lines, corners) and are_in_order(change.lines, lines.size)
  claim result == count(changed(lines, change), corners)

  snips = snips_of(lines, corners, tracing, change.lines)
  roots = tie(lines, corners, tracing, snips, change)
  proof loops_are_strands(lines, corners, tracing, snips, change, roots)
  loop_count(roots) + unsnipped_count(tracing.strands.size, snips)
}

// Returns the passes through these lines, in order along each strand in turn.
fn snips_of(lines: [Line], corners: Corners, tracing: Tracing, snipped: [Size]) -> List<Place> {
  proved require tracing.is_right(lines, corners) and are_in_order(snipped, lines.size)
  claim are_snips(tracing, result, snipped)

  var snips = List<Place>()
  for at, line in snipped {
    invariant snips.all_distinct(snip => snip)
    invariant every snip in snips {
      is_real(tracing, snip) and snipped[..at].has(entry_at(tracing, snip.strand, snip.pass) / 4)
    }

    invariant every arm in 0..tracing.places.size {
      if snipped[..at].has(arm / 4) and is_entry(tracing, arm) { snips.has(tracing.places[arm]) }
    }

    for arm in 4 * line..4 * line + 4 {
      invariant every snip in snips {
        is_real(tracing, snip)
          and snipped[..at + 1].has(entry_at(tracing, snip.strand, snip.pass) / 4)
          and entry_at(tracing, snip.strand, snip.pass) < arm
      }

      invariant every other in 0..arm {
        if snipped[..at + 1].has(other / 4) and is_entry(tracing, other) {
          snips.has(tracing.places[other])
        }
      }

      if is_entry(tracing, arm) { snips.push(tracing.places[arm]) }
    }
  }

  snips.sort_with(is_before)
  snips
}

// Ties the stretches as the new kind does. For each, it returns the first stretch of its loop.
fn tie(
  lines: [Line],
  corners: Corners,
  tracing: Tracing,
  snips: [Place],
  change: Change,
) -> List<Size> {
  proved require tracing.is_right(lines, corners) and are_in_order(change.lines, lines.size)
  proved require are_snips(tracing, snips, change.lines)

  spec after = numbers(trace(changed(lines, change), corners))

  claim result.size == snips.size
  claim every n, root in result {
    root <= n
      and result[root] == root
      and after.get(start(tracing, snips, root)) == after.get(start(tracing, snips, n))
  }

  claim every arm in 0..tracing.places.size {
    if change.lines.has(arm / 4) {
      result.get(stretch(tracing, snips, arm))
        == result.get(stretch(tracing, snips, through(change.kind, arm)))
    }
  }

  proof tied_stretches_are_one_strand(lines, corners, tracing, snips, change)
  var tied = UnionFind()
  for at, line in change.lines {
    invariant is_sound(tied, tracing, snips, after)
    invariant every done in 0..tracing.places.size {
      if change.lines[..at].has(done / 4) and done < through(change.kind, done) {
        is_tied(tied, tracing, snips, change.kind, done)
      }
    }

    for arm in 4 * line..4 * line + 4 {
      invariant is_sound(tied, tracing, snips, after)
      invariant every done in 0..arm {
        if change.lines.has(done / 4) and done < through(change.kind, done) {
          is_tied(tied, tracing, snips, change.kind, done)
        }
      }

      other = through(change.kind, arm)
      if arm < other {
        _ = tied.union(stretch_of(tracing, snips, arm), stretch_of(tracing, snips, other))
      }
    }
  }

  tied.labels(snips.size)
}

fn loop_count(roots: [Size]) -> Int {
  claim result == range_list(0, roots.size).count(n => roots.get(n) == n)

  var loops = 0
  for at, root in roots {
    if root == at { loops += 1 }
  }

  loops
}

fn unsnipped_count(strand_count: Size, snips: [Place]) -> Int {
  proved require is_rising(snips) and every snip in snips { snip.strand < strand_count }
  claim result == range_list(0, strand_count).count(strand => not is_snipped(snips, strand))

  var unsnipped = Int(strand_count)
  for i, snip in snips {
    invariant unsnipped
      == range_list(0, strand_count).count(strand => not is_snipped(snips[..i], strand))

    proof count_differs_at(
      range_list(0, strand_count),
      snip.strand,
      strand => not is_snipped(snips[..i], strand),
      strand => not is_snipped(snips[..i + 1], strand),
    )
    if i == 0 or snips[i - 1].strand != snip.strand { unsnipped -= 1 }
  }

  unsnipped
}

// Returns the stretch that has an arm of a snipped strand. Stretch n is the one that starts at snip
// n, and before a strand's first snip is the one that comes round from its last.
fn stretch_of(tracing: Tracing, snips: [Place], arm: Size) -> Size {
  proved require is_rising(snips)
    and tracing.finds(arm)
    and is_snipped(snips, tracing.places[arm].strand)
  claim result == stretch(tracing, snips, arm)

  place = tracing.places[arm]
  next = Place { ..place, pass: if is_entry(tracing, arm) { place.pass } else { place.pass + 1 } }
  earlier = snips.partition_point(snip => is_before(snip, next))
  if earlier > 0 and snips[earlier - 1].strand == place.strand { return earlier - 1 }
  snips.partition_point(snip => snip.strand <= place.strand) - 1
}

fn is_entry(tracing: Tracing, arm: Size) -> Bool {
  place = tracing.places[arm]
  tracing.strands[place.strand].passes[place.pass].entry == arm
}

fn is_before(a: Place, b: Place) -> Bool {
  a.strand < b.strand or (a.strand == b.strand and a.pass < b.pass)
}
