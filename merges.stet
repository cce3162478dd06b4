// Finds the changes of barriers that merge strands.
//
// Where two different strands meet at a line, any other kind of line makes them one. Where a strand
// meets itself, no change of that line lowers the count.

part proofs/merges, proofs/fewest, proofs/one_loop

import graph { UnionFind }
import ./arms { Corners, dot_of, line_of, through }
import ./changes { Change, all_changed, changed }
import ./framework { Kind, Line, is_connected, is_walk, reaches }
import ./strands { Tracing, trace }

// A change of one line to another kind.
pub data Merge { line: Size, kind: Kind }

// Why a change isn't a merge.
pub type Refusal = no_such_line | locked | unchanged | same_strand

Refusal is Shown {
  fn text(self) -> Text {
    match self {
      :no_such_line => "there's no such line"
      :locked => "the line is locked"
      :unchanged => "the line is already of that kind"
      :same_strand => "only one strand comes to the line"
    }
  }
}

// Returns none if the change merges two strands, and is allowed.
pub fn refusal(lines: [Line], tracing: Tracing, merge: Merge) -> Refusal? {
  require tracing.places.size == 4 * lines.size

  line = lines.get(merge.line) else return :no_such_line
  if line.is_locked { return :locked }
  if line.kind == merge.kind { return :unchanged }
  (first, second) = strands_at(tracing, merge.line)
  if first == second { :same_strand } else { none }
}

// Returns the strands of a line's two passes.
pub fn strands_at(tracing: Tracing, line: Size) -> (Size, Size) {
  require line < tracing.places.size / 4
  claim never panics

  // Arm 0 is tied to one of arms 1 and 2 at most, so one of those belongs to the other pass.
  first = tracing.places[4 * line].strand
  second = tracing.places[4 * line + 1].strand
  (first, if second != first { second } else { tracing.places[4 * line + 2].strand })
}

// Returns every merge, in the order of the kinds and then of the lines.
pub fn all(lines: [Line], tracing: Tracing) -> List<Merge> {
  require tracing.places.size == 4 * lines.size
  claim every merge: Merge {
    result.has(merge) == (refusal(lines, tracing, merge) is none)
  }

  Kind.all.flat_map(kind => merges_to(kind, lines, tracing))
}

fn merges_to(kind: Kind, lines: [Line], tracing: Tracing) -> List<Merge> {
  require tracing.places.size == 4 * lines.size
  claim every merge: Merge {
    result.has(merge) == (merge.kind == kind and refusal(lines, tracing, merge) is none)
  }

  var found = List<Merge>()
  for line in 0..lines.size {
    invariant every merge: Merge {
      found.has(merge)
        == (merge.line < line and merge.kind == kind and refusal(lines, tracing, merge) is none)
    }

    if refusal(lines, tracing, Merge { line, kind }) is none { found.push(Merge { line, kind }) }
  }

  found
}

// Returns merges that can be made one after another, and leave none to make. The options are all
// the merges that there are now, and each is taken in its turn if it's still a merge.
pub fn plan(lines: [Line], corners: Corners, tracing: Tracing, options: [Merge]) -> List<Merge> {
  proved require tracing.is_right(lines, corners)
  proved require tracing.has_paths_of(trace(lines, corners))
  proved require every merge: Merge {
    options.has(merge) == (refusal(lines, tracing, merge) is none)
  }

  spec finished = all_changed(lines, changes_of_merges(result))

  claim every merge in result { merge.line < lines.size and not lines[merge.line].is_locked }
  claim every made in 0..=result.size {
    count(all_changed(lines, changes_of_merges(result[..made])), corners)
      == tracing.strands.size - made
  }

  claim every merge: Merge {
    refusal(finished, trace(finished, corners), merge) is not none
  }

  // The strands aren't traced again after each merge. It's enough to know which have been joined.
  var joined = UnionFind(), chosen = List<Merge>()
  for at, merge in options {
    invariant groups_are_strands(joined, lines, corners, tracing, chosen)
    invariant every made in chosen { made.line < lines.size and not lines[made.line].is_locked }
    invariant every made in chosen { has_one_label(roots(tracing, joined), made.line) }
    invariant every tried in options[..at] { has_one_label(roots(tracing, joined), tried.line) }
    invariant every made in 0..=chosen.size {
      count(all_changed(lines, changes_of_merges(chosen[..made])), corners)
        == tracing.strands.size - made
    }

    spec before = joined
    prove refusal(lines, tracing, merge) is none
    proof two_strands_at_most(lines, corners, tracing, merge.line)
    (first, second) = strands_at(tracing, merge.line)
    if joined.union(first, second) {
      proof plan_grows(lines, corners, tracing, chosen, merge, before, joined)
      chosen.push(merge)
    }
  }

  chosen
}

pub spec fn count(lines: [Line], corners: Corners) -> Int {
  if corners.partners.size == 4 * lines.size { trace(lines, corners).strands.size } else { 0 }
}

// Whether a setting differs from these lines only in the kinds of those that are unlocked.
pub spec fn respects_locks(setting: [Line], lines: [Line]) -> Bool {
  setting.size == lines.size and every i, line in lines {
    setting[i] == if line.is_locked { line } else { Line { ..line, kind: setting[i].kind } }
  }
}

// Whether no setting of the unlocked lines has fewer strands than this, however many it changes.
pub spec fn is_fewest(strand_count: Int, lines: [Line], corners: Corners) -> Bool {
  every setting: List<Line> {
    if respects_locks(setting, lines) { count(setting, corners) >= strand_count }
  }
}

pub spec fn Merge.as_change(self) -> Change { Change { lines: [@line], kind: @kind } }

// The changes that a series of merges makes, in order.
pub spec fn changes_of_merges(plan: [Merge]) -> [Change] { plan.map(merge => merge.as_change()) }
