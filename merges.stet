// Finds the changes of barriers that merge strands.
//
// Where two different strands meet at a line, any other kind of line makes them one. Where a strand
// meets itself, no change of that line lowers the count.

part proofs/merges

import ./arms { Corners, line_of, through }
import ./framework { Kind, Line }
import ./strands { Tracing }

// A change of one line to another kind.
pub data Merge { line: Size, kind: Kind }

// Why a change isn't a merge.
pub type Refusal = no_such_line | locked | unchanged | same_strand

Refusal is Shown {
  fn text(self) -> Text {
    match self {
      :no_such_line => "there's no such line"
      :locked => "the line is locked"
      :unchanged => "the line is already of that kind"
      :same_strand => "only one strand comes to the line"
    }
  }
}

// Returns none if the change merges two strands, and is allowed.
pub fn refusal(lines: [Line], tracing: Tracing, merge: Merge) -> Refusal? {
  require tracing.places.size == 4 * lines.size

  line = lines.get(merge.line) else return :no_such_line
  if line.is_locked { return :locked }
  if line.kind == merge.kind { return :unchanged }
  (first, second) = strands_at(tracing, merge.line)
  if first == second { :same_strand } else { none }
}

// Returns the strands of a line's two passes.
pub fn strands_at(tracing: Tracing, line: Size) -> (Size, Size) {
  require line < tracing.places.size / 4
  claim never panics

  // Arm 0 is tied to one of arms 1 and 2 at most, so one of those belongs to the other pass.
  first = tracing.places[4 * line].strand
  second = tracing.places[4 * line + 1].strand
  (first, if second != first { second } else { tracing.places[4 * line + 2].strand })
}

// Returns every merge. Those that remove a barrier are first, since they add to the weave.
pub fn all(lines: [Line], tracing: Tracing) -> List<Merge> {
  require tracing.places.size == 4 * lines.size
  claim every merge: Merge {
    result.has(merge) == (refusal(lines, tracing, merge) is none)
  }

  of_kind(lines, tracing, :crossing)
    + of_kind(lines, tracing, :wall)
    + of_kind(lines, tracing, :cut)
}

fn of_kind(lines: [Line], tracing: Tracing, kind: Kind) -> List<Merge> {
  require tracing.places.size == 4 * lines.size
  claim every merge: Merge {
    result.has(merge) == (merge.kind == kind and refusal(lines, tracing, merge) is none)
  }

  var found = List<Merge>()
  for line in 0..lines.size {
    invariant every merge: Merge {
      found.has(merge)
        == (merge.line < line and merge.kind == kind and refusal(lines, tracing, merge) is none)
    }

    if refusal(lines, tracing, Merge { line, kind }) is none { found.push(Merge { line, kind }) }
  }

  found
}

// The lines after a change.
pub spec fn changed(lines: [Line], merge: Merge) -> [Line] {
  line = lines.get(merge.line) else return lines
  lines.with_item_at(merge.line, Line { ..line, kind: merge.kind })
}
