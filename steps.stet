// Finds the changes of whole sets that leave fewer strands.

import ./arms { Corners }
import ./framework { Kind, Line }
import ./recount { Change, count_after, may_lower }
import ./strands { Tracing, trace }

// A change of one set, or of two at once, that leaves fewer strands.
pub data Step { changes: List<Change> }

// One of a list of changes, and how many strands it leaves.
type Choice { option: Size, count: Int }

// Returns the first line of the first set whose lines aren't all of one kind.
pub fn first_mixed(lines: [Line], sets: [List<Size>]) -> Size? {
  set = try sets.first_where(set => set.any(line => lines[line].kind != lines[set[0]].kind))
  set[0]
}

// Returns the step to make next, if there's any. Each set has to be all of one kind.
pub fn next(
  lines: [Line],
  corners: Corners,
  tracing: Tracing,
  sets: [List<Size>],
  is_on_rim: [Bool],
) -> Step? {
  options = options_for(lines, sets)
  sparing = options.filter(
    change => change.kind == :crossing or not change.lines.any(line => is_on_rim[line])
  )
  best_step(lines, corners, tracing, sparing) else best_step(lines, corners, tracing, options)
}

pub fn make(edit lines: [Line], change: Change) {
  for line in change.lines { lines[line].kind = change.kind }
}

// Returns each change of a set that has no locks, in the order that merges are listed in.
fn options_for(lines: [Line], sets: [List<Size>]) -> List<Change> {
  of_kind(lines, sets, :crossing) + of_kind(lines, sets, :wall) + of_kind(lines, sets, :cut)
}

fn of_kind(lines: [Line], sets: [List<Size>], kind: Kind) -> List<Change> {
  sets
    .filter(set => set.all(line => not lines[line].is_locked and lines[line].kind != kind))
    .map(set => Change { lines: set, kind })
}

fn best_step(lines: [Line], corners: Corners, tracing: Tracing, options: [Change]) -> Step? {
  if best_change(lines, corners, tracing, options, []) is some(choice) {
    return Step { changes: [options[choice.option]] }
  }

  (earlier, later) = try best_pair(lines, corners, tracing, options)
  Step { changes: [options[earlier], options[later]] }
}

// Returns the first of the options that leave the fewest strands, if that's fewer than there are.
// It passes over the set that has just been changed.
fn best_change(
  lines: [Line],
  corners: Corners,
  tracing: Tracing,
  options: [Change],
  just_changed: [Size],
) -> Choice? {
  var best: Choice? = none
  for option, change in options {
    if may_lower(tracing, change) and change.lines != just_changed {
      count = count_after(lines, corners, tracing, change)
      if count < (best?.count else tracing.strands.size) { best = Choice { option, count } }
    }
  }

  best
}

// Returns the best two options to take together, when none lowers the count alone.
fn best_pair(
  lines: [Line],
  corners: Corners,
  tracing: Tracing,
  options: [Change],
) -> (Size, Size)? {
  var best: (Int, Size, Size)? = none
  for first, change in options {
    // Two strands have to meet in one of the sets, and that one can be changed first.
    if not may_lower(tracing, change) { continue }
    var halfway = copy lines
    make(edit halfway, change)
    second =
      best_change(halfway, corners, trace(halfway, corners), options, change.lines) else continue
    rank: (Int, Size, Size) = (second.count, min(first, second.option), max(first, second.option))
    if second.count < tracing.strands.size and not (best is some(other) and other <= rank) {
      best = rank
    }
  }

  (_, earlier, later) = try best
  (earlier, later)
}
