// Finds the changes of whole sets that leave fewer strands.

part proofs/steps

import ./arms { Corners }
import ./changes { Change, all_changed, changed }
import ./framework { Kind, Line, are_in_order, are_sets }
import ./merges { Merge, changes_of_merges, count, is_fewest, numbers, respects_locks }
import ./recount { count_after, may_lower }
import ./strands { Tracing, trace }

// A change of one set, or of two at once, that leaves fewer strands.
pub data Step { changes: List<Change> }

// One of a list of changes, and how many strands it leaves.
type Choice { option: Size, count: Int }

// Returns the first line of the first set whose lines aren't all of one kind.
pub fn first_mixed(lines: [Line], sets: [List<Size>]) -> Size? {
  claim (result is none) == are_unmixed(lines, sets)

  set = try sets.first_where(set => set.any(line => lines[line].kind != lines[set[0]].kind))
  set[0]
}

// Makes the preferred step until there are none left, and returns the steps in order.
pub fn join_by_search(
  edit lines: [Line],
  corners: Corners,
  edit tracing: Tracing,
  sets: [List<Size>],
  is_on_rim: [Bool],
) -> List<Step> {
  proved require tracing.is_right(lines, corners) and tracing.has_paths_of(trace(lines, corners))
  proved require are_sets(sets, lines.size) and are_unmixed(lines, sets)
  claim is_joined_by(result, lines, old lines, corners, sets)
  claim tracing == if result.is_empty() { old tracing } else { trace(lines, corners) }
  claim tracing.strands.size <= (old tracing).strands.size - result.size

  var made = List<Step>()
  loop {
    invariant lines == all_changed(old lines, changes_of_steps(made))
    decreases tracing.strands.size

    step = next(lines, corners, tracing, sets, is_on_rim) else break
    proof a_step_keeps_sets(old lines, lines, corners, sets, step)
    proof one_more_step(old lines, corners, sets, made, step)
    make(edit lines, step)
    tracing = trace(lines, corners)
    made.push(step)
  }

  made
}

// Does the same much faster, when each line is alone in its set. Every step is then a merge, which
// leaves one strand fewer, and no merge opens the way for another. So it's enough to go through the
// merges once, starting with those that spare the rim.
pub fn join_by_merges(
  edit lines: [Line],
  corners: Corners,
  edit tracing: Tracing,
  sets: [List<Size>],
  is_on_rim: [Bool],
) -> List<Step> {
  proved require tracing.is_right(lines, corners) and tracing.has_paths_of(trace(lines, corners))
  proved require are_sets(sets, lines.size) and every set in sets { set.size == 1 }
  claim is_joined_by(result, lines, old lines, corners, sets)
  claim tracing == if result.is_empty() { old tracing } else { trace(lines, corners) }
  claim tracing.strands.size == (old tracing).strands.size - result.size
  claim is_fewest(tracing.strands.size, old lines, corners)

  options = merges.all(lines, tracing)
  sparing = options.filter(merge => spares_rim(merge.line, merge.kind, is_on_rim))
  plan = merges.plan(lines, corners, tracing, sparing + options)
  var made = List<Step>()
  for done, merge in plan {
    invariant made.size == done and lines == all_changed(old lines, changes_of_merges(plan[..done]))

    // The same lines, told as steps.
    invariant lines == all_changed(old lines, changes_of_steps(made))
    invariant are_steps_in_turn(made, old lines, corners, sets)

    step = Step { changes: [Change { lines: [merge.line], kind: merge.kind }] }
    proof merges.one_more_merge(old lines, plan, done)
    proof a_merge_is_a_step(lines, corners, sets, merge, step)
    proof one_more_step(old lines, corners, sets, made, step)
    make(edit lines, step)
    made.push(step)
  }

  // Tracing again would undo any turning over.
  if not made.is_empty() { tracing = trace(lines, corners) }
  proof merges.none_has_fewer(lines, corners, trace(lines, corners))
  proof the_fewest_leave_no_step(lines, corners, sets)
  made
}

fn make(edit lines: [Line], step: Step) {
  claim lines == all_changed(old lines, step.changes)

  for change in step.changes { changes.make(edit lines, change) }
}

// Returns the step to make next, if there's any. Each set has to be all of one kind.
fn next(
  lines: [Line],
  corners: Corners,
  tracing: Tracing,
  sets: [List<Size>],
  is_on_rim: [Bool],
) -> Step? {
  proved require tracing.is_right(lines, corners) and tracing.has_paths_of(trace(lines, corners))
  proved require are_sets(sets, lines.size)
  claim if result is some(step) { is_step(lines, corners, sets, step) }
  claim if result is none {
    every step: Step { not is_step(lines, corners, sets, step) }
  }

  options = options_for(lines, sets)
  sparing =
    options.filter(change => change.lines.all(line => spares_rim(line, change.kind, is_on_rim)))
  best_step(lines, corners, tracing, sparing) else best_step(lines, corners, tracing, options)
}

fn spares_rim(line: Size, kind: Kind, is_on_rim: [Bool]) -> Bool {
  kind == :crossing or not is_on_rim[line]
}

// Returns each change of a set that has no locks, in the order that merges are listed in.
fn options_for(lines: [Line], sets: [List<Size>]) -> List<Change> {
  claim every change: Change { result.has(change) == is_allowed(lines, sets, change) }

  Kind.all.flat_map(kind => options_to(kind, lines, sets))
}

fn options_to(kind: Kind, lines: [Line], sets: [List<Size>]) -> List<Change> {
  claim every change: Change {
    result.has(change) == (change.kind == kind and is_allowed(lines, sets, change))
  }

  var found = List<Change>()
  for set in sets {
    if set.all(line => not lines[line].is_locked and lines[line].kind != kind) {
      found.push(Change { lines: set, kind })
    }
  }

  found
}

fn best_step(lines: [Line], corners: Corners, tracing: Tracing, options: [Change]) -> Step? {
  proved require tracing.is_right(lines, corners) and are_apart(options, lines.size)
  claim if result is some(step) { lowers(lines, corners, tracing.strands.size, options, step) }
  claim if result is none {
    every step: Step {
      not lowers(lines, corners, tracing.strands.size, options, step)
    }
  }

  if best_change(lines, corners, tracing, options, []) is some(choice) {
    return Step { changes: [options[choice.option]] }
  }

  (earlier, later) = best_pair(lines, corners, tracing, options) else {
    proof no_step_lowers(lines, corners, tracing, options)
    return none
  }

  Step { changes: [options[earlier], options[later]] }
}

// Returns the first of the options that leave the fewest strands, if that's fewer than there are.
// It passes over the set that has just been changed.
fn best_change(
  lines: [Line],
  corners: Corners,
  tracing: Tracing,
  options: [Change],
  just_changed: [Size],
) -> Choice? {
  proved require tracing.is_right(lines, corners) and are_apart(options, lines.size)
  claim if result is some(best) {
    best.option < options.size
      and options[best.option].lines != just_changed
      and best.count == count(changed(lines, options[best.option]), corners)
      and best.count < tracing.strands.size
  }

  claim every change in options {
    change.lines == just_changed
      or count(changed(lines, change), corners) >= (result?.count else tracing.strands.size)
  }

  var best: Choice? = none
  for option, change in options {
    if not may_lower(tracing, change) {
      proof one_change_needs_two_strands(lines, corners, tracing, change)
    } else if change.lines != just_changed {
      left = count_after(lines, corners, tracing, change)
      if left < (best?.count else tracing.strands.size) { best = Choice { option, count: left } }
    }
  }

  best
}

// Returns the best two options to take together, when none lowers the count alone.
fn best_pair(
  lines: [Line],
  corners: Corners,
  tracing: Tracing,
  options: [Change],
) -> (Size, Size)? {
  proved require tracing.is_right(lines, corners) and are_apart(options, lines.size)
  proved require every change in options {
    count(changed(lines, change), corners) >= tracing.strands.size
  }

  claim if result is some((a, b)) {
    a < options.size
      and b < options.size
      and pair_lowers(lines, corners, tracing.strands.size, options[a], options[b])
  }

  claim if result is none {
    every a in options {
      has_one_strand_per_line(tracing, a)
        or every b in options { not pair_lowers(lines, corners, tracing.strands.size, a, b) }
    }
  }

  var best: (Int, Size, Size)? = none
  for first, change in options {
    invariant if best is some((_, a, b)) {
      a < options.size
        and b < options.size
        and pair_lowers(lines, corners, tracing.strands.size, options[a], options[b])
    }

    invariant if best is none {
      every a in options[..first] {
        has_one_strand_per_line(tracing, a)
          or every b in options { not pair_lowers(lines, corners, tracing.strands.size, a, b) }
      }
    }

    // Two strands have to meet in one of the sets, and that one can be changed first.
    if not may_lower(tracing, change) { continue }
    var halfway = copy lines
    changes.make(edit halfway, change)
    second =
      best_change(halfway, corners, trace(halfway, corners), options, change.lines) else continue
    proof either_order(lines, change, options[second.option])
    rank: (Int, Size, Size) = (second.count, min(first, second.option), max(first, second.option))
    if second.count < tracing.strands.size and not (best is some(other) and other <= rank) {
      best = rank
    }
  }

  (_, earlier, later) = try best
  (earlier, later)
}

// What joining by sets promises: these steps, and nothing else, led from the lines at first to the
// lines now. The sets are still whole, locks were heeded, and no step is left.
pub spec fn is_joined_by(
  made: [Step],
  lines: [Line],
  at_first: [Line],
  corners: Corners,
  sets: [List<Size>],
) -> Bool {
  lines == all_changed(at_first, changes_of_steps(made))
    and are_steps_in_turn(made, at_first, corners, sets)
    and are_unmixed(lines, sets)
    and respects_sets(lines, at_first, sets)
    and every step: Step { not is_step(lines, corners, sets, step) }
}

// Whether each of these was a step when its turn came.
pub spec fn are_steps_in_turn(
  made: [Step],
  at_first: [Line],
  corners: Corners,
  sets: [List<Size>],
) -> Bool {
  every at, step in made {
    is_step(all_changed(at_first, changes_of_steps(made[..at])), corners, sets, step)
  }
}

// What makes a step: it gives a new kind to one set or to two, none of whose lines is locked, and
// leaves fewer strands. This counts them afresh, so it doesn't depend on the code's shortcuts.
pub spec fn is_step(lines: [Line], corners: Corners, sets: [List<Size>], step: Step) -> Bool {
  has_one_set_or_two(step)
    and (every change in step.changes { is_allowed(lines, sets, change) })
    and count(all_changed(lines, step.changes), corners) < count(lines, corners)
}

pub spec fn has_one_set_or_two(step: Step) -> Bool {
  step.changes.size == 1
    or (step.changes.size == 2 and step.changes[0].lines != step.changes[1].lines)
}

pub spec fn is_allowed(lines: [Line], sets: [List<Size>], change: Change) -> Bool {
  sets.has(change.lines) and every line in change.lines {
    line < lines.size and not lines[line].is_locked and lines[line].kind != change.kind
  }
}

// Whether every set is all of one kind.
pub spec fn are_unmixed(lines: [Line], sets: [List<Size>]) -> Bool {
  every set in sets {
    every line in set {
      line < lines.size and set[0] < lines.size and lines[line].kind == lines[set[0]].kind
    }
  }
}

// Whether the lines differ from those at first only in the kinds of sets that have no locks.
pub spec fn respects_sets(lines: [Line], at_first: [Line], sets: [List<Size>]) -> Bool {
  respects_locks(lines, at_first) and every set in sets {
    if any line in set { line < lines.size and at_first[line].is_locked } {
      every line in set { lines.get(line) == at_first.get(line) }
    }
  }
}

// The changes that a series of steps makes, in order.
pub spec fn changes_of_steps(made: [Step]) -> [Change] { made.flat_map(step => step.changes) }
