// Finds the changes of whole sets that leave fewer strands.

part proofs/steps

import ./arms { Corners }
import ./changes { Change, all_changed, changed }
import ./framework { Kind, Line, are_in_order, are_sets }
import ./merges { Merge, changes_of_merges, count, numbers, respects_locks }
import ./recount { count_after, may_lower }
import ./strands { Tracing, trace }

// A change of one set, or of two at once, that leaves fewer strands.
pub data Step { changes: List<Change> }

// One of a list of changes, and how many strands it leaves.
type Choice { option: Size, count: Int }

// Returns the first line of the first set whose lines aren't all of one kind.
pub fn first_mixed(lines: [Line], sets: [List<Size>]) -> Size? {
  claim (result is none) == are_unmixed(lines, sets)

  set = try sets.first_where(set => set.any(line => lines[line].kind != lines[set[0]].kind))
  set[0]
}

// Returns the step to make next, if there's any. Each set has to be all of one kind.
pub fn next(
  lines: [Line],
  corners: Corners,
  tracing: Tracing,
  sets: [List<Size>],
  is_on_rim: [Bool],
) -> Step? {
  proved require tracing.is_right(lines, corners) and tracing.has_paths_of(trace(lines, corners))
  proved require are_sets(sets, lines.size)
  claim if result is some(step) { is_step(lines, corners, sets, step) }
  claim if result is none {
    every step: Step { not is_step(lines, corners, sets, step) }
  }

  options = options_for(lines, sets)
  sparing =
    options.filter(change => change.lines.all(line => spares_rim(line, change.kind, is_on_rim)))
  best_step(lines, corners, tracing, sparing) else best_step(lines, corners, tracing, options)
}

fn spares_rim(line: Size, kind: Kind, is_on_rim: [Bool]) -> Bool {
  kind == :crossing or not is_on_rim[line]
}

// Makes and returns the steps that `next` would choose, when each line is alone in its set. Every
// step is then a merge, which leaves one strand fewer, and no merge opens the way for another. So
// it's enough to go through the merges once, starting with those that spare the rim.
pub fn make_merges(
  edit lines: [Line],
  corners: Corners,
  tracing: Tracing,
  sets: [List<Size>],
  is_on_rim: [Bool],
) -> List<Step> {
  proved require tracing.is_right(lines, corners) and tracing.has_paths_of(trace(lines, corners))
  proved require are_sets(sets, lines.size) and every set in sets { set.size == 1 }
  claim lines == all_changed(old lines, changes_of_steps(result))
  claim are_unmixed(lines, sets) and respects_sets(lines, old lines, sets)
  claim every at, step in result {
    is_step(all_changed(old lines, changes_of_steps(result[..at])), corners, sets, step)
  }

  claim count(lines, corners) == tracing.strands.size - result.size

  options = merges.all(lines, tracing)
  sparing = options.filter(merge => spares_rim(merge.line, merge.kind, is_on_rim))
  plan = merges.plan(lines, corners, tracing, sparing + options)
  var made = List<Step>()
  for done, merge in plan {
    invariant made.size == done and lines == all_changed(old lines, changes_of_merges(plan[..done]))

    // The same lines, told as steps, each of which was a step when it was made.
    invariant lines == all_changed(old lines, changes_of_steps(made))
    invariant every at, step in made {
      is_step(all_changed(old lines, changes_of_steps(made[..at])), corners, sets, step)
    }

    step = Step { changes: [Change { lines: [merge.line], kind: merge.kind }] }
    proof merges.one_more_merge(old lines, plan, done)
    proof a_merge_is_a_step(lines, corners, sets, merge, step)
    make(edit lines, step)
    made.push(step)
  }

  made
}

// Makes a step's changes.
pub fn make(edit lines: [Line], step: Step) {
  claim lines == all_changed(old lines, step.changes)

  for change in step.changes { changes.make(edit lines, change) }
}

// Returns each change of a set that has no locks, in the order that merges are listed in.
fn options_for(lines: [Line], sets: [List<Size>]) -> List<Change> {
  claim every change: Change { result.has(change) == is_allowed(lines, sets, change) }

  Kind.all.flat_map(kind => options_to(kind, lines, sets))
}

fn options_to(kind: Kind, lines: [Line], sets: [List<Size>]) -> List<Change> {
  claim every change: Change {
    result.has(change) == (change.kind == kind and is_allowed(lines, sets, change))
  }

  var found = List<Change>()
  for set in sets {
    if set.all(line => not lines[line].is_locked and lines[line].kind != kind) {
      found.push(Change { lines: set, kind })
    }
  }

  found
}

fn best_step(lines: [Line], corners: Corners, tracing: Tracing, options: [Change]) -> Step? {
  proved require tracing.is_right(lines, corners) and are_apart(options, lines.size)
  claim if result is some(step) { lowers(lines, corners, tracing.strands.size, options, step) }
  claim if result is none {
    every step: Step {
      not lowers(lines, corners, tracing.strands.size, options, step)
    }
  }

  if best_change(lines, corners, tracing, options, []) is some(choice) {
    step = Step { changes: [options[choice.option]] }
    proof one_or_two_changes(lines, step.changes)
    return step
  }

  (earlier, later) = best_pair(lines, corners, tracing, options) else {
    proof no_step_lowers(lines, corners, tracing, options)
    return none
  }

  step = Step { changes: [options[earlier], options[later]] }
  proof one_or_two_changes(lines, step.changes)
  step
}

// Returns the first of the options that leave the fewest strands, if that's fewer than there are.
// It passes over the set that has just been changed.
fn best_change(
  lines: [Line],
  corners: Corners,
  tracing: Tracing,
  options: [Change],
  just_changed: [Size],
) -> Choice? {
  proved require tracing.is_right(lines, corners) and are_apart(options, lines.size)
  claim if result is some(best) {
    best.option < options.size
      and options[best.option].lines != just_changed
      and best.count == count(changed(lines, options[best.option]), corners)
      and best.count < tracing.strands.size
  }

  claim every change in options {
    change.lines == just_changed
      or count(changed(lines, change), corners) >= (result?.count else tracing.strands.size)
  }

  var best: Choice? = none
  for option, change in options {
    invariant if best is some(choice) {
      choice.option < options.size
        and options[choice.option].lines != just_changed
        and choice.count == count(changed(lines, options[choice.option]), corners)
        and choice.count < tracing.strands.size
    }

    invariant every tried in options[..option] {
      tried.lines == just_changed
        or count(changed(lines, tried), corners) >= (best?.count else tracing.strands.size)
    }

    if not may_lower(tracing, change) {
      proof one_change_needs_two_strands(lines, corners, tracing, change)
    } else if change.lines != just_changed {
      left = count_after(lines, corners, tracing, change)
      if left < (best?.count else tracing.strands.size) { best = Choice { option, count: left } }
    }
  }

  best
}

// Returns the best two options to take together, when none lowers the count alone.
fn best_pair(
  lines: [Line],
  corners: Corners,
  tracing: Tracing,
  options: [Change],
) -> (Size, Size)? {
  proved require tracing.is_right(lines, corners) and are_apart(options, lines.size)
  proved require every change in options {
    count(changed(lines, change), corners) >= tracing.strands.size
  }

  claim if result is some((a, b)) {
    a < options.size
      and b < options.size
      and pair_lowers(lines, corners, tracing.strands.size, options[a], options[b])
  }

  claim if result is none {
    every a in options {
      has_one_strand_per_line(tracing, a)
        or every b in options { not pair_lowers(lines, corners, tracing.strands.size, a, b) }
    }
  }

  var best: (Int, Size, Size)? = none
  for first, change in options {
    invariant if best is some((_, a, b)) {
      a < options.size
        and b < options.size
        and pair_lowers(lines, corners, tracing.strands.size, options[a], options[b])
    }

    invariant if best is none {
      every a in options[..first] {
        has_one_strand_per_line(tracing, a)
          or every b in options { not pair_lowers(lines, corners, tracing.strands.size, a, b) }
      }
    }

    // Two strands have to meet in one of the sets, and that one can be changed first.
    if not may_lower(tracing, change) { continue }
    var halfway = copy lines
    changes.make(edit halfway, change)
    second =
      best_change(halfway, corners, trace(halfway, corners), options, change.lines) else continue
    proof either_order(lines, change, options[second.option])
    rank: (Int, Size, Size) = (second.count, min(first, second.option), max(first, second.option))
    if second.count < tracing.strands.size and not (best is some(other) and other <= rank) {
      best = rank
    }
  }

  (_, earlier, later) = try best
  (earlier, later)
}

// What makes a step: it gives a new kind to one set or to two, none of whose lines is locked, and
// leaves fewer strands. This counts them afresh, so it doesn't depend on the code's shortcuts.
pub spec fn is_step(lines: [Line], corners: Corners, sets: [List<Size>], step: Step) -> Bool {
  has_one_set_or_two(step)
    and (every change in step.changes { is_allowed(lines, sets, change) })
    and count(all_changed(lines, step.changes), corners) < count(lines, corners)
}

pub spec fn has_one_set_or_two(step: Step) -> Bool {
  step.changes.size == 1
    or (step.changes.size == 2 and step.changes[0].lines != step.changes[1].lines)
}

pub spec fn is_allowed(lines: [Line], sets: [List<Size>], change: Change) -> Bool {
  sets.has(change.lines) and every line in change.lines {
    line < lines.size and not lines[line].is_locked and lines[line].kind != change.kind
  }
}

// Whether every set is all of one kind.
pub spec fn are_unmixed(lines: [Line], sets: [List<Size>]) -> Bool {
  every set in sets {
    every line in set {
      line < lines.size and set[0] < lines.size and lines[line].kind == lines[set[0]].kind
    }
  }
}

// The changes that a series of steps makes, in order.
pub spec fn changes_of_steps(made: [Step]) -> [Change] { made.flat_map(step => step.changes) }
