// Why a merge lowers the number of strands by exactly one.
//
// Labels on the arms *fit* a framework if tied arms have the same label. Then each strand has one
// label all along it. The old strands' numbers fit the new framework once the two that meet are
// given one number, and the new strands' numbers fit the old framework. So the new strands pair off
// with all but one of the old ones.

part of merges

pub spec fn fit_corners(labels: [Int], corners: Corners) -> Bool {
  labels.size == corners.partners.size
    and every arm, partner in corners.partners { labels.get(partner) == labels[arm] }
}

pub spec fn fit_pass(labels: [Int], lines: [Line], arm: Size) -> Bool {
  arm < labels.size == 4 * lines.size
    and labels[through(lines[line_of(arm)].kind, arm)] == labels[arm]
}

pub spec fn fit(labels: [Int], lines: [Line], corners: Corners) -> Bool {
  fit_corners(labels, corners)
    and every arm in 0..corners.partners.size { fit_pass(labels, lines, arm) }
}

pub spec fn numbers(tracing: Tracing) -> [Int] { tracing.places.map(place => Int(place.strand)) }

// Whether arms have the same label in one list just when they do in the other.
spec fn group_alike(these: [Int], those: [Int]) -> Bool {
  these.size == those.size and every a in 0..these.size {
    every b in 0..these.size { (these[a] == these[b]) == (those[a] == those[b]) }
  }
}

pub spec fn first_arm(tracing: Tracing, strand: Int) -> Int {
  found = tracing.strands.get(strand) else return 0
  found.passes.first()?.entry else 0
}

pub proof fn numbers_fit(lines: [Line], corners: Corners, tracing: Tracing) {
  require tracing.is_right(lines, corners)
  claim fit(numbers(tracing), lines, corners)

  prove every arm, partner in corners.partners {
    tracing.places[partner].strand == tracing.places[arm].strand
      and fit_pass(numbers(tracing), lines, arm)
  } by {
    spec place = tracing.places[arm]
    spec strand = tracing.strands[place.strand]
    spec before = if place.pass == 0 { strand.passes.size - 1 } else { place.pass - 1 }
    prove corners.partners[strand.passes[before].exit] == strand.passes[place.pass].entry
  }
}

// A label is carried along a strand, from the entry of one pass to the entry of a later one.
proof fn carried(
  labels: [Int],
  lines: [Line],
  corners: Corners,
  tracing: Tracing,
  strand: Size,
  from: Size,
  to: Size,
) {
  require tracing.is_right(lines, corners) and fit_corners(labels, corners)
  require strand < tracing.strands.size and from <= to < tracing.strands[strand].passes.size

  spec passes = tracing.strands[strand].passes

  require every i in from..to { fit_pass(labels, lines, passes[i].entry) }

  claim labels[passes[to].entry] == labels[passes[from].entry]

  if from < to {
    carried(labels, lines, corners, tracing, strand, from, to - 1)
  }
}

pub proof fn one_label_for_each_strand(
  labels: [Int],
  lines: [Line],
  corners: Corners,
  tracing: Tracing,
  a: Size,
  b: Size,
) {
  require tracing.is_right(lines, corners) and fit(labels, lines, corners)
  require a < labels.size and b < labels.size
  require tracing.places[a].strand == tracing.places[b].strand
  claim labels[a] == labels[b]

  prove tracing.finds(a) and tracing.finds(b)

  carried(labels, lines, corners, tracing, tracing.places[a].strand, 0, tracing.places[a].pass)
  carried(labels, lines, corners, tracing, tracing.places[b].strand, 0, tracing.places[b].pass)
}

// If a strand comes to a line only once, a label gets from one arm of that pass to the other by
// going the long way round.
proof fn the_long_way_round(
  labels: [Int],
  lines: [Line],
  corners: Corners,
  tracing: Tracing,
  arm: Size,
) {
  require tracing.is_right(lines, corners) and fit_corners(labels, corners) and arm < labels.size
  require strands_at(tracing, line_of(arm)).0 != strands_at(tracing, line_of(arm)).1
  require every other in 0..labels.size {
    if line_of(other) != line_of(arm) { fit_pass(labels, lines, other) }
  }

  claim fit_pass(labels, lines, arm)

  prove tracing.finds(arm)

  spec place = tracing.places[arm]
  spec passes = tracing.strands[place.strand].passes
  spec last = passes.size - 1
  prove every i, pass in passes {
    if i != place.pass { line_of(pass.entry) != line_of(arm) }
  }

  carried(labels, lines, corners, tracing, place.strand, 0, place.pass)
  prove corners.partners[passes[last].exit] == passes[0].entry
  if place.pass < last {
    carried(labels, lines, corners, tracing, place.strand, place.pass + 1, last)
    prove corners.partners[passes[place.pass].exit] == passes[place.pass + 1].entry
  }
}

// After a merge, all four arms of the line belong to one strand.
proof fn new_numbers_fit_old_lines(
  lines: [Line],
  corners: Corners,
  before: Tracing,
  merge: Merge,
  after: Tracing,
) {
  require before.is_right(lines, corners) and refusal(lines, before, merge) is none
  require after.is_right(changed(lines, merge.as_change()), corners)
  claim fit(numbers(after), lines, corners)
  claim every arm in 4 * merge.line..4 * merge.line + 4 {
    numbers(after)[arm] == numbers(after)[4 * merge.line]
  }

  spec labels = numbers(after)
  numbers_fit(changed(lines, merge.as_change()), corners, after)

  prove every arm in 4 * merge.line..4 * merge.line + 4 { fit_pass(labels, lines, arm) } by {
    the_long_way_round(labels, lines, corners, before, arm)
  }
}

// The number that a strand has when `gone` is made part of `kept`, and the later ones move down.
spec fn renumbered(strand: Int, kept: Int, gone: Int) -> Int {
  number = if strand == gone { kept } else { strand }
  if number > gone { number - 1 } else { number }
}

// Labels still fit after a change, if all four arms of each changed line have the same one.
pub proof fn still_fit(labels: [Int], lines: [Line], corners: Corners, change: Change) {
  require fit(labels, lines, corners) and labels.size == 4 * lines.size
  require every line in change.lines { has_one_label(labels, line) }
  claim fit(labels, changed(lines, change), corners)
}

pub proof fn two_strands_at_most(lines: [Line], corners: Corners, tracing: Tracing, line: Size) {
  require tracing.is_right(lines, corners) and line < lines.size
  claim every arm in 4 * line..4 * line + 4 {
    tracing.places[arm].strand == strands_at(tracing, line).0
      or tracing.places[arm].strand == strands_at(tracing, line).1
  }

  claim strands_at(tracing, line).0 < tracing.strands.size
    and strands_at(tracing, line).1 < tracing.strands.size
}

pub proof fn one_strand_fewer(
  lines: [Line],
  corners: Corners,
  before: Tracing,
  merge: Merge,
  after: Tracing,
) {
  require before.is_right(lines, corners) and refusal(lines, before, merge) is none
  require after.is_right(changed(lines, merge.as_change()), corners)

  spec kept = strands_at(before, merge.line).0
  spec gone = strands_at(before, merge.line).1
  spec merged = numbers(before).map(strand => renumbered(strand, kept, gone))

  claim after.strands.size == before.strands.size - 1
  claim group_alike(merged, numbers(after))

  numbers_fit(lines, corners, before)

  still_fit(merged, lines, corners, merge.as_change())
  new_numbers_fit_old_lines(lines, corners, before, merge, after)

  prove every a in 0..merged.size {
    every b in 0..merged.size {
      (merged[a] == merged[b]) == (numbers(after)[a] == numbers(after)[b])
    }
  } by {
    if numbers(after)[a] == numbers(after)[b] {
      one_label_for_each_strand(merged, changed(lines, merge.as_change()), corners, after, a, b)
    }

    prove every c in 0..merged.size {
      every d in 0..merged.size {
        if before.places[c].strand == before.places[d].strand {
          numbers(after)[c] == numbers(after)[d]
        }
      }
    } by {
      one_label_for_each_strand(numbers(after), lines, corners, before, c, d)
    }
  }

  spec old_arms = range_list(0, before.strands.size - 1)
    .map(n => first_arm(before, if n < gone { n } else { n + 1 }))
  spec new_arms = range_list(0, after.strands.size).map(n => first_arm(after, n))
  no_more_groups(merged, old_arms, numbers(after), after.strands.size)
  no_more_groups(numbers(after), new_arms, merged, before.strands.size - 1)
}

// Arms with different labels in one list need as many different labels in a list that groups alike.
proof fn no_more_groups(these: [Int], arms: [Int], those: [Int], limit: Int) {
  require group_alike(these, those) and every n, arm in arms { these.get(arm) == n }
  require limit >= 0 and every label in those { 0 <= label < limit }
  claim arms.size <= limit

  pigeonhole_in_range(arms, arm => those.get(arm) else 0, 0, limit)
}

spec fn roots(tracing: Tracing, joined: UnionFind) -> [Int] {
  tracing.places.map(place => joined.smallest_in_set(place.strand))
}

// Whether the groups that have been joined are the strands that there are after making the plan.
spec fn groups_are_strands(
  joined: UnionFind,
  lines: [Line],
  corners: Corners,
  tracing: Tracing,
  plan: [Merge],
) -> Bool {
  group_alike(
    roots(tracing, joined),
    numbers(trace(all_changed(lines, changes_of_merges(plan)), corners)),
  )
}

// Whether all four arms of a line have the same label.
pub spec fn has_one_label(labels: [Int], line: Int) -> Bool {
  0 <= line
    and 4 * line + 4 <= labels.size
    and labels[4 * line] == labels[4 * line + 1] == labels[4 * line + 2] == labels[4 * line + 3]
}

// Adding a merge of two different groups to the plan keeps the groups true to the strands.
proof fn plan_grows(
  lines: [Line],
  corners: Corners,
  tracing: Tracing,
  plan: [Merge],
  merge: Merge,
  before: UnionFind,
  after: UnionFind,
) {
  require tracing.is_right(lines, corners) and refusal(lines, tracing, merge) is none
  require groups_are_strands(before, lines, corners, tracing, plan)
  require every made in plan { made.line != merge.line }

  spec first = before.smallest_in_set(strands_at(tracing, merge.line).0)
  spec second = before.smallest_in_set(strands_at(tracing, merge.line).1)

  require first != second
  require every k: Int {
    after.smallest_in_set(k)
      == if before.smallest_in_set(k) == max(first, second) {
        min(first, second)
      } else {
        before.smallest_in_set(k)
      }
  }

  claim groups_are_strands(after, lines, corners, tracing, plan + [merge])
  claim count(all_changed(lines, changes_of_merges(plan + [merge])), corners)
    == count(all_changed(lines, changes_of_merges(plan)), corners) - 1

  spec now = all_changed(lines, changes_of_merges(plan))
  spec traced = trace(now, corners)
  prove all_changed(lines, changes_of_merges(plan + [merge])) == changed(now, merge.as_change())
  two_strands_at_most(now, corners, traced, merge.line)
  prove refusal(now, traced, merge) is none
  one_strand_fewer(now, corners, traced, merge, trace(changed(now, merge.as_change()), corners))
  spec kept = strands_at(traced, merge.line).0
  spec gone = strands_at(traced, merge.line).1
  prove every arm in 0..tracing.places.size {
    (roots(tracing, before)[arm] == first or roots(tracing, before)[arm] == second)
      == (numbers(traced)[arm] == kept or numbers(traced)[arm] == gone)
  }

  prove group_alike(
    roots(tracing, after),
    numbers(traced).map(strand => renumbered(strand, kept, gone)),
  )
}

// Making one more merge of a plan is one more change. The prover is slow to see this by itself.
pub proof fn one_more_merge(lines: [Line], plan: [Merge], done: Size) {
  require done < plan.size
  claim all_changed(lines, changes_of_merges(plan[..done + 1]))
    == changed(all_changed(lines, changes_of_merges(plan[..done])), plan[done].as_change())
}
