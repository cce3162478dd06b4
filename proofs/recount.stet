// Why counting the loops of stretches gives the number of strands that tracing would.
//
// Each arm is labeled by the loop that its stretch is in, or by its strand if that wasn't snipped.
// Those labels fit the changed lines, so no new strand has two of them. And all the arms that have
// one label are in one new strand. So there are as many new strands as labels.

part of recount

spec fn is_real(tracing: Tracing, place: Place) -> Bool {
  place.strand < tracing.strands.size and place.pass < tracing.strands[place.strand].passes.size
}

// The arm that a pass comes in by. The pass after a strand's last is its first.
spec fn entry_at(tracing: Tracing, strand: Int, pass: Int) -> Int {
  found = tracing.strands.get(strand) else return 0
  found.passes.get(if pass == found.passes.size { 0 } else { pass })?.entry else 0
}

spec fn is_rising(snips: [Place]) -> Bool {
  every i, snip in snips {
    every j in 0..i { is_before(snips[j], snip) }
  }
}

// Whether these are just the passes through the lines, in order.
spec fn are_snips(tracing: Tracing, snips: [Place], snipped: [Size]) -> Bool {
  is_rising(snips)
    and (every snip in snips {
      is_real(tracing, snip) and snipped.has(entry_at(tracing, snip.strand, snip.pass) / 4)
    })
    and every arm, place in tracing.places {
      if snipped.has(arm / 4) { snips.has(place) }
    }
}

spec fn is_snipped(snips: [Place], strand: Int) -> Bool {
  any snip in snips { snip.strand == strand }
}

// The stretch that leads into a pass, or -1 if its strand isn't snipped.
spec fn stretch_into(snips: [Place], strand: Int, pass: Int) -> Int {
  snips.find_last_where(snip => snip.strand == strand and snip.pass < pass)
    else (snips.find_last_where(snip => snip.strand == strand) else -1)
}

// The pass that an arm leads into, or is the entry of.
spec fn next_pass(tracing: Tracing, arm: Int) -> Int {
  place = tracing.places.get(arm) else return 0
  if entry_at(tracing, place.strand, place.pass) == arm { place.pass } else { place.pass + 1 }
}

spec fn stretch(tracing: Tracing, snips: [Place], arm: Int) -> Int {
  place = tracing.places.get(arm) else return -1
  stretch_into(snips, place.strand, next_pass(tracing, arm))
}

// The arm that a stretch starts with.
spec fn start(tracing: Tracing, snips: [Place], n: Int) -> Int {
  snip = snips.get(n) else return 0
  strand = tracing.strands.get(snip.strand) else return 0
  strand.passes.get(snip.pass)?.exit else 0
}

// Whether the stretches that have been tied together have the same label.
spec fn is_sound(tied: UnionFind, tracing: Tracing, snips: [Place], labels: [Int]) -> Bool {
  every n in 0..snips.size {
    0 <= tied.smallest_in_set(n) <= n
      and tied.smallest_in_set(tied.smallest_in_set(n)) == tied.smallest_in_set(n)
      and labels.get(start(tracing, snips, tied.smallest_in_set(n)))
        == labels.get(start(tracing, snips, n))
  }
}

spec fn is_tied(tied: UnionFind, tracing: Tracing, snips: [Place], kind: Kind, arm: Size) -> Bool {
  tied.smallest_in_set(stretch(tracing, snips, arm))
    == tied.smallest_in_set(stretch(tracing, snips, through(kind, arm)))
}

// A label that fits the changed lines is carried along a strand for as long as it isn't snipped.
proof fn carried_between_snips(
  lines: [Line],
  corners: Corners,
  tracing: Tracing,
  snips: [Place],
  change: Change,
  labels: [Int],
  strand: Size,
  from: Size,
  to: Size,
) {
  require tracing.is_right(lines, corners) and are_snips(tracing, snips, change.lines)
  require fit(labels, changed(lines, change), corners)
  require strand < tracing.strands.size and from <= to <= tracing.strands[strand].passes.size
  require every snip in snips { not (snip.strand == strand and from <= snip.pass < to) }
  claim labels[entry_at(tracing, strand, to)] == labels[entry_at(tracing, strand, from)]

  if from < to {
    carried_between_snips(lines, corners, tracing, snips, change, labels, strand, from, to - 1)
    spec pass = tracing.strands[strand].passes[to - 1]
    prove tracing.holds(lines, pass, strand, to - 1)
  }
}

// So an arm has the label that its stretch starts with, or that its strand does if it has no snips.
proof fn one_label_for_each_stretch(
  lines: [Line],
  corners: Corners,
  tracing: Tracing,
  snips: [Place],
  change: Change,
  labels: [Int],
  arm: Size,
) {
  require tracing.is_right(lines, corners) and are_snips(tracing, snips, change.lines)
  require fit(labels, changed(lines, change), corners) and arm < labels.size

  spec strand = tracing.places[arm].strand
  spec n = stretch(tracing, snips, arm)

  claim labels.get(if n < 0 { first_arm(tracing, strand) } else { start(tracing, snips, n) })
    == labels[arm]

  spec pass = next_pass(tracing, arm)
  spec size = tracing.strands[strand].passes.size
  prove labels[arm] == labels[entry_at(tracing, strand, pass)]
  if n < 0 {
    carried_between_snips(lines, corners, tracing, snips, change, labels, strand, 0, pass)
  } else {
    spec from = snips[n].pass + 1
    if from <= pass {
      carried_between_snips(lines, corners, tracing, snips, change, labels, strand, from, pass)
    } else {
      carried_between_snips(lines, corners, tracing, snips, change, labels, strand, from, size)
      carried_between_snips(lines, corners, tracing, snips, change, labels, strand, 0, pass)
    }
  }
}

proof fn tied_stretches_are_one_strand(
  lines: [Line],
  corners: Corners,
  tracing: Tracing,
  snips: [Place],
  change: Change,
) {
  require tracing.is_right(lines, corners) and are_snips(tracing, snips, change.lines)

  spec after = numbers(trace(changed(lines, change), corners))

  claim every arm in 0..tracing.places.size {
    if change.lines.has(arm / 4) {
      0 <= stretch(tracing, snips, arm) < snips.size
        and after.get(start(tracing, snips, stretch(tracing, snips, arm)))
          == after.get(start(tracing, snips, stretch(tracing, snips, through(change.kind, arm))))
    }
  } by {
    merges.numbers_fit(changed(lines, change), corners, trace(changed(lines, change), corners))
    prove merges.fit_pass(after, changed(lines, change), arm)
    one_label_for_each_stretch(lines, corners, tracing, snips, change, after, arm)
    one_label_for_each_stretch(
      lines,
      corners,
      tracing,
      snips,
      change,
      after,
      through(change.kind, arm),
    )
  }
}

// A loop's label is its first stretch. The labels of the unsnipped strands come after those.
spec fn label_of(tracing: Tracing, snips: [Place], roots: [Size], arm: Int) -> Int {
  place = tracing.places.get(arm) else return 0
  if roots.get(stretch(tracing, snips, arm)) is some(root) {
    root
  } else {
    snips.size + place.strand
  }
}

// An arm that has a label.
spec fn arm_with(tracing: Tracing, snips: [Place], label: Int) -> Int {
  if label < snips.size {
    start(tracing, snips, label)
  } else {
    first_arm(tracing, label - snips.size)
  }
}

proof fn a_corner_is_in_one_stretch(
  lines: [Line],
  corners: Corners,
  tracing: Tracing,
  snips: [Place],
  strand: Size,
  at: Size,
) {
  require tracing.is_right(lines, corners) and every snip in snips { is_real(tracing, snip) }
  require strand < tracing.strands.size and at < tracing.strands[strand].passes.size

  spec exit = tracing.strands[strand].passes[at].exit

  claim stretch(tracing, snips, corners.partners[exit]) == stretch(tracing, snips, exit)
  claim tracing.places[corners.partners[exit]].strand == tracing.places[exit].strand
}

proof fn labels_fit_at(
  lines: [Line],
  corners: Corners,
  tracing: Tracing,
  snips: [Place],
  change: Change,
  roots: [Size],
  arm: Size,
) {
  require tracing.is_right(lines, corners) and are_snips(tracing, snips, change.lines)
  require roots.size == snips.size and arm < tracing.places.size
  require if change.lines.has(arm / 4) {
    roots.get(stretch(tracing, snips, arm))
      == roots.get(stretch(tracing, snips, through(change.kind, arm)))
  }

  spec other = through(changed(lines, change)[arm / 4].kind, arm)

  claim label_of(tracing, snips, roots, corners.partners[arm])
    == label_of(tracing, snips, roots, arm)
  claim label_of(tracing, snips, roots, other) == label_of(tracing, snips, roots, arm)

  prove tracing.finds(arm)
  spec place = tracing.places[arm]
  spec passes = tracing.strands[place.strand].passes
  prove tracing.holds(lines, passes[place.pass], place.strand, place.pass)
  if passes[place.pass].entry == arm {
    spec before = if place.pass == 0 { passes.size - 1 } else { place.pass - 1 }
    a_corner_is_in_one_stretch(lines, corners, tracing, snips, place.strand, before)
  } else {
    a_corner_is_in_one_stretch(lines, corners, tracing, snips, place.strand, place.pass)
  }

  // A pass that isn't snipped has both of its arms in one stretch.
  prove if not change.lines.has(arm / 4) { tracing.places[other] == place }
}

proof fn a_stretch_has_its_start(
  lines: [Line],
  corners: Corners,
  tracing: Tracing,
  snips: [Place],
  n: Size,
) {
  require tracing.is_right(lines, corners)
    and is_rising(snips)
    and n < snips.size
    and is_real(tracing, snips[n])
  claim 0 <= start(tracing, snips, n) < tracing.places.size
  claim stretch(tracing, snips, start(tracing, snips, n)) == n
}

// There's a strand for each label, if the labels fit and each is all in one strand. `arms` has an
// arm for each label that's used.
proof fn one_strand_for_each_label(
  lines: [Line],
  corners: Corners,
  tracing: Tracing,
  labels: [Int],
  used: [Int],
  arms: [Int],
) {
  require tracing.is_right(lines, corners) and fit(labels, lines, corners)
  require used.all_distinct(label => label)
  require every label in used { arms.get(label) is some(arm) and labels.get(arm) == label }
  require every arm, label in labels {
    used.has(label) and numbers(tracing).get(arms[label]) == numbers(tracing)[arm]
  }

  claim tracing.strands.size == used.size

  prove every a in used {
    every b in used {
      if numbers(tracing)[arms[a]] == numbers(tracing)[arms[b]] { a == b }
    }
  } by {
    merges.one_label_for_each_strand(labels, lines, corners, tracing, arms[a], arms[b])
  }

  pigeonhole_in_range(
    used,
    label => numbers(tracing).get(arms.get(label) else 0) else 0,
    0,
    tracing.strands.size,
  )

  spec firsts = range_list(0, tracing.strands.size).map(n => first_arm(tracing, n))
  spec found = firsts.map(arm => used.find(labels.get(arm) else 0) else 0)

  // Each strand leads to a label of its own, so there are no more strands than labels.
  prove every n, at in found {
    0 <= at < used.size and numbers(tracing).get(arms[used[at]]) == n
  }

  pigeonhole_in_range(found, at => at, 0, used.size)
}

proof fn loops_are_strands(
  lines: [Line],
  corners: Corners,
  tracing: Tracing,
  snips: [Place],
  change: Change,
  roots: [Size],
) {
  spec new_lines = changed(lines, change)
  spec after = numbers(trace(new_lines, corners))

  require tracing.is_right(lines, corners) and are_snips(tracing, snips, change.lines)
  require roots.size == snips.size
  require every n, root in roots {
    root <= n
      and roots[root] == root
      and after.get(start(tracing, snips, root)) == after.get(start(tracing, snips, n))
  }

  require every arm in 0..tracing.places.size {
    if change.lines.has(arm / 4) {
      roots.get(stretch(tracing, snips, arm))
        == roots.get(stretch(tracing, snips, through(change.kind, arm)))
    }
  }

  claim count(new_lines, corners)
    == range_list(0, roots.size).count(n => roots.get(n) == n)
      + range_list(0, tracing.strands.size).count(strand => not is_snipped(snips, strand))

  spec labels = range_list(0, tracing.places.size).map(arm => label_of(tracing, snips, roots, arm))
  prove every arm, partner in corners.partners {
    labels[partner] == labels[arm] and merges.fit_pass(labels, new_lines, arm)
  } by {
    labels_fit_at(lines, corners, tracing, snips, change, roots, arm)
  }

  spec loops = range_list(0, roots.size).filter(n => roots.get(n) == n)
  spec whole = range_list(0, tracing.strands.size).filter(strand => not is_snipped(snips, strand))
  spec used = loops + whole.map(strand => snips.size + strand)
  spec arms =
    range_list(0, snips.size + tracing.strands.size).map(label => arm_with(tracing, snips, label))
  prove used.all_distinct(label => label)
  prove every n in loops { labels.get(arms[n]) == n } by {
    a_stretch_has_its_start(lines, corners, tracing, snips, n)
  }

  prove every strand in whole { labels.get(arms[snips.size + strand]) == snips.size + strand }

  merges.numbers_fit(new_lines, corners, trace(new_lines, corners))
  prove every arm, label in labels { used.has(label) and after.get(arms[label]) == after[arm] } by {
    one_label_for_each_stretch(lines, corners, tracing, snips, change, after, arm)
    if stretch(tracing, snips, arm) < 0 {
      spec strand = tracing.places[arm].strand
      prove not is_snipped(snips, strand) and range_list(0, tracing.strands.size)[strand] == strand
    } else {
      prove range_list(0, roots.size)[label] == label
    }
  }

  one_strand_for_each_label(new_lines, corners, trace(new_lines, corners), labels, used, arms)
}
