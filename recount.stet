// Counts the strands that a change of several lines would leave, without tracing them again.
//
// Snipping the strands at each pass through those lines leaves stretches of ribbon, which the
// lines' new kind ties up again. The loops that they make are added to the strands that weren't
// snipped.

import graph { UnionFind }
import ./arms { through }
import ./framework { Kind }
import ./merges { strands_at }
import ./strands { Place, Tracing }

// A change of some lines, all to one kind.
pub data Change { lines: List<Size>, kind: Kind }

// Whether two strands meet at any of the lines. If not, changing them can't lower the count.
pub fn may_lower(tracing: Tracing, change: Change) -> Bool {
  change.lines.any(line => strands_at(tracing, line).0 != strands_at(tracing, line).1)
}

// Returns how many strands there would be after the change, whose lines have to be in order.
pub fn count_after(tracing: Tracing, change: Change) -> Int {
  snips = snips_of(tracing, change.lines)
  unsnipped_count(tracing.strands.size, snips) + loop_count(tracing, snips, change)
}

// Returns the passes through these lines, in order along each strand in turn.
fn snips_of(tracing: Tracing, lines: [Size]) -> List<Place> {
  var snips = List<Place>()
  for line in lines {
    for arm in 4 * line..4 * line + 4 {
      if is_entry(tracing, arm) { snips.push(tracing.places[arm]) }
    }
  }

  snips.sort_with(is_before)
  snips
}

fn unsnipped_count(strand_count: Size, snips: [Place]) -> Int {
  var count = strand_count
  for i, snip in snips {
    if i == 0 or snips[i - 1].strand != snip.strand { count -= 1 }
  }

  count
}

// How many loops the stretches make, once they're tied by the new kind.
fn loop_count(tracing: Tracing, snips: [Place], change: Change) -> Int {
  var tied = UnionFind(), count = snips.size
  for line in change.lines {
    for arm in 4 * line..4 * line + 4 {
      other = through(change.kind, arm)
      if arm < other
          and tied.union(stretch_of(tracing, snips, arm), stretch_of(tracing, snips, other)) {
        count -= 1
      }
    }
  }

  count
}

// Returns the stretch that has an arm of a snipped strand. Stretch n is the one that starts at snip
// n.
fn stretch_of(tracing: Tracing, snips: [Place], arm: Size) -> Size {
  place = tracing.places[arm]
  pass = if is_entry(tracing, arm) { place.pass } else { place.pass + 1 }
  stretch_into(snips, Place { strand: place.strand, pass })
}

// Returns the stretch that leads into a pass. Before a strand's first snip, that's the one that
// comes round from its last.
fn stretch_into(snips: [Place], place: Place) -> Size {
  earlier = snips.partition_point(snip => is_before(snip, place))
  if earlier > 0 and snips[earlier - 1].strand == place.strand { return earlier - 1 }
  snips.partition_point(snip => snip.strand <= place.strand) - 1
}

fn is_entry(tracing: Tracing, arm: Size) -> Bool {
  place = tracing.places[arm]
  tracing.strands[place.strand].passes[place.pass].entry == arm
}

fn is_before(a: Place, b: Place) -> Bool {
  a.strand < b.strand or (a.strand == b.strand and a.pass < b.pass)
}
