// Turns a motif over. A motif is a strand, and all that are linked to it by a chain of crossings.
//
// A strand goes over and under by turns, so swapping one of its crossings means swapping them all.
// That passes on to each strand that it crosses, so nothing less than a motif can be turned over.

import graph
import ./merges { strands_at }
import ./strands { Tracing }

// Why a strand can't be turned over.
pub data NoSuchStrand { number: Int }

NoSuchStrand is Shown {
  fn text(self) -> Text { "there's no strand {@number}" }
}

// Swaps over and under at every crossing of this strand's motif.
pub fn turn_over(edit tracing: Tracing, strand: Size) {
  for number in motif_of(tracing, strand) {
    for edit pass in tracing.strands[number].passes { pass.level = pass.level.opposite() }
  }
}

fn motif_of(tracing: Tracing, strand: Size) -> Set<Size> {
  graph.reachable([strand], number => crossed_by(tracing, number))
}

// Returns the other strand at each of this one's crossings, or itself where it crosses itself.
fn crossed_by(tracing: Tracing, strand: Size) -> List<Size> {
  tracing.strands[strand].passes.filter(pass => pass.level != :turned).map(pass => {
    (first, second) = strands_at(tracing, pass.line)
    if first == strand { second } else { first }
  })
}
