// Turns a motif over. A motif is a strand, and all that are linked to it by a chain of crossings.
//
// A strand goes over and under by turns, so swapping one of its crossings means swapping them all.
// That passes on to each strand that it crosses, so nothing less than a motif can be turned over.

part proofs/motifs

import graph
import ./arms { Corners }
import ./framework { Line }
import ./merges { strands_at }
import ./strands { Pass, Strand, Tracing }

// Why a strand can't be turned over.
pub data NoSuchStrand { number: Int }

NoSuchStrand is Shown {
  fn text(self) -> Text { "there's no strand {@number}" }
}

// Swaps over and under at every crossing of this strand's motif.
pub fn turn_over(lines: [Line], corners: Corners, edit tracing: Tracing, strand: Size) {
  proved require tracing.is_right(lines, corners) and tracing.is_woven()
  require strand < tracing.strands.size
  claim tracing.is_right(lines, corners)
    and tracing.is_woven()
    and tracing.has_paths_of(old tracing)
  claim is_turned_over(tracing.strands[strand], (old tracing).strands[strand])
  claim any motif: List<Size> {
    is_motif(old tracing, strand, motif) and are_turned_over(tracing, old tracing, motif)
  }

  motif = motif_of(lines, corners, tracing, strand)
  for at, number in motif {
    // No strand is listed twice, so none is turned back again.
    invariant are_turned_over(tracing, old tracing, motif[..at])

    swap_levels(edit tracing.strands[number])
  }

  proof still_woven(lines, corners, old tracing, tracing, motif)
}

fn swap_levels(edit strand: Strand) {
  claim is_turned_over(strand, old strand)

  for edit pass in strand.passes { pass.level = pass.level.opposite() }
}

fn motif_of(lines: [Line], corners: Corners, tracing: Tracing, strand: Size) -> List<Size> {
  proved require tracing.is_right(lines, corners) and strand < tracing.strands.size
  claim result.all_distinct(number => number) and is_motif(tracing, strand, result)

  motif = graph.reachable([strand], number => crossed_by(lines, corners, tracing, number)).keys()
  prove every a in motif { a < tracing.strands.size }
  prove every a in motif {
    every b in crossed_by(lines, corners, tracing, a) { motif.has(b) }
  }

  motif
}

// Returns the other strand at each of this one's crossings, or itself where it crosses itself.
fn crossed_by(lines: [Line], corners: Corners, tracing: Tracing, strand: Size) -> List<Size> {
  proved require tracing.is_right(lines, corners)
  require strand < tracing.strands.size
  claim every b in result {
    b < tracing.strands.size and cross(tracing.strands[strand], tracing.strands[b])
  }

  claim every b, other in tracing.strands {
    if b != strand and cross(tracing.strands[strand], other) { result.has(b) }
  }

  proof strands_at_each_line(lines, corners, tracing)
  tracing.strands[strand].passes.filter(pass => pass.level != :turned).map(pass => {
    (first, second) = strands_at(tracing, pass.line)
    if first == strand { second } else { first }
  })
}

// Whether each over has become an under, and each under an over, and nothing else has changed.
pub spec fn is_turned_over(strand: Strand, before: Strand) -> Bool {
  strand.passes.size == before.passes.size and every i, pass in strand.passes {
    pass.has_path_of(before.passes[i])
      and (pass.level == :over) == (before.passes[i].level == :under)
  }
}

// Whether these strands have been turned over, and the rest are as they were.
pub spec fn are_turned_over(tracing: Tracing, before: Tracing, group: [Size]) -> Bool {
  tracing.places == before.places
    and tracing.strands.size == before.strands.size
    and every s, strand in tracing.strands {
      if group.has(s) {
        is_turned_over(strand, before.strands[s])
      } else {
        strand == before.strands[s]
      }
    }
}

pub spec fn cross(a: Strand, b: Strand) -> Bool {
  any pass in a.passes {
    pass.level != :turned and any other in b.passes { other.line == pass.line }
  }
}

// Whether these strands cross no others.
pub spec fn is_closed(tracing: Tracing, group: [Size]) -> Bool {
  every a in group {
    a < tracing.strands.size and every b, other in tracing.strands {
      if cross(tracing.strands[a], other) { group.has(b) }
    }
  }
}

// Whether these are just the strands that are linked to this one by a chain of crossings.
pub spec fn is_motif(tracing: Tracing, strand: Int, group: [Size]) -> Bool {
  group.first() == strand and is_closed(tracing, group) and every i in 1..group.size {
    any earlier in 0..i {
      cross(tracing.strands[group[earlier]], tracing.strands[group[i]])
    }
  }
}
