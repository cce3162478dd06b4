// Weaves over-and-under ribbons around a planar framework of dots and lines.

pub module

part laws

import ./arms { Corners }
import ./changes { all_changed, changed }
import ./drawing/layout { Layout }
import ./drawing/ribbons
import ./drawing/svg as picture
import ./framework { is_connected }
import ./geometry/curves
import ./geometry/plane
import ./merges { changes_of_merges }
import ./motifs
import ./rim
import ./steps
import ./strands { Tracing }
import ./symmetry

pub type Point = plane.Point
pub type Kind = framework.Kind
pub type Line = framework.Line
pub type Framework = framework.Framework
pub type Flaw = framework.Flaw
pub type Symmetry = symmetry.Symmetry
pub type Asymmetry = symmetry.Asymmetry
pub type Level = strands.Level
pub type Pass = strands.Pass
pub type Strand = strands.Strand
pub type Merge = merges.Merge
pub type Refusal = merges.Refusal
pub type Change = changes.Change
pub type Step = steps.Step
pub type NoSuchStrand = motifs.NoSuchStrand
pub type Curve = curves.Curve
pub type Piece = ribbons.Piece
pub type Ribbons = ribbons.Ribbons
pub type Misfit = ribbons.Misfit
pub type Color = picture.Color
pub type Paint = picture.Paint

// A planar framework, and the strands that are woven around it.
pub type Knot { pub readonly framework: Framework, corners: Corners, tracing: Tracing }
  claim @corners.circles_each_dot(@framework.lines)
  claim @tracing.is_right(@framework.lines, @corners)
  claim @tracing.has_paths_of(strands.trace(@framework.lines, @corners))
  claim @tracing.is_woven()

// Weaves a knot, or fails if the framework isn't planar as it's drawn.
pub fn Knot.new(take framework: Framework) -> Knot fails Flaw {
  claim if succeeds {
    identical(result.framework, old framework) and result.is_fresh()
  }

  framework.check()
  corners = Corners.of(framework)
  tracing = strands.trace(framework.lines, corners)
  Knot { framework, corners, tracing }
}

// Returns the closed loops, in the order of the first line that each comes to.
pub fn Knot.strands(self) -> [Strand] { @tracing.strands }

// Returns each change of one unlocked line that would merge two strands, starting with those that
// remove a barrier. They're alternatives, so making one may stop another from being a merge.
pub fn Knot.merges(self) -> List<Merge> {
  claim every merge: Merge { result.has(merge) == @can_apply(merge) }

  proof merges.refusals_are_right(@framework.lines, @corners, @tracing)
  merges.all(@framework.lines, @tracing)
}

// Makes a merge, or fails and changes nothing if it isn't one of those that `merges` would return.
pub fn Knot.apply(edit self, merge: Merge) fails Refusal {
  claim succeeds == (old self).can_apply(merge)
  claim if fails { identical(self, old self) }
  claim identical(@corners, old @corners)
  claim if succeeds {
    @strands().size == (old self).strands().size - 1
      and not (old @framework.lines)[merge.line].is_locked
      and @framework.lines == changed(old @framework.lines, merge.as_change())
      and identical(@framework.dots, old @framework.dots)
      and @is_fresh()
  }

  proof merges.refusals_are_right(@framework.lines, @corners, @tracing)
  if merges.refusal(@framework.lines, @tracing, merge) is some(reason) { fail reason }
  @framework.lines[merge.line].kind = merge.kind
  @tracing = strands.trace(@framework.lines, @corners)
  proof merges.one_strand_fewer(old @framework.lines, @corners, old @tracing, merge, @tracing)
}

// Makes merges until there are none left, and returns them in order. That leaves one loop, unless
// the framework is in separate parts, or locked lines keep strands apart.
pub fn Knot.join(edit self) -> List<Merge> {
  claim @framework.lines == all_changed(old @framework.lines, changes_of_merges(result))
  claim identical(@framework.dots, old @framework.dots) and identical(@corners, old @corners)
  claim every i, line in old @framework.lines {
    if line.is_locked { @framework.lines[i] == line }
  }

  claim @strands().size == (old self).strands().size - result.size
  claim every made in 0..=result.size {
    merges.count(all_changed(old @framework.lines, changes_of_merges(result[..made])), @corners)
      == (old self).strands().size - made
  }

  claim every merge: Merge { not @can_apply(merge) }
  claim if result.is_empty() { identical(self, old self) } else { @is_fresh() }
  claim merges.is_fewest(@strands().size, old @framework.lines, @corners)

  // A connected framework with no locks becomes one loop, whatever barriers it started with.
  claim if is_connected(old @framework.lines)
      and (old @framework.lines).all(line => not line.is_locked) {
    @strands().size == 1
  } by {
    merges.one_loop(old @framework.lines, @framework.lines, @corners, @tracing)
  }

  plan = merges.plan(@framework.lines, @corners, @tracing, merges.all(@framework.lines, @tracing))
  for at, merge in plan {
    invariant @framework.lines == all_changed(old @framework.lines, changes_of_merges(plan[..at]))

    proof merges.one_more_merge(old @framework.lines, plan, at)
    @framework.lines[merge.line].kind = merge.kind
  }

  // Tracing again would undo any turning over.
  if not plan.is_empty() { @tracing = strands.trace(@framework.lines, @corners) }
  proof merges.refusals_are_right(@framework.lines, @corners, @tracing)
  proof merges.none_has_fewer(@framework.lines, @corners, @tracing)
  plan
}

// Joins without spoiling a symmetry. It makes steps until there are none left, and returns them in
// order. Each gives a new kind to one set or two, none of whose lines is locked, and leaves fewer
// strands. It prefers a step that puts no barrier on the rim, then one set, then the fewest
// strands. Several loops may be left, which joining again with less symmetry can finish.
pub fn Knot.join_by_sets(edit self, symmetry: Symmetry) -> List<Step> fails Flaw | Asymmetry {
  claim if fails { identical(self, old self) }
  claim identical(@framework.dots, old @framework.dots) and identical(@corners, old @corners)
  claim merges.respects_locks(@framework.lines, old @framework.lines)

  // It fails just when `sets` does, or a set has mixed kinds.
  claim if succeeds { (old @framework).sets(symmetry) returns _ }
  claim if (old @framework).sets(symmetry) returns sets {
    succeeds == steps.are_unmixed(old @framework.lines, sets)
  }

  claim if succeeds and (old @framework).sets(symmetry) returns sets {
    steps.is_joined_by(result, @framework.lines, old @framework.lines, @corners, sets)
  }

  claim if succeeds { @strands().size <= (old self).strands().size - result.size }
  claim if succeeds {
    if result.is_empty() { identical(self, old self) } else { @is_fresh() }
  }

  claim if succeeds and symmetry.turns == 1 and symmetry.mirror is none {
    merges.is_fewest(@strands().size, old @framework.lines, @corners)
  }

  sets = @framework.sets(symmetry)
  if steps.first_mixed(@framework.lines, sets) is some(line) { fail Asymmetry.mixed_kinds(line) }

  is_on_rim = rim.of(@framework, @corners)
  if symmetry.moves_nothing() {
    steps.join_by_merges(edit @framework.lines, @corners, edit @tracing, sets, is_on_rim)
  } else {
    steps.join_by_search(edit @framework.lines, @corners, edit @tracing, sets, is_on_rim)
  }
}

// Makes a strand go under wherever it went over, and over wherever it went under. Every strand
// that's linked to it by a chain of crossings is turned over too, so that they all still alternate.
// Do this last, since a merge or a step of joining by sets puts back the usual hand everywhere.
pub fn Knot.turn_over(edit self, strand: Int) fails NoSuchStrand {
  claim succeeds == (0 <= strand < (old self).strands().size)
  claim if fails { identical(self, old self) }
  claim identical(@framework, old @framework) and identical(@corners, old @corners)
  claim @tracing.has_paths_of(old @tracing)
  claim if succeeds {
    motifs.is_turned_over(@strands()[strand], (old self).strands()[strand])
  }

  // The rest of the design stays as it is.
  claim if succeeds {
    any motif: List<Size> {
      motifs.is_motif(old @tracing, strand, motif)
        and motifs.are_turned_over(@tracing, old @tracing, motif)
    }
  }

  if not (0 <= strand < @strands().size) { fail NoSuchStrand { number: strand } }
  motifs.turn_over(@framework.lines, @corners, edit @tracing, strand)
}

// Returns the ribbon as smooth pieces, with a gap at each underpass. Sizes are in the framework's
// own units. The default width keeps ribbons apart even in the tightest place, and the default gap
// is a quarter of the width. A width that you give is used even if it makes neighbors overlap.
pub fn Knot.ribbons(self, width: F64? = none, gap: F64? = none) -> Ribbons fails Misfit {
  ribbons.draw(Layout(@framework, @corners), @strands(), width, gap)
}

// Returns a whole SVG file, 1,000 pixels on its longer side, with x to the right and y downward.
pub fn svg(drawn: Ribbons, paint: Paint = Paint {}) -> Text { picture.svg(drawn, paint) }

// What makes a change a merge: its line isn't locked, and it would leave fewer strands. This counts
// the strands afresh, so it doesn't depend on the shortcut that the code takes.
pub spec fn Knot.can_apply(self, merge: Merge) -> Bool {
  @framework.lines.get(merge.line) is some(line)
    and not line.is_locked
    and merges.count(changed(@framework.lines, merge.as_change()), @corners) < @strands().size
}

// Whether the strands are just as they'd be traced afresh, with the usual hand at every crossing.
pub spec fn Knot.is_fresh(self) -> Bool {
  @tracing == strands.trace(@framework.lines, @corners) and @tracing.has_usual_hand()
}

// Whether a ribbon that leaves by one pass goes around a corner and straight on into the other.
pub spec fn Knot.leads(self, pass: Pass, next: Pass) -> Bool {
  @corners.partners.get(pass.exit) == next.entry
}
