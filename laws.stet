// What SPEC.md promises of every knot, stated in terms of the strands that a caller sees.

part of knotwork

pub proof fn every_strand_closes(knot: Knot, strand: Size) {
  require strand < knot.strands().size

  spec passes = knot.strands()[strand].passes

  claim passes.size > 0 and knot.leads(passes[passes.size - 1], passes[0])
  claim every i in 1..passes.size { knot.leads(passes[i - 1], passes[i]) }
}

// A ribbon never jumps: it goes on to a line that shares a dot with the one that it left.
pub proof fn every_strand_follows_the_lines(knot: Knot, strand: Size, at: Size) {
  require strand < knot.strands().size and at < knot.strands()[strand].passes.size

  spec pass = knot.strands()[strand].passes[at]
  spec next = knot.strands()[strand].passes[knot.strands()[strand].after(at)]

  claim knot.framework.lines[pass.line].meets(knot.framework.lines[next.line])

  arms.a_corner_stays_at_its_dot(knot.corners, knot.framework.lines, pass.exit)
}

// A ribbon never gets through a wall or past the middle of a cut, and at a crossing it does both.
pub proof fn every_barrier_turns_a_ribbon_back(knot: Knot, strand: Size, at: Size) {
  require strand < knot.strands().size and at < knot.strands()[strand].passes.size

  spec pass = knot.strands()[strand].passes[at]
  spec kind = knot.framework.lines[pass.line].kind

  claim pass.entry / 4 == pass.line and pass.exit / 4 == pass.line
  claim (is_above(pass.entry) == is_above(pass.exit)) == (kind == :wall)
  claim (is_before_middle(pass.entry) == is_before_middle(pass.exit)) == (kind == :cut)
  claim (pass.level == :turned) == (kind != :crossing)
}

pub proof fn every_arm_is_used_once(knot: Knot, arm: Size) {
  require arm < 4 * knot.framework.lines.size
  claim knot.strands().sum(strand => strand.passes.count(pass => pass.uses(arm))) == 1

  spec place = knot.tracing.places[arm]
  prove every s, strand in knot.strands() {
    strand.passes.count(pass => pass.uses(arm)) == if s == place.strand { 1 } else { 0 }
  }
}

// Leaving out its barriers, a strand never has the same level twice running, even across its end.
pub proof fn every_strand_alternates(knot: Knot, strand: Size) {
  require strand < knot.strands().size

  spec levels = crossing_levels(knot.strands()[strand].passes)

  claim every i in 1..levels.size { levels[i - 1] != levels[i] }
  claim if levels.size > 0 { levels[levels.size - 1] != levels[0] }

  levels_so_far(knot, strand, knot.strands()[strand].passes.size)
}

pub proof fn every_crossing_has_one_upper_and_one_lower_pass(knot: Knot, line: Size) {
  require line < knot.framework.lines.size

  spec expected = if knot.framework.lines[line].kind == :crossing { 1 } else { 0 }

  claim count_passes(knot, line, :over) == expected
  claim count_passes(knot, line, :under) == expected

  spec is_swapped = knot.tracing.has_other_hand_at(4 * line)
  one_pass_at_level(knot, line, :over, if is_swapped { 4 * line + 1 } else { 4 * line })
  one_pass_at_level(knot, line, :under, if is_swapped { 4 * line } else { 4 * line + 1 })
}

// A claim can't make a call that edits, so this one is on a function that makes the calls.
fn turning_over_twice_changes_nothing(edit knot: Knot, strand: Int) fails NoSuchStrand {
  claim succeeds == (0 <= strand < (old knot).strands().size)
  claim identical(knot, old knot)

  knot.turn_over(strand)
  spec once = knot.tracing
  knot.turn_over(strand)
  proof motifs.back_again(old knot.tracing, once, knot.tracing, strand)
}

// Where an arm is in the diagram at the top of arms.stet. These don't use the code's own helpers.
pub spec fn is_above(arm: Size) -> Bool { arm % 4 == 0 or arm % 4 == 3 }
pub spec fn is_before_middle(arm: Size) -> Bool { arm % 4 == 0 or arm % 4 == 1 }

pub spec fn crossing_levels(passes: [Pass]) -> [Level] {
  passes.filter(pass => pass.level != :turned).map(pass => pass.level)
}

pub spec fn count_passes(knot: Knot, line: Int, level: Level) -> Int {
  knot.strands()
    .sum(strand => strand.passes.count(pass => pass.line == line and pass.level == level))
}

// A strand is back on the side that it started on after each even number of crossings.
proof fn levels_so_far(knot: Knot, strand: Size, done: Size) {
  require strand < knot.strands().size and done <= knot.strands()[strand].passes.size

  spec passes = knot.strands()[strand].passes
  spec levels = crossing_levels(passes[..done])
  spec next = passes[if done == passes.size { 0 } else { done }]
  spec top = if knot.strands()[strand].has_other_hand() { 1 } else { 0 }

  claim every i, level in levels {
    level == if (passes[0].entry + i) % 2 == top { :over } else { :under }
  }

  claim next.entry % 2 == (passes[0].entry + levels.size) % 2

  if done > 0 {
    levels_so_far(knot, strand, done - 1)
    spec last = passes[done - 1]

    // Only a barrier leaves a strand coming in on the same side as before.
    prove (next.entry % 2 == last.entry % 2) == (last.level == :turned)
  }
}

// The only pass at this level of a crossing is the one that uses this arm.
proof fn one_pass_at_level(knot: Knot, line: Size, level: Level, arm: Size) {
  require line < knot.framework.lines.size and level != :turned
  require arm
    == 4 * line + if (level == :over) == knot.tracing.has_other_hand_at(4 * line) { 1 } else { 0 }

  spec is_crossing = knot.framework.lines[line].kind == :crossing

  claim count_passes(knot, line, level) == if is_crossing { 1 } else { 0 }

  every_arm_is_used_once(knot, arm)
  prove every strand in knot.strands() {
    every pass in strand.passes {
      (pass.line == line and pass.level == level) == (is_crossing and pass.uses(arm))
    }
  }
}
