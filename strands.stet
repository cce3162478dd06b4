// Follows each strand around, and decides which pass goes on top at each crossing.

import ./arms { Corners, is_left, line_of, through }
import ./framework { Line }

// At a barrier, a pass is `turned`, and is neither over nor under.
pub type Level = over | under | turned

pub table Level.opposite(self) -> Level {
  :over   => :under
  :under  => :over
  :turned => :turned
}

// One trip of a strand through the middle of a line, in by one arm and out by another.
pub data Pass { line: Size, level: Level, entry: Size, exit: Size }

// A closed loop: its last pass leads to its first.
pub data Strand { passes: List<Pass> }

// Which pass of which strand uses an arm.
pub data Place { strand: Size, pass: Size }

pub data Tracing { strands: List<Strand>, places: List<Place> }

// In the usual hand, the left arms cross on top. That's left with y upward, so in an SVG file,
// whose y is downward, they're the ones on the right. Going around a corner changes sides, and so
// does a barrier, but a crossing doesn't. So a strand comes to each crossing on the other side from
// the one before.
pub fn pass_from(lines: [Line], entry: Size) -> Pass {
  require entry < 4 * lines.size
  claim never panics

  kind = lines[line_of(entry)].kind
  level: Level = if kind != :crossing { :turned } else if is_left(entry) { :over } else { :under }
  Pass { line: line_of(entry), level, entry, exit: through(kind, entry) }
}

// Returns the strands in the order of the first line that each comes to.
pub fn trace(lines: [Line], corners: Corners) -> Tracing {
  require corners.partners.size == 4 * lines.size
  claim result.is_right(lines, corners) and result.has_usual_hand()
  claim never panics
  claim terminates

  arm_count = corners.partners.size
  var tracing = Tracing {
    strands: [],
    places: List.filled(arm_count, Place { strand: 0, pass: 0 }),
  }

  var is_used = List.filled(arm_count, false)
  for start in 0..arm_count {
    // Between strands there are no loose ends.
    invariant tracing.is_right_so_far(lines, corners, is_used)

    // Only turning over gives a crossing the other hand.
    invariant tracing.has_usual_hand()

    // No arm is skipped, so by the end they're all in strands.
    invariant every arm in 0..start { is_used[arm] }

    if not is_used[start] { tracing.add_strand(lines, corners, start, edit is_used) }
  }

  tracing
}

fn Tracing.add_strand(
  edit self,
  lines: [Line],
  corners: Corners,
  start: Size,
  edit is_used: [Bool],
) {
  proved require @is_right_so_far(lines, corners, is_used)
  require @strands.size <= start < is_used.size and not is_used[start]
  claim @is_right_so_far(lines, corners, is_used) and @strands.size == old @strands.size + 1
  claim if (old self).has_usual_hand() { @has_usual_hand() }
  claim every arm in 0..is_used.size {
    if arm == start or (old is_used)[arm] { is_used[arm] }
  }

  var passes = List<Pass>(), entry = start
  loop {
    invariant @places.size == is_used.size == corners.partners.size
    invariant if passes.is_empty() {
      entry == start
    } else {
      passes[0].entry == start and corners.partners[passes[passes.size - 1].exit] == entry
    }

    invariant every arm in 0..is_used.size {
      if (old is_used)[arm] { is_used[arm] and @places[arm] == (old @places)[arm] }
    }

    invariant every i, pass in passes {
      @holds(lines, pass, @strands.size, i) and is_used[pass.entry] and is_used[pass.exit]
    }

    invariant every i in 1..passes.size { corners.partners[passes[i - 1].exit] == passes[i].entry }

    // The two ends of this strand are the only loose ones, so it can't run into a used arm.
    invariant every arm in 0..is_used.size {
      if is_used[arm] { is_used[through(lines[line_of(arm)].kind, arm)] }
    }

    invariant every arm, partner in corners.partners {
      if is_used[arm] and not is_used[partner] { arm == start or partner == entry }
    }

    invariant passes.size <= is_used.count(used => used)
    decreases is_used.count(used => not used)

    // The list has room for another pass. Other proofs need that, to know that tracing returns.
    prove passes.size < is_used.size by { fewer_are_used(is_used, entry) }

    pass = pass_from(lines, entry)
    place = Place { strand: @strands.size, pass: passes.size }
    prove not is_used[pass.exit]
    @places[pass.entry] = place
    @places[pass.exit] = place
    is_used[pass.entry] = true
    is_used[pass.exit] = true
    passes.push(pass)

    entry = corners.partners[pass.exit]
    if entry == start { break }
  }

  @strands.push(Strand { passes })
}

proof fn fewer_are_used(is_used: [Bool], arm: Size) {
  require arm < is_used.size and not is_used[arm]
  claim is_used.count(used => used) < is_used.size
}

pub spec fn Pass.uses(self, arm: Int) -> Bool { @entry == arm or @exit == arm }

// Whether two passes are the same, except perhaps that one is over and the other under.
pub spec fn Pass.has_path_of(self, other: Pass) -> Bool {
  @line == other.line
    and @entry == other.entry
    and @exit == other.exit
    and (@level == :turned) == (other.level == :turned)
}

pub spec fn Pass.has_other_hand(self) -> Bool {
  @level == if @entry % 2 == 0 { :under } else { :over }
}

pub spec fn Strand.after(self, pass: Int) -> Int {
  if pass + 1 == @passes.size { 0 } else { pass + 1 }
}

// Whether these are the strands that the lines and corners make, and `places` is their index.
// It doesn't say which passes are on top.
pub spec fn Tracing.is_right(self, lines: [Line], corners: Corners) -> Bool {
  @has_closed_strands(lines, corners) and every arm in 0..@places.size { @finds(arm) }
}

spec fn Tracing.is_right_so_far(self, lines: [Line], corners: Corners, is_used: [Bool]) -> Bool {
  @has_closed_strands(lines, corners)
    and is_used.size == @places.size
    and (every arm, partner in corners.partners {
      if is_used[arm] {
        is_used[partner] and is_used[through(lines[line_of(arm)].kind, arm)]
      }
    })
    and (every arm in 0..is_used.size {
      if is_used[arm] { @finds(arm) }
    })
    and every strand in @strands {
      every pass in strand.passes { is_used[pass.entry] and is_used[pass.exit] }
    }
}

pub spec fn Tracing.has_closed_strands(self, lines: [Line], corners: Corners) -> Bool {
  @places.size == corners.partners.size == 4 * lines.size and every s, strand in @strands {
    strand.passes.size > 0 and every i, pass in strand.passes {
      @holds(lines, pass, s, i)
        and corners.partners[pass.exit] == strand.passes[strand.after(i)].entry
    }
  }
}

// Whether this is a real pass, and both of its arms are filed under this place.
pub spec fn Tracing.holds(self, lines: [Line], pass: Pass, strand: Int, index: Int) -> Bool {
  pass.entry < @places.size
    and pass.exit < @places.size
    and @places.size == 4 * lines.size
    and pass.has_path_of(pass_from(lines, pass.entry))
    and @places[pass.entry].strand == strand
    and @places[pass.entry].pass == index
    and @places[pass.exit] == @places[pass.entry]
}

// Whether the pass that an arm is filed under does use it.
pub spec fn Tracing.finds(self, arm: Int) -> Bool {
  @places.get(arm) is some(place)
    and place.strand < @strands.size
    and place.pass < @strands[place.strand].passes.size
    and @strands[place.strand].passes[place.pass].uses(arm)
}

// Whether two tracings are the same, except perhaps for which passes are on top.
pub spec fn Tracing.has_paths_of(self, other: Tracing) -> Bool {
  @places == other.places and @strands.size == other.strands.size and every s, strand in @strands {
    strand.passes.size == other.strands[s].passes.size
      and every i, pass in strand.passes { pass.has_path_of(other.strands[s].passes[i]) }
  }
}

pub spec fn Tracing.has_usual_hand(self) -> Bool {
  every strand in @strands {
    every pass in strand.passes { not pass.has_other_hand() }
  }
}

// Whether each strand keeps one hand all along it, and the two passes of each crossing agree.
pub spec fn Tracing.is_woven(self) -> Bool {
  (every strand in @strands { strand.has_one_hand() }) and every line in 0..@places.size / 4 {
    @has_other_hand_at(4 * line) == @has_other_hand_at(4 * line + 1)
  }
}

pub spec fn Strand.has_one_hand(self) -> Bool {
  every pass in @passes {
    if pass.level != :turned { pass.has_other_hand() == @has_other_hand() }
  }
}

pub spec fn Strand.has_other_hand(self) -> Bool {
  any pass in @passes { pass.has_other_hand() }
}

pub spec fn Tracing.has_other_hand_at(self, arm: Int) -> Bool {
  @finds(arm) and @strands[@places[arm].strand].passes[@places[arm].pass].has_other_hand()
}
