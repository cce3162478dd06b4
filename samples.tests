// Generated planar frameworks for the other tests to weave.

import math { tau }
import random
import ./framework { Framework, Kind, Line }
import ./geometry/plane { Point }
import ./knotwork { Knot }
import ./symmetry { Symmetry }

// Where the dots go. Lattices have lines that are exactly in line, scattered dots make slivers, and
// a mix of scales puts tiny lines beside long ones.
pub type Spread = lattice | scattered | mixed_scales

pub data Recipe { seed: u32, spread: Spread, has_barriers: Bool, has_locks: Bool }

// Tries lines between random dots, and keeps those that leave the framework planar. The result may
// have loose ends, lone dots and several separate parts.
pub fn Recipe.framework(self) -> Framework {
  var rng = random.new(@seed), framework = Framework {}
  dot_count = 2 + rng.below(11)
  for _ in 0..dot_count {
    (x, y) = match @spread {
      :lattice => (F64(rng.below(5)), F64(rng.below(4)))
      :scattered => (rng.float() * 10.0, rng.float() * 10.0)
      :mixed_scales => {
        scale = F64(10).powi(rng.below(3))
        ((rng.float() - 0.5) * scale, (rng.float() - 0.5) * scale)
      }
    }

    _ = framework.add_dot(x, y)
  }

  for _ in 0..1 + rng.below(8 * dot_count) {
    var line = Line { from: rng.below(dot_count), to: rng.below(dot_count) }
    if @has_barriers and rng.chance(0.4) {
      line.kind = if rng.chance(0.5) { :wall } else { :cut }
    }

    line.is_locked = @has_locks and rng.chance(0.4)
    framework.lines.push(line)
    framework.check() catch _ { _ = framework.lines.pop() }
  }

  framework
}

// Weaves the framework, and turns over its first strand and some of the others.
pub fn Recipe.turned_over_knot(self) -> Knot {
  var knot = Knot(@framework()), rng = random.new(@seed)
  for number in 0..knot.strands().size {
    if number == 0 or rng.chance(0.25) { knot.turn_over(number) }
  }

  knot
}

// The knot as it's woven, and then with some of its strands turned over.
pub fn Recipe.both_knots(self) -> [Knot; 2] { [Knot(@framework()), @turned_over_knot()] }

// A framework that's built to have a symmetry, with the sets that it was built from.
pub data Ornament { framework: Framework, symmetry: Symmetry, sets: List<List<Size>> }

pub data Pattern { seed: u32, has_mirror: Bool, has_barriers: Bool, has_locks: Bool }

// Puts dots on a few circles, and tries whole sets of lines between them, which are found by the
// dots' numbers and not by their places. It keeps the sets that leave the framework planar.
pub fn Pattern.ornament(self) -> Ornament {
  var rng = random.new(@seed), framework = Framework {}
  turns = if @has_mirror { 1 + rng.below(6) } else { 2 + rng.below(5) }
  spokes = turns * (if turns < 3 { 3 + rng.below(3) } else { 1 + rng.below(2) })
  circles = 1 + rng.below(3)
  (tilt, center) = (rng.float() * 360.0, Point { x: rng.float() * 9.0, y: rng.float() * -9.0 })
  for dot in 0..circles * spokes {
    radius = F64(dot / spokes + 1).powi(2) + 0.37
    angle = tilt.to_radians() + tau * F64(dot % spokes) / F64(spokes)
    _ = framework.add_dot(center.x + radius * angle.cos(), center.y + radius * angle.sin())
  }

  var groups = List<List<Line>>()
  for _ in 0..1 + rng.below(30) {
    ends = [rng.below(circles * spokes), rng.below(circles * spokes)]
    kind: Kind = if @has_barriers { Kind.all[rng.below(3)] } else { :crossing }
    var group = List<Line>()
    for way in if @has_mirror { [1, -1] } else { [1, 1] } {
      for shift in 0..spokes by spokes / turns {
        moved = ends.map(dot => dot - dot % spokes + (way * dot + shift).floor_mod(spokes))
        group.push_unique(Line { from: min(moved[0], moved[1]), to: max(moved[0], moved[1]), kind })
      }
    }

    groups.push(group)
    framework.lines = groups.flat_map(lines => lines)
    framework.check() catch _ { _ = groups.pop() }
  }

  framework.lines = groups.flat_map(lines => lines)
  rng.shuffle(edit framework.lines)
  var sets = groups.map(
    group => group.filter_map(line => framework.lines.find(line)).map(at => Size(at)).sorted()
  )
  sets.sort()
  for edit line in framework.lines {
    line.is_locked = @has_locks and rng.chance(0.1)
    if rng.chance(0.5) { swap(edit line.from, edit line.to) }
  }

  // With one turn, the average of the dots may be anywhere along the mirror, which is still right.
  Ornament {
    framework,
    symmetry: Symmetry { turns, mirror: if @has_mirror { tilt } else { none } },
    sets,
  }
}
