// Planar frameworks for the other tests to weave.

import random
import ./framework { Framework, Line }

// Lattices have lines that are exactly in line, scattered dots make slivers, and a mix of scales
// puts tiny lines beside long ones.
pub type Layout = lattice | scattered | mixed_scales

pub data Recipe { seed: u32, layout: Layout, has_barriers: Bool, has_locks: Bool }

// Tries lines between random dots, and keeps those that leave the framework planar. The result may
// have loose ends, lone dots and several separate parts.
pub fn Recipe.framework(self) -> Framework {
  var rng = random.new(@seed), framework = Framework {}
  dot_count = 2 + rng.below(11)
  for _ in 0..dot_count {
    (x, y) = match @layout {
      :lattice => (F64(rng.below(5)), F64(rng.below(4)))
      :scattered => (rng.float() * 10.0, rng.float() * 10.0)
      :mixed_scales => {
        scale = F64(10).powi(rng.below(3))
        ((rng.float() - 0.5) * scale, (rng.float() - 0.5) * scale)
      }
    }

    _ = framework.add_dot(x, y)
  }

  for _ in 0..1 + rng.below(8 * dot_count) {
    var line = Line { from: rng.below(dot_count), to: rng.below(dot_count) }
    if @has_barriers and rng.chance(0.4) {
      line.kind = if rng.chance(0.5) { :wall } else { :cut }
    }

    line.is_locked = @has_locks and rng.chance(0.4)
    framework.lines.push(line)
    framework.check() catch _ { _ = framework.lines.pop() }
  }

  framework
}
