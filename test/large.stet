// Weaves, joins and draws frameworks that are large or awkward, and logs how long each takes.

import knotwork { Framework, Knot, Line }
import math { tau }
import random

// About 180,000 lines, half of them barriers.
fn large_grid() -> Framework {
  var grid = Framework.grid(300, 300), rng = random.new(1)
  for edit line in grid.lines {
    if rng.chance(0.5) {
      line.kind = if rng.chance(0.5) { :wall } else { :cut }
    }
  }

  grid
}

// Every spoke is near every other, which is the slowest shape for its size.
fn wheel(spokes: Size) -> Framework {
  var framework = Framework {}
  hub = framework.add_dot(0.0, 0.0)
  for i in 0..spokes {
    angle = tau * F64(i) / F64(spokes)
    dot = framework.add_dot(angle.cos(), angle.sin())
    framework.lines.extend([Line { from: hub, to: dot }, Line { from: dot, to: dot % spokes + 1 }])
  }

  framework
}

fn joins_and_draws(name: Str, take framework: Framework) -> Bool {
  started = Clock.monotonic()
  var knot = Knot(framework)
  strand_count = knot.strands().size
  merge_count = knot.join().size
  joined = Clock.monotonic()
  ribbons = knot.ribbons()
  bytes = knotwork.svg(ribbons).size
  Log.line(
    "{name}: {merge_count} merges in {joined - started}, {bytes} bytes drawn in {Clock.monotonic() - joined}"
  )

  knot.strands().size == 1
    and merge_count == strand_count - 1
    and ribbons.pieces.size == knot.framework.lines.count(line => line.kind == :crossing)
}

fn main() -> u8 {
  if joins_and_draws("grid", large_grid()) and joins_and_draws("wheel", wheel(1500)) {
    0
  } else {
    1
  }
}
