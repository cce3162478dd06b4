// Prints one of five designs as an SVG file, and logs the changes that joining makes.
//
//     demo panel > panel.svg

import knotwork { Framework, Knot, Line, Paint, Symmetry }
import math { tau }

// A rectangular plait with a pattern of barriers in it, joined into one loop.
fn panel() -> Knot {
  var grid = Framework.grid(7, 5)

  // Locks keep merges away from the rim, and from the barriers that make the corner knots.
  for edit line in grid.lines {
    middle = (grid.dots[line.from] + grid.dots[line.to]) / 2.0
    line.is_locked = not (0.5 < middle.x < 6.5 and 0.5 < middle.y < 4.5)
  }

  for x in [1.5, 5.5] {
    for y in [1.0, 4.0] { grid.mark(x, y, :cut, is_locked: true) }
  }

  // Joining may take these away.
  for x in 1..7 { grid.mark(F64(x), 2.5, :cut) }
  for y in 1..5 { grid.mark(3.5, F64(y), :cut) }

  var knot = Knot(grid)
  Log.line("the panel starts with {knot.strands().size} strands")
  for merge in knot.join() { Log.line("line {merge.line} becomes a {merge.kind}") }
  knot
}

// A square that looks the same after each quarter turn, joined into one loop.
fn tile() -> Knot {
  quarters = Symmetry { turns: 4 }
  var grid = Framework.grid(6, 6)
  grid.mark_set(1.5, 1.0, :cut, quarters, is_locked: true)

  var knot = Knot(grid)
  Log.line("the tile starts with {knot.strands().size} strands")
  for step in knot.join_by_sets(quarters) {
    for change in step.changes { Log.line("lines {change.lines} each become a {change.kind}") }
  }

  knot
}

// A round border on two circles of dots, with a break at every second spoke.
fn wreath() -> Knot {
  spokes = 20
  var ring = Framework {}
  for i in 0..spokes {
    angle = tau * F64(i) / F64(spokes)
    inner = ring.add_dot(2.7 * angle.cos(), 2.7 * angle.sin())
    outer = ring.add_dot(3.7 * angle.cos(), 3.7 * angle.sin())
    next_inner = (inner + 2) % (2 * spokes)
    ring.lines.push(Line {
      from: inner,
      to: outer,
      kind: if i % 2 == 0 { :wall } else { :crossing },
    })

    ring.lines.push(Line { from: inner, to: next_inner })
    ring.lines.push(Line { from: outer, to: next_inner + 1 })
  }

  Knot(ring)
}

// Three loops that are woven around a wheel with six spokes.
fn rosette() -> Knot {
  var wheel = Framework {}
  hub = wheel.add_dot(0.0, 0.0)
  for i in 0..6 {
    angle = tau * F64(i) / 6.0
    dot = wheel.add_dot(angle.sin(), angle.cos())
    wheel.lines.push(Line { from: hub, to: dot })
    wheel.lines.push(Line { from: dot, to: dot % 6 + 1 })
  }

  Knot(wheel)
}

// Two trefoils that face each other, as true mirror images.
fn pair() -> Knot {
  var triangles = Framework {}
  for (heel, toe) in [(0.0, 4.0), (10.0, 6.0)] {
    a = triangles.add_dot(heel, 0.0)
    b = triangles.add_dot(toe, 0.0)
    c = triangles.add_dot(heel, 3.0)
    for (from, to) in [(a, b), (b, c), (c, a)] { triangles.lines.push(Line { from, to }) }
  }

  var knot = Knot(triangles)
  knot.turn_over(1)
  knot
}

fn main() -> u8 {
  knot = match Env.args() {
    ["panel"] => panel()
    ["tile"] => tile()
    ["wreath"] => wreath()
    ["rosette"] => rosette()
    ["pair"] => pair()
    else => {
      Log.line("usage: demo panel|tile|wreath|rosette|pair")
      return 2
    }
  }

  Console.print(knotwork.svg(knot.ribbons(), Paint { background: 0xfbf6ea }))
  0
}
