// Hand-made frameworks for the other tests to weave.

import math { tau }
import ./framework { Framework, Kind, Line }
import ./geometry/plane { point }

// Joins each dot to the next. With as many kinds as dots, the last is joined to the first.
pub fn chain(dots: [(F64, F64)], kinds: [Kind]) -> Framework {
  Framework {
    dots: dots.map(((x, y)) => point(x, y)),
    lines: List.filled_by(kinds.size, i => Line {
      from: i,
      to: (i + 1) % dots.size,
      kind: kinds[i],
    }),
  }
}

// Three crossings, which make a trefoil.
pub fn triangle(a: (F64, F64), b: (F64, F64), c: (F64, F64)) -> Framework {
  chain([a, b, c], [:crossing, :crossing, :crossing])
}

// One framework that has the dots and lines of the first, and then those of the second.
pub fn together(first: Framework, second: Framework) -> Framework {
  count = first.dots.size
  Framework {
    dots: first.dots + second.dots,
    lines: first.lines
      + second.lines.map(line => Line { ..line, from: line.from + count, to: line.to + count }),
  }
}

// Dots evenly round circles of radius 2 and 3. The inner circle's lines come first, then the outer
// one's, and then the spokes.
pub fn ring(spokes: Size) -> Framework {
  var framework = Framework {}
  for first, radius in [2.0, 3.0] {
    for i in 0..spokes {
      angle = tau * F64(i) / F64(spokes)
      dot = framework.add_dot(radius * angle.cos(), radius * angle.sin())
      framework.lines.push(Line { from: dot, to: first * spokes + (i + 1) % spokes })
    }
  }

  for i in 0..spokes { framework.lines.push(Line { from: i, to: spokes + i }) }
  framework
}

// A hub that's joined to dots evenly round a circle of radius 1.
pub fn wheel(spokes: Size, rim: Kind = :crossing, spoke: Kind = :crossing) -> Framework {
  var shape = Framework {}
  hub = shape.add_dot(0.0, 0.0)
  for i in 0..spokes {
    angle = tau * F64(i) / F64(spokes)
    dot = shape.add_dot(angle.sin(), angle.cos())
    shape.lines.push(Line { from: hub, to: dot, kind: spoke })
    shape.lines.push(Line { from: dot, to: dot % spokes + 1, kind: rim })
  }

  shape
}

// A ring of five dots, each with a loose line that slants outward.
pub fn pinwheel() -> Framework {
  var shape = Framework {}
  for i in 0..5 {
    angle = tau * F64(i) / 5.0
    inner = shape.add_dot(4.0 * angle.cos(), 4.0 * angle.sin())
    outer = shape.add_dot(5.0 * angle.cos(), 5.0 * angle.sin())
    shape.lines.push(Line { from: inner, to: (inner + 2) % 10 })
    shape.lines.push(Line { from: inner, to: (outer + 8) % 10 })
  }

  shape
}

// Upright squares around the origin, with corners at (1, 1), (2, 2) and so on.
pub fn nested_squares(count: Size) -> Framework {
  var squares = Framework {}
  for i in 1..=count {
    first = squares.dots.size
    for corner, (x, y) in [(i, i), (-i, i), (-i, -i), (i, -i)] {
      squares.lines.push(Line {
        from: squares.add_dot(F64(x), F64(y)),
        to: first + (corner + 1) % 4,
      })
    }
  }

  squares
}

// A motif whose lines have equal lengths and distances, which rounding once chose between.
pub fn hook() -> Framework {
  chain(
    [(0.0, 0.0), (10.0, 0.0), (0.0, 10.0), (10.0, 20.0), (10.0, 10.0)],
    [:crossing, :cut, :cut, :cut],
  )
}
