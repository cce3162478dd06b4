// Finds things in a framework or a knot, in a form that a test can compare.

import ./framework { Framework }
import ./geometry/plane { Point }
import ./knotwork { Knot }
import ./strands { Strand }

// The number of the line that has this middle.
pub fn line_at(shape: Framework, x: F64, y: F64) -> Size {
  shape.segments().find_where(segment => segment.middle() == Point { x, y })
    else panic("no line has that middle")
}

// The numbers of the lines that have these middles, in order.
pub fn lines_at(shape: Framework, middles: [(F64, F64)]) -> List<Size> {
  middles.map(((x, y)) => line_at(shape, x, y)).sorted()
}

// Each pass's level and line, as in "over0 under1".
pub fn levels(strand: Strand) -> Text {
  strand.passes.map(pass => "{pass.level}{pass.line}").join(" ")
}

// The lines at which any pass has another level than it had.
pub fn swapped_lines(before: Knot, after: Knot) -> List<Size> {
  var lines = Set<Size>()
  for number, strand in before.strands() {
    for i, pass in strand.passes {
      if after.strands()[number].passes[i].level != pass.level { lines.add(pass.line) }
    }
  }

  lines.keys().sorted()
}
