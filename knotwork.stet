// Weaves over-and-under ribbons around a planar framework of dots and lines.

pub module

part laws

import ./arms { Corners }
import ./framework
import ./geometry/plane
import ./strands { Tracing }

pub type Point = plane.Point
pub type Kind = framework.Kind
pub type Line = framework.Line
pub type Framework = framework.Framework
pub type Flaw = framework.Flaw
pub type Level = strands.Level
pub type Pass = strands.Pass
pub type Strand = strands.Strand

// A planar framework, and the strands that are woven around it.
pub type Knot { pub readonly framework: Framework, corners: Corners, tracing: Tracing }
  claim @tracing.is_right(@framework.lines, @corners)

// Weaves a knot, or fails if the framework isn't planar as it's drawn.
pub fn Knot.new(take framework: Framework) -> Knot fails Flaw {
  claim if succeeds { identical(result.framework, old framework) }

  framework.check()
  corners = Corners.of(framework)
  tracing = strands.trace(framework.lines, corners)
  Knot { framework, corners, tracing }
}

// Returns the closed loops, in the order of the first line that each comes to.
pub fn Knot.strands(self) -> [Strand] { @tracing.strands }

// Whether a ribbon that leaves by one pass goes around a corner and straight on into the other.
pub spec fn Knot.leads(self, pass: Pass, next: Pass) -> Bool {
  @corners.partners.get(pass.exit) == next.entry
}
