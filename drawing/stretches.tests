// Takes drawn ribbons apart at their crossings, so that tests can look at one crossing at a time.

import ../geometry/curves { Curve, backward }
import ../knotwork { Knot }
import ./ribbons { Ribbons }

// Half of a piece, from its end beside the underpass at one line to its overpass at another.
pub data Stretch { under: Size, over: Size, path: List<Curve> }

// Returns the stretches in the order of the strands' passes.
pub fn stretches_of(knot: Knot, ribbons: Ribbons) -> List<Stretch> {
  middles = knot.framework.segments().map(segment => segment.middle())
  var found = List<Stretch>()
  for number, strand in knot.strands() {
    crossings = strand.passes.filter(pass => pass.level != :turned)
    for i, pass in crossings {
      if pass.level != :over { continue }
      piece = ribbons.pieces.first_where(
        piece => piece.strand == number and piece.over_line == pass.line
      ) else panic("no piece of the strand goes over")
      top = piece.curves.find_where(curve => curve.from == middles[pass.line])
        else panic("the piece misses its crossing")
      before = crossings[(i + crossings.size - 1) % crossings.size]
      after = crossings[(i + 1) % crossings.size]
      found.push(Stretch { under: before.line, over: pass.line, path: piece.curves[..top] })
      found.push(Stretch {
        under: after.line,
        over: pass.line,
        path: backward(piece.curves[top..]),
      })
    }
  }

  found
}

// Returns ribbons so thin that their gaps take next to nothing away.
pub fn hairline(knot: Knot) -> Ribbons { knot.ribbons(knot.ribbons().width * 1e-6, gap: 0.0) }
