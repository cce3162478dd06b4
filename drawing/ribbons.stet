// Strings each strand's bends together, and cuts a gap at every underpass.

import ../arms { is_left }
import ../geometry/curves { Curve }
import ../geometry/plane { Segment }
import ../geometry/near_equal { is_at_least }
import ../strands { Pass, Strand }
import ./bends { Bends }
import ./layout { Layout }
import ./spacing

// A line whose room is a smaller share than this of its coordinates can't be drawn with floats.
const least_room_share = 1e-9

// How many places on each curve are tried for the end of a gap. A wide ribbon may only be clear for
// a short stretch, so it gets a closer look before it's refused.
const quick_looks = 8
const close_looks = 256

// The end of a gap is found to within one part in this many of its clearance. It errs toward a
// longer gap, by too little to see.
const gap_precision = 200.0

// A stub's end is found to within one part in this many of its reach. It errs toward a longer stub,
// which only keeps the lower ribbon clear of a little more of the upper one, so it can be rough.
const stub_precision = 10.0

// The middle of a stretch of ribbon. Stroke it with square-cut ("butt") ends. It runs from one
// underpass to the next, and goes over one crossing on the way, at `over_line`. A strand with no
// crossings is one closed piece, whose `over_line` is none.
pub data Piece { strand: Size, over_line: Size?, curves: List<Curve> } where not curves.is_empty()

pub fn Piece.is_closed(self) -> Bool { @over_line is none }

// The pieces are listed strand by strand, in order along each. `gap` is the space that's left
// between the edge of an upper ribbon and each end of the lower one.
pub data Ribbons { width: F64, gap: F64, pieces: List<Piece> } where width > 0.0

// Why ribbons can't be drawn. The numbers are lines.
pub type Misfit = bad_width | bad_gap | too_wide(Size) | too_cramped(Size)

Misfit is Shown {
  fn text(self) -> Text {
    match self {
      :bad_width => "the width has to be a finite number above 0"
      :bad_gap => "the gap has to be a finite number, and not negative"
      :too_wide(line) => "at this width and gap, the gap at line {line} reaches the next crossing"
      :too_cramped(line) => "line {line} has too little room around it to draw a ribbon in"
    }
  }
}

// Holds what every piece is cut from.
type Cutter { layout: read Layout, bends: read Bends, width: F64, gap: F64 }

pub fn draw(layout: Layout, strands: [Strand], width: F64?, gap: F64?) -> Ribbons fails Misfit {
  if width is some(given) and not (given > 0.0 and given.is_finite()) { fail :bad_width }
  if gap is some(given) and not (given >= 0.0 and given.is_finite()) { fail :bad_gap }
  for line, segment in layout.framework.segments() {
    size = max(segment.from.max_abs_component(), segment.to.max_abs_component())
    if layout.rooms[line] < least_room_share * size { fail :too_cramped(line) }
  }

  bends = Bends(layout)
  chosen = width else spacing.fitting_width(layout, bends)
  cutter = Cutter { layout, bends, width: chosen, gap: gap else chosen / 4.0 }
  var pieces = List<Piece>()
  for number, strand in strands { pieces.append(cutter.pieces(number, strand)) }
  Ribbons { width: cutter.width, gap: cutter.gap, pieces }
}

fn Cutter.pieces(self, number: Size, strand: Strand) -> List<Piece> fails Misfit {
  passes = strand.passes
  start = passes.find_where(pass => pass.level == :under) else {
    path = passes.flat_map(pass => @bends.leaving(@layout.corners, pass.exit))
    return [Piece { strand: number, over_line: none, curves: path }]
  }

  // `path` is the way from the last crossing. At an overpass, it's trimmed and kept as `rise`.
  var pieces = List<Piece>(), path = List<Curve>(), rise = List<Curve>()
  var last = passes[start]
  for i in start..start + passes.size {
    path.append(@bends.leaving(@layout.corners, passes[i % passes.size].exit))
    next = passes[(i + 1) % passes.size]
    match next.level {
      :turned => continue
      :over => rise = @after_gap(path, last)
      :under => {
        fall = curves.backward(@after_gap(curves.backward(path), next))
        pieces.push(Piece { strand: number, over_line: last.line, curves: rise + fall })
      }
    }

    path.clear()
    last = next
  }

  pieces
}

// Takes a path that starts at an underpass, and returns it from where the whole of its
// square end is clear of the upper ribbon. That's further along at a shallow crossing.
fn Cutter.after_gap(self, path: [Curve], under: Pass) -> List<Curve> fails Misfit {
  if @clear_part(path, under, quick_looks) is some(rest) { return rest }
  @clear_part(path, under, close_looks) else fail :too_wide(under.line)
}

fn Cutter.clear_part(self, path: [Curve], under: Pass, looks: Size) -> List<Curve>? {
  clearance = @width / 2.0 + @gap

  // The upper ribbon has the two arms that the lower one doesn't.
  arm = 4 * under.line + if is_left(under.entry) { 1 } else { 0 }
  upper = @stub(arm, 2.0 * clearance, looks) + @stub(arm + 2, 2.0 * clearance, looks)
  (_, rest) = try curves.split_where(path, looks, clearance / gap_precision, pose => {
    to_edge = pose.heading.perpendicular() * (@width / 2.0)
    end = Segment { from: pose.at - to_edge, to: pose.at + to_edge }

    // The middle is tested first, since the end of an absurdly wide ribbon would overflow.
    upper.all(step => is_at_least(step.distance_to(pose.at), clearance))
      and upper.all(step => is_at_least(step.gap_to(end), clearance))
  })

  rest
}

// The part of an arm's bend that's within reach of its gate. The rest is left out because, at a
// loose end, it comes back around as the lower ribbon.
fn Cutter.stub(self, arm: Size, reach: F64, looks: Size) -> List<Segment> {
  bend = @bends.leaving(@layout.corners, arm)
  parts = curves.split_where(
    bend,
    looks,
    reach / stub_precision,
    pose => is_at_least((pose.at - bend[0].from).length(), reach),
  )
  if parts is some((near, _)) { curves.chords(near) } else { curves.chords(bend) }
}
