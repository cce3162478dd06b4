// Says whether two pictures match, in README.md's sense of the word.

import ../geometry/box_tree { Bounds, BoxTree }
import ../geometry/curves { Curve }
import ../geometry/plane { Point, Segment, point }
import ./inspection
import ./ribbons { Piece, Ribbons }
import ./svg_reader

// Whether the widths agree to 1%, and each piece, ends included, is within a twentieth of the width
// of its counterpart. The pieces may be in any order, and run either way. A `limit` is a distance
// that they have to be within as well.
pub fn are_alike(a: Ribbons, b: Ribbons, limit: F64 = F64.infinity()) -> Bool {
  if not (a.width / b.width).is_near(1.0, 0.01) { return false }

  miss = min(a.width / 20.0, limit)
  var unmatched = copy b.pieces
  for piece in a.pieces {
    at = unmatched.find_where(other => is_within(piece, other, miss)) else return false
    _ = unmatched.swap_remove(at)
  }

  unmatched.is_empty()
}

fn is_within(a: Piece, b: Piece, miss: F64) -> Bool {
  if a.is_closed() != b.is_closed() { return false }
  if not a.is_closed() and not have_same_ends(a.curves, b.curves, miss) { return false }

  // The steps stray a little from the curves, and that comes out of the allowance.
  error = miss / 4.0
  these = inspection.steps_within(a.curves, error)
  those = inspection.steps_within(b.curves, error)
  stays_near(these, those, miss - 2.0 * error) and stays_near(those, these, miss - 2.0 * error)
}

fn have_same_ends(a: [Curve], b: [Curve], miss: F64) -> Bool {
  (start, end) = (b[0].from, b[b.size - 1].to)
  [(start, end), (end, start)].any(
    ((from, to)) => (a[0].from - from).length() <= miss and (a[a.size - 1].to - to).length() <= miss
  )
}

fn stays_near(these: [Segment], those: [Segment], miss: F64) -> Bool {
  tree = BoxTree(those.map(Bounds.of))
  these.all(
    step => [step.from, step.middle()].all(
      p => tree.touching(Bounds.around([p]).grown(miss)).any(i => those[i].distance_to(p) <= miss)
    )
  )
}

// Whether two SVG files match, as they'd be shown.
pub fn are_files_alike(a: Str, b: Str) -> Bool { are_alike(ribbons_in(a), ribbons_in(b)) }

fn ribbons_in(file: Str) -> Ribbons {
  // Each strand is stroked twice, first at its full width.
  edges = svg_reader.read_picture(file).strokes.chunks(2).map(strokes => strokes[0])
  pieces = edges.flat_map(edge => edge.runs.map(run => Piece {
    strand: 0,
    over_line: if run.is_closed { none } else { 0 },
    curves: run.curves,
  }))

  Ribbons { width: edges[0].width, gap: edges[0].width / 4.0, pieces }
}

// One piece that goes straight from each of these points to the next.
fn bar(points: [Point], width: F64 = 1.0) -> Ribbons {
  path = List.filled_by(points.size - 1, i => Curve.straight(points[i], points[i + 1]))
  Ribbons { width, gap: 0.0, pieces: [Piece { strand: 0, over_line: 0, curves: path }] }
}

test "a match allows a small miss and either direction, but no dent, short end or other width" {
  (start, end) = (point(0.0, 0.0), point(9.0, 0.0))
  plain = bar([start, end])
  expect are_alike(plain, bar([end, point(2.0, 0.02), start], width: 1.005))

  unlike = each(
    bar([start, point(2.0, 0.06), end]),
    bar([start, point(8.94, 0.0)]),
    bar([start, end], width: 1.02),
    Ribbons { ..plain, pieces: plain.pieces + plain.pieces },
  )
  expect not are_alike(plain, unlike) and not are_alike(unlike, plain)
}

test "a limit refuses a miss that the width would allow" {
  (start, end) = (point(0.0, 0.0), point(9.0, 0.0))
  (plain, dented) = (bar([start, end]), bar([start, point(2.0, 0.02), end]))
  expect are_alike(plain, dented) and not are_alike(plain, dented, limit: 0.01)
}
