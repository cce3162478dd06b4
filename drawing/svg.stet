// Writes ribbons as a picture.
//
// It's built as plain text, since a package that used Html for it would have to be trusted by its
// users. That's safe as long as only numbers go into it, which is why a color isn't a string.

import ../geometry/box_tree { Bounds }
import ../geometry/curves
import ../geometry/plane { Point }
import ./ribbons { Piece, Ribbons }

// Red, green and blue, as in 0xd9a441.
pub type Color = Int where 0 <= it <= 0xffffff

// Strands take the colors in turn. With no background, the picture is transparent.
pub data Paint {
  colors: List<Color> = [0x2f7f6f, 0xd9a441, 0xb5483a, 0x3f6fae, 0x8a5a9e, 0x7f9c3f],
  edge: Color = 0x1f2624,
  background: Color? = none,
} where not colors.is_empty()

// The picture's longer side, in pixels.
const picture_size = 1000.0

// The space between the middle of the outermost ribbon and the picture's edge.
const margin_widths = 1.5

// The share of the ribbon's width that's inside its two dark edges.
const inner_share = 0.72

// Maps the framework's units to the picture's, and rounds them more finely than anyone could see.
// A length of `unit` is `scale` pixels, and the margin is in pixels.
type Frame { origin: Point, unit: F64, scale: F64, margin: F64, places: Int }

// Returns a whole SVG file, with x to the right and y downward.
pub fn svg(ribbons: Ribbons, paint: Paint) -> Text {
  bounds = bounds_of(ribbons)
  size = bounds.high - bounds.low

  // Lengths are taken as shares of the greatest, so that none is large or small enough to overflow.
  longer_side = max(size.x, size.y)
  unit = max(longer_side, ribbons.width)
  scale = picture_size / (longer_side / unit + 2.0 * margin_widths * (ribbons.width / unit))
  pixels = ribbons.width / unit * scale
  frame = Frame {
    origin: bounds.low,
    unit,
    scale,
    margin: margin_widths * pixels,
    places: places_for(pixels),
  }

  (width, height) = (frame.side(size.x), frame.side(size.y))
  var text = `<svg xmlns="http://www.w3.org/2000/svg"`
  text.add(" width=\"{width}\" height=\"{height}\" viewBox=\"0 0 {width} {height}\">\n")
  if paint.background is some(color) {
    text.add("<rect width=\"100%\" height=\"100%\" fill=\"#{color.hex(6)}\"/>\n")
  }

  for strand in ribbons.pieces.chunks_by(piece => piece.strand) {
    path = strand.map(piece => frame.fine_enough_for(piece).path_data(piece)).join("")
    color = paint.colors[strand[0].strand % paint.colors.size]
    text.add(frame.stroke(path, paint.edge, ribbons.width))
    text.add(frame.stroke(path, color, ribbons.width * inner_share))
  }

  text + "</svg>"
}

// How many decimal places it takes to write this many pixels to within a hundredth of them.
fn places_for(pixels: F64) -> Int { (2.0 - pixels.log10()).ceil().to_int_clamped(1, 17) }

// A gap can leave a sliver of a curve at the end of a piece. Its control points say which way the
// whole width of the ribbon faces there, so rounding them coarsely would skew the end.
fn Frame.fine_enough_for(self, piece: Piece) -> Frame {
  var shortest = F64.infinity()
  for curve in piece.curves {
    shortest = min(shortest, (curve.first_control - curve.from).length())
    shortest = min(shortest, (curve.second_control - curve.to).length())
  }

  Frame { ..self, places: max(@places, places_for(@pixels(shortest))) }
}

fn Frame.stroke(self, path: Str, color: Color, width: F64) -> Text {
  "<path d=\"{path}\" fill=\"none\" stroke=\"#{color.hex(6)}\" stroke-width=\"{@length(width)}\"/>\n"
}

fn bounds_of(ribbons: Ribbons) -> Bounds {
  first = ribbons.pieces.first() else return Bounds.around([Point.zero()])
  var bounds = Bounds.around([first.curves[0].from])
  for piece in ribbons.pieces {
    for curve in piece.curves { bounds = bounds.joined(curves.bounds_of(curve)) }
  }

  bounds
}

fn Frame.path_data(self, piece: Piece) -> Text {
  var text = "M{@point(piece.curves[0].from)}"
  for curve in piece.curves {
    text.add("C{@point(curve.first_control)} {@point(curve.second_control)} {@point(curve.to)}")
  }

  if piece.is_closed() { text.push('Z') }
  text
}

fn Frame.point(self, p: Point) -> Text {
  (x, y) = (@pixels(p.x - @origin.x) + @margin, @pixels(p.y - @origin.y) + @margin)
  "{x.to_fixed(@places)},{y.to_fixed(@places)}"
}

fn Frame.side(self, length: F64) -> Text { (@pixels(length) + 2.0 * @margin).to_fixed(@places) }

fn Frame.length(self, length: F64) -> Text { @pixels(length).to_fixed(@places) }

fn Frame.pixels(self, length: F64) -> F64 { length / @unit * @scale }
