// Writes ribbons as a picture.

import markup
import ../geometry/box_tree { Bounds }
import ../geometry/curves
import ../geometry/plane { Point }
import ./ribbons { Piece, Ribbons }

// Strands take the colors in turn. Any color that SVG knows will do, and "none" is transparent.
pub data Paint {
  colors: List<Text> = ["#2f7f6f", "#d9a441", "#b5483a", "#3f6fae", "#8a5a9e", "#7f9c3f"],
  edge: Text = "#1f2624",
  background: Text = "none",
} where not colors.is_empty()

// The picture's longer side, in pixels.
const picture_size = 1000.0

// The share of the ribbon's width that's inside its two dark edges.
const inner_share = 0.72

// Maps the framework's units to the picture's, and rounds them more finely than anyone could see.
type Frame { origin: Point, scale: F64, places: Int }

// Returns a whole SVG file, with x to the right and y downward.
pub fn svg(ribbons: Ribbons, paint: Paint) -> Text {
  bounds = bounds_of(ribbons).grown(1.5 * ribbons.width)
  size = bounds.high - bounds.low
  scale = picture_size / max(size.x, size.y)
  places = (2.0 - (ribbons.width * scale).log10()).ceil().to_int_clamped(1, 17)
  frame = Frame { origin: bounds.low, scale, places }

  var paths = List<Html>()
  for strand in ribbons.pieces.chunks_by(piece => piece.strand) {
    outline = strand.map(piece => frame.path_data(piece)).join("")
    color = paint.colors[strand[0].strand % paint.colors.size]
    paths.push(stroke(outline, paint.edge, frame.length(ribbons.width)))
    paths.push(stroke(outline, color, frame.length(ribbons.width * inner_share)))
  }

  (width, height) = (frame.length(size.x), frame.length(size.y))
  picture: Html = """
    <svg xmlns="http://www.w3.org/2000/svg" width="{width}" height="{height}" viewBox="0 0 {width} {height}">
    <rect width="100%" height="100%" fill="{paint.background}"/>
    {paths}</svg>
    """
  picture.xml()
}

fn stroke(outline: Str, color: Str, width: Str) -> Html {
  "<path d=\"{outline}\" fill=\"none\" stroke=\"{color}\" stroke-width=\"{width}\"/>\n"
}

fn bounds_of(ribbons: Ribbons) -> Bounds {
  first = ribbons.pieces.first() else return Bounds.around([Point.zero()])
  var bounds = Bounds.around([first.curves[0].from])
  for piece in ribbons.pieces {
    for step in curves.chords(piece.curves, tolerance: ribbons.width / 2.0) {
      bounds = bounds.joined(Bounds.of(step))
    }
  }

  bounds
}

fn Frame.path_data(self, piece: Piece) -> Text {
  var text = "M{@point(piece.curves[0].from)}"
  for curve in piece.curves {
    text.add("C{@point(curve.first_control)} {@point(curve.second_control)} {@point(curve.to)}")
  }

  if piece.is_closed() { text.push('Z') }
  text
}

fn Frame.point(self, p: Point) -> Text { "{@length(p.x - @origin.x)},{@length(p.y - @origin.y)}" }

fn Frame.length(self, length: F64) -> Text { (length * @scale).to_fixed(@places) }
