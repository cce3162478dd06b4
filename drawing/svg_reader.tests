// Reads a picture back from its text, so that tests can look at what a viewer would draw.

import ../geometry/curves { Curve }
import ../geometry/plane { Point }

// One run of a path, from an "M" to the next.
pub data Run { curves: List<Curve>, is_closed: Bool }

pub data Stroke { runs: List<Run>, color: Text, width: F64 }

pub data Picture { size: Point, strokes: List<Stroke> }

pub fn read_picture(text: Str) -> Picture {
  lines = text.lines()
  (width, height) = (attribute(lines[0], "width"), attribute(lines[0], "height"))
  expect attribute(lines[0], "viewBox") == "0 0 {width} {height}"
  expect lines[lines.size - 1] == "</svg>"
  Picture {
    size: Point { x: number(width), y: number(height) },
    strokes: lines[1..lines.size - 1].map(line => read_stroke(line)),
  }
}

fn read_stroke(element: Str) -> Stroke {
  expect element.starts_with("<path ") and attribute(element, "fill") == "none"
  runs = attribute(element, "d").strip_prefix("M") else panic("a path starts with a move")
  Stroke {
    runs: runs.split('M').map(run => read_run(run)),
    color: attribute(element, "stroke"),
    width: number(attribute(element, "stroke-width")),
  }
}

fn read_run(text: Str) -> Run {
  parts = text.trim_suffix("Z").split('C').list()
  var from = read_point(parts[0]), curves = List<Curve>()
  for part in parts[1..] {
    [first_control, second_control, to] = part.split(' ').map(pair => read_point(pair)) else {
      panic("a curve has three points")
    }

    curves.push(Curve { from, first_control, second_control, to })
    from = to
  }

  Run { curves, is_closed: text.ends_with("Z") }
}

fn read_point(text: Str) -> Point {
  (x, y) = text.cut(',')
  Point { x: number(x), y: number(y else "") }
}

fn number(text: Str) -> F64 {
  value = text.to_float() else panic("that isn't a number")
  expect value.is_finite()
  value
}

fn attribute(element: Str, name: Str) -> Text {
  rest = element.cut_text(" {name}=\"").1 else panic("an attribute is missing")
  rest.cut('"').0
}
