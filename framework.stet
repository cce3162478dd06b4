// The dots and lines that a knot is grown from.

import ./geometry/box_tree { Bounds, BoxTree }
import ./geometry/plane { Point, Segment }
import ./symmetry { Asymmetry, Symmetry }

// What the two ribbons that come to the middle of a line do there. Walls and cuts are the barriers.
// Merges and steps are listed and preferred in the order of these cases. Crossings are first, since
// removing a barrier adds to the weave.
pub type Kind =
  // They cross each other.
  | crossing
  // They can't get through the line, so one runs along each side of it.
  | wall
  // They can't get past the middle, so each goes through the line and back around its own dot.
  | cut

// `from` and `to` are positions in the list of dots. A merge never changes a line that's locked.
pub data Line { from: Size, to: Size, kind: Kind = :crossing, is_locked: Bool = false }

pub data Framework { dots: List<Point> = [], lines: List<Line> = [] }

// Why a framework can't be woven or marked. The numbers are positions in its lists.
pub type Flaw =
  | dot_out_of_range(Size)
  | missing_dot(Size)
  | no_length(Size)
  | lines_touch(Size, Size)
  // Only marking fails with these two.
  | no_lines
  | bad_place

Flaw is Shown {
  fn text(self) -> Text {
    match self {
      :dot_out_of_range(dot) => "dot {dot} needs coordinates that are 0, or 1e-100 to 1e100 in size"
      :missing_dot(line) => "line {line} ends at a dot that doesn't exist"
      :no_length(line) => "line {line} starts and ends at the same place"
      :lines_touch(a, b) => "lines {a} and {b} touch somewhere other than at a dot that they share"
      :no_lines => "there are no lines to mark"
      :bad_place => "the place to mark needs coordinates that are finite numbers"
    }
  }
}

// Returns a rectangle of unit squares, with its dots in rows from (0, 0) to (columns, rows).
pub fn Framework.grid(columns: Size, rows: Size) -> Framework {
  var grid = Framework {}
  for y in 0..=rows {
    for x in 0..=columns {
      dot = grid.add_dot(F64(x), F64(y))
      if x > 0 { grid.lines.push(Line { from: dot - 1, to: dot }) }
      if y > 0 { grid.lines.push(Line { from: dot - columns - 1, to: dot }) }
    }
  }

  grid
}

// Returns the new dot's position in the list, for lines to use.
pub fn Framework.add_dot(edit self, x: F64, y: F64) -> Size {
  @dots.push(Point { x, y })
  @dots.size - 1
}

// Sets the kind of the line whose middle is at (x, y), or is nearest to it, even if it's locked.
// The line keeps the lock that it had, on or off, unless `is_locked` is given.
pub fn Framework.mark(edit self, x: F64, y: F64, kind: Kind, is_locked: Bool? = none) fails Flaw {
  claim if (old @lines).is_empty() or not x.is_finite() or not y.is_finite() { fails }
  claim if fails { identical(self, old self) }
  claim identical(@dots, old @dots)
  claim if succeeds {
    any at, line in old @lines {
      @lines == (old @lines).with_item_at(at, line.marked(kind, is_locked))
    }
  }

  nearest = @nearest_line(x, y)
  @lines[nearest].mark(kind, is_locked)
}

// Picks a line as `mark` does, and marks the whole of its set. Each line keeps its own lock, unless
// `is_locked` is given.
pub fn Framework.mark_set(
  edit self,
  x: F64,
  y: F64,
  kind: Kind,
  symmetry: Symmetry,
  is_locked: Bool? = none,
) fails Flaw | Asymmetry {
  claim if (old @lines).is_empty() or not x.is_finite() or not y.is_finite() { fails }
  claim if fails { identical(self, old self) }
  claim identical(@dots, old @dots) and @lines.size == old @lines.size
  claim if succeeds {
    any set in (old self).sets(symmetry) {
      every at, line in old @lines {
        @lines[at] == if set.has(at) { line.marked(kind, is_locked) } else { line }
      }
    }
  }

  nearest = @nearest_line(x, y)
  sets = @sets(symmetry)
  set = sets.first_where(set => set.has(nearest)) else panic("every line is in a set")
  for done, line in set {
    invariant @lines.size == old @lines.size and every at, was in old @lines {
      @lines[at] == if set[..done].has(at) { was.marked(kind, is_locked) } else { was }
    }

    @lines[line].mark(kind, is_locked)
  }
}

fn Line.mark(edit self, kind: Kind, is_locked: Bool?) {
  @kind = kind
  if is_locked is some(given) { @is_locked = given }
}

fn Framework.nearest_line(self, x: F64, y: F64) -> Size fails Flaw {
  if @lines.is_empty() { fail :no_lines }
  if not (x.is_finite() and y.is_finite()) { fail :bad_place }
  @check_dots()
  middles = @segments().map(segment => segment.middle())
  var nearest = 0
  for line, middle in middles {
    if plane.is_nearer(Point { x, y }, middle, middles[nearest]) { nearest = line }
  }

  nearest
}

// Returns the sets of lines that the symmetry sends onto each other. Each has its lines in order,
// and they come in the order of their first lines. Kinds and locks don't matter.
pub fn Framework.sets(self, symmetry: Symmetry) -> List<List<Size>> fails Flaw | Asymmetry {
  claim if symmetry.turns < 1 or (symmetry.mirror is some(angle) and not angle.is_finite()) {
    fails
  }

  claim if succeeds { are_sets(result, @lines.size) }
  claim if succeeds and symmetry.turns == 1 and symmetry.mirror is none {
    every set in result { set.size == 1 }
  }

  segments = @checked_segments()
  var has_lines = List.filled(@dots.size, false)
  for line in @lines {
    has_lines[line.from] = true
    has_lines[line.to] = true
  }

  var dots = List<Point>()
  for at, dot in @dots {
    if has_lines[at] { dots.push(dot) }
  }

  grouped(symmetry.labels(segments, dots))
}

// Returns the lines that have each label.
fn grouped(labels: [Size]) -> List<List<Size>> {
  claim are_sets(result, labels.size)
  claim every set in result {
    every line in set { labels[line] == labels[set[0]] }
  }

  List.filled_by(labels.size, line => Size(line)).group_by(line => labels[line]).values()
}

// Returns where each line is. Every line's dots have to exist.
internal fn Framework.segments(self) -> List<Segment> {
  @lines.map(line => Segment { from: @dots[line.from], to: @dots[line.to] })
}

// Fails unless the framework is planar as it's drawn.
internal fn Framework.check(self) fails Flaw {
  segments = @checked_segments()
  tree = BoxTree(segments.map(Bounds.of))
  for line, segment in segments {
    nearby = tree.touching(Bounds.of(segment))
    if nearby.filter(other => other > line and @clash(line, other)).min() is some(other) {
      fail :lines_touch(line, other)
    }
  }
}

// Returns where each line is, or fails if a dot or a line is malformed.
fn Framework.checked_segments(self) -> List<Segment> fails Flaw {
  @check_dots()
  segments = @segments()
  if segments.find_where(segment => segment.from == segment.to) is some(line) {
    fail :no_length(line)
  }

  segments
}

fn Framework.check_dots(self) fails Flaw {
  if @dots.find_where(dot => not plane.is_in_range(dot)) is some(dot) {
    fail :dot_out_of_range(dot)
  }

  if @lines.find_where(line => max(line.from, line.to) >= @dots.size) is some(line) {
    fail :missing_dot(line)
  }
}

// Whether two lines have a point in common, apart from a dot that both of them name.
fn Framework.clash(self, first: Size, second: Size) -> Bool {
  a = @lines[first]
  b = @lines[second]
  for (a_near, a_far) in [(a.from, a.to), (a.to, a.from)] {
    for (b_near, b_far) in [(b.from, b.to), (b.to, b.from)] {
      if a_near == b_near {
        return @between(a_near, a_far).has(@dots[b_far])
          or @between(b_near, b_far).has(@dots[a_far])
      }
    }
  }

  @between(a.from, a.to).touches(@between(b.from, b.to))
}

fn Framework.between(self, from: Size, to: Size) -> Segment {
  Segment { from: @dots[from], to: @dots[to] }
}

// The line after it's marked. No lock goes on or comes off unless the caller asked for just that.
pub spec fn Line.marked(self, kind: Kind, is_locked: Bool?) -> Line {
  Line { ..self, kind, is_locked: is_locked else @is_locked }
}

// Whether each line is in exactly one set, and the lines of each set are in order.
pub spec fn are_sets(sets: [List<Size>], line_count: Int) -> Bool {
  (every set in sets { set.size > 0 and are_in_order(set, line_count) })
    and (every line in 0..line_count {
      any set in sets { set.has(line) }
    })
    and every i, set in sets {
      every j, other in sets {
        i == j or every line in set { not other.has(line) }
      }
    }
}

// Whether these are numbers of lines, in rising order.
pub spec fn are_in_order(set: [Size], line_count: Int) -> Bool {
  every i, line in set {
    line < line_count and every j in 0..i { set[j] < line }
  }
}

pub spec fn Line.meets(self, other: Line) -> Bool {
  @from == other.from or @from == other.to or @to == other.from or @to == other.to
}

// Whether each of these lines shares a dot with the one before it.
pub spec fn is_walk(lines: [Line], walk: [Size]) -> Bool {
  walk.size > 0
    and (every line in walk { line < lines.size })
    and every i in 1..walk.size { lines[walk[i - 1]].meets(lines[walk[i]]) }
}

// Whether there's a walk from the first line to this one.
pub spec fn reaches(lines: [Line], last: Int) -> Bool {
  any walk: List<Size> {
    is_walk(lines, walk) and walk[0] == 0 and walk[walk.size - 1] == last
  }
}

// Whether the lines make one part. Lone dots don't count.
pub spec fn is_connected(lines: [Line]) -> Bool {
  lines.size > 0 and every line in 0..lines.size { reaches(lines, line) }
}
