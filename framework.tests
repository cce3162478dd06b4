import random

fn framework(dots: [(Int, Int)], lines: [(Size, Size)]) -> Framework {
  Framework {
    dots: dots.map(((x, y)) => Point { x: F64(x), y: F64(y) }),
    lines: lines.map(((from, to)) => Line { from, to }),
  }
}

test "a grid has a line along each side of each square" {
  grid = Framework.grid(3, 2)
  grid.check()
  expect grid.dots.size == 12 and grid.lines.size == 17
  expect grid.segments().all(segment => (segment.to - segment.from).length() == 1.0)
  expect Framework.grid(0, 0).lines.is_empty() and Framework.grid(2, 0).lines.size == 2
}

test "mark changes the nearest line, and no other" {
  var grid = Framework.grid(2, 1)
  grid.mark(1.1, 0.4, :wall, is_locked: true)
  marked = grid.lines.filter(line => line.kind != :crossing or line.is_locked)
  expect marked == [Line { from: 1, to: 4, kind: :wall, is_locked: true }]

  var broken = framework([(0, 0)], [(0, 1)])
  expect broken.mark(0.0, 0.0, :cut) fails :missing_dot(0)
}

test "a line needs two real dots in different places" {
  expect framework([(0, 0), (1, 0)], [(0, 1), (1, 2)]).check() fails :missing_dot(1)
  expect framework([(0, 0), (1, 0)], [(0, 1), (1, 1)]).check() fails :no_length(1)
  expect framework([(0, 0), (0, 0)], [(0, 1)]).check() fails :no_length(0)

  var grid = Framework.grid(1, 1)
  grid.dots[2].y = each(F64.nan(), F64.infinity(), 1e200, 1e-200)
  expect grid.check() fails :dot_out_of_range(2)
}

test "lines may only meet at a dot that they share" {
  dots = [(0, 0), (2, 0), (1, -1), (1, 1), (1, 0), (2, 0)]
  crossed = (2, 3)
  repeated = (1, 0)
  overlapping = (0, 4)
  ending_on_it = (3, 4)
  ending_at_a_twin_dot = (3, 5)
  second = each(crossed, repeated, overlapping, ending_on_it, ending_at_a_twin_dot)
  expect framework(dots, [(0, 1), second]).check() fails :lines_touch(0, 1)
}

test "a dot with no lines is in nobody's way" {
  framework([(0, 0), (2, 0), (1, 0), (2, 0)], [(0, 1)]).check()
}

// On a 3 by 3 lattice, two lines can only meet at a multiple of 1/60 of the way along.
fn points_along(line: (Size, Size)) -> Set<(Int, Int)> {
  (from, to) = line
  Set.of(
    List.filled_by(
      61,
      step => (
        (60 - step) * (from % 3) + step * (to % 3),
        (60 - step) * (from / 3) + step * (to / 3),
      ),
    )
  )
}

test "every pair of lines on a small lattice is judged by the points that they have in common" {
  dots = List.filled_by(9, dot => (dot % 3, dot / 3))
  var lines = List<(Size, Size)>()
  for from in 0..9 {
    for to in 0..9 {
      if from != to { lines.push((from, to)) }
    }
  }

  points = lines.map(points_along)
  for i, a in lines {
    for j, b in lines {
      if points[i].intersection(points[j]).size > shared_dots(a, b) {
        expect framework(dots, [a, b]).check() fails :lines_touch(0, 1)
      } else {
        framework(dots, [a, b]).check()
      }
    }
  }
}

// How many points two lines between whole-numbered dots have in common. 2 stands for many.
fn common_points(dots: [(Int, Int)], first: (Size, Size), second: (Size, Size)) -> Int {
  (a, b) = (way(dots, first.0, first.1), way(dots, second.0, second.1))
  (to_start, to_end) = (way(dots, first.0, second.0), way(dots, first.0, second.1))
  if cross(a, b) != 0 {
    // They'd meet this far along each, out of the whole.
    (whole, sign) = (cross(a, b).abs(), cross(a, b).sign())
    shares = [cross(to_start, b) * sign, cross(to_start, a) * sign]
    return if shares.all(share => 0 <= share <= whole) { 1 } else { 0 }
  }

  if cross(a, to_start) != 0 { return 0 }
  (start, end) = (dot_product(a, to_start), dot_product(a, to_end))
  overlap = min(dot_product(a, a), max(start, end)) - max(0, min(start, end))
  overlap.sign() + 1
}

fn way(dots: [(Int, Int)], from: Size, to: Size) -> (Int, Int) {
  (dots[to].0 - dots[from].0, dots[to].1 - dots[from].1)
}

fn cross(a: (Int, Int), b: (Int, Int)) -> Int { a.0 * b.1 - a.1 * b.0 }

fn dot_product(a: (Int, Int), b: (Int, Int)) -> Int { a.0 * b.0 + a.1 * b.1 }

// The other tests' samples are whatever `check` accepts, so they wouldn't notice it refusing too
// much. Here it's whole numbers that decide which lines are kept.
test "a framework of many lines is refused just when two of them touch, at any scale" (seed: u64) {
  var rng = random.new(seed), lines = List<(Size, Size)>()
  dots = List.filled_by(24, _ => (rng.below(9) - 4, rng.below(9) - 4))
  (unit, shift) = rng.choice([
    (1.0, 0.0),
    (1.0, 1e15),
    (F64(2).powi(-330), 0.0),
    (F64(2).powi(329), 0.0),
  ]) else panic("there are four")

  for _ in 0..150 {
    line: (Size, Size) = (rng.below(dots.size), rng.below(dots.size))
    var sample = framework(dots, lines + [line])
    for edit dot in sample.dots { dot = dot * unit + Point { x: shift, y: -shift } }

    if dots[line.0] == dots[line.1] {
      expect sample.check() fails Flaw.no_length(lines.size)
    } else if lines.find_where(other => common_points(dots, other, line) > shared_dots(other, line))
        is some(other) {
      expect sample.check() fails Flaw.lines_touch(other, lines.size)
    } else {
      sample.check()
      lines.push(line)
    }
  }
}

fn shared_dots(a: (Size, Size), b: (Size, Size)) -> Int {
  if [a.0, a.1].any(dot => dot == b.0 or dot == b.1) { 1 } else { 0 }
}

test "marking a line by a dot that isn't a number is refused" {
  var grid = Framework.grid(1, 1)
  grid.dots[0].x = F64.nan()
  expect grid.mark(0.5, 0.0, :wall) fails :dot_out_of_range(0)
}

test "marking is refused if there are no lines, or the place isn't finite" {
  var lone_dot = Framework.grid(0, 0), grid = Framework.grid(1, 1)
  expect lone_dot.mark(0.0, 0.0, :wall) fails :no_lines

  bad = each(F64.nan(), F64.infinity(), -F64.infinity())
  expect grid.mark(bad, 0.0, :wall) fails :bad_place
  expect grid.mark(0.0, bad, :wall) fails :bad_place
  expect grid == Framework.grid(1, 1)
}

test "marking picks the first of the nearest lines, however far away the place is" {
  var row = Framework.grid(2, 0)
  row.mark(1.0, each(0.0, 1e200, F64.max_value()), :wall, is_locked: true)
  expect row.lines.map(line => line.kind) == [:wall, :crossing]

  // Marking it again keeps the lock.
  row.mark(0.5, 0.0, :cut)
  expect row.lines[0] == Line { from: 0, to: 1, kind: :cut, is_locked: true }
}

test "marking from far off to one side picks the middle line of that side" {
  var grid = Framework.grid(3, 3)
  grid.mark(each(1e8, 1e17, F64.max_value()), 1.5, :wall)
  expect grid.lines.filter(line => line.kind == :wall) == [Line { from: 7, to: 11, kind: :wall }]
}

// The square of twice the distance from a place to a line's middle, which is a whole number.
fn remoteness(dots: [(Int, Int)], line: (Size, Size), place: (Int, Int)) -> i128 {
  x = i128(dots[line.0].0 + dots[line.1].0 - 2 * place.0)
  y = i128(dots[line.0].1 + dots[line.1].1 - 2 * place.1)
  x * x + y * y
}

test "mark picks the first of the lines that whole numbers say are nearest, at any scale" (
  seed: u64,
) {
  var rng = random.new(seed)
  dots = List.filled_by(8, _ => (rng.below(9) - 4, rng.below(9) - 4))
  lines = List.filled_by(12, _ => (Size(rng.below(dots.size)), Size(rng.below(dots.size))))
  place = ((rng.below(9) - 4) << rng.below(56), (rng.below(9) - 4) << rng.below(56))
  nearest = lines.find_min_by(line => remoteness(dots, line, place))
  for unit in [1.0, F64(2).powi(-330), F64(2).powi(329)] {
    var sample = framework(dots, lines)
    for edit dot in sample.dots { dot *= unit }
    sample.mark(F64(place.0) * unit, F64(place.1) * unit, :wall)
    expect sample.lines.find_where(line => line.kind == :wall) == nearest
  }
}

// A 3 by 2 grid in which only the line whose middle is (1.5, 1) has been changed.
fn grid_with(kind: Kind, is_locked: Bool) -> Framework {
  var grid = Framework.grid(3, 2)
  at = grid.lines.find(Line { from: 5, to: 6 }) else panic("no such line")
  grid.lines[at] = Line { from: 5, to: 6, kind, is_locked }
  grid
}

test "a line keeps its lock, on or off, through marks that say nothing of it" {
  var grid = Framework.grid(3, 2)
  grid.mark(1.5, 1.0, :cut)
  expect grid == grid_with(:cut, is_locked: false)
  grid.mark(1.5, 1.0, :wall, is_locked: true)
  expect grid == grid_with(:wall, is_locked: true)
  grid.mark(1.5, 1.0, :crossing)
  expect grid == grid_with(:crossing, is_locked: true)
}

test "a mark that gives the lock sets it and the kind, whatever they were" {
  var grid = grid_with(each(Kind.all), each(false, true))
  kind = each(Kind.all)
  is_locked: Bool = each(false, true)
  grid.mark(1.5, 1.0, kind, is_locked)
  expect grid == grid_with(kind, is_locked)
}

test "a mark that fails leaves the lock on, even if it asked to take it off" {
  var grid = Framework.grid(3, 2)
  grid.mark(1.5, 1.0, :wall, is_locked: true)
  expect grid.mark(F64.nan(), 1.0, :cut, is_locked: false) fails :bad_place
  expect grid == grid_with(:wall, is_locked: true)
}
