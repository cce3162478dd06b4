// Which failure a call reports when it has several to choose from, and in what words.

import ./knotwork { Framework, Knot, Line, Merge, Symmetry }
import ./shapes { chain, together, triangle }

// Returns the words that a call fails with, or none if it works.
fn message_of<E: Shown>(call: fn() fails E) -> Text? {
  call() catch e { return "{e}" }
  none
}

fn flaw_in(shape: Framework) -> Text? {
  message_of(() => { _ = Knot(shape) })
}

test "a bad dot is reported first, and then a missing dot, no length and lines that touch" {
  var shape = Framework.grid(1, 1)
  shape.lines.extend([Line { from: 0, to: 3 }, Line { from: 1, to: 2 }])
  expect flaw_in(shape) == "lines 4 and 5 touch somewhere other than at a dot that they share"
  shape.lines.push(Line { from: 2, to: 2 })
  expect flaw_in(shape) == "line 6 starts and ends at the same place"
  shape.lines.push(Line { from: 0, to: 9 })
  expect flaw_in(shape) == "line 7 ends at a dot that doesn't exist"
  _ = shape.add_dot(1e200, 0.0)
  expect flaw_in(shape) == "dot 4 needs coordinates that are 0, or 1e-100 to 1e100 in size"
}

fn refusal_of(edit knot: Knot, merge: Merge) -> Text? { message_of(() => knot.apply(merge)) }

fn asymmetry_of(edit knot: Knot, symmetry: Symmetry) -> Text? {
  _ = knot.join_by_sets(symmetry) catch e { return "{e}" }
  none
}

test "a merge, a strand's number or a symmetry is refused for the first reason that applies" {
  var square = Framework.grid(1, 1)
  square.lines[0].is_locked = true
  var knot = Knot(square)
  expect refusal_of(edit knot, Merge { line: 0, kind: :crossing }) == "the line is locked"
  expect refusal_of(edit knot, Merge { line: 1, kind: :crossing })
    == "the line is already of that kind"
  expect refusal_of(edit knot, Merge { line: 4, kind: :wall }) == "there's no such line"
  expect refusal_of(edit knot, Merge { line: 1, kind: :wall }) is none
  expect refusal_of(edit knot, Merge { line: 2, kind: :wall })
    == "only one strand comes to the line"

  expect message_of(() => knot.turn_over(1)) == "there's no strand 1"

  expect asymmetry_of(edit knot, Symmetry { turns: 4 })
    == "the lines in the set of line 0 aren't all of one kind"
  expect asymmetry_of(edit knot, Symmetry { turns: 3 })
    == "the symmetry doesn't send line 0 onto exactly one line"
  expect asymmetry_of(edit knot, Symmetry { turns: 0, mirror: F64.nan() })
    == "a symmetry needs at least one turn"
  expect asymmetry_of(edit knot, Symmetry { turns: 1, mirror: F64.nan() })
    == "the mirror needs an angle that's a finite number"
}

fn misfit_of(knot: Knot, width: F64? = none, gap: F64? = none) -> Text? {
  message_of(() => { _ = knot.ribbons(width, gap) })
}

test "a near miss is woven but not drawn, and a bad width or gap is reported before that" {
  near_miss = together(
    chain([(0.0, 0.0), (3.0, 1.0)], [:crossing]),
    chain([(0.3, 0.1), (0.3, 2.0)], [:crossing]),
  )
  knot = Knot(near_miss)
  expect knot.strands().size == 2 and knot.merges().is_empty()
  expect misfit_of(knot) == "line 0 has too little room around it to draw a ribbon in"
  expect misfit_of(knot, 0.0, -1.0) == "the width has to be a finite number above 0"
  expect misfit_of(knot, 0.1, -1.0) == "the gap has to be a finite number, and not negative"
}

test "a width may be refused in one hand only, but the default fits both" {
  var knot = Knot(triangle((0.0, 0.0), (4.0, 0.0), (1.0, 1.0)))
  usual = knot.ribbons()
  expect knot.ribbons(0.5).pieces.size == 3

  knot.turn_over(0)
  expect misfit_of(knot, 0.5)
    == "at this width and gap, the gap at line 1 reaches the next crossing"
  for drawn in [usual, knot.ribbons()] {
    expect drawn.width.to_fixed(3) == "0.135" and drawn.pieces.size == 3
  }
}
