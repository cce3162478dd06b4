import ./drawing/matching { are_alike }
import ./drawing/motions { mirror_in }
import ./knotwork { Framework, Knot, Merge, NoSuchStrand, Piece, Point, Ribbons, Symmetry }
import ./lookups { levels, swapped_lines }
import ./model
import ./samples { Recipe }
import ./shapes { together, triangle }

fn trefoil() -> Framework { triangle((0.0, 0.0), (4.0, 0.0), (0.0, 3.0)) }

fn turned_over(take knot: Knot, strand: Int) -> Knot {
  knot.turn_over(strand)
  knot
}

test "a trefoil is turned over, and back again" {
  plain = Knot(trefoil())
  expect plain.strands().map(levels) == ["over0 under1 over2 under0 over1 under2"]

  once = turned_over(plain, 0)
  expect once.strands().map(levels) == ["under0 over1 under2 over0 under1 over2"]
  expect knotwork.svg(once.ribbons()) != knotwork.svg(plain.ribbons())

  twice = turned_over(once, 0)
  expect twice.strands() == plain.strands() and twice.ribbons() == plain.ribbons()
  expect knotwork.svg(twice.ribbons()) == knotwork.svg(plain.ribbons())
}

// Makes each of a piece's curves a piece of its own, so that a match has to be curve for curve.
fn curve_by_curve(drawn: Ribbons, piece: Piece) -> Ribbons {
  Ribbons { ..drawn, pieces: piece.curves.map(curve => Piece { ..piece, curves: [curve] }) }
}

test "facing motifs are mirror images once one is turned over" {
  plain = Knot(together(trefoil(), triangle((10.0, 0.0), (6.0, 0.0), (10.0, 3.0))))
  knot = turned_over(plain, 1)
  expect knot.strands()[0] == plain.strands()[0] and knot.ribbons().width == plain.ribbons().width
  expect knot.ribbons().pieces[..3] == plain.ribbons().pieces[..3]

  for (drawn, is_mirrored) in [
    (plain.ribbons(0.2), false),
    (knot.ribbons(0.2), true),
    (knot.ribbons(), true),
  ] {
    expect drawn.pieces.map(piece => piece.strand) == [0, 0, 0, 1, 1, 1]
    for left in drawn.pieces[..3] {
      image = mirror_in(5.0).picture(curve_by_curve(drawn, left))
      expect is_mirrored == drawn.pieces[3..].any(
        right => are_alike(image, curve_by_curve(drawn, right), limit: 0.01)
      )
    }
  }
}

// The strand that's drawn on top at (0.5, 0), and whether its y rises there as its x does.
fn top_at_first_line(knot: Knot) -> (Size, Bool) {
  for piece in knot.ribbons().pieces {
    if piece.curves.first_where(curve => curve.from == Point { x: 0.5, y: 0.0 }) is some(curve) {
      heading = curve.first_control - curve.from
      return (piece.strand, heading.x * heading.y > 0.0)
    }
  }

  panic("nothing goes over")
}

test "turning over either of two rings swaps all four of their crossings" {
  plain = Knot(Framework.grid(1, 1))
  expect plain.strands().size == 2 and top_at_first_line(plain) == (0, false)

  knot = turned_over(plain, each(0, 1))
  expect swapped_lines(plain, knot) == [0, 1, 2, 3] and top_at_first_line(knot) == (1, true)
  expect knot.ribbons().pieces.size == 4
}

test "a strand with no crossings stays the same" {
  var stick = Framework.grid(1, 0)
  stick.lines[0].kind = :wall
  knot = turned_over(Knot(stick), 0)
  expect knot.strands() == Knot(stick).strands() and knot.ribbons() == Knot(stick).ribbons()
  expect knot.ribbons().pieces.map(piece => piece.is_closed()) == [true]
}

test "a number that no strand has is refused, and changes nothing" {
  plain = Knot(Framework.grid(3, 2))
  var knot = copy plain, empty = Knot(Framework {})
  number = each(1, -1, Int.max_value(), Int.min_value())
  expect knot.turn_over(number) fails NoSuchStrand { .. }
  expect knot.strands().size == 1 and knot.strands() == plain.strands()
  expect empty.turn_over(0) fails NoSuchStrand { number: 0 }
}

test "strands that cross each other as well are turned over too, so that they still alternate" {
  plain = Knot(Framework.grid(2, 2))
  expect plain.strands().size == 3
  expect swapped_lines(plain, turned_over(plain, each(0..3))).size == 12
}

test "strands that only meet at a barrier are turned over apart" {
  var row = Framework.grid(3, 0)
  row.lines[1].kind = :cut
  plain = Knot(row)
  expect swapped_lines(plain, turned_over(plain, 0)) == [0]
  expect swapped_lines(plain, turned_over(plain, 1)) == [2]
}

fn look_alike(a: Knot, b: Knot) -> Bool {
  a.framework == b.framework
    and a.strands() == b.strands()
    and a.ribbons() == b.ribbons()
    and knotwork.svg(a.ribbons()) == knotwork.svg(b.ribbons())
}

test "turning over a second strand of one motif turns the motif back" {
  plain = Knot(Framework.grid(2, 2))
  once = turned_over(plain, 0)
  twice = turned_over(once, 1)
  expect once.strands() != plain.strands() and look_alike(twice, plain)
  expect turned_over(twice, 2).strands() == once.strands()
}

test "a finished tile stays turned over when there's nothing to join, or a call is refused" {
  quarters = Symmetry { turns: 4 }
  var tile = Knot(Framework.grid(4, 4))
  _ = tile.join_by_sets(quarters)
  finished = turned_over(tile, 0)
  expect finished.strands().size == 1 and finished.ribbons().pieces.size == 32
  expect swapped_lines(tile, finished).size == 32
  expect tile.framework.lines.count(line => line.kind == :wall) == 8
  expect finished.strands()[0].passes
    .all(pass => (pass.level == :turned) == (tile.framework.lines[pass.line].kind == :wall))

  var knot = copy finished
  expect knot.join().is_empty() and look_alike(knot, finished)
  expect knot.join_by_sets(quarters).is_empty() and look_alike(knot, finished)
  expect knot.apply(Merge { line: 0, kind: :wall }) fails :same_strand
  expect knot.join_by_sets(Symmetry { turns: 3 }) fails _
  expect knot.turn_over(1) fails NoSuchStrand { number: 1 }
  expect look_alike(knot, finished)
}

// Two pairs of rings.
fn cut_strip() -> Knot {
  var grid = Framework.grid(3, 1)
  for y in [0.0, 1.0] { grid.mark(1.5, y, :cut) }
  Knot(grid)
}

test "turning over one pair of rings leaves the other pair, and the merges, as they were" {
  plain = cut_strip()
  knot = turned_over(plain, 0)
  expect knot.strands().size == 4 and swapped_lines(plain, knot) == [0, 3, 4, 5]
  expect knot.merges() == plain.merges()
}

test "a merge or a step puts every crossing back to the usual hand" {
  var fresh = cut_strip(), knot = turned_over(fresh, 0)
  merges: List<Merge> = [
    Merge { line: 1, kind: :crossing },
    Merge { line: 6, kind: :crossing },
    Merge { line: 0, kind: :wall },
  ]

  match each("join", "apply", "sets") {
    "join" => expect knot.join() == merges and fresh.join() == merges
    "apply" => {
      knot.apply(merges[0])
      fresh.apply(merges[0])
    }
    else =>
      expect knot.join_by_sets(Symmetry { turns: 1 }) == fresh.join_by_sets(Symmetry { turns: 1 })
  }

  expect knot.strands().size < 4 and look_alike(knot, fresh)
}

test "turning over swaps a strand's crossings, and only the others that have to" (recipe: Recipe) {
  for before in recipe.both_knots() {
    for number in 0..before.strands().size {
      swapped = model.lines_to_swap(before.strands(), number)
      var expected = copy before.strands()
      for edit strand in expected {
        for edit pass in strand.passes {
          if swapped.has(pass.line) {
            pass.level = if pass.level == :over { :under } else { :over }
          }
        }
      }

      knot = turned_over(before, number)
      expect knot.strands() == expected and expected.all(strand => model.alternates(strand))
      expect knot.framework == before.framework and knot.merges() == before.merges()
      expect turned_over(knot, number).strands() == before.strands()
    }
  }
}

test "a knot that was turned over is joined as a fresh one is, if there's anything to join" (
  recipe: Recipe,
) {
  before = recipe.turned_over_knot()
  for is_by_sets in [false, true] {
    var knot = copy before, fresh = Knot(before.framework)
    if is_by_sets {
      expect knot.join_by_sets(Symmetry { turns: 1 }) == fresh.join_by_sets(Symmetry { turns: 1 })
    } else {
      expect knot.join() == fresh.join()
    }

    expect knot.strands()
      == if before.merges().is_empty() { before.strands() } else { fresh.strands() }
  }
}
