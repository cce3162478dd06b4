# knotwork

This Stet package weaves over-and-under ribbons for borders, logos and cord diagrams. It returns
them as smooth curves or an SVG file, and it can join separate loops into one. It uses no files,
clock or network.

You give it a *framework*, which is a flat figure of dots and straight lines. Ribbons wind around
the dots, and two of them come to the middle of each line. A *strand* is one ribbon, followed all
the way round until it closes. The two ribbons usually cross, but a *barrier* is a line that
turns them back. A line's `kind` says which it is:
- At a `:crossing`, one ribbon goes over the other. This is the default.
- A `:wall` is a barrier that they can't get through, so one runs along each side of it.
- A `:cut` is a barrier whose middle they can't get past, so each turns back around its own dot.

## From an empty folder to an SVG file
In an empty folder, create a program and add this package to it:

    stet new . tool empty
    stet add PATH/TO/knotwork local/knotwork

Put this in src/main.stet:

```stet
import local/knotwork { Framework, Knot }

fn main() {
  var grid = Framework.grid(5, 3)              // Unit squares, from (0, 0) to (5, 3).
  grid.mark(2.5, 1.0, :wall, is_locked: true)  // A line is picked by its middle.
  grid.mark(2.5, 2.0, :wall, is_locked: true)

  var knot = Knot(grid)
  for merge in knot.join() { Log.line("line {merge.line} becomes a {merge.kind}") }
  Console.print(knotwork.svg(knot.ribbons()))
}
```

Then run `stet run > knot.svg`. It writes a picture of 1000 by 688.1 pixels, and prints this:

    line 1 becomes a wall

The grid started with two strands, and `join` made them one by a *merge*, which is a change of one
line's kind. A merge may add a barrier, change one or take one away, so *lock* the lines that you
want kept.

For any other shape, start from `Framework {}`, call `add_dot(x, y)`, and push a `Line { from, to }`
for each line. Lines may only touch at a dot that they share. demo/main.stet has five designs, which
you can draw from this package's folder:

    stet build demo/main.stet -o tmp/demo
    tmp/demo wreath > tmp/wreath.svg     # or panel, tile, rosette or pair

## What's proved
The proofs are about the strands that `strands()` returns, whether or not they've been turned over.
The claims are in laws.stet, knotwork.stet and framework.stet.

**Weaving**
- Every strand closes, and no stretch of ribbon is left out or used twice.
- A strand only goes from a line to one that shares a dot with it.
- A strand never gets through a wall, or past the middle of a cut. At a crossing, it does both.
- Every strand goes over and under by turns, all the way round.
- Each crossing has exactly one upper and one lower pass, and a barrier has neither.

**Merging**
- `merges` returns every change of one unlocked line that would leave fewer strands, and no others.
  `apply` accepts just those.
- Each merge that `apply` or `join` makes lowers the number of strands by exactly one, and changes
  only the kind of one unlocked line.
- `join` leaves as few strands as any choice of kinds for the unlocked lines could. If there are
  lines, and they're all connected and unlocked, that's exactly one loop.

**Joining by sets.** A *set* is the lines that a [symmetry](#symmetric-designs) sends onto each
other, and `join_by_sets` changes whole sets.
- Each *step* gives a new kind to one whole set or two, and lowers the number of strands. Nothing
  else in the framework changes, and every set ends up all of one kind.
- It never changes a locked line, another line of that line's set, or any lock.
- It stops only when no change of one unlocked set or two would lower the number of strands. With
  one turn and no mirror, that's as few as the locks allow.
- It fails just when `sets` does, or when a set has mixed kinds.

**Turning over.** A strand's *motif* is itself, the strands that it crosses, those that they cross,
and so on.
- `turn_over` swaps over and under all through a strand's motif, and changes nothing else. Doing it
  twice gives back the knot as it was.
- It fails just when no strand has the number.
- In a new knot, nothing is turned over. A merge or a step undoes all turning over, but a join that
  has nothing to do changes nothing.

**Marking, listing sets and failing**
- `mark` sets the kind of one line, sets its lock only if `is_locked` is given, and changes nothing
  else. `mark_set` does the same to every line of one set.
- `sets` puts each line in exactly one set, and lists each set's lines in order. With one turn and
  no mirror, each line is alone. Fewer than one turn, or an angle that isn't finite, is refused.
- If `mark`, `mark_set`, `apply`, `join_by_sets` or `turn_over` fails, it changes nothing.

The proofs are about calls that return. Indexes and sums that aren't proved safe are checked at run
time. So are the rules on records that you build: a `Paint` has a color, a `Piece` has a curve and
`Ribbons` have a width above 0. Breaking one of those stops the program.

## What's only tested
The proofs say how the ribbon is tied together, and not where anything lies on the page. They take
the sets as `sets` finds them. These things are only tested:
- Planar frameworks are accepted, and others are refused. `mark` accepts a good request and picks
  the nearest line. Both are compared with whole-number arithmetic.
- A strand goes on to the *next* line around each dot. Strand counts are compared with a model that
  uses linear algebra.
- Merges are listed in their order, even after turning over, and `join` leaves one loop for each
  separate part of an unlocked framework.
- The right symmetries fit, with the right sets in the right order, and a refusal names the right
  line. Sets are compared with generated ornaments that were built from them. `mark_set` accepts a
  good request, and picks the set of the line that `mark` would.
- The rim is found, and the preferred step is chosen. Both are compared with a slow model.

Nothing is proved of `ribbons` or `svg`. They're tested on generated frameworks of up to 12 dots,
and a few hand-made ones:
- Pieces are smooth, go through the lines that their strand was traced through, cross with the usual
  hand unless they're turned over, end beside their underpasses, and don't touch each other at the
  default sizes.
- Pictures [match](#the-same-shape-is-drawn-the-same-way) when they should. That's also tried on
  rosettes, wheels, and small corners and triangles. The two trefoils below are mirror images to
  within 0.01, and the demo's designs and a plain grid match saved pictures.
- Other sizes, from a sixteenth of the default width to 16 times it, leave the curves where they
  were. Each end leaves its gap from the part of the upper ribbon that's near the crossing and
  before any barrier, and `too_wide` names a line where an end has no room. Both hold to within 5%
  of half the width plus the gap.
- No piece's middle crosses or touches another's, or its own, at any of those sizes or in a hairline
  with no gap, within the [limits](#limits) below. Each curve is followed in 20 straight steps.
- An SVG file, when it's read back, has the curves that `ribbons` returned, with square ends, and
  all of the ribbon is inside the picture. No test shows it in a browser.

## Symmetric designs
`join` takes the first lines that will do, so it spoils a symmetry. To keep one, mark and join whole
sets. This is the demo's tile:

```stet
import local/knotwork { Framework, Knot, Symmetry }

fn main() {
  quarters = Symmetry { turns: 4 }
  var grid = Framework.grid(6, 6)
  grid.mark_set(1.5, 1.0, :cut, quarters, is_locked: true)  // Four cuts, one by each corner.

  var knot = Knot(grid)
  for step in knot.join_by_sets(quarters) {  // Five loops become one.
    for change in step.changes { Log.line("lines {change.lines} each become a {change.kind}") }
  }

  Console.print(knotwork.svg(knot.ribbons()))
}
```

A `Symmetry` has a number of equal `turns`, and may have a `mirror`, whose angle is in degrees from
the x axis toward the y axis, as in `Symmetry { turns: 1, mirror: 90.0 }`. Its center is the average
of the dots that have lines. It fits if every turn, with and without the mirror, sends each line
onto exactly one line. Each end may miss by a thousandth of the shortest line's length. One turn
with no mirror always fits. A mirror matches barriers, and not overs and unders.

Each step is chosen by these preferences, in order:
1. It makes no line on the *rim* a wall or a cut. Taking each separate part alone, the rim is the
   lines beside its outside, or beside a space with more than six lines around it.
2. It changes one set, and not two.
3. It leaves the fewest strands.
4. It's first in the order that `merges` uses, going by the set's first line. A pair is ranked by
   its earlier change, and then by its later one.

**Symmetry can leave several loops.** Join again with less symmetry to finish. A 5 by 5 grid stops
at two loops with 4 turns, and joining it again with `Symmetry { turns: 1 }` adds one wall and
leaves one. Unlike `join`, that still spares the rim where it can.

## Turning a strand over
Every crossing starts with the *usual hand*. In an SVG file, where a line is level, the ribbon on
top rises to the right, like `/`. Where it's upright, the one on top falls, like `\`. That is, seen
from either of a line's dots, the ribbon that starts on the right is on top. If you draw the curves
yourself with y upward, it's the one that starts on the left.

So two motifs that face each other aren't mirror images until one is turned over. This is the demo's
pair of trefoils:

```stet
import local/knotwork { Framework, Knot, Line }

fn main() {
  var triangles = Framework {}
  for (heel, toe) in [(0.0, 4.0), (10.0, 6.0)] {  // They face each other across x = 5.
    a = triangles.add_dot(heel, 0.0)
    b = triangles.add_dot(toe, 0.0)
    c = triangles.add_dot(heel, 3.0)
    for (from, to) in [(a, b), (b, c), (c, a)] { triangles.lines.push(Line { from, to }) }
  }

  var knot = Knot(triangles)
  knot.turn_over(1)  // The right one now goes under wherever it went over.
  Console.print(knotwork.svg(knot.ribbons()))
}
```

**Turn over just one strand of each motif,** since a second would turn it back. The whole motif has
to turn, or a strand would go over or under twice running. Strands that only meet at a barrier are
in different motifs, so to reverse part of a design, keep it apart or fence it off with barriers.

**Turn over last,** since a merge or a step renumbers the strands and puts back the usual hand. The
framework doesn't record a hand, so `Knot(knot.framework)` has the usual one too.

## Pictures
`svg` draws x to the right and **y downward**, so a framework that was planned with y upward comes
out flipped. Strands take the colors in turn. There are six by default, so strands 0 and 6 share
one. A `Paint` can have as many `colors` as you like, an `edge` color and a `background`:

```stet
paint = knotwork.Paint {
  colors: [0xb5483a, 0xd9a441, 0x7f9c3f, 0x2f7f6f, 0x3f6fae, 0x8a5a9e, 0xd98ab0, 0x8c8c8c],
}
Console.print(knotwork.svg(knot.ribbons(), paint))
```

The ribbon has one width throughout, and the default fits the tightest place, so one sliver or near
miss makes the whole ribbon thin. A width that you give is used even if ribbons then overlap, and an
end may then touch the ribbon that it goes under. Sizes up to the defaults are never `too_wide`.
Larger ones may fit one hand only, since turning over cuts the gaps in the other ribbons.

### The same shape is drawn the same way
A picture depends only on the framework's shape and kinds, and on what's turned over. If you move,
scale or turn a framework, or list its dots, its lines or their ends in another order, its picture
*matches*: every piece, ends included, is within a twentieth of the ribbon's width of its
counterpart, and the default widths agree to 1%, allowing for scale. So does its mirror image, once
every motif is turned over.

So the repeats of a border match, and so do the turns of a rosette. But a ribbon makes way for lines
that are near it, so a copy with closer neighbors may be drawn tighter.

## Calls
**On a framework**
- `mark(x, y, kind, is_locked)` marks the line whose middle is nearest, even if it's locked.
  `is_locked` is optional. It fails with a `Flaw` if there are no lines, `x` or `y` isn't finite, a
  dot is out of range or a line's dot is missing.
- `sets(symmetry)` returns the sets as lists of line numbers, in the order of their first lines.
  Kinds and locks don't matter. It fails with a `Flaw` if a dot or line is malformed, or with an
  `Asymmetry`. If the symmetry doesn't fit, that's `:no_match`, with the first line that has none.
- `mark_set(x, y, kind, symmetry, is_locked)` picks a line as `mark` does, and marks its whole set.
  It fails as `mark` and `sets` do.
- `Knot(framework)` weaves a knot. It fails with a `Flaw` if lines touch anywhere but at a dot that
  they share, or a dot or line is malformed.

**On a knot**
- `framework` is the framework, with the merges and steps that have been made.
- `strands()` returns the loops. Each has a list of passes, and a pass has a `line` and a `level`,
  which is `:over`, `:under` or, at a barrier, `:turned`.
- `merges()` lists the changes to crossings, then to walls and then to cuts, each in the order of
  the lines. They're alternatives, so ask again after making one.
- `apply(merge)` makes one merge, or fails with a `Refusal` if that isn't a merge now.
- `join()` makes merges in that order until there are none left, and returns them.
- `join_by_sets(symmetry)` makes steps until there are none left, and returns them in order. A step
  has one or two `changes`, each with a set's `lines` and their new `kind`. If sets have mixed
  kinds, it fails with `:mixed_kinds` and the first line of the first such set.
- `turn_over(strand)` takes a strand's number in `strands()`, from 0, or fails with `NoSuchStrand`.
  Numbers, paths, default sizes and merges stay the same.
- `ribbons(width, gap)` returns `pieces`, with the `width` and `gap` that it used, or fails with a
  `Misfit`. Both sizes are optional. A piece is a list of cubic Bézier `curves`, and you can stroke
  the pieces with butt ends in any order.

`knotwork.svg(ribbons, paint)` returns the text of an SVG file, and `paint` is optional.

## Limits
- Touching is judged exactly, so a dot that misses a line, however narrowly, doesn't touch it.
  Floats can't hold (0.3, 0.1), so it isn't on the line from (0, 0) to (3, 1). To make lines meet,
  end them at one dot.
- A symmetry's fit is worked out in floats, so it may be wrongly refused if the shortest line is
  under about a trillionth of the framework's size.
- Ribbons have no kinks, but a bend in a narrow corner may come almost to a point, even at 23
  degrees.
- Rounding can make middles meet in two places. A gap that's too small for floats to hold closes up
  at its crossing. In a sliver of about a ten-millionth of a radian or less, the two sides of a
  hairpin can meet at its tip, as in the triangle (0, 0), (3, 3), (1, 1.00000001).
- The promise that pictures match covers frameworks on whole numbers up to 100, and regular rosettes
  whose dots are worked out with `sin` and `cos`. They may be in any units and face any way, as long
  as the coordinates keep a float's full precision, and are within a million default widths of the
  origin. Any other shape matches too, unless it's within a rounding error of where a bend changes
  from one form to another. None has been found that is.
- Rounded coordinates make a slightly different shape. Its copies nearly always match too, but they
  may not, even if `sets` accepts its symmetry. At four places, about one small rosette in a hundred
  has a bend that differs.

## Times
These were measured on one machine. A 300 by 300 grid has about 180,000 lines.

| Job | Time |
|-|-|
| Weave and `join` a 300 by 300 grid | A third of a second |
| Turn that whole grid over | 5 ms |
| Draw that grid | 5 s, in 350 MB |
| Draw a wheel with 1,500 spokes | 1 s |
| Draw 250 nested squares | Under 1 s |
| Draw 1,000 nested squares | 4 s, or 15 s on their corners |
| Join 100 by 100 with 1 turn and no mirror | 0.01 s, with any barriers |
| Join 300 by 300 with 1 turn and no mirror | 0.1 s, with any barriers |
| Join 100 by 100 walls with 2 turns | 10 s |
| Fit 4 turns and a mirror to 300 by 300 | 0.6 s |
| Fit 1,500 turns and a mirror to that wheel | 2 s |

The time to draw grows with the square of the number of long lines that lie close together, and is
longer when they slant. Each `mark` or `apply` goes through the whole framework, so to change many
lines, edit `lines` or call `join`. `turn_over` only goes through its motif.

Each call that takes a symmetry first fits it, by checking every line against every turn. With more
than 1 turn, or with a mirror, each step of joining goes through every line, so thousands of strands
are slow. A step may also have to try every pair of sets. A plain square grid with 2 turns does that
at each step, so doubling its side takes about 30 times as long:

| Plain grid | 2 turns | 4 turns |
|-|-|-|
| 21 by 21 | 1 s | 0.5 s |
| 31 by 31 | 6 s | 4 s |
| 41 by 41 | 30 s | 20 s |
| 51 by 51 | 1 to 2 minutes | 40 s |
