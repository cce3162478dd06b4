# knotwork

Weaves over-and-under ribbons around any planar framework of dots and straight lines. It follows
each strand, suggests changes that merge separate loops, and returns smooth ribbon pieces with a gap
at each underpass. It uses no files, clock or network.

Add it to a Stet program with `stet add PATH/TO/knotwork local/knotwork`, and then:

```stet
import local/knotwork { Framework, Knot }

fn main() {
  var grid = Framework.grid(5, 3)              // Unit squares, from (0, 0) to (5, 3).
  grid.mark(2.5, 1.0, :wall, is_locked: true)  // A line is picked by its middle.
  grid.mark(2.5, 2.0, :wall, is_locked: true)

  var knot = Knot(grid)
  for merge in knot.join() { Log.line("line {merge.line} becomes a {merge.kind}") }
  Console.print(knotwork.svg(knot.ribbons()))
}
```

For any other shape, start from `Framework {}`, call `add_dot(x, y)`, and push a `Line { from, to }`
for each line. demo/main.stet does that for a wreath and a rosette:

    stet build demo/main.stet -o tmp/demo
    tmp/demo wreath > tmp/wreath.svg     # or panel, tile, rosette or pair

## Lines
Two ribbons come to the middle of each line. Its `kind` says what they do there.

| Kind | The ribbons |
|-|-|
| `:crossing` | Cross, one over the other. This is the default. |
| `:wall` | Can't get through the line, so one runs along each side of it. |
| `:cut` | Can't get past its middle, so each turns back around its own dot. |

Lines may only touch at a dot that they share, and that's judged exactly. A dot that misses a line,
however narrowly, doesn't touch it. So (0.3, 0.1), which floats can't hold, isn't on the line from
(0, 0) to (3, 1). To make lines meet, end them at one dot.

## Pictures
`svg` draws x to the right and **y downward**, so a framework that was planned with y upward comes
out flipped. Every crossing starts with the *usual hand*. In the picture, where a line is level, the
ribbon on top rises to the right, like `/`. Where it's upright, the one on top falls, like `\`. That
is, seen from either of a line's dots, the ribbon that starts on the right is on top. If you draw
the curves yourself with y upward, it's the one that starts on the left.

Strands take the colors in turn. There are six by default, so strands 0 and 6 share one. For more,
give a `Paint` with as many `colors` as you like. It also has an `edge` color and a `background`.

```stet
paint = knotwork.Paint {
  colors: [0xb5483a, 0xd9a441, 0x7f9c3f, 0x2f7f6f, 0x3f6fae, 0x8a5a9e, 0xd98ab0, 0x8c8c8c],
}
Console.print(knotwork.svg(knot.ribbons(), paint))
```

Ribbons have no kinks, but a bend in a narrow corner may come almost to a point, even at 23 degrees.

### The same shape is drawn the same way
A picture depends only on the framework's shape and kinds, and on what's turned over. If you move,
scale or turn a framework, or list its dots, its lines or their ends in another order, its picture
*matches*: every piece, ends included, is within a twentieth of the ribbon's width of its
counterpart, and the default widths agree to 1%, allowing for scale. So does its mirror image, once
every motif is turned over.

So the repeats of a border match, and so do the turns of a rosette. But a ribbon makes way for lines
that are near it, so a copy with closer neighbors may be drawn tighter.

**Where that stops.** It covers frameworks on whole numbers up to 100, and regular rosettes whose
dots are worked out with `sin` and `cos`. They may be in any units and face any way, as long as the
coordinates keep a float's full precision, and are within a million default widths of the origin.
- Coordinates that have been rounded, as by typing them or saving them to a few places, make a
  slightly different shape. That nearly always matches too, but it may not, even if `sets` accepts
  its symmetry. At four places, about one small rosette in a hundred has a bend that differs.
- Any other shape matches too, unless it happens to be within a rounding error of where a bend
  changes from one form to another. None has been found that is.

## Symmetric designs
`join` takes the first lines that will do, so it spoils a symmetry. To keep one, mark and join whole
*sets*: the lines that the symmetry sends onto each other. This is the demo's tile:

```stet
import local/knotwork { Framework, Knot, Symmetry }

fn main() {
  quarters = Symmetry { turns: 4 }
  var grid = Framework.grid(6, 6)
  grid.mark_set(1.5, 1.0, :cut, quarters, is_locked: true)  // Four cuts, one by each corner.

  var knot = Knot(grid)
  for step in knot.join_by_sets(quarters) {  // Five loops become one.
    for change in step.changes { Log.line("lines {change.lines} each become a {change.kind}") }
  }

  Console.print(knotwork.svg(knot.ribbons()))
}
```

A `Symmetry` has a number of equal `turns`, and may have a `mirror`, whose angle is in degrees from
the x axis toward the y axis, as in `Symmetry { turns: 1, mirror: 90.0 }`. Its center is the average
of the dots that have lines. It fits if every turn, with and without the mirror, sends each line
onto exactly one line. Each end may miss by a thousandth of the shortest line's length. Crossings
keep their hand, so a mirror matches barriers, and not overs and unders. For those, see
[Turning a strand over](#turning-a-strand-over).

A step gives a new kind to one set, or to two at once, and leaves fewer strands. A set with any
locked line is never changed. Each step is chosen by these preferences, in order:
1. It makes no line on the rim a wall or a cut. Taking each separate part alone, the rim is the
   lines beside its outside, or beside a space with more than six lines around it.
2. It changes one set, and not two.
3. It leaves the fewest strands.
4. It's first in the order of merges: crossings, walls and then cuts, each by the set's first line.
   A pair is ranked by its earlier change, and then by its later one.

**Symmetry can leave several loops,** when no change of one set or two would lower their number.
Join again with less symmetry to finish. A 5 by 5 grid stops at two loops with 4 turns, and joining
it again with `Symmetry { turns: 1 }` adds one wall and leaves one. One turn with no mirror always
fits, leaves as few loops as `join` does, and still spares the rim where it can.

With 1 turn and no mirror, joining by sets is about as quick as `join`, whatever the barriers: 100
by 100 takes 0.01 s, and 300 by 300 about 0.1 s. With any more symmetry it's much slower, since a
step may have to try every pair of sets. A plain square grid with 2 turns does that at each step, so
doubling its side takes about 30 times as long:

| Plain grid | 2 turns | 4 turns |
|-|-|-|
| 21 by 21 | 1 s | 0.5 s |
| 31 by 31 | 6 s | 4 s |
| 41 by 41 | 30 s | 20 s |
| 51 by 51 | 1 to 2 minutes | 40 s |

A design with thousands of strands is slow too, since each step goes through every line. With 2
turns, a 100 by 100 grid of walls takes about 10 s. Each of the three calls first checks every line
against every turn. That takes 0.6 s for 180,000 lines with 4 turns and a mirror, and 2 s for a
wheel of 1,500 spokes with as many turns and a mirror.

## Turning a strand over
Every crossing starts with the same hand, so two motifs that face each other aren't mirror images
until one is turned over. This is the demo's pair of trefoils:

```stet
import local/knotwork { Framework, Knot, Line }

fn main() {
  var triangles = Framework {}
  for (heel, toe) in [(0.0, 4.0), (10.0, 6.0)] {  // They face each other across x = 5.
    a = triangles.add_dot(heel, 0.0)
    b = triangles.add_dot(toe, 0.0)
    c = triangles.add_dot(heel, 3.0)
    for (from, to) in [(a, b), (b, c), (c, a)] { triangles.lines.push(Line { from, to }) }
  }

  var knot = Knot(triangles)
  knot.turn_over(1)  // The right one now goes under wherever it went over.
  Console.print(knotwork.svg(knot.ribbons()))
}
```

**The strand's whole motif is turned over:** that's the strand, those that it crosses, those that
they cross, and so on. Anything less would leave a strand going over or under twice running. So turn
over just one strand of each motif, since a second would turn it back. To reverse part of a design,
keep it apart from the rest, or fence it off with barriers so that none of its strands crosses out.

**Turn over last.** A merge, or a step of joining by sets, renumbers the strands, and puts every
crossing back to the usual hand. A call that's refused, or a join that has nothing to do, leaves the
crossings as they are. The framework doesn't record a hand, so `Knot(knot.framework)` has the usual
one too.

## Calls
| Call | What it does |
|-|-|
| `framework.mark(x, y, kind, is_locked)` | Sets the kind of the line whose middle is nearest, even if it's locked. `is_locked` is optional: `true` or `false` sets the lock, and without it the line keeps the lock that it had. It fails with a `Flaw`, and changes nothing, if there are no lines, `x` or `y` isn't finite, a dot is out of range or a line's dot is missing. |
| `framework.sets(symmetry)` | Returns the sets, each as the numbers of its lines in order, and in the order of their first lines. Kinds and locks don't matter. It fails with a `Flaw` if a dot or line is malformed. It fails with an `Asymmetry` if there are no turns, the angle isn't finite or the symmetry doesn't fit, and then `:no_match` names the first line with no match. |
| `framework.mark_set(x, y, kind, symmetry, is_locked)` | Picks a line as `mark` does, and marks its whole set. Each line keeps its own lock unless `is_locked` is given. It fails as `mark` and `sets` do, and then changes nothing. |
| `Knot(framework)` | Weaves a knot. It fails with a `Flaw` if lines touch anywhere but at a dot that they share, or a dot or line is malformed. |
| `knot.strands()` | Returns the loops. Each is a list of passes, and a pass has a `line` and a `level`: `:over`, `:under` or `:turned`. |
| `knot.merges()` | Returns every change of one unlocked line that merges two strands. They're alternatives, so ask again after making one. |
| `knot.apply(merge)` | Makes one merge. It fails with a `Refusal` if that isn't a merge now. |
| `knot.join()` | Makes merges until there are none left, and returns them. That leaves one loop, unless the framework is in separate parts or locks keep strands apart. Lock the lines that you want kept. |
| `knot.join_by_sets(symmetry)` | Makes steps until there are none left, and returns them in order. A step has one or two `changes`, each with a set's `lines` and their new `kind`. It fails as `sets` does, or with `:mixed_kinds` and the first line of the first set whose kinds differ, and then changes nothing. |
| `knot.turn_over(strand)` | Swaps over and under at every crossing of a strand, and of the rest of its motif. It takes the strand's number in `strands()`, from 0. Numbers, paths, default sizes and merges stay the same. It fails with `NoSuchStrand`, and changes nothing, if no strand has that number. |
| `knot.framework` | The framework, with the merges and steps that have been made. |
| `knot.ribbons(width, gap)` | Returns `pieces`, with the `width` and `gap` that it used. Both sizes are optional. A piece is a list of cubic Bézier `curves`, to stroke with butt ends in any order. It fails with a `Misfit`. |
| `knotwork.svg(ribbons, paint)` | Returns an SVG file, with y downward, whose strands take `paint`'s colors in turn. `paint` is optional. |

The ribbon has one width throughout, and by default that's a width which fits the tightest place.
So one sliver or near miss in a framework makes the whole ribbon thin. Give a width to override it.
A wider ribbon may overlap its neighbors, and an end may then touch the ribbon that it goes under.
The default sizes are never `too_wide`. A width or gap that you give may fit one hand only, and be
refused once a motif is turned over, since the gaps are then cut in the other ribbons.

A grid of 180,000 lines is woven and joined in a third of a second, and drawn in about 5 s and
350 MB. The time grows with the square of the number of long lines that lie close together. So a
wheel with 1,500 spokes takes about 1 s to draw, 250 nested squares take under 1 s, and 1,000 take
4 s. Long lines are slower when they slant: those 1,000 take 15 s if they stand on their corners.
Each `mark` or `apply` goes through the whole framework, so to change many lines, edit `lines` or
call `join`. `turn_over` only goes through its motif, and takes about 5 ms for that whole grid.

## What's proved
The proofs are about the strands that `strands()` returns, whether or not they've been turned over.
Nothing is proved of `ribbons` or `svg`. The claims are in laws.stet, knotwork.stet and
framework.stet.

Weaving:
- Every strand closes, and no stretch of ribbon is left out or used twice.
- A strand only goes from a line to one that shares a dot with it.
- A strand never gets through a wall, or past the middle of a cut. At a crossing, it goes through
  the line and on past its middle.
- Every strand goes over and under by turns, all the way round.
- Each crossing has exactly one upper and one lower pass, and a barrier has neither.

Merging:
- `merges` returns every change of one unlocked line that would leave fewer strands, and no others.
- `apply` accepts just those. Each lowers the number of strands by exactly one, and changes only the
  kind of that line. A refused one changes nothing.
- Each of `join`'s merges lowers the number by exactly one, and locked lines stay as they were.
- `join` leaves as few strands as the locks allow: no other choice of kinds for the unlocked lines
  has fewer. If there are lines, and they're all connected and unlocked, that's exactly one loop.
- Neither `apply` nor `join` puts a lock on or takes one off.

Joining by sets:
- Each step gives a new kind to one whole set or two, and lowers the number of strands. Nothing else
  in the framework changes, and every set ends up all of one kind.
- It never changes a locked line, another line of that line's set, or any lock.
- It stops only when no change of one unlocked set or two would lower the number of strands. With
  one turn and no mirror, that's as few as the locks allow.
- It fails only if `sets` does, or if a set has mixed kinds. It always fails then, and changes
  nothing.

Turning over:
- `turn_over` makes each of the strand's overs an under, and each under an over. It does the same to
  the rest of the strand's motif, and changes nothing else.
- It fails if no strand has the number, and only then. A call that fails changes nothing.
- Turning the same strand over twice gives back the knot as it was.
- In a new knot, nothing is turned over. A merge, or a step of joining by sets, undoes all turning
  over. A join that has nothing to do changes nothing.

Marking, and listing sets:
- A `mark` that succeeds sets the kind of one line, sets its lock only if `is_locked` is given, and
  changes nothing else. `mark_set` does the same to every line of one set. If either fails, it
  changes nothing.
- `sets` puts each line in exactly one set, and lists each set's lines in order. With one turn and
  no mirror, each line is alone. Fewer than one turn, or an angle that isn't finite, is refused.

Where the proofs stop:
- They say how the ribbon is tied together, and not where it lies on the page. That a strand goes on
  to the *next* line around a dot is only tested. So is the hand that a crossing is drawn with.
- They don't show that a picture is symmetric, that repeats match, or that two facing motifs are
  mirror images.
- They don't say which frameworks, marks or symmetries are accepted, or which line a mark picks.
- They take the sets as `sets` finds them. That those are the symmetry's sets is only tested.
- They're about calls that return. Indexes and sums that aren't proved safe are checked at run time.
  So are the rules on records that you build: a `Paint` has a color, a `Piece` has a curve and
  `Ribbons` have a width above 0. Breaking one of those stops the program.

## What's only tested
- That planar frameworks are accepted and others refused, compared with whole-number arithmetic.
- That lines are taken in the right order around each dot. Strand counts are compared with a model
  that works them out by linear algebra.
- The order that merges are listed in, that turning over keeps that order, and that `join` leaves
  one loop for each part of an unlocked framework that's in several.
- That `mark` accepts a good request, even for a locked line, and picks the nearest line, compared
  with whole numbers.
- Which symmetries fit, which lines make a set, the order of the sets and the line that a refusal
  names. Sets are compared with generated ornaments that were built from them. The fit is worked out
  in floats, so it may be wrongly refused if the shortest line is under about a trillionth of the
  framework's size.
- That `mark_set` accepts a good request, and picks the set of the line that `mark` would.
- Which lines are on the rim, and which step is preferred, compared with a model that tries every
  change of one set or two.
- All of the drawing, on generated frameworks of up to 12 dots and a few hand-made ones:
  - Pieces are smooth, go through the lines that their strand was traced through, cross with the
    usual hand unless they're turned over, end beside their underpasses, and don't touch each other
    at the default sizes. Turning over doesn't change those sizes, and the facing trefoils above
    are mirror images to within 0.01.
  - Pictures match when a framework is moved, scaled, turned, renumbered or mirrored. That's also
    tried on generated rosettes, regular wheels, and corners and triangles on small whole numbers.
    The demo's designs and a plain grid match saved pictures.
  - Other sizes, from a sixteenth of the default width to 16 times it, leave the curves where they
    were. Each end leaves its gap from the part of the upper ribbon that's near the crossing and
    before any barrier, and `too_wide` names a line where an end has no room, both to within 5% of
    half the width plus the gap. Sizes up to the defaults are never refused.
  - No piece's middle crosses or touches another's, or its own, at any of those sizes or in a
    hairline with no gap. Curves are followed in 20 straight steps each. Rounding makes two
    exceptions: a gap that's too small for floats to hold closes up at its crossing, and the two
    sides of a hairpin can meet at its tip in a sliver of about a ten-millionth of a radian or less.
  - An SVG file, when it's read back, has the curves that `ribbons` returned, with square ends, and
    all of the ribbon is inside the picture. No test shows it in a browser.
