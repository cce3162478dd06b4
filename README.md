# knotwork

Weaves over-and-under ribbons around any planar framework of dots and straight lines. It follows
each strand, suggests changes that merge separate loops, and returns smooth ribbon pieces with a gap
at each underpass. It uses no files, clock or network.

Add it to a Stet program with `stet add PATH/TO/knotwork local/knotwork`, and then:

```stet
import local/knotwork { Framework, Knot }

fn main() {
  var grid = Framework.grid(5, 3)              // Unit squares, from (0, 0) to (5, 3).
  grid.mark(2.5, 1.0, :wall, is_locked: true)  // A line is picked by its middle.
  grid.mark(2.5, 2.0, :wall, is_locked: true)

  var knot = Knot(grid)
  for merge in knot.join() { Log.line("line {merge.line} becomes a {merge.kind}") }
  Console.print(knotwork.svg(knot.ribbons()))
}
```

For any other shape, start from `Framework {}`, call `add_dot(x, y)`, and push a `Line { from, to }`
for each line. demo/main.stet does that for a wreath and a rosette:

    stet build demo/main.stet -o tmp/demo
    tmp/demo wreath > tmp/wreath.svg     # or panel, or rosette

## Lines
Two ribbons come to the middle of each line. Its `kind` says what they do there.

| Kind | The ribbons |
|-|-|
| `:crossing` | Cross, one over the other. This is the default. |
| `:wall` | Can't get through the line, so one runs along each side of it. |
| `:cut` | Can't get past its middle, so each turns back around its own dot. |

## Calls
| Call | What it does |
|-|-|
| `framework.mark(x, y, kind, is_locked)` | Sets the kind of the line whose middle is nearest, even if it's locked. `is_locked` is optional: `true` or `false` sets the lock, and without it the line keeps the lock that it had. It fails with a `Flaw`, and changes nothing, if there are no lines, `x` or `y` isn't finite, a dot is out of range or a line's dot is missing. |
| `Knot(framework)` | Weaves a knot. It fails with a `Flaw` if lines touch anywhere but at a dot that they share, or a dot or line is malformed. |
| `knot.strands()` | Returns the loops. Each is a list of passes, and a pass has a `line` and a `level`: `:over`, `:under` or `:turned`. |
| `knot.merges()` | Returns every change of one unlocked line that merges two strands. They're alternatives, so ask again after making one. |
| `knot.apply(merge)` | Makes one merge. It fails with a `Refusal` if that isn't a merge now. |
| `knot.join()` | Makes merges until there are none left, and returns them. That leaves one loop, unless the framework is in separate parts or locks keep strands apart. Lock the lines that you want kept. |
| `knot.framework` | The framework, with the merges that have been made. |
| `knot.ribbons(width, gap)` | Returns `pieces`, with the `width` and `gap` that it used. Both sizes are optional. A piece is a list of cubic Bézier `curves`, to stroke with butt ends in any order. It fails with a `Misfit`. |
| `knotwork.svg(ribbons, paint)` | Returns an SVG file, with a color for each strand. `paint` is optional. |

The ribbon has one width throughout, and by default that's a width which fits the tightest place.
So one sliver or near miss in a framework makes the whole ribbon thin. Give a width to override it.
A wider ribbon may overlap its neighbors, and an end may then touch the ribbon that it goes under.

A grid of 180,000 lines is woven and joined in a third of a second, and drawn in about 5 s and
350 MB. The time grows with the square of the number of long lines that lie close together. So a
wheel with 1,500 spokes takes about 2 s to draw, 250 nested squares take 5 s, and 1,000 take 80 s.
Each `mark` or `apply` goes through the whole framework, so to change many lines, edit `lines` or
call `join`.

## What's proved
For every knot (laws.stet, and the claims in knotwork.stet):
- Every strand closes, and each stretch of ribbon is in exactly one strand, once.
- A strand only goes from a line to one that shares a dot with it.
- A strand never gets through a wall or past the middle of a cut, and at a crossing it does both.
- Every strand goes over and under by turns, all the way round.
- Each crossing has exactly one upper and one lower pass, and a barrier has neither.
- `merges` misses none: it returns just the changes of one unlocked line that leave fewer strands.
- `apply` accepts just what `merges` returns. Each merge lowers the number of strands by exactly
  one, and changes only the kind of one unlocked line. A refused one changes nothing.
- Each of `join`'s merges lowers the number by exactly one, locked lines stay as they were, and
  `merges` has nothing left to suggest afterward.
- Neither `apply` nor `join` puts a lock on or takes one off.
- `join` leaves as few strands as the locks allow. No setting of the unlocked lines has fewer.
- If there are lines, and they're all connected and none is locked, `join` leaves exactly one loop.

And a `mark` that succeeds sets the kind of one line, sets its lock if `is_locked` is given, and
changes nothing else. So without `is_locked`, every lock stays as it was. A `mark` that fails changes
nothing (framework.stet).

Where the proofs stop:
- They're about how the ribbon is tied together, and not about where it lies on the page. They show
  that the corners at each dot make one ring of its lines, but not that the ring is in the order
  that those lines lie in.
- They start from a `Knot`, so they don't say which frameworks are accepted.
- They're about calls that return. Indexes and sums that aren't proved safe are checked at run time.
  So are the rules on records that you build: a `Paint` has a color, a `Piece` has a curve and
  `Ribbons` have a width above 0. Breaking one of those stops the program.

## What's only tested
- That planar frameworks are accepted and others refused, compared with whole-number arithmetic.
- That lines are taken in the right order around each dot. Strand counts are compared with a model
  that works them out by linear algebra.
- The order that merges are listed in, and that `join` leaves one loop for each part of an unlocked
  framework that's in several.
- That `mark` accepts a good request, even for a locked line, and picks the nearest line, compared
  with whole numbers.
- All of the drawing, on generated frameworks of up to 12 dots and a few hand-made ones:
  - Pieces are smooth, go through the lines that their strand was traced through, all cross with
    the same hand, end beside their underpasses, and don't touch each other at the default sizes.
  - Other sizes, from a sixteenth of the default width to 16 times it, leave the curves where they
    were. Each end leaves its gap from the part of the upper ribbon that's near the crossing and
    before any barrier, and `too_wide` names a line where an end has no room, both to within 5% of
    half the width plus the gap. Sizes up to the defaults are never refused.
  - No piece's middle crosses or touches another's, or its own, at any of those sizes or in a
    hairline with no gap. Curves are followed in 20 straight steps each. Rounding makes two
    exceptions: a gap that's too small for floats to hold closes up at its crossing, and the two
    sides of a hairpin can meet at its tip in a sliver of about a ten-millionth of a radian or less.
  - An SVG file, when it's read back, has the curves that `ribbons` returned, with square ends, and
    all of the ribbon is inside the picture. No test shows it in a browser.
