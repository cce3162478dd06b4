# Reviews

## 2027-01-07, at e8c3bb3
Three bugs, all in the drawing. None was found in weaving, merging, joining or turning over.

### Bugs
**1. Facing motifs aren't always mirror images after one is turned over.**
- Input: README.md's pair of trefoils, with the triangles (0, 0), (5, 5), (1, 4) and (14, 0),
  (9, 5), (13, 4), each with its lines in that order. Call `turn_over(1)`, and then `ribbons(0.2)`.
- Right answer: strand 1's pieces are strand 0's, mirrored in x = 7. That's what the ticket adds the
  call for ("true mirror images", to within 0.01 in its case 2), and README.md says that turning
  over gives it.
- What it did: the piece that goes over line 5 is 0.18 from the mirror image of the one over line 2,
  near (12.07, 3.82). That's most of the ribbon's width. The default width gives the same miss.
- Also: (0, 0), (6, 0), (3, 2), mirrored in x = 8, misses by 0.10. The four dots (3, 1), (4, 0),
  (3, 3), (0, 2), joined in a ring by a wall, a crossing, a cut and a crossing and mirrored in
  x = 5, miss by 0.58, which is five default widths. There one motif has a sharp V where the other
  has a round curve. About 1 in 500 small frameworks on whole numbers missed by more than 0.05.

**2. A framework with equal turns can be drawn lopsided.**
- Input: the demo's rosette with 3 spokes in place of 6. That's a hub at (0, 0), joined to three
  dots at (sin a, cos a) for a = tau * i / 3, which are joined in a triangle. Call `ribbons()`.
- Right answer: a picture that's the same after a third of a turn. `sets` accepts 3 turns, every
  line is a crossing, and a turn keeps the hand. Keeping such a symmetry is the point of README.md's
  "Symmetric designs".
- What it did: of the three bends around the hub, two lean one way and the third leans the other.
  Turned by a third, the picture misses itself by 0.045, with a ribbon 0.077 wide.
- Also: a pinwheel, with dots at (r cos a, r sin a) for a = tau * i / 5, and r = 4 and 5. Join the
  inner dots in a ring, and inner dot i to outer dot i - 1. It misses by 0.38, with a ribbon 0.13
  wide. About 1 in 30 generated rosettes of radius 5 or less missed by more than 0.05.

**3. Nested squares take minutes to draw, and over four times as long as README.md says.**
- Input: for i from 1 to n, a square with corners (±i, ±i). Call `ribbons()`.
- Right answer: about 5 s for n = 250, and 80 s for 1,000. README.md gives those, and NOTES.md
  allows such shapes only that long.
- What it did: 20 to 24 s for 250, 91 s for 500, and 381 s for 1,000, which is 4,000 lines. On the
  same machine, test/large.stet's grid and wheel took only 1.3 and 1.6 times README.md's figures.
  The 250 squares take 6 s if they stand on their corners, and 0.5 s with `ribbons(0.17)`.

### For the owner to decide
These are stated, or look deliberate, but could hurt a user.
- `turn_over` turns the whole motif, and not just the strand (the open question in NOTES.md). On a
  2 by 2 grid, turning strand 0 and then strand 1 gives back the first knot, with no warning.
- A width may fit one hand only. The triangle (0, 0), (4, 0), (1, 1) is drawn at a width of 0.5, and
  is refused as `too_wide` once it's turned over. Its default width is 0.135.
- README.md's times for `join_by_sets` with 1 turn hold only for plain grids. A 300 by 300 grid with
  half of its lines barriers took 109 s, where README.md says 25 s and `join` took 0.03 s. A 100 by
  100 grid of walls took 49 s, where it says half a second.
- A dot that's meant to lie on a line may miss it by rounding, and then isn't refused as touching.
  The lines (0, 0) to (3, 1) and (0.3, 0.1) to (0.3, 2) are woven as two separate parts, and only
  `ribbons` objects, as `too_cramped`. A miss of 0.01 is drawn, with the whole ribbon 0.002 wide.

### What was tried
All of it went through the public calls, from a caller that isn't committed, against checks that
share no code with the package.
- 320,000 frameworks of up to 25 dots at the default sizes, half of them turned over: none was
  `too_wide`, and no piece had a kink, crossed a wall or a ribbon, or touched another piece.
- 39,000 more at other widths and gaps, and at scales of 1e-90 and 1e90, with each SVG file parsed.
- 43,000 symmetric designs with barriers and locks, built from known sets. Strand counts, sets and
  every step of `join_by_sets` matched a model that tries every change of one set or two.
- 430,000 small frameworks for planarity, against exact fractions.
- Frameworks against their own mirror images and turns, which found bugs 1 and 2.
- No lines, and the extremes of strand numbers, turns, angles, places to mark, widths and gaps.
- Times for long borders, rings, combs, and stretched, polar and framed grids, of up to 100,000
  lines.

## 2027-01-07, second review, at de1aea4
One more bug, in the drawing. The code hasn't changed, so the three above still stand.

### Bugs
**4. Two copies of one motif can be drawn with different shapes.**
- Input: the dots (0, 0), (10, 0), (0, 10), (10, 20), (10, 10), joined in that order by a crossing
  and three cuts. Add the same again, 30 further along x. Call `ribbons()`.
- Right answer: the second copy is the first, moved by 30. The coordinates are whole numbers, the
  copies are far apart and nothing is turned or mirrored. The repeats of a border have to match.
- What it did: the loop around (0, 10) is a plain oval, and the one around (30, 10) has a deep dent.
  They differ by 1.75 near (33.6, 9.3), with a ribbon 1.53 wide. Drawn alone, the first copy has a
  default width of 1.53, and the second 1.89.
- Also: units matter. The first copy, at a tenth of the size, has the dent and a width of 0.189.
  About 1 in 600 small grids with diagonals changed by over a quarter of a width when moved by 10,
  and about as many when scaled by 10. No square, stretched or triangular grid did. Try this input
  on any cure for bugs 1 and 2.

### For the owner to decide
- A bend may come to a point in a corner that's hardly a sliver. The triangle (1, 7), (0, 5),
  (3, 2), with walls on its first and third sides and a crossing on its second, has corners of 23
  degrees or more. At the default width, one bend has a radius of a fortieth of that width, and
  looks like a knob. Rule 6 calls ribbons smooth, and NOTES.md excuses only slivers.
- README.md says that `svg` has "a color for each strand", but six colors are used in turn. Strands
  0 and 6 of a 6 by 6 grid get the same one, so they can pass for one loop. README.md doesn't give
  the fields of `Paint`.
- `svg` draws y downward, which only the comments in the code say. NOTES.md gives the usual hand
  with y upward, so someone who follows it to copy a carving gets it upside down, in the other hand.

### What was tried
All of it ran in a separate project that installed the package with `stet add`, and isn't committed.
- README.md's three examples as they're written, the public types, and `stet prove deps`.
- 90,000 frameworks of kinds that are hard on floats: lines from 1 to a million long, stretched up
  to 10,000 times, up to 30 million from the origin, or with dots almost in line. In either hand,
  none panicked or was `too_wide`. In 46,000 more of the first three kinds, no piece had a kink,
  crossed a wall or a ribbon, or touched another piece.
- Searches that nudged dots toward a failure at the default sizes. Two pieces never came nearer than
  0.18 of a width, and none was refused. But that has little to spare: some were `too_wide` at 3%
  over the default width.
- 6,000 frameworks at rising widths and gaps: none was refused at one size and drawn at a larger
  one.
- 20,000 frameworks against copies that were moved, scaled or renumbered, which found bug 4.
- 600 wreaths that were tilted, rounded to four places and often far from the origin. Their sets,
  and their steps with 1 turn, were the same as before.
- Times for `join_by_sets` with mirrors, and on borders, friezes, and triangular and polar grids.
  All were in line with README.md's table, or faster. The large grid took 336 MB, where it says 350.
- No SVG file was shown in a browser or an editor.
