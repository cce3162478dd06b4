# Notes

## Open questions
- **Which way does a barrier turn a ribbon?** SPEC.md doesn't say, and knotwork uses both ways. So a
  line can be a `wall`, which ribbons run beside, or a `cut`, which ribbons turn back across.
- **"A crossing at every other line"** is read as "at every line that isn't a barrier", and not as
  "at every second line".
- **May a merge add a barrier, or only take one away?** It may do either, since a framework with no
  barriers often has several strands. Removing one is preferred, as that keeps more of the weave.
- **What should a bold ribbon do where it runs into the one that it goes under?** A gap is only
  measured near its crossing. With sizes over the defaults, an end can touch the upper ribbon further
  along or past a barrier, and is still drawn. In random frameworks, that's about 1 drawing in 60 at
  one and a half times the default width, and 1 in 8 at twice. The alternative is to keep each end
  clear of the whole upper piece, which would mean long gaps and more `too_wide` refusals.
- **May a hairpin turn overlap itself?** It may, even at the default width. In a sliver that makes a
  sharp spike: the triangle (5, 2), (6, 0), (3, 5) has one that's 17 widths long. The alternative is
  to turn back before the corner gets that narrow, which would change how slivers are drawn.
- **Should `mark` keep a line's lock?** It replaces the lock as well as the kind, so marking a locked
  line unlocks it unless `is_locked` is given again, and `join` may then change it. The alternative
  is to leave the lock alone unless it's given.

## Rules that must always hold
1. Every strand closes, and no stretch of ribbon is left out or used twice.
2. Every strand goes over and under by turns, all the way round.
3. Each crossing has exactly one upper and one lower pass, and a barrier has neither.
4. Every suggested merge lowers the number of strands by exactly one.
5. A merge never changes a locked line.
6. The picture shows the knot that was traced: ribbons are smooth, and have a gap at every underpass
   and nowhere else. At the default sizes, no two pieces touch.
7. A framework that isn't planar is refused, and one that is planar is woven.
8. Joining leaves as few strands as the locks allow. With no locks, that's one loop for each
   separate part.
9. An SVG file has the curves that `ribbons` returned, and all of the ribbon is inside the picture.

## Other rules
- A dot with no lines gets no ribbon, and is in nobody's way. Two dots at one place aren't the same
  dot, so lines that end at them are refused as touching.
- A coordinate has to be 0, or from 1e-100 to 1e100 in size, so that planarity can be judged exactly.
- `mark` takes the first line if several are equally near.
- Every crossing has the same hand. Seen from either of a line's dots, with y upward, the ribbon
  that starts on the left is on top. Mirror the framework and the picture to get the other hand.
- Merges are listed as changes to crossings, then to walls, then to cuts, each in the order of the
  lines. `join` takes them in that order, and makes no attempt to keep a design symmetrical.
- A width that's given is used even if neighboring ribbons overlap. It's refused as `too_wide` only
  if a gap would reach the next crossing.
- A gap is measured from the part of the upper ribbon that's near the crossing, and no further than
  its next barrier. Past that it counts as a neighbor, which sizes over the defaults may overlap.
- A line whose clear space is under a billionth of its coordinates is woven, but `ribbons` refuses
  it as `too_cramped`.
- The default gap is a quarter of the width. A gap of 0 is allowed.
- A framework with no lines has no strands, and draws as an empty picture.
