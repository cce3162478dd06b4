# Notes

## Open questions
None.

## Rules that must always hold
1. Every strand closes, and no stretch of ribbon is left out or used twice.
2. Every strand goes over and under by turns, all the way round.
3. Each crossing has exactly one upper and one lower pass, and a barrier has neither.
4. Every suggested merge lowers the number of strands by exactly one.
5. A merge never changes a locked line.
6. The picture shows the knot that was traced: ribbons are smooth, and have a gap at every underpass
   and nowhere else. At every width and gap, the middle of a ribbon never crosses another's, or its
   own, except at a crossing, where the lower one has its gap. At the default sizes, no two pieces
   touch. Rounding limits this: it may close the tip of a hairpin, or a tiny gap, as stated below.
7. A framework that isn't planar is refused, and one that is planar is woven.
8. Joining leaves as few strands as the locks allow. With no locks, that's one loop for each
   separate part.
9. An SVG file has the curves that `ribbons` returned, and all of the ribbon is inside the picture.
10. A line's lock changes only when the caller asks for that.
11. After joining by sets, every set is all of one kind, and every step has lowered the number of
    strands.
12. Joining by sets never changes a locked line, any other line of its set, or any lock.
13. Joining by sets stops only when no step is left. With one turn and no mirror, that's as few
    strands as the locks allow.
14. A call that refuses a symmetry, or a strand's number, changes nothing.
15. When a strand is turned over, each of its overs becomes an under, and each under an over. Its
    whole motif is turned over with it, and nothing else is.
16. Turning the same strand over twice gives back the knot as it was.
17. A knot in which nothing has been turned over has the usual hand at every crossing.
18. A framework that's moved, scaled, turned or renumbered gives a picture that matches, within the
    limit that README.md states.
19. So does its mirror image, once every motif is turned over.
20. The default sizes are never refused as too wide.

## Other rules
- There are two kinds of barrier, walls and cuts. SPEC.md's "every other line" means every line that
  isn't a barrier.
- A dot with no lines gets no ribbon, and is in nobody's way. Two dots at one place aren't the same
  dot, so lines that end at them are refused as touching.
- A coordinate has to be 0, or from 1e-100 to 1e100 in size, so that planarity can be judged
  exactly.
- `mark` takes the first line if several are equally near.
- `mark` keeps the line's lock, on or off, unless `is_locked` is given. A lock stops merges, and
  never the designer, so marking a locked line still changes its kind.
- Strands that only meet at a barrier are in different motifs.
- A negative number is refused like any other that no strand has.
- A merge may add a barrier, change one or take one away.
- Merges are listed as changes to crossings, then to walls, then to cuts, each in the order of the
  lines. `join` takes them in that order, and makes no attempt to keep a design symmetrical.
- A width that's given is used even if neighboring ribbons overlap. It's refused as `too_wide` only
  if a gap would reach the next crossing.
- A gap is measured from the part of the upper ribbon that's near the crossing, and no further than
  its next barrier. Past that it counts as a neighbor, which sizes over the defaults may overlap.
  So at those sizes an end may touch the ribbon that it goes under, away from the crossing. That
  doesn't lengthen the gap or refuse the size: whoever gives the size judges the picture.
- In a sliver, the edges of a hairpin may overlap, even at the default width. In one of about a
  ten-millionth of a radian or less, the two sides of the tip are closer than floats can tell apart,
  so the middle meets itself there. The triangle (0, 0), (3, 3), (1, 1.00000001) has one. It's still
  drawn.
- Many long lines that lie close together may take as long to draw as README.md says.
- A bend may lean toward the longer of its two lines, but not if their lengths are within 0.3%.
- A line whose clear space is under a billionth of its coordinates is woven, but `ribbons` refuses
  it as `too_cramped`.
- The default gap is a quarter of the width. A gap of 0 is allowed. If the width and the gap are
  both too small for floats to hold, the lower ribbon's ends reach the crossing.
- A framework with no lines has no strands, and draws as an empty picture.
- A line that a symmetry sends onto two lines has no match. The turn that moves nothing always sends
  a line onto itself alone.
- Fewer than 0 turns are refused as 0 turns are. There's no upper limit, and a mirror may have any
  finite angle.
- The calls that take a symmetry refuse a line with no length as malformed, though `mark` doesn't.
  Listing and marking sets don't ask whether lines touch.
- Changing a wall on the rim to a cut counts as making a barrier there, and so does the reverse.
  Kinds don't affect which lines are on the rim.
- A line that pokes into a space counts once among the lines around it. So a hexagon with a loose
  end inside is a hole, and a pentagon with one isn't.
- A step of two sets lists its changes in the order of merges.
