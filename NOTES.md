# Notes

## Open questions
None.

## Rules that must always hold
1. A framework that isn't planar is refused, and one that is planar is woven.
2. Every strand closes, and no stretch of ribbon is left out or used twice.
3. Every strand goes over and under by turns, all the way round. Each crossing has exactly one upper
   and one lower pass, and a barrier has neither.
4. Every suggested merge lowers the number of strands by exactly one. Every step of joining by sets
   lowers it too, and leaves each set all of one kind.
5. No merge or step changes a locked line, and no step changes another line of its set. A lock goes
   on or comes off only when the caller asks for that.
6. Joining stops only when no merge or step is left. For `join`, and for one turn with no mirror,
   that's as few strands as the locks allow. With no locks, it's one loop for each separate part.
7. Turning a strand over swaps the overs and unders of its whole motif, and of nothing else. Doing
   it twice gives back the knot as it was.
8. A call that's refused changes nothing.
9. The picture shows the knot that was traced: ribbons are smooth, and have a gap at every underpass
   and nowhere else. At every width and gap, the middle of a ribbon never crosses another's, or its
   own, except at a crossing, where the lower one has its gap. Rounding may close a tiny gap or the
   tip of a hairpin, within the limits that README.md states.
10. The default sizes are never refused as too wide, and at those sizes no two pieces touch.
11. A framework that's moved, scaled, turned or renumbered gives a picture that matches, within the
    limits that README.md states. So does its mirror image, once every motif is turned over.
12. An SVG file has the curves that `ribbons` returned, and all of the ribbon is inside the picture.

## Other rules
Frameworks:
- A dot with no lines gets no ribbon, and is in nobody's way. Two dots at one place aren't the same
  dot, so lines that end at them are refused as touching.
- A coordinate has to be 0, or from 1e-100 to 1e100 in size, so that planarity can be judged
  exactly.
- A framework with no lines has no strands, and draws as an empty picture.
- `mark` takes the first line if several are equally near.

Drawing:
- The default gap is a quarter of the width, and a gap of 0 is allowed.
- A width and a gap are refused as `too_wide` only if a gap would reach the next crossing.
- A gap is measured from the part of the upper ribbon that's near the crossing, and no further than
  its next barrier. Past that it counts as a neighbor, and touching it neither lengthens the gap nor
  refuses the size.
- In a sliver, the edges of a hairpin may overlap, even at the default width.
- A bend may tuck in beside the longer of its two lines, but not if their lengths are within 0.3%.
- A line whose clear space is under a billionth of its coordinates is woven, but `ribbons` refuses
  it as `too_cramped`.

Symmetry:
- There's no upper limit on the number of turns, and a mirror may have any finite angle.
- The turn that moves nothing always sends a line onto itself alone, however near another line is.
- The calls that take a symmetry refuse a line with no length as malformed, though `mark` doesn't.
  Listing and marking sets don't ask whether lines touch.
- Changing a wall on the rim to a cut counts as making a barrier there, and so does the reverse.
  Kinds don't affect which lines are on the rim.
- A line that pokes into a space counts once among the lines around it. So a hexagon with a loose
  end inside is a hole, and a pentagon with one isn't.
- A step of two sets lists its changes in the order of merges.
