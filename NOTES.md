# Notes

## Open questions
- **Which way does a barrier turn a ribbon?** SPEC.md doesn't say, and knotwork uses both ways. So a
  line can be a `wall`, which ribbons run beside, or a `cut`, which ribbons turn back across.
- **"A crossing at every other line"** is read as "at every line that isn't a barrier", and not as
  "at every second line".
- **May a merge add a barrier, or only take one away?** It may do either, since a framework with no
  barriers often has several strands. Removing one is preferred, as that keeps more of the weave.

## Rules that must always hold
1. Every strand closes, and no stretch of ribbon is left out or used twice.
2. Every strand goes over and under by turns, all the way round.
3. Each crossing has exactly one upper and one lower pass, and a barrier has neither.
4. Every suggested merge lowers the number of strands by exactly one.
5. A merge never changes a locked line.
6. The picture shows the knot that was traced: ribbons are smooth, meet only at crossings, and have
   a gap at every underpass and nowhere else.
7. A framework that isn't planar is refused, and one that is planar is woven.
