fn ties(kind: Kind) -> List<Int> { List.filled_by(4, arm => through(kind, 4 + arm) - 4) }

expect ties(:crossing) == [2, 3, 0, 1]
expect ties(:wall) == [3, 2, 1, 0]
expect ties(:cut) == [1, 0, 3, 2]

test "each line is tied to the next one around its dot, whatever order they're listed in" {
  var star = Framework {}
  hub = star.add_dot(0.0, 0.0)
  south = Line { from: hub, to: star.add_dot(0.0, -1.0) }
  east = Line { from: star.add_dot(1.0, 0.0), to: hub }
  west = Line { from: hub, to: star.add_dot(-1.0, 0.0) }
  north = Line { from: hub, to: star.add_dot(0.0, 1.0) }
  star.lines = [south, east, west, north]
  partners = Corners.of(star).partners

  // At the hub, the left arms are 6 to the east, 12 to the north, 8 to the west and 0 to the south.
  expect [6, 12, 8, 0].map(arm => partners[arm]) == [13, 9, 1, 7]

  // At a loose end, the ribbon goes around the dot and comes back.
  expect [2, 4, 10, 14].map(arm => partners[arm]) == [3, 5, 11, 15]
}
