import system { FakeLog }

test "the panel ends as one loop, and the other designs keep theirs apart" {
  with Log = FakeLog.new() { expect panel().strands().size == 1 }
  expect wreath().strands().size == 12 and rosette().strands().size == 3
}
