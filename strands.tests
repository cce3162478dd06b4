import ./framework { Framework }
import ./lookups { levels }
import ./shapes { triangle }

fn strands_of(framework: Framework) -> List<Strand> {
  trace(framework.lines, Corners.of(framework)).strands
}

test "a triangle makes a trefoil" {
  shape = triangle((0.0, 0.0), (2.0, 0.0), (1.0, 2.0))
  expect strands_of(shape).map(levels) == ["over0 under1 over2 under0 over1 under2"]
}

test "one line makes a figure of eight, a loop around it or a ring around each dot" {
  var stick = Framework.grid(1, 0)
  expect strands_of(stick).map(levels) == ["over0 under0"]
  stick.lines[0].kind = :wall
  expect strands_of(stick).map(levels) == ["turned0 turned0"]
  stick.lines[0].kind = :cut
  expect strands_of(stick).map(levels) == ["turned0", "turned0"]
}

test "a plain grid has as many strands as the greatest divisor of its counts of dots" {
  for columns in 1..9 {
    for rows in 0..9 {
      expect strands_of(Framework.grid(columns, rows)).size == (columns + 1).gcd(rows + 1)
    }
  }
}

test "walls everywhere make a loop for each face, and cuts everywhere a ring for each dot" {
  var grid = Framework.grid(3, 2)
  for edit line in grid.lines { line.kind = :wall }
  expect strands_of(grid).size == 7
  for edit line in grid.lines { line.kind = :cut }
  expect strands_of(grid).size == 12
}

expect strands_of(Framework {}).is_empty()
