// Slow, plain ways to work out what the package does, for the tests to compare it with.
//
// It counts a framework's strands without following any, or looking at where its dots are.
//
// By a theorem of Rosenstiehl and Read, the count is the nullity, modulo 2, of the graph's
// Laplacian matrix. A cut is a line that's left out, and a wall is one whose dots are made one.

import math
import ./changes { Change }
import ./framework { Framework, Kind, Line }
import ./geometry/plane
import ./strands { Pass, Strand }

pub fn strand_count(framework: Framework) -> Int {
  walls = framework.lines.filter(line => line.kind == :wall)
  group = groups(framework.dots.size, walls)
  group_count = Set.of(group).size

  // Each face that walls close in has a loop of its own.
  walled_faces = walls.size - (framework.dots.size - group_count)

  // Each row is a set of bits, so there can be 64 dots at most.
  var rows = List.filled(framework.dots.size, u64(0))
  for line in framework.lines.filter(line => line.kind == :crossing) {
    ends = (u64(1) << group[line.from]) ^ (u64(1) << group[line.to])
    rows[group[line.from]] ^= ends
    rows[group[line.to]] ^= ends
  }

  group_count - rank(rows) + walled_faces - lone_dot_count(framework)
}

// How many separate parts the lines make.
pub fn part_count(framework: Framework) -> Int {
  Set.of(groups(framework.dots.size, framework.lines)).size - lone_dot_count(framework)
}

// Labels each dot, so that two have the same label if these lines connect them.
fn groups(dot_count: Size, lines: [Line]) -> List<Int> {
  var labels = List.filled_by(dot_count, dot => Int(dot))
  for line in lines {
    (from, to) = (labels[line.from], labels[line.to])
    labels = labels.map(label => if label == from { to } else { label })
  }

  labels
}

fn lone_dot_count(framework: Framework) -> Int {
  framework.dots.size - Set.of(framework.lines.flat_map(line => [line.from, line.to])).size
}

fn rank(rows: [u64]) -> Int {
  var basis = List<u64>()
  for row in rows {
    var rest = row
    for known in basis { rest = min(rest, rest ^ known) }
    if rest != 0 { basis.push(rest) }
  }

  basis.size
}

// The lines on the rim. It walks round each space, keeping it on the left, and knows an outside by
// its area.
pub fn rim(framework: Framework) -> Set<Int> {
  ways = framework.lines.flat_map(line => [(line.from, line.to), (line.to, line.from)])
  var found = Set<Int>()
  for start in 0..ways.size {
    var at = start, around = Set<Int>(), area = math.ExactSum.new()
    loop {
      (from, to) = (framework.dots[ways[at].0], framework.dots[ways[at].1])
      around.add(at / 2)
      area.add_dot([from.x, -from.y], [to.y, to.x])

      // Angles in floats can't tell apart the sides of a sliver, so this uses the exact order.
      var fan = ways.filter(way => way.0 == ways[at].1)
      fan.sort_with((a, b) => plane.comes_before(to, framework.dots[a.1], framework.dots[b.1]))
      back = fan.find(ways[at ^ 1]) else panic("there's always the way back")
      next = fan[(back - 1).floor_mod(fan.size)]
      at = ways.find(next) else panic("it's one of the ways")
      if at == start { break }
    }

    if area.value() <= 0.0 or around.size > 6 { found.add(start / 2) }
  }

  found
}

// The step that's preferred, out of every change of one set or two, each of which is counted
// afresh.
pub fn next_step(framework: Framework, sets: [List<Size>]) -> List<Change>? {
  order: List<Kind> = [:crossing, :wall, :cut]
  var changes = List<Change>()
  for kind in order {
    for set in sets {
      is_locked = set.any(line => framework.lines[line].is_locked)
      if not is_locked and framework.lines[set[0]].kind != kind {
        changes.push(Change { lines: set, kind })
      }
    }
  }

  var steps = List<List<Change>>()
  for i, first in changes {
    steps.push([first])
    for second in changes[i + 1..] {
      if first.lines != second.lines { steps.push([first, second]) }
    }
  }

  on_rim = rim(framework)
  count = strand_count(framework)
  steps.retain(step => strand_count(after(framework, step)) < count)
  steps.min_by(
    step => (
      step.any(change => change.kind != :crossing and change.lines.any(line => on_rim.has(line))),
      step.size,
      strand_count(after(framework, step)),
      step.map(change => (order.find(change.kind) else panic("no such kind"), change.lines[0])),
    )
  )
}

pub fn after(take framework: Framework, changes: [Change]) -> Framework {
  for change in changes {
    for line in change.lines { framework.lines[line].kind = change.kind }
  }

  framework
}

// The lines whose crossings swap when a strand is turned over. Those are its own, and then all the
// crossings of any strand that would otherwise stop going over and under by turns.
pub fn lines_to_swap(strands: [Strand], number: Size) -> List<Size> {
  var swapped = Set.of(crossings(strands[number]).map(pass => pass.line))
  while strands.first_where(strand => not alternates(strand, swapped)) is some(broken) {
    swapped.extend(crossings(broken).map(pass => pass.line))
  }

  swapped.keys().sorted()
}

fn crossings(strand: Strand) -> List<Pass> { strand.passes.filter(pass => pass.level != :turned) }

// Whether a strand would go over and under by turns, if the crossings at these lines were swapped.
pub fn alternates(strand: Strand, swapped: Set<Size> = Set()) -> Bool {
  is_over = crossings(strand).map(pass => (pass.level == :over) != swapped.has(pass.line))
  for i in 0..is_over.size {
    if is_over[i] == is_over[(i + 1) % is_over.size] { return false }
  }

  true
}
