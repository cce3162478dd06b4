// Finds the things that are near a place, without looking at all the others.

import ./plane { Point, Segment }

pub data Bounds { low: Point, high: Point }

pub fn Bounds.around(points: [Point]) -> Bounds {
  require not points.is_empty()

  var bounds = Bounds { low: points[0], high: points[0] }
  for p in points { bounds = bounds.joined(Bounds { low: p, high: p }) }
  bounds
}

pub fn Bounds.of(segment: Segment) -> Bounds { Bounds.around([segment.from, segment.to]) }

pub fn Bounds.joined(self, other: Bounds) -> Bounds {
  Bounds { low: @low.min(other.low), high: @high.max(other.high) }
}

pub fn Bounds.grown(self, margin: F64) -> Bounds {
  step = Point { x: margin, y: margin }
  Bounds { low: @low - step, high: @high + step }
}

pub fn Bounds.touches(self, other: Bounds) -> Bool {
  @low.x <= other.high.x
    and other.low.x <= @high.x
    and @low.y <= other.high.y
    and other.low.y <= @high.y
}

// The nodes are listed with each parent before its children, so a search needs no stack.
pub type BoxTree { nodes: List<Node> }

// Only a leaf has an item.
type Node { bounds: Bounds, descendants: Size, item: Size? }

type Item { bounds: Bounds, index: Size }

pub fn BoxTree.new(boxes: [Bounds]) -> BoxTree {
  var items = List.filled_by(boxes.size, index => Item { bounds: boxes[index], index })
  var nodes = List<Node>()
  add_nodes(edit nodes, edit items)
  BoxTree { nodes }
}

fn add_nodes(edit nodes: List<Node>, edit items: [Item]) {
  decreases items.size

  first = items.first() else return
  if items.size == 1 {
    nodes.push(Node { bounds: first.bounds, descendants: 0, item: first.index })
    return
  }

  var bounds = first.bounds
  for item in items { bounds = bounds.joined(item.bounds) }
  nodes.push(Node { bounds, descendants: 2 * items.size - 2, item: none })

  axis = (bounds.high - bounds.low).dominant_axis()
  items.sort_by(item => (item.bounds.low + item.bounds.high).component(axis))
  half = items.size / 2
  add_nodes(edit nodes, edit items[..half])
  add_nodes(edit nodes, edit items[half..])
}

// Returns the index of each box that touches the area, in no particular order.
pub fn BoxTree.touching(self, area: Bounds) -> List<Size> {
  var found = List<Size>(), at = 0
  while at < @nodes.size {
    node = @nodes[at]
    if node.bounds.touches(area) {
      if node.item is some(index) { found.push(index) }
      at += 1
    } else {
      at += 1 + node.descendants
    }
  }

  found
}
