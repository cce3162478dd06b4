type Small = Int where 0 <= it <= 9
data Corners { x1: Small, y1: Small, x2: Small, y2: Small }

fn Corners.bounds(self) -> Bounds {
  Bounds.around([Point { x: F64(@x1), y: F64(@y1) }, Point { x: F64(@x2), y: F64(@y2) }])
}

fn spans_meet(a1: Int, a2: Int, b1: Int, b2: Int) -> Bool {
  max(min(a1, a2), min(b1, b2)) <= min(max(a1, a2), max(b1, b2))
}

test "the tree finds what a look at every box finds" (boxes: List<Corners>, area: Corners) {
  var expected = List<Size>()
  for index, box in boxes {
    if spans_meet(box.x1, box.x2, area.x1, area.x2)
        and spans_meet(box.y1, box.y2, area.y1, area.y2) {
      expected.push(index)
    }
  }

  expect BoxTree(boxes.map(box => box.bounds())).touching(area.bounds()).sorted() == expected
}
