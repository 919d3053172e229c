type Coordinate = Int where 0 <= it <= 9
type Corners = List<[Coordinate; 4]> where it.size > 0

fn boxes_of(corners: Corners) -> List<Bounds> {
  corners.map(
    c => Bounds.between(Point { x: F64(c[0]), y: F64(c[1]) }, Point { x: F64(c[2]), y: F64(c[3]) })
  )
}

fn pairs_that_meet(these: [Bounds], those: [Bounds]) -> List<(Int, Int)> {
  var pairs = List<(Int, Int)>()
  for i, a in these {
    for j, b in those {
      is_apart =
        a.x.high < b.x.low or b.x.high < a.x.low or a.y.high < b.y.low or b.y.high < a.y.low
      if not is_apart { pairs.push((i, j)) }
    }
  }

  pairs
}

test "the overlapping pairs within a tree are found, once each" (corners: Corners) {
  boxes = boxes_of(corners)
  var found = List<(Int, Int)>()
  Tree(boxes).each_pair((i, j) => found.push((min(i, j), max(i, j))))
  expect found.sorted() == pairs_that_meet(boxes, boxes).filter(((i, j)) => i < j)
}

test "the overlapping pairs between two lists are found, by a join or by searches" (
  a: Corners,
  b: Corners,
) {
  (these, those) = (boxes_of(a), boxes_of(b))
  tree = Tree(these)
  var joined = List<(Int, Int)>(), searched = List<(Int, Int)>()
  tree.each_pair_with(Tree(those), (i, j) => joined.push((i, j)))
  for j, box in those {
    tree.search(node => node.meets(box), i => searched.push((i, j)))
  }

  expect joined.sorted() == pairs_that_meet(these, those)
  expect searched.sorted() == pairs_that_meet(these, those)
}

test "sorting by nearness keeps each cluster together" {
  var points = [(0, 0), (0, 90), (1, 1), (1, 91)].map(((x, y)) => Point { x: F64(x), y: F64(y) })
  sort_by_nearness(edit points, point => Bounds.between(point, point))
  expect points.map(point => point.y) == [0.0, 1.0, 90.0, 91.0]
}
