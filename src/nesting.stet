// Works out which of a shape's rings lie inside which, from their points alone. Rings are named by
// their positions in the shape, from 0.
import ./bounds { Tree, sort_by_nearness }
import ./plane { Point }
import ./ring { Conflict, Defect, Ring }

// `depth` counts the rings around this one, and `parent` is the nearest of them.
pub data Placement { depth: Size, parent: Size?, is_clockwise: Bool }

// Land and water take turns, so an island in a lake is an outline again.
pub fn Placement.is_hole(self) -> Bool { @depth % 2 == 1 }

pub fn Placement.is_backwards(self) -> Bool { @is_clockwise == @is_hole() }

// In a ring's conflict with itself, `other` is the same as `ring`.
pub type Fault = defect(ring: Size, Defect) | conflict(ring: Size, other: Size, Conflict)

pub type Nesting = nested(List<Placement>) | faulty(List<Fault>)

pub fn nest(paths: [List<Point>]) -> Nesting {
  // Either every ring has a placement, which has that ring's own direction, or a fault is named.
  claim if result is :nested(placements) {
    placements.size == paths.size and every at, points in paths {
      Ring(points) returns ring
        and ring.conflict_with_itself() is none
        and placements[at].is_clockwise == ring.is_clockwise()
    }
  }

  claim if result is :faulty(faults) { faults.size > 0 }

  var rings = List<Numbered>(), faults = List<Fault>()
  for position, points in paths {
    invariant if faults.is_empty() {
      rings.size == position and every at, each in rings {
        each.position == at
          and Ring(paths[at]) returns ring
          and identical(ring, each.ring)
          and ring.conflict_with_itself() is none
      }
    }

    made = Ring(points) catch defect {
      faults.push(:defect(position, defect))
      continue
    }

    if made.conflict_with_itself() is some(found) {
      faults.push(:conflict(position, position, found))
    }

    rings.push(Numbered { position, ring: made })
  }

  if rings.is_empty() {
    return if faults.is_empty() { :nested([]) } else { :faulty(faults) }
  }

  map = RingMap(rings)
  faults.append(map.conflicts())
  if faults.is_empty() { :nested(map.placements()) } else { :faulty(faults.sorted_by(rings_named)) }
}

fn rings_named(fault: Fault) -> (Int, Int) {
  match fault {
    :defect(position, _) => (position, position)
    :conflict(position, other, _) => (position, other)
  }
}

type Numbered { position: Size, ring: Ring }

// Item n of the tree is the box around `rings[n]`.
type RingMap { rings: List<Numbered>, tree: Tree }

fn RingMap.new(take rings: List<Numbered>) -> RingMap {
  claim is_permutation(result.rings, old rings)

  sort_by_nearness(edit rings, each => each.ring.bounds())
  tree = Tree(rings.map(each => each.ring.bounds()))
  RingMap { rings, tree }
}

fn RingMap.conflicts(self) -> List<Fault> {
  var faults = List<Fault>()
  @tree.each_pair((a, b) => {
    (earlier, later) = if @rings[a].position < @rings[b].position { (a, b) } else { (b, a) }
    if @rings[earlier].ring.conflict_with(@rings[later].ring) is some(found) {
      faults.push(:conflict(@rings[earlier].position, @rings[later].position, found))
    }
  })

  faults
}

// The map has to hold all of the shape's rings. The search around each is made twice, since keeping
// its answers would take memory by the square of the depth.
fn RingMap.placements(self) -> List<Placement> {
  claim result.size == @rings.size
  claim every each in @rings {
    if every other in @rings { other.position != each.position or identical(other, each) } {
      result[each.position].is_clockwise == each.ring.is_clockwise()
    }
  }

  var depths = List.filled(@rings.size, Size(0))
  for each in @rings { depths[each.position] = @positions_around(each).size }

  var placements = depths.map(depth => Placement { depth, parent: none, is_clockwise: false })
  for each in @rings {
    edit placement = placements[each.position]
    placement.parent = @positions_around(each).max_by(position => depths[position])
    placement.is_clockwise = each.ring.is_clockwise()
  }

  placements
}

fn RingMap.positions_around(self, inner: Numbered) -> List<Size> {
  var positions = List<Size>()
  @tree.search(
    box => box.covers(inner.ring.bounds()),
    at => {
      outer = @rings[at]
      if outer.position != inner.position and outer.ring.encloses(inner.ring) {
        positions.push(outer.position)
      }
    },
  )

  positions
}
