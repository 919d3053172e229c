import random
import ./sketches {
  any_crossing, any_overlap, closed, crossings_on, shared_corners_on, path, random_ring, square,
  surveyed,
}

fn own_contact(text: Str) -> Contact? { Ring(closed(text)).conflict_with_itself()?.contact }

fn contact_with_square(text: Str) -> Contact? {
  Ring(square(0, 4)).conflict_with(Ring(closed(text)))?.contact
}

test "a ring has to close, and to have three corners" {
  expect Ring(path("0,0 0,4 4,4 4,0")) fails :unclosed
  expect Ring(path(each("", "1,1", "0,0 0,4 0,4 0,0"))) fails :too_few_points
  expect Ring(path("0,0 0,0 0,4 4,4 4,4 -0,0 0,0")).corners.size == 3
}

test "a ring may touch itself, but not cross or retrace itself" {
  expect own_contact("0,0 0,6 6,6 6,0 3,0 4,2 2,2 3,0") is none
  expect own_contact("0,0 0,6 6,6 6,0 3,0 2,2 4,2 3,0") == :crossing
  expect own_contact("0,0 4,4 4,0 0,4") == :crossing
  expect own_contact("0,0 2,2 4,4 4,0 2,2 0,4") == :crossing
  expect own_contact("0,0 0,4 0,6 0,4 4,4") == :overlap
  expect own_contact("0,0 1,1 2,2") == :overlap
}

test "rings that cross at a corner are found though they leave it in opposite directions" {
  expect own_contact("0,0 4,0 4,-4 0,0 -4,0 0,-4") == :crossing

  // The second ring goes into the first at (4, 0) and out at (0, 0), and crosses it nowhere else.
  (first, second) = (closed("0,0 2,-2 4,0 6,0 2,2"), closed("4,0 0,0 -2,2 -2,-4 4,-4"))
  expect Ring(first).conflict_with(Ring(second))?.contact == :crossing
}

test "two rings may touch, but not cross or share an edge" {
  expect contact_with_square(each("4,4 5,6 6,5", "0,2 2,3 2,1", "0,2 2,4 4,2 2,0")) is none
  expect contact_with_square("2,2 2,6 6,2") == :crossing
  expect contact_with_square("0,0 4,4 9,-3") == :crossing  // It only crosses at two corners.
  expect contact_with_square(each("4,1 4,3 6,2", "0,0 0,4 4,4 4,0")) == :overlap
}

test "a long ring of shuffled points is judged without finding every crossing" {
  var rng = random.new(3)
  points = List.filled_by(200_000, _ => Point { x: rng.float(), y: rng.float() })
  expect Ring(points + [points[0]]).conflict_with_itself()?.contact == :crossing
}

fn expect_same_as_model(paths: [List<Point>]) {
  rings = paths.map(points => Ring(points))
  var conflicts = rings.filter_map(ring => ring.conflict_with_itself())
  if rings is [a, b] and a.conflict_with(b) is some(conflict) { conflicts.push(conflict) }

  found = conflicts.map(conflict => conflict.contact)
  expect found.has(:crossing) == any_crossing(paths)
  if not found.has(:crossing) { expect found.has(:overlap) == any_overlap(paths) }
}

test "the conflicts that are found are the model's, on a grid and in a survey" {
  var rng = random.new(1)
  is_surveyed = each(false, true)
  for _ in 0..10_000 {
    drawn = [random_ring(edit rng), random_ring(edit rng)]
    expect_same_as_model(drawn.map(ring => if is_surveyed { ring.map(surveyed) } else { ring }))
  }
}

// Whether two paths cross where they meet depends only on the bearings that they come from and go
// to. Random rings seldom meet there and nowhere else.
test "the conflicts are the model's for every way in which a ring can pass one spot twice" {
  set_time_limit(120s)
  spot = Point { x: 0.0, y: 0.0 }
  around = path("2,0 2,1 2,2 0,2 -2,2 -2,0 -2,-1 -2,-2 0,-2 2,-2")
  for a in around {
    for b in around {
      for c in around {
        for d in around {
          expect_same_as_model([[spot, a, b, spot, c, d, spot].list()])

          // One of the passes is along an edge, if d and a are opposite.
          if a != d { expect_same_as_model([[a, b, spot, c, d, a].list()]) }
        }
      }
    }
  }
}

test "a crossing's point may be a corner, even one that both paths leave along one line" {
  for (ring, point) in [("0,0 6,3 6,0 0,3", "3,1.5"), ("0,0 2,2 4,4 4,0 2,2 0,4", "2,2")] {
    expect Ring(closed(ring)).conflict_with_itself()?.point() == path(point)[0]
  }

  expect Ring(closed("0,0 4,0 4,-4 0,0 -4,0 0,-4")).conflict_with_itself()?.point()
    == path("0,0")[0]
}

test "a shared stretch's point is at its end, though the other ring has corners along it" {
  corners = path("2,0 4,0 6,0 8,0 5,-3")
  first = each(0..5)
  other = corners[first..] + corners[..=first]
  found = Ring(square(0, 9)).conflict_with(Ring(each(other, other.reversed())))
  expect found?.point() == corners[0]
}

test "a conflict's point is one that the model finds on the named edge" {
  var rng = random.new(4), overlaps_of_two = 0
  for _ in 0..5000 {
    (a, b) = (random_ring(edit rng), random_ring(edit rng))
    own = Ring(a).conflict_with_itself()
    found = own else Ring(a).conflict_with(Ring(b)) else continue
    if own is none and Ring(b).conflict_with_itself() is not none { continue }
    paths = if own is none { [a, b].list() } else { [a].list() }
    Edge { start, end, .. } = found.edge
    match found.contact {
      :crossing => expect crossings_on(start, end, paths).has(found.point())
      :overlap => expect shared_corners_on(start, end, paths).first() == found.point()
    }

    if own is none and found.contact is :overlap { overlaps_of_two += 1 }
  }

  expect overlaps_of_two > 20
}
