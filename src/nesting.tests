import random
import ./sketches {
  any_crossing, any_overlap, closed, grid_size, path, random_ring, square, winding,
}

fn placements_of(paths: [List<Point>]) -> List<Placement> {
  :nested(placements) = nest(paths) else panic("the rings have faults")
  placements
}

test "an island inside a lake is land, whatever order the rings come in" {
  (pond, land, island, lake, offshore) =
    (square(3, 6), square(0, 9), square(2, 7), square(1, 8), square(20, 30))
  placements = placements_of([pond, land, island, lake, offshore])
  expect placements.map(each => each.is_hole()) == [true, false, false, true, false]
  expect placements.map(each => each.parent) == [some(2), none, some(3), some(1), none]
}

test "a ring in a bay is outside, and a hole that touches at every corner is inside" {
  coast = closed("0,0 0,9 2,9 2,2 7,2 7,9 9,9 9,0")
  expect placements_of([coast, closed("2,5 7,5 4,2")])[1].depth == 0
  expect placements_of([square(0, 4), closed("0,2 2,4 4,2 2,0")])[1].depth == 1
}

test "an outline that loops in at its westernmost corner still has a direction" {
  looped = closed("0,0 4,-1 4,1 0,0 6,6 6,-6")
  expect placements_of([looped])[0].is_clockwise
  expect not placements_of([looped.reversed()])[0].is_clockwise
}

test "every fault is listed, in the order of the rings" {
  paths = [square(0, 4), path("0,0 1,1"), square(3, 6), square(-1, 1), square(20, 30)]
  :faulty(faults) = nest(paths) else panic("no faults")
  expect faults.map(rings_named) == [(0, 2), (0, 3), (1, 1)]
}

test "a shape without rings has no faults" { expect placements_of([]).is_empty() }

test "once backwards rings are turned, no ground is land twice or less than water" {
  var rng = random.new(2), holes = 0
  for _ in 0..300 {
    var paths = if rng.below(2) == 0 { [square(-1, grid_size)].list() } else { [] }
    for _ in 0..30 {
      tried = paths + [random_ring(edit rng)]
      is_sound = not any_crossing(tried) and not any_overlap(tried)
      expect (nest(tried) is :nested(_)) == is_sound
      if is_sound { paths = tried }
    }

    for at, placement in placements_of(paths) {
      if placement.is_backwards() { paths[at].reverse() }
      if placement.is_hole() { holes += 1 }
    }

    for _ in 0..200 {
      spot = Point { x: rng.float() * F64(grid_size), y: rng.float() * F64(grid_size) }
      expect winding(paths, spot) is 0 | 1
    }
  }

  expect holes > 100
}
