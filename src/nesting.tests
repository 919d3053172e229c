import random
import ./sketches {
  any_crossing, any_overlap, closed, grid_size, lies_inside, long_ring, path, random_ring,
  runs_clockwise, square, surveyed, winding,
}

fn placements_of(paths: [List<Point>]) -> List<Placement> {
  :nested(placements) = nest(paths) else panic("the rings have faults")
  placements
}

test "an island inside a lake is land, whatever order the rings come in" {
  (pond, land, island, lake, offshore) =
    (square(3, 6), square(0, 9), square(2, 7), square(1, 8), square(20, 30))
  placements = placements_of([pond, land, island, lake, offshore])
  expect placements.map(each => each.is_hole()) == [true, false, false, true, false]
  expect placements.map(each => each.parent) == [some(2), none, some(3), some(1), none]
}

test "a ring in a bay is outside, and a hole that touches at every corner is inside" {
  coast = closed("0,0 0,9 2,9 2,2 7,2 7,9 9,9 9,0")
  expect placements_of([coast, closed("2,5 7,5 4,2")])[1].depth == 0
  expect placements_of([square(0, 4), closed("0,2 2,4 4,2 2,0")])[1].depth == 1
}

test "an outline that loops in at its westernmost corner still has a direction" {
  looped = closed("0,0 4,-1 4,1 0,0 6,6 6,-6")
  expect placements_of([looped])[0].is_clockwise
  expect not placements_of([looped.reversed()])[0].is_clockwise
}

test "every fault is listed, in the order of the rings" {
  paths = [square(0, 4), path("0,0 1,1"), square(3, 6), square(-1, 1), square(20, 30)]
  :faulty(faults) = nest(paths) else panic("no faults")
  expect faults.map(rings_named) == [(0, 2), (0, 3), (1, 1)]
}

test "a shape without rings has no faults" { expect placements_of([]).is_empty() }

fn placed(point: Point, is_surveyed: Bool) -> Point {
  if is_surveyed { surveyed(point) } else { point }
}

test "once backwards rings are turned, no ground is land twice or less than water" {
  var rng = random.new(2), holes = 0
  is_surveyed = each(false, true)
  for _ in 0..300 {
    var paths = if rng.below(2) == 0 {
      [square(-1, grid_size).map(point => placed(point, is_surveyed))].list()
    } else {
      []
    }

    for _ in 0..30 {
      tried = paths + [random_ring(edit rng).map(point => placed(point, is_surveyed))]
      is_sound = not any_crossing(tried) and not any_overlap(tried)
      expect (nest(tried) is :nested(_)) == is_sound
      if is_sound { paths = tried }
    }

    for at, placement in placements_of(paths) {
      if placement.is_backwards() { paths[at].reverse() }
      if placement.is_hole() { holes += 1 }
    }

    for _ in 0..200 {
      spot = Point { x: rng.float() * F64(grid_size), y: rng.float() * F64(grid_size) }
      expect winding(paths, placed(spot, is_surveyed)) is 0 | 1
    }
  }

  expect holes > 100
}

type Mishap = nothing | onto_a_corner | onto_an_edge | along_an_edge | out_of_turn | repeated

// Changes the ring in one place. `neighbor` has about as many corners, at about the same bearings.
fn Mishap.befall(self, edit ring: List<Point>, neighbor: [Point], edit rng: random.Rng) {
  at = 1 + rng.below(ring.size - 4)
  across = (at * (neighbor.size - 1) + ring.size / 2) / (ring.size - 1)
  (a, b) = (neighbor[across], neighbor[across + 1])
  match self {
    :nothing => {}
    :onto_a_corner => ring[at] = a
    :onto_an_edge => ring[at] = Point { x: (a.x + b.x) / 2.0, y: (a.y + b.y) / 2.0 }
    :along_an_edge => (ring[at], ring[at + 1]) = (a, b)
    :out_of_turn => ring.swap(at, at + 1)
    :repeated => ring.insert(at, ring[at])
  }
}

// Three long rings, one inside another, and small ones that may fall in their bays. Each starts
// anywhere and runs either way.
fn surveyed_coast(mishap: Mishap, corner_count: Int, edit rng: random.Rng) -> List<List<Point>> {
  var rings = List.filled_by(3, at => {
    near = 3000.0 * F64(at + 1)
    long_ring(edit rng, corner_count + rng.below(3), near, near + 2500.0)
  })

  mishap.befall(edit rings[1], rings[2 * rng.below(2)], edit rng)
  for _ in 0..4 {
    (x, y) = (F64(rng.between(-9000, 9000)), F64(rng.between(-9000, 9000)))
    rings.push(closed("0,0 1,2 2,1").map(point => Point { x: x + point.x, y: y + point.y }))
  }

  rng.shuffle(edit rings)
  rings.map(ring => {
    first = rng.below(ring.size - 1)
    points = (ring[first..] + ring[1..=first]).map(surveyed)
    if rng.chance(0.5) { points.reversed() } else { points }
  })
}

// Returns whether the rings were sound.
fn expect_same_as_model(paths: [List<Point>]) -> Bool {
  match nest(paths) {
    :faulty(faults) => {
      crosses = faults.any(fault => fault is :conflict(_, _, found) and found.contact is :crossing)
      expect crosses == any_crossing(paths)
      expect crosses or any_overlap(paths)
      false
    }
    :nested(placements) => {
      expect not any_crossing(paths) and not any_overlap(paths)
      around = List.filled_by(paths.size, inner => {
        List
          .filled_by(paths.size, outer => outer)
          .filter(outer => outer != inner and lies_inside(paths[inner], paths[outer]))
      })

      for at, placement in placements {
        expect placement.is_clockwise == runs_clockwise(paths[at])
        expect placement.depth == around[at].size
        expect placement.parent
          == around[at].first_where(outer => around[outer].size == around[at].size - 1)
      }

      true
    }
  }
}

test "long rings in a survey get the model's faults, directions and depths" {
  set_time_limit(120s)
  mishap = each(Mishap.all)
  var rng = random.new(u64(Int(mishap))), sound_count = 0
  for corner_count in [400, 150] + List.filled_by(24, at => 12 + 2 * at) {
    if expect_same_as_model(surveyed_coast(mishap, corner_count, edit rng)) { sound_count += 1 }
  }

  // Each mishap has to give the outcomes that it's there for.
  expect match mishap {
    :nothing | :repeated | :onto_a_corner => sound_count > 20
    :along_an_edge => sound_count == 0
    :onto_an_edge | :out_of_turn => 2 < sound_count < 24
  }
}
