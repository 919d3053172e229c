// Helpers that draw rings for tests, and a slow model of their geometry that shares no code with
// the program. The model works in whole numbers, so it's exact.
import math { tau }
import random
import ./plane { Point }

// Reads points that are written as "0,0 0,4 4,0".
pub fn path(text: Str) -> List<Point> {
  text.words().map(word => {
    [x, y] = word.split(',').filter_map(number => number.to_float()) else panic("not a point")
    Point { x, y }
  })
}

pub fn closed(text: Str) -> List<Point> {
  points = path(text)
  points + [points[0]]
}

// A clockwise square.
pub fn square(low: Int, high: Int) -> List<Point> {
  closed("{low},{low} {low},{high} {high},{high} {high},{low}")
}

pub const grid_size = 6

// The grid is small, so rings often share corners and lines.
pub fn random_ring(edit rng: random.Rng) -> List<Point> {
  var points = List<Point>()
  corner_count = if rng.below(3) == 0 { 4 + rng.below(4) } else { 3 }
  while points.size < corner_count or points.first() == points.last() {
    points.push(Point { x: F64(rng.below(grid_size)), y: F64(rng.below(grid_size)) })
    points.dedup()
  }

  points + [points[0]]
}

// Where a point of a grid with lines 10 cm apart is in a survey. Tenths aren't exact in binary, so
// points that were in line now miss it by a last bit, or don't.
pub fn surveyed(point: Point) -> Point {
  Point { x: (5123451.0 + point.x) / 10.0, y: (61234567.0 + point.y) / 10.0 }
}

// A jagged ring of grid points, whose distances from the origin are between `near` and `far`.
pub fn long_ring(edit rng: random.Rng, corner_count: Int, near: F64, far: F64) -> List<Point> {
  points = List.filled_by(corner_count, at => {
    angle = tau * F64(at) / F64(corner_count)
    distance = near + (far - near) * rng.float()
    Point { x: (distance * angle.cos()).round(), y: (distance * angle.sin()).round() }
  })

  points + [points[0]]
}

// A point in units of 2^-34, which is the last bit of a survey's x.
data Spot { x: Int, y: Int }

fn in_units(value: F64) -> Int {
  units = value.ldexp(34)
  if units != units.round() { panic("too fine for the model") }
  units.to_int() else panic("too large for the model")
}

fn spot_of(point: Point) -> Spot { Spot { x: in_units(point.x), y: in_units(point.y) } }

fn cross(origin: Spot, a: Spot, b: Spot) -> i128 {
  i128(a.x - origin.x) * (b.y - origin.y) - i128(a.y - origin.y) * (b.x - origin.x)
}

fn dot(origin: Spot, a: Spot, b: Spot) -> i128 {
  i128(a.x - origin.x) * (b.x - origin.x) + i128(a.y - origin.y) * (b.y - origin.y)
}

data Step { start: Spot, end: Spot, next: Spot }

fn steps_of(rings: [List<Point>]) -> List<Step> {
  rings.flat_map(ring => {
    var spots = ring.map(spot_of)
    spots.dedup()
    last = spots.size - 1
    List.filled_by(last, at => Step {
      start: spots[at],
      end: spots[at + 1],
      next: spots[(at + 1) % last + 1],
    })
  })
}

fn Step.passes_over(self, spot: Spot) -> Bool {
  cross(spot, @start, @end) == 0 and dot(spot, @start, @end) < 0
}

// Whether `a` comes before `b` for someone at `origin` who turns counterclockwise from due east.
fn is_seen_first(origin: Spot, a: Spot, b: Spot) -> Bool {
  is_a_north = (a.y, a.x) > (origin.y, origin.x)
  is_b_north = (b.y, b.x) > (origin.y, origin.x)
  if is_a_north == is_b_north { cross(origin, a, b) > 0 } else { is_a_north }
}

// For each time that a ring passes through `spot`, the bearings that it comes from and goes to. A
// bearing is given by how many of the others come before it.
fn passes_through(steps: [Step], spot: Spot) -> List<(Int, Int)> {
  var ends = List<Spot>()
  for step in steps {
    if step.end == spot {
      ends += [step.start, step.next]
    } else if step.passes_over(spot) {
      ends += [step.start, step.end]
    }
  }

  bearings = ends.map(end => ends.count(other => is_seen_first(spot, other, end)))
  bearings.chunks(2).map(pass => (Int(pass[0]), Int(pass[1])))
}

// Any shared stretch ends at a corner, from which two lines leave on one bearing.
pub fn any_overlap(rings: [List<Point>]) -> Bool {
  steps = steps_of(rings)
  steps.any(step => {
    passes = passes_through(steps, step.start)
    bearings = passes.map(pass => pass.0) + passes.map(pass => pass.1)
    bearings.any(one => bearings.count(other => other == one) > 1)
  })
}

fn Step.separates(self, other: Step) -> Bool {
  (first, second) = (cross(@start, @end, other.start), cross(@start, @end, other.end))
  first < 0 < second or second < 0 < first
}

fn paths_cross_at(steps: [Step], spot: Spot) -> Bool {
  passes = passes_through(steps, spot).map(((p, q)) => (min(p, q), max(p, q)))
  passes.any(p => passes.any(q => p.0 < q.0 < p.1 < q.1))
}

pub fn any_crossing(rings: [List<Point>]) -> Bool {
  steps = steps_of(rings)
  steps.any(step => {
    paths_cross_at(steps, step.start)
      or steps.any(other => step.separates(other) and other.separates(step))
  })
}

fn Step.has(self, spot: Spot) -> Bool { spot == @start or spot == @end or @passes_over(spot) }

fn point_of(spot: Spot) -> Point {
  Point { x: F64(spot.x).ldexp(-34), y: F64(spot.y).ldexp(-34) }
}

// The points of an edge at which paths cross. On the grid, only the division has to round.
pub fn crossings_on(start: Point, end: Point, rings: [List<Point>]) -> List<Point> {
  steps = steps_of(rings)
  edge = steps_of([[start, end].list()])[0]
  corners = steps.map(step => step.start).filter(at => edge.has(at) and paths_cross_at(steps, at))
  crossed = steps.filter(step => step.separates(edge) and edge.separates(step))
  corners.map(point_of) + crossed.map(step => {
    near = F64(cross(step.start, step.end, edge.start))
    far = F64(cross(step.start, step.end, edge.end))
    Point {
      x: (end.x * near - start.x * far) / (near - far),
      y: (end.y * near - start.y * far) / (near - far),
    }
  })
}

// The corners on the stretches that an edge shares with any other, from west to east.
pub fn shared_corners_on(start: Point, end: Point, rings: [List<Point>]) -> List<Point> {
  steps = steps_of(rings)
  edge = steps_of([[start, end].list()])[0]
  corners = steps.map(step => step.start).filter(at => edge.has(at))
  shared = corners.filter(at => {
    corners.any(to => to != at and steps.count(step => step.has(at) and step.has(to)) > 1)
  })

  shared.sorted_by(at => (at.x, at.y)).map(point_of)
}

// Goes by the sign of the ring's area.
pub fn runs_clockwise(ring: List<Point>) -> Bool {
  steps = steps_of([ring])
  steps.sum(step => cross(steps[0].start, step.start, step.end)) < 0
}

// The rings mustn't cross or overlap. It takes the middle of an edge of `inner` that's clear of
// `outer`, and counts the edges that pass due north of there.
pub fn lies_inside(inner: List<Point>, outer: List<Point>) -> Bool {
  doubled = outer.map(point => Point { x: 2.0 * point.x, y: 2.0 * point.y })
  border = steps_of([doubled])
  for step in steps_of([inner]) {
    spot = Spot { x: step.start.x + step.end.x, y: step.start.y + step.end.y }
    if not passes_through(border, spot).is_empty() { continue }
    above = border.count(edge => {
      (west, east) = if edge.start.x < edge.end.x {
        (edge.start, edge.end)
      } else {
        (edge.end, edge.start)
      }

      west.x <= spot.x < east.x and cross(west, east, spot) < 0
    })

    return above % 2 == 1
  }

  panic("the middle of every edge is on the other ring")
}

// How many times the rings go clockwise around `spot`, which mustn't be on any of them. A map shows
// land where this is 1, and water where it's 0.
pub fn winding(rings: [List<Point>], spot: Point) -> Int {
  var angle = 0.0
  for ring in rings {
    offsets = ring.map(point => Point { x: point.x - spot.x, y: point.y - spot.y })
    for at in 1..ring.size {
      (a, b) = (offsets[at - 1], offsets[at])
      angle += (a.x * b.y - a.y * b.x).atan2(a.x * b.x + a.y * b.y)
    }
  }

  (-angle / tau).round().to_int() else panic("not an angle")
}
