// Helpers that draw rings for tests, and a slow model of their geometry that shares no code with
// the program. The model's arithmetic is exact for the small whole numbers that tests use.
import math { tau }
import random
import ./plane { Point }

// Reads points that are written as "0,0 0,4 4,0".
pub fn path(text: Str) -> List<Point> {
  text.words().map(word => {
    [x, y] = word.split(',').filter_map(number => number.to_float()) else panic("not a point")
    Point { x, y }
  })
}

pub fn closed(text: Str) -> List<Point> {
  points = path(text)
  points + [points[0]]
}

// A clockwise square.
pub fn square(low: Int, high: Int) -> List<Point> {
  closed("{low},{low} {low},{high} {high},{high} {high},{low}")
}

pub const grid_size = 6

// The grid is small, so rings often share corners and lines.
pub fn random_ring(edit rng: random.Rng) -> List<Point> {
  var points = List<Point>()
  corner_count = if rng.below(3) == 0 { 4 + rng.below(4) } else { 3 }
  while points.size < corner_count or points.first() == points.last() {
    points.push(Point { x: F64(rng.below(grid_size)), y: F64(rng.below(grid_size)) })
    points.dedup()
  }

  points + [points[0]]
}

fn cross(origin: Point, a: Point, b: Point) -> F64 {
  (a.x - origin.x) * (b.y - origin.y) - (a.y - origin.y) * (b.x - origin.x)
}

fn dot(origin: Point, a: Point, b: Point) -> F64 {
  (a.x - origin.x) * (b.x - origin.x) + (a.y - origin.y) * (b.y - origin.y)
}

fn edges_of(rings: [List<Point>]) -> List<(Point, Point)> {
  rings.flat_map(ring => List.filled_by(ring.size - 1, at => (ring[at], ring[at + 1])))
}

fn bearing(origin: Point, target: Point) -> F64 {
  (target.y - origin.y).atan2(target.x - origin.x).round_to(6)
}

// For each time that a ring passes through `spot`, the bearings that it comes from and goes to.
fn passes_through(rings: [List<Point>], spot: Point) -> List<(F64, F64)> {
  var passes = List<(F64, F64)>()
  for ring in rings {
    for at in 1..ring.size {
      if ring[at] == spot {
        passes.push((bearing(spot, ring[at - 1]), bearing(spot, ring[at % (ring.size - 1) + 1])))
      } else if cross(spot, ring[at - 1], ring[at]) == 0.0
          and dot(spot, ring[at - 1], ring[at]) < 0.0 {
        passes.push((bearing(spot, ring[at - 1]), bearing(spot, ring[at])))
      }
    }
  }

  passes
}

// Any shared stretch ends at a corner, from which two lines leave on one bearing.
pub fn any_overlap(rings: [List<Point>]) -> Bool {
  edges_of(rings).any(((corner, _)) => {
    passes = passes_through(rings, corner)
    bearings = passes.map(pass => pass.0) + passes.map(pass => pass.1)
    bearings.any(one => bearings.count(other => other == one) > 1)
  })
}

pub fn any_crossing(rings: [List<Point>]) -> Bool {
  edges = edges_of(rings)
  edges.any(((a, b)) => {
    passes = passes_through(rings, a).map(((p, q)) => (min(p, q), max(p, q)))
    passes.any(p => passes.any(q => p.0 < q.0 < p.1 < q.1))
      or edges.any(
        ((c, d)) => cross(a, b, c) * cross(a, b, d) < 0.0 and cross(c, d, a) * cross(c, d, b) < 0.0
      )
  })
}

// How many times the rings go clockwise around `spot`, which mustn't be on any of them. A map shows
// land where this is 1, and water where it's 0.
pub fn winding(rings: [List<Point>], spot: Point) -> Int {
  angle = edges_of(rings).sum(((a, b)) => cross(spot, a, b).atan2(dot(spot, a, b)))
  (-angle / tau).round().to_int() else panic("not an angle")
}
