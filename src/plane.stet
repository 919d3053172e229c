// Points, and the one question that all of the geometry rests on: which side of a line is a point
// on? The answer is exact, so no tolerance decides whether two rings touch or cross.
import big { Integer }

// Both coordinates have to be finite.
pub data Point { x: F64, y: F64 }

pub type Side = left | on | right

// Orders points from west to east, and then from south to north. Along any one line, that's the
// order in which they lie.
pub fn Point.is_before(self, other: Point) -> Bool {
  @x < other.x or (@x == other.x and @y < other.y)
}

// Rounding moves a cross product by less than 3.4e-16 of the size of its two terms (Shewchuk,
// 1997). The absolute margin covers terms that underflow.
const relative_margin = 1e-15
const absolute_margin = 1e-300

// Returns where `point` is for someone who stands at `start` and faces `end`.
pub fn side(start: Point, end: Point, point: Point) -> Side {
  first = (end.x - start.x) * (point.y - start.y)
  second = (end.y - start.y) * (point.x - start.x)

  // After an overflow the margin is infinite or NaN, and neither test passes.
  margin = (first.abs() + second.abs()) * relative_margin + absolute_margin
  if first - second > margin { return :left }
  if second - first > margin { return :right }

  // Shared corners and lines along an axis are too common to leave to big integers.
  is_first_zero = end.x == start.x or point.y == start.y
  is_second_zero = end.y == start.y or point.x == start.x
  if point == end or (is_first_zero and is_second_zero) { return :on }

  exact_side(start, end, point)
}

fn exact_side(start: Point, end: Point, point: Point) -> Side {
  (end_x, point_x) = exact_offsets(start.x, end.x, point.x)
  (end_y, point_y) = exact_offsets(start.y, end.y, point.y)
  order = end_x.mul(point_y).compare(end_y.mul(point_x))
  if order > 0 { :left } else if order < 0 { :right } else { :on }
}

// Returns `a - origin` and `b - origin`, both scaled by one power of two that makes them whole.
fn exact_offsets(origin: F64, a: F64, b: F64) -> (Integer, Integer) {
  lowest = min(origin.frexp().1, min(a.frexp().1, b.frexp().1))
  base = scaled(origin, lowest)
  (scaled(a, lowest).sub(base), scaled(b, lowest).sub(base))
}

fn scaled(value: F64, lowest_exponent: Int) -> Integer {
  (fraction, exponent) = value.frexp()
  digits = Integer.from_float(fraction.ldexp(53)) else panic("a coordinate isn't finite")
  digits.shl(exponent - lowest_exponent)
}

// Returns where the edge from `start` to `end` meets the line through `a` and `b`, which it has to
// do at just one point. Each of x and y is worked out exactly, and then rounded once.
pub fn intersection(start: Point, end: Point, a: Point, b: Point) -> Point {
  var lowest = 0
  for point in [start, end, a, b] {
    lowest = min(lowest, min(point.x.frexp().1, point.y.frexp().1))
  }

  // The nearer that one end is to the line, the less the other end counts.
  (start_weight, end_weight) = (distance(end, a, b, lowest), distance(start, a, b, lowest))
  divisor = start_weight.add(end_weight).mul(scaled(1.0, lowest))
  means = [(start.x, end.x), (start.y, end.y)].map(((first, last)) => {
    sum = scaled(first, lowest).mul(start_weight).add(scaled(last, lowest).mul(end_weight))
    sum.divide_to_float(divisor) else panic("the edge lies along the line")
  })

  Point { x: means[0], y: means[1] }
}

// Returns the point's distance from the line through `a` and `b`, in a unit that depends only on
// those two and the lowest exponent.
fn distance(point: Point, a: Point, b: Point, lowest: Int) -> Integer {
  (line_x, point_x) = (offset(a.x, b.x, lowest), offset(a.x, point.x, lowest))
  (line_y, point_y) = (offset(a.y, b.y, lowest), offset(a.y, point.y, lowest))
  line_x.mul(point_y).sub(line_y.mul(point_x)).abs()
}

fn offset(from: F64, to: F64, lowest_exponent: Int) -> Integer {
  scaled(to, lowest_exponent).sub(scaled(from, lowest_exponent))
}
