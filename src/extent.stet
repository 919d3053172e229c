// A vertex, and the ranges that a shape or a whole file states for its vertices.
import ./bounds { Span }
import ./plane { Point }

// `z` and `measure` are 0 in a shape that doesn't have them. The measure is kept as its bits, since
// some writers mark a missing one with a NaN, whose bits an F64 wouldn't keep.
pub data Vertex { point: Point, z: F64 = 0.0, measure: u64 = 0 }

pub fn Vertex.is_at_origin(self) -> Bool { @point.x == 0.0 and @point.y == 0.0 }

const unused = Span { low: 0.0, high: 0.0 }

pub data Extent { x: Span = unused, y: Span = unused, z: Span = unused, m: Span = unused }

pub fn Extent.has_origin(self) -> Bool { @x.low <= 0.0 <= @x.high and @y.low <= 0.0 <= @y.high }

// The format takes any measure below this to mean "no data".
const lowest_measure = -1e38

// The ranges that some vertices really cover. An axis with no values has none.
pub data Reach { x: Span? = none, y: Span? = none, z: Span? = none, m: Span? = none }

pub fn Reach.of(vertex: Vertex, has_measure: Bool) -> Reach {
  Reach {
    x: single(vertex.point.x),
    y: single(vertex.point.y),
    z: single(vertex.z),
    m: if has_measure { Reach.of_measure(vertex.measure).m } else { none },
  }
}

pub fn Reach.of_measure(bits: u64) -> Reach {
  measure = F64.from_bits(bits)
  Reach {
    m: if measure.is_finite() and measure >= lowest_measure { single(measure) } else { none },
  }
}

fn single(value: F64) -> Span { Span { low: value, high: value } }

pub fn Reach.union(self, other: Reach) -> Reach {
  Reach {
    x: joined(@x, other.x),
    y: joined(@y, other.y),
    z: joined(@z, other.z),
    m: joined(@m, other.m),
  }
}

fn joined(a: Span?, b: Span?) -> Span? {
  if a is some(first) and b is some(second) { first.union(second) } else { a else b }
}

// Takes the extent at its word, on each axis where that makes sense.
pub fn Extent.reach(self) -> Reach {
  Reach { x: if_sensible(@x), y: if_sensible(@y), z: if_sensible(@z), m: if_sensible(@m) }
}

fn if_sensible(span: Span) -> Span? {
  if span.low.is_finite() and span.high.is_finite() and span.low <= span.high { span } else { none }
}

pub fn Extent.fitted_to(self, reach: Reach) -> Extent {
  Extent {
    x: fitted(@x, reach.x),
    y: fitted(@y, reach.y),
    z: fitted(@z, reach.z),
    m: fitted(@m, reach.m),
  }
}

// A span that's right is kept as it's written, down to the sign of a zero.
fn fitted(stated: Span, actual: Span?) -> Span {
  says_no_data = stated.low < lowest_measure and stated.high < lowest_measure
  if actual is none and says_no_data { return stated }
  right = actual else unused
  if stated == right { stated } else { right }
}

pub fn float_at(bytes: [u8], at: Int) -> F64 { F64.from_bits(bytes.load_le64(at)) }

pub fn span_at(bytes: [u8], at: Int) -> Span {
  Span { low: float_at(bytes, at), high: float_at(bytes, at + 8) }
}

// Reads the ranges of x and y, which are written as two corners.
pub fn box_at(bytes: [u8], at: Int) -> Extent {
  Extent {
    x: Span { low: float_at(bytes, at), high: float_at(bytes, at + 16) },
    y: Span { low: float_at(bytes, at + 8), high: float_at(bytes, at + 24) },
  }
}

pub fn put_span(edit out: List<u8>, span: Span) {
  out.put_le64(span.low.bits())
  out.put_le64(span.high.bits())
}

pub fn put_box(edit out: List<u8>, extent: Extent) {
  for value in [extent.x.low, extent.y.low, extent.x.high, extent.y.high] {
    out.put_le64(value.bits())
  }
}
