// What the published format says that a record's contents and a table's rows hold. Only claims use
// this, and it shares nothing with the code that reads and writes them.
import ./extent { Vertex }

// The contents of the record that the index's entry at this position leads to.
pub spec fn listed_shape(index: [u8], geometry: [u8], position: Int) -> [u8] {
  start = 2 * Int(index.be32(100 + 8 * position) else 0) + 8
  end = start + 2 * Int(index.be32(104 + 8 * position) else 0)
  if end <= geometry.size { geometry[start..end] } else { [] }
}

// The bytes of a table's row at this position, with its flag.
pub spec fn row_in(table: [u8], position: Int) -> [u8] {
  size = Int(table.le16(10) else 0)
  start = Int(table.le16(8) else 0) + position * size
  if 0 <= start and start + size <= table.size { table[start..start + size] } else { [] }
}

// A point's bits. It has no z or measure if its shape has none.
pub spec data Stored { x: u64?, y: u64?, z: u64?, measure: u64? }

pub spec fn code_in(content: [u8]) -> Int { Int(content.le32(0) else 0) }
pub spec fn rings_in(content: [u8]) -> Int { Int(content.le32(36) else 0) }
pub spec fn points_in(content: [u8]) -> Int { Int(content.le32(40) else 0) }

// The position of a ring's first point. The last ring ends where the points do.
pub spec fn ring_start(content: [u8], ring: Int) -> Int {
  if 0 <= ring < rings_in(content) {
    Int(content.le32(44 + 4 * ring) else 0)
  } else {
    points_in(content)
  }
}

pub spec fn xy_at(content: [u8]) -> Int { 44 + 4 * rings_in(content) }
pub spec fn z_at(content: [u8]) -> Int { xy_at(content) + 16 * points_in(content) }

pub spec fn measures_at(content: [u8]) -> Int {
  z_at(content) + if code_in(content) == 15 { 16 + 8 * points_in(content) } else { 0 }
}

pub spec fn is_measured(content: [u8]) -> Bool {
  code_in(content) != 5 and measures_at(content) + 16 + 8 * points_in(content) <= content.size
}

spec fn bits_at(content: [u8], at: Int) -> u64? {
  if 0 <= at and at + 8 <= content.size { content.load_le64(at) } else { none }
}

pub spec fn point_in(content: [u8], position: Int) -> Stored {
  Stored {
    x: bits_at(content, xy_at(content) + 16 * position),
    y: bits_at(content, xy_at(content) + 16 * position + 8),
    z: if code_in(content) == 15 {
      bits_at(content, z_at(content) + 16 + 8 * position)
    } else {
      none
    },
    measure: if is_measured(content) {
      bits_at(content, measures_at(content) + 16 + 8 * position)
    } else {
      none
    },
  }
}

spec fn float_in(content: [u8], at: Int) -> F64 { F64.from_bits(bits_at(content, at) else 0) }

pub spec fn is_at_origin(content: [u8], position: Int) -> Bool {
  point = point_in(content, position)
  point.x is some(x) and F64.from_bits(x) == 0.0 and point.y is some(y) and F64.from_bits(y) == 0.0
}

// A ring has two points in a row at (0, 0), and the shape's own box leaves that point out.
pub spec fn seems_wiped(content: [u8]) -> Bool {
  code_in(content) != 0
    and not (float_in(content, 4) <= 0.0 <= float_in(content, 20)
      and float_in(content, 12) <= 0.0 <= float_in(content, 28))
    and any ring in 0..rings_in(content) {
      any at in ring_start(content, ring) + 1..ring_start(content, ring + 1) {
        is_at_origin(content, at - 1) and is_at_origin(content, at)
      }
    }
}

pub spec fn bits_of(vertex: Vertex, has_z: Bool, has_measure: Bool) -> Stored {
  Stored {
    x: vertex.point.x.bits(),
    y: vertex.point.y.bits(),
    z: if has_z { vertex.z.bits() } else { none },
    measure: if has_measure { vertex.measure } else { none },
  }
}

pub spec fn holds_points(content: [u8], first: Int, vertices: [Vertex]) -> Bool {
  every step, vertex in vertices {
    point_in(content, first + step) == bits_of(vertex, code_in(content) == 15, is_measured(content))
  }
}

pub spec fn holds_ring(content: [u8], at: Int, ring: [Vertex]) -> Bool {
  ring_start(content, at + 1) == ring_start(content, at) + ring.size
    and holds_points(content, ring_start(content, at), ring)
}

// The contents have just these rings, with just these points.
pub spec fn holds_rings(content: [u8], rings: [List<Vertex>]) -> Bool {
  rings_in(content) == rings.size
    and ring_start(content, 0) == 0
    and every at, ring in rings { holds_ring(content, at, ring) }
}

// The written shape is the delivered one, but for its ranges, any padding, and the directions of
// its rings.
pub spec fn is_made_from(written: [u8], delivered: [u8]) -> Bool {
  written == delivered
    or (written.le32(0) == 0 and delivered.le32(0) == 0)
    or (code_in(written) == code_in(delivered)
      and rings_in(written) == rings_in(delivered)
      and ring_start(delivered, 0) == 0
      and every ring in 0..=rings_in(delivered) {
        ring_start(written, ring) == ring_start(delivered, ring)
      }
      and every ring in 0..rings_in(delivered) { has_same_points(written, delivered, ring) })
}

// The ring has the same points to the last bit, forwards or backwards.
pub spec fn has_same_points(written: [u8], delivered: [u8], ring: Int) -> Bool {
  first = ring_start(delivered, ring)
  end = ring_start(delivered, ring + 1)
  every at in first..end { point_in(written, at) == point_in(delivered, at) }
    or every at in first..end {
      point_in(written, at) == point_in(delivered, first + end - 1 - at)
    }
}

pub proof fn turning_keeps_points(
  written: [u8],
  turned: [List<Vertex>],
  delivered: [u8],
  rings: [List<Vertex>],
) {
  require holds_rings(delivered, rings), holds_rings(written, turned), turned.size == rings.size
  require code_in(written) == code_in(delivered), is_measured(written) == is_measured(delivered)
  require every at, ring in rings {
    identical(turned[at], ring) or identical(turned[at], ring.reversed())
  }

  claim is_made_from(written, delivered)

  same_starts(written, turned, delivered, rings, rings.size)
  prove every at in 0..rings.size { has_same_points(written, delivered, at) } by {
    same_points(written, turned[at], delivered, rings[at], at)
  }
}

proof fn same_starts(
  written: [u8],
  turned: [List<Vertex>],
  delivered: [u8],
  rings: [List<Vertex>],
  count: Int,
) {
  require holds_rings(delivered, rings), holds_rings(written, turned), turned.size == rings.size
  require 0 <= count <= rings.size, every at, ring in rings { turned[at].size == ring.size }
  claim every at in 0..=count { ring_start(written, at) == ring_start(delivered, at) }

  if count > 0 { same_starts(written, turned, delivered, rings, count - 1) }
}

proof fn same_points(written: [u8], turned: [Vertex], delivered: [u8], ring: [Vertex], at: Int) {
  require holds_ring(delivered, at, ring), holds_ring(written, at, turned)
  require code_in(written) == code_in(delivered), is_measured(written) == is_measured(delivered)
  require ring_start(written, at) == ring_start(delivered, at)
  require identical(turned, ring) or identical(turned, ring.reversed())
  claim has_same_points(written, delivered, at)
}
