// The contents of one record of a .shp file. Every number in it is little-endian.
//
//   4 bytes     the kind. An empty shape has 0 here, and nothing else
//   32 bytes    the bounding box
//   4, 4 bytes  how many rings there are, and how many points in all
//   4 a ring    the position of its first point
//   16 a point  x and y
//   16 + 8 a point, for a PolygonZ: the range of z, and each z
//   16 + 8 a point, if a PolygonZ or PolygonM has measures. Only the record's length tells
import ./bounds { Span }
import ./extent { Extent, Reach, Vertex, box_at, float_at, put_box, put_span, span_at }
import ./format {
  bits_of, code_in, holds_points, holds_ring, holds_rings, is_measured, point_in, points_in,
  ring_start, rings_in, seems_wiped,
}
import ./plane { Point }

pub table Kind | code: u32 | title: Str | has_z: Bool | may_have_measures: Bool {
  polygon      | 5         | "Polygon"  | false       | false
  polygon_z    | 15        | "PolygonZ" | true        | true
  polygon_m    | 25        | "PolygonM" | false       | true
}

pub fn Kind.with_code(code: u32) -> Kind? { Kind.all.first_where(kind => kind.code == code) }

pub data Polygon { kind: Kind, has_measures: Bool, extent: Extent, rings: List<List<Vertex>> }
pub type Shape = empty | polygon(Polygon)

pub fn Polygon.reach(self) -> Reach {
  var reach = Reach {}
  for ring in @rings {
    for vertex in ring { reach = reach.union(Reach.of(vertex, @has_measures)) }
  }

  reach
}

const empty_code = 0
pub const empty_size = 4
const ring_starts_at = 44

// Where each section of a polygon begins, going by its counts.
type Layout { kind: Kind, ring_count: u32, point_count: u32 }

fn Layout.points_at(self) -> Int { ring_starts_at + 4 * Int(@ring_count) }
fn Layout.z_at(self) -> Int { @points_at() + 16 * Int(@point_count) }
fn Layout.section_size(self) -> Int { 16 + 8 * Int(@point_count) }

fn Layout.measures_at(self) -> Int {
  @z_at() + if @kind.has_z { @section_size() } else { 0 }
}

fn Layout.size(self, has_measures: Bool) -> Int {
  @measures_at() + if has_measures { @section_size() } else { 0 }
}

fn Layout.has_measures_within(self, size: Int) -> Bool {
  @kind.may_have_measures and @size(has_measures: true) <= size
}

// Returns none unless the bytes begin with a polygon whose counts fit them.
fn layout_of(bytes: [u8]) -> Layout? {
  layout = Layout {
    kind: try Kind.with_code(try bytes.le32(0)),
    ring_count: try bytes.le32(36),
    point_count: try bytes.le32(40),
  }

  if layout.size(has_measures: false) <= bytes.size { layout } else { none }
}

// Returns none for an empty shape, and for a polygon whose counts don't fit.
pub fn kind_of(bytes: [u8]) -> Kind? { layout_of(bytes)?.kind }

// Whether the bytes begin with a polygon's kind, whatever follows it.
pub fn begins_as_polygon(bytes: [u8]) -> Bool {
  bytes.le32(0) is some(code) and Kind.with_code(code) is not none
}

// Returns the sizes, without measures and with them, that a shape at the start of `bytes` could
// have by its own counts. They're the same if it can't have measures.
pub fn possible_sizes(bytes: [u8]) -> [Int; 2]? {
  if bytes.le32(0) == empty_code { return [empty_size, empty_size] }
  layout = try layout_of(bytes)
  [layout.size(has_measures: false), layout.size(layout.has_measures_within(bytes.size))]
}

// Returns the range of the polygon's measures, if the bytes where they would be begin with just the
// range of the values in them. Other bytes seldom do that by chance, unless they're all zeros.
pub fn evident_measures(bytes: [u8]) -> Span? {
  layout = try layout_of(bytes)
  if layout.point_count == 0 or not layout.has_measures_within(bytes.size) { return none }
  section = bytes[layout.measures_at()..][..layout.section_size()]
  if layout.repeats_coordinates(bytes, section) { return none }

  var reach = Reach {}
  for at in 16..section.size by 8 {
    // A small whole number, as in a record's header, reads as a float that nobody would measure.
    if 0 < section.load_le64(at) <= 0xffff_ffff { return none }
    reach = reach.union(Reach.of_measure(section.load_le64(at)))
  }

  // Where there's no data, the range may repeat the value that says so.
  stated = span_at(section, 0)
  if reach.m == stated or is_one_value(section) { stated } else { none }
}

fn is_one_value(section: [u8]) -> Bool { section[8..] == section[..section.size - 8] }

// An edit that takes corners from a shape leaves the end of its old record behind it: more of a
// level shape's one height, or some points that include its last.
fn Layout.repeats_coordinates(self, bytes: [u8], section: [u8]) -> Bool {
  if is_one_value(section) { return section == bytes[@z_at()..@measures_at()] }
  not @kind.has_z and section.chunks(16).any(point => point == bytes[..@z_at()].last_items(16))
}

// How many bytes the shape takes in a file.
pub fn Shape.size(self) -> Int {
  :polygon(polygon) = self else return empty_size
  point_count = u32(polygon.rings.sum(ring => ring.size))
  layout = Layout { kind: polygon.kind, ring_count: u32(polygon.rings.size), point_count }
  layout.size(polygon.has_measures)
}

pub table Damage | description: Str {
  wrong_kind     | "it isn't the same kind of shape as the file's"
  cut_short      | "it's too short for the rings and points that it counts"
  ring_starts    | "its rings don't divide up its points in order"
  not_finite     | "one of its coordinates isn't a finite number"
  wiped          | "some of its points seem to have been wiped"
}

// Whether a reader who follows the format finds this shape in `content`, apart from its ranges.
pub spec fn is_stored(content: [u8], shape: Shape) -> Bool {
  :polygon(polygon) = shape else return content.le32(0) == 0
  code_in(content) == polygon.kind.code
    and is_measured(content) == polygon.has_measures
    and holds_rings(content, polygon.rings)
}

// Ignores any bytes after the shape.
pub fn decode(content: [u8], kind: Kind) -> Shape {
  claim if succeeds { is_stored(content, result) and not seems_wiped(content) }

  code = content.le32(0) else fail Damage.cut_short
  if code == empty_code { return :empty }
  if code != kind.code { fail Damage.wrong_kind }
  layout = layout_of(content) else fail Damage.cut_short
  has_measures = layout.has_measures_within(content.size)

  var stated = box_at(content, 4)
  if kind.has_z { stated.z = span_at(content, layout.z_at()) }
  if has_measures { stated.m = span_at(content, layout.measures_at()) }

  var cuts = content[ring_starts_at..layout.points_at()].load_le32s(start => Int(start))
  cuts.push(layout.point_count)
  if cuts[0] != 0 or not cuts.is_sorted() { fail Damage.ring_starts }
  prove every at in 0..cuts.size { 0 <= cuts[at] <= layout.point_count }

  var rings = List<List<Vertex>>()
  rings.reserve(layout.ring_count)
  for at in 0..Int(layout.ring_count) {
    invariant rings.size == at

    rings.push(layout.vertices(content, cuts[at], cuts[at + 1]))
  }

  if not stated.has_origin() and rings.any(stays_at_origin) { fail Damage.wiped }
  :polygon(Polygon { kind, has_measures, extent: stated, rings })
}

// A ring may start and end at (0, 0), but zeroed bytes put it there twice in a row.
fn stays_at_origin(ring: List<Vertex>) -> Bool {
  any at in 1..ring.size { ring[at - 1].is_at_origin() and ring[at].is_at_origin() }
}

fn Layout.vertices(self, content: [u8], first: Int, end: Int) -> List<Vertex> {
  proved require layout_of(content) == self and 0 <= first <= end <= @point_count
  claim if succeeds {
    result.size == end - first and holds_points(content, first, result)
  }

  var vertices = List<Vertex>()
  vertices.reserve(end - first)
  for position in first..end { vertices.push(@vertex(content, position)) }

  vertices
}

fn Layout.vertex(self, content: [u8], position: Int) -> Vertex {
  proved require layout_of(content) == self and 0 <= position < @point_count
  claim if succeeds {
    point_in(content, position) == bits_of(result, @kind.has_z, is_measured(content))
  }

  x = float_at(content, @points_at() + 16 * position)
  y = float_at(content, @points_at() + 16 * position + 8)
  in_section = 16 + 8 * position
  z = if @kind.has_z { float_at(content, @z_at() + in_section) } else { 0.0 }
  if not (x.is_finite() and y.is_finite() and z.is_finite()) { fail Damage.not_finite }

  has_measure = @has_measures_within(content.size)
  measure = if has_measure { content.load_le64(@measures_at() + in_section) } else { 0 }
  Vertex { point: Point { x, y }, z, measure }
}

pub fn encode(shape: Shape) -> List<u8> {
  proved require if shape is :polygon(polygon) {
    polygon.kind.may_have_measures or not polygon.has_measures
  }

  claim is_stored(result, shape) and result.size == shape.size()

  :polygon(polygon) = shape else return u32(empty_code).le_bytes().list()
  vertices = polygon.rings.flatten()
  var out = List<u8>()
  out.reserve(shape.size())
  out.put_le32(polygon.kind.code)
  put_box(edit out, polygon.extent)
  out.put_le32(u32(polygon.rings.size))
  out.put_le32(u32(vertices.size))
  put_ring_starts(edit out, polygon.rings)
  put_points(edit out, vertices)
  if polygon.kind.has_z {
    put_span(edit out, polygon.extent.z)
    put_heights(edit out, vertices)
  }

  if polygon.has_measures {
    put_span(edit out, polygon.extent.m)
    put_measures(edit out, vertices)
  }

  prove code_in(out) == polygon.kind.code
    and rings_in(out) == polygon.rings.size
    and points_in(out) == vertices.size
  prove is_measured(out) == polygon.has_measures
  proof flattened(polygon.rings)
  prove every at in 0..=polygon.rings.size {
    ring_start(out, at) == points_before(polygon.rings, at)
  }

  prove holds_points(out, 0, vertices)
  prove every at, ring in polygon.rings { holds_ring(out, at, ring) }
  out
}

spec fn points_before(rings: [List<Vertex>], at: Int) -> Int {
  rings.first_items(max(at, 0)).sum(ring => ring.size)
}

proof fn flattened(rings: [List<Vertex>]) {
  claim rings.flat_map(list => list).size == points_before(rings, rings.size)
  claim every at, ring in rings {
    points_before(rings, at + 1) == points_before(rings, at) + ring.size
  }

  claim every at, ring in rings {
    0 <= points_before(rings, at)
      and points_before(rings, at) + ring.size <= points_before(rings, rings.size)
      and every step, vertex in ring {
        identical(rings.flat_map(list => list)[points_before(rings, at) + step], vertex)
      }
  }
}

fn put_ring_starts(edit out: List<u8>, rings: [List<Vertex>]) {
  claim out.size == old out.size + 4 * rings.size and (old out).is_prefix_of(out)
  claim every at in 0..rings.size {
    out.load_le32(old out.size + 4 * at) == points_before(rings, at)
  }

  var start = 0
  for ring in rings {
    out.put_le32(u32(start))
    start += ring.size
  }
}

fn put_points(edit out: List<u8>, vertices: [Vertex]) {
  claim out.size == old out.size + 16 * vertices.size and (old out).is_prefix_of(out)
  claim every at, vertex in vertices {
    out.load_le64(old out.size + 16 * at) == vertex.point.x.bits()
      and out.load_le64(old out.size + 16 * at + 8) == vertex.point.y.bits()
  }

  for vertex in vertices {
    out.put_le64(vertex.point.x.bits())
    out.put_le64(vertex.point.y.bits())
  }
}

fn put_heights(edit out: List<u8>, vertices: [Vertex]) {
  claim out.size == old out.size + 8 * vertices.size and (old out).is_prefix_of(out)
  claim every at, vertex in vertices { out.load_le64(old out.size + 8 * at) == vertex.z.bits() }

  for vertex in vertices { out.put_le64(vertex.z.bits()) }
}

fn put_measures(edit out: List<u8>, vertices: [Vertex]) {
  claim out.size == old out.size + 8 * vertices.size and (old out).is_prefix_of(out)
  claim every at, vertex in vertices { out.load_le64(old out.size + 8 * at) == vertex.measure }

  for vertex in vertices { out.put_le64(vertex.measure) }
}
