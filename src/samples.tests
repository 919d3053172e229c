// Builds the bytes of test files from the published format, with none of the program's own writers.
import ./assembly { Shapefile }
import ./plane { Point }

pub const empty_shape: List<u8> = [0, 0, 0, 0]

pub fn floats(values: [F64]) -> List<u8> {
  values.flat_map(value => value.bits().le_bytes().list())
}

pub fn little(values: [Int]) -> List<u8> { values.flat_map(value => u32(value).le_bytes().list()) }

pub fn patched(take bytes: List<u8>, at: Int, patch: [u8]) -> List<u8> {
  bytes[at..at + patch.size].copy_from(patch)
  bytes
}

pub fn range_of(values: [F64]) -> [F64; 2] { [values.min() else 0.0, values.max() else 0.0] }

// A point's z and measure follow from where it is, so a test sees it if they come apart.
pub fn polygon(rings: [List<Point>], code: Int = 5, has_measures: Bool = false) -> List<u8> {
  points = rings.flatten()
  (x, y) = (range_of(points.map(point => point.x)), range_of(points.map(point => point.y)))
  zs = points.map(point => 10.0 * point.x + point.y)
  measures = points.map(point => 100.0 + point.x - point.y)

  var out = little([code]) + floats([x[0], y[0], x[1], y[1]]) + little([rings.size, points.size])
  out += little(List.filled_by(rings.size, at => rings[..at].sum(ring => ring.size)))
  for point in points { out += floats([point.x, point.y]) }
  if code == 15 { out += floats(range_of(zs)) + floats(zs) }
  if has_measures { out += floats(range_of(measures)) + floats(measures) }
  out
}

// A table with one field of 8 letters. Its header takes 65 bytes, and each row 9.
pub fn table_of(row_count: Int) -> List<u8> {
  var out = concat([[3, 127, 1, 8], little([row_count]), [65, 0, 9, 0], [0; 20]])
  out += concat(["NAME", [0; 7], "C", [0; 4], [8], [0; 15], [0x0d]])
  for row in 1..=row_count { out.extend(" plot{row.zero_pad(4)}") }
  out + [0x1a]
}

pub fn big(values: [Int]) -> List<u8> { values.flat_map(value => u32(value).be_bytes().list()) }

// The box is a square from the origin to `reach`.
fn with_header(body: [u8], reach: F64) -> List<u8> {
  big([9994, 0, 0, 0, 0, 0, 50 + body.size / 2])
    + little([1000, 5])
    + floats([0.0, 0.0, reach, reach, 0.0, 0.0, 0.0, 0.0])
    + body
}

pub fn record(number: Int, content: [u8]) -> List<u8> { big([number, content.size / 2]) + content }

pub fn numbered(shapes: [List<u8>]) -> List<List<u8>> {
  List.filled_by(shapes.size, at => record(at + 1, shapes[at]))
}

pub fn geometry_of(pieces: [List<u8>], reach: F64 = 9.0) -> List<u8> {
  with_header(pieces.flatten(), reach)
}

// An index that lists the pieces at these positions.
pub fn index_of(pieces: [List<u8>], positions: [Int], reach: F64 = 9.0) -> List<u8> {
  entries = positions.flat_map(at => big([
    50 + pieces[..at].sum(piece => piece.size) / 2,
    pieces[at].size / 2 - 4,
  ]))
  with_header(entries, reach)
}

// Reads the shapes as any other program would, by the index.
pub fn shapes_in(set: Shapefile) -> List<List<u8>> {
  set.index[100..].chunks(8)
    .map(entry => copy set.geometry[2 * entry.load_be32(0) + 8..][..2 * entry.load_be32(4)])
}
