import ./index { read_index }
import ./pairing/inventory { find_records }
import ./samples {
  big, empty_shape, floats, geometry_of, index_of, little, numbered, patched, polygon, record,
}
import ./sketches { closed, square }

fn contents_found(pieces: [List<u8>], index: [u8] = []) -> List<List<u8>> {
  geometry = geometry_of(pieces)
  find_records(geometry, read_index(index)).records.map(found => copy found.place.content(geometry))
}

fn mixed_shapes() -> List<List<u8>> {
  measured = polygon([square(1, 9)], 15, has_measures: true)
  [empty_shape, measured, polygon([square(0, 4)], 15), empty_shape, empty_shape, measured]
}

test "every record is found though any one length is wrong" {
  shapes = mixed_shapes()
  at = each(0..6)
  index = each(List<u8>(), index_of(numbered(shapes), [0, 1, 2, 3, 4, 5]))
  for length in 0..400 {
    var pieces = numbered(shapes)
    pieces[at] = patched(pieces[at], 4, big([length]))
    expect contents_found(pieces, index) == shapes
  }
}

test "every record is found though all the lengths count bytes, or all the numbers are 0" {
  shapes = mixed_shapes()
  expect contents_found(numbered(shapes).map(piece => patched(piece, 4, big([piece.size - 8]))))
    == shapes
  expect contents_found(shapes.map(content => record(0, content))) == shapes
}

test "dead bytes between records are no part of them" {
  shapes = mixed_shapes()
  dead = each(List.filled(40, u8(0)), floats([1.5, 2.5]))
  expect contents_found(numbered(shapes).map(piece => piece + dead)) == shapes
}

test "a record with a wrong count keeps all its bytes, and takes none of its neighbor's" {
  for point_count in 0..60 {
    var shapes = List.filled(5, polygon([square(1, 9)]))
    shapes[1] = patched(shapes[1], 40, little([point_count]))
    expect contents_found(numbered(shapes)) == shapes
  }
}

test "a measure whose bytes spell the next record's number doesn't start a record" {
  // The low bytes of a number that was once an F32 read as a multiple of 32.
  measured = patched(polygon([square(1, 9)], 25, has_measures: true), 128, big([32]))
  shapes = List.filled(each(31, 32), measured)
  expect contents_found(numbered(shapes)) == shapes
}

// Returns the records with these numbers, and with these lengths in words.
fn headed(shapes: [List<u8>], numbers: [Int], lengths: [Int]) -> List<List<u8>> {
  List.filled_by(shapes.size, at => big([numbers[at], lengths[at]]) + shapes[at])
}

test "a length that reaches the end of the file doesn't swallow the records on the way" {
  shapes = [polygon([square(1, 9)]), empty_shape, empty_shape]
  expect contents_found(headed(shapes, [1, 2, 3], [76, 0, 2])) == shapes
}

test "empty shapes aren't taken for measures that would end where they do" {
  shapes = [polygon([closed("1,1 1,2 2,2")], 15)] + List.filled(4, empty_shape)
  expect contents_found(shapes.map(content => record(0, content))) == shapes
}

test "a length or a number isn't taken for the field beside it" {
  shapes = List.filled(4, empty_shape)
  lengths = each([0, 0, 2, 2], [2, 2, 4, 4])
  expect contents_found(headed(shapes, [1, 2, 3, 4], lengths)) == shapes
}

test "measures are kept though the header and the index both leave them out" {
  measured = polygon([square(1, 9)], 25, has_measures: true)
  index = patched(index_of(numbered([measured]), [0]), 104, big([64]))
  expect contents_found(headed([measured], [1], [64]), index) == [measured]
}

test "dead bytes of the size of measures aren't taken for them" {
  bare = polygon([square(1, 9)], 25)
  pieces = [record(1, bare) + floats([1.0, 9.0, 9.0, 9.0, 12.0, 1.0, 1.0])]
  expect contents_found(pieces, index_of(numbered([bare]), [0])) == [bare]
}

test "a header that reads as a range of no measures is still a header" {
  // The length's last byte and the box's fourth are the signs and exponents of the two ends.
  shapes = [polygon([], 25), patched(polygon(List.filled(5, square(1, 9)), 25), 7, [0xe0])]
  expect contents_found(numbered(shapes)) == shapes
}

test "headers that read as measures and their range are still headers" {
  shapes = [polygon([square(1, 9)], 25)] + List.filled(5, empty_shape)
  pieces = headed(shapes, [1, 0, 31, 0, 31, 0], [64, 0, 2, 2, 2, 2])
  expect contents_found(pieces, index_of(pieces, [0, 1, 2, 3, 4, 5])) == shapes
}

test "an index from before the measures were added doesn't split them off" {
  stale = index_of(numbered([polygon([square(1, 9)], 25), empty_shape]), [0, 1])
  shapes = [polygon([square(1, 9)], 25, has_measures: true), empty_shape]
  expect contents_found(numbered(shapes), stale) == shapes
}
