import ./samples {
  big, empty_shape, floats, geometry_of, index_of, little, numbered, patched, polygon, record,
}
import ./sketches { square }

fn contents_found(pieces: [List<u8>], index: [u8] = []) -> List<List<u8>> {
  geometry = geometry_of(pieces)
  find_records(geometry, read_index(index)).map(found => copy found.place.content(geometry))
}

fn mixed_shapes() -> List<List<u8>> {
  measured = polygon([square(1, 9)], 15, has_measures: true)
  [empty_shape, measured, polygon([square(0, 4)], 15), empty_shape, empty_shape, measured]
}

test "every record is found though any one length is wrong" {
  shapes = mixed_shapes()
  at = each(0..6)
  index = each(List<u8>(), index_of(numbered(shapes), [0, 1, 2, 3, 4, 5]))
  for length in 0..400 {
    var pieces = numbered(shapes)
    pieces[at] = patched(pieces[at], 4, big([length]))
    expect contents_found(pieces, index) == shapes
  }
}

test "every record is found though all the lengths count bytes, or all the numbers are 0" {
  shapes = mixed_shapes()
  expect contents_found(numbered(shapes).map(piece => patched(piece, 4, big([piece.size - 8]))))
    == shapes
  expect contents_found(shapes.map(content => record(0, content))) == shapes
}

test "dead bytes between records are no part of them" {
  shapes = mixed_shapes()
  dead = each(List.filled(40, u8(0)), floats([1.5, 2.5]))
  expect contents_found(numbered(shapes).map(piece => piece + dead)) == shapes
}

test "a record with a wrong count keeps all its bytes, and takes none of its neighbor's" {
  for point_count in 0..60 {
    var shapes = List.filled(5, polygon([square(1, 9)]))
    shapes[1] = patched(shapes[1], 40, little([point_count]))
    expect contents_found(numbered(shapes)) == shapes
  }
}

test "a measure whose bytes spell the next record's number doesn't start a record" {
  // The low bytes of a number that was once an F32 read as a multiple of 32.
  measured = patched(polygon([square(1, 9)], 25, has_measures: true), 128, big([32]))
  shapes = List.filled(each(31, 32), measured)
  expect contents_found(numbered(shapes)) == shapes
}
