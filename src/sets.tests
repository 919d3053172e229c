// Whole sets for the tests that go through `repair_set`.
import ./assembly { Shapefile }
import ./repair { Outcome, repair_set }
import ./samples { empty_shape, geometry_of, index_of, numbered, polygon, table_of }
import ./sketches { square }

pub fn sound_shapes() -> List<List<u8>> {
  [
    empty_shape,
    polygon([square(0, 5), square(1, 2).reversed()]),
    empty_shape,
    polygon([square(6, 9)]),
  ]
}

pub fn set_of(shapes: [List<u8>]) -> Shapefile {
  pieces = numbered(shapes)
  Shapefile {
    geometry: geometry_of(pieces),
    index: index_of(pieces, List.filled_by(shapes.size, at => at)),
    table: table_of(shapes.size),
  }
}

pub fn repaired(set: Shapefile) -> Outcome { repair_set(set.geometry, set.index, set.table) }

// Expects the sound set back, and returns the report.
pub fn restore(geometry: [u8], index: [u8]?) -> List<Text> {
  outcome = repair_set(geometry, index, table_of(4))
  expect outcome.set == set_of(sound_shapes())
  outcome.report.lines()
}

pub fn zeros(count: Int) -> List<u8> { List.filled(count, u8(0)) }
