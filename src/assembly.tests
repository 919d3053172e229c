import ./samples { empty_shape, geometry_of, index_of, numbered, polygon, table_of }
import ./sketches { square }

test "an empty shape gets a record and an index entry like any other" {
  shapes = [empty_shape, polygon([square(0, 9)]), empty_shape]
  geometry = geometry_of(numbered(shapes))
  index = index_of(numbered(shapes), [0, 1, 2])
  table = table_of(3)
  expect assemble(Header.read(geometry), shapes, table) == Shapefile { geometry, index, table }
}
