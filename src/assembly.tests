import ./samples { empty_shape, geometry_of, index_of, numbered, polygon }
import ./sketches { square }

test "an empty shape gets a record and an index entry like any other" {
  shapes = [empty_shape, polygon([square(0, 9)]), empty_shape]
  geometry = geometry_of(numbered(shapes))
  index = index_of(numbered(shapes), [0, 1, 2])
  expect assemble(Header.read(geometry), shapes) == Assembled { geometry, index }
}
