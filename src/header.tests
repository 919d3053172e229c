import ./samples { big, geometry_of, little, patched }

test "a header is written back as it was read" {
  file = geometry_of([])
  expect Header.read(file).encoded(100) == file
}

test "a number in the wrong byte order is reported" {
  field: Field = each(:code, :length, :version, :kind)
  var file = geometry_of([]), found = Report {}
  file[field.start..field.end].reverse()
  Header.read(file).report_differences(file, "geometry", edit found)
  expect found.lines() == ["fixable: geometry: its header has the wrong {field.title}"]
}

test "a file that isn't a shapefile of polygons is refused" {
  file = geometry_of([])
  expect Header.read(file[..99]) fails :not_a_shapefile
  expect Header.read(patched(file, 0, big([9995]))) fails :not_a_shapefile
  expect Header.read(patched(file, 32, little([each(0, 1, 3, 31)]))) fails :not_polygons
}
