// Which sets the command refuses because their shapes and rows can't be paired, and what it says.
import server/scenarios { CommandResult, read_file_bytes, run_command, write_file }
import ../samples { big, empty_shape, geometry_of, index_of, numbered, polygon, record, table_of }
import ../sketches { closed, square }
import ./setup { bytes_at, expect_refusal, remove_file, sound, triangle_at, with_delivery }

test "a set whose rows can't be paired exits with 3" with scenarios {
  with_delivery(sound(), () => {
    write_file("in/plots.dbf", table_of(1))
    expect_refusal("the geometry has 2 shapes, but the table has 1 row")
  })
}

test "an index in another order than the geometry is refused" with scenarios {
  pieces = numbered([triangle_at(0), empty_shape])
  with_delivery(pieces, () => {
    write_file("in/plots.shx", index_of(pieces, [1, 0]))
    expect_refusal("the index and the geometry put the shapes in different orders")
  })
}

test "a set that has lost its first row and its last shape is refused" with scenarios {
  pieces = numbered([triangle_at(0), empty_shape, empty_shape])
  with_delivery(pieces, () => {
    write_file("in/plots.shp", geometry_of(pieces)[..232])
    write_file("in/plots.dbf", table_of(3)[..65] + table_of(3)[74..])
    expect_refusal("rows and shapes have both been lost, and they may not have belonged together")
  })
}

test "zeros that pad a geometry don't stand in for a record that it has lost" with scenarios {
  pieces = numbered([empty_shape, triangle_at(0), triangle_at(10)])
  with_delivery(pieces, () => {
    write_file("in/plots.shp", geometry_of([pieces[0], pieces[2], List.filled(12, u8(0))]))
    expect_refusal("the geometry has 2 shapes, but the table has 3 rows")
  })
}

test "another set's index doesn't turn a polygon's measures into a shape" with scenarios {
  bare = polygon([closed("0,0 2,6 4,0")], 25)
  measured = bare + List.filled(48, u8(0))
  with_delivery(numbered([bare, empty_shape]), () => {
    write_file("in/plots.shp", geometry_of(numbered([measured])))
    expect_refusal("the geometry has 1 shape, but the table has 2 rows")

    write_file("in/plots.dbf", table_of(1))
    expect run_command("in/plots.shp --out new").exit_code == 0
    expect bytes_at("new/plots.shp")[100..] == record(1, measured)
    expect bytes_at("new/plots.shx")[100..] == index_of(numbered([measured]), [0])[100..]
  })
}

test "a refusal gives no count if some of the records couldn't be found" with scenarios {
  shapes = [empty_shape, empty_shape, triangle_at(0)]
  pieces = List.filled_by(3, at => big([at, shapes[at].size]) + shapes[at])
  with_delivery(pieces, () => {
    remove_file("in/plots.shx")
    expect_refusal("the geometry is too damaged to be sure how many shapes it has")
  })
}

// The sound set after an editor has given shape 2 an island.
fn edited() -> List<List<u8>> {
  sound() + [record(2, polygon([square(0, 9), square(1, 5).reversed(), square(2, 3)]))]
}

test "an edited geometry is refused with the index from before, and repaired with its own"
    with scenarios {
  with_delivery(sound(), () => {
    write_file("in/plots.shp", geometry_of(edited()))
    expect_refusal("shape 2 has a later record than the one that the index leads to")

    write_file("in/plots.shx", index_of(edited(), [0, 2]))
    stdout = """
      fixed: geometry: it still holds 1 record that the index has replaced
      1 fixed, 0 unrepaired

      """
    expect run_command("in/plots.shp --out new") == CommandResult { stdout }
    expect read_file_bytes("new/plots.shp") == geometry_of([edited()[0], edited()[2]])
  })
}

test "a later record counts even if it's alike, and the lowest shape is named" with scenarios {
  pieces = [1, 2, 2, 1].map(number => record(number, empty_shape))
  with_delivery(pieces[..2], () => {
    write_file("in/plots.shp", geometry_of(pieces))
    expect_refusal("shape 1 has a later record than the one that the index leads to")
  })
}

test "an index from after an edit is refused with the geometry from before" with scenarios {
  with_delivery(sound(), () => {
    write_file("in/plots.shx", index_of(edited(), [0, 2]))
    expect_refusal("the index lists an edit of shape 2 that the geometry doesn't have")
  })
}

test "a geometry that's cut off before an edited shape's new record is refused" with scenarios {
  pieces = numbered([empty_shape, empty_shape]) + [record(1, triangle_at(0))]
  with_delivery(pieces, () => {
    write_file("in/plots.shp", geometry_of(pieces)[..124])
    write_file("in/plots.shx", index_of(pieces, [2, 1]))
    write_file("in/plots.dbf", table_of(2))
    expect_refusal("the geometry is cut short, and has only an older copy of an edited shape")
  })
}
