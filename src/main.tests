// The command's reports and exit codes. The rest of its tests are in command/, by subject.
import server/scenarios { CommandResult, read_file_bytes, run_command, write_file }
import ./samples {
  big, empty_shape, floats, geometry_of, little, numbered, patched, polygon, table_of,
}
import ./sketches { closed, square }
import ./command/setup {
  boxed, bytes_at, clear_versions, clockwise_hole, crossing_rings, remove_file, sound, triangle_at,
  version_fixes, with_delivery,
}

test "a check of a sound set exits with 0" with scenarios {
  with_delivery(sound(), () => {
    expect run_command("in/plots.shp") == CommandResult { stdout: "0 fixable, 0 unrepaired\n" }
  })
}

test "a check that finds a fault exits with 1" with scenarios {
  with_delivery(clockwise_hole(), () => {
    stdout = """
      fixable: shape 2: ring 2 is a hole in ring 1, but runs clockwise
      1 fixable, 0 unrepaired

      """
    expect run_command("in/plots.shp") == CommandResult { exit_code: 1, stdout }
  })
}

test "a check lists the table's faults, then the shapes', then the headers'" with scenarios {
  with_delivery(numbered([triangle_at(0), empty_shape]), reach: 8.0, () => {
    clear_versions()
    write_file("in/plots.shp", patched(bytes_at("in/plots.shp"), 104, big([112])))
    write_file("in/plots.dbf", patched(table_of(2), 4, little([0])))
    stdout = """
      fixable: table: its row count is 2, but its header says 0
      fixable: shape 1: it has 112 bytes, but its record says 224
      fixable: geometry: its header has the wrong version
      fixable: index: its header has the wrong version
      4 fixable, 0 unrepaired

      """
    expect run_command("in/plots.shp") == CommandResult { exit_code: 1, stdout }
  })
}

test "crossing rings are reported" with scenarios {
  with_delivery(crossing_rings(), () => {
    stdout = """
      unrepaired: shape 2: ring 1 crosses ring 2 between (0, 5) and (5, 5)
      0 fixable, 1 unrepaired

      """
    expect run_command("in/plots.shp") == CommandResult { exit_code: 1, stdout }
  })
}

test "a set with crossing rings is still written, and exits with 1" with scenarios {
  with_delivery(crossing_rings(), () => {
    expect run_command("in/plots.shp --out new").exit_code == 1
    expect read_file_bytes("new/plots.shp") == geometry_of(crossing_rings())
  })
}

test "an island and its lake are turned, whatever order the rings come in" with scenarios {
  (island, land, lake) = (closed("4,4 4,12 12,4"), closed("0,0 0,32 32,0"), closed("2,2 24,2 2,24"))
  delivered = polygon([island.reversed(), land, lake.reversed()])
  shapes = [empty_shape, polygon([square(2, 6)]), delivered, empty_shape]
  with_delivery(numbered(shapes), reach: 32.0, () => {
    clear_versions()
    remove_file("in/plots.shx")
    stdout = """
      fixed: shape 3: ring 1 is an island in ring 3, but runs counterclockwise
      fixed: shape 3: ring 3 is a hole in ring 2, but runs clockwise
      fixed: geometry: its header has the wrong version
      fixed: index: it's missing
      4 fixed, 0 unrepaired

      """
    expect run_command("in/plots.shp --out out") == CommandResult { stdout }
    right = shapes[..2] + [polygon([island, land, lake]), empty_shape]
    expect bytes_at("out/plots.shp") == geometry_of(numbered(right), 32.0)
  })
}

test "a ring that just begins and ends at the origin has its box corrected" with scenarios {
  with_delivery(numbered([boxed("0,0 0,8 8,0")]), reach: 8.0, () => {
    clear_versions()
    stdout = """
      fixed: shape 1: its bounding box doesn't match its points
      {version_fixes}
      3 fixed, 0 unrepaired

      """
    expect run_command("in/plots.shp --out out") == CommandResult { stdout }
    expect bytes_at("out/plots.shp")[112..144] == floats([0.0, 0.0, 8.0, 8.0])
  })
}
