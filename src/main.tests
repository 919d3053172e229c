// These tests run the real main on a simulated machine.
import server/scenarios {
  CommandResult, check_all_or_nothing, check_concurrent, read_file, read_file_bytes, run_command,
  write_file,
}
import ./samples {
  empty_shape, geometry_of, index_of, numbered, patched, polygon, record, table_of,
}
import ./sketches { square }

fn sound() -> List<List<u8>> {
  numbered([empty_shape, polygon([square(0, 9), square(2, 4).reversed()])])
}

fn backwards() -> List<List<u8>> {
  numbered([empty_shape, polygon([square(0, 9), square(2, 4)])])
}

fn crossed() -> List<List<u8>> {
  numbered([empty_shape, polygon([square(0, 5), square(4, 9)])])
}

fn with_delivery(pieces: [List<u8>], scene: fn()) {
  scenarios.run(main, autostart: false, () => {
    write_file("in/plots.shp", geometry_of(pieces))
    write_file("in/plots.shx", index_of(pieces, [0, 1]))
    write_file("in/plots.dbf", table_of(2))
    scene()
  })
}

test "a check of a sound set exits with 0" with scenarios {
  with_delivery(sound(), () => {
    expect run_command("in/plots.shp") == CommandResult { stdout: "0 fixable, 0 unrepaired\n" }
  })
}

test "a check that finds a fault exits with 1" with scenarios {
  with_delivery(backwards(), () => {
    stdout = """
      fixable: shape 2: ring 2 is a hole in ring 1, but runs clockwise
      1 fixable, 0 unrepaired

      """
    expect run_command("in/plots.shp") == CommandResult { exit_code: 1, stdout }
  })
}

test "crossing rings are reported" with scenarios {
  with_delivery(crossed(), () => {
    stdout = """
      unrepaired: shape 2: ring 1 crosses ring 2 between (0, 5) and (5, 5)
      0 fixable, 1 unrepaired

      """
    expect run_command("in/plots.shp") == CommandResult { exit_code: 1, stdout }
  })
}

test "a missing geometry file or table exits with 2" with scenarios {
  with_delivery(sound(), () => {
    expect run_command("a.shp")
      == CommandResult { exit_code: 2, stderr: "shprepair: \"a.shp\": no such file or folder\n" }
    write_file("a.shp", geometry_of(sound()))
    expect run_command("a.shp")
      == CommandResult { exit_code: 2, stderr: "shprepair: \"a.dbf\": no such file or folder\n" }
  })
}

fn expect_refusal(reason: Str) {
  stderr = "shprepair: can't repair in/plots.shp: {reason}\n"
  expect run_command("in/plots.shp") == CommandResult { exit_code: 3, stderr }
  expect run_command("in/plots.shp --out new") == CommandResult { exit_code: 3, stderr }
  expect read_file_bytes("new/plots.shp") is none
}

test "a set whose rows can't be paired exits with 3" with scenarios {
  with_delivery(sound(), () => {
    write_file("in/plots.dbf", table_of(1))
    expect_refusal("the geometry has 2 shapes, but the table has 1 row")
  })
}

// The sound set after an editor has given shape 2 an island.
fn edited() -> List<List<u8>> {
  sound() + [record(2, polygon([square(0, 9), square(1, 5).reversed(), square(2, 3)]))]
}

test "an edited geometry is refused with the index from before, and repaired with its own"
    with scenarios {
  with_delivery(sound(), () => {
    write_file("in/plots.shp", geometry_of(edited()))
    expect_refusal("shape 2 has a later record than the one that the index leads to")

    write_file("in/plots.shx", index_of(edited(), [0, 2]))
    stdout = """
      fixed: geometry: it still holds 1 record that the index has replaced
      1 fixed, 0 unrepaired

      """
    expect run_command("in/plots.shp --out new") == CommandResult { stdout }
    expect read_file_bytes("new/plots.shp") == geometry_of([edited()[0], edited()[2]])
  })
}

test "a later record counts even if it's alike, and the lowest shape is named" with scenarios {
  pieces = [1, 2, 2, 1].map(number => record(number, empty_shape))
  with_delivery(pieces, () => {
    expect_refusal("shape 1 has a later record than the one that the index leads to")
  })
}

test "an index from after an edit is refused with the geometry from before" with scenarios {
  with_delivery(sound(), () => {
    write_file("in/plots.shx", index_of(edited(), [0, 2]))
    expect_refusal("the index lists an edit of shape 2 that the geometry doesn't have")
  })
}

test "a field that has become narrower gets a note, and the table stays as it is" with scenarios {
  with_delivery(sound(), () => {
    table = patched(patched(table_of(2), 48, [6]), 65, "*")
    write_file("in/plots.dbf", table)
    notes = """
      note: table: each row has 2 bytes that no field accounts for
      note: table: row 1 is marked as deleted, and stays with its shape

      """
    expect run_command("in/plots.shp --out new")
      == CommandResult { stdout: "{notes}0 fixed, 0 unrepaired\n" }
    expect read_file_bytes("new/plots.dbf") == table
    expect run_command("new/plots.shp")
      == CommandResult { stdout: "{notes}0 fixable, 0 unrepaired\n" }
  })
}

test "a repair writes a sound set with its companions, and leaves the delivery alone"
    with scenarios {
  with_delivery(backwards(), () => {
    for extension in ["prj", "CPG", "shp.xml", "sbn"] {
      write_file("in/plots.{extension}", extension)
    }

    stdout = """
      fixed: shape 2: ring 2 is a hole in ring 1, but runs clockwise
      1 fixed, 0 unrepaired

      """
    expect run_command("in/plots.shp --out new") == CommandResult { stdout }
    expect read_file_bytes("new/plots.shp") == geometry_of(sound())
    expect read_file_bytes("new/plots.shx") == index_of(sound(), [0, 1])
    expect read_file_bytes("new/plots.dbf") == table_of(2)
    for extension in ["prj", "CPG", "shp.xml"] {
      expect read_file("new/plots.{extension}") == extension
    }

    expect read_file("new/plots.sbn") is none
    expect read_file_bytes("in/plots.shp") == geometry_of(backwards())
  })
}

test "a set with crossing rings is still written, and exits with 1" with scenarios {
  with_delivery(crossed(), () => {
    expect run_command("in/plots.shp --out new").exit_code == 1
    expect read_file_bytes("new/plots.shp") == geometry_of(crossed())
  })
}

test "names in capitals are found, and a missing index gets one too" with scenarios {
  with_delivery(sound(), () => {
    write_file("OLD.V2.SHP", geometry_of(sound()))
    write_file("OLD.V2.DBF", table_of(2))
    expect run_command("OLD.V2.SHP -o new")
      == CommandResult { stdout: "fixed: index: it's missing\n1 fixed, 0 unrepaired\n" }
    expect read_file_bytes("new/OLD.V2.SHX") == index_of(sound(), [0, 1])
  })
}

test "a set in capitals isn't given the table of its namesake in lower case" with scenarios {
  with_delivery(sound(), () => {
    table = table_of(2).replace("plot", "PLOT")
    write_file("in/plots.SHP", geometry_of(sound()))
    write_file("in/plots.SHX", index_of(sound(), [0, 1]))
    write_file("in/plots.DBF", table)
    expect run_command("in/plots.SHP -o new").exit_code == 0
    expect read_file_bytes("new/plots.DBF") == table
  })
}

test "a set takes a file in the other case only if it lacks its own and has no namesake"
    with scenarios {
  (own, other) = each(("shp", "SHP"), ("SHP", "shp"))
  (has_own, has_namesake) = (each(false, true), each(false, true))
  (own_prj, other_prj) = if own == "shp" { ("prj", "PRJ") } else { ("PRJ", "prj") }
  with_delivery(sound(), () => {
    write_file("a.{own}", geometry_of(sound()))
    for extension in ["dbf", "DBF"] { write_file("a.{extension}", table_of(2)) }

    write_file("a.{other_prj}", "other")
    if has_own { write_file("a.{own_prj}", "own") }
    if has_namesake { write_file("a.{other}", geometry_of(sound())) }

    expect run_command("a.{own} -o new").exit_code == 0
    expect (read_file("new/a.{own_prj}") is not none) == has_own
    expect (read_file("new/a.{other_prj}") is not none) == not (has_own or has_namesake)
  })
}

test "the delivery can't be overwritten" with scenarios {
  with_delivery(backwards(), () => {
    stderr = "shprepair: can't write the repaired set: in: it already exists\n"
    expect run_command("in/plots.shp --out in") == CommandResult { exit_code: 2, stderr }
    expect read_file_bytes("in/plots.shp") == geometry_of(backwards())
  })
}

test "whatever fails, the new set is whole or isn't there" with scenarios {
  with_delivery(backwards(), () => check_all_or_nothing("in/plots.shp --out new", reads: [
    "in/plots.shp", "new/plots.shp",
  ]))
}

test "two runs on one folder act as if one ran after the other" (is_second_a_check: Bool)
    with scenarios {
  first = "in/plots.shp --out new"
  second = if is_second_a_check { "new/plots.shp" } else { first }
  with_delivery(backwards(), () => check_concurrent(first, second))
}
