// What the command says of a damaged table, and what it writes.
import server/scenarios { CommandResult, read_file_bytes, run_command, write_file }
import ../samples { empty_shape, numbered, patched, polygon, table_of }
import ../sketches { closed }
import ./setup { bytes_at, clear_versions, expect_no_change, sound, version_fixes, with_delivery }

test "a field that has become narrower gets a note, and the table stays as it is" with scenarios {
  with_delivery(sound(), () => {
    table = patched(patched(table_of(2), 48, [6]), 65, "*")
    write_file("in/plots.dbf", table)
    notes = """
      note: table: each row has 2 bytes that no field accounts for
      note: table: row 1 is marked as deleted, and stays with its shape

      """
    expect run_command("in/plots.shp --out new")
      == CommandResult { stdout: "{notes}0 fixed, 0 unrepaired\n" }
    expect read_file_bytes("new/plots.dbf") == table
    expect run_command("new/plots.shp")
      == CommandResult { stdout: "{notes}0 fixable, 0 unrepaired\n" }
  })
}

// The rows are (1, 150000), (2, 250000) and (3, 350000), and no end mark follows them.
fn areas() -> List<u8> {
  fields = ["ID\0\0", "AREA"].flat_map(name => concat([name, [0; 7], "N", [0; 4], [6], [0; 15]]))
  header = concat([patched(table_of(3)[..32], 8, [97, 0, 13, 0]), fields, [0x0d]])
  concat([header, "      1150000      2250000      3350000"])
}

fn with_table(table: [u8], scene: fn()) {
  shapes = [empty_shape, empty_shape, polygon([closed("0,0 0,8 8,0")])]
  with_delivery(numbered(shapes), reach: 8.0, () => {
    clear_versions()
    write_file("in/plots.dbf", table)
    scene()
  })
}

test "a table whose values have shifted is reported, however many end marks it has" with scenarios {
  shifted = each(areas()[..99] + areas()[100..], patched(areas(), 8, [98]))
  table = shifted + List.filled(each(1, 2, 3, 101), u8(0x1a))
  with_table(table, () => {
    stdout = """
      unrepaired: table: its end mark is inside a row, so its values may have shifted
      {version_fixes}
      2 fixed, 1 unrepaired

      """
    expect run_command("in/plots.shp --out new") == CommandResult { exit_code: 1, stdout }
    expect bytes_at("new/plots.dbf") == table

    reason = "the table has faults, so its rows can't be divided safely"
    expect_no_change("in/plots.shp --out out --hold", 3, "can't repair in/plots.shp: {reason}")
  })
}

test "a whole table is sound, however many end marks it has" with scenarios {
  table = areas() + List.filled(each(0, 1, 2, 101), u8(0x1a))
  with_table(table, () => {
    expect run_command("in/plots.shp --out out")
      == CommandResult { stdout: "{version_fixes}\n2 fixed, 0 unrepaired\n" }
    expect bytes_at("out/plots.dbf") == table
  })
}
