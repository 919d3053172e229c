// Which files the command reads, and how it writes a new folder.
import server/scenarios {
  CommandResult, check_all_or_nothing, check_concurrent, read_file, read_file_bytes, run_command,
  write_file,
}
import ../samples { geometry_of, index_of, table_of }
import ./setup { clockwise_hole, sound, with_delivery }

test "a missing geometry file or table exits with 2" with scenarios {
  with_delivery(sound(), () => {
    expect run_command("a.shp")
      == CommandResult { exit_code: 2, stderr: "shprepair: \"a.shp\": no such file or folder\n" }
    write_file("a.shp", geometry_of(sound()))
    expect run_command("a.shp")
      == CommandResult { exit_code: 2, stderr: "shprepair: \"a.dbf\": no such file or folder\n" }
  })
}

test "a repair writes a sound set with its companions, and leaves the delivery alone"
    with scenarios {
  with_delivery(clockwise_hole(), () => {
    for extension in ["prj", "CPG", "shp.xml", "sbn"] {
      write_file("in/plots.{extension}", extension)
    }

    stdout = """
      fixed: shape 2: ring 2 is a hole in ring 1, but runs clockwise
      1 fixed, 0 unrepaired

      """
    expect run_command("in/plots.shp --out new") == CommandResult { stdout }
    expect read_file_bytes("new/plots.shp") == geometry_of(sound())
    expect read_file_bytes("new/plots.shx") == index_of(sound(), [0, 1])
    expect read_file_bytes("new/plots.dbf") == table_of(2)
    for extension in ["prj", "CPG", "shp.xml"] {
      expect read_file("new/plots.{extension}") == extension
    }

    expect read_file("new/plots.sbn") is none
    expect read_file_bytes("in/plots.shp") == geometry_of(clockwise_hole())
  })
}

test "names in capitals are found, and a missing index gets one too" with scenarios {
  with_delivery(sound(), () => {
    write_file("OLD.V2.SHP", geometry_of(sound()))
    write_file("OLD.V2.DBF", table_of(2))
    expect run_command("OLD.V2.SHP -o new")
      == CommandResult { stdout: "fixed: index: it's missing\n1 fixed, 0 unrepaired\n" }
    expect read_file_bytes("new/OLD.V2.SHX") == index_of(sound(), [0, 1])
  })
}

test "a set in capitals isn't given the table of its namesake in lower case" with scenarios {
  with_delivery(sound(), () => {
    table = table_of(2).replace("plot", "PLOT")
    write_file("in/plots.SHP", geometry_of(sound()))
    write_file("in/plots.SHX", index_of(sound(), [0, 1]))
    write_file("in/plots.DBF", table)
    expect run_command("in/plots.SHP -o new").exit_code == 0
    expect read_file_bytes("new/plots.DBF") == table
  })
}

test "a set takes a file in the other case only if it lacks its own and has no namesake"
    with scenarios {
  (own, other) = each(("shp", "SHP"), ("SHP", "shp"))
  (has_own, has_namesake) = (each(false, true), each(false, true))
  (own_prj, other_prj) = if own == "shp" { ("prj", "PRJ") } else { ("PRJ", "prj") }
  with_delivery(sound(), () => {
    write_file("a.{own}", geometry_of(sound()))
    for extension in ["dbf", "DBF"] { write_file("a.{extension}", table_of(2)) }

    write_file("a.{other_prj}", "other")
    if has_own { write_file("a.{own_prj}", "own") }
    if has_namesake { write_file("a.{other}", geometry_of(sound())) }

    expect run_command("a.{own} -o new").exit_code == 0
    expect (read_file("new/a.{own_prj}") is not none) == has_own
    expect (read_file("new/a.{other_prj}") is not none) == not (has_own or has_namesake)
  })
}

test "the delivery can't be overwritten" with scenarios {
  with_delivery(clockwise_hole(), () => {
    stderr = "shprepair: can't write the repaired set: in: it already exists\n"
    expect run_command("in/plots.shp --out in") == CommandResult { exit_code: 2, stderr }
    expect read_file_bytes("in/plots.shp") == geometry_of(clockwise_hole())
  })
}

test "whatever fails, the new set is whole or isn't there" with scenarios {
  with_delivery(clockwise_hole(), () => check_all_or_nothing("in/plots.shp --out new", reads: [
    "in/plots.shp", "new/plots.shp",
  ]))
}

test "two runs on one folder act as if one ran after the other" (is_second_a_check: Bool)
    with scenarios {
  first = "in/plots.shp --out new"
  second = if is_second_a_check { "new/plots.shp" } else { first }
  with_delivery(clockwise_hole(), () => check_concurrent(first, second))
}
