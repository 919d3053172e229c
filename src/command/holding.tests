// The command with --hold.
import server/scenarios {
  CommandResult, check_all_or_nothing, check_concurrent, read_file, read_file_bytes, run_command,
  write_file,
}
import ../samples {
  big, empty_shape, floats, geometry_of, little, numbered, patched, polygon, record, table_of,
}
import ../sketches { closed, path }
import ./setup {
  backwards_triangle, bow_tie, boxed, bytes_at, clear_versions, crossing_rings, expect_no_change,
  remove_file, sound, version_fixes, with_delivery,
}

test "faulty shapes are held with their rows, and a check of either set finds nothing new"
    with scenarios {
  shapes = [
    backwards_triangle(),
    empty_shape,
    bow_tie(),
    polygon([closed("8,0 8,4 12,0")]),
    polygon([path("20,20 20,24 24,24 24,20")]),
  ]
  with_delivery(numbered(shapes), reach: 24.0, () => {
    clear_versions()
    remove_file("in/plots.shx")
    write_file("in/plots.dbf", patched(table_of(5), 92, "*"))
    for extension in ["prj", "dbt"] { write_file("in/plots.{extension}", extension) }

    var stdout = """
      note: table: row 4 is marked as deleted, and stays with its shape
      fixed: shape 1: ring 1 is an outline, but runs counterclockwise
      unrepaired: shape 3: ring 1 crosses itself between (0, 0) and (6, 3)
      unrepaired: shape 5: ring 1 doesn't end where it starts
      fixed: geometry: its header has the wrong version
      fixed: index: it's missing
      held: shape 3 is shape 1 of the held set
      held: shape 5 is shape 2 of the held set
      3 fixed, 2 unrepaired; 3 passed, 2 held

      """
    expect run_command("in/plots.shp --out new --hold") == CommandResult { exit_code: 1, stdout }
    expect bytes_at("new/plots.dbf")
      == concat([table_of(3)[..65], " plot0001 plot0002*plot0004\u{1a}"])
    expect bytes_at("new/held/plots.dbf") == concat([table_of(2)[..65], " plot0003 plot0005\u{1a}"])
    expect bytes_at("new/plots.shp")[36..68] == floats([0.0, 0.0, 12.0, 4.0])
    expect bytes_at("new/held/plots.shp") == geometry_of(numbered([shapes[2], shapes[4]]), 24.0)
    for extension in ["prj", "dbt"] {
      expect read_file("new/plots.{extension}") == extension
      expect read_file("new/held/plots.{extension}") == extension
    }

    expect read_file("new/held/faults.csv") == """
      shape,held_shape,x,y,fault
      3,1,3,1.5,"ring 1 crosses itself between (0, 0) and (6, 3)"
      5,2,24,20,"ring 1 doesn't end where it starts"

      """

    stdout = """
      note: table: row 3 is marked as deleted, and stays with its shape
      0 fixable, 0 unrepaired

      """
    expect run_command("new/plots.shp") == CommandResult { stdout }

    stdout = """
      unrepaired: shape 1: ring 1 crosses itself between (0, 0) and (6, 3)
      unrepaired: shape 2: ring 1 doesn't end where it starts
      0 fixable, 2 unrepaired

      """
    expect run_command("new/held/plots.shp") == CommandResult { exit_code: 1, stdout }
  })
}

test "if every shape is held, the passed set is still written, and each fault has its line"
    with scenarios {
  point = little([1]) + floats([2.0, 2.0])
  shapes = [point, polygon([closed("0,0 4,4 4,0 0,8"), closed("20,20 20,24")])]
  with_delivery(numbered(shapes), reach: 24.0, () => {
    clear_versions()
    write_file("in/plots.shp", patched(bytes_at("in/plots.shp"), 24, little([0])))
    stdout = """
      unrepaired: shape 1: it isn't the same kind of shape as the file's
      unrepaired: shape 2: ring 1 crosses itself between (0, 0) and (4, 4)
      unrepaired: shape 2: ring 2 has too few points to enclose anything
      fixed: geometry: its header has the wrong file length
      {version_fixes}
      held: shape 1 is shape 1 of the held set
      held: shape 2 is shape 2 of the held set
      3 fixed, 3 unrepaired; 0 passed, 2 held

      """
    expect run_command("in/plots.shp --out new --hold") == CommandResult { exit_code: 1, stdout }
    expect read_file("new/held/faults.csv") == """
      shape,held_shape,x,y,fault
      1,1,,,"it isn't the same kind of shape as the file's"
      2,2,2.6666666666666665,2.6666666666666665,"ring 1 crosses itself between (0, 0) and (4, 4)"
      2,2,20,20,"ring 2 has too few points to enclose anything"

      """
    expect run_command("new/plots.shp") == CommandResult { stdout: "0 fixable, 0 unrepaired\n" }
  })
}

test "if nothing is held, the files are just as without --hold" with scenarios {
  with_delivery(numbered([backwards_triangle(), empty_shape]), reach: 4.0, () => {
    clear_versions()
    write_file("in/plots.prj", "prj")
    stdout = """
      fixed: shape 1: ring 1 is an outline, but runs counterclockwise
      {version_fixes}
      3 fixed, 0 unrepaired; 2 passed, 0 held

      """
    expect run_command("in/plots.shp --out new --hold") == CommandResult { stdout }
    expect run_command("in/plots.shp --out plain").exit_code == 0
    for extension in ["shp", "shx", "dbf", "prj"] {
      expect bytes_at("new/plots.{extension}") == bytes_at("plain/plots.{extension}")
      expect read_file_bytes("new/held/plots.{extension}") is none
    }

    expect read_file("new/held/faults.csv") is none
  })
}

test "rings that share a stretch are held, and a passed row that ends like an end mark is sound"
    with scenarios {
  sharing = polygon([closed("0,0 0,8 8,0"), closed("2,6 6,2 8,8")])
  with_delivery(numbered([empty_shape, sharing]), reach: 8.0, () => {
    clear_versions()
    write_file("in/plots.shp", patched(bytes_at("in/plots.shp"), 24, big([0])))
    write_file("in/plots.dbf", patched(table_of(2), 73, [0x1a]))
    fault = "ring 1 runs along ring 2 between (0, 8) and (8, 0)"
    stdout = """
      unrepaired: shape 2: {fault}
      fixed: geometry: its header has the wrong file length
      {version_fixes}
      held: shape 2 is shape 1 of the held set
      3 fixed, 1 unrepaired; 1 passed, 1 held

      """
    expect run_command("in/plots.shp --out out --hold") == CommandResult { exit_code: 1, stdout }
    expect bytes_at("out/held/plots.shp") == geometry_of([record(1, sharing)], 8.0)
    expect read_file("out/held/faults.csv") == "shape,held_shape,x,y,fault\n2,1,2,6,\"{fault}\"\n"
    expect bytes_at("out/plots.dbf")[65..] == concat([" plot000", [26, 26, 4, 26]])

    expect run_command("out/plots.shp") == CommandResult { stdout: "0 fixable, 0 unrepaired\n" }
    message = "can't replace out: it holds the delivered files"
    expect_no_change("out/plots.shp --out out --replace", 2, message)
  })
}

test "a shape whose points were wiped is held as it is, and no box reaches the origin"
    with scenarios {
  wiped = boxed("10,12 10,20 20,16 0,0 0,0")
  with_delivery(numbered([wiped]), reach: 20.0, () => {
    clear_versions()
    for path in ["in/plots.shp", "in/plots.shx"] {
      write_file(path, patched(bytes_at(path), 36, floats([10.0, 10.0])))
    }

    fault = "some of its points seem to have been wiped"
    stdout = """
      unrepaired: shape 1: {fault}
      {version_fixes}
      held: shape 1 is shape 1 of the held set
      2 fixed, 1 unrepaired; 0 passed, 1 held

      """
    expect run_command("in/plots.shp --out out --hold") == CommandResult { exit_code: 1, stdout }
    expect bytes_at("out/held/plots.shp")[36..] == bytes_at("in/plots.shp")[36..]
    expect read_file("out/held/faults.csv") == "shape,held_shape,x,y,fault\n1,1,,,\"{fault}\"\n"
    expect run_command("out/held/plots.shp") == CommandResult {
      exit_code: 1,
      stdout: "unrepaired: shape 1: {fault}\n0 fixable, 1 unrepaired\n",
    }
  })
}

test "--hold refuses a table with a fault, unless the set is refused already" with scenarios {
  (row_count, reason) = each(
    (2, "the table has faults, so its rows can't be divided safely"),
    (3, "the geometry has 2 shapes, but the table has 3 rows"),
  )
  with_delivery(numbered([backwards_triangle(), empty_shape]), reach: 4.0, () => {
    clear_versions()
    write_file("in/plots.dbf", patched(table_of(row_count), 74, "x"))
    stderr = "shprepair: can't repair in/plots.shp: {reason}\n"
    expect run_command("in/plots.shp --out new --hold") == CommandResult { exit_code: 3, stderr }
    expect read_file_bytes("new/plots.shp") is none
  })
}

test "--hold without --out is a wrong command line" with scenarios {
  with_delivery(sound(), () => {
    result = run_command("in/plots.shp --hold")
    expect result.exit_code == 2 and result.stdout == ""
    expect result.stderr.contains("--hold needs --out")
  })
}

test "whatever fails, the two sets appear together or not at all" with scenarios {
  with_delivery(
    crossing_rings(),
    () => check_all_or_nothing("in/plots.shp --out new --hold", reads: [
      "new/plots.shp", "new/held/plots.shp",
    ]),
  )
}

test "a run that holds shapes and one that doesn't never mix their files" with scenarios {
  with_delivery(crossing_rings(), () => {
    check_concurrent("in/plots.shp --out new --hold", "in/plots.shp --out new")
  })
}
