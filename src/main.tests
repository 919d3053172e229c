// These tests run the real main on a simulated machine.
import random
import sim
import server/scenarios {
  CommandResult, check_all_or_nothing, check_concurrent, main_host, read_file, read_file_bytes,
  run_command, write_file,
}
import ./samples {
  big, empty_shape, floats, geometry_of, index_of, little, numbered, patched, polygon, record,
  table_of,
}
import ./sketches { closed, path, square }

fn sound() -> List<List<u8>> {
  numbered([empty_shape, polygon([square(0, 9), square(2, 4).reversed()])])
}

fn clockwise_hole() -> List<List<u8>> {
  numbered([empty_shape, polygon([square(0, 9), square(2, 4)])])
}

fn crossing_rings() -> List<List<u8>> {
  numbered([empty_shape, polygon([square(0, 5), square(4, 9)])])
}

fn backwards_triangle() -> List<u8> { polygon([closed("0,0 4,0 0,4")]) }
fn triangle_at(x: Int) -> List<u8> { polygon([closed("{x},0 {x},8 {x + 8},0")]) }
fn bow_tie() -> List<u8> { polygon([closed("0,0 6,3 6,0 0,3")]) }

// Runs the scene with a set in in/, which has an entry and a row for each of these records. Its box
// is a square from the origin to `reach`.
fn with_delivery(pieces: [List<u8>], reach: F64 = 9.0, scene: fn()) {
  scenarios.run(main, autostart: false, () => {
    write_file("in/plots.shp", geometry_of(pieces, reach))
    write_file("in/plots.shx", index_of(pieces, List.filled_by(pieces.size, at => at), reach))
    write_file("in/plots.dbf", table_of(pieces.size))
    scene()
  })
}

// Gives both headers a fault, so that a test sees where their lines come in the report.
fn clear_versions() {
  for path in ["in/plots.shp", "in/plots.shx"] {
    write_file(path, patched(bytes_at(path), 28, little([0])))
  }
}

const version_fixes = """
  fixed: geometry: its header has the wrong version
  fixed: index: its header has the wrong version
  """

fn bytes_at(path: Str) -> List<u8> { read_file_bytes(path) else panic("there's no such file") }

fn remove_file(path: Str) {
  main_host().edit_disk(disk => { _ = disk.files.swap_remove(path) })
}

test "a check of a sound set exits with 0" with scenarios {
  with_delivery(sound(), () => {
    expect run_command("in/plots.shp") == CommandResult { stdout: "0 fixable, 0 unrepaired\n" }
  })
}

test "a check that finds a fault exits with 1" with scenarios {
  with_delivery(clockwise_hole(), () => {
    stdout = """
      fixable: shape 2: ring 2 is a hole in ring 1, but runs clockwise
      1 fixable, 0 unrepaired

      """
    expect run_command("in/plots.shp") == CommandResult { exit_code: 1, stdout }
  })
}

test "crossing rings are reported" with scenarios {
  with_delivery(crossing_rings(), () => {
    stdout = """
      unrepaired: shape 2: ring 1 crosses ring 2 between (0, 5) and (5, 5)
      0 fixable, 1 unrepaired

      """
    expect run_command("in/plots.shp") == CommandResult { exit_code: 1, stdout }
  })
}

test "a missing geometry file or table exits with 2" with scenarios {
  with_delivery(sound(), () => {
    expect run_command("a.shp")
      == CommandResult { exit_code: 2, stderr: "shprepair: \"a.shp\": no such file or folder\n" }
    write_file("a.shp", geometry_of(sound()))
    expect run_command("a.shp")
      == CommandResult { exit_code: 2, stderr: "shprepair: \"a.dbf\": no such file or folder\n" }
  })
}

fn expect_refusal(reason: Str) {
  stderr = "shprepair: can't repair in/plots.shp: {reason}\n"
  expect run_command("in/plots.shp") == CommandResult { exit_code: 3, stderr }
  expect run_command("in/plots.shp --out new") == CommandResult { exit_code: 3, stderr }
  expect read_file_bytes("new/plots.shp") is none
}

test "a set whose rows can't be paired exits with 3" with scenarios {
  with_delivery(sound(), () => {
    write_file("in/plots.dbf", table_of(1))
    expect_refusal("the geometry has 2 shapes, but the table has 1 row")
  })
}

// The sound set after an editor has given shape 2 an island.
fn edited() -> List<List<u8>> {
  sound() + [record(2, polygon([square(0, 9), square(1, 5).reversed(), square(2, 3)]))]
}

test "an edited geometry is refused with the index from before, and repaired with its own"
    with scenarios {
  with_delivery(sound(), () => {
    write_file("in/plots.shp", geometry_of(edited()))
    expect_refusal("shape 2 has a later record than the one that the index leads to")

    write_file("in/plots.shx", index_of(edited(), [0, 2]))
    stdout = """
      fixed: geometry: it still holds 1 record that the index has replaced
      1 fixed, 0 unrepaired

      """
    expect run_command("in/plots.shp --out new") == CommandResult { stdout }
    expect read_file_bytes("new/plots.shp") == geometry_of([edited()[0], edited()[2]])
  })
}

test "a later record counts even if it's alike, and the lowest shape is named" with scenarios {
  pieces = [1, 2, 2, 1].map(number => record(number, empty_shape))
  with_delivery(pieces[..2], () => {
    write_file("in/plots.shp", geometry_of(pieces))
    expect_refusal("shape 1 has a later record than the one that the index leads to")
  })
}

test "an index from after an edit is refused with the geometry from before" with scenarios {
  with_delivery(sound(), () => {
    write_file("in/plots.shx", index_of(edited(), [0, 2]))
    expect_refusal("the index lists an edit of shape 2 that the geometry doesn't have")
  })
}

test "a field that has become narrower gets a note, and the table stays as it is" with scenarios {
  with_delivery(sound(), () => {
    table = patched(patched(table_of(2), 48, [6]), 65, "*")
    write_file("in/plots.dbf", table)
    notes = """
      note: table: each row has 2 bytes that no field accounts for
      note: table: row 1 is marked as deleted, and stays with its shape

      """
    expect run_command("in/plots.shp --out new")
      == CommandResult { stdout: "{notes}0 fixed, 0 unrepaired\n" }
    expect read_file_bytes("new/plots.dbf") == table
    expect run_command("new/plots.shp")
      == CommandResult { stdout: "{notes}0 fixable, 0 unrepaired\n" }
  })
}

test "a repair writes a sound set with its companions, and leaves the delivery alone"
    with scenarios {
  with_delivery(clockwise_hole(), () => {
    for extension in ["prj", "CPG", "shp.xml", "sbn"] {
      write_file("in/plots.{extension}", extension)
    }

    stdout = """
      fixed: shape 2: ring 2 is a hole in ring 1, but runs clockwise
      1 fixed, 0 unrepaired

      """
    expect run_command("in/plots.shp --out new") == CommandResult { stdout }
    expect read_file_bytes("new/plots.shp") == geometry_of(sound())
    expect read_file_bytes("new/plots.shx") == index_of(sound(), [0, 1])
    expect read_file_bytes("new/plots.dbf") == table_of(2)
    for extension in ["prj", "CPG", "shp.xml"] {
      expect read_file("new/plots.{extension}") == extension
    }

    expect read_file("new/plots.sbn") is none
    expect read_file_bytes("in/plots.shp") == geometry_of(clockwise_hole())
  })
}

test "a set with crossing rings is still written, and exits with 1" with scenarios {
  with_delivery(crossing_rings(), () => {
    expect run_command("in/plots.shp --out new").exit_code == 1
    expect read_file_bytes("new/plots.shp") == geometry_of(crossing_rings())
  })
}

test "names in capitals are found, and a missing index gets one too" with scenarios {
  with_delivery(sound(), () => {
    write_file("OLD.V2.SHP", geometry_of(sound()))
    write_file("OLD.V2.DBF", table_of(2))
    expect run_command("OLD.V2.SHP -o new")
      == CommandResult { stdout: "fixed: index: it's missing\n1 fixed, 0 unrepaired\n" }
    expect read_file_bytes("new/OLD.V2.SHX") == index_of(sound(), [0, 1])
  })
}

test "a set in capitals isn't given the table of its namesake in lower case" with scenarios {
  with_delivery(sound(), () => {
    table = table_of(2).replace("plot", "PLOT")
    write_file("in/plots.SHP", geometry_of(sound()))
    write_file("in/plots.SHX", index_of(sound(), [0, 1]))
    write_file("in/plots.DBF", table)
    expect run_command("in/plots.SHP -o new").exit_code == 0
    expect read_file_bytes("new/plots.DBF") == table
  })
}

test "a set takes a file in the other case only if it lacks its own and has no namesake"
    with scenarios {
  (own, other) = each(("shp", "SHP"), ("SHP", "shp"))
  (has_own, has_namesake) = (each(false, true), each(false, true))
  (own_prj, other_prj) = if own == "shp" { ("prj", "PRJ") } else { ("PRJ", "prj") }
  with_delivery(sound(), () => {
    write_file("a.{own}", geometry_of(sound()))
    for extension in ["dbf", "DBF"] { write_file("a.{extension}", table_of(2)) }

    write_file("a.{other_prj}", "other")
    if has_own { write_file("a.{own_prj}", "own") }
    if has_namesake { write_file("a.{other}", geometry_of(sound())) }

    expect run_command("a.{own} -o new").exit_code == 0
    expect (read_file("new/a.{own_prj}") is not none) == has_own
    expect (read_file("new/a.{other_prj}") is not none) == not (has_own or has_namesake)
  })
}

test "the delivery can't be overwritten" with scenarios {
  with_delivery(clockwise_hole(), () => {
    stderr = "shprepair: can't write the repaired set: in: it already exists\n"
    expect run_command("in/plots.shp --out in") == CommandResult { exit_code: 2, stderr }
    expect read_file_bytes("in/plots.shp") == geometry_of(clockwise_hole())
  })
}

test "whatever fails, the new set is whole or isn't there" with scenarios {
  with_delivery(clockwise_hole(), () => check_all_or_nothing("in/plots.shp --out new", reads: [
    "in/plots.shp", "new/plots.shp",
  ]))
}

test "two runs on one folder act as if one ran after the other" (is_second_a_check: Bool)
    with scenarios {
  first = "in/plots.shp --out new"
  second = if is_second_a_check { "new/plots.shp" } else { first }
  with_delivery(clockwise_hole(), () => check_concurrent(first, second))
}

test "faulty shapes are held with their rows, and a check of either set finds nothing new"
    with scenarios {
  shapes = [
    backwards_triangle(),
    empty_shape,
    bow_tie(),
    polygon([closed("8,0 8,4 12,0")]),
    polygon([path("20,20 20,24 24,24 24,20")]),
  ]
  with_delivery(numbered(shapes), reach: 24.0, () => {
    clear_versions()
    remove_file("in/plots.shx")
    write_file("in/plots.dbf", patched(table_of(5), 92, "*"))
    for extension in ["prj", "dbt"] { write_file("in/plots.{extension}", extension) }

    var stdout = """
      note: table: row 4 is marked as deleted, and stays with its shape
      fixed: shape 1: ring 1 is an outline, but runs counterclockwise
      unrepaired: shape 3: ring 1 crosses itself between (0, 0) and (6, 3)
      unrepaired: shape 5: ring 1 doesn't end where it starts
      fixed: geometry: its header has the wrong version
      fixed: index: it's missing
      held: shape 3 is shape 1 of the held set
      held: shape 5 is shape 2 of the held set
      3 fixed, 2 unrepaired; 3 passed, 2 held

      """
    expect run_command("in/plots.shp --out new --hold") == CommandResult { exit_code: 1, stdout }
    expect bytes_at("new/plots.dbf")
      == concat([table_of(3)[..65], " plot0001 plot0002*plot0004\u{1a}"])
    expect bytes_at("new/held/plots.dbf") == concat([table_of(2)[..65], " plot0003 plot0005\u{1a}"])
    expect bytes_at("new/plots.shp")[36..68] == floats([0.0, 0.0, 12.0, 4.0])
    expect bytes_at("new/held/plots.shp") == geometry_of(numbered([shapes[2], shapes[4]]), 24.0)
    for extension in ["prj", "dbt"] {
      expect read_file("new/plots.{extension}") == extension
      expect read_file("new/held/plots.{extension}") == extension
    }

    expect read_file("new/held/faults.csv") == """
      shape,held_shape,x,y,fault
      3,1,3,1.5,"ring 1 crosses itself between (0, 0) and (6, 3)"
      5,2,24,20,"ring 1 doesn't end where it starts"

      """

    stdout = """
      note: table: row 3 is marked as deleted, and stays with its shape
      0 fixable, 0 unrepaired

      """
    expect run_command("new/plots.shp") == CommandResult { stdout }

    stdout = """
      unrepaired: shape 1: ring 1 crosses itself between (0, 0) and (6, 3)
      unrepaired: shape 2: ring 1 doesn't end where it starts
      0 fixable, 2 unrepaired

      """
    expect run_command("new/held/plots.shp") == CommandResult { exit_code: 1, stdout }
  })
}

test "if every shape is held, the passed set is still written, and each fault has its line"
    with scenarios {
  point = little([1]) + floats([2.0, 2.0])
  shapes = [point, polygon([closed("0,0 4,4 4,0 0,8"), closed("20,20 20,24")])]
  with_delivery(numbered(shapes), reach: 24.0, () => {
    clear_versions()
    write_file("in/plots.shp", patched(bytes_at("in/plots.shp"), 24, little([0])))
    stdout = """
      unrepaired: shape 1: it isn't the same kind of shape as the file's
      unrepaired: shape 2: ring 1 crosses itself between (0, 0) and (4, 4)
      unrepaired: shape 2: ring 2 has too few points to enclose anything
      fixed: geometry: its header has the wrong file length
      {version_fixes}
      held: shape 1 is shape 1 of the held set
      held: shape 2 is shape 2 of the held set
      3 fixed, 3 unrepaired; 0 passed, 2 held

      """
    expect run_command("in/plots.shp --out new --hold") == CommandResult { exit_code: 1, stdout }
    expect read_file("new/held/faults.csv") == """
      shape,held_shape,x,y,fault
      1,1,,,"it isn't the same kind of shape as the file's"
      2,2,2.6666666666666665,2.6666666666666665,"ring 1 crosses itself between (0, 0) and (4, 4)"
      2,2,20,20,"ring 2 has too few points to enclose anything"

      """
    expect run_command("new/plots.shp") == CommandResult { stdout: "0 fixable, 0 unrepaired\n" }
  })
}

test "if nothing is held, the files are just as without --hold" with scenarios {
  with_delivery(numbered([backwards_triangle(), empty_shape]), reach: 4.0, () => {
    clear_versions()
    write_file("in/plots.prj", "prj")
    stdout = """
      fixed: shape 1: ring 1 is an outline, but runs counterclockwise
      {version_fixes}
      3 fixed, 0 unrepaired; 2 passed, 0 held

      """
    expect run_command("in/plots.shp --out new --hold") == CommandResult { stdout }
    expect run_command("in/plots.shp --out plain").exit_code == 0
    for extension in ["shp", "shx", "dbf", "prj"] {
      expect bytes_at("new/plots.{extension}") == bytes_at("plain/plots.{extension}")
      expect read_file_bytes("new/held/plots.{extension}") is none
    }

    expect read_file("new/held/faults.csv") is none
  })
}

test "--hold refuses a table with a fault, unless the set is refused already" with scenarios {
  (row_count, reason) = each(
    (2, "the table has faults, so its rows can't be divided safely"),
    (3, "the geometry has 2 shapes, but the table has 3 rows"),
  )
  with_delivery(numbered([backwards_triangle(), empty_shape]), reach: 4.0, () => {
    clear_versions()
    write_file("in/plots.dbf", patched(table_of(row_count), 74, "x"))
    stderr = "shprepair: can't repair in/plots.shp: {reason}\n"
    expect run_command("in/plots.shp --out new --hold") == CommandResult { exit_code: 3, stderr }
    expect read_file_bytes("new/plots.shp") is none
  })
}

test "--hold without --out is a wrong command line" with scenarios {
  with_delivery(sound(), () => {
    result = run_command("in/plots.shp --hold")
    expect result.exit_code == 2 and result.stdout == ""
    expect result.stderr.contains("--hold needs --out")
  })
}

test "whatever fails, the two sets appear together or not at all" with scenarios {
  with_delivery(
    crossing_rings(),
    () => check_all_or_nothing("in/plots.shp --out new --hold", reads: [
      "new/plots.shp", "new/held/plots.shp",
    ]),
  )
}

test "a run that holds shapes and one that doesn't never mix their files" with scenarios {
  with_delivery(crossing_rings(), () => {
    check_concurrent("in/plots.shp --out new --hold", "in/plots.shp --out new")
  })
}

fn write_old(paths: Str) {
  for path in paths.words() { write_file("out/{path}", "old\n") }
}

// Every file and folder below this one, with its bytes.
fn contents(folder: Str) -> Map<Text, List<u8>?> {
  main_host().edit_disk(disk => {
    var found = Map<Text, List<u8>?>()
    for path, bytes in disk.files {
      if path.strip_prefix("{folder}/") is some(name) { found[name] = some(bytes) }
    }

    for path, _ in disk.folders {
      if path.strip_prefix("{folder}/") is some(name) { found[name] = none }
    }

    found
  })
}

fn names_in(folder: Str) -> Text { contents(folder).keys().sorted().join(" ") }

test "--replace leaves nothing of the old set" with scenarios {
  with_delivery(numbered([backwards_triangle(), empty_shape]), reach: 4.0, () => {
    clear_versions()
    write_old("plots.shp plots.shx plots.dbf plots.prj plots.QIX plots.shp.xml")
    write_old("held/plots.shp held/plots.shx held/plots.dbf held/faults.csv")
    stdout = """
      fixed: shape 1: ring 1 is an outline, but runs counterclockwise
      {version_fixes}
      3 fixed, 0 unrepaired

      """
    expect run_command("in/plots.shp --out out --replace") == CommandResult { stdout }
    expect names_in("out") == "plots.dbf plots.shp plots.shx"
    expect run_command("out/plots.shp") == CommandResult { stdout: "0 fixable, 0 unrepaired\n" }

    stderr = "shprepair: \"out/held/plots.shp\": no such file or folder\n"
    expect run_command("out/held/plots.shp") == CommandResult { exit_code: 2, stderr }
  })
}

test "--replace with --hold leaves nothing of the old held set" with scenarios {
  with_delivery(numbered([bow_tie(), empty_shape]), reach: 6.0, () => {
    clear_versions()
    for path in ["in/plots.shp", "in/plots.shx"] {
      write_file(path, patched(bytes_at(path), 60, floats([3.0])))
    }

    write_old("plots.shp plots.shx plots.dbf")
    write_old("held/plots.shp held/plots.shx held/plots.dbf held/plots.cpg held/faults.csv")
    stdout = """
      unrepaired: shape 1: ring 1 crosses itself between (0, 0) and (6, 3)
      {version_fixes}
      held: shape 1 is shape 1 of the held set
      2 fixed, 1 unrepaired; 1 passed, 1 held

      """
    expect run_command("in/plots.shp --out out --replace --hold")
      == CommandResult { exit_code: 1, stdout }
    expect names_in("out/held") == "faults.csv plots.dbf plots.shp plots.shx"
    expect run_command("in/plots.shp --out new --hold").exit_code == 1
    expect contents("out") == contents("new")
  })
}

const allowed_extensions = "shp shx dbf prj cpg dbt fpt shp.xml sbn sbx qix"

test "a new, empty or full folder ends up just as a new one does without --replace" with scenarios {
  (hold, before) = (each("", " --hold"), each("new", "empty", "empty held", "full"))
  with_delivery(crossing_rings(), () => {
    write_file("in/plots.prj", "prj")
    if before == "empty" { make_folder("out") }
    if before == "empty held" { make_folder("out/held") }
    if before == "full" {
      for lower in allowed_extensions.words() {
        upper = lower.upper_ascii()
        write_old("plots.{lower} plots.{upper} held/plots.{lower} held/plots.{upper}")
      }
    }

    expect run_command("in/plots.shp --out out --replace{hold}")
      == run_command("in/plots.shp --out new{hold}")
    expect contents("out") == contents("new")
  })
}

fn make_folder(path: Str) {
  main_host().edit_disk(disk => { disk.folders[path] = true })
}

fn expect_no_change(command: Str, exit_code: Int, message: Str) {
  before = contents("out")
  expect run_command(command) == CommandResult { exit_code, stderr: "shprepair: {message}\n" }
  expect contents("out") == before
}

const other_files = "it holds files that aren't this set's"

test "a folder that holds anything else isn't replaced" with scenarios {
  other = each(
    "held/plots.qml",
    "notes.txt",
    ".DS_Store",
    "roads.shp",
    "PLOTS.SHP",
    "plots.Shp",
    "plots",
    "plots.xml",
    "plots.shp.XML",
    "plots.v2.shp",
    "plots.shp.bak",
    "myplots.shp",
    "faults.csv",
    "held/FAULTS.CSV",
    "HELD/plots.shp",
    "held/held/plots.shp",
    "old/plots.shp",
    "held/held",
    "plots.prj/plots.shp",
    "held/plots.prj/",
    "old/",
  )
  with_delivery(clockwise_hole(), () => {
    write_old("plots.shp plots.shx plots.dbf held/faults.csv")
    if other.strip_suffix("/") is some(path) { make_folder("out/{path}") } else { write_old(other) }
    for hold in ["", " --hold"] {
      expect_no_change("in/plots.shp -o out --replace{hold}", 2, "can't replace out: {other_files}")
    }
  })
}

test "a file isn't taken for the folder held, and the folder is named as it was given"
    with scenarios {
  with_delivery(sound(), () => {
    write_old("held")
    expect_no_change("in/plots.shp -o ./out/ --replace", 2, "can't replace ./out/: {other_files}")
  })
}

test "a set replaces its own last run, however its geometry is named" with scenarios {
  (geometry, table) =
    each(("A.V2.SHP", "A.V2.DBF"), ("a.Shp", "a.dbf"), ("a", "a.dbf"), ("held.shp", "held.dbf"))
  with_delivery(sound(), () => {
    write_file(geometry, geometry_of(crossing_rings()))
    write_file(table, table_of(2))
    first = run_command("{geometry} --out out --hold")
    expect first.exit_code == 1
    expect run_command("{geometry} --out out --hold --replace") == first
  })
}

test "a set that's refused exits with 3, whatever the folder holds" with scenarios {
  with_delivery(crossing_rings(), () => {
    expect run_command("in/plots.shp --out out").exit_code == 1
    if each(false, true) { write_old("notes.txt") }
    check = run_command("out/plots.shp")
    write_file("in/plots.dbf", table_of(3))
    var reason = "can't repair in/plots.shp: the geometry has 2 shapes, but the table has 3 rows"
    expect_no_change("in/plots.shp --out out --replace", 3, reason)

    write_file("in/plots.dbf", patched(table_of(2), 74, "x"))
    reason = "can't repair in/plots.shp: the table has faults, so its rows can't be divided safely"
    expect_no_change("in/plots.shp --out out --replace --hold", 3, reason)
    expect run_command("out/plots.shp") == check
  })
}

test "a folder that holds the delivery isn't replaced, however it's spelled" with scenarios {
  (shp, folder) = (each("out/plots.shp", "out/held/plots.shp"), each("out", "in/../out/", "OUT"))
  with_delivery(crossing_rings(), () => {
    main_host().edit_disk(disk => { disk.ignores_case = folder == "OUT" })
    expect run_command("in/plots.shp --out out --hold").exit_code == 1
    message = "can't replace {folder}: it holds the delivered files"
    expect_no_change("{shp} --out {folder} --replace", 2, message)
  })
}

test "without --replace, not even the same set is replaced" with scenarios {
  with_delivery(crossing_rings(), () => {
    write_old("plots.shp plots.shx plots.dbf")
    message = "can't write the repaired set: out: it already exists"
    expect_no_change("in/plots.shp --out out{each("", " --hold")}", 2, message)
  })
}

test "--replace without --out is a wrong command line" with scenarios {
  with_delivery(sound(), () => {
    result = run_command("in/plots.shp --replace")
    expect result.exit_code == 2 and result.stdout == ""
    expect result.stderr.contains("--replace needs --out")
  })
}

// The last run held a shape, and the delivery has been corrected since, with its rows reordered.
fn with_last_run(scene: fn()) {
  with_delivery(crossing_rings(), () => {
    write_file("in/plots.prj", "prj")
    expect run_command("in/plots.shp --out out --hold").exit_code == 1
    pieces = numbered([polygon([square(0, 9)]), empty_shape])
    write_file("next/plots.shp", geometry_of(pieces))
    write_file("next/plots.shx", index_of(pieces, [0, 1]))
    write_file("next/plots.dbf", table_of(2).replace("plot", "next"))
    scene()
  })
}

const replace_out = "next/plots.shp --out out --replace"

test "whatever fails, the folder holds the old set or the new one" with scenarios {
  with_last_run(() => check_all_or_nothing(replace_out, reads: [
    "out/plots.shp", "out/held/plots.shp",
  ]))
}

test "a full disk leaves the folder as it was" with scenarios {
  with_last_run(() => {
    before = contents("out")
    free_bytes = each(0, 300)
    main_host().edit_disk(disk => { disk.free_bytes = free_bytes })
    result = run_command(replace_out)
    expect result.exit_code == 2 and result.stdout == ""
    expect result.stderr.ends_with(": the disk is full\n")
    expect contents("out") == before
  })
}

test "a failing disk leaves the folder as it was, unless the run says that it was replaced"
    with scenarios {
  with_last_run(() => {
    expect run_command("next/plots.shp --out new").exit_code == 0
    (before, change) = (contents("out"), each(0..=20))
    main_host().edit_disk(disk => { disk.failing_changes = [change] })
    result = run_command(replace_out)
    if change == 20 { expect result.exit_code == 0 }  // So no step of the save was left out.

    if result.stderr.starts_with("shprepair: can't write the repaired set: ") {
      expect result.exit_code == 2 and result.stdout == ""
      expect contents("out") == before
    } else {
      stderr = "shprepair: out was replaced, but the disk failed before that was safely stored\n"
      expect result == CommandResult { exit_code: 2, stderr }
        or result == CommandResult { stdout: "0 fixed, 0 unrepaired\n" }
      expect contents("out") == contents("new")
    }
  })
}

test "a file that's put in the folder before the new set is all written isn't lost" with scenarios {
  with_last_run(() => {
    operation = each(1..=170)
    (result, was_all_written) = sim.pause_at_file_operation(
      operation,
      1m,
      () => run_command(replace_out),
      _ => {
        write_old("notes.txt")
        names_in(".partial-tree-of-out").contains("plots.dbf")
      },
    )
    if operation == 170 { expect was_all_written == true }  // So no operation was left out.

    if was_all_written == false {
      stderr = "shprepair: can't replace out: {other_files}\n"
      expect result == CommandResult { exit_code: 2, stderr }
      expect read_file("out/notes.txt") == "old\n"
    }
  })
}

test "two runs that replace one folder never mix their files, though one may give way"
    with scenarios {
  with_last_run(() => {
    check_concurrent(replace_out, "in/plots.shp --out out --replace", busy: ["it's busy"])
  })
}

test "a set that's replaced while it's being read isn't mixed with the new one" with scenarios {
  reader = each("out/plots.shp", "out/plots.shp --out copy", "out/held/plots.shp --out copy --hold")

  // The reader gives way if the geometry is another one, or if a file that it had seen is gone.
  with_last_run(() => check_concurrent(reader, replace_out, busy: ["changed", "no such file"]))
}

// The shape's own box is from (10, 10) to (20, 20), wherever its points are.
fn boxed(corners: Str) -> List<u8> {
  patched(polygon([closed(corners)]), 4, floats([10.0, 10.0, 20.0, 20.0]))
}

test "a shape whose points were wiped is held as it is, and no box reaches the origin"
    with scenarios {
  wiped = boxed("10,12 10,20 20,16 0,0 0,0")
  with_delivery(numbered([wiped]), reach: 20.0, () => {
    clear_versions()
    for path in ["in/plots.shp", "in/plots.shx"] {
      write_file(path, patched(bytes_at(path), 36, floats([10.0, 10.0])))
    }

    fault = "some of its points seem to have been wiped"
    stdout = """
      unrepaired: shape 1: {fault}
      {version_fixes}
      held: shape 1 is shape 1 of the held set
      2 fixed, 1 unrepaired; 0 passed, 1 held

      """
    expect run_command("in/plots.shp --out out --hold") == CommandResult { exit_code: 1, stdout }
    expect bytes_at("out/held/plots.shp")[36..] == bytes_at("in/plots.shp")[36..]
    expect read_file("out/held/faults.csv") == "shape,held_shape,x,y,fault\n1,1,,,\"{fault}\"\n"
    expect run_command("out/held/plots.shp") == CommandResult {
      exit_code: 1,
      stdout: "unrepaired: shape 1: {fault}\n0 fixable, 1 unrepaired\n",
    }
  })
}

test "a ring that just begins and ends at the origin has its box corrected" with scenarios {
  with_delivery(numbered([boxed("0,0 0,8 8,0")]), reach: 8.0, () => {
    clear_versions()
    stdout = """
      fixed: shape 1: its bounding box doesn't match its points
      {version_fixes}
      3 fixed, 0 unrepaired

      """
    expect run_command("in/plots.shp --out out") == CommandResult { stdout }
    expect bytes_at("out/plots.shp")[112..144] == floats([0.0, 0.0, 8.0, 8.0])
  })
}

// What a run prints, and all that it writes in this folder.
fn result_of(command: Str, folder: Str) -> (CommandResult, Map<Text, List<u8>?>) {
  (run_command(command.replace("FOLDER", folder)), contents(folder))
}

const last_operation = 150

// Makes the change just before this file operation of the run. The run has to stop with nothing
// written, or else do just what it does for the set from before the change or the one from after.
fn expect_one_set_or_none(command: Str, operation: Int, change: fn()) {
  before = result_of(command, "before")
  (during, paused) =
    sim.pause_at_file_operation(operation, 1m, () => result_of(command, "during"), _ => change())
  if operation == last_operation { expect during == before }  // So no read was left out.

  if paused is none { change() }
  if during == before or during == result_of(command, "after") { return }

  (result, files) = during
  expect result.exit_code == 2 and result.stdout == "" and files.is_empty()
  expect result.stderr.contains("changed") or result.stderr.contains("no such file")
}

test "a delivery that's copied over during a run isn't mixed with the old one" with scenarios {
  with_delivery(sound(), () => {
    write_file("in/plots.prj", "old")
    pieces = numbered([polygon([square(0, 9), square(2, 4).reversed()]), empty_shape])
    expect_one_set_or_none("in/plots.shp --out FOLDER", each(1..=last_operation), () => {
      write_file("in/plots.dbf", table_of(2).replace("plot", "next"))
      write_file("in/plots.prj", "new")
      write_file("in/plots.shp", geometry_of(pieces))
      write_file("in/plots.shx", index_of(pieces, [0, 1]))
    })
  })
}

test "no set is mixed, whichever files are rewritten, added or removed, and at whatever moment" (
  seed: u64,
) with scenarios {
  var rng = random.new(seed)
  pieces = numbered([polygon([square(0, 5), square(4, 9)]), empty_shape])
  var next: Map<Text, List<u8>> = Map.of_pairs([
    ("shp", geometry_of(pieces)),
    ("shx", index_of(pieces, [0, 1])),
    ("dbf", table_of(2).replace("plot", "next")),
  ])
  companions = "prj PRJ cpg dbt fpt shp.xml".words().list()
  for extension in companions { next[extension] = copy "new".bytes }

  delivered = companions.filter(_ => rng.chance(0.5))
  changed = next.keys().filter(_ => rng.chance(0.4))
  removed = changed.filter(extension => extension != "shp" and rng.chance(0.2))
  options = ["", " --out FOLDER", " --out FOLDER --hold", " --out FOLDER --replace"][rng.below(4)]
  operation = rng.between(1, last_operation)
  with_delivery(crossing_rings(), () => {
    for extension in delivered { write_file("in/plots.{extension}", "old") }

    expect_one_set_or_none("in/plots.shp{options}", operation, () => {
      for extension in changed { write_file("in/plots.{extension}", next[extension]) }
      for extension in removed { remove_file("in/plots.{extension}") }
    })
  })
}

// The rows are (1, 150000), (2, 250000) and (3, 350000), and no end mark follows them.
fn areas() -> List<u8> {
  fields = ["ID\0\0", "AREA"].flat_map(name => concat([name, [0; 7], "N", [0; 4], [6], [0; 15]]))
  header = concat([patched(table_of(3)[..32], 8, [97, 0, 13, 0]), fields, [0x0d]])
  concat([header, "      1150000      2250000      3350000"])
}

fn with_table(table: [u8], scene: fn()) {
  shapes = [empty_shape, empty_shape, polygon([closed("0,0 0,8 8,0")])]
  with_delivery(numbered(shapes), reach: 8.0, () => {
    clear_versions()
    write_file("in/plots.dbf", table)
    scene()
  })
}

test "a table whose values have shifted is reported, however many end marks it has" with scenarios {
  shifted = each(areas()[..99] + areas()[100..], patched(areas(), 8, [98]))
  table = shifted + List.filled(each(1, 2, 3, 101), u8(0x1a))
  with_table(table, () => {
    stdout = """
      unrepaired: table: its end mark is inside a row, so its values may have shifted
      {version_fixes}
      2 fixed, 1 unrepaired

      """
    expect run_command("in/plots.shp --out new") == CommandResult { exit_code: 1, stdout }
    expect bytes_at("new/plots.dbf") == table

    reason = "the table has faults, so its rows can't be divided safely"
    expect_no_change("in/plots.shp --out out --hold", 3, "can't repair in/plots.shp: {reason}")
  })
}

test "a whole table is sound, however many end marks it has" with scenarios {
  table = areas() + List.filled(each(0, 1, 2, 101), u8(0x1a))
  with_table(table, () => {
    expect run_command("in/plots.shp --out out")
      == CommandResult { stdout: "{version_fixes}\n2 fixed, 0 unrepaired\n" }
    expect bytes_at("out/plots.dbf") == table
  })
}

test "zeros that pad a geometry don't stand in for a record that it has lost" with scenarios {
  pieces = numbered([empty_shape, triangle_at(0), triangle_at(10)])
  with_delivery(pieces, () => {
    write_file("in/plots.shp", geometry_of([pieces[0], pieces[2], List.filled(12, u8(0))]))
    expect_refusal("the geometry has 2 shapes, but the table has 3 rows")
  })
}

test "another set's index doesn't turn a polygon's measures into a shape" with scenarios {
  bare = polygon([closed("0,0 2,6 4,0")], 25)
  measured = bare + List.filled(48, u8(0))
  with_delivery(numbered([bare, empty_shape]), () => {
    write_file("in/plots.shp", geometry_of(numbered([measured])))
    expect_refusal("the geometry has 1 shape, but the table has 2 rows")

    write_file("in/plots.dbf", table_of(1))
    expect run_command("in/plots.shp --out new").exit_code == 0
    expect bytes_at("new/plots.shp")[100..] == record(1, measured)
    expect bytes_at("new/plots.shx")[100..] == index_of(numbered([measured]), [0])[100..]
  })
}

test "a refusal gives no count if some of the records couldn't be found" with scenarios {
  shapes = [empty_shape, empty_shape, triangle_at(0)]
  pieces = List.filled_by(3, at => big([at, shapes[at].size]) + shapes[at])
  with_delivery(pieces, () => {
    remove_file("in/plots.shx")
    expect_refusal("the geometry is too damaged to be sure how many shapes it has")
  })
}

test "an island and its lake are turned, whatever order the rings come in" with scenarios {
  (island, land, lake) = (closed("4,4 4,12 12,4"), closed("0,0 0,32 32,0"), closed("2,2 24,2 2,24"))
  delivered = polygon([island.reversed(), land, lake.reversed()])
  shapes = [empty_shape, polygon([square(2, 6)]), delivered, empty_shape]
  with_delivery(numbered(shapes), reach: 32.0, () => {
    clear_versions()
    remove_file("in/plots.shx")
    stdout = """
      fixed: shape 3: ring 1 is an island in ring 3, but runs counterclockwise
      fixed: shape 3: ring 3 is a hole in ring 2, but runs clockwise
      fixed: geometry: its header has the wrong version
      fixed: index: it's missing
      4 fixed, 0 unrepaired

      """
    expect run_command("in/plots.shp --out out") == CommandResult { stdout }
    right = shapes[..2] + [polygon([island, land, lake]), empty_shape]
    expect bytes_at("out/plots.shp") == geometry_of(numbered(right), 32.0)
  })
}

test "a check lists the table's faults, then the shapes', then the headers'" with scenarios {
  with_delivery(numbered([triangle_at(0), empty_shape]), reach: 8.0, () => {
    clear_versions()
    write_file("in/plots.shp", patched(bytes_at("in/plots.shp"), 104, big([112])))
    write_file("in/plots.dbf", patched(table_of(2), 4, little([0])))
    stdout = """
      fixable: table: its row count is 2, but its header says 0
      fixable: shape 1: it has 112 bytes, but its record says 224
      fixable: geometry: its header has the wrong version
      fixable: index: its header has the wrong version
      4 fixable, 0 unrepaired

      """
    expect run_command("in/plots.shp") == CommandResult { exit_code: 1, stdout }
  })
}

test "an index in another order than the geometry is refused" with scenarios {
  pieces = numbered([triangle_at(0), empty_shape])
  with_delivery(pieces, () => {
    write_file("in/plots.shx", index_of(pieces, [1, 0]))
    expect_refusal("the index and the geometry put the shapes in different orders")
  })
}

test "a set that has lost its first row and its last shape is refused" with scenarios {
  pieces = numbered([triangle_at(0), empty_shape, empty_shape])
  with_delivery(pieces, () => {
    write_file("in/plots.shp", geometry_of(pieces)[..232])
    write_file("in/plots.dbf", table_of(3)[..65] + table_of(3)[74..])
    expect_refusal("rows and shapes have both been lost, and they may not have belonged together")
  })
}

test "a geometry that's cut off before an edited shape's new record is refused" with scenarios {
  pieces = numbered([empty_shape, empty_shape]) + [record(1, triangle_at(0))]
  with_delivery(pieces, () => {
    write_file("in/plots.shp", geometry_of(pieces)[..124])
    write_file("in/plots.shx", index_of(pieces, [2, 1]))
    write_file("in/plots.dbf", table_of(2))
    expect_refusal("the geometry is cut short, and has only an older copy of an edited shape")
  })
}

test "rings that share a stretch are held, and a passed row that ends like an end mark is sound"
    with scenarios {
  sharing = polygon([closed("0,0 0,8 8,0"), closed("2,6 6,2 8,8")])
  with_delivery(numbered([empty_shape, sharing]), reach: 8.0, () => {
    clear_versions()
    write_file("in/plots.shp", patched(bytes_at("in/plots.shp"), 24, big([0])))
    write_file("in/plots.dbf", patched(table_of(2), 73, [0x1a]))
    fault = "ring 1 runs along ring 2 between (0, 8) and (8, 0)"
    stdout = """
      unrepaired: shape 2: {fault}
      fixed: geometry: its header has the wrong file length
      {version_fixes}
      held: shape 2 is shape 1 of the held set
      3 fixed, 1 unrepaired; 1 passed, 1 held

      """
    expect run_command("in/plots.shp --out out --hold") == CommandResult { exit_code: 1, stdout }
    expect bytes_at("out/held/plots.shp") == geometry_of([record(1, sharing)], 8.0)
    expect read_file("out/held/faults.csv") == "shape,held_shape,x,y,fault\n2,1,2,6,\"{fault}\"\n"
    expect bytes_at("out/plots.dbf")[65..] == concat([" plot000", [26, 26, 4, 26]])

    expect run_command("out/plots.shp") == CommandResult { stdout: "0 fixable, 0 unrepaired\n" }
    message = "can't replace out: it holds the delivered files"
    expect_no_change("out/plots.shp --out out --replace", 2, message)
  })
}
