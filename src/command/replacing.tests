// The command with --replace.
import sim
import server/scenarios {
  CommandResult, check_all_or_nothing, check_concurrent, main_host, read_file, run_command,
  write_file,
}
import ../samples {
  empty_shape, floats, geometry_of, index_of, numbered, patched, polygon, table_of,
}
import ../sketches { path, square }
import ./setup {
  backwards_triangle, bow_tie, bytes_at, clear_versions, clockwise_hole, contents, crossing_rings,
  expect_no_change, sound, version_fixes, with_delivery,
}

fn write_old(paths: Str) {
  for path in paths.words() { write_file("out/{path}", "old\n") }
}

fn make_folder(path: Str) {
  main_host().edit_disk(disk => { disk.folders[path] = true })
}

fn names_in(folder: Str) -> Text { contents(folder).keys().sorted().join(" ") }

test "--replace leaves nothing of the old set" with scenarios {
  with_delivery(numbered([backwards_triangle(), empty_shape]), reach: 4.0, () => {
    clear_versions()
    write_old("plots.shp plots.shx plots.dbf plots.prj plots.QIX plots.shp.xml")
    write_old("held/plots.shp held/plots.shx held/plots.dbf held/faults.csv")
    stdout = """
      fixed: shape 1: ring 1 is an outline, but runs counterclockwise
      {version_fixes}
      3 fixed, 0 unrepaired

      """
    expect run_command("in/plots.shp --out out --replace") == CommandResult { stdout }
    expect names_in("out") == "plots.dbf plots.shp plots.shx"
    expect run_command("out/plots.shp") == CommandResult { stdout: "0 fixable, 0 unrepaired\n" }

    stderr = "shprepair: \"out/held/plots.shp\": no such file or folder\n"
    expect run_command("out/held/plots.shp") == CommandResult { exit_code: 2, stderr }
  })
}

test "--replace with --hold leaves nothing of the old held set" with scenarios {
  with_delivery(numbered([bow_tie(), empty_shape]), reach: 6.0, () => {
    clear_versions()
    for path in ["in/plots.shp", "in/plots.shx"] {
      write_file(path, patched(bytes_at(path), 60, floats([3.0])))
    }

    write_old("plots.shp plots.shx plots.dbf")
    write_old("held/plots.shp held/plots.shx held/plots.dbf held/plots.cpg held/faults.csv")
    stdout = """
      unrepaired: shape 1: ring 1 crosses itself between (0, 0) and (6, 3)
      {version_fixes}
      held: shape 1 is shape 1 of the held set
      2 fixed, 1 unrepaired; 1 passed, 1 held

      """
    expect run_command("in/plots.shp --out out --replace --hold")
      == CommandResult { exit_code: 1, stdout }
    expect names_in("out/held") == "faults.csv plots.dbf plots.shp plots.shx"
    expect run_command("in/plots.shp --out new --hold").exit_code == 1
    expect contents("out") == contents("new")
  })
}

const allowed_extensions = "shp shx dbf prj cpg dbt fpt shp.xml sbn sbx qix"

test "a new, empty or full folder ends up just as a new one does without --replace" with scenarios {
  (hold, before) = (each("", " --hold"), each("new", "empty", "empty held", "full"))
  with_delivery(crossing_rings(), () => {
    write_file("in/plots.prj", "prj")
    if before == "empty" { make_folder("out") }
    if before == "empty held" { make_folder("out/held") }
    if before == "full" {
      for lower in allowed_extensions.words() {
        upper = lower.upper_ascii()
        write_old("plots.{lower} plots.{upper} held/plots.{lower} held/plots.{upper}")
      }
    }

    expect run_command("in/plots.shp --out out --replace{hold}")
      == run_command("in/plots.shp --out new{hold}")
    expect contents("out") == contents("new")
  })
}

const other_files = "it holds files that aren't this set's"

test "a folder that holds anything else isn't replaced" with scenarios {
  other = each(
    "held/plots.qml",
    "notes.txt",
    ".DS_Store",
    "roads.shp",
    "PLOTS.SHP",
    "plots.Shp",
    "plots",
    "plots.xml",
    "plots.shp.XML",
    "plots.v2.shp",
    "plots.shp.bak",
    "myplots.shp",
    "faults.csv",
    "held/FAULTS.CSV",
    "HELD/plots.shp",
    "held/held/plots.shp",
    "old/plots.shp",
    "held/held",
    "plots.prj/plots.shp",
    "held/plots.prj/",
    "old/",
  )
  with_delivery(clockwise_hole(), () => {
    write_old("plots.shp plots.shx plots.dbf held/faults.csv")
    if other.strip_suffix("/") is some(path) { make_folder("out/{path}") } else { write_old(other) }
    for hold in ["", " --hold"] {
      expect_no_change("in/plots.shp -o out --replace{hold}", 2, "can't replace out: {other_files}")
    }
  })
}

test "a file isn't taken for the folder held, and the folder is named as it was given"
    with scenarios {
  with_delivery(sound(), () => {
    write_old("held")
    expect_no_change("in/plots.shp -o ./out/ --replace", 2, "can't replace ./out/: {other_files}")
  })
}

test "a set replaces its own last run, however its geometry is named" with scenarios {
  (geometry, table) =
    each(("A.V2.SHP", "A.V2.DBF"), ("a.Shp", "a.dbf"), ("a", "a.dbf"), ("held.shp", "held.dbf"))
  with_delivery(sound(), () => {
    write_file(geometry, geometry_of(crossing_rings()))
    write_file(table, table_of(2))
    first = run_command("{geometry} --out out --hold")
    expect first.exit_code == 1
    expect run_command("{geometry} --out out --hold --replace") == first
  })
}

test "a set that's refused exits with 3, whatever the folder holds" with scenarios {
  with_delivery(crossing_rings(), () => {
    expect run_command("in/plots.shp --out out").exit_code == 1
    if each(false, true) { write_old("notes.txt") }
    check = run_command("out/plots.shp")
    write_file("in/plots.dbf", table_of(3))
    var reason = "can't repair in/plots.shp: the geometry has 2 shapes, but the table has 3 rows"
    expect_no_change("in/plots.shp --out out --replace", 3, reason)

    write_file("in/plots.dbf", patched(table_of(2), 74, "x"))
    reason = "can't repair in/plots.shp: the table has faults, so its rows can't be divided safely"
    expect_no_change("in/plots.shp --out out --replace --hold", 3, reason)
    expect run_command("out/plots.shp") == check
  })
}

test "a folder that holds the delivery isn't replaced, however it's spelled" with scenarios {
  (shp, folder) = (each("out/plots.shp", "out/held/plots.shp"), each("out", "in/../out/", "OUT"))
  with_delivery(crossing_rings(), () => {
    main_host().edit_disk(disk => { disk.ignores_case = folder == "OUT" })
    expect run_command("in/plots.shp --out out --hold").exit_code == 1
    message = "can't replace {folder}: it holds the delivered files"
    expect_no_change("{shp} --out {folder} --replace", 2, message)
  })
}

test "without --replace, not even the same set is replaced" with scenarios {
  with_delivery(crossing_rings(), () => {
    write_old("plots.shp plots.shx plots.dbf")
    message = "can't write the repaired set: out: it already exists"
    expect_no_change("in/plots.shp --out out{each("", " --hold")}", 2, message)
  })
}

test "--replace without --out is a wrong command line" with scenarios {
  with_delivery(sound(), () => {
    result = run_command("in/plots.shp --replace")
    expect result.exit_code == 2 and result.stdout == ""
    expect result.stderr.contains("--replace needs --out")
  })
}

// The last run held a shape, and the delivery has been corrected since, with its rows reordered.
fn with_last_run(scene: fn()) {
  with_delivery(crossing_rings(), () => {
    write_file("in/plots.prj", "prj")
    expect run_command("in/plots.shp --out out --hold").exit_code == 1
    pieces = numbered([polygon([square(0, 9)]), empty_shape])
    write_file("next/plots.shp", geometry_of(pieces))
    write_file("next/plots.shx", index_of(pieces, [0, 1]))
    write_file("next/plots.dbf", table_of(2).replace("plot", "next"))
    scene()
  })
}

const replace_out = "next/plots.shp --out out --replace"

test "whatever fails, the folder holds the old set or the new one" with scenarios {
  with_last_run(() => check_all_or_nothing(replace_out, reads: [
    "out/plots.shp", "out/held/plots.shp",
  ]))
}

test "a full disk leaves the folder as it was" with scenarios {
  with_last_run(() => {
    before = contents("out")
    free_bytes = each(0, 300)
    main_host().edit_disk(disk => { disk.free_bytes = free_bytes })
    result = run_command(replace_out)
    expect result.exit_code == 2 and result.stdout == ""
    expect result.stderr.ends_with(": the disk is full\n")
    expect contents("out") == before
  })
}

test "a failing disk leaves the folder as it was, unless the run says that it was replaced"
    with scenarios {
  with_last_run(() => {
    expect run_command("next/plots.shp --out new").exit_code == 0
    (before, change) = (contents("out"), each(0..=20))
    main_host().edit_disk(disk => { disk.failing_changes = [change] })
    result = run_command(replace_out)
    if change == 20 { expect result.exit_code == 0 }  // So no step of the save was left out.

    if result.stderr.starts_with("shprepair: can't write the repaired set: ") {
      expect result.exit_code == 2 and result.stdout == ""
      expect contents("out") == before
    } else {
      stderr = "shprepair: out was replaced, but the disk failed before that was safely stored\n"
      expect result == CommandResult { exit_code: 2, stderr }
        or result == CommandResult { stdout: "0 fixed, 0 unrepaired\n" }
      expect contents("out") == contents("new")
    }
  })
}

test "a file that's put in the folder before the new set is all written isn't lost" with scenarios {
  with_last_run(() => {
    operation = each(1..=170)
    (result, was_all_written) = sim.pause_at_file_operation(
      operation,
      1m,
      () => run_command(replace_out),
      _ => {
        write_old("notes.txt")
        names_in(".partial-tree-of-out").contains("plots.dbf")
      },
    )
    if operation == 170 { expect was_all_written == true }  // So no operation was left out.

    if was_all_written == false {
      stderr = "shprepair: can't replace out: {other_files}\n"
      expect result == CommandResult { exit_code: 2, stderr }
      expect read_file("out/notes.txt") == "old\n"
    }
  })
}

test "two runs that replace one folder never mix their files, though one may give way"
    with scenarios {
  with_last_run(() => {
    check_concurrent(replace_out, "in/plots.shp --out out --replace", busy: ["it's busy"])
  })
}

test "a set that's replaced while it's being read isn't mixed with the new one" with scenarios {
  reader = each("out/plots.shp", "out/plots.shp --out copy", "out/held/plots.shp --out copy --hold")

  // The reader gives way if the geometry is another one, or if a file that it had seen is gone.
  with_last_run(() => check_concurrent(reader, replace_out, busy: ["changed", "no such file"]))
}
