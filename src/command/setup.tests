// What the tests of the whole command share. They run the real main on a simulated machine.
import server/scenarios { CommandResult, main_host, read_file_bytes, run_command, write_file }
import ../main
import ../samples {
  empty_shape, floats, geometry_of, index_of, little, numbered, patched, polygon, table_of,
}
import ../sketches { closed, path, square }

pub fn sound() -> List<List<u8>> {
  numbered([empty_shape, polygon([square(0, 9), square(2, 4).reversed()])])
}

pub fn clockwise_hole() -> List<List<u8>> {
  numbered([empty_shape, polygon([square(0, 9), square(2, 4)])])
}

pub fn crossing_rings() -> List<List<u8>> {
  numbered([empty_shape, polygon([square(0, 5), square(4, 9)])])
}

pub fn backwards_triangle() -> List<u8> { polygon([closed("0,0 4,0 0,4")]) }

pub fn triangle_at(x: Int) -> List<u8> { polygon([closed("{x},0 {x},8 {x + 8},0")]) }

pub fn bow_tie() -> List<u8> { polygon([closed("0,0 6,3 6,0 0,3")]) }

// The shape's own box is from (10, 10) to (20, 20), wherever its points are.
pub fn boxed(corners: Str) -> List<u8> {
  patched(polygon([closed(corners)]), 4, floats([10.0, 10.0, 20.0, 20.0]))
}

// Runs the scene with a set in in/, which has an entry and a row for each of these records. Its box
// is a square from the origin to `reach`.
pub fn with_delivery(pieces: [List<u8>], reach: F64 = 9.0, scene: fn()) {
  scenarios.run(main.main, autostart: false, () => {
    write_file("in/plots.shp", geometry_of(pieces, reach))
    write_file("in/plots.shx", index_of(pieces, List.filled_by(pieces.size, at => at), reach))
    write_file("in/plots.dbf", table_of(pieces.size))
    scene()
  })
}

// Gives both headers a fault, so that a test sees where their lines come in the report.
pub fn clear_versions() {
  for path in ["in/plots.shp", "in/plots.shx"] {
    write_file(path, patched(bytes_at(path), 28, little([0])))
  }
}

pub const version_fixes = """
  fixed: geometry: its header has the wrong version
  fixed: index: its header has the wrong version
  """

pub fn bytes_at(path: Str) -> List<u8> { read_file_bytes(path) else panic("there's no such file") }

pub fn remove_file(path: Str) {
  main_host().edit_disk(disk => { _ = disk.files.swap_remove(path) })
}

// Every file and folder below this one, with its bytes.
pub fn contents(folder: Str) -> Map<Text, List<u8>?> {
  main_host().edit_disk(disk => {
    var found = Map<Text, List<u8>?>()
    for path, bytes in disk.files {
      if path.strip_prefix("{folder}/") is some(name) { found[name] = some(bytes) }
    }

    for path, _ in disk.folders {
      if path.strip_prefix("{folder}/") is some(name) { found[name] = none }
    }

    found
  })
}

pub fn expect_refusal(reason: Str) {
  stderr = "shprepair: can't repair in/plots.shp: {reason}\n"
  expect run_command("in/plots.shp") == CommandResult { exit_code: 3, stderr }
  expect run_command("in/plots.shp --out new") == CommandResult { exit_code: 3, stderr }
  expect read_file_bytes("new/plots.shp") is none
}

pub fn expect_no_change(command: Str, exit_code: Int, message: Str) {
  before = contents("out")
  expect run_command(command) == CommandResult { exit_code, stderr: "shprepair: {message}\n" }
  expect contents("out") == before
}
