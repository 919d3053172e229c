// A delivery that changes while the command is reading it.
import random
import sim
import server/scenarios { CommandResult, run_command, write_file }
import ../samples { empty_shape, geometry_of, index_of, numbered, polygon, table_of }
import ../sketches { square }
import ./setup { contents, crossing_rings, remove_file, sound, with_delivery }

// What a run prints, and all that it writes in this folder.
fn result_of(command: Str, folder: Str) -> (CommandResult, Map<Text, List<u8>?>) {
  (run_command(command.replace("FOLDER", folder)), contents(folder))
}

const last_operation = 150

// Makes the change just before this file operation of the run. The run has to stop with nothing
// written, or else do just what it does for the set from before the change or the one from after.
fn expect_one_set_or_none(command: Str, operation: Int, change: fn()) {
  before = result_of(command, "before")
  (during, paused) =
    sim.pause_at_file_operation(operation, 1m, () => result_of(command, "during"), _ => change())
  if operation == last_operation { expect during == before }  // So no read was left out.

  if paused is none { change() }
  if during == before or during == result_of(command, "after") { return }

  (result, files) = during
  expect result.exit_code == 2 and result.stdout == "" and files.is_empty()
  expect result.stderr.contains("changed") or result.stderr.contains("no such file")
}

test "a delivery that's copied over during a run isn't mixed with the old one" with scenarios {
  with_delivery(sound(), () => {
    write_file("in/plots.prj", "old")
    pieces = numbered([polygon([square(0, 9), square(2, 4).reversed()]), empty_shape])
    expect_one_set_or_none("in/plots.shp --out FOLDER", each(1..=last_operation), () => {
      write_file("in/plots.dbf", table_of(2).replace("plot", "next"))
      write_file("in/plots.prj", "new")
      write_file("in/plots.shp", geometry_of(pieces))
      write_file("in/plots.shx", index_of(pieces, [0, 1]))
    })
  })
}

test "no set is mixed, whichever files are rewritten, added or removed, and at whatever moment" (
  seed: u64,
) with scenarios {
  var rng = random.new(seed)
  pieces = numbered([polygon([square(0, 5), square(4, 9)]), empty_shape])
  var next: Map<Text, List<u8>> = Map.of_pairs([
    ("shp", geometry_of(pieces)),
    ("shx", index_of(pieces, [0, 1])),
    ("dbf", table_of(2).replace("plot", "next")),
  ])
  companions = "prj PRJ cpg dbt fpt shp.xml".words().list()
  for extension in companions { next[extension] = copy "new".bytes }

  delivered = companions.filter(_ => rng.chance(0.5))
  changed = next.keys().filter(_ => rng.chance(0.4))
  removed = changed.filter(extension => extension != "shp" and rng.chance(0.2))
  options = ["", " --out FOLDER", " --out FOLDER --hold", " --out FOLDER --replace"][rng.below(4)]
  operation = rng.between(1, last_operation)
  with_delivery(crossing_rings(), () => {
    for extension in delivered { write_file("in/plots.{extension}", "old") }

    expect_one_set_or_none("in/plots.shp{options}", operation, () => {
      for extension in changed { write_file("in/plots.{extension}", next[extension]) }
      for extension in removed { remove_file("in/plots.{extension}") }
    })
  })
}
