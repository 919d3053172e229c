// The example in README.md, and the files in sample/ that it's run on.
import server/scenarios { read_file, run_command, write_file }
import ../samples { empty_shape, geometry_of, numbered, polygon, table_of }
import ../sketches { square }
import ./setup { bow_tie, with_delivery }

const readme: [u8] = embed "../../README.md"
const sample_geometry: [u8] = embed "../../sample/plots.shp"
const sample_table: [u8] = embed "../../sample/plots.dbf"

test "the sample is a lake with an island, an empty shape and a ring that crosses itself" {
  lake = polygon([square(0, 9), square(1, 8), square(3, 6).reversed()])
  expect sample_geometry == geometry_of(numbered([lake, empty_shape, bow_tie()]))
  expect sample_table == table_of(3)
}

fn expect_shown(command: Str, output: Str) {
  indented = output.lines().map(line => "    {line}\n").join("")
  expect readme.contains("    $ {command}\n{indented}\n")
}

test "the README shows just what the command prints for the sample" with scenarios {
  with_delivery([], () => {
    write_file("sample/plots.shp", sample_geometry)
    write_file("sample/plots.dbf", sample_table)
    write_file("tmp/shprepair", "")
    for options in ["", " --out tmp/repaired", " --out tmp/divided --hold"] {
      result = run_command("sample/plots.shp{options}")
      expect result.exit_code == 1
      expect_shown("tmp/shprepair sample/plots.shp{options}", result.stdout)
    }

    faults = "tmp/divided/held/faults.csv"
    expect_shown("cat {faults}", read_file(faults) else panic("it wasn't written"))
  })
}
