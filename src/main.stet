// shprepair FILE.shp [--out FOLDER]
import cli
import error
import io
import system
import ./attributes { Unreadable }
import ./delivery { File, read_companions, read_delivery, write_folder }
import ./header { Foreign }
import ./pairing { Doubt }
import ./repair { repair_set }

// Checks a polygon shapefile against its index and its attribute table, and can write a repaired
// set.
data Options {
  file: cli.File,  // the .shp file, with its .shx and .dbf beside it
  out: cli.File?,  // write the repaired set into this new or empty folder
}

Options is cli.Cli { file as "FILE", out as "-o --out FOLDER" }

table Exit      | code: u8 {
  sound         | 0
  faults_left   | 1
  could_not_run | 2
  refused       | 3
}

fn run(shp: system.Setting, out: Path?) -> Exit {
  // A check writes nothing, and nor does a repair that's refused.
  claim never uses files except [files.read, write_folder]
  claim if out is none { write_folder never called }
  claim before write_folder(_, _) { repair_set returned _ }

  // What's written ends with the repaired geometry, index and table, under the delivered names.
  claim before write_folder(_, files) {
    last read_delivery returned given
      and last repair_set returned repaired
      and files.last_items(3) is [geometry, index, table]
      and geometry.name == given.geometry.name
      and geometry.bytes == repaired.geometry
      and index.bytes == repaired.index
      and table.name == given.table.name
      and table.bytes == repaired.table
  }

  // A set is called sound exactly when every fault that was found has been fixed and written.
  claim if succeeds {
    last repair_set returned repaired
      and (result == :sound) == every finding in repaired.report.findings {
        finding.verdict == :note or (finding.verdict == :fixable and out is not none)
      }
  }

  delivered = read_delivery(shp)
  outcome = repair_set(delivered.geometry.bytes, delivered.index?.bytes, delivered.table.bytes)
  if out is some(folder) {
    var set = read_companions(shp)
    set.push(File { name: delivered.geometry.name, bytes: take outcome.geometry })
    set.push(File { name: delivered.index_name(), bytes: take outcome.index })
    set.push(File { name: delivered.table.name, bytes: take outcome.table })
    write_folder(folder, set)
  }

  is_written = out is not none
  for line in outcome.report.lines(is_written) { Console.print(line) }
  Console.print(outcome.report.summary(is_written))
  if outcome.report.leaves_faults(is_written) { :faults_left } else { :sound }
}

fn stop(exit: Exit, message: Str) -> u8 {
  io.report(exit.code, "shprepair: {system.unquoted_line(message)}")
}

fn refuse(file: cli.File, reason: Str) -> u8 {
  stop(:refused, "can't repair {file.text()}: {reason}")
}

fn main() -> u8 {
  options = cli.read<Options>("shprepair") catch e { return cli.report(e) }
  exit = run(options.file.setting(), options.out?.path()) catch failure {
    return match failure {
      Foreign(reason) => refuse(options.file, reason.description)
      Unreadable(reason) => refuse(options.file, reason.description)
      Doubt(reason) => refuse(options.file, reason.description())
      io.Error(e) => stop(:could_not_run, "{e}")
      error.Error(e) => stop(:could_not_run, "can't write the repaired set: {e.operator_message()}")
    }
  }

  exit.code
}
