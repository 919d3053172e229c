// shprepair FILE.shp [--out FOLDER [--hold] [--replace]]
import cli
import error
import io
import system
import ./assembly { Shapefile }
import ./attributes { Unreadable }
import ./delivery {
  Delivery, File, Irreplaceable, NotDurable, read_companions, read_delivery, write_folder,
}
import ./header { Foreign }
import ./hold { Division, Indivisible, divide }
import ./pairing { Doubt }
import ./repair { repair_set }

// Checks a polygon shapefile against its index and its attribute table, and can write a repaired
// set.
data Options {
  file: cli.File,  // the .shp file, with its .shx and .dbf beside it
  out: cli.File?,  // write the repaired set into this new or empty folder
  hold: Bool,      // put the shapes that can't be repaired in a set of their own, in FOLDER/held
  replace: Bool,   // let FOLDER hold a set of the same name, and replace all that's in it
}

Options is cli.Cli { file as "FILE", out as "-o --out FOLDER" }

fn Options.folder_name(self) -> Str { @out?.text() else panic("there's no --out") }

table Exit      | code: u8 {
  sound         | 0
  faults_left   | 1
  could_not_run | 2
  refused       | 3
}

// Nothing is ever replaced unless the command line says --replace.
claim never uses files except [files.read, write_folder]

claim before write_folder(_, _, _, replace) {
  any cli.read<Options>(_, _, _, _, _) returned options { replace == options.replace }
}

fn run(shp: system.Setting, out: Path?, replace: Bool) -> Exit {
  // A check writes nothing, and nor does a repair that's refused.
  claim never uses files except [files.read, write_folder]
  claim if out is none { write_folder never called }
  claim before write_folder(_, _, _, _) { repair_set returned _ }

  // What's written ends with the repaired geometry, index and table, under the delivered names.
  claim before write_folder(_, files, _, _) {
    last read_delivery returned given
      and last repair_set returned repaired
      and files.last_items(3) is [geometry, index, table]
      and geometry.name == given.geometry.name
      and geometry.bytes == repaired.set.geometry
      and index.bytes == repaired.set.index
      and table.name == given.table.name
      and table.bytes == repaired.set.table
  }

  // A set is called sound exactly when every fault that was found has been fixed and written.
  claim if succeeds {
    last repair_set returned repaired
      and (result == :sound) == every finding in repaired.report.findings {
        finding.verdict == :note or (finding.verdict == :fixable and out is not none)
      }
  }

  delivered = read_delivery(shp)
  outcome = repair_set(delivered.geometry.bytes, delivered.index?.bytes, delivered.table.bytes)
  if out is some(folder) {
    var files = List<File>()
    add_set(edit files, "", take outcome.set, delivered, read_companions(shp, delivered))
    write_folder(folder, files, shp, replace)
  }

  is_written = out is not none
  for line in outcome.report.lines(is_written) { Console.print(line) }
  Console.print(outcome.report.summary(is_written))
  if outcome.report.leaves_faults(is_written) { :faults_left } else { :sound }
}

fn run_holding(shp: system.Setting, folder: Path, replace: Bool) -> Exit {
  // Both sets are written in one step, and nothing is if the repair or the division is refused.
  claim never uses files except [files.read, write_folder]
  claim write_folder.calls.size <= 1
  claim before divide(whole) {
    last repair_set returned repaired and identical(whole, repaired)
  }

  claim before write_folder(_, files, _, _) {
    last read_delivery returned given
      and last divide returned division
      and has_set(files, "", division.passed.set, given)
      and (division.held.rows.is_empty() or has_set(files, "held/", division.held.set, given))
  }

  // A set is called sound exactly when no fault was left unrepaired.
  claim if succeeds {
    last repair_set returned repaired
      and (result == :sound)
        == every finding in repaired.report.findings { finding.verdict != :unrepaired }
  }

  delivered = read_delivery(shp)
  division =
    divide(repair_set(delivered.geometry.bytes, delivered.index?.bytes, delivered.table.bytes))
  lines = division.lines()
  leaves_faults = division.report.leaves_faults(is_written: true)
  write_folder(folder, files_of(division, delivered, read_companions(shp, delivered)), shp, replace)

  for line in lines { Console.print(line) }
  if leaves_faults { :faults_left } else { :sound }
}

spec fn has_set(files: [File], prefix: Str, set: Shapefile, delivered: Delivery) -> Bool {
  any at in 0..files.size { is_set_at(files, at, prefix, set, delivered) }
}

spec fn is_set_at(
  files: [File],
  at: Int,
  prefix: Str,
  set: Shapefile,
  delivered: Delivery,
) -> Bool {
  0 <= at
    and at + 3 <= files.size
    and files[at].name.bytes == prefix.bytes + delivered.geometry.name.bytes
    and files[at].bytes == set.geometry
    and files[at + 1].bytes == set.index
    and files[at + 2].name.bytes == prefix.bytes + delivered.table.name.bytes
    and files[at + 2].bytes == set.table
}

fn files_of(take division: Division, delivered: Delivery, companions: [File]) -> List<File> {
  claim has_set(result, "", old division.passed.set, delivered)
  claim (old division.held.rows).is_empty()
    or has_set(result, "held/", old division.held.set, delivered)

  var files = List<File>()
  if not division.held.rows.is_empty() {
    files.push(File { name: "held/faults.csv", bytes: division.faults_csv().into_bytes() })
    add_set(edit files, "held/", take division.held.set, delivered, companions)
  }

  add_set(edit files, "", take division.passed.set, delivered, companions)
  files
}

fn add_set(
  edit files: List<File>,
  prefix: Str,
  take set: Shapefile,
  delivered: Delivery,
  companions: [File],
) {
  claim (old files).is_prefix_of(files)
    and is_set_at(files, files.size - 3, prefix, old set, delivered)

  for file in companions {
    files.push(File { name: prefix + file.name, bytes: file.bytes })
  }

  files.push(File { name: prefix + delivered.geometry.name, bytes: take set.geometry })
  files.push(File { name: prefix + delivered.index_name(), bytes: take set.index })
  files.push(File { name: prefix + delivered.table.name, bytes: take set.table })
}

fn stop(exit: Exit, message: Str) -> u8 {
  io.report(exit.code, "shprepair: {system.unquoted_line(message)}")
}

fn refuse(file: cli.File, reason: Str) -> u8 {
  stop(:refused, "can't repair {file.text()}: {reason}")
}

fn main() -> u8 {
  options = cli.read<Options>("shprepair") catch e { return cli.report(e) }
  shp = options.file.setting()
  out = options.out?.path()
  if options.hold and out is none {
    return cli.report(cli.invalid("shprepair", "--hold needs --out"))
  }

  if options.replace and out is none {
    return cli.report(cli.invalid("shprepair", "--replace needs --out"))
  }

  exit = {
    if options.hold and out is some(folder) {
      run_holding(shp, folder, options.replace)
    } else {
      run(shp, out, options.replace)
    }
  } catch failure {
    return match failure {
      Foreign(reason) => refuse(options.file, reason.description)
      Unreadable(reason) => refuse(options.file, reason.description)
      Doubt(reason) => refuse(options.file, reason.description())
      Indivisible(reason) => refuse(options.file, reason.description)
      Irreplaceable(reason) =>
        stop(:could_not_run, "can't replace {options.folder_name()}: {reason.description}")
      NotDurable(_) => stop(
        :could_not_run,
        "{options.folder_name()} was replaced, but the disk failed before that was safely stored",
      )
      io.Error(e) => stop(:could_not_run, "{e}")
      error.Error(e) => stop(:could_not_run, "can't write the repaired set: {e.operator_message()}")
    }
  }

  exit.code
}
