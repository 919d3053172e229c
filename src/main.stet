// shprepair FILE.shp [--out FOLDER [--hold] [--replace]]
import cli
import error
import io
import system
import ./attributes { Unreadable }
import ./disk/delivery { read_companions, read_delivery }
import ./disk/folder { NotDurable, write_folder }
import ./disk/replacing { Irreplaceable }
import ./header { Foreign }
import ./hold { Indivisible, divide }
import ./output { Output, ends_with_set, files_of, has_both_sets }
import ./pairing { Doubt }
import ./repair { repair_set }

// Checks a polygon shapefile against its index and its attribute table, and can write a repaired
// set.
data Options {
  file: cli.File,  // the .shp file, with its .shx and .dbf beside it
  out: cli.File?,  // write the repaired set into this new or empty folder
  hold: Bool,      // put the shapes that can't be repaired in a set of their own, in FOLDER/held
  replace: Bool,   // let FOLDER hold a set of the same name, and replace all that's in it
}

Options is cli.Cli { file as "FILE", out as "-o --out FOLDER" }

fn Options.folder_name(self) -> Str { @out?.text() else panic("there's no --out") }

table Exit      | code: u8 {
  sound         | 0
  faults_left   | 1
  could_not_run | 2
  refused       | 3
}

// Nothing is ever replaced unless the command line says --replace.
claim never uses files except [files.read, write_folder]

claim before write_folder(_, _, _, replace) {
  any cli.read<Options>(_, _, _, _, _) returned options { replace == options.replace }
}

fn run(shp: system.Setting, out: Path?, hold: Bool, replace: Bool) -> Exit {
  proved require out is not none or not hold

  // All is written in one step. A check writes nothing, and nor does a repair that's refused.
  claim never uses files except [files.read, write_folder]
  claim write_folder.calls.size <= 1
  claim if out is none { write_folder never called }
  claim before write_folder(_, _, _, _) { repair_set returned _ }

  // What's written ends with the repaired geometry, index and table, under the delivered names.
  claim before write_folder(_, files, _, _) {
    hold
      or (last read_delivery returned given
        and last repair_set returned repaired
        and ends_with_set(files, repaired.set, given))
  }

  // With --hold, the repaired set is divided, and both parts are written unless that's refused.
  claim before divide(whole) {
    last repair_set returned repaired and identical(whole, repaired)
  }

  claim before write_folder(_, files, _, _) {
    not hold
      or (last read_delivery returned given
        and last divide returned division
        and has_both_sets(files, division, given))
  }

  // A set is called sound exactly when every fault that was found has been fixed and written.
  claim if succeeds {
    last repair_set returned repaired
      and (result == :sound) == every finding in repaired.report.findings {
        finding is :note(_) or (finding is :fixable(_) and out is not none)
      }
  }

  delivered = read_delivery(shp)
  outcome = repair_set(delivered.geometry.bytes, delivered.index?.bytes, delivered.table.bytes)
  output: Output = if hold { :divided(divide(outcome)) } else { :whole(outcome) }

  // Writing takes the output, so that its bytes needn't be copied. The lines wait until it's done.
  is_written = out is not none
  lines = output.lines(is_written)
  leaves_faults = output.report().leaves_faults(is_written)
  if out is some(folder) {
    write_folder(folder, files_of(output, delivered, read_companions(shp, delivered)), shp, replace)
  }

  for line in lines { Console.print(line) }
  if leaves_faults { :faults_left } else { :sound }
}

fn stop(exit: Exit, message: Str) -> u8 {
  io.report(exit.code, "shprepair: {system.unquoted_line(message)}")
}

fn refuse(file: cli.File, reason: Str) -> u8 {
  stop(:refused, "can't repair {file.text()}: {reason}")
}

pub fn main() -> u8 {
  options = cli.read<Options>("shprepair") catch e { return cli.report(e) }
  shp = options.file.setting()
  out = options.out?.path()
  if options.hold and out is none {
    return cli.report(cli.invalid("shprepair", "--hold needs --out"))
  }

  if options.replace and out is none {
    return cli.report(cli.invalid("shprepair", "--replace needs --out"))
  }

  exit = run(shp, out, options.hold, options.replace) catch failure {
    return match failure {
      Foreign(reason) => refuse(options.file, reason.description)
      Unreadable(reason) => refuse(options.file, reason.description)
      Doubt(reason) => refuse(options.file, reason.description())
      Indivisible(reason) => refuse(options.file, reason.description)
      Irreplaceable(reason) =>
        stop(:could_not_run, "can't replace {options.folder_name()}: {reason.description}")
      NotDurable(_) => stop(
        :could_not_run,
        "{options.folder_name()} was replaced, but the disk failed before that was safely stored",
      )
      io.Error(e) => stop(:could_not_run, "{e}")
      error.Error(e) => stop(:could_not_run, "can't write the repaired set: {e.operator_message()}")
    }
  }

  exit.code
}
