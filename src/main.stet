// shprepair FILE.shp
import cli
import io
import system
import ./attributes { Unreadable }
import ./delivery { read_delivery }
import ./header { Foreign }
import ./pairing { Doubt }
import ./repair { repair_set }

// Checks a polygon shapefile against its index and its attribute table.
data Options {
  file: cli.File,  // the .shp file, with its .shx and .dbf beside it
}

Options is cli.Cli { file as "FILE" }

table Exit      | code: u8 {
  sound         | 0
  faults_left   | 1
  could_not_run | 2
  refused       | 3
}

fn run(shp: system.Setting) -> Exit {
  delivered = read_delivery(shp)
  outcome = repair_set(delivered.geometry.bytes, delivered.index?.bytes, delivered.table.bytes)
  for line in outcome.report.lines() { Console.print(line) }
  Console.print(outcome.report.summary(false))
  if outcome.report.leaves_faults(false) { :faults_left } else { :sound }
}

fn stop(exit: Exit, message: Str) -> u8 {
  io.report(exit.code, "shprepair: {system.unquoted_line(message)}")
}

fn refuse(file: cli.File, reason: Str) -> u8 {
  stop(:refused, "can't repair {file.text()}: {reason}")
}

fn main() -> u8 {
  options = cli.read<Options>("shprepair") catch e { return cli.report(e) }
  exit = run(options.file.setting()) catch failure {
    return match failure {
      Foreign(reason) => refuse(options.file, reason.description)
      Unreadable(reason) => refuse(options.file, reason.description)
      Doubt(reason) => refuse(options.file, reason.description())
      io.Error(e) => stop(:could_not_run, "{e}")
    }
  }

  exit.code
}
