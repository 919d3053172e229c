// What a run has to show for its work: the lines that it prints, and the files that it writes.
import ./assembly { Shapefile }
import ./disk/delivery { Delivery, File }
import ./disk/names { faults_file, held_prefix }
import ./hold { Division }
import ./repair { Outcome }
import ./report { Report }

// The repaired set, which `--hold` divides.
pub type Output = whole(Outcome) | divided(Division)

pub fn Output.report(self) -> read Report {
  match self {
    :whole(outcome) => outcome.report
    :divided(division) => division.report
  }
}

// The report's lines, and then its summary.
pub fn Output.lines(self, is_written: Bool) -> List<Text> {
  var lines = @report().lines(is_written), summary = @report().summary(is_written)
  if self is :divided(division) {
    lines += division.held_lines()
    summary.add("; {division.passed.rows.size} passed, {division.held.rows.size} held")
  }

  lines.push(summary)
  lines
}

// Each set that's written gets its own copy of the companions.
pub fn files_of(take output: Output, delivered: Delivery, companions: [File]) -> List<File> {
  claim if (old output) is :whole(outcome) { ends_with_set(result, outcome.set, delivered) }
  claim if (old output) is :divided(division) { has_both_sets(result, division, delivered) }

  var files = List<File>()
  match take output {
    :whole(outcome) => add_set(edit files, "", take outcome.set, delivered, companions)
    :divided(division) => {
      if not division.held.rows.is_empty() {
        files.push(File { name: faults_file, bytes: division.faults_csv().into_bytes() })
        add_set(edit files, held_prefix, take division.held.set, delivered, companions)
      }

      add_set(edit files, "", take division.passed.set, delivered, companions)
    }
  }

  files
}

fn add_set(
  edit files: List<File>,
  prefix: Str,
  take set: Shapefile,
  delivered: Delivery,
  companions: [File],
) {
  claim (old files).is_prefix_of(files)
    and is_set_at(files, files.size - 3, prefix, old set, delivered)

  for file in companions {
    files.push(File { name: prefix + file.name, bytes: file.bytes })
  }

  files.push(File { name: prefix + delivered.geometry.name, bytes: take set.geometry })
  files.push(File { name: prefix + delivered.index_name(), bytes: take set.index })
  files.push(File { name: prefix + delivered.table.name, bytes: take set.table })
}

pub spec fn ends_with_set(files: [File], set: Shapefile, delivered: Delivery) -> Bool {
  is_set_at(files, files.size - 3, "", set, delivered)
}

pub spec fn has_both_sets(files: [File], division: Division, delivered: Delivery) -> Bool {
  has_set(files, "", division.passed.set, delivered)
    and (division.held.rows.is_empty() or has_set(files, "held/", division.held.set, delivered))
}

spec fn has_set(files: [File], prefix: Str, set: Shapefile, delivered: Delivery) -> Bool {
  any at in 0..files.size { is_set_at(files, at, prefix, set, delivered) }
}

spec fn is_set_at(
  files: [File],
  at: Int,
  prefix: Str,
  set: Shapefile,
  delivered: Delivery,
) -> Bool {
  0 <= at
    and at + 3 <= files.size
    and files[at].name.bytes == prefix.bytes + delivered.geometry.name.bytes
    and files[at].bytes == set.geometry
    and files[at + 1].bytes == set.index
    and files[at + 2].name.bytes == prefix.bytes + delivered.table.name.bytes
    and files[at + 2].bytes == set.table
}
