// Decides whether `--replace` may remove all that a folder holds.
import io
import system { FileKind, Setting }
import ./names { faults_file, held_folder, held_prefix, name_of, set_paths }

pub table Irreplaceable | description: Str {
  other_files           | "it holds files that aren't this set's"
  delivered_files       | "it holds the delivered files"
}

pub fn check_replaceable(folder: Path, shp: Setting) {
  // A folder only passes if all that was listed in it is the set's, and it doesn't hold the
  // delivery.
  claim if succeeds {
    (last io.stat(folder) returned stat and stat?.kind != :folder)
      or (last io.walk(folder, _, _) returned entries
        and last names_of returned allowed
        and every entry in entries { is_the_sets(entry.name, entry.stat.kind, allowed) }
        and holds_delivery(folder, shp, _) returned false)
  }

  // If something else is there, the save says what.
  if io.stat(folder)?.kind != :folder { return }

  paths = set_paths(shp)
  names = names_of(paths)
  for entry in io.walk(folder, enter: below => below == held_folder) {
    if not belongs(entry.name, entry.stat.kind, names) { fail Irreplaceable.other_files }
  }

  if holds_delivery(folder, shp, paths) { fail Irreplaceable.delivered_files }
}

fn names_of(paths: [Path]) -> List<Text> { paths.map(path => name_of(path)) }

// This spells the names itself, so that a slip in names.stet can't change the rule too.
spec fn is_the_sets(entry: Str, kind: FileKind, names: [Text]) -> Bool {
  (kind == :folder and entry == "held")
    or (kind == :file and entry == "held/faults.csv")
    or (kind == :file
      and any name in names { entry == name or entry.bytes == "held/".bytes + name.bytes })
}

// `entry` is a path below the folder, and `names` are those that the set's files may have.
fn belongs(entry: Str, kind: FileKind, names: [Text]) -> Bool {
  match kind {
    :folder => entry == held_folder
    :file => entry == faults_file or names.has(entry.strip_prefix(held_prefix) else entry)
    else => false
  }
}

// Resolving the paths finds a file that's linked from elsewhere. Comparing the folders themselves
// finds one that has two names, as on a disk that ignores case.
fn holds_delivery(folder: Path, shp: Setting, paths: [Path]) -> Bool {
  home: Path = "{shp.parent_folder()}"
  io.is_same_file(home, folder)
    or io.is_same_file(home, "{folder}/{held_folder}")
    or paths.any(path => io.exists(path) and io.is_within(path, folder))
}
