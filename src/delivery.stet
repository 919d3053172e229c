// A shapefile's files on the disk. They share one name, and differ in their extensions.
import error
import file_details
import file_trees
import io
import system { FileKind, FileTime, Setting }
import ./header { max_file_size }

pub data File { name: Text, bytes: List<u8> }

// `versions` are those at each of the set's paths, from before anything was read.
pub data Delivery { geometry: File, index: File?, table: File, versions: List<Version?> }

pub fn read_delivery(shp: Setting) -> Delivery {
  if io.stat("{shp}")?.kind == :folder { fail io.error("{shp}", :is_folder) }
  versions = set_paths(shp).map(path => version_at(path))
  geometry = read_file("{shp}", max_file_size)
  table =
    read_beside(shp, "dbf", "DBF") else fail io.error(spellings(shp, "dbf", "DBF").0, :missing)
  delivered = Delivery { geometry, index: read_beside(shp, "shx", "SHX"), table, versions }
  check_unchanged(shp, delivered)
  delivered
}

// If a file was rewritten, replaced, added or removed between two reads, the shapes of one set
// could get the rows or the projection of another.
fn check_unchanged(shp: Setting, delivered: Delivery) {
  for at, path in set_paths(shp) {
    if version_at(path) != delivered.versions[at] { fail io.error(path, :changed) }
  }
}

// Which file is at a path, with its size and times. A pipe has none, since it's written to as it's
// read.
pub type Version { device: Int, inode: Int, state: (Int, FileTime, FileTime)? }

// Returns none if the path leads to nothing that could be read. If the file is needed, reading it
// says why.
fn version_at(path: Path) -> Version? {
  found = file_details.metadata(path, follow: true) catch io.Error(e) {
    if e.reason is :invalid | :denied { return none }
    fail e
  }

  file = try found

  // `cp -p` puts `modified` back, but it can't set `changed`.
  state = if file.kind == :file { some((file.size, file.modified, file.changed)) } else { none }
  Version { device: file.device, inode: file.inode, state }
}

// An index that wasn't delivered is spelled to match the table.
pub fn Delivery.index_name(self) -> Text {
  if @index is some(file) { return file.name }
  (stem, extension) = @table.name.cut_last('.')
  if extension == "DBF" { "{stem}.SHX" } else { "{stem}.shx" }
}

table Essential | lower: Literal | upper: Literal {
  geometry      | "shp"          | "SHP"
  index         | "shx"          | "SHX"
  attributes    | "dbf"          | "DBF"
}

// The extensions of files that are still true after a repair. A spatial index isn't, since it was
// made from the old boxes and offsets.
table Companion | lower: Literal | upper: Literal {
  projection    | "prj"          | "PRJ"
  encoding      | "cpg"          | "CPG"
  memos         | "dbt"          | "DBT"
  fox_memos     | "fpt"          | "FPT"
  metadata      | "shp.xml"      | "SHP.XML"
}

table SpatialIndex | lower: Literal | upper: Literal {
  bins             | "sbn"          | "SBN"
  bin_index        | "sbx"          | "SBX"
  quadtree         | "qix"          | "QIX"
}

pub fn read_companions(shp: Setting, delivered: Delivery) -> List<File> {
  files = Companion.all.filter_map(companion => read_beside(shp, companion.lower, companion.upper))
  check_unchanged(shp, delivered)
  files
}

// Makes the folder with all of its files in one step. It fails if the folder has anything in it,
// unless `replace` is true and all of that is an earlier copy of the set that `shp` names.
pub fn write_folder(folder: Path, files: [File], shp: Setting, replace: Bool) {
  claim never uses files except [
    files.read,
    file_trees.save_tree_with,
    file_trees.TreeWriter.add_file,
  ]
  claim before file_trees.save_tree_with(_, options, _) { options.replace_target == replace }
  claim before file_trees.save_tree_with(target, _, _) {
    target == folder and (not replace or check_replaceable(folder, shp) returned _)
  }

  if replace { check_replaceable(folder, shp) }
  replaced = if replace { io.stat(folder) } else { none }

  options = system.TreeOptions {
    max_total_bytes: files.sum(file => file.bytes.size),
    mode: 0o666,
    allow_empty_target: true,
    replace_target: replace,
  }

  file_trees.save_tree_with(folder, options, (edit tree) => {
    for file in files { tree.add_file(file.name, fill: add => add(file.bytes)) }

    // Writing can take a while, and whatever was put in the folder meanwhile would be lost.
    if replace { check_replaceable(folder, shp) }
  }) catch error.Error(e) {
    // The disk is synced once more after the swap, and by then it's too late to go back.
    if e.code == "other" and replaced is some(stat) and is_replaced(folder, stat) {
      fail NotDurable {}
    }

    fail e
  }
}

pub type NotDurable {}

// Whether the path now leads to another file or folder than it did.
fn is_replaced(path: Path, before: io.Stat) -> Bool {
  io.stat(path) is some(now) and not now.is_same_file(before)
}

pub table Irreplaceable | description: Str {
  other_files           | "it holds files that aren't this set's"
  delivered_files       | "it holds the delivered files"
}

fn check_replaceable(folder: Path, shp: Setting) {
  // A folder only passes if all that was listed in it is the set's, and it doesn't hold the
  // delivery.
  claim if succeeds {
    (last io.stat(folder) returned stat and stat?.kind != :folder)
      or (last io.walk(folder, _, _) returned entries
        and last names_of returned allowed
        and every entry in entries { is_the_sets(entry.name, entry.stat.kind, allowed) }
        and holds_delivery(folder, shp, _) returned false)
  }

  // If something else is there, the save says what.
  if io.stat(folder)?.kind != :folder { return }

  paths = set_paths(shp)
  names = names_of(paths)
  for entry in io.walk(folder, enter: below => below == "held") {
    if not belongs(entry.name, entry.stat.kind, names) { fail Irreplaceable.other_files }
  }

  if holds_delivery(folder, shp, paths) { fail Irreplaceable.delivered_files }
}

// Every path at which the set may have a file.
fn set_paths(shp: Setting) -> List<Path> {
  var paths: List<Path> = ["{shp}"]
  for kind in Essential.all { paths += [beside(shp, kind.lower), beside(shp, kind.upper)] }
  for kind in Companion.all { paths += [beside(shp, kind.lower), beside(shp, kind.upper)] }
  for kind in SpatialIndex.all { paths += [beside(shp, kind.lower), beside(shp, kind.upper)] }
  paths
}

fn names_of(paths: [Path]) -> List<Text> { paths.map(path => name_of(path)) }

spec fn is_the_sets(entry: Str, kind: FileKind, names: [Text]) -> Bool {
  (kind == :folder and entry == "held")
    or (kind == :file and entry == "held/faults.csv")
    or (kind == :file
      and any name in names { entry == name or entry.bytes == "held/".bytes + name.bytes })
}

// `entry` is a path below the folder, and `names` are those that the set's files may have.
fn belongs(entry: Str, kind: FileKind, names: [Text]) -> Bool {
  match kind {
    :folder => entry == "held"
    :file => entry == "held/faults.csv" or names.has(entry.strip_prefix("held/") else entry)
    else => false
  }
}

// Resolving the paths finds a file that's linked from elsewhere. Comparing the folders themselves
// finds one that has two names, as on a disk that ignores case.
fn holds_delivery(folder: Path, shp: Setting, paths: [Path]) -> Bool {
  home: Path = "{shp.parent_folder()}"
  io.is_same_file(home, folder)
    or io.is_same_file(home, "{folder}/held")
    or paths.any(path => io.exists(path) and io.is_within(path, folder))
}

fn beside(shp: Setting, extension: Literal) -> Path {
  sibling = shp.with_extension(extension) else fail io.error("{shp}", :invalid)
  "{sibling}"
}

// Returns the path whose extension is in the same case as the geometry's, and then the other.
fn spellings(shp: Setting, lower: Literal, upper: Literal) -> (Path, Path) {
  (own, other) = if shp.ends_with(".SHP") { (upper, lower) } else { (lower, upper) }
  (beside(shp, own), beside(shp, other))
}

// Returns none if the set has no such file. One whose extension is in the other case will do,
// unless there's a geometry file in that case for it to belong to.
fn read_beside(shp: Setting, lower: Literal, upper: Literal) -> File? {
  (own, other) = spellings(shp, lower, upper)
  if io.exists(own) { return read_file(own) }
  (_, namesake) = spellings(shp, "shp", "SHP")
  if io.exists(other) and not io.exists(namesake) { read_file(other) } else { none }
}

fn read_file(path: Path, max_bytes: Int = system.no_limit) -> File {
  bytes = io.read(path, max_bytes)
  File { name: name_of(path), bytes }
}

fn name_of(path: Path) -> Text {
  name = path.name() else fail io.error(path, :invalid)
  system.decode_file_name(name.bytes)
}
