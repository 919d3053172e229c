// A shapefile's files on the disk. They share one name, and differ in their extensions.
import file_trees
import io
import system { Setting }
import ./header { max_file_size }

pub data File { name: Text, bytes: List<u8> }
pub data Delivery { geometry: File, index: File?, table: File }

pub fn read_delivery(shp: Setting) -> Delivery {
  geometry = read_file("{shp}", max_file_size)
  table =
    read_beside(shp, "dbf", "DBF") else fail io.error(spellings(shp, "dbf", "DBF").0, :missing)
  Delivery { geometry, index: read_beside(shp, "shx", "SHX"), table }
}

// An index that wasn't delivered is spelled to match the table.
pub fn Delivery.index_name(self) -> Text {
  if @index is some(file) { return file.name }
  (stem, extension) = @table.name.cut_last('.')
  if extension == "DBF" { "{stem}.SHX" } else { "{stem}.shx" }
}

// The extensions of files that are still true after a repair. A spatial index isn't, since it was
// made from the old boxes and offsets.
table Companion | lower: Literal | upper: Literal {
  projection    | "prj"          | "PRJ"
  encoding      | "cpg"          | "CPG"
  memos         | "dbt"          | "DBT"
  fox_memos     | "fpt"          | "FPT"
  metadata      | "shp.xml"      | "SHP.XML"
}

pub fn read_companions(shp: Setting) -> List<File> {
  Companion.all.filter_map(companion => read_beside(shp, companion.lower, companion.upper))
}

// Makes the folder with all of its files in one step. It fails if the folder has anything in it, so
// it can't replace a file.
pub fn write_folder(folder: Path, files: [File]) {
  claim never uses files except [file_trees.save_tree_with, file_trees.TreeWriter.add_file]
  claim before file_trees.save_tree_with(_, options, _) { not options.replace_target }

  options = system.TreeOptions {
    max_total_bytes: files.sum(file => file.bytes.size),
    mode: 0o666,
    allow_empty_target: true,
  }

  file_trees.save_tree_with(folder, options, (edit tree) => {
    for file in files { tree.add_file(file.name, fill: add => add(file.bytes)) }
  })
}

fn beside(shp: Setting, extension: Literal) -> Path {
  sibling = shp.with_extension(extension) else fail io.error("{shp}", :invalid)
  "{sibling}"
}

// Returns the path whose extension is in the same case as the geometry's, and then the other.
fn spellings(shp: Setting, lower: Literal, upper: Literal) -> (Path, Path) {
  (own, other) = if shp.ends_with(".SHP") { (upper, lower) } else { (lower, upper) }
  (beside(shp, own), beside(shp, other))
}

// Returns none if the set has no such file. One whose extension is in the other case will do,
// unless there's a geometry file in that case for it to belong to.
fn read_beside(shp: Setting, lower: Literal, upper: Literal) -> File? {
  (own, other) = spellings(shp, lower, upper)
  if io.exists(own) { return read_file(own) }
  (_, namesake) = spellings(shp, "shp", "SHP")
  if io.exists(other) and not io.exists(namesake) { read_file(other) } else { none }
}

fn read_file(path: Path, max_bytes: Int = system.no_limit) -> File {
  bytes = io.read(path, max_bytes)
  name = path.name() else fail io.error(path, :invalid)
  File { name: system.decode_file_name(name.bytes), bytes }
}
