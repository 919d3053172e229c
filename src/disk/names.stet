// What a set's files are called. They share one name, and differ in their extensions.
import io
import system { Setting }

// Where `--hold` puts the held set, and the list of its faults.
pub const held_folder: Literal = "held"
pub const held_prefix: Text = "{held_folder}/"
pub const faults_file: Text = "{held_prefix}faults.csv"

// A companion is still true after a repair, so it's copied. A spatial index isn't, since it was
// made from the old boxes and offsets.
pub type Role = essential | companion | spatial_index

pub table Member | lower: Literal | upper: Literal | role: Role {
  geometry       | "shp"          | "SHP"          | :essential
  index          | "shx"          | "SHX"          | :essential
  attributes     | "dbf"          | "DBF"          | :essential
  projection     | "prj"          | "PRJ"          | :companion
  encoding       | "cpg"          | "CPG"          | :companion
  memos          | "dbt"          | "DBT"          | :companion
  fox_memos      | "fpt"          | "FPT"          | :companion
  metadata       | "shp.xml"      | "SHP.XML"      | :companion
  bins           | "sbn"          | "SBN"          | :spatial_index
  bin_index      | "sbx"          | "SBX"          | :spatial_index
  quadtree       | "qix"          | "QIX"          | :spatial_index
}

// Returns the path whose extension is in the same case as the geometry's, and then the other.
pub fn Member.spellings(self, shp: Setting) -> (Path, Path) {
  (lower, upper) = (beside(shp, @lower), beside(shp, @upper))
  if shp.ends_with(".{Member.geometry.upper}") { (upper, lower) } else { (lower, upper) }
}

// Every path at which the set may have a file.
pub fn set_paths(shp: Setting) -> List<Path> {
  var paths: List<Path> = ["{shp}"]
  for member in Member.all {
    paths += [beside(shp, member.lower), beside(shp, member.upper)]
  }

  paths
}

fn beside(shp: Setting, extension: Literal) -> Path {
  sibling = shp.with_extension(extension) else fail io.error("{shp}", :invalid)
  "{sibling}"
}

pub fn name_of(path: Path) -> Text {
  name = path.name() else fail io.error(path, :invalid)
  system.decode_file_name(name.bytes)
}
