// A shapefile's files on the disk. They share one name, and differ in their extensions.
import io
import system { Setting }
import ./header { max_file_size }

pub data File { name: Text, bytes: List<u8> }
pub data Delivery { geometry: File, index: File?, table: File }

pub fn read_delivery(shp: Setting) -> Delivery {
  geometry = read_file("{shp}", max_file_size)
  table = read_beside(shp, "dbf", "DBF") else fail io.error(beside(shp, "dbf"), :missing)
  Delivery { geometry, index: read_beside(shp, "shx", "SHX"), table }
}

fn beside(shp: Setting, extension: Literal) -> Path {
  sibling = shp.with_extension(extension) else fail io.error("{shp}", :invalid)
  "{sibling}"
}

// Returns none if there's no file with either spelling of the extension.
fn read_beside(shp: Setting, lower: Literal, upper: Literal) -> File? {
  for path in [beside(shp, lower), beside(shp, upper)] {
    if io.exists(path) { return read_file(path) }
  }

  none
}

fn read_file(path: Path, max_bytes: Int = system.no_limit) -> File {
  bytes = io.read(path, max_bytes)
  name = path.name() else fail io.error(path, :invalid)
  File { name: system.decode_file_name(name.bytes), bytes }
}
