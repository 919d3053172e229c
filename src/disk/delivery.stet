// Reads a delivered set from the disk.
import io
import system { Setting }
import ../header { max_file_size }
import ./names { Member, name_of }
import ./watch { Watch }

pub data File { name: Text, bytes: List<u8> }

// `watch` began before anything was read.
pub data Delivery { geometry: File, index: File?, table: File, watch: Watch }

pub fn read_delivery(shp: Setting) -> Delivery {
  if io.stat("{shp}")?.kind == :folder { fail io.error("{shp}", :is_folder) }
  watch = Watch(shp)
  geometry = read_file("{shp}", max_file_size)
  table =
    read_beside(shp, :attributes) else fail io.error(Member.attributes.spellings(shp).0, :missing)
  index = read_beside(shp, :index)
  watch.check_unchanged(shp)
  Delivery { geometry, index, table, watch }
}

// An index that wasn't delivered is spelled to match the table.
pub fn Delivery.index_name(self) -> Text {
  if @index is some(file) { return file.name }
  (stem, extension) = @table.name.cut_last('.')
  is_upper = extension == Member.attributes.upper
  "{stem}.{if is_upper { Member.index.upper } else { Member.index.lower }}"
}

pub fn read_companions(shp: Setting, delivered: Delivery) -> List<File> {
  companions = Member.all.filter(member => member.role is :companion)
  files = companions.filter_map(member => read_beside(shp, member))
  delivered.watch.check_unchanged(shp)
  files
}

// Returns none if the set has no such file. One whose extension is in the other case will do,
// unless there's a geometry file in that case for it to belong to.
fn read_beside(shp: Setting, member: Member) -> File? {
  (own, other) = member.spellings(shp)
  if io.exists(own) { return read_file(own) }
  (_, namesake) = Member.geometry.spellings(shp)
  if io.exists(other) and not io.exists(namesake) { read_file(other) } else { none }
}

fn read_file(path: Path, max_bytes: Int = system.no_limit) -> File {
  bytes = io.read(path, max_bytes)
  File { name: name_of(path), bytes }
}
