// Watches a set for changes while it's being read. If a file was rewritten, replaced, added or
// removed between two reads, the shapes of one set could get the rows or the projection of another.
import file_details
import io
import system { FileTime, Setting }
import ./names { set_paths }

// What was at each of the set's paths when the watch began.
pub type Watch { versions: List<Version?> }

pub fn Watch.new(shp: Setting) -> Watch {
  Watch { versions: set_paths(shp).map(path => version_at(path)) }
}

pub fn Watch.check_unchanged(self, shp: Setting) {
  for at, path in set_paths(shp) {
    if version_at(path) != @versions[at] { fail io.error(path, :changed) }
  }
}

// Which file is at a path, with its size and times. A pipe has none, since it's written to as it's
// read.
type Version { device: Int, inode: Int, state: (Int, FileTime, FileTime)? }

// Returns none if the path leads to nothing that could be read. If the file is needed, reading it
// says why.
fn version_at(path: Path) -> Version? {
  found = file_details.metadata(path, follow: true) catch io.Error(e) {
    if e.reason is :invalid | :denied { return none }
    fail e
  }

  file = try found

  // `cp -p` puts `modified` back, but it can't set `changed`.
  state = if file.kind == :file { some((file.size, file.modified, file.changed)) } else { none }
  Version { device: file.device, inode: file.inode, state }
}
