// The 100 bytes that begin both the .shp and the .shx. The file code and the file length are
// big-endian, and all that follows them is little-endian.
import ./extent { Extent, Reach, box_at, put_box, put_span, span_at }
import ./report { Report }
import ./shape { Kind }

pub const header_size = 100

// Lengths and offsets are signed 32-bit counts of 16-bit words.
pub const word_size = 2
pub const max_file_size = word_size * 0x7fff_ffff

const file_code: u32 = 9994
const version: u32 = 1000

table Field | start: Int | end: Int | title: Str {
  code      | 0          | 4        | "file code"
  unused    | 4          | 24       | "filler"
  length    | 24         | 28       | "file length"
  version   | 28         | 32       | "version"
  kind      | 32         | 36       | "shape type"
  box       | 36         | 68       | "bounding box"
  z         | 68         | 84       | "range of z"
  measures  | 84         | 100      | "range of measures"
}

pub data Header { kind: Kind, extent: Extent }

pub table Foreign | description: Str {
  not_a_shapefile | "it isn't a shapefile"
  not_polygons    | "it isn't a shapefile of polygons"
}

// A file is still recognized if its writer mixed up the byte order of the code or of the type.
pub fn Header.read(file: [u8]) -> Header {
  if file.size < header_size or not in_both_orders(file, :code).has(file_code) {
    fail Foreign.not_a_shapefile
  }

  [kind] = in_both_orders(file, :kind).filter_map(Kind.with_code) else fail Foreign.not_polygons
  stated = Extent {
    ..box_at(file, Field.box.start),
    z: span_at(file, Field.z.start),
    m: span_at(file, Field.measures.start),
  }

  Header { kind, extent: stated }
}

// Reads a length or an offset, and returns it in bytes.
pub fn size_at(file: [u8], at: Int) -> Size { word_size * Int(file.load_be32(at)) }

// The size in bytes that a file's header gives it.
pub fn stated_file_size(file: [u8]) -> Int { size_at(file, Field.length.start) }

fn in_both_orders(file: [u8], field: Field) -> [u32; 2] {
  [file.load_be32(field.start), file.load_le32(field.start)]
}

// A new set's header, while it's being worked out from the old one and the shapes.
pub type Draft { pub readonly kind: Kind, old_extent: Extent, reach: Reach }

// `kinds` are those of the new set's polygons. The old header is overruled only if none of them
// agrees with it.
pub fn Draft.new(stated: Header, kinds: [Kind]) -> Draft {
  kind = if kinds.is_empty() or kinds.has(stated.kind) { stated.kind } else { kinds[0] }
  Draft { kind, old_extent: stated.extent, reach: Reach {} }
}

// Makes room for a shape. One that can't be read has no reach, and could be anywhere in the old
// box.
pub fn Draft.cover(edit self, reach: Reach?) {
  @reach = @reach.union(reach else @old_extent.reach())
}

pub fn Draft.header(self) -> Header {
  Header { kind: @kind, extent: @old_extent.fitted_to(@reach) }
}

pub fn Header.encoded(self, file_size: Int) -> List<u8> {
  var out = List<u8>()
  out.put_be32(file_code)
  out.grow_to(Field.length.start, 0)
  out.put_be32(u32(file_size / word_size))
  out.put_le32(version)
  out.put_le32(@kind.code)
  put_box(edit out, @extent)
  put_span(edit out, @extent.z)
  put_span(edit out, @extent.m)
  out
}

// Reports each field in which the file's header differs from this one.
pub fn Header.report_differences(self, file: [u8], subject: Str, edit report: Report) {
  right = @encoded(file.size)
  for field in Field.all {
    if file[field.start..field.end] != right[field.start..field.end] {
      report.add(:fixable("{subject}: its header has the wrong {field.title}"))
    }
  }
}
