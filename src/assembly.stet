// Puts shapes together as a .shp file and its .shx index. In the .shp, each shape follows its
// number and its length. The .shx has that record's offset and the same length. All four are
// big-endian.
import ./header { Header, header_size, word_size }

pub const record_header_size = 8
pub const index_entry_size = 8

// The bytes of a set's three files.
pub data Shapefile { geometry: List<u8>, index: List<u8>, table: List<u8> }

pub fn assemble(heading: Header, shapes: [List<u8>], take table: List<u8>) -> Shapefile {
  claim result.table == old table

  // Entry n of the index leads to record number n, which holds shape n, and there are no others.
  claim result.index.size == 100 + 8 * shapes.size
  claim every at in 0..shapes.size { leads_to(result.index, result.geometry, at, shapes[at]) }

  // Each header has its own file's length.
  claim states_its_size(result.geometry) and states_its_size(result.index)

  geometry_size = header_size + shapes.sum(content => record_header_size + content.size)
  var geometry = heading.encoded(geometry_size)
  var index = heading.encoded(header_size + index_entry_size * shapes.size)
  geometry.reserve(geometry_size)
  for at, content in shapes {
    invariant index.size == 100 + 8 * at
    invariant geometry.size == 100 + shapes[..at].sum(done => 8 + done.size)
      and geometry.size % 2 == 0
    invariant geometry.load_be32(24) == geometry_size / 2
      and index.load_be32(24) == 50 + 4 * shapes.size
    invariant every done in 0..at { leads_to(index, geometry, done, shapes[done]) }

    index.put_be32(in_words(geometry.size))
    index.put_be32(in_words(content.size))
    geometry.put_be32(u32(at + 1))
    geometry.put_be32(in_words(content.size))
    geometry.extend(content)
  }

  Shapefile { geometry, index, table }
}

fn in_words(size: Size) -> u32 {
  require size % word_size == 0

  u32(size / word_size)
}

// Whether a reader who follows the format finds `content` by the index's entry at this position.
pub spec fn leads_to(index: [u8], geometry: [u8], position: Int, content: [u8]) -> Bool {
  offset = index.be32(100 + 8 * position) else return false
  length = index.be32(104 + 8 * position) else return false
  start = 2 * Int(offset)
  2 * Int(length) == content.size
    and start + 8 + content.size <= geometry.size
    and geometry.load_be32(start) == position + 1
    and geometry.load_be32(start + 4) == length
    and geometry[start + 8..start + 8 + content.size] == content
}

pub spec fn states_its_size(file: [u8]) -> Bool {
  file.size >= 100 and 2 * file.load_be32(24) == file.size
}
