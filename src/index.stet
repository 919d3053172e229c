// The index, a .shx file. After its header, it has an entry for each shape, which gives the offset
// and the length of that shape's record.
import ./assembly { index_entry_size }
import ./header { header_size, size_at }
import ./records { Place }

// Returns the whole entries of a .shx file, however damaged it is.
pub fn read_index(index: [u8]) -> List<Place> {
  claim result.size == max(index.size - 100, 0) / 8
  claim every at, place in result {
    place.offset == 2 * index.load_be32(100 + 8 * at)
      and place.size == 2 * index.load_be32(104 + 8 * at)
  }

  List.filled_by(max(index.size - header_size, 0) / index_entry_size, entry => {
    at = header_size + index_entry_size * entry
    Place { offset: size_at(index, at), size: size_at(index, at + 4) }
  })
}
