// A record of a .shp file is one shape, after a header that gives its number and its length.
import ./assembly { record_header_size }
import ./header { header_size }
import ./shape { begins_as_polygon, empty_size, evident_measures, possible_sizes }

pub const least_record_size = record_header_size + empty_size

// A record's offset in the .shp file and the size of its contents, both in bytes.
pub data Place { offset: Size, size: Size }

pub fn Place.end(self) -> Int { @offset + record_header_size + @size }

pub fn Place.content(self, geometry: [u8]) -> [u8] {
  from geometry

  geometry[@offset + record_header_size..][..@size]
}

// `number` and `stated_size` are what the record's own header says.
pub data Record { place: Place, number: Int, stated_size: Size }

pub fn Record.has_right_length(self) -> Bool { @stated_size == @place.size }

// Whether the record is just as long as its shape's counts call for.
pub fn Record.is_counted(self, geometry: [u8]) -> Bool {
  possible_sizes(@place.content(geometry)) is some(sizes) and sizes.has(@place.size)
}

// Whether nothing but its number makes it look like a record. The coordinates that an edit leaves
// behind can spell the next number by chance.
pub fn Record.is_leftover(self, geometry: [u8]) -> Bool {
  @stated_size != @place.size
    and not @is_counted(geometry)
    and not begins_as_polygon(@place.content(geometry))
}

// Where the record after the one at this position starts, or else where the file ends.
pub fn next_offset(records: [Record], at: Int, file_size: Size) -> Size {
  records.get(at + 1)?.place.offset else file_size
}

// How many bytes a file of just these records would have.
pub fn size_with_header(records: [Record]) -> Int {
  header_size + records.sum(record => record_header_size + record.place.size)
}

// Where its shape ends, going by its counts, or else by its length. Empty shapes can fill just the
// room of measures, so those have to be evident.
pub fn Record.counted_end(self, geometry: [u8]) -> Int {
  content = @place.content(geometry)
  size = match possible_sizes(content) {
    some([bare, _]) if evident_measures(content) is none => bare
    some([_, with_measures]) => with_measures
    none => min(@stated_size, @place.size)
  }

  Place { ..@place, size }.end()
}

// If the record's length is wrong, what was taken for its measures may be something else.
pub fn Record.sure_end(self, geometry: [u8]) -> Int {
  if @stated_size == @place.size { return @place.end() }
  without_measures = possible_sizes(@place.content(geometry))?.first() else 0
  Place { ..@place, size: without_measures }.end()
}

pub spec fn Record.end(self) -> Int { @place.offset + 8 + @place.size }

pub spec fn are_in_order(records: [Record]) -> Bool {
  every later in 0..records.size {
    every earlier in 0..later { records[earlier].end() <= records[later].place.offset }
  }
}
