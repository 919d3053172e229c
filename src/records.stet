// A record of a .shp file is one shape, after a header that gives its number and its length.
import ./assembly { record_header_size }
import ./header { header_size }
import ./shape { begins_as_polygon, empty_size, evident_measures, possible_sizes }

pub const least_record_size = record_header_size + empty_size

// A record's offset in the .shp file and the size of its contents, both in bytes.
pub data Place { offset: Size, size: Size }

pub fn Place.end(self) -> Int { @offset + record_header_size + @size }

pub fn Place.content(self, geometry: [u8]) -> [u8] {
  from geometry

  geometry[@offset + record_header_size..][..@size]
}

// `number` and `stated_size` are what the record's own header says.
pub data Record { place: Place, number: Int, stated_size: Size }

pub fn Record.has_right_length(self) -> Bool { @stated_size == @place.size }

// Whether the record is just as long as its shape's counts call for.
pub fn Record.is_counted(self, geometry: [u8]) -> Bool {
  possible_sizes(@place.content(geometry)) is some(sizes) and sizes.has(@place.size)
}

// Whether nothing but its number makes it look like a record. The coordinates that an edit leaves
// behind can spell the next number by chance.
pub fn Record.is_leftover(self, geometry: [u8]) -> Bool {
  not @has_right_length()
    and not @is_counted(geometry)
    and not begins_as_polygon(@place.content(geometry))
}

// `place.end()` is where the search ended a record, but it may have taken in what wasn't the
// record's: it gives a damaged shape all the bytes up to the next, and keeps any that are the size
// of measures. So the checks for lost records each draw that end back. They differ because each
// looks for another kind of loss, and can only go by what that loss leaves true.

// For a file that's cut short. What's left of a lost record may have been taken for this one's
// measures, which its counts would allow. Its own length was written before the cut.
pub fn Record.end_by_length(self) -> Int { @end_after(min(@stated_size, @place.size)) }

// For counting the records. Empty shapes can fill just the room of measures, and a wrong length can
// take them in, so the length only decides if there are no counts, and measures have to be evident.
pub fn Record.end_by_counts(self, geometry: [u8]) -> Int {
  content = @place.content(geometry)
  [bare, with_measures] = possible_sizes(content) else return @end_by_length()
  @end_after(if evident_measures(content) is none { bare } else { with_measures })
}

// For finding an edit's later record, which would come after this one's own bytes. A right length
// rules out that one is inside. With any other, only the shape without its measures is certain.
pub fn Record.certain_end(self, geometry: [u8]) -> Int {
  if @has_right_length() { return @place.end() }
  @end_after(possible_sizes(@place.content(geometry))?.first() else 0)
}

fn Record.end_after(self, size: Size) -> Int { Place { ..@place, size }.end() }

// Where the record after the one at this position starts, or else where the file ends.
pub fn next_offset(records: [Record], at: Int, file_size: Size) -> Size {
  records.get(at + 1)?.place.offset else file_size
}

// How many bytes a file of just these records would have.
pub fn size_with_header(records: [Record]) -> Int {
  header_size + records.sum(record => record_header_size + record.place.size)
}

pub spec fn Record.end(self) -> Int { @place.offset + 8 + @place.size }

pub spec fn are_in_order(records: [Record]) -> Bool {
  every later in 0..records.size {
    every earlier in 0..later { records[earlier].end() <= records[later].place.offset }
  }
}
