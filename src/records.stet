// Finds the records in a .shp file. Their numbers, their lengths and the index may each be wrong,
// and editing in place leaves dead bytes between them, so no one of those is taken on trust.
import ./assembly { index_entry_size, record_header_size }
import ./header { header_size, word_size }
import ./shape { kind_of, possible_sizes }

// A record's offset in the .shp file and the size of its contents, both in bytes.
pub data Place { offset: Size, size: Size }

pub fn Place.content(self, geometry: [u8]) -> [u8] {
  from geometry

  geometry[@offset + record_header_size..][..@size]
}

// Returns the whole entries of a .shx file, however damaged it is.
pub fn read_index(index: [u8]) -> List<Place> {
  var places = List<Place>()
  for at in header_size..=index.size - index_entry_size by index_entry_size {
    places.push(Place { offset: size_at(index, at), size: size_at(index, at + 4) })
  }

  places
}

fn size_at(file: [u8], at: Int) -> Size { word_size * Int(file.load_be32(at)) }

// `number` and `stated_size` are what the record's own header says.
pub data Record { place: Place, number: Int, stated_size: Size }

// Returns every record in the file's order, including any that the index leaves out.
pub fn find_records(geometry: [u8], index: [Place]) -> List<Record> {
  finder = Finder {
    file: geometry[..geometry.size - geometry.size % word_size],
    listed_sizes: Map.of(index, place => (place.offset, place.size)),
  }

  var records = List<Record>()
  var next = finder.scan(header_size, Lead { number: 1, offsets: [header_size] })
  while finder.start_at(next) is some(start) {
    next = finder.offset_after(start)
    place = Place { offset: start.offset, size: start.true_size(room: next - start.end(0)) }
    records.push(Record { place, number: start.number, stated_size: start.stated_size })
  }

  records
}

// What its header, the index and its counts would each say of a record at this offset.
type Start {
  offset: Size,
  number: Int,
  is_polygon: Bool,
  stated_size: Size,
  listed_size: Size?,
  counted_sizes: [Int; 2]?,
}

fn Start.end(self, size: Int) -> Int { @offset + record_header_size + size }
fn Start.counts_give(self, size: Int) -> Bool { @counted_sizes is some(sizes) and sizes.has(size) }

// `room` is the space before the next record. If no size agrees with the counts, the record gets
// all of it, so that nothing of a damaged shape is lost.
fn Start.true_size(self, room: Int) -> Int {
  undisputed = if @listed_size == @stated_size { @stated_size } else { room }
  candidates = [undisputed, room, @stated_size, @listed_size else room]
  candidates.first_where(size => size <= room and @counts_give(size)) else room
}

// What one record suggests about the next: its number, and where it might start.
type Lead { number: Int, offsets: List<Int> }

// Coordinates can show one sign of a record by chance.
const signs_needed = 2

type Finder { file: [u8], listed_sizes: Map<Size, Size> }

fn Finder.start_at(self, offset: Size) -> Start? {
  rest = try @file.slice(offset + record_header_size, @file.size)
  Start {
    offset,
    number: @file.load_be32(offset),
    is_polygon: kind_of(rest) is not none,
    stated_size: size_at(@file, offset + 4),
    listed_size: @listed_sizes.get(offset),
    counted_sizes: possible_sizes(rest),
  }
}

// Counts the reasons to believe that one record gives way to the next at this offset.
fn Finder.signs(self, offset: Size, lead: Lead) -> Int {
  if offset == @file.size { return signs_needed }
  start = @start_at(offset) else return 0
  [
    lead.offsets.has(offset),
    start.number == lead.number,
    start.listed_size is not none,
    start.is_polygon,
    start.counts_give(start.stated_size),
  ].count(holds => holds)
}

// Returns the offset of the next record, or of the end of the file.
fn Finder.offset_after(self, start: Start) -> Size {
  sizes = [Int(start.stated_size)] + (start.counted_sizes?.list() else [])
  lead = Lead { number: start.number + 1, offsets: sizes.map(size => start.end(size)) }

  // A wrong size may land on a later record, so the number is weighed first.
  best = lead.offsets.max_by(offset => (@is_in_sequence(offset, lead), @signs(offset, lead)))
  if best is some(offset) and @signs(offset, lead) >= signs_needed { return offset }

  certain_size = if start.counts_give(start.stated_size) { start.stated_size } else { 0 }
  @scan(start.end(certain_size), lead)
}

fn Finder.is_in_sequence(self, offset: Size, lead: Lead) -> Bool {
  offset == @file.size or @start_at(offset)?.number == lead.number
}

fn Finder.scan(self, first: Size, lead: Lead) -> Size {
  for offset in first..@file.size by word_size {
    if @signs(offset, lead) >= signs_needed { return offset }
  }

  @file.size
}
