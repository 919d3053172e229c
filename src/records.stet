// Finds the records in a .shp file. Their numbers, their lengths and the index may each be wrong,
// and editing in place leaves dead bytes between them, so no one of those is taken on trust.
import ./assembly { index_entry_size, record_header_size }
import ./header { header_size, word_size }
import ./shape { begins_as_polygon, empty_size, evident_measures, kind_of, possible_sizes }

pub const least_record_size = record_header_size + empty_size

// A record's offset in the .shp file and the size of its contents, both in bytes.
pub data Place { offset: Size, size: Size }

pub fn Place.end(self) -> Int { @offset + record_header_size + @size }

pub fn Place.content(self, geometry: [u8]) -> [u8] {
  from geometry

  geometry[@offset + record_header_size..][..@size]
}

// Returns the whole entries of a .shx file, however damaged it is.
pub fn read_index(index: [u8]) -> List<Place> {
  claim result.size == max(index.size - 100, 0) / 8
  claim every at, place in result {
    place.offset == 2 * index.load_be32(100 + 8 * at)
      and place.size == 2 * index.load_be32(104 + 8 * at)
  }

  List.filled_by(max(index.size - header_size, 0) / index_entry_size, entry => {
    at = header_size + index_entry_size * entry
    Place { offset: size_at(index, at), size: size_at(index, at + 4) }
  })
}

pub fn size_at(file: [u8], at: Int) -> Size { word_size * Int(file.load_be32(at)) }

// `number` and `stated_size` are what the record's own header says.
pub data Record { place: Place, number: Int, stated_size: Size }

pub fn Record.has_right_length(self) -> Bool { @stated_size == @place.size }

// Whether the record is just as long as its shape's counts call for.
pub fn Record.is_counted(self, geometry: [u8]) -> Bool {
  possible_sizes(@place.content(geometry)) is some(sizes) and sizes.has(@place.size)
}

// Whether nothing but its number makes it look like a record. The coordinates that an edit leaves
// behind can spell the next number by chance.
pub fn Record.is_leftover(self, geometry: [u8]) -> Bool {
  @stated_size != @place.size
    and not @is_counted(geometry)
    and not begins_as_polygon(@place.content(geometry))
}

// Returns every record in the file's order, including any that the index leaves out.
pub fn find_records(geometry: [u8], index: [Place]) -> List<Record> {
  // The records lie in the file, have the numbers that it gives them, and don't overlap.
  claim every record in result {
    record.end() <= geometry.size and record.number == geometry.load_be32(record.place.offset)
  }

  claim are_in_order(result)

  claim if is_undisputed(geometry, index) {
    result.size == index.size
      and every at, record in result { record.place == index[at] and record.number == at + 1 }
      and every record in result { record.stated_size == record.place.size }
  }

  if undisputed_records(geometry, index) is some(records) { return records }
  found = search(geometry, index)
  if not may_be_made_up(geometry, index, found) { return found }

  // The index is overruled only if the records' own lengths account for every byte without it.
  own = search(geometry, [])
  has_right_lengths = own.all(record => record.stated_size == record.place.size)
  if has_right_lengths and size_with_header(own) == geometry.size { own } else { found }
}

pub fn size_with_header(records: [Record]) -> Int {
  header_size + records.sum(record => record_header_size + record.place.size)
}

fn search(geometry: [u8], index: [Place]) -> List<Record> {
  claim every record in result {
    record.end() <= geometry.size and record.number == geometry.load_be32(record.place.offset)
  }

  claim are_in_order(result)

  var finder = Finder {
    file: geometry[..geometry.size - geometry.size % word_size],
    listed_sizes: Map.of(index, place => (place.offset, place.size)),
  }

  finder.landmarks = finder.borne_out_offsets(index)

  var records = List<Record>()
  likely = finder.scan(header_size, Lead { number: 1, offsets: [header_size] })
  var next = finder.settle(likely, header_size, 1)
  while finder.start_at(next) is some(start) {
    invariant every record in records {
      record.end() <= next
        and record.end() <= geometry.size
        and record.number == geometry.load_be32(record.place.offset)
    }

    next = finder.settle(finder.offset_after(start), start.end(0), records.size + 2)
    place = Place { offset: start.offset, size: start.true_size(geometry[start.end(0)..next]) }
    records.push(Record { place, number: start.number, stated_size: start.stated_size })
  }

  records
}

// Any twelve zeros read as an empty shape's record, so an entry that leads to padding or to
// measures can make one up. Where only the index shows a record, all else has to fit.
pub fn may_be_made_up(geometry: [u8], index: [Place], found: [Record]) -> Bool {
  claim if every at, record in found { record.number == at + 1 } { not result }

  unmarked = List.filled_by(found.size, at => is_unmarked(geometry, index, found, at))
  if not unmarked.has(true) { return false }
  if not describes(index, found) { return true }

  // A wipe may have taken the number of a record that's otherwise whole.
  first = if found[0].number == 0 and not unmarked[0] { 0 } else { 1 }
  is_numbered = every at, record in found {
    unmarked[at] or record.number == first + at or record.number == 0
  }

  for at, record in found {
    if not unmarked[at] { continue }
    if record.place.end() != (found.get(at + 1)?.place.offset else geometry.size) { return true }

    measures = found.get(at - 1).map(before => before.lost_measures(geometry)) else []
    is_doubtful = if record.place.size == empty_size {
      // A polygon with no points has just a range, which real headers can match by chance.
      measures.size >= 2 * least_record_size and measures.all(byte => byte == 0)
    } else {
      // An index fits shapes of one size even if they've all moved up, but their numbers don't.
      not (measures.is_empty() and is_numbered)
    }

    if is_doubtful { return true }
  }

  false
}

// Each record has its own entry, with its true length or the one in its header.
fn describes(index: [Place], found: [Record]) -> Bool {
  index.size == found.size and every at, record in found {
    index[at] == record.place or index[at] == Place { ..record.place, size: record.stated_size }
  }
}

// Neither its length, its type nor its number shows that a record starts here.
fn is_unmarked(geometry: [u8], index: [Place], found: [Record], at: Int) -> Bool {
  record = found[at]
  (record.stated_size != record.place.size or record.stated_size == 0)
    and not begins_as_polygon(record.place.content(geometry))
    and record.number != at + 1
    and found.get(at - 1)?.number != record.number - 1
    and index.get(record.number - 1)?.offset != record.place.offset
}

// Returns the bytes that the record's length and its counts both give it, but the search didn't.
fn Record.lost_measures(self, geometry: [u8]) -> [u8] {
  from geometry

  rest = geometry[@place.offset + record_header_size..]
  is_whole = possible_sizes(rest) is some(sizes) and sizes.has(@stated_size)
  if is_whole and @stated_size > @place.size { rest[@place.size..@stated_size] } else { [] }
}

// Where its shape ends, going by its counts, or else by its length. Empty shapes can fill just the
// room of measures, so those have to be evident.
pub fn Record.counted_end(self, geometry: [u8]) -> Int {
  content = @place.content(geometry)
  size = match possible_sizes(content) {
    some([bare, _]) if evident_measures(content) is none => bare
    some([_, with_measures]) => with_measures
    none => min(@stated_size, @place.size)
  }

  Place { ..@place, size }.end()
}

// If the record's length is wrong, what was taken for its measures may be something else.
pub fn Record.sure_end(self, geometry: [u8]) -> Int {
  if @stated_size == @place.size { return @place.end() }
  without_measures = possible_sizes(@place.content(geometry))?.first() else 0
  Place { ..@place, size: without_measures }.end()
}

pub spec fn Record.end(self) -> Int { @place.offset + 8 + @place.size }

pub spec fn are_in_order(records: [Record]) -> Bool {
  every later in 0..records.size {
    every earlier in 0..later { records[earlier].end() <= records[later].place.offset }
  }
}

// The index's records fill the file one after another, and each has its number and its length.
pub spec fn is_undisputed(geometry: [u8], index: [Place]) -> Bool {
  offset_of(index, index.size) == geometry.size
    and every at in 0..index.size { is_borne_out(geometry, index, at) }
}

spec fn is_borne_out(geometry: [u8], index: [Place], at: Int) -> Bool {
  place = index.get(at) else return false
  place.offset == offset_of(index, at)
    and place.offset + 8 + place.size <= geometry.size
    and geometry.load_be32(place.offset) == at + 1
    and 2 * geometry.load_be32(place.offset + 4) == place.size
}

spec fn offset_of(index: [Place], at: Int) -> Int {
  if index.get(at - 1) is some(before) { before.offset + 8 + before.size } else { 100 }
}

// Returns none unless the index, the numbers and the lengths agree on the whole file. Then what's
// in a damaged shape can't be taken for a record.
fn undisputed_records(geometry: [u8], index: [Place]) -> List<Record>? {
  claim (result is not none) == is_undisputed(geometry, index)
  claim if result is some(records) {
    are_in_order(records)
      and records.size == index.size
      and every at, record in records { record.place == index[at] and record.number == at + 1 }
      and every record in records { record.stated_size == record.place.size }
  }

  var records = List<Record>(), next = header_size
  for at, place in index {
    invariant records.size == at and next == offset_of(index, at) and are_in_order(records)

    if place.offset != next { return none }
    next += record_header_size + place.size
    if next > geometry.size
        or geometry.load_be32(place.offset) != at + 1
        or size_at(geometry, place.offset + 4) != place.size {
      return none
    }

    records.push(Record { place, number: at + 1, stated_size: place.size })
  }

  if next == geometry.size { records } else { none }
}

// What its header, the index and its counts would each say of a record at this offset.
type Start {
  offset: Size,
  number: Int,
  is_polygon: Bool,
  stated_size: Size,
  listed_size: Size?,
  counted_sizes: [Int; 2]?,
}

fn Start.end(self, size: Int) -> Int { @offset + record_header_size + size }
fn Start.counts_give(self, size: Int) -> Bool { @counted_sizes is some(sizes) and sizes.has(size) }
fn Start.is_whole(self) -> Bool { @counts_give(@stated_size) }

// `space` is all that comes before the next record. If no size agrees with the counts, the record
// gets all of it, so that nothing of a damaged shape is lost.
fn Start.true_size(self, space: [u8]) -> Int {
  claim result <= space.size

  room = space.size

  // The header and the index may agree on a length that leaves out the measures.
  is_undisputed =
    @listed_size == @stated_size and (@stated_size == room or evident_measures(space) is none)
  candidates = [
    if is_undisputed { @stated_size } else { room },
    room,
    @stated_size,
    @listed_size else room,
  ]
  candidates.first_where(size => size <= room and @counts_give(size)) else room
}

// What one record suggests about the next: its number, and where it might start.
type Lead { number: Int, offsets: List<Int> }

// Coordinates can show one sign of a record by chance.
const signs_needed = 2

type Finder {
  file: [u8],
  listed_sizes: Map<Size, Size>,
  landmarks: List<Size> = [],  // where records certainly start, in the file's order
  searched_to: Size = 0,  // where the latest search for a whole record ended, so none is made twice
}

fn Finder.start_at(self, offset: Size) -> Start? {
  rest = try @file.slice(offset + record_header_size, @file.size)
  Start {
    offset,
    number: @file.load_be32(offset),
    is_polygon: kind_of(rest) is not none,
    stated_size: size_at(@file, offset + 4),
    listed_size: @listed_sizes.get(offset),
    counted_sizes: possible_sizes(rest),
  }
}

// Returns the offsets of the records whose number, length and counts all agree with their entries.
fn Finder.borne_out_offsets(self, index: [Place]) -> List<Size> {
  var offsets = List<Size>()
  for at, place in index {
    start = @start_at(place.offset) else continue
    if start.number == at + 1 and start.stated_size == place.size and start.is_whole() {
      offsets.push(place.offset)
    }
  }

  offsets.sorted()
}

// Returns where the record with this number is taken to start, at `first` or later. Whatever the
// bytes before a landmark look like, it's never passed over, or taken for a part of a header.
fn Finder.settle(edit self, likely: Size, first: Size, number: Int) -> Size {
  found = @allow_for_shift(likely, first, number)
  landmark = @landmarks.get(@landmarks.partition_point(offset => offset < first)) else return found
  if landmark < found + record_header_size { landmark } else { found }
}

// Counts the reasons to believe that one record gives way to the next at this offset.
fn Finder.signs(self, offset: Size, lead: Lead) -> Int {
  if offset == @file.size { return signs_needed }
  start = @start_at(offset) else return 0
  [
    lead.offsets.has(offset),
    start.number == lead.number,
    start.listed_size is not none,
    start.is_polygon,
    start.is_whole(),
  ].count(holds => holds)
}

// Where bytes were lost or gained, the sizes and the index all miss the next record alike. So if
// little shows that one starts at `likely`, a whole one with this number or a later one is looked
// for.
fn Finder.allow_for_shift(edit self, likely: Size, first: Size, number: Int) -> Size {
  next = @start_at(likely) else return likely
  is_numbered_shape = next.number == number and next.counted_sizes is not none
  if next.is_polygon or next.is_whole() or is_numbered_shape { return likely }

  @searched_to = max(@searched_to, first)
  while @start_at(@searched_to) is some(start) {
    if start.is_whole() and start.listed_size is not none { break }
    if start.is_whole() and start.number >= number {
      return if start.number <= max(number, @listed_sizes.size) { start.offset } else { likely }
    }

    @searched_to += word_size
  }

  likely
}

// Returns the offset of the next record, or of the end of the file.
fn Finder.offset_after(self, start: Start) -> Size {
  least_size = @least_size(start)
  var sizes = [Int(start.stated_size)] + (start.counted_sizes?.list() else [])
  sizes.retain(size => size >= least_size)
  lead = Lead { number: start.number + 1, offsets: sizes.map(size => start.end(size)) }

  // A wrong size may land on a later record, so a nearer one that's beyond doubt comes first.
  nearest = sizes.filter(size => @is_beyond_doubt(start, size)).min()
  if nearest is some(size) { return start.end(size) }

  // Failing that, the number is weighed first.
  best = lead.offsets.max_by(offset => (@is_in_sequence(offset, lead.number), @signs(offset, lead)))
  if best is some(offset) and @signs(offset, lead) >= signs_needed { return offset }

  certain_size = if start.is_whole() { start.stated_size } else { 0 }
  @scan(start.end(max(certain_size, least_size)), lead)
}

// No record starts among a polygon's measures, however much they look like a header.
fn Finder.least_size(self, start: Start) -> Int {
  [_, with_measures] = start.counted_sizes else return 0
  range = evident_measures(@file[start.end(0)..]) else return 0
  if range.low == 0.0 and range.high == 0.0 { 0 } else { with_measures }
}

// Whether what comes after this many bytes of the record shows more than coordinates do by chance.
fn Finder.is_beyond_doubt(self, start: Start, size: Int) -> Bool {
  if start.end(size) == @file.size { return start.counts_give(size) }
  next = @start_at(start.end(size)) else return false
  if next.counted_sizes is none { return false }
  has_next_number = next.number == start.number + 1
  if not start.counts_give(size) {
    return next.is_whole() and (has_next_number or next.is_polygon)
  }

  // An empty shape is just four zeros, so its size, the index or a run of numbers has to back it.
  next.is_polygon
    or next.is_whole()
    or next.listed_size == empty_size
    or next.listed_size == next.stated_size
    or (has_next_number and @is_in_sequence(next.end(empty_size), next.number + 1))
}

fn Finder.is_in_sequence(self, offset: Size, number: Int) -> Bool {
  offset == @file.size or @start_at(offset)?.number == number
}

fn Finder.scan(self, first: Size, lead: Lead) -> Size {
  for offset in first..@file.size by word_size {
    if @signs(offset, lead) >= signs_needed { return offset }
  }

  @file.size
}
