// Searches a .shp file for its records. Their numbers, their lengths and the index may each be
// wrong, and editing in place leaves dead bytes between them, so no one of those is taken on trust.
// This only makes the best guess, and pairing/inventory.stet decides whether to believe it.
import ./assembly { record_header_size }
import ./header { header_size, size_at, word_size }
import ./records { Place, Record, are_in_order }
import ./shape { empty_size, evident_measures, kind_of, possible_sizes }

pub fn search(geometry: [u8], index: [Place]) -> List<Record> {
  claim every record in result {
    record.end() <= geometry.size and record.number == geometry.load_be32(record.place.offset)
  }

  claim are_in_order(result)

  var finder = Finder {
    file: geometry[..geometry.size - geometry.size % word_size],
    listed_sizes: Map.of(index, place => (place.offset, place.size)),
  }

  finder.landmarks = finder.borne_out_offsets(index)

  var records = List<Record>()
  likely = finder.scan(header_size, Lead { number: 1, offsets: [header_size] })
  var next = finder.settle(likely, header_size, 1)
  while finder.start_at(next) is some(start) {
    invariant every record in records {
      record.end() <= next
        and record.end() <= geometry.size
        and record.number == geometry.load_be32(record.place.offset)
    }

    next = finder.settle(finder.offset_after(start), start.end(0), records.size + 2)
    place = Place { offset: start.offset, size: start.true_size(geometry[start.end(0)..next]) }
    records.push(Record { place, number: start.number, stated_size: start.stated_size })
  }

  records
}

// What its header, the index and its counts would each say of a record at this offset.
type Start {
  offset: Size,
  number: Int,
  is_polygon: Bool,
  stated_size: Size,
  listed_size: Size?,
  counted_sizes: [Int; 2]?,
}

fn Start.end(self, size: Int) -> Int { @offset + record_header_size + size }
fn Start.counts_give(self, size: Int) -> Bool { @counted_sizes is some(sizes) and sizes.has(size) }
fn Start.is_whole(self) -> Bool { @counts_give(@stated_size) }

// `space` is all that comes before the next record. A size is only believed if the shape's counts
// give it. They allow two at most, so the order here decides whether the shape has measures.
fn Start.true_size(self, space: [u8]) -> Int {
  claim result <= space.size

  // Filling the space comes first, since it leaves no bytes unexplained, and a wrong length would
  // lose the measures.
  room = space.size
  if @counts_give(room) and not @is_followed_by_leftovers(space) { return room }

  // Then comes the record's own length, since the index may be from another day.
  if @stated_size <= room and @counts_give(@stated_size) { return @stated_size }
  if @listed_size is some(listed) and listed <= room and @counts_give(listed) { return listed }

  // The shape is damaged. It gets all the space, so that nothing of it is lost.
  room
}

// What an edit leaves behind a shape can be just the size of its measures. Such bytes are
// leftovers if the header and the index both leave them out, and they aren't evidently measures.
fn Start.is_followed_by_leftovers(self, space: [u8]) -> Bool {
  @listed_size == @stated_size
    and @stated_size < space.size
    and @counts_give(@stated_size)
    and evident_measures(space) is none
}

// What one record suggests about the next: its number, and where it might start.
type Lead { number: Int, offsets: List<Int> }

// Coordinates can show one sign of a record by chance.
const signs_needed = 2

type Finder {
  file: [u8],
  listed_sizes: Map<Size, Size>,
  landmarks: List<Size> = [],  // where records certainly start, in the file's order
  searched_to: Size = 0,  // where the latest search for a whole record ended, so none is made twice
}

fn Finder.start_at(self, offset: Size) -> Start? {
  rest = try @file.slice(offset + record_header_size, @file.size)
  Start {
    offset,
    number: @file.load_be32(offset),
    is_polygon: kind_of(rest) is not none,
    stated_size: size_at(@file, offset + 4),
    listed_size: @listed_sizes.get(offset),
    counted_sizes: possible_sizes(rest),
  }
}

// Returns the offsets of the records whose number, length and counts all agree with their entries.
fn Finder.borne_out_offsets(self, index: [Place]) -> List<Size> {
  var offsets = List<Size>()
  for at, place in index {
    start = @start_at(place.offset) else continue
    if start.number == at + 1 and start.stated_size == place.size and start.is_whole() {
      offsets.push(place.offset)
    }
  }

  offsets.sorted()
}

// Returns where the record with this number is taken to start, at `first` or later. Whatever the
// bytes before a landmark look like, it's never passed over, or taken for a part of a header.
fn Finder.settle(edit self, likely: Size, first: Size, number: Int) -> Size {
  found = @allow_for_shift(likely, first, number)
  landmark = @landmarks.get(@landmarks.partition_point(offset => offset < first)) else return found
  if landmark < found + record_header_size { landmark } else { found }
}

// Counts the reasons to believe that one record gives way to the next at this offset.
fn Finder.signs(self, offset: Size, lead: Lead) -> Int {
  if offset == @file.size { return signs_needed }
  start = @start_at(offset) else return 0
  [
    lead.offsets.has(offset),
    start.number == lead.number,
    start.listed_size is not none,
    start.is_polygon,
    start.is_whole(),
  ].count(holds => holds)
}

// Where bytes were lost or gained, the sizes and the index all miss the next record alike. So if
// little shows that one starts at `likely`, a whole one with this number or a later one is looked
// for.
fn Finder.allow_for_shift(edit self, likely: Size, first: Size, number: Int) -> Size {
  next = @start_at(likely) else return likely
  is_numbered_shape = next.number == number and next.counted_sizes is not none
  if next.is_polygon or next.is_whole() or is_numbered_shape { return likely }

  @searched_to = max(@searched_to, first)
  while @start_at(@searched_to) is some(start) {
    if start.is_whole() and start.listed_size is not none { break }
    if start.is_whole() and start.number >= number {
      return if start.number <= max(number, @listed_sizes.size) { start.offset } else { likely }
    }

    @searched_to += word_size
  }

  likely
}

// Returns the offset of the next record, or of the end of the file.
fn Finder.offset_after(self, start: Start) -> Size {
  least_size = @least_size(start)
  var sizes = [Int(start.stated_size)] + (start.counted_sizes?.list() else [])
  sizes.retain(size => size >= least_size)
  lead = Lead { number: start.number + 1, offsets: sizes.map(size => start.end(size)) }

  // A wrong size may land on a later record, so a nearer one that's beyond doubt comes first.
  nearest = sizes.filter(size => @is_beyond_doubt(start, size)).min()
  if nearest is some(size) { return start.end(size) }

  // Failing that, the number is weighed first.
  best = lead.offsets.max_by(offset => (@is_in_sequence(offset, lead.number), @signs(offset, lead)))
  if best is some(offset) and @signs(offset, lead) >= signs_needed { return offset }

  certain_size = if start.is_whole() { start.stated_size } else { 0 }
  @scan(start.end(max(certain_size, least_size)), lead)
}

// No record starts among a polygon's measures, however much they look like a header.
fn Finder.least_size(self, start: Start) -> Int {
  [_, with_measures] = start.counted_sizes else return 0
  range = evident_measures(@file[start.end(0)..]) else return 0
  if range.low == 0.0 and range.high == 0.0 { 0 } else { with_measures }
}

// Whether what comes after this many bytes of the record shows more than coordinates do by chance.
fn Finder.is_beyond_doubt(self, start: Start, size: Int) -> Bool {
  if start.end(size) == @file.size { return start.counts_give(size) }
  next = @start_at(start.end(size)) else return false
  if next.counted_sizes is none { return false }
  has_next_number = next.number == start.number + 1
  if not start.counts_give(size) {
    return next.is_whole() and (has_next_number or next.is_polygon)
  }

  // An empty shape is just four zeros, so its size, the index or a run of numbers has to back it.
  next.is_polygon
    or next.is_whole()
    or next.listed_size == empty_size
    or next.listed_size == next.stated_size
    or (has_next_number and @is_in_sequence(next.end(empty_size), next.number + 1))
}

fn Finder.is_in_sequence(self, offset: Size, number: Int) -> Bool {
  offset == @file.size or @start_at(offset)?.number == number
}

fn Finder.scan(self, first: Size, lead: Lead) -> Size {
  for offset in first..@file.size by word_size {
    if @signs(offset, lead) >= signs_needed { return offset }
  }

  @file.size
}
