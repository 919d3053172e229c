// Settles which records the geometry holds, and whether the search can have made one up.
import ../assembly { record_header_size }
import ../header { header_size, size_at }
import ../records { Place, Record, are_in_order, least_record_size, size_with_header }
import ../search { search }
import ../shape { begins_as_polygon, empty_size, possible_sizes }

// Returns every record in the file's order, including any that the index leaves out.
pub fn find_records(geometry: [u8], index: [Place]) -> List<Record> {
  // The records lie in the file, have the numbers that it gives them, and don't overlap.
  claim every record in result {
    record.end() <= geometry.size and record.number == geometry.load_be32(record.place.offset)
  }

  claim are_in_order(result)

  claim if is_undisputed(geometry, index) {
    result.size == index.size
      and every at, record in result { record.place == index[at] and record.number == at + 1 }
      and every record in result { record.stated_size == record.place.size }
  }

  if undisputed_records(geometry, index) is some(records) { return records }
  found = search(geometry, index)
  if not may_be_made_up(geometry, index, found) { return found }

  // The index is overruled only if the records' own lengths account for every byte without it.
  own = search(geometry, [])
  has_right_lengths = own.all(record => record.stated_size == record.place.size)
  if has_right_lengths and size_with_header(own) == geometry.size { own } else { found }
}

// The index's records fill the file one after another, and each has its number and its length.
pub spec fn is_undisputed(geometry: [u8], index: [Place]) -> Bool {
  offset_of(index, index.size) == geometry.size
    and every at in 0..index.size { is_borne_out(geometry, index, at) }
}

spec fn is_borne_out(geometry: [u8], index: [Place], at: Int) -> Bool {
  place = index.get(at) else return false
  place.offset == offset_of(index, at)
    and place.offset + 8 + place.size <= geometry.size
    and geometry.load_be32(place.offset) == at + 1
    and 2 * geometry.load_be32(place.offset + 4) == place.size
}

spec fn offset_of(index: [Place], at: Int) -> Int {
  if index.get(at - 1) is some(before) { before.offset + 8 + before.size } else { 100 }
}

// Returns none unless the index, the numbers and the lengths agree on the whole file. Then what's
// in a damaged shape can't be taken for a record.
fn undisputed_records(geometry: [u8], index: [Place]) -> List<Record>? {
  claim (result is not none) == is_undisputed(geometry, index)
  claim if result is some(records) {
    are_in_order(records)
      and records.size == index.size
      and every at, record in records { record.place == index[at] and record.number == at + 1 }
      and every record in records { record.stated_size == record.place.size }
  }

  var records = List<Record>(), next = header_size
  for at, place in index {
    invariant records.size == at and next == offset_of(index, at) and are_in_order(records)

    if place.offset != next { return none }
    next += record_header_size + place.size
    if next > geometry.size
        or geometry.load_be32(place.offset) != at + 1
        or size_at(geometry, place.offset + 4) != place.size {
      return none
    }

    records.push(Record { place, number: at + 1, stated_size: place.size })
  }

  if next == geometry.size { records } else { none }
}

// Any twelve zeros read as an empty shape's record, so an entry that leads to padding or to
// measures can make one up. Where only the index shows a record, all else has to fit.
pub fn may_be_made_up(geometry: [u8], index: [Place], found: [Record]) -> Bool {
  claim if every at, record in found { record.number == at + 1 } { not result }

  unmarked = List.filled_by(found.size, at => is_unmarked(geometry, index, found, at))
  if not unmarked.has(true) { return false }
  if not describes(index, found) { return true }

  // A wipe may have taken the number of a record that's otherwise whole.
  first = if found[0].number == 0 and not unmarked[0] { 0 } else { 1 }
  is_numbered = every at, record in found {
    unmarked[at] or record.number == first + at or record.number == 0
  }

  for at, record in found {
    if not unmarked[at] { continue }
    if record.place.end() != (found.get(at + 1)?.place.offset else geometry.size) { return true }

    measures = found.get(at - 1).map(before => lost_measures(before, geometry)) else []
    is_doubtful = if record.place.size == empty_size {
      // A polygon with no points has just a range, which real headers can match by chance.
      measures.size >= 2 * least_record_size and measures.all(byte => byte == 0)
    } else {
      // An index fits shapes of one size even if they've all moved up, but their numbers don't.
      not (measures.is_empty() and is_numbered)
    }

    if is_doubtful { return true }
  }

  false
}

// Each record has its own entry, with its true length or the one in its header.
fn describes(index: [Place], found: [Record]) -> Bool {
  index.size == found.size and every at, record in found {
    index[at] == record.place or index[at] == Place { ..record.place, size: record.stated_size }
  }
}

// Neither its length, its type nor its number shows that a record starts here.
fn is_unmarked(geometry: [u8], index: [Place], found: [Record], at: Int) -> Bool {
  record = found[at]
  (record.stated_size != record.place.size or record.stated_size == 0)
    and not begins_as_polygon(record.place.content(geometry))
    and record.number != at + 1
    and found.get(at - 1)?.number != record.number - 1
    and index.get(record.number - 1)?.offset != record.place.offset
}

// Returns the bytes that the record's length and its counts both give it, but the search didn't.
fn lost_measures(record: Record, geometry: [u8]) -> [u8] {
  from geometry

  rest = geometry[record.place.offset + record_header_size..]
  is_whole = possible_sizes(rest) is some(sizes) and sizes.has(record.stated_size)
  if is_whole and record.stated_size > record.place.size {
    rest[record.place.size..record.stated_size]
  } else {
    []
  }
}
