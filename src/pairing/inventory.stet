// Settles which records the geometry holds, and whether the search can have made one up.
import ../assembly { record_header_size }
import ../header { header_size, size_at }
import ../records { Place, Record, are_in_order, least_record_size, next_offset, size_with_header }
import ../search { search }
import ../shape { begins_as_polygon, empty_size, possible_sizes }

pub data Inventory {
  records: List<Record>,  // in the file's order, including any that the index leaves out
  may_be_made_up: Bool,   // whether the index may have led the search to one that isn't there
}

pub fn find_records(geometry: [u8], index: [Place]) -> Inventory {
  // The records lie in the file, have the numbers that it gives them, and don't overlap.
  claim every record in result.records {
    record.end() <= geometry.size and record.number == geometry.load_be32(record.place.offset)
  }

  claim are_in_order(result.records)

  claim if is_undisputed(geometry, index) {
    result.records.size == index.size
      and every at, record in result.records {
        record.place == index[at] and record.number == at + 1
      }
      and every record in result.records { record.stated_size == record.place.size }
      and not result.may_be_made_up
  }

  if undisputed_records(geometry, index) is some(records) {
    return Inventory { records, may_be_made_up: false }
  }

  found = judged(geometry, index, search(geometry, index))
  if not found.may_be_made_up { return found }

  // The index is overruled only if the records' own lengths account for every byte without it.
  own = search(geometry, [])
  has_right_lengths = own.all(record => record.has_right_length())
  if has_right_lengths and size_with_header(own) == geometry.size {
    judged(geometry, index, own)
  } else {
    found
  }
}

fn judged(geometry: [u8], index: [Place], take records: List<Record>) -> Inventory {
  Inventory { may_be_made_up: has_doubtful_record(geometry, index, records), records }
}

// The index's records fill the file one after another, and each has its number and its length.
pub spec fn is_undisputed(geometry: [u8], index: [Place]) -> Bool {
  offset_of(index, index.size) == geometry.size
    and every at in 0..index.size { is_borne_out(geometry, index, at) }
}

spec fn is_borne_out(geometry: [u8], index: [Place], at: Int) -> Bool {
  place = index.get(at) else return false
  place.offset == offset_of(index, at)
    and place.offset + 8 + place.size <= geometry.size
    and geometry.load_be32(place.offset) == at + 1
    and 2 * geometry.load_be32(place.offset + 4) == place.size
}

spec fn offset_of(index: [Place], at: Int) -> Int {
  if index.get(at - 1) is some(before) { before.offset + 8 + before.size } else { 100 }
}

// Returns none unless the index, the numbers and the lengths agree on the whole file. Then what's
// in a damaged shape can't be taken for a record.
fn undisputed_records(geometry: [u8], index: [Place]) -> List<Record>? {
  claim (result is not none) == is_undisputed(geometry, index)
  claim if result is some(records) {
    are_in_order(records)
      and records.size == index.size
      and every at, record in records { record.place == index[at] and record.number == at + 1 }
      and every record in records { record.stated_size == record.place.size }
  }

  var records = List<Record>(), next = header_size
  for at, place in index {
    invariant records.size == at and next == offset_of(index, at) and are_in_order(records)

    if place.offset != next { return none }
    next += record_header_size + place.size
    if next > geometry.size
        or geometry.load_be32(place.offset) != at + 1
        or size_at(geometry, place.offset + 4) != place.size {
      return none
    }

    records.push(Record { place, number: at + 1, stated_size: place.size })
  }

  if next == geometry.size { records } else { none }
}

// Any twelve zeros read as an empty shape's record, so an entry that leads to padding or to
// measures can make one up. Where only the index shows a record, all else has to fit.
fn has_doubtful_record(geometry: [u8], index: [Place], found: [Record]) -> Bool {
  claim if every at, record in found { record.number == at + 1 } { not result }

  unmarked = List.filled_by(found.size, at => is_unmarked(geometry, index, found, at))
  if not unmarked.has(true) { return false }
  if not describes(index, found) { return true }

  is_numbered = are_the_rest_numbered(found, unmarked)
  any at in 0..found.size {
    unmarked[at] and not fits_its_place(geometry, found, at, is_numbered)
  }
}

// Neither its length, its type nor its number shows that a record starts here.
fn is_unmarked(geometry: [u8], index: [Place], found: [Record], at: Int) -> Bool {
  record = found[at]
  (not record.has_right_length() or record.stated_size == 0)
    and not begins_as_polygon(record.place.content(geometry))
    and record.number != at + 1
    and found.get(at - 1)?.number != record.number - 1
    and index.get(record.number - 1)?.offset != record.place.offset
}

// Each record has its own entry, with its true length or the one in its header.
fn describes(index: [Place], found: [Record]) -> Bool {
  index.size == found.size and every at, record in found {
    index[at] == record.place or index[at] == Place { ..record.place, size: record.stated_size }
  }
}

// Whether the marked records count up from 1, or from a first one's 0. A wipe may have taken the
// number of a record that's otherwise whole, so any other 0 is passed over.
fn are_the_rest_numbered(found: [Record], unmarked: [Bool]) -> Bool {
  first = if found[0].number == 0 and not unmarked[0] { 0 } else { 1 }
  every at, record in found {
    unmarked[at] or record.number == first + at or record.number == 0
  }
}

// Whether the unmarked record at this position fills its gap, and has no better explanation.
fn fits_its_place(geometry: [u8], found: [Record], at: Int, is_numbered: Bool) -> Bool {
  place = found[at].place
  if place.end() != next_offset(found, at, geometry.size) { return false }

  measures = found.get(at - 1).map(before => lost_measures(before, geometry)) else []
  if place.size == empty_size { return not could_pass_for_empty_shapes(measures) }

  // This would be a wiped polygon. An index fits shapes of one size even if they've all moved up,
  // but their numbers don't.
  measures.is_empty() and is_numbered
}

// A polygon with no points has just a range, which real headers can match by chance. So it takes
// more than that, and the least that has a measure in it is as long as two empty shapes.
fn could_pass_for_empty_shapes(measures: [u8]) -> Bool {
  measures.size >= 2 * least_record_size and measures.all(byte => byte == 0)
}

// Returns the bytes that the record's length and its counts both give it, but the search didn't.
fn lost_measures(record: Record, geometry: [u8]) -> [u8] {
  from geometry

  rest = geometry[record.place.offset + record_header_size..]
  is_whole = possible_sizes(rest) is some(sizes) and sizes.has(record.stated_size)
  if is_whole and record.stated_size > record.place.size {
    rest[record.place.size..record.stated_size]
  } else {
    []
  }
}
