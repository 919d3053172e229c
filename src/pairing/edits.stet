// The signs that a row would get an older copy of an edited shape. An editor puts a shape that has
// grown at the end of the geometry, points the index at it, and leaves the old record behind.
import ../assembly { record_header_size }
import ../header { size_at, stated_file_size, word_size }
import ../records { Place, Record, next_offset }
import ../shape { begins_as_polygon, empty_size }

// If the end of the file is lost, the records that were replaced there are still to be found. The
// index shows that by leading into the part that the header still counts, and by being right about
// all that comes before the cut.
pub fn has_lost_edits(geometry: [u8], entries: [Place], paired: [Record]) -> Bool {
  claim if result {
    any row, record in paired { entries.get(row) != record.place }
  }

  if entries.size != paired.size { return false }
  last = paired.last() else return false

  var leads_past_cut = false
  for row, record in paired {
    entry = entries[row]
    if entry.offset == record.place.offset {
      if entry.size != record.place.size and record != last { return false }
    } else if entry.offset >= last.end_by_length()
        and geometry.size < entry.end() <= stated_file_size(geometry) {
      leads_past_cut = true
    } else {
      return false
    }
  }

  leads_past_cut
}

// An editor never puts a shape's new record before its old one. So if one that would be left out
// comes after the one that's kept, the index is from before the edit.
pub fn lowest_with_later_record(geometry: [u8], in_file: [Record], paired: [Record]) -> Int? {
  claim if in_file != paired {
    every record in in_file {
      if is_surely_a_record(record, geometry)
          and paired.get(record.number - 1) is some(kept)
          and kept.place.offset < record.place.offset {
        result is some(lowest) and lowest <= record.number
      }
    }
  }

  claim if in_file == paired and overlooked_records(geometry, in_file).is_empty() { result is none }

  var copies = overlooked_records(geometry, in_file)

  // If every record keeps its place, none is a copy of another, whatever their numbers are.
  if in_file != paired {
    copies += in_file.filter(record => not record.is_leftover(geometry))
  }

  later = copies.filter(record => {
    paired.get(record.number - 1) is some(kept) and kept.place.offset < record.place.offset
  })

  later.map(record => record.number).min()
}

// Its length is right, or it has a polygon's type. What an edit leaves behind may have just a
// number that makes it look like a record.
pub spec fn is_surely_a_record(record: Record, geometry: [u8]) -> Bool {
  record.stated_size == record.place.size
    or (record.place.size >= 4 and geometry.le32(record.place.offset + 8) is some(5 | 15 | 25))
}

// A record that the index doesn't list can be missed, if it's cut off or comes after what an edit
// left behind. This tries every offset that's no certain part of a record that was found.
fn overlooked_records(geometry: [u8], found: [Record]) -> List<Record> {
  // There's no room for one if the records have their right lengths and fill the file.
  claim if every at, record in found {
    record.stated_size == record.place.size
      and record.end() == (found.get(at + 1)?.place.offset else geometry.size)
  } {
    result.is_empty()
  }

  var overlooked = List<Record>()
  for at, record in found {
    next = next_offset(found, at, geometry.size)
    for offset in record.certain_end(geometry)..next by word_size {
      has_number = geometry.be32(offset) is some(number) and 1 <= number <= found.size
      if has_number and evident_record(geometry, offset, next) is some(other) {
        overlooked.push(other)
      }
    }
  }

  overlooked
}

// Returns none unless a record starts here whose length agrees with its counts or reaches just to
// `next`, or a polygon's record that's cut off in a part of the file that the header still counts.
fn evident_record(geometry: [u8], offset: Size, next: Size) -> Record? {
  rest = try geometry.slice(offset + record_header_size, geometry.size)
  stated = Place { offset, size: size_at(geometry, offset + 4) }
  record = Record {
    place: Place { offset, size: min(stated.size, rest.size) },
    number: geometry.load_be32(offset),
    stated_size: stated.size,
  }

  is_evident = if stated.size <= rest.size {
    record.is_counted(geometry) or (stated.size >= empty_size and stated.end() == next)
  } else {
    begins_as_polygon(rest) and stated.end() <= stated_file_size(geometry)
  }

  if is_evident { record } else { none }
}

// The first shape to grow after the geometry was copied got its new record just where that copy
// ends. An entry that leads anywhere else can't be told from a damaged one.
pub fn row_with_missing_edit(entries: [Place], paired: [Record], file_size: Size) -> Size? {
  claim if result is some(row) { lists_missing_edit(entries, paired, file_size, row) }
  claim every row in 0..entries.size {
    if lists_missing_edit(entries, paired, file_size, row) {
      result is some(lowest) and lowest <= row
    }
  }

  if entries.size != paired.size { return none }
  for row, entry in entries {
    if entry.offset < file_size and entry.offset != paired[row].place.offset { return none }
  }

  entries.find_where(entry => entry.offset == file_size)
}

// The index has an entry for each row, this one starts where the file ends, and every one that
// starts before that leads to its own row's record.
pub spec fn lists_missing_edit(
  entries: [Place],
  paired: [Record],
  file_size: Int,
  row: Int,
) -> Bool {
  entries.size == paired.size
    and entries.get(row)?.offset == file_size
    and every at, entry in entries {
      if entry.offset < file_size { entry.offset == paired[at].place.offset }
    }
}
