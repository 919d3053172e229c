// Whether the number of records that were found can be trusted.
import ../assembly { record_header_size }
import ../header { header_size, stated_file_size }
import ../records { Place, Record, least_record_size }
import ../shape { empty_size }
import ./inventory { Inventory, find_records }

// Returns how many records the file has, unless one can have been made up or missed.
pub fn sure_count(geometry: [u8], entries: [Place], found: Inventory) -> Size? {
  if not found.may_be_made_up and is_own_index(geometry, entries) { return found.records.size }

  // If the index may have misled the search, the count has to be sure without it.
  shown = if found.may_be_made_up { find_records(geometry, []).records } else { copy found.records }
  if may_be_miscounted(geometry, shown) { none } else { shown.size }
}

// As far as the geometry goes, each entry leads to its row's number. Then any other bytes were left
// by an edit or a cut.
fn is_own_index(geometry: [u8], entries: [Place]) -> Bool {
  entries.any(entry => entry.offset < geometry.size) and every row, entry in entries {
    if geometry.be32(entry.offset) is some(number) { number == row + 1 } else { true }
  }
}

// Whether a record that was found may be none, or there's room for one that was missed. Zeros after
// a record are padding, and if no length is wrong, what comes before the next number was left by an
// edit.
fn may_be_miscounted(geometry: [u8], found: [Record]) -> Bool {
  if found.any(record => record.place.size < empty_size or record.is_leftover(geometry)) {
    return true
  }

  start = found.first()?.place.offset else geometry.size
  if start - header_size >= least_record_size { return true }

  may_be_edited = found.all(record => record.has_right_length())
  any at, record in found {
    next = found.get(at + 1)
    rest = geometry[record.end_by_counts(geometry)..next?.place.offset else geometry.size]
    is_left_over = may_be_edited
      and record.is_counted(geometry)
      and (rest.size < least_record_size or next?.number == record.number + 1)
    not is_left_over and rest.any(byte => byte != 0)
  }
}

// There are as many records as rows, but a record may have been lost along with some other row.
// `found_size` is the part of the geometry that its header and all of its records take up.
pub fn have_both_shrunk(
  geometry: [u8],
  entries: [Place],
  paired: [Record],
  found_size: Int,
  stated_rows: Size,
) -> Bool {
  speaks_of_more = entries.size > paired.size or paired.any(record => record.number > paired.size)
  has_lost_bytes = stated_file_size(geometry) > found_size
  (stated_rows != paired.size and speaks_of_more) or (stated_rows > paired.size and has_lost_bytes)
}

// Equal counts are also chance if one record was missed, and other bytes were taken for one. Any of
// three things rules that out: the numbers, the index, or a file that's all shapes. If the table
// has lost rows, the numbers aren't enough, and the shapes need their right lengths too.
pub fn is_count_vouched_for(
  geometry: [u8],
  entries: [Place],
  paired: [Record],
  found_size: Int,
  stated_rows: Size,
) -> Bool {
  has_lost_rows = stated_rows > paired.size
  if not has_lost_rows and are_numbered_from_the_start(geometry, paired) { return true }
  if paired.map(record => record.place) == entries { return true }

  is_all_shapes = found_size == geometry.size and paired.all(record => record.is_counted(geometry))
  is_all_shapes and (not has_lost_rows or paired.all(record => record.has_right_length()))
}

// Writers count from 1 or from 0. A gap in the numbers shows any record that was missed, except one
// numbered 0, so the bytes before the first have to be looked at too.
fn are_numbered_from_the_start(geometry: [u8], paired: [Record]) -> Bool {
  first = paired.first() else return true
  [0, 1].any(start => every row, record in paired { record.number == start + row })
    and not begins_as_empty_record_zero(geometry[header_size..first.place.offset])
}

// Its length may be wrong. But if that's 0 too, it's just zeros, as padding is.
fn begins_as_empty_record_zero(bytes: [u8]) -> Bool {
  bytes.be32(0) == 0 and bytes.be32(4) != 0 and bytes.le32(record_header_size) == 0
}
