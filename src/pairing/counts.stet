// Whether the number of records that were found can be trusted.
import ../assembly { record_header_size }
import ../header { header_size, stated_file_size }
import ../pairing { Doubt }
import ../records { Place, Record, find_records, least_record_size, may_be_made_up }
import ../shape { empty_size }

// Why the records can't go one to a row. The sender may be asked for what a count says is missing,
// so it's only given if no record can have been made up or missed.
pub fn miscount(geometry: [u8], entries: [Place], in_file: [Record], row_count: Size) -> Doubt {
  is_misled = may_be_made_up(geometry, entries, in_file)
  shown = if is_misled { find_records(geometry, []) } else { copy in_file }

  is_sure =
    (is_own_index(geometry, entries) and not is_misled) or not may_be_miscounted(geometry, shown)
  if is_sure and shown.size != row_count {
    :counts_differ(shown.size, row_count)
  } else {
    :count_is_a_guess
  }
}

// As far as the geometry goes, each entry leads to its row's number. Then any other bytes were left
// by an edit or a cut.
fn is_own_index(geometry: [u8], entries: [Place]) -> Bool {
  entries.any(entry => entry.offset < geometry.size) and every row, entry in entries {
    if geometry.be32(entry.offset) is some(number) { number == row + 1 } else { true }
  }
}

// Whether a record that was found may be none, or there's room for one that was missed. Zeros after
// a record are padding, and if no length is wrong, what comes before the next number was left by an
// edit.
fn may_be_miscounted(geometry: [u8], found: [Record]) -> Bool {
  if found.any(record => record.place.size < empty_size or record.is_leftover(geometry)) {
    return true
  }

  start = found.first()?.place.offset else geometry.size
  if start - header_size >= least_record_size { return true }

  may_be_edited = found.all(record => record.stated_size == record.place.size)
  any at, record in found {
    next = found.get(at + 1)
    rest = geometry[record.counted_end(geometry)..next?.place.offset else geometry.size]
    is_left_over = may_be_edited
      and record.is_counted(geometry)
      and (rest.size < least_record_size or next?.number == record.number + 1)
    not is_left_over and rest.any(byte => byte != 0)
  }
}

// There are as many records as rows, but that can be chance: a record may have been lost along with
// some other row, or along with bytes that were taken for a record.
pub fn doubt_of_count(
  geometry: [u8],
  entries: [Place],
  paired: [Record],
  found_size: Int,
  stated_rows: Size,
) -> Doubt? {
  has_lost_rows = stated_rows > paired.size
  speaks_of_more = entries.size > paired.size or paired.any(record => record.number > paired.size)
  if stated_rows != paired.size and speaks_of_more { return :both_have_shrunk }
  if has_lost_rows and stated_file_size(geometry) > found_size { return :both_have_shrunk }

  // The numbers can vouch for the count, or the index, or a file that's all shapes.
  is_numbered = [0, 1].any(first => every row, record in paired { record.number == first + row })
  if is_numbered and not has_lost_rows and not skips_record_zero(geometry, paired) { return none }
  if paired.map(record => record.place) == entries { return none }
  is_all_shapes = found_size == geometry.size and paired.all(record => record.is_counted(geometry))
  has_right_lengths = paired.all(record => record.stated_size == record.place.size)
  if is_all_shapes and (has_right_lengths or not has_lost_rows) { none } else { :count_is_a_guess }
}

// If the file begins with an empty shape that's numbered 0 and was missed, the rest only seem to
// count from 1. With no length either, it would be just zeros.
fn skips_record_zero(geometry: [u8], paired: [Record]) -> Bool {
  first = paired.first() else return false
  skipped = geometry[header_size..first.place.offset]
  skipped.be32(0) == 0 and skipped.be32(4) != 0 and skipped.le32(record_header_size) == 0
}
