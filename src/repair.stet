// Checks a shapefile's three files against each other, and makes a consistent set from them.
import ./assembly { assemble, index_entry_size, leads_to, record_header_size, states_its_size }
import ./attributes { repair_table, stated_row_count }
import ./extent { Reach }
import ./format { is_made_from, listed_shape }
import ./header { Header, header_size, stated_file_size }
import ./pairing { Doubt }
import ./pairing/order { decide_order }
import ./records {
  Place, Record, are_in_order, find_records, is_undisputed, may_be_made_up, may_be_miscounted,
  overlooked_records, read_index, size_with_header,
}
import ./report { Report }
import ./shape { Kind, kind_of }
import ./shape_repair { repair_shape }

pub data Outcome { geometry: List<u8>, index: List<u8>, table: List<u8>, report: Report }

pub fn repair_set(geometry: [u8], index: [u8]?, table: [u8]) -> Outcome {
  // The new index has an entry for each row that the new table counts.
  claim if succeeds { result.index.size == 100 + 8 * result.table.load_le32(4) }

  // Each new header has its own file's length.
  claim if succeeds {
    states_its_size(result.geometry) and states_its_size(result.index)
  }

  // The rows are the delivered ones, in their order.
  claim if succeeds {
    result.table.size == table.size and every at in 12..table.size { result.table[at] == table[at] }
  }

  // Entry n leads to record number n, whose shape is made from the record paired with row n.
  claim if succeeds {
    records_by_row(
      geometry,
      read_index(index else []),
      find_records(geometry, read_index(index else [])),
      result.table.load_le32(4),
    ) returns paired
      and every row, record in paired {
        has_shape_from(result, row, geometry[record.place.offset + 8..][..record.place.size])
      }
  }

  // If the delivered index, numbers and lengths agree, every row keeps the shape that a map showed
  // for it, whatever is in the shapes.
  claim if succeeds and index is some(bytes) and is_undisputed(geometry, read_index(bytes)) {
    result.table.load_le32(4) == read_index(bytes).size and every row in 0..read_index(bytes).size {
      has_shape_from(result, row, listed_shape(bytes, geometry, row))
    }
  }

  var found = Report {}
  stated = Header.read(geometry)
  rows = repair_table(table, edit found)
  entries = read_index(index else [])
  paired = paired_records(geometry, entries, rows.row_count, stated_row_count(table), edit found)

  kind =
    true_kind(stated.kind, paired.filter_map(record => kind_of(record.place.content(geometry))))
  var shapes = List<List<u8>>(), reach = Reach {}
  for row, record in paired {
    invariant shapes.size == row

    // Each shape so far is made from its own row's record.
    invariant every done in 0..row {
      is_made_from(
        shapes[done],
        geometry[paired[done].place.offset + 8..][..paired[done].place.size],
      )
    }

    report_record_header(record, row + 1, edit found)
    repaired = repair_shape(record.place.content(geometry), kind, row + 1, edit found)

    // A shape that can't be read could be anywhere in the old box.
    reach = reach.union(repaired.reach else stated.extent.reach())
    shapes.push(repaired.content)
  }

  heading = Header { kind, extent: stated.extent.fitted_to(reach) }
  heading.report_differences(geometry, "geometry", edit found)
  if index is some(bytes) and bytes.size >= header_size {
    heading.report_differences(bytes, "index", edit found)
    report_entries(entries, bytes.size, paired, edit found)
  } else {
    found.add(
      :fixable,
      if index is none { "index: it's missing" } else { "index: it's cut off in its header" },
    )
  }

  files = assemble(heading, shapes)
  prove every row in 0..shapes.size {
    listed_shape(files.index, files.geometry, row) == shapes[row]
  }

  Outcome { geometry: files.geometry, index: files.index, table: rows.bytes, report: found }
}

spec fn has_shape_from(outcome: Outcome, row: Int, delivered: [u8]) -> Bool {
  written = listed_shape(outcome.index, outcome.geometry, row)
  leads_to(outcome.index, outcome.geometry, row, written) and is_made_from(written, delivered)
}

// Returns the record for each row, and reports what else the file holds.
fn paired_records(
  geometry: [u8],
  entries: [Place],
  row_count: Size,
  stated_rows: Size,
  edit found: Report,
) -> List<Record> {
  claim if succeeds {
    result == records_by_row(geometry, entries, find_records(geometry, entries), row_count)
  }

  // If the three files agree with each other, the pairing is never in doubt.
  claim if is_undisputed(geometry, entries)
      and entries.size == row_count
      and stated_rows == row_count {
    succeeds
  }

  // A record is only left out in favor of one that comes later in the file.
  claim if succeeds {
    every record in find_records(geometry, entries) {
      if is_surely_a_record(record, geometry) and not result.has(record) {
        any kept in result {
          kept.number == record.number and kept.place.offset > record.place.offset
        }
      }
    }
  }

  // An index that shows an edit which the geometry lacks is never rebuilt.
  claim if succeeds {
    every row in 0..entries.size { not lists_missing_edit(entries, result, geometry.size, row) }
  }

  in_file = find_records(geometry, entries)
  paired = records_by_row(geometry, entries, in_file, row_count)

  found_size = size_with_header(in_file)
  if doubt_of_count(geometry, entries, paired, found_size, stated_rows) is some(doubt) {
    fail doubt
  }

  if has_lost_edits(geometry, entries, paired) { fail Doubt.edits_are_lost }
  if may_be_made_up(geometry, entries, in_file) {
    fail miscount(geometry, entries, in_file, row_count)
  }

  if lowest_with_later_record(geometry, in_file, paired) is some(shape) {
    fail Doubt.has_later_record(shape)
  }

  if row_with_missing_edit(entries, paired, geometry.size) is some(row) {
    fail Doubt.lacks_listed_edit(row + 1)
  }

  if not paired.map(record => record.place.offset).is_sorted() {
    found.add(:fixable, "geometry: its records aren't in the order of their numbers")
  }

  if in_file.size > paired.size {
    copies = (in_file.size - paired.size).with_noun("record", "records")
    found.add(:fixable, "geometry: it still holds {copies} that the index has replaced")
  }

  dead_bytes = geometry.size - found_size
  if dead_bytes > 0 {
    found.add(
      :fixable,
      "geometry: it has {dead_bytes.with_noun("byte", "bytes")} outside any record",
    )
  }

  paired
}

// Its length is right, or it has a polygon's type. What an edit leaves behind may have just a
// number that makes it look like a record.
spec fn is_surely_a_record(record: Record, geometry: [u8]) -> Bool {
  record.stated_size == record.place.size
    or (record.place.size >= 4 and geometry.le32(record.place.offset + 8) is some(5 | 15 | 25))
}

// The index has an entry for each row, this one starts where the file ends, and every one that
// starts before that leads to its own row's record.
spec fn lists_missing_edit(entries: [Place], paired: [Record], file_size: Int, row: Int) -> Bool {
  entries.size == paired.size
    and entries.get(row)?.offset == file_size
    and every at, entry in entries {
      if entry.offset < file_size { entry.offset == paired[at].place.offset }
    }
}

// Puts the records that were found in the order of their rows, and fails if that order is in doubt.
fn records_by_row(
  geometry: [u8],
  entries: [Place],
  in_file: [Record],
  row_count: Size,
) -> List<Record> {
  proved require are_in_order(in_file)

  claim if succeeds {
    result.size == row_count and every record in result { in_file.has(record) }
  }

  // No two rows get the same record.
  claim if succeeds {
    every row in 0..row_count {
      every other in 0..row { result[row].place.offset != result[other].place.offset }
    }
  }

  // Either every record keeps its place, or the index and the numbers agree on every row's record,
  // and any that's left out has a row's number.
  claim if succeeds and result != in_file {
    entries.size == row_count
      and every row, record in result {
        record.place.offset == entries[row].offset and record.number == row + 1
      }
      and every record in in_file { 1 <= record.number <= row_count }
  }

  // Where the index and a record's number agree on its row, it goes to that row.
  claim if succeeds {
    every row, entry in entries {
      every record in in_file {
        if record.place.offset == entry.offset and record.number == row + 1 {
          row < row_count and result[row] == record
        }
      }
    }
  }

  // Two entries that lead to each other's records are followed, or the set is refused.
  claim if succeeds {
    every a in 0..min(entries.size, in_file.size) {
      every b in 0..a {
        if entries[a].offset == in_file[b].place.offset
            and entries[b].offset == in_file[a].place.offset {
          a < row_count and result[a] == in_file[b] and result[b] == in_file[a]
        }
      }
    }
  }

  // If the index follows the file, so do the rows.
  claim if in_file.size == entries.size
      and every at, entry in entries { in_file[at].place.offset == entry.offset } {
    if row_count == entries.size { succeeds and result == in_file } else { fails }
  }

  listed = entries.map(entry => position_at(entry.offset, in_file))
  match decide_order(in_file.map(record => record.number), listed, row_count) {
    :decided(positions) => positions.map(position => in_file[position])
    :counts_differ => fail miscount(geometry, entries, in_file, row_count)
    :numbers_disagree => fail Doubt.numbers_disagree
    :index_disagrees => fail Doubt.index_disagrees
  }
}

// Why the records can't go one to a row. The sender may be asked for what a count says is missing,
// so it's only given if no record can have been made up or missed.
fn miscount(geometry: [u8], entries: [Place], in_file: [Record], row_count: Size) -> Doubt {
  is_misled = may_be_made_up(geometry, entries, in_file)
  shown = if is_misled { find_records(geometry, []) } else { copy in_file }

  is_sure =
    (is_own_index(geometry, entries) and not is_misled) or not may_be_miscounted(geometry, shown)
  if is_sure and shown.size != row_count {
    :counts_differ(shown.size, row_count)
  } else {
    :count_is_a_guess
  }
}

// As far as the geometry goes, each entry leads to its row's number. Then any other bytes were left
// by an edit or a cut.
fn is_own_index(geometry: [u8], entries: [Place]) -> Bool {
  entries.any(entry => entry.offset < geometry.size) and every row, entry in entries {
    if geometry.be32(entry.offset) is some(number) { number == row + 1 } else { true }
  }
}

// There are as many records as rows, but that can be chance: a record may have been lost along with
// some other row, or along with bytes that were taken for a record.
fn doubt_of_count(
  geometry: [u8],
  entries: [Place],
  paired: [Record],
  found_size: Int,
  stated_rows: Size,
) -> Doubt? {
  has_lost_rows = stated_rows > paired.size
  speaks_of_more = entries.size > paired.size or paired.any(record => record.number > paired.size)
  if stated_rows != paired.size and speaks_of_more { return :both_have_shrunk }
  if has_lost_rows and stated_file_size(geometry) > found_size { return :both_have_shrunk }

  // The numbers can vouch for the count, or the index, or a file that's all shapes.
  is_numbered = [0, 1].any(first => every row, record in paired { record.number == first + row })
  if is_numbered and not has_lost_rows and not skips_record_zero(geometry, paired) { return none }
  if paired.map(record => record.place) == entries { return none }
  is_all_shapes = found_size == geometry.size and paired.all(record => record.is_counted(geometry))
  has_right_lengths = paired.all(record => record.stated_size == record.place.size)
  if is_all_shapes and (has_right_lengths or not has_lost_rows) { none } else { :count_is_a_guess }
}

// If the file begins with an empty shape that's numbered 0 and was missed, the rest only seem to
// count from 1. With no length either, it would be just zeros.
fn skips_record_zero(geometry: [u8], paired: [Record]) -> Bool {
  first = paired.first() else return false
  skipped = geometry[header_size..first.place.offset]
  skipped.be32(0) == 0 and skipped.be32(4) != 0 and skipped.le32(record_header_size) == 0
}

// An editor adds a shape that has grown at the end of the file. If that end is lost, the record
// that it replaced is still there to be found. The index shows that by leading into the part that
// the header still counts, and by being right about all that comes before the cut.
fn has_lost_edits(geometry: [u8], entries: [Place], paired: [Record]) -> Bool {
  claim if result {
    any row, record in paired { entries.get(row) != record.place }
  }

  if entries.size != paired.size { return false }
  last = paired.last() else return false

  // What's left of the lost records may have been taken for the last one's measures.
  last_end = Place { ..last.place, size: min(last.place.size, last.stated_size) }.end()
  var leads_past_cut = false
  for row, record in paired {
    entry = entries[row]
    if entry.offset == record.place.offset {
      if entry.size != record.place.size and record != last { return false }
    } else if entry.offset >= last_end
        and geometry.size < entry.end() <= stated_file_size(geometry) {
      leads_past_cut = true
    } else {
      return false
    }
  }

  leads_past_cut
}

// An editor never puts a shape's new record before its old one. So if one that would be left out
// comes after the one that's kept, the index is from before the edit.
fn lowest_with_later_record(geometry: [u8], in_file: [Record], paired: [Record]) -> Int? {
  claim if in_file != paired {
    every record in in_file {
      if is_surely_a_record(record, geometry)
          and paired.get(record.number - 1) is some(kept)
          and kept.place.offset < record.place.offset {
        result is some(lowest) and lowest <= record.number
      }
    }
  }

  claim if in_file == paired and overlooked_records(geometry, in_file).is_empty() { result is none }

  var copies = overlooked_records(geometry, in_file)

  // If every record keeps its place, none is a copy of another, whatever their numbers are.
  if in_file != paired {
    copies += in_file.filter(record => not record.is_leftover(geometry))
  }

  later = copies.filter(record => {
    paired.get(record.number - 1) is some(kept) and kept.place.offset < record.place.offset
  })

  later.map(record => record.number).min()
}

// The first shape to grow after the geometry was copied got its new record just where that copy
// ends. An entry that leads anywhere else can't be told from a damaged one.
fn row_with_missing_edit(entries: [Place], paired: [Record], file_size: Size) -> Size? {
  claim if result is some(row) { lists_missing_edit(entries, paired, file_size, row) }
  claim every row in 0..entries.size {
    if lists_missing_edit(entries, paired, file_size, row) {
      result is some(lowest) and lowest <= row
    }
  }

  if entries.size != paired.size { return none }
  for row, entry in entries {
    if entry.offset < file_size and entry.offset != paired[row].place.offset { return none }
  }

  entries.find_where(entry => entry.offset == file_size)
}

// Returns none if no record starts at this offset.
fn position_at(offset: Size, in_file: [Record]) -> Size? {
  proved require are_in_order(in_file)
  claim if result is some(position) { position < in_file.size }
  claim every position, record in in_file {
    (result == position) == (record.place.offset == offset)
  }

  position = in_file.partition_point(record => record.place.offset < offset)
  if in_file.get(position)?.place.offset == offset { position } else { none }
}

// The header is overruled only if none of the polygons agrees with it.
pub fn true_kind(stated: Kind, kinds: [Kind]) -> Kind {
  if kinds.is_empty() or kinds.has(stated) { stated } else { kinds[0] }
}

fn report_record_header(record: Record, number: Int, edit found: Report) {
  if record.number != number {
    found.add(:fixable, "shape {number}: its record is numbered {record.number}")
  }

  if record.stated_size != record.place.size {
    found.add(
      :fixable,
      "shape {number}: it has {record.place.size} bytes, but its record says {record.stated_size}",
    )
  }
}

fn report_entries(entries: [Place], index_size: Size, paired: [Record], edit found: Report) {
  right_size = header_size + index_entry_size * paired.size
  if index_size != right_size {
    found.add(:fixable, "index: it has {index_size} bytes, but its shapes call for {right_size}")
  }

  for row, record in paired {
    entry = entries.get(row) else break
    if entry != record.place {
      field = if entry.offset != record.place.offset { "offset" } else { "length" }
      found.add(:fixable, "index: it has the wrong {field} for shape {row + 1}")
    }
  }
}
