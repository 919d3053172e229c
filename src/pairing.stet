// Decides which record goes with each row of the table, or refuses the set. Every such refusal is
// made in this file. The modules in pairing/ only answer its questions.
import ./pairing/counts { have_both_shrunk, is_count_vouched_for, sure_count }
import ./pairing/edits {
  has_lost_edits, is_surely_a_record, lists_missing_edit, lowest_with_later_record,
  row_with_missing_edit,
}
import ./pairing/inventory { Inventory, find_records, is_undisputed }
import ./pairing/order { decide_order }
import ./records { Place, Record, are_in_order, size_with_header }

// Why no pairing can be trusted.
pub type Doubt =
  | counts_differ(shapes: Size, rows: Size)
  | index_disagrees
  | numbers_disagree
  | both_have_shrunk
  | count_is_a_guess
  | edits_are_lost
  | has_later_record(shape: Int)
  | lacks_listed_edit(shape: Int)

pub fn Doubt.description(self) -> Text {
  match self {
    :counts_differ(shapes, rows) => "the geometry has {shapes.with_noun("shape", "shapes")}, but the table has {rows.with_noun("row", "rows")}"
    :index_disagrees => "the index and the geometry put the shapes in different orders"
    :numbers_disagree =>
      "the shapes are numbered out of order, and there's no sound index to settle it"
    :both_have_shrunk =>
      "rows and shapes have both been lost, and they may not have belonged together"
    :count_is_a_guess => "the geometry is too damaged to be sure how many shapes it has"
    :edits_are_lost => "the geometry is cut short, and has only an older copy of an edited shape"
    :has_later_record(shape) =>
      "shape {shape} has a later record than the one that the index leads to"
    :lacks_listed_edit(shape) =>
      "the index lists an edit of shape {shape} that the geometry doesn't have"
  }
}

pub data Pairing {
  records: List<Record>,  // one for each row
  replaced_count: Int,    // how many other records the file holds, which are older copies
  dead_bytes: Int,        // how many of its bytes are outside any record
}

// `stated_rows` is the count in the table's header, before that was corrected to `row_count`.
pub fn pair_with_rows(
  geometry: [u8],
  entries: [Place],
  row_count: Size,
  stated_rows: Size,
) -> Pairing {
  claim if succeeds {
    result.records == records_by_row(geometry, entries, find_records(geometry, entries), row_count)
  }

  // If the three files agree with each other, the pairing is never in doubt.
  claim if is_undisputed(geometry, entries)
      and entries.size == row_count
      and stated_rows == row_count {
    succeeds
  }

  // A record is only left out in favor of one that comes later in the file.
  claim if succeeds {
    every record in find_records(geometry, entries).records {
      if is_surely_a_record(record, geometry) and not result.records.has(record) {
        any kept in result.records {
          kept.number == record.number and kept.place.offset > record.place.offset
        }
      }
    }
  }

  // An index that shows an edit which the geometry lacks is never rebuilt.
  claim if succeeds {
    every row in 0..entries.size {
      not lists_missing_edit(entries, result.records, geometry.size, row)
    }
  }

  inventory = find_records(geometry, entries)
  found_size = size_with_header(inventory.records)

  // The order of these refusals is a rule, which NOTES.md gives. Several often apply, and the user
  // goes by the first to know what to ask the sender for.
  paired = records_by_row(geometry, entries, inventory, row_count)
  if have_both_shrunk(geometry, entries, paired, found_size, stated_rows) {
    fail Doubt.both_have_shrunk
  }

  if not is_count_vouched_for(geometry, entries, paired, found_size, stated_rows) {
    fail Doubt.count_is_a_guess
  }

  if has_lost_edits(geometry, entries, paired) { fail Doubt.edits_are_lost }
  if inventory.may_be_made_up { fail miscount(geometry, entries, inventory, row_count) }

  if lowest_with_later_record(geometry, inventory.records, paired) is some(shape) {
    fail Doubt.has_later_record(shape)
  }

  if row_with_missing_edit(entries, paired, geometry.size) is some(row) {
    fail Doubt.lacks_listed_edit(row + 1)
  }

  Pairing {
    replaced_count: inventory.records.size - paired.size,
    dead_bytes: geometry.size - found_size,
    records: paired,
  }
}

// Puts the records that were found in the order of their rows, and fails if that order is in doubt.
pub fn records_by_row(
  geometry: [u8],
  entries: [Place],
  inventory: Inventory,
  row_count: Size,
) -> List<Record> {
  proved require are_in_order(inventory.records)

  claim if succeeds {
    result.size == row_count and every record in result { inventory.records.has(record) }
  }

  // No two rows get the same record.
  claim if succeeds {
    every row in 0..row_count {
      every other in 0..row { result[row].place.offset != result[other].place.offset }
    }
  }

  // Either every record keeps its place, or the index and the numbers agree on every row's record,
  // and any that's left out has a row's number.
  claim if succeeds and result != inventory.records {
    entries.size == row_count
      and every row, record in result {
        record.place.offset == entries[row].offset and record.number == row + 1
      }
      and every record in inventory.records { 1 <= record.number <= row_count }
  }

  // Where the index and a record's number agree on its row, it goes to that row.
  claim if succeeds {
    every row, entry in entries {
      every record in inventory.records {
        if record.place.offset == entry.offset and record.number == row + 1 {
          row < row_count and result[row] == record
        }
      }
    }
  }

  // Two entries that lead to each other's records are followed, or the set is refused.
  claim if succeeds {
    every a in 0..min(entries.size, inventory.records.size) {
      every b in 0..a {
        if entries[a].offset == inventory.records[b].place.offset
            and entries[b].offset == inventory.records[a].place.offset {
          a < row_count and result[a] == inventory.records[b] and result[b] == inventory.records[a]
        }
      }
    }
  }

  // If the index follows the file, so do the rows.
  claim if inventory.records.size == entries.size
      and every at, entry in entries { inventory.records[at].place.offset == entry.offset } {
    if row_count == entries.size { succeeds and result == inventory.records } else { fails }
  }

  in_file = inventory.records
  listed = entries.map(entry => position_at(entry.offset, in_file))
  match decide_order(in_file.map(record => record.number), listed, row_count) {
    :decided(positions) => positions.map(position => in_file[position])
    :counts_differ => fail miscount(geometry, entries, inventory, row_count)
    :numbers_disagree => fail Doubt.numbers_disagree
    :index_disagrees => fail Doubt.index_disagrees
  }
}

// Why the records can't go one to a row. The sender may be asked for what a count says is missing,
// so only a sure one is given.
fn miscount(geometry: [u8], entries: [Place], inventory: Inventory, row_count: Size) -> Doubt {
  count = sure_count(geometry, entries, inventory) else return :count_is_a_guess
  if count == row_count { :count_is_a_guess } else { :counts_differ(count, row_count) }
}

// Returns none if no record starts at this offset.
fn position_at(offset: Size, in_file: [Record]) -> Size? {
  proved require are_in_order(in_file)
  claim if result is some(position) { position < in_file.size }
  claim every position, record in in_file {
    (result == position) == (record.place.offset == offset)
  }

  position = in_file.partition_point(record => record.place.offset < offset)
  if in_file.get(position)?.place.offset == offset { position } else { none }
}
