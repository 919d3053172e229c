// Checks a shapefile's three files against each other, and makes a consistent set from them.
import ./assembly { Shapefile, assemble, index_entry_size, leads_to, states_its_size }
import ./attributes { repair_table, stated_row_count }
import ./format { is_made_from, listed_shape }
import ./header { Draft, Header, header_size }
import ./index { read_index }
import ./pairing { Pairing, pair_with_rows, records_by_row }
import ./pairing/inventory { find_records, is_undisputed }
import ./records { Place, Record }
import ./report { Report }
import ./shape { kind_of }
import ./shape_repair { repair_shape }

pub data Outcome { set: Shapefile, report: Report }

pub fn repair_set(geometry: [u8], index: [u8]?, table: [u8]) -> Outcome {
  // The new index has an entry for each row that the new table counts.
  claim if succeeds {
    result.set.index.size == 100 + 8 * result.set.table.load_le32(4)
  }

  // Each new header has its own file's length.
  claim if succeeds {
    states_its_size(result.set.geometry) and states_its_size(result.set.index)
  }

  // The rows are the delivered ones, in their order.
  claim if succeeds {
    result.set.table.size == table.size
      and every at in 12..table.size { result.set.table[at] == table[at] }
  }

  // Entry n leads to record number n, whose shape is made from the record paired with row n.
  claim if succeeds {
    records_by_row(
      geometry,
      read_index(index else []),
      find_records(geometry, read_index(index else [])),
      result.set.table.load_le32(4),
    ) returns paired
      and every row, record in paired {
        has_shape_from(result.set, row, geometry[record.place.offset + 8..][..record.place.size])
      }
  }

  // If the delivered index, numbers and lengths agree, every row keeps the shape that a map showed
  // for it, whatever is in the shapes.
  claim if succeeds and index is some(bytes) and is_undisputed(geometry, read_index(bytes)) {
    result.set.table.load_le32(4) == read_index(bytes).size
      and every row in 0..read_index(bytes).size {
        has_shape_from(result.set, row, listed_shape(bytes, geometry, row))
      }
  }

  var found = Report {}
  stated = Header.read(geometry)
  rows = repair_table(table, edit found)
  entries = read_index(index else [])
  pairing = pair_with_rows(geometry, entries, rows.row_count, stated_row_count(table))
  report_layout(pairing, edit found)
  paired = pairing.records

  var draft = Draft(stated, paired.filter_map(record => kind_of(record.place.content(geometry))))
  var shapes = List<List<u8>>()
  for row, record in paired {
    invariant shapes.size == row

    // Each shape so far is made from its own row's record.
    invariant every done in 0..row {
      is_made_from(
        shapes[done],
        geometry[paired[done].place.offset + 8..][..paired[done].place.size],
      )
    }

    report_record_header(record, row + 1, edit found)
    repaired = repair_shape(record.place.content(geometry), draft.kind, row + 1, edit found)
    draft.cover(repaired.reach)
    shapes.push(repaired.content)
  }

  heading = draft.header()
  heading.report_differences(geometry, "geometry", edit found)
  if index is some(bytes) and bytes.size >= header_size {
    heading.report_differences(bytes, "index", edit found)
    report_entries(entries, bytes.size, paired, edit found)
  } else {
    state = if index is none { "missing" } else { "cut off in its header" }
    found.add(:fixable("index: it's {state}"))
  }

  set = assemble(heading, shapes, rows.bytes)
  Outcome { set, report: found }
}

spec fn has_shape_from(set: Shapefile, row: Int, delivered: [u8]) -> Bool {
  written = listed_shape(set.index, set.geometry, row)
  leads_to(set.index, set.geometry, row, written) and is_made_from(written, delivered)
}

// Reports what keeps the geometry from being just its rows' records, one after another.
fn report_layout(pairing: Pairing, edit found: Report) {
  if not pairing.records.map(record => record.place.offset).is_sorted() {
    found.add(:fixable("geometry: its records aren't in the order of their numbers"))
  }

  if pairing.replaced_count > 0 {
    copies = pairing.replaced_count.with_noun("record", "records")
    found.add(:fixable("geometry: it still holds {copies} that the index has replaced"))
  }

  if pairing.dead_bytes > 0 {
    bytes = pairing.dead_bytes.with_noun("byte", "bytes")
    found.add(:fixable("geometry: it has {bytes} outside any record"))
  }
}

fn report_record_header(record: Record, number: Int, edit found: Report) {
  if record.number != number {
    found.add(:fixable("shape {number}: its record is numbered {record.number}"))
  }

  if not record.has_right_length() {
    (size, stated) = (record.place.size, record.stated_size)
    found.add(:fixable("shape {number}: it has {size} bytes, but its record says {stated}"))
  }
}

fn report_entries(entries: [Place], index_size: Size, paired: [Record], edit found: Report) {
  right_size = header_size + index_entry_size * paired.size
  if index_size != right_size {
    found.add(:fixable("index: it has {index_size} bytes, but its shapes call for {right_size}"))
  }

  for row, record in paired {
    entry = entries.get(row) else break
    if entry != record.place {
      field = if entry.offset != record.place.offset { "offset" } else { "length" }
      found.add(:fixable("index: it has the wrong {field} for shape {row + 1}"))
    }
  }
}
