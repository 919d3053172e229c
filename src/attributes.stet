// The attribute table, a dBASE (.dbf) file. Its header has three little-endian numbers that say
// where the rows are, and then 32 bytes to describe each field. Each row begins with a flag.
import ./format { row_in }
import ./report { Report }

const numbers_at = 4
const numbers_end = 12
const descriptor_size = 32
const field_size_at = 16

const end_of_fields: u8 = 0x0d
const end_of_file: u8 = 0x1a

// Ends a table whose last value really does end in the same byte as the end mark.
const sure_end: List<u8> = [end_of_file, 0x04]

const live: u8 = ' '
const deleted: u8 = '*'

pub table Unreadable | description: Str {
  no_header          | "the table's header is damaged or cut short"
  rows_do_not_fit    | "the table's size doesn't match the rows that its header describes"
}

pub data Table { bytes: List<u8>, row_count: Size }

// The number of rows that a table's header gives, which may be wrong.
pub fn stated_row_count(bytes: [u8]) -> Size { Layout.read(bytes).row_count }

pub fn repair_table(bytes: [u8], edit report: Report) -> Table {
  // No row or field is changed, added, dropped or moved.
  claim if succeeds { result.bytes.size == bytes.size }
  claim if succeeds {
    every at in 12..bytes.size { result.bytes[at] == bytes[at] }
  }

  // The new header has the count that the rows are paired by.
  claim if succeeds {
    result.bytes.size >= 12 and result.bytes.load_le32(4) == result.row_count
  }

  fields = read_fields(bytes) else fail Unreadable.no_header
  stated = Layout.read(bytes)
  layout = true_layout(bytes, stated, fields) else fail Unreadable.rows_do_not_fit
  report_change("row count", stated.row_count, layout.row_count, edit report)
  report_change("header length", stated.header_size, layout.header_size, edit report)
  report_change("row length", stated.row_size, layout.row_size, edit report)
  if layout.row_count > 0 and layout.row_size > fields.row_size {
    spare = Int(layout.row_size - fields.row_size).with_noun("byte", "bytes")
    report.add(:note("table: each row has {spare} that no field accounts for"))
  }

  for row in 0..Int(layout.row_count) {
    flag = layout.flag(bytes, row)
    if flag == deleted {
      report.add(:note("table: row {row + 1} is marked as deleted, and stays with its shape"))
    } else if flag != live {
      report.add(:table_fault("table: row {row + 1} is marked neither as live nor as deleted"))
    }
  }

  if layout.has_end_mark_in_rows(bytes) {
    report.add(:table_fault("table: its end mark is inside a row, so its values may have shifted"))
  }

  var repaired = copy bytes
  repaired[numbers_at..numbers_end].copy_from(layout.encoded())
  Table { bytes: repaired, row_count: layout.row_count }
}

// Returns a table of just these rows of a repaired one, with the same header and the same ending.
pub fn table_of_rows(whole: [u8], rows: [Size]) -> List<u8> {
  claim result.le32(4) is some(count) and count == rows.size
  claim every at, row in rows { row_in(result, at) == row_in(whole, row) }

  layout = Layout.read(whole)
  own = Layout { ..layout, row_count: u32(rows.size) }
  ending = whole[layout.row_at(layout.row_count)..]
  var table = copy whole[..layout.header_size]
  table[numbers_at..numbers_end].copy_from(own.encoded())
  for at, row in rows {
    invariant table.size == layout.header_size + at * layout.row_size
    invariant table.load_le32(4) == rows.size
      and table.load_le16(8) == layout.header_size
      and table.load_le16(10) == layout.row_size
    invariant every done in 0..at {
      (done + 1) * layout.row_size <= at * layout.row_size
        and row_in(table, done) == row_in(whole, rows[done])
    }

    table.extend(whole[layout.row_at(row)..][..layout.row_size])
  }

  // The end of a value in what's now the last row could pass for the end mark.
  if ends_in_mark(table[layout.header_size..], ending) {
    table.extend(if table.last() == end_of_file { sure_end[..] } else { sure_end[..1] })
  }

  table.extend(ending)
  table
}

fn report_change(name: Str, stated: Int, actual: Int, edit report: Report) {
  if stated != actual {
    report.add(:fixable("table: its {name} is {actual}, but its header says {stated}"))
  }
}

// The least room that the fields need. Some writers leave more.
type Fields { header_size: u16, row_size: u16 }

fn read_fields(bytes: [u8]) -> Fields? {
  var at = descriptor_size, row_size = 1
  while (try bytes.get(at)) != end_of_fields and bytes[at] != 0 {
    row_size += try bytes.get(at + field_size_at)
    at += descriptor_size
  }

  Fields { header_size: try u16.of(at + 1), row_size: try u16.of(row_size) }
}

type Layout { row_count: u32, header_size: u16, row_size: u16 }

fn Layout.read(bytes: [u8]) -> Layout {
  numbers = bytes[numbers_at..numbers_end]
  Layout {
    row_count: numbers.load_le32(0),
    header_size: numbers.load_le16(4),
    row_size: numbers.load_le16(6),
  }
}

fn Layout.encoded(self) -> List<u8> {
  concat([@row_count.le_bytes(), @header_size.le_bytes(), @row_size.le_bytes()])
}

fn Layout.row_at(self, row: Int) -> Int { @header_size + row * @row_size }
fn Layout.flag(self, bytes: [u8], row: Int) -> u8 { bytes[@row_at(row)] }

// Returns what follows the last row, or none if there isn't room for the fields and the rows.
fn Layout.tail(self, bytes: [u8], fields: Fields) -> [u8]? {
  if @header_size < fields.header_size or @row_size < fields.row_size { return none }
  bytes.slice(@row_at(@row_count), bytes.size)
}

fn Layout.has_sound_flags(self, bytes: [u8]) -> Bool {
  every row in 0..Int(@row_count) { [live, deleted].has(@flag(bytes, row)) }
}

fn Layout.has_end_mark_in_rows(self, bytes: [u8]) -> Bool {
  end = @row_at(@row_count)
  ends_in_mark(bytes[@header_size..end], bytes[end..])
}

// Bytes that are lost from the rows are made up by the end marks, and by any zeros after them.
fn ends_in_mark(rows: [u8], tail: [u8]) -> Bool {
  if rows.last() == end_of_file { return not tail.starts_with(sure_end) }
  tail.all(byte => byte == 0) and rows.last_where(byte => byte != 0) == end_of_file
}

fn Layout.fits_exactly(self, bytes: [u8], fields: Fields) -> Bool {
  tail = @tail(bytes, fields) else return false
  @has_sound_flags(bytes) and (tail.is_empty() or tail == [end_of_file])
}

// One of the header's numbers is overruled only if that makes the rows fill the file exactly.
fn true_layout(bytes: [u8], stated: Layout, fields: Fields) -> Layout? {
  var candidates: List<Layout> = [stated, Layout { ..stated, row_size: fields.row_size }]

  // If the fields don't add up to a row, the header may have lost one of them.
  if stated.row_size == fields.row_size {
    candidates.push(Layout { ..stated, header_size: fields.header_size })
    if u32.of((bytes.size - stated.header_size) / fields.row_size) is some(row_count) {
      candidates.push(Layout { ..stated, row_count })
    }
  }

  if candidates.first_where(each => each.fits_exactly(bytes, fields)) is some(exact) {
    return exact
  }

  // Some writers pad with zeros. Anything may follow the end-of-file mark, unless strange flags
  // suggest that it's rows which were pushed there.
  tail = try stated.tail(bytes, fields)
  padding = tail.strip_prefix([end_of_file]) else tail
  if padding.all(byte => byte == 0) { return stated }

  // Rows that have taken in some of the end marks are reported, however many are left.
  is_padded = tail.all(byte => byte == 0 or byte == end_of_file)
  if is_padded and stated.has_end_mark_in_rows(bytes) { return stated }
  if tail.first() == end_of_file and stated.has_sound_flags(bytes) { stated } else { none }
}
