import ./samples { patched, table_of }

fn repaired(bytes: [u8]) -> (Table, List<Text>) {
  var found = Report {}
  outcome = repair_table(bytes, edit found)
  (outcome, found.lines())
}

test "a sound table is kept, however it ends" {
  row_count = each(0, 1, 3)
  sound = table_of(row_count)
  bytes = concat([sound[..sound.size - 1], each("", "\u{1a}", "\u{1a} left over", "\0\0\0")])
  expect repaired(bytes) == (Table { bytes, row_count }, [])
}

test "a header may be longer than its fields need, as FoxPro's is" {
  sound = table_of(2)
  bytes = patched(concat([sound[..65], [0; 263], sound[65..]]), 8, u16(65 + 263).le_bytes())
  expect repaired(bytes) == (Table { bytes, row_count: 2 }, [])
}

test "any one wrong number in the header is corrected" {
  (at, name, right) = each((4, "row count", 3), (8, "header length", 65), (10, "row length", 9))
  for wrong in 0..256 {
    if wrong == right { continue }
    expect repaired(patched(table_of(3), at, [u8(wrong)]))
      == (
        Table { bytes: table_of(3), row_count: 3 },
        ["fixable: table: its {name} is {right}, but its header says {wrong}"],
      )
  }
}

test "deleted rows and rows with strange flags keep their places" {
  bytes = patched(patched(table_of(3), 65, "*"), 74, "?")
  expect repaired(bytes)
    == (
      Table { bytes, row_count: 3 },
      [
        "note: table: row 1 is marked as deleted, and stays with its shape",
        "unrepaired: table: row 2 is marked neither as live nor as deleted",
      ],
    )
}

test "a table that's cut off in its header or in a row is refused" {
  expect repaired(table_of(3)[..each(0, 31, 64)]) fails :no_header
  expect repaired(table_of(3)[..80]) fails :rows_do_not_fit
}

test "a table whose rows may have been pushed past its end mark is refused" {
  sound = table_of(3)
  pushed = concat([sound[..74], [0; 9], sound[74..83], [0x1a], sound[84..]])
  expect repaired(pushed) fails :rows_do_not_fit
}

// The names are set to the right, as numbers are, so a row that's a byte out still seems live.
fn table_of_numbers(row_count: Int) -> List<u8> { table_of(row_count).replace("plot", "    ") }

test "a table that has lost one byte isn't made whole by its end mark" {
  sound = table_of_numbers(3)
  bytes = sound[..70] + sound[71..]
  expect repaired(bytes)
    == (
      Table { bytes, row_count: 3 },
      ["unrepaired: table: its end mark is inside a row, so its values may have shifted"],
    )
}

// What may follow a table's first end mark. The text is longer than any loss, since a last row that
// had taken in all of it would look like one with a binary value.
fn padding() -> List<u8> {
  marks = List.filled(each(0, 1, 2, 9, 40), end_of_file)
  concat([marks, each("", "\0".repeat(20), " left over".repeat(25))])
}

test "a table that has lost or gained a part of a row is never called sound" {
  end_mark = table_of_numbers(4).size - 1
  sound = table_of_numbers(4) + padding()
  for at in 65..end_mark {
    for count in 1..=end_mark - at {
      if count % 9 == 0 { continue }
      lost = sound[..at] + sound[at + count..]
      gained = sound[..at] + List.filled(count, live) + sound[at..]
      for bytes in [lost, gained] {
        (_, lines) = repaired(bytes) catch :rows_do_not_fit { continue }
        expect lines.any(line => line.starts_with("unrepaired: "))
      }
    }
  }
}

test "more end marks don't change what's said of a table that has lost a byte" {
  sound = each(table_of(4), table_of_numbers(4))
  more = List.filled(each(1, 2, 9, 40), end_of_file) + List.filled(each(0, 20), u8(0))
  for at in 65..sound.size - 1 {
    lost = sound[..at] + sound[at + 1..]
    expect repaired(lost + more).1 == repaired(lost).1
  }
}

test "a table with a wrong length in its header is never passed on with it" {
  (row_count, at) = (each(1, 4), each(8, 10))
  sound = table_of_numbers(row_count) + padding()
  for wrong in 0..256 {
    (table, lines) = repaired(patched(sound, at, [u8(wrong)])) catch :rows_do_not_fit { continue }
    if table.row_count != row_count { continue }  // The set is then refused.

    expect table.bytes == sound or lines.any(line => line.starts_with("unrepaired: "))
  }
}

test "a table that has lost any part of its header is refused" {
  sound = table_of_numbers(4)
  for at in 12..65 {
    for end in at + 1..=65 {
      expect repaired(sound[..at] + sound[end..]) fails Unreadable(_)
    }
  }
}

test "a table that has lost a field's description isn't given a shorter header" {
  sound = table_of(3)
  expect repaired(sound[..32] + sound[64..]) fails :rows_do_not_fit
}

// A table whose fields have these widths, and whose rows have this length with their flags.
fn table_with(widths: [u8], row_size: Int, row_count: Int) -> List<u8> {
  sound = table_of(row_count)
  sizes = concat([u16(33 + 32 * widths.size).le_bytes(), u16(row_size).le_bytes()])
  fields = widths.flat_map(width => patched(sound[32..64], 16, [width]))
  rows = List.filled(row_count * row_size, live)
  concat([patched(sound[..32], 8, sizes), fields, [0x0d], rows, [0x1a]])
}

test "whichever field has lost some width, one note says how much, unless there are no rows" {
  (field, row_count) = (each(0..3), each(0, 1, 3))
  widths: List<u8> = [1, 10, 255]
  for width in 0..=widths[field] {
    bytes = table_with(patched(widths, field, [width]), 267, row_count)
    lost = widths[field] - width
    amount = if lost == 1 { "1 byte" } else { "{lost} bytes" }
    note = "note: table: each row has {amount} that no field accounts for"
    expect repaired(bytes)
      == (Table { bytes, row_count }, if lost == 0 or row_count == 0 { [] } else { [note] })
  }
}

test "a table of some rows has them byte for byte, with the whole one's header and ending" {
  gap = List.filled(each(0, 263), u8(7))
  ending = each("", "\u{1a}", "\u{1a} left over", "\0\0\0")
  header = patched(table_of(3)[..65] + gap, 8, u16(65 + gap.size).le_bytes())
  rows = [" plot0001", "*plot0002", " plot0003"]
  whole = concat([header, rows.join(""), ending])
  kept: List<Size> = each([], [1], [0, 2], [0, 1, 2])
  bytes = concat([patched(header, 4, [u8(kept.size)]), kept.map(row => rows[row]).join(""), ending])
  expect table_of_rows(whole, kept) == bytes
  expect repaired(bytes).0 == Table { bytes, row_count: kept.size }
  expect repaired(bytes).1.all(line => line.starts_with("note: "))
}

test "a row that ends like an end mark gets a real one, if it becomes the last and needs it" {
  ending = each("", "\0\0", "\u{1a}", "\u{1a}\u{1a}", "\u{1a} left over")
  (row, added) = each(
    (" plot000\u{1a}", "\u{1a}\u{4}"),
    (" plot\u{1a}\0\0\0", if ending.starts_with("\u{1a}") { "" } else { "\u{1a}" }),
  )
  whole = concat([table_of(2)[..65], row, " plot0002", ending])
  expect repaired(whole).1.is_empty()

  bytes = concat([table_of(1)[..65], row, added, ending])
  expect table_of_rows(whole, [0]) == bytes
  expect repaired(bytes) == (Table { bytes, row_count: 1 }, [])
}

test "a last value that ends like an end mark is reported, but not a 4-byte 26 before a real one" {
  header = table_of(1)[..65]
  expect repaired(concat([header, " plot000\u{1a}", "\u{1a}"])).1
    == ["unrepaired: table: its end mark is inside a row, so its values may have shifted"]
  expect repaired(concat([header, " plot", u32(26).le_bytes(), "\u{1a}"])).1.is_empty()
}
