// Decides which record goes with each row of the table. Three things speak to that: the order of
// the .shp file, the order of the index, and the records' own numbers.

// Why no pairing can be trusted.
pub type Doubt = counts_differ(shapes: Size, rows: Size) | index_disagrees | numbers_disagree

pub fn Doubt.description(self) -> Text {
  match self {
    :counts_differ(shapes, rows) => "the geometry has {shapes.with_noun("shape", "shapes")}, but the table has {rows.with_noun("row", "rows")}"
    :index_disagrees => "the index and the geometry put the shapes in different orders"
    :numbers_disagree =>
      "the shapes are numbered out of order, and there's no sound index to settle it"
  }
}

// Returns, for each row, the position of its record in the file. `numbers` are the records' own, in
// the file's order. `listed` has the position that each entry of the index leads to, and is none
// unless every entry leads to a record.
pub fn pair_rows(numbers: [Int], listed: [Size]?, row_count: Size) -> List<Size> {
  require if listed is some(positions) { positions.all(position => position < numbers.size) }

  // Every row gets a record, and no two rows get the same one.
  claim if succeeds {
    result.size == row_count and every position in result { position < numbers.size }
  }

  claim if succeeds {
    every row in 0..row_count {
      every other in 0..row { result[row] != result[other] }
    }
  }

  // Either every record keeps its place, or else each row gets the record that both the index and
  // its own number give it, and any that's left out has the number of one that's kept.
  claim if succeeds and not all_in_place(result, numbers.size) {
    listed is some(positions)
      and result == positions
      and every row in 0..row_count { numbers[result[row]] == row + 1 }
      and every number in numbers { 1 <= number <= row_count }
  }

  // A set whose index follows the file is accepted exactly when it has a row for each shape.
  claim if listed is some(positions) and all_in_place(positions, numbers.size) {
    succeeds == (numbers.size == row_count)
  }

  if listed is some(positions) and numbers_confirm(numbers, positions, row_count) {
    return copy positions
  }

  if numbers.size != row_count { fail Doubt.counts_differ(numbers.size, row_count) }

  in_order = file_order(row_count)
  if listed is some(positions) and positions.sorted() == in_order {
    if positions != in_order { fail Doubt.index_disagrees }
  } else if suggest_another_order(numbers) {
    fail Doubt.numbers_disagree
  }

  in_order
}

spec fn all_in_place(positions: [Size], record_count: Int) -> Bool {
  positions.size == record_count and every row in 0..positions.size { positions[row] == row }
}

fn file_order(record_count: Size) -> List<Size> {
  claim all_in_place(result, record_count)

  List.filled_by(record_count, position => position)
}

// An editor that changes a shape may add the new record at the end of the file, point the index at
// it, and leave the old one behind under the same number.
fn numbers_confirm(numbers: [Int], positions: [Size], row_count: Size) -> Bool {
  for row, position in positions {
    if numbers[position] != row + 1 { return false }
  }

  positions.size == row_count and numbers.all(number => 1 <= number <= row_count)
}

// Counting from 0 suggests no other order, and nor does a number that no row has.
fn suggest_another_order(numbers: [Int]) -> Bool {
  if numbers == List.filled_by(numbers.size, position => position) { return false }
  for position, number in numbers {
    if number != position + 1 and 1 <= number <= numbers.size { return true }
  }

  false
}
