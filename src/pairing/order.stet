// Decides what order the records go in. Three things speak to that: the order of the .shp file, the
// order of the index, and the records' own numbers.

// For each row, the position of its record in the file, or else what stands in the way.
pub type Order = decided(List<Size>) | counts_differ | numbers_disagree | index_disagrees

// `numbers` are the records' own, in the file's order. `listed` has the position that each entry of
// the index leads to, or none for an entry that leads to no record.
pub fn decide_order(numbers: [Int], listed: [Size?], row_count: Size) -> Order {
  require listed.all(entry => if entry is some(position) { position < numbers.size } else { true })

  // Every row gets a record, and no two rows get the same one.
  claim if result is :decided(positions) {
    positions.size == row_count and every position in positions { position < numbers.size }
  }

  claim if result is :decided(positions) {
    every row in 0..row_count {
      every other in 0..row { positions[row] != positions[other] }
    }
  }

  // Either every record keeps its place, or else each row gets the record that both the index and
  // its own number give it, and any that's left out has the number of one that's kept.
  claim if result is :decided(positions) and not all_in_place(positions, numbers.size) {
    listed.size == row_count
      and every row in 0..row_count { listed[row] == positions[row] }
      and every row in 0..row_count { numbers[positions[row]] == row + 1 }
      and every number in numbers { 1 <= number <= row_count }
  }

  // A set whose index follows the file is accepted exactly when it has a row for each shape.
  claim if follows_file(listed, numbers.size) {
    (result is :decided(_)) == (numbers.size == row_count)
  }

  // Any set is accepted exactly when nothing puts its pairing in doubt.
  claim (result is :decided(_))
    == (settled(numbers, listed, row_count) or not in_doubt(numbers, listed, row_count))

  // A record that the index and its own number both give to one row goes to that row.
  claim if result is :decided(positions) {
    every entry, found in listed {
      if found is some(position) and numbers[position] == entry + 1 {
        entry < row_count and positions[entry] == position
      }
    }
  }

  // Two entries that have changed places are never overruled, whatever else is wrong.
  claim if result is :decided(positions) {
    every a in 0..listed.size {
      every b in 0..a {
        if listed[a] == b and listed[b] == a {
          a < row_count and positions[a] == b and positions[b] == a
        }
      }
    }
  }

  if confirmed_positions(numbers, listed, row_count) is some(positions) {
    return :decided(positions)
  }

  if numbers.size != row_count { return :counts_differ }
  if not confirms_order(listed, row_count) and suggest_another_order(numbers) {
    return :numbers_disagree
  }

  if index_disputes_order(numbers, listed) { return :index_disagrees }
  :decided(file_order(row_count))
}

// The index leads each row to a record with that row's number, and every record has a row's number.
spec fn settled(numbers: [Int], listed: [Size?], row_count: Int) -> Bool {
  listed.size == row_count
    and every row, found in listed { found is some(position) and numbers.get(position) == row + 1 }
    and every number in numbers { 1 <= number <= row_count }
}

// Whether there's a reason not to pair the rows with the records in the file's order.
spec fn in_doubt(numbers: [Int], listed: [Size?], row_count: Int) -> Bool {
  numbers.size != row_count
    or index_objects(numbers, listed)
    or (numbers_object(numbers) and not follows_file(listed, row_count))
}

spec fn index_objects(numbers: [Int], listed: [Size?]) -> Bool {
  any entry in 0..listed.size { entry_objects(numbers, listed, entry) }
}

// The entry leads to another row's record, and that record's number agrees with it. Or it isn't a
// stray, and it's out of place in an index of the right length, or out of order in any index.
spec fn entry_objects(numbers: [Int], listed: [Size?], entry: Int) -> Bool {
  if not (0 <= entry < listed.size) { return false }
  position = listed[entry] else return false
  if position != entry and numbers.get(position) == entry + 1 { return true }
  if is_stray(listed, entry) { return false }
  (position != entry and listed.size == numbers.size) or any earlier in 0..entry {
    listed[earlier] is some(other) and other > position and not is_stray(listed, earlier)
  }
}

// The entry leads to a record whose own entry leads there too.
spec fn is_stray(listed: [Size?], entry: Int) -> Bool {
  0 <= entry < listed.size
    and listed[entry] is some(position)
    and position != entry
    and position < listed.size
    and listed[position] == position
}

spec fn numbers_object(numbers: [Int]) -> Bool {
  any position, number in numbers { number != position }
    and any position, number in numbers { number != position + 1 and 1 <= number <= numbers.size }
}

spec fn follows_file(listed: [Size?], record_count: Int) -> Bool {
  listed.size == record_count and every entry, found in listed { found == entry }
}

spec fn all_in_place(positions: [Size], record_count: Int) -> Bool {
  positions.size == record_count and every row in 0..positions.size { positions[row] == row }
}

fn file_order(record_count: Size) -> List<Size> {
  claim all_in_place(result, record_count)

  List.filled_by(record_count, position => position)
}

// An editor that changes a shape may add the new record at the end of the file, point the index at
// it, and leave the old one behind under the same number.
fn confirmed_positions(numbers: [Int], listed: [Size?], row_count: Size) -> List<Size>? {
  if listed.size != row_count or numbers.any(number => number < 1 or number > row_count) {
    return none
  }

  var positions = List<Size>()
  for row, found in listed {
    position = try found
    if numbers[position] != row + 1 { return none }
    positions.push(position)
  }

  positions
}

fn confirms_order(listed: [Size?], record_count: Size) -> Bool {
  claim result == follows_file(listed, record_count)

  for entry, found in listed {
    if found != entry { return false }
  }

  listed.size == record_count
}

// An entry is plain damage if it leads nowhere, or to a record that's also listed in its right
// place. An index of another length may have skipped or gained entries, so only its order counts.
fn index_disputes_order(numbers: [Int], listed: [Size?]) -> Bool {
  claim result == index_objects(numbers, listed)

  var latest = 0
  for entry, found in listed {
    invariant every done in 0..entry {
      if listed[done] is some(other) and not is_stray(listed, done) { other <= latest }
    }

    invariant latest == 0
      or any done in 0..entry { listed[done] == latest and not is_stray(listed, done) }

    position = found else continue
    if position != entry {
      if numbers[position] == entry + 1 { return true }
      if position < listed.size and listed[position] == position { continue }
      if listed.size == numbers.size { return true }
    }

    if position < latest { return true }
    latest = position
  }

  false
}

// Counting from 0 suggests no other order, and nor does a number that no row has.
fn suggest_another_order(numbers: [Int]) -> Bool {
  claim result == numbers_object(numbers)

  if numbers == List.filled_by(numbers.size, position => position) { return false }
  for position, number in numbers {
    if number != position + 1 and 1 <= number <= numbers.size { return true }
  }

  false
}
