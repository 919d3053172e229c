import ./index { read_index }
import ./repair { repair_set }
import ./samples {
  big, empty_shape, geometry_of, index_of, little, numbered, patched, polygon, record, table_of,
}
import ./sets { sound_shapes }
import ./sketches { square }

test "an index with two entries swapped is refused, even if a third leads nowhere" {
  pieces = numbered(sound_shapes())
  swapped = index_of(pieces, [0, 3, 2, 1])
  index = each(swapped, patched(swapped, 100, big([7])))
  expect repair_set(geometry_of(pieces), index, table_of(4)) fails Doubt.index_disagrees
}

// The index has its first two entries swapped, and the table's header counts four rows.
fn with_swapped_entries(numbers: [Int], row_count: Size) -> Pairing {
  pieces = numbers.map(number => record(number, empty_shape))
  entries = read_index(index_of(pieces, [1, 0, 2]))
  pair_with_rows(geometry_of(pieces), entries, row_count, stated_rows: 4)
}

test "a refusal names the count before the numbers, then the index, and then lost rows" {
  expect with_swapped_entries([1, 3, 2], 2) fails :counts_differ(3, 2)
  expect with_swapped_entries([1, 3, 2], 3) fails :numbers_disagree
  expect with_swapped_entries([1, 2, 9], 3) fails :index_disagrees
}

test "a refusal names lost rows before a cut, and a cut before an edit that only the index lists" {
  pieces = numbered([empty_shape, empty_shape]) + [record(1, polygon([square(0, 9)]))]
  (whole, entries) = (geometry_of(pieces), read_index(index_of(pieces, [2, 1])))
  expect pair_with_rows(whole[..124], entries, 2, stated_rows: 3) fails :both_have_shrunk
  expect pair_with_rows(whole[..124], entries, 2, stated_rows: 2) fails :edits_are_lost
  expect pair_with_rows(
    geometry_of(pieces[..2]),
    entries,
    2,
    stated_rows: 2,
  ) fails :lacks_listed_edit(1)
}

test "a set that's refused for another reason keeps it, though it has a later record" {
  pieces = numbered(sound_shapes()) + [record(1, empty_shape) + [9, 9]]
  table = patched(table_of(4), 4, little([5]))
  index = index_of(pieces, [0, 1, 2, 3])
  expect repair_set(geometry_of(pieces), index, table) fails Doubt.both_have_shrunk
  expect repair_set(geometry_of(pieces), none, table_of(4)) fails Doubt.counts_differ(5, 4)
}
