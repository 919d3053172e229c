test "an index that follows the file outweighs the records' numbers" {
  expect decide_order(each([1, 2, 3], [0, 0, 0], [2, 1, 3]), [0, 1, 2], 3) == :decided([0, 1, 2])
}

test "a shape that was edited in place is taken from where the index says" {
  expect decide_order([1, 2, 3, 2], [0, 3, 2], 3) == :decided([0, 3, 2])
}

test "without a sound index, the file's order stands unless the numbers dispute it" {
  expect decide_order(each([1, 2, 3], [0, 1, 2], [1, 99, 3]), [], 3) == :decided([0, 1, 2])
  expect decide_order([1, 2, 3], [0, 0, 2], 3) == :decided([0, 1, 2])
  expect decide_order([1, 2, 3], [0, 2], 3) == :decided([0, 1, 2])
  expect decide_order([1, 3, 2], [], 3) == :numbers_disagree
  expect decide_order([1, 2, 3, 2], [], 3) == :counts_differ
}

test "an index in another order than the file and its numbers is refused" {
  expect decide_order([1, 2, 3], [0, 2, 1], 3) == :index_disagrees
}

test "two swapped entries are refused, whatever else is wrong with the index" {
  other: Size? = each(none, some(0), some(1), some(2), some(3))
  expect decide_order([1, 2, 3, 4], [0, 2, 1, other], 4) == :index_disagrees
  expect decide_order([1, 2, 3, 4], [other, 2, 1], 4) == :index_disagrees
  expect decide_order([1, 2, 3, 4], [0, 2, 1, 3, other], 4) == :index_disagrees
}

test "an entry that leads to another row's record is refused, unless that row's entry does too" {
  expect decide_order([1, 2, 3], [1, none, 2], 3) == :index_disagrees
  expect decide_order([1, 2, 3], [1, 1, 2], 3) == :decided([0, 1, 2])
  expect decide_order([1, 2, 3], [0, none, 2], 3) == :decided([0, 1, 2])
}

test "an index may skip or repeat entries if the rest are in order" {
  expect decide_order([1, 2, 3], [1, 2], 3) == :decided([0, 1, 2])
  expect decide_order([1, 2, 3], [0, 0, 1, 2], 3) == :decided([0, 1, 2])
  expect decide_order([1, 2, 3], [2, 0], 3) == :index_disagrees
}

test "a record isn't given to a row if its number and the index agree that it's another's" {
  expect decide_order([1, 2, 4], [0, 1, none, 2], 3) == :index_disagrees
  expect decide_order([0, 1, 2], [1, 2], 3) == :index_disagrees
}

test "a shape without a row isn't dropped, and a row without a shape isn't given one" {
  expect decide_order([1, 2, 3], [0, 1], 2) == :counts_differ
  expect decide_order([1, 2], [0, 1], 3) == :counts_differ
  expect decide_order([1, 2, 2], [0, 2], 3) == :numbers_disagree
}
