test "an index that follows the file outweighs the records' numbers" {
  expect pair_rows(each([1, 2, 3], [0, 0, 0], [2, 1, 3]), [0, 1, 2], 3) == [0, 1, 2]
}

test "a shape that was edited in place is taken from where the index says" {
  expect pair_rows([1, 2, 3, 2], [0, 3, 2], 3) == [0, 3, 2]
}

test "without a sound index, the file's order stands unless the numbers dispute it" {
  expect pair_rows(each([1, 2, 3], [0, 1, 2], [1, 99, 3]), none, 3) == [0, 1, 2]
  expect pair_rows([1, 2, 3], [0, 0, 2], 3) == [0, 1, 2]
  expect pair_rows([1, 2, 3], [0, 2], 3) == [0, 1, 2]
  expect pair_rows([1, 3, 2], none, 3) fails :numbers_disagree
  expect pair_rows([1, 2, 3, 2], none, 3) fails :counts_differ(4, 3)
}

test "an index in another order than the file and its numbers is refused" {
  expect pair_rows([1, 2, 3], [0, 2, 1], 3) fails :index_disagrees
}

test "a shape without a row isn't dropped, and a row without a shape isn't given one" {
  expect pair_rows([1, 2, 3], [0, 1], 2) fails :counts_differ(3, 2)
  expect pair_rows([1, 2], [0, 1], 3) fails :counts_differ(2, 3)
  expect pair_rows([1, 2, 2], [0, 2], 3) fails :numbers_disagree
}
