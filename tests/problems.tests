// Which `Problem` a call fails with, when several are true of its input.

import pairtable { Miscount, Table, pairs }

fn three_items() -> Table<Int> { Table.from_cells(pairs, 3, [1, 2, 3]) }

test "a list of the wrong size is reported before an unknown or repeated item" {
  var scores = three_items()
  expect scores.set([9, 1, 1], 0) fails :wrong_count(Miscount { expected: 2, given: 3 })
  expect scores.reorder([0, 0]) fails :wrong_count(Miscount { expected: 3, given: 2 })
}

test "an unknown item is reported before a repeated one" {
  var scores = three_items()
  expect scores.set([5, 5], 0) fails :no_such_item(5)
  expect scores.subset([1, 1, 7]) fails :no_such_item(7)
  expect scores.merge_items(4, 4, (_, values) => values.sum()) fails :no_such_item(4)
}

test "the first unknown item is reported, or else the first to be named a second time" {
  var scores = three_items()
  expect scores.set([7, -1], 0) fails :no_such_item(7)
  expect scores.subset([2, 1, 1, 2]) fails :repeated_item(1)
}
