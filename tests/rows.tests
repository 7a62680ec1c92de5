import pairtable { Miscount, Table, pairs, pairs_with_repeats, triples }
import ./model { all_groups, all_lists, is_allowed, small_shapes }

test "a row of pairs is a row of the square" {
  expect Table<Int>.from_cells(pairs, 3, [5, 6, 7]).row([1]) == [some(5), none, some(7)]
  expect Table<Int>.from_cells(pairs_with_repeats, 2, [5, 6, 7]).row([1]) == [some(6), some(7)]
}

test "a row has the value that its members have with each item" {
  shape = each(small_shapes())
  labels = Table.filled_by(shape, 5, members => members.list())
  for others in all_lists(shape.group_size - 1, 5).filter(others => is_allowed(shape, others)) {
    expect labels.row(others) == List.filled_by(5, item => {
      group = (others + [item]).sorted()
      if is_allowed(shape, group) { some(group) } else { none }
    })
  }
}

test "a row that doesn't exist is refused" {
  scores = Table.filled(triples, 4, 0)
  expect scores.row([1]) fails :wrong_count(Miscount { expected: 2, given: 1 })
  expect scores.row([1, 4]) fails :no_such_item(4)
  expect scores.row([1, 1]) fails :repeated_item(1)
  expect scores.each_with(-1, (_, _) => {}) fails :no_such_item(-1)
}

test "the cells that hold an item are visited once each, in order" {
  shape = each(small_shapes())
  item_count = each(1..7)
  item = each(0..item_count)
  labels = Table.filled_by(shape, item_count, members => members.list())
  var visited = List<(List<Int>, List<Int>)>()
  labels.each_with(item, (members, label) => visited.push((members, label)))
  groups = all_groups(shape, item_count).filter(group => group.has(item))
  expect visited == groups.map(group => (group, group))
}
