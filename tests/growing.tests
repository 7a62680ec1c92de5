import pairtable { Table, pairs }
import ./model { all_groups, small_shapes }

test "adding an item appends its cells" {
  places = [0, 10, 25]
  var distances = Table<Int>.new(pairs)
  for number, place in places {
    expect distances.add_item(pair => place - places[pair[0]]) == number
  }

  expect distances.cells == [10, 25, 15]
}

test "a table that grows an item at a time has every group, and keeps its old cells" {
  shape = each(small_shapes())
  var labels = Table<List<Int>>.new(shape)
  for item_count in 1..7 {
    before = copy labels.cells
    labels.add_item(members => members.list())
    expect labels.item_count() == item_count and labels.cells == all_groups(shape, item_count)
    expect labels.cells.starts_with(before)
  }
}
