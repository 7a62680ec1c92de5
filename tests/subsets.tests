import pairtable { Miscount, Table, pairs, pairs_with_repeats }
import ./model { all_lists, labeled, relabeled, small_shapes }

fn choices(count: Int, item_count: Int) -> List<List<Int>> {
  all_lists(count, item_count).filter(items => Set.of(items).size == count)
}

test "a subset numbers its items in the order that they were given" {
  distances = Table<Int>.from_cells(pairs, 4, [10, 20, 21, 30, 31, 32])
  expect distances.subset([3, 0, 2]).cells == [30, 32, 20]
}

test "every subset keeps the values of its items" {
  shape = each(small_shapes())
  whole = labeled(shape, 5)
  for items in choices(each(0..5), 5) { expect whole.subset(items) == relabeled(shape, items) }
}

test "every new order keeps the values of its items" {
  shape = each(small_shapes())
  item_count = each(0..5)
  for order in choices(item_count, item_count) {
    var labels = labeled(shape, item_count)
    labels.reorder(order)
    expect labels == relabeled(shape, order)
  }
}

test "a subset or an order can't repeat an item, or name one that isn't there" {
  shape = each(pairs, pairs_with_repeats)
  var labels = labeled(shape, 3)
  expect labels.subset([1, 1]) fails :repeated_item(1)
  expect labels.subset([3]) fails :no_such_item(3)
  expect labels.reorder([0, 2, 0]) fails :repeated_item(0)
  expect labels.reorder([0, 1, -1]) fails :no_such_item(-1)
  expect labels.reorder([1, 0]) fails :wrong_count(Miscount { expected: 3, given: 2 })
  expect labels == labeled(shape, 3)
}
