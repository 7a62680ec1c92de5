import pairtable { Gap, Table, pairs }
import ./model { items_left, labeled, relabeled, small_shapes }

test "removing an item shifts the later ones down, or moves the last one" {
  var shifted = Table<Int>.from_cells(pairs, 4, [10, 20, 21, 30, 31, 32]), moved = copy shifted
  shifted.remove_item(0)
  moved.remove_item(0, :move_last)
  expect shifted.cells == [21, 31, 32] and moved.cells == [31, 32, 21]
}

test "the other items keep their values when one is removed" {
  shape = each(small_shapes())
  item_count = each(1..7)
  for item in 0..item_count {
    for gap in Gap.all {
      var labels = labeled(shape, item_count)
      labels.remove_item(item, gap)
      expect labels == relabeled(shape, items_left(item_count, item, gap))
    }
  }
}

test "swapped items take their values with them" {
  shape = each(small_shapes())
  for a in 0..5 {
    for b in 0..5 {
      var labels = labeled(shape, 5), items = [0, 1, 2, 3, 4]
      labels.swap_items(a, b)
      items.swap(a, b)
      expect labels == relabeled(shape, items)
    }
  }
}

test "an item that isn't there can't be removed or swapped" {
  var labels = labeled(pairs, 3)
  item = each(-1, 3)
  expect labels.remove_item(item, each(Gap.all)) fails :no_such_item(item)
  expect labels.swap_items(0, item) fails :no_such_item(item)
  expect labels.swap_items(item, 0) fails :no_such_item(item)
  expect labels == labeled(pairs, 3)
}
