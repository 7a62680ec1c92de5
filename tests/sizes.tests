// Tries larger groups and longer tables than the other tests do, against the same model.

import pairtable { Gap, Shape, Table, pairs, pairs_with_repeats, triples }
import ./model { all_groups, items_left, labeled, merged, relabeled, write_down }

// A shape and a number of items. Each of the last three has over 1,000 cells, and in the last one
// that many hold each item.
fn larger_tables() -> List<(Shape, Int)> {
  [
    (Shape { group_size: 5, has_repeats: true }, 5),
    (Shape { group_size: 5, has_repeats: false }, 8),
    (Shape { group_size: 8, has_repeats: false }, 10),
    (Shape { group_size: 17, has_repeats: true }, 3),
    (pairs, 70),
    (pairs_with_repeats, 50),
    (triples, 48),
  ]
}

test "a larger table is filled, grown and visited in cell order" {
  (shape, item_count) = each(larger_tables())
  groups = all_groups(shape, item_count)
  var asked = List<List<Int>>()
  var labels = Table.filled_by(shape, item_count - 1, members => {
    asked.push(members)
    members.list()
  })

  labels.add_item(members => {
    asked.push(members)
    members.list()
  })

  expect asked == groups and labels.cells == groups

  var visited = List<(List<Int>, List<Int>)>()
  labels.each((members, label) => visited.push((members, label)))
  expect visited == groups.map(group => (group, group))

  for item in [0, item_count / 2, item_count - 1] {
    visited.clear()
    labels.each_with(item, (members, label) => visited.push((members, label)))
    expect visited == groups.filter(group => group.has(item)).map(group => (group, group))
  }
}

test "a larger table keeps its values through a swap or a removal" {
  (shape, item_count) = each(larger_tables())
  var labels = labeled(shape, item_count), order = List.filled_by(item_count, i => i)
  for gap in Gap.all {
    var shrunk = copy labels
    shrunk.remove_item(1, gap)
    expect shrunk == relabeled(shape, items_left(item_count, 1, gap))
  }

  labels.swap_items(item_count - 1, 1)
  order.swap(item_count - 1, 1)
  expect labels == relabeled(shape, order)
}

test "a merge in a larger table gives its rule every value" {
  (shape, item_count) = each(larger_tables())
  (kept, dropped, gap) = each((item_count - 1, 1, Gap.shift_down), (0, 1, Gap.move_last))
  var labels = labeled(shape, item_count)
  labels.merge_items(kept, dropped, write_down, gap)
  expect labels == merged(shape, item_count, kept, dropped, gap)
}
