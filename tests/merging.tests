import pairtable { Gap, Table, pairs, pairs_with_repeats, triples }
import ./model { all_groups, items_left, labeled, merged, small_shapes, write_down }

test "merging two clusters keeps the nearer distance to each other one" {
  var distances = Table<Int>.from_cells(pairs, 4, [10, 20, 21, 35, 31, 32])
  expect distances.merge_items(1, 0, (_, values) => min(values[0], values[1])) == 0
  expect distances.item_count() == 3 and distances.cells == [20, 31, 32]
}

test "merging covariances gives those of the two variables' sum" {
  var covariances = Table<Int>.from_cells(pairs_with_repeats, 3, [4, 1, 9, 2, 3, 16])
  covariances.merge_items(0, 1, (_, values) => match values {
    [a, both, b] => a + 2 * both + b
    else => values.sum()
  })

  expect covariances.cells == [15, 5, 16]
}

test "triples can be merged until no cell is left, and then grow again" {
  var counts = Table<Int>.from_cells(triples, 4, [10, 20, 30, 40])
  var calls = List<(List<Int>, List<Int>)>()
  merged_item = counts.merge_items(1, 0, (others, values) => {
    calls.push((others, values))
    values.sum()
  })

  expect calls == [([2, 3], [40, 30])] and merged_item == 0 and counts.cells == [70]

  expect counts.merge_items(2, 0, (_, _) => panic("called")) == 1
  expect counts.item_count() == 2 and counts.cells.is_empty()

  var asked = List<List<Int>>()
  counts.add_item(members => {
    asked.push(members)
    0
  })

  expect asked == [[0, 1, 2]]
}

test "the rule gets every old cell that a new one stands for, and no other cell changes" {
  shape = each(small_shapes())
  item_count = each(2..6)
  gap = each(Gap.all)
  for kept in 0..item_count {
    for dropped in List.filled_by(item_count, i => i).filter(i => i != kept) {
      var labels = labeled(shape, item_count), calls = 0
      item = labels.merge_items(kept, dropped, (others, values) => {
        calls += 1
        write_down(others, values)
      }, gap)

      expect items_left(item_count, dropped, gap)[item] == kept
      expect calls == all_groups(shape, item_count - 1).count(group => group.has(item))
      expect labels == merged(shape, item_count, kept, dropped, gap)
    }
  }
}

test "a merge that's refused changes nothing" {
  var labels = labeled(pairs, 4)
  expect labels.merge_items(1, 1, (_, _) => []) fails :repeated_item(1)
  expect labels.merge_items(4, 1, (_, _) => []) fails :no_such_item(4)
  expect labels.merge_items(1, -1, (_, _) => []) fails :no_such_item(-1)
  expect labels == labeled(pairs, 4)
}
