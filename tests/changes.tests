// Runs generated changes on a table and on a Map whose keys are names that never get renumbered.

import pairtable { Gap, Table }
import ./model { all_groups, items_left, small_shapes }

type Change = add | remove(u8, Gap) | swap(u8, u8) | merge(u8, u8, Gap) | rotate(u8) | drop_first

type Changes = List<Change> where it.size <= 12

fn key_of(names: [Int], members: [Int]) -> List<Int> { members.map(i => names[i]).sorted() }

// A number that's different for every key.
fn first_value(key: [Int]) -> Int {
  var value = 0
  for name in key { value = value * 20 + name }
  value
}

test "values stay with their items through any changes" (changes: Changes, shape_number: u8) {
  shape = small_shapes()[shape_number % 8]
  var names: List<Int> = [0, 1, 2, 3, 4], next_name = 5
  var scores = Table.filled_by(shape, 5, first_value)
  var model = Map.of(all_groups(shape, 5), key => (key, first_value(key)))
  for change in changes {
    count = names.size
    match change {
      :add => {
        names.push(next_name)
        scores.add_item(members => first_value(key_of(names, members)))
        for group in all_groups(shape, names.size).filter(group => group.has(count)) {
          model[key_of(names, group)] = first_value(key_of(names, group))
        }

        next_name += 1
      }
      :remove(item, gap) => if count > 0 {
        scores.remove_item(item % count, gap)
        names = items_left(count, item % count, gap).map(i => names[i])
      }
      :swap(a, b) => if count > 0 {
        scores.swap_items(a % count, b % count)
        names.swap(a % count, b % count)
      }
      :merge(a, b, gap) => if count > 0 and a % count != b % count {
        (kept, dropped) = (names[a % count], names[b % count])
        var sums = Map<List<Int>, Int>()
        for key, value in model {
          sums.get_or_insert(key.map(n => if n == dropped { kept } else { n }).sorted(), 0) += value
        }

        model = sums
        scores.merge_items(a % count, b % count, (_, values) => values.sum(), gap)
        names = items_left(count, b % count, gap).map(i => names[i])
      }
      :rotate(by_items) => {
        order = List.filled_by(count, i => (i + by_items) % count)
        scores.reorder(order)
        names = order.map(i => names[i])
      }
      :drop_first => if count > 0 {
        scores = scores.subset(List.filled_by(count - 1, i => i + 1))
        names.remove(0)
      }
    }

    expect scores.item_count() == names.size
    expect scores.cells == all_groups(shape, names.size).map(group => model[key_of(names, group)])
  }
}
