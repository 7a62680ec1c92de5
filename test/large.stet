// Takes tables of millions of cells through each kind of change, and checks every value.

import pairtable { Shape, Table, pairs, triples_with_repeats }

// Each cell holds the sum of its members' weights.
fn check(sums: Table<Int>, weights: [Int], stage: Str) {
  if sums.item_count() != weights.size { panic("the item count is wrong after {stage}") }
  item = weights.size / 2
  var visited = 0, with_item = 0
  sums.each((members, sum) => {
    if sum != members.sum(member => weights[member]) { panic("{members} is wrong after {stage}") }
    visited += 1
    if members.has(item) { with_item += 1 }
  })

  if visited != sums.cells.size { panic("`each` made {visited} visits after {stage}") }

  sums.each_with(item, (members, sum) => {
    if not members.has(item) or sums.get(members) != sum { panic("{members} is wrong in a row") }
    with_item -= 1
  })

  if with_item != 0 {
    panic("`each_with` is off by {with_item} visits after {stage}")
  }
}

fn exercise(shape: Shape, item_count: Size) {
  var weights = List.filled_by(item_count, item => item * item * item), sums = Table<Int>.new(shape)
  for _ in weights { sums.add_item(members => members.sum(item => weights[item])) }
  check(sums, weights, "growing")

  // 7919 is a prime, so this names each item once.
  order = List.filled_by(item_count, item => item * 7919 % item_count)
  sums.reorder(order)
  weights = order.map(item => weights[item])
  check(sums, weights, "reordering")

  sums.swap_items(1, item_count - 2)
  weights.swap(1, item_count - 2)
  check(sums, weights, "swapping")

  sums.remove_item(3)
  weights.remove(3)

  // The merged item takes the dropped one's weight, so a cell that the merge misses will be wrong.
  for dropped in 0..10 {
    sums.merge_items(dropped + 1, dropped, (_, values) => values[values.size - 1], :move_last)
    weights[dropped + 1] = weights[dropped]
    weights.swap_remove(dropped)
  }

  check(sums, weights, "removing and merging")
}

fn main() {
  exercise(pairs, 3000)
  exercise(triples_with_repeats, 250)
  exercise(Shape { group_size: 6, has_repeats: false }, 30)

  weights = List.filled_by(3000, item => item * item)
  rows = weights.map(a => weights.map(b => a + b))
  check(Table.from_square(rows, :keep_diagonal), weights, "importing")
}
