// Takes tables of millions of cells through each kind of change, and checks every value.

import pairtable { Shape, Table, pairs, triples_with_repeats }

// Each cell holds the sum of its members' weights.
fn check(sums: Table<Int>, weights: [Int], stage: Str) {
  if sums.item_count() != weights.size { panic("the item count is wrong after {stage}") }
  sums.each((members, sum) => {
    if sum != members.sum(item => weights[item]) { panic("{members} is wrong after {stage}") }
  })
}

fn exercise(shape: Shape, item_count: Size) {
  var weights = List.filled_by(item_count, item => item * item * item), sums = Table<Int>.new(shape)
  for _ in weights { sums.add_item(members => members.sum(item => weights[item])) }
  check(sums, weights, "growing")

  // 7919 is a prime, so this names each item once.
  order = List.filled_by(item_count, item => item * 7919 % item_count)
  sums.reorder(order)
  weights = order.map(item => weights[item])
  check(sums, weights, "reordering")

  sums.remove_item(3)
  weights.remove(3)
  for dropped in 0..10 {
    sums.merge_items(dropped + 1, dropped, (_, values) => values[0], :move_last)
    weights.swap_remove(dropped)
  }

  check(sums, weights, "removing and merging")
}

fn main() {
  exercise(pairs, 3000)
  exercise(triples_with_repeats, 250)
  exercise(Shape { group_size: 6, has_repeats: false }, 30)

  weights = List.filled_by(3000, item => item * item)
  rows = weights.map(a => weights.map(b => a + b))
  check(Table.from_square(rows, :keep_diagonal), weights, "importing")
}
