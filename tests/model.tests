// Slow, plain versions of what the package does. They only call it to wrap a list of cells.

import pairtable { Shape, Table }

// Every shape with up to four members.
pub fn small_shapes() -> List<Shape> {
  List.filled_by(8, i => Shape { group_size: i / 2 + 1, has_repeats: i % 2 == 1 })
}

// Every list of `size` items, in every order.
pub fn all_lists(size: Int, item_count: Int) -> List<List<Int>> {
  var lists: List<List<Int>> = [[]]
  for _ in 0..size {
    lists = lists.flat_map(list => List.filled_by(item_count, item => list + [item]))
  }

  lists
}

pub fn is_allowed(shape: Shape, members: [Int]) -> Bool {
  shape.has_repeats or Set.of(members).size == members.size
}

// Every group, in the order of its cell.
pub fn all_groups(shape: Shape, item_count: Int) -> List<List<Int>> {
  all_lists(shape.group_size, item_count)
    .filter(members => members.is_sorted() and is_allowed(shape, members))
    .sorted_by(members => members.reversed())
}

// A table in which each cell holds its own members, so that it shows where every value came from.
pub fn labeled(shape: Shape, item_count: Int) -> Table<List<Int>> {
  Table.from_cells(shape, item_count, all_groups(shape, item_count))
}

// What a labeled table should become if its item i is the one that was `items[i]`.
pub fn relabeled(shape: Shape, items: [Int]) -> Table<List<Int>> {
  labels = all_groups(shape, items.size).map(group => group.map(member => items[member]).sorted())
  Table.from_cells(shape, items.size, labels)
}
