// Slow, plain versions of what the package does, which call none of its code.

import pairtable { Shape }

// Every shape with up to four members.
pub fn small_shapes() -> List<Shape> {
  List.filled_by(8, i => Shape { group_size: i / 2 + 1, has_repeats: i % 2 == 1 })
}

// Every list of `size` items, in every order.
pub fn all_lists(size: Int, item_count: Int) -> List<List<Int>> {
  var lists: List<List<Int>> = [[]]
  for _ in 0..size {
    lists = lists.flat_map(list => List.filled_by(item_count, item => list + [item]))
  }

  lists
}

pub fn is_allowed(shape: Shape, members: [Int]) -> Bool {
  shape.has_repeats or Set.of(members).size == members.size
}

// Every group, in the order of its cell.
pub fn all_groups(shape: Shape, item_count: Int) -> List<List<Int>> {
  all_lists(shape.group_size, item_count)
    .filter(members => members.is_sorted() and is_allowed(shape, members))
    .sorted_by(members => members.reversed())
}
