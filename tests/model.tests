// Slow, plain versions of what the package does. They only call it to wrap a list of cells.

import pairtable { Gap, Shape, Table }

// Every shape with up to four members.
pub fn small_shapes() -> List<Shape> {
  List.filled_by(8, i => Shape { group_size: i / 2 + 1, has_repeats: i % 2 == 1 })
}

// Every list of `size` items, in every order.
pub fn all_lists(size: Int, item_count: Int) -> List<List<Int>> {
  var lists: List<List<Int>> = [[]]
  for _ in 0..size {
    lists = lists.flat_map(list => List.filled_by(item_count, item => list + [item]))
  }

  lists
}

pub fn is_allowed(shape: Shape, members: [Int]) -> Bool {
  shape.has_repeats or Set.of(members).size == members.size
}

// Every group, in the order of its cell.
pub fn all_groups(shape: Shape, item_count: Int) -> List<List<Int>> {
  var groups: List<List<Int>> = [[]]
  for _ in 0..shape.group_size {
    groups = groups
      .flat_map(group => List.filled_by(item_count, item => group + [item]))
      .filter(members => members.is_sorted() and is_allowed(shape, members))
  }

  groups.sorted_by(members => members.reversed())
}

// A table in which each cell holds its own members, so that it shows where every value came from.
pub fn labeled(shape: Shape, item_count: Int) -> Table<List<Int>> {
  Table.from_cells(shape, item_count, all_groups(shape, item_count))
}

// What a labeled table should become if its item i is the one that was `items[i]`.
pub fn relabeled(shape: Shape, items: [Int]) -> Table<List<Int>> {
  labels = all_groups(shape, items.size).map(group => group.map(member => items[member]).sorted())
  Table.from_cells(shape, items.size, labels)
}

// The old number of each item that's left after a removal.
pub fn items_left(item_count: Int, removed: Int, gap: Gap) -> List<Int> {
  var items = List.filled_by(item_count, i => i)
  if gap is :shift_down { items.remove(removed) } else { items.swap_remove(removed) }
  items
}

// A merge rule for a labeled table, which writes down all that it's given.
pub fn write_down(others: [Int], values: [List<Int>]) -> List<Int> {
  others + [-1] + values.flatten()
}

// What a labeled table should become after a merge by `write_down`.
pub fn merged(
  shape: Shape,
  item_count: Int,
  kept: Int,
  dropped: Int,
  gap: Gap,
) -> Table<List<Int>> {
  var sources = Map<List<Int>, List<List<Int>>>()
  for source in all_groups(shape, item_count).sorted_by(group => group.count(i => i == dropped)) {
    sources.get_or_insert(source.map(i => if i == dropped { kept } else { i }).sorted(), [])
      .push(source)
  }

  labels = relabeled(shape, items_left(item_count, dropped, gap)).cells.map(group => {
    if group.has(kept) { write_down(group.filter(i => i != kept), sources[group]) } else { group }
  })

  Table.from_cells(shape, item_count - 1, labels)
}
