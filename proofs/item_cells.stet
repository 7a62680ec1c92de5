// Proves which cells hold an item: one for each group that's one smaller, in the same order.

part of numbering

// The other members of a group that holds the item. It undoes `with_member`.
spec fn without_member(group: [Int], item: Int, step: Step) -> [Int] {
  if group.size == 0 { return [] }
  highest = group[group.size - 1]
  if highest == item { return group[..group.size - 1] }
  without_member(group[..group.size - 1], item, step) + [highest - step]
}

proof fn member_can_be_taken_out(group: [Int], item: Int, items: Int, step: Step) {
  require is_group(group, items, step), group.has(item)
  decreases group.size

  spec others = without_member(group, item, step)
  claim others.size == group.size - 1 and is_group(others, items - step, step)
  claim with_member(others, item, step) == group

  highest = group[group.size - 1]
  if highest != item {
    member_can_be_taken_out(group[..group.size - 1], item, highest + 1 - step, step)
  }
}

proof fn member_can_be_put_in(others: [Int], item: Int, items: Int, step: Step) {
  require is_group(others, items - step, step), 0 <= item < items
  decreases others.size
  claim is_group(with_member(others, item, step), items, step)
    and with_member(others, item, step).has(item)

  if others.size > 0 and others[others.size - 1] + step > item {
    member_can_be_put_in(others[..others.size - 1], item, others[others.size - 1] + 1, step)
  }
}

// Of two groups, the one whose highest member is lower comes first.
proof fn highest_member_decides(a: [Int], b: [Int], items: Int, step: Step) {
  require a.size == b.size, a.size > 0, is_group(a, items, step), is_group(b, items, step)
  claim if a[a.size - 1] < b[b.size - 1] { exact_rank(a, step) < exact_rank(b, step) }

  last = a.size - 1
  rank_is_in_range(a, a[last] + 1, step)

  // b comes after every group whose members are all below its highest, and a is one of those.
  if a[last] < b[last] { counts_grow(a[last] + 1, b[last], a.size, step) }
}

proof fn new_member_keeps_order(a: [Int], b: [Int], item: Int, items: Int, step: Step) {
  require a.size == b.size, is_group(a, items - step, step), is_group(b, items - step, step)
  require 0 <= item < items, exact_rank(a, step) < exact_rank(b, step)
  decreases a.size
  claim exact_rank(with_member(a, item, step), step) < exact_rank(with_member(b, item, step), step)

  last = a.size - 1
  highest_member_decides(b, a, items - step, step)
  if b[last] + step > item {
    if a[last] == b[last] {
      new_member_keeps_order(a[..last], b[..last], item, items, step)
    } else {
      member_can_be_put_in(a, item, items, step)
      member_can_be_put_in(b, item, items, step)  // So both are still groups.

      // b's highest member stays above both a's and the item.
      highest_member_decides(with_member(a, item, step), with_member(b, item, step), items, step)
    }
  }
}

// The cells that an item has with each group that's one smaller, in the order of those groups.
spec fn Numbering.item_cells(self, item: Int) -> [Int] {
  step = @shape.step()
  pool = @item_count - step
  size = @shape.group_size - 1
  range_list(0, group_count(pool, size, step)).map(at => {
    exact_rank(with_member(exact_group(at, pool, size, step), item, step), step)
  })
}

// Whether these are in ascending order, and are just the cells that do, or don't, hold an item.
spec fn Numbering.are_all_cells(self, cells: [Int], item: Int, with_item: Bool) -> Bool {
  (every cell in cells { 0 <= cell < @cell_count and @holds(cell, item) == with_item })
    and (every j in 0..cells.size {
      every i in 0..j { cells[i] < cells[j] }
    })
    and every cell in 0..@cell_count {
      if @holds(cell, item) == with_item { cells.has(cell) }
    }
}

proof fn item_cells_are_complete(numbering: Numbering, item: Int) {
  require 0 <= item < numbering.item_count
  claim numbering.are_all_cells(numbering.item_cells(item), item, true)

  step = numbering.shape.step()
  items = numbering.item_count
  size = numbering.shape.group_size - 1
  cells = numbering.item_cells(item)
  prove every at, cell in cells {
    0 <= cell < numbering.cell_count and numbering.holds(cell, item)
  } by {
    others = exact_group(at, items - step, size, step)
    member_can_be_put_in(others, item, items, step)
    cell_has_one_group(numbering, with_member(others, item, step), cell)
  }

  prove every j in 0..cells.size {
    every i in 0..j { cells[i] < cells[j] }
  } by {
    new_member_keeps_order(
      exact_group(i, items - step, size, step),
      exact_group(j, items - step, size, step),
      item,
      items,
      step,
    )
  }

  prove every cell in 0..numbering.cell_count {
    if numbering.holds(cell, item) { cells.has(cell) }
  } by {
    others = without_member(numbering.group_at(cell), item, step)
    at = exact_rank(others, step)
    member_can_be_taken_out(numbering.group_at(cell), item, items, step)
    rank_is_in_range(others, items - step, step)
    ranks_differ(others, exact_group(at, items - step, size, step), items - step, step)
    prove cells[at] == cell
  }
}

// In such a list, the cells below `end` are the first so many.
proof fn cells_are_counted(
  numbering: Numbering,
  cells: [Int],
  item: Int,
  with_item: Bool,
  end: Int,
) {
  require numbering.are_all_cells(cells, item, with_item), 0 <= end <= numbering.cell_count
  decreases end

  spec count = if with_item {
    numbering.count_with(item, end)
  } else {
    end - numbering.count_with(item, end)
  }

  claim count <= cells.size and every at, cell in cells { (cell < end) == (at < count) }

  if end > 0 {
    cells_are_counted(numbering, cells, item, with_item, end - 1)
  }
}

proof fn item_has_a_cell_for_each_group(numbering: Numbering, item: Int) {
  require 0 <= item < numbering.item_count

  spec step = numbering.shape.step()
  claim numbering.count_with(item, numbering.cell_count)
    == group_count(numbering.item_count - step, numbering.shape.group_size - 1, step)

  item_cells_are_complete(numbering, item)
  cells_are_counted(numbering, numbering.item_cells(item), item, true, numbering.cell_count)
}

// The nth group that's one smaller makes the nth of the item's cells.
proof fn item_cells_are_in_order(numbering: Numbering, item: Int, others: [Int]) {
  spec step = numbering.shape.step()

  require 0 <= item < numbering.item_count, others.size == numbering.shape.group_size - 1
  require is_group(others, numbering.item_count - step, step)

  claim numbering.count_with(item, exact_rank(with_member(others, item, step), step))
    == exact_rank(others, step)

  pool = numbering.item_count - step
  at = exact_rank(others, step)
  cells = numbering.item_cells(item)
  rank_is_in_range(others, pool, step)
  ranks_differ(others, exact_group(at, pool, others.size, step), pool, step)
  item_cells_are_complete(numbering, item)
  cells_are_counted(numbering, cells, item, true, cells[at])
}

// No two of an item's cells have the same place among them.
internal proof fn item_cells_have_own_places(numbering: Numbering, item: Int, end: Int) {
  decreases max(end, 0)
  claim every cell in 0..end {
    numbering.count_with(item, cell) + Int(numbering.holds(cell, item))
      <= numbering.count_with(item, end)
  }

  claim every high in 0..end {
    every low in 0..high {
      if numbering.holds(low, item) {
        numbering.count_with(item, low) < numbering.count_with(item, high)
      }
    }
  }

  if end > 0 { item_cells_have_own_places(numbering, item, end - 1) }
}

// What a group's members were called before an item was removed, and the later ones moved down.
internal spec fn skipping(group: [Int], item: Int) -> [Int] {
  group.map(member => if member < item { member } else { member + 1 })
}

proof fn skipping_keeps_order(a: [Int], b: [Int], item: Int, items: Int, step: Step) {
  require a.size == b.size, is_group(a, items, step), is_group(b, items, step)
  require exact_rank(a, step) < exact_rank(b, step)
  decreases a.size
  claim exact_rank(skipping(a, item), step) < exact_rank(skipping(b, item), step)

  last = a.size - 1
  if a[last] == b[last] {
    skipping_keeps_order(a[..last], b[..last], item, items, step)
    prove skipping(a, item)[..last] == skipping(a[..last], item)
    prove skipping(b, item)[..last] == skipping(b[..last], item)
  } else {
    highest_member_decides(skipping(a, item), skipping(b, item), items + 1, step)
  }
}

// The cells that don't hold an item, in the order of the groups that they'd have without it.
spec fn Numbering.other_cells(self, item: Int) -> [Int] {
  step = @shape.step()
  pool = @item_count - 1
  size = @shape.group_size
  range_list(0, group_count(pool, size, step)).map(at => {
    exact_rank(skipping(exact_group(at, pool, size, step), item), step)
  })
}

proof fn other_cells_are_complete(numbering: Numbering, item: Int) {
  require 0 <= item < numbering.item_count
  claim numbering.are_all_cells(numbering.other_cells(item), item, false)

  step = numbering.shape.step()
  pool = numbering.item_count - 1
  size = numbering.shape.group_size
  cells = numbering.other_cells(item)
  prove every at, cell in cells {
    0 <= cell < numbering.cell_count and not numbering.holds(cell, item)
  } by {
    cell_has_one_group(numbering, skipping(exact_group(at, pool, size, step), item), cell)
  }

  prove every j in 0..cells.size {
    every i in 0..j { cells[i] < cells[j] }
  } by {
    skipping_keeps_order(
      exact_group(i, pool, size, step),
      exact_group(j, pool, size, step),
      item,
      pool,
      step,
    )
  }

  prove every cell in 0..numbering.cell_count {
    if not numbering.holds(cell, item) { cells.has(cell) }
  } by {
    group = numbering.group_at(cell).map(member => if member < item { member } else { member - 1 })
    at = exact_rank(group, step)
    prove skipping(group, item) == numbering.group_at(cell)
    rank_is_in_range(group, pool, step)
    ranks_differ(group, exact_group(at, pool, size, step), pool, step)
    prove cells[at] == cell
  }
}

// Removing an item lowers each other cell's number by the number of the item's cells below it.
internal proof fn other_cells_close_up(
  numbering: Numbering,
  shrunk: Numbering,
  item: Int,
  cell: Int,
) {
  require shrunk.shape == numbering.shape, shrunk.item_count == numbering.item_count - 1
  require 0 <= item < numbering.item_count, 0 <= cell < shrunk.cell_count
  claim numbering.find_cell(skipping(shrunk.group_at(cell), item)) is some(was)
    and not numbering.holds(was, item)
    and was - numbering.count_with(item, was) == cell

  cells = numbering.other_cells(item)
  group = skipping(shrunk.group_at(cell), item)
  other_cells_are_complete(numbering, item)
  cells_are_counted(numbering, cells, item, false, cells[cell])
  cell_has_one_group(numbering, group, cells[cell])
  ordering_reaches_cell(numbering, group, cells[cell])
}
