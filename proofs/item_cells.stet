// Proves which cells hold an item: one for each group that's one smaller, in the same order.

part of numbering

// The other members of a group that holds the item. It undoes `with_member`.
spec fn without_member(group: [Int], item: Int, spacing: Spacing) -> [Int] {
  if group.size == 0 { return [] }
  highest = group[group.size - 1]
  if highest == item { return group[..group.size - 1] }
  without_member(group[..group.size - 1], item, spacing) + [highest - spacing]
}

proof fn member_can_be_taken_out(group: [Int], item: Int, items: Int, spacing: Spacing) {
  require is_group(group, items, spacing), group.has(item)
  decreases group.size

  spec others = without_member(group, item, spacing)
  claim others.size == group.size - 1 and is_group(others, items - spacing, spacing)
  claim with_member(others, item, spacing) == group

  highest = group[group.size - 1]
  if highest != item {
    member_can_be_taken_out(group[..group.size - 1], item, highest + 1 - spacing, spacing)
  }
}

proof fn member_can_be_put_in(others: [Int], item: Int, items: Int, spacing: Spacing) {
  require is_group(others, items - spacing, spacing), 0 <= item < items
  decreases others.size
  claim is_group(with_member(others, item, spacing), items, spacing)
    and with_member(others, item, spacing).has(item)

  if others.size > 0 and others[others.size - 1] + spacing > item {
    member_can_be_put_in(others[..others.size - 1], item, others[others.size - 1] + 1, spacing)
  }
}

// Of two groups, the one whose highest member is lower comes first.
proof fn highest_member_decides(a: [Int], b: [Int], items: Int, spacing: Spacing) {
  require a.size == b.size, a.size > 0, is_group(a, items, spacing), is_group(b, items, spacing)
  claim if a[a.size - 1] < b[b.size - 1] { exact_rank(a, spacing) < exact_rank(b, spacing) }

  last = a.size - 1
  rank_is_in_range(a, a[last] + 1, spacing)

  // b comes after every group whose members are all below its highest, and a is one of those.
  if a[last] < b[last] { counts_grow(a[last] + 1, b[last], a.size, spacing) }
}

proof fn new_member_keeps_order(a: [Int], b: [Int], item: Int, items: Int, spacing: Spacing) {
  require a.size == b.size,
    is_group(a, items - spacing, spacing),
    is_group(b, items - spacing, spacing)
  require 0 <= item < items, exact_rank(a, spacing) < exact_rank(b, spacing)
  decreases a.size
  claim exact_rank(with_member(a, item, spacing), spacing)
    < exact_rank(with_member(b, item, spacing), spacing)

  last = a.size - 1
  highest_member_decides(b, a, items - spacing, spacing)
  if b[last] + spacing > item {
    if a[last] == b[last] {
      new_member_keeps_order(a[..last], b[..last], item, items, spacing)
    } else {
      member_can_be_put_in(a, item, items, spacing)
      member_can_be_put_in(b, item, items, spacing)  // So both are still groups.

      // b's highest member stays above both a's and the item.
      highest_member_decides(
        with_member(a, item, spacing),
        with_member(b, item, spacing),
        items,
        spacing,
      )
    }
  }
}

// The cells that an item has with each group that's one smaller, in the order of those groups.
spec fn Numbering.item_cells(self, item: Int) -> [Int] {
  spacing = @shape.spacing()
  pool = @item_count - spacing
  size = @shape.group_size - 1
  range_list(0, group_count(pool, size, spacing)).map(at => {
    exact_rank(with_member(exact_group(at, pool, size, spacing), item, spacing), spacing)
  })
}

// Whether these are in ascending order, and are just the cells that do, or don't, hold an item.
spec fn Numbering.are_all_cells(self, cells: [Int], item: Int, with_item: Bool) -> Bool {
  (every cell in cells { 0 <= cell < @cell_count and @holds(cell, item) == with_item })
    and (every j in 0..cells.size {
      every i in 0..j { cells[i] < cells[j] }
    })
    and every cell in 0..@cell_count {
      if @holds(cell, item) == with_item { cells.has(cell) }
    }
}

proof fn item_cells_are_complete(numbering: Numbering, item: Int) {
  require 0 <= item < numbering.item_count
  claim numbering.are_all_cells(numbering.item_cells(item), item, true)

  spacing = numbering.shape.spacing()
  items = numbering.item_count
  size = numbering.shape.group_size - 1
  cells = numbering.item_cells(item)
  prove every at, cell in cells {
    0 <= cell < numbering.cell_count and numbering.holds(cell, item)
  } by {
    others = exact_group(at, items - spacing, size, spacing)
    member_can_be_put_in(others, item, items, spacing)
    cell_has_one_group(numbering, with_member(others, item, spacing), cell)
  }

  prove every j in 0..cells.size {
    every i in 0..j { cells[i] < cells[j] }
  } by {
    new_member_keeps_order(
      exact_group(i, items - spacing, size, spacing),
      exact_group(j, items - spacing, size, spacing),
      item,
      items,
      spacing,
    )
  }

  prove every cell in 0..numbering.cell_count {
    if numbering.holds(cell, item) { cells.has(cell) }
  } by {
    others = without_member(numbering.group_at(cell), item, spacing)
    at = exact_rank(others, spacing)
    member_can_be_taken_out(numbering.group_at(cell), item, items, spacing)
    rank_is_in_range(others, items - spacing, spacing)
    ranks_differ(others, exact_group(at, items - spacing, size, spacing), items - spacing, spacing)
    prove cells[at] == cell
  }
}

// In such a list, the cells below `end` are the first so many.
proof fn cells_are_counted(
  numbering: Numbering,
  cells: [Int],
  item: Int,
  with_item: Bool,
  end: Int,
) {
  require numbering.are_all_cells(cells, item, with_item), 0 <= end <= numbering.cell_count
  decreases end

  spec count = if with_item {
    numbering.count_with(item, end)
  } else {
    end - numbering.count_with(item, end)
  }

  claim count <= cells.size and every at, cell in cells { (cell < end) == (at < count) }

  if end > 0 {
    cells_are_counted(numbering, cells, item, with_item, end - 1)
  }
}

proof fn item_has_a_cell_for_each_group(numbering: Numbering, item: Int) {
  require 0 <= item < numbering.item_count

  spec spacing = numbering.shape.spacing()
  claim numbering.count_with(item, numbering.cell_count)
    == group_count(numbering.item_count - spacing, numbering.shape.group_size - 1, spacing)

  item_cells_are_complete(numbering, item)
  cells_are_counted(numbering, numbering.item_cells(item), item, true, numbering.cell_count)
}

// The nth group that's one smaller makes the nth of the item's cells.
proof fn item_cells_are_in_order(numbering: Numbering, item: Int, others: [Int]) {
  spec spacing = numbering.shape.spacing()

  require 0 <= item < numbering.item_count, others.size == numbering.shape.group_size - 1
  require is_group(others, numbering.item_count - spacing, spacing)

  claim numbering.count_with(item, exact_rank(with_member(others, item, spacing), spacing))
    == exact_rank(others, spacing)

  pool = numbering.item_count - spacing
  at = exact_rank(others, spacing)
  cells = numbering.item_cells(item)
  rank_is_in_range(others, pool, spacing)
  ranks_differ(others, exact_group(at, pool, others.size, spacing), pool, spacing)
  item_cells_are_complete(numbering, item)
  cells_are_counted(numbering, cells, item, true, cells[at])
}

// No two of an item's cells have the same place among them.
internal proof fn item_cells_have_own_places(numbering: Numbering, item: Int, end: Int) {
  decreases max(end, 0)
  claim every cell in 0..end {
    numbering.count_with(item, cell) + Int(numbering.holds(cell, item))
      <= numbering.count_with(item, end)
  }

  claim every high in 0..end {
    every low in 0..high {
      if numbering.holds(low, item) {
        numbering.count_with(item, low) < numbering.count_with(item, high)
      }
    }
  }

  if end > 0 { item_cells_have_own_places(numbering, item, end - 1) }
}

// What a group's members were called before an item was removed, and the later ones moved down.
internal spec fn skipping(group: [Int], item: Int) -> [Int] {
  group.map(member => if member < item { member } else { member + 1 })
}

proof fn skipping_keeps_order(a: [Int], b: [Int], item: Int, items: Int, spacing: Spacing) {
  require a.size == b.size, is_group(a, items, spacing), is_group(b, items, spacing)
  require exact_rank(a, spacing) < exact_rank(b, spacing)
  decreases a.size
  claim exact_rank(skipping(a, item), spacing) < exact_rank(skipping(b, item), spacing)

  last = a.size - 1
  if a[last] == b[last] {
    skipping_keeps_order(a[..last], b[..last], item, items, spacing)
    prove skipping(a, item)[..last] == skipping(a[..last], item)
    prove skipping(b, item)[..last] == skipping(b[..last], item)
  } else {
    highest_member_decides(skipping(a, item), skipping(b, item), items + 1, spacing)
  }
}

// The cells that don't hold an item, in the order of the groups that they'd have without it.
spec fn Numbering.other_cells(self, item: Int) -> [Int] {
  spacing = @shape.spacing()
  pool = @item_count - 1
  size = @shape.group_size
  range_list(0, group_count(pool, size, spacing)).map(at => {
    exact_rank(skipping(exact_group(at, pool, size, spacing), item), spacing)
  })
}

proof fn other_cells_are_complete(numbering: Numbering, item: Int) {
  require 0 <= item < numbering.item_count
  claim numbering.are_all_cells(numbering.other_cells(item), item, false)

  spacing = numbering.shape.spacing()
  pool = numbering.item_count - 1
  size = numbering.shape.group_size
  cells = numbering.other_cells(item)
  prove every at, cell in cells {
    0 <= cell < numbering.cell_count and not numbering.holds(cell, item)
  } by {
    cell_has_one_group(numbering, skipping(exact_group(at, pool, size, spacing), item), cell)
  }

  prove every j in 0..cells.size {
    every i in 0..j { cells[i] < cells[j] }
  } by {
    skipping_keeps_order(
      exact_group(i, pool, size, spacing),
      exact_group(j, pool, size, spacing),
      item,
      pool,
      spacing,
    )
  }

  prove every cell in 0..numbering.cell_count {
    if not numbering.holds(cell, item) { cells.has(cell) }
  } by {
    group = numbering.group_at(cell).map(member => if member < item { member } else { member - 1 })
    at = exact_rank(group, spacing)
    prove skipping(group, item) == numbering.group_at(cell)
    rank_is_in_range(group, pool, spacing)
    ranks_differ(group, exact_group(at, pool, size, spacing), pool, spacing)
    prove cells[at] == cell
  }
}

// Removing an item lowers each other cell's number by the number of the item's cells below it.
internal proof fn other_cells_close_up(
  numbering: Numbering,
  shrunk: Numbering,
  item: Int,
  cell: Int,
) {
  require shrunk.shape == numbering.shape, shrunk.item_count == numbering.item_count - 1
  require 0 <= item < numbering.item_count, 0 <= cell < shrunk.cell_count
  claim numbering.find_cell(skipping(shrunk.group_at(cell), item)) is some(was)
    and not numbering.holds(was, item)
    and was - numbering.count_with(item, was) == cell

  cells = numbering.other_cells(item)
  group = skipping(shrunk.group_at(cell), item)
  other_cells_are_complete(numbering, item)
  cells_are_counted(numbering, cells, item, false, cells[cell])
  cell_has_one_group(numbering, group, cells[cell])
  ordering_reaches_cell(numbering, group, cells[cell])
}
