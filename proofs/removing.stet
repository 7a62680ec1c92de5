// Proves that both ways to fill a removed item's gap leave each value with its items.

part of pairtable

// Whether the values in `start..end` have moved down, and only they and the gap's have moved.
spec fn is_moved_down<T: Owned>(
  cells: [T],
  before: [T],
  start: Int,
  end: Int,
  distance: Int,
) -> Bool {
  cells.size == before.size
    and 0 <= distance <= start
    and end <= cells.size
    and (every at in start - distance..end - distance {
      identical(cells[at], before[at + distance])
    })
    and every at in 0..cells.size {
      if at < start - distance or at >= end { identical(cells[at], before[at]) }
    }
}

// Whether the values below `end` have closed up over the item's cells, and the rest haven't moved.
spec fn is_closed_up<T: Owned>(
  cells: [T],
  before: [T],
  numbering: Numbering,
  item: Int,
  end: Int,
) -> Bool {
  cells.size == before.size and every was in 0..before.size {
    if was >= end {
      identical(cells[was], before[was])
    } else {
      numbering.holds(was, item)
        or identical(cells[was - numbering.count_with(item, was)], before[was])
    }
  }
}

// If two places have as many of an item's cells below them, it has none between them. The other
// cells that are below the first close up to below the gap.
proof fn no_cell_is_between(numbering: Numbering, item: Int, start: Int, end: Int) {
  require 0 <= start, 0 <= end, numbering.count_with(item, start) == numbering.count_with(item, end)
  require start == 0 or numbering.holds(start - 1, item)
  claim start <= end
  claim every cell in start..end {
    not numbering.holds(cell, item)
      and numbering.count_with(item, cell) == numbering.count_with(item, start)
  }

  claim every cell in 0..start {
    numbering.holds(cell, item)
      or cell - numbering.count_with(item, cell) < start - numbering.count_with(item, start)
  }

  prove start <= end by {
    if end < start { item_cells_have_own_places(numbering, item, start - 1) }
  }
}

proof fn closing_up_keeps_values<T: Owned>(after: Table<T>, before: Table<T>, item: Int) {
  spec numbering = before.numbering

  require after.shape() == before.shape(), after.item_count() == before.item_count() - 1
  require 0 <= item < before.item_count()
  require every was, value in before.cells {
    at = was - numbering.count_with(item, was)
    if not numbering.holds(was, item) and at < after.cells.size {
      identical(after.cells[at], value)
    }
  }

  claim after.is_subset_of(before, items_left(before.item_count(), item, :shift_down))

  items = items_left(before.item_count(), item, :shift_down)
  prove every cell, value in after.cells {
    identical(some(value), before.get(after.numbering.group_at(cell).map(member => items[member])))
  } by {
    group = after.numbering.group_at(cell)
    prove group.map(member => items[member]) == skipping(group, item)
    other_cells_close_up(numbering, after.numbering, item, cell)
  }
}

// The cells that don't hold the last item come first, so they keep their numbers without it.
proof fn dropping_last_keeps_values<T: Owned>(
  after: Table<T>,
  swapped: Table<T>,
  before: Table<T>,
  item: Int,
) {
  spec count = before.item_count()

  require after.shape() == before.shape(), after.item_count() == count - 1, 0 <= item < count
  require swapped.is_subset_of(before, range_list(0, count).swapped(item, count - 1))
  require after.cells.size <= swapped.cells.size,
    identical(after.cells, swapped.cells[..after.cells.size])

  claim after.is_subset_of(before, items_left(count, item, :move_last))

  items = items_left(count, item, :move_last)
  prove every cell, value in after.cells {
    identical(some(value), before.get(after.numbering.group_at(cell).map(member => items[member])))
  } by {
    group = after.numbering.group_at(cell)
    cell_has_one_group(swapped.numbering, group, cell)
  }
}
