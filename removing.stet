// Removes an item, and fills the gap that it leaves in the numbers.

part of pairtable

// How to fill the gap that an item leaves in the numbers.
// - `shift_down` keeps the items in order, as a List's `remove` does. It moves all the later cells.
// - `move_last` gives the last item its number, as `swap_remove` does. It moves one item's cells.
pub type Gap = shift_down | move_last

// The old number of each item that's left after a removal.
pub spec fn items_left(item_count: Int, removed: Int, gap: Gap) -> [Int] {
  range_list(0, item_count - 1).map(item => match gap {
    :shift_down => if item < removed { item } else { item + 1 }
    :move_last => if item == removed { item_count - 1 } else { item }
  })
}

// Removes an item and every cell that holds it.
pub fn Table.remove_item(edit self, item: Int, gap: Gap = :shift_down) fails Problem {
  claim succeeds == (0 <= item < (old self).item_count())
  claim if fails Problem(problem) { problem == :no_such_item(item) }
  claim if succeeds {
    @shape() == (old self).shape() and @item_count() == (old self).item_count() - 1
  } else {
    identical(self, old self)
  }

  claim if succeeds {
    @is_subset_of(old self, items_left((old self).item_count(), item, gap))
  }

  removed = @numbering.check_item(item)
  last = @item_count() - 1
  shrunk = Numbering.new(@shape(), last)
  match gap {
    :shift_down => move_to_end(edit @cells, @numbering, removed)
    :move_last => @swap_items(removed, last)
  }

  spec moved = self
  @cells.truncate(shrunk.cell_count)
  @numbering = shrunk
  proof if gap is :shift_down {
    closing_up_keeps_values(self, old self, item)
  } else {
    dropping_last_keeps_values(self, moved, old self, item)
  }
}

// Moves the cells that hold an item to the end. The others keep their order, which is the one that
// they have once the later items are renumbered.
fn move_to_end<T: Owned>(edit cells: [T], numbering: Numbering, item: Size) {
  proved require cells.size == numbering.cell_count and item < numbering.item_count
  claim is_closed_up(cells, old cells, numbering, item, cells.size)

  spec before = cells
  var passed = 0, next = 0
  numbering.each_with(item, (done, cell, _) => {
    invariant passed == done
      and done == numbering.count_with(item, next)
      and 0 <= next <= cells.size
    invariant is_closed_up(cells, before, numbering, item, next)

    // `next` is just past the last of the item's cells that was visited.
    invariant next == 0 or numbering.holds(next - 1, item)

    proof no_cell_is_between(numbering, item, next, cell)
    move_down(edit cells, next, cell, done)
    passed = done + 1
    next = cell + 1
  })

  proof no_cell_is_between(numbering, item, next, cells.size)
  move_down(edit cells, next, cells.size, passed)
}

fn move_down<T: Owned>(edit cells: [T], start: Int, end: Int, distance: Int) {
  require 0 <= distance <= start and end <= cells.size
  proved require start <= end
  claim is_moved_down(cells, old cells, start, end, distance)

  if distance == 0 { return }
  for cell in start..end { cells.swap(cell - distance, cell) }
}
