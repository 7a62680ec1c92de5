// Packed tables with one cell for each unordered pair, triple or larger group of items.

pub module

part entries
part merging
part removing
part square
part swapping
part proofs/merging
part proofs/removing
part proofs/swapping

part clustering
part clustering/by_hand
part clustering/joining
part clustering/ward
part clustering/proofs/joining
part clustering/proofs/ward

import ./clustering/mean
import ./clustering/tiles { Tiles }
import ./clustering/triangle { Cluster, Link, Triangle }
import ./counting { group_count, small_counts }
import ./history
import ./nan { has_nan, is_nan }
import ./numbering {
  are_distinct, cell_has_its_members, item_cells_have_own_places, ordering_reaches_cell,
  other_cells_close_up, skipping, cell_has_one_group, max_list_size,
}
import ./ranking { cells_limit_items, counts_grow, groups_below, ranks_differ }

pub type GroupSize = numbering.GroupSize
pub type Shape = numbering.Shape
pub type Numbering = numbering.Numbering
pub type Problem = numbering.Problem
pub type Miscount = numbering.Miscount

pub const pairs: Shape = Shape { group_size: 2, has_repeats: false }
pub const pairs_with_repeats: Shape = Shape { group_size: 2, has_repeats: true }
pub const triples: Shape = Shape { group_size: 3, has_repeats: false }
pub const triples_with_repeats: Shape = Shape { group_size: 3, has_repeats: true }

// Holds one value for each group of the items `0..item_count()`.
pub type Table<T: Owned> { pub readonly numbering: Numbering, pub readonly cells: List<T> }
  claim @cells.size == @numbering.cell_count

Table is Equal

// Makes a table that has no items yet.
pub fn Table.new(shape: Shape) -> Table<T> {
  claim result.shape() == shape and result.item_count() == 0

  Table { numbering: Numbering.empty(shape), cells: [] }
}

// Makes a table that has the same value in every cell.
pub fn Table.filled<T: Owned + Copy>(shape: Shape, item_count: Size, value: T) -> Table<T>
    fails Problem {
  claim fails == (Numbering.new(shape, item_count) fails _)
  claim if fails { fails :too_many_cells }
  claim if succeeds {
    result.shape() == shape
      and result.item_count() == item_count
      and every cell in result.cells { identical(cell, value) }
  }

  numbering = Numbering.new(shape, item_count)
  Table { numbering, cells: List.filled(numbering.cell_count, value) }
}

// Makes a table by calling `value_of` once for each cell, in order, with its members in ascending
// order.
pub fn Table.filled_by<T: Owned, E>(
  shape: Shape,
  item_count: Size,
  value_of: fn([Int]) -> T fails E,
) -> Table<T> fails Problem | E {
  claim succeeds
    == (Numbering.new(shape, item_count) returns made
      and every cell in 0..made.cell_count { value_of(made.group_at(cell)) succeeds })
  claim if fails Problem(problem) {
    problem is :too_many_cells and Numbering.new(shape, item_count) fails _
  }

  claim if succeeds {
    result.shape() == shape and result.item_count() == item_count
  }

  claim if succeeds {
    every cell, stored in result.cells {
      value_of(result.numbering.group_at(cell)) returns value and identical(stored, value)
    }
  }

  numbering = Numbering.new(shape, item_count)
  Table { numbering, cells: numbering.values_from(0, value_of) }
}

// Makes a table from values that are in cell order, such as another table's `cells`.
pub fn Table.from_cells(shape: Shape, item_count: Size, take cells: List<T>) -> Table<T>
    fails Problem {
  claim succeeds
    == (Numbering.new(shape, item_count) returns made and made.cell_count == old cells.size)
  claim if fails Problem(problem) {
    if Numbering.new(shape, item_count) returns made {
      problem == :wrong_count(Miscount { expected: made.cell_count, given: old cells.size })
    } else {
      problem is :too_many_cells
    }
  }

  claim if succeeds {
    result.shape() == shape
      and result.item_count() == item_count
      and identical(result.cells, old cells)
  }

  numbering = Numbering.new(shape, item_count)
  if cells.size != numbering.cell_count {
    fail :wrong_count(Miscount { expected: numbering.cell_count, given: cells.size })
  }

  Table { numbering, cells }
}

pub fn Table.shape(self) -> Shape { @numbering.shape }
pub fn Table.item_count(self) -> Size { @numbering.item_count }

// Returns the number of the members' cell, or fails with the reason that they don't have one.
pub fn Table.cell_of(self, members: [Int]) -> Size fails Problem {
  claim if fails Problem(problem) {
    @numbering.is_problem_with(problem, members, @shape().group_size, @shape().has_repeats)
  }

  @numbering.cell_of(members)
}

// Returns a cell's members in ascending order, or none if there's no such cell.
pub fn Table.members_of(self, cell: Int) -> List<Int>? { @numbering.members_of(cell) }

// Returns the members' value, or none if they don't have a cell. It isn't a copy, so
// "if edit table.get(members) is some(value)" can change it in place.
pub fn Table.get(self, members: [Int]) -> edit T? { @cells[try @numbering.find_cell(members)] }

// Like `get`, by the cell's number.
pub fn Table.get_cell(self, cell: Int) -> edit T? { @cells.get(cell) }

// Replaces the members' value, or fails if they don't have a cell.
pub fn Table.set(edit self, members: [Int], take value: T) fails Problem {
  claim succeeds == @numbering.has_cell(members)
  claim if fails Problem(problem) {
    @numbering.is_problem_with(problem, members, @shape().group_size, @shape().has_repeats)
  }

  claim @numbering == old @numbering
  claim if succeeds {
    identical(@cells, (old @cells).with_item_at(@cell_of(members), old value))
  } else {
    identical(self, old self)
  }

  @cells[@numbering.cell_of(members)] = value
}

// Visits every cell, in order, with its members in ascending order. It stops if `visit` fails.
pub fn Table.each<T: Owned, E>(self, visit: fn([Int], T) fails E) fails E {
  @numbering.each_from(0, (cell, members) => visit(members, @cells[cell]))
}

// Like `each`, for just the cells that hold an item.
pub fn Table.each_with<T: Owned, E>(self, item: Int, visit: fn([Int], T) fails E)
    fails Problem | E {
  claim if fails Problem(problem) {
    problem == :no_such_item(item) and not 0 <= item < @item_count()
  }

  @numbering.each_with(
    @numbering.check_item(item),
    (_, cell, members) => visit(members, @cells[cell]),
  )
}

// Returns the values that all but one of a group's members have with each item in turn, or none
// where that would be a repeat and there's no cell. For pairs, `row([2])` is row 2 of the square.
pub fn Table.row<T: Owned + Copy>(self, others: [Int]) -> List<T?> fails Problem {
  claim succeeds
    == (others.size + 1 == @shape().group_size
      and (every item in others { 0 <= item < @item_count() })
      and (@shape().has_repeats or are_distinct(others)))
  claim if fails Problem(problem) {
    @numbering.is_problem_with(problem, others, @shape().group_size - 1, @shape().has_repeats)
  }

  claim if succeeds {
    result.size == @item_count()
      and every item, value in result { identical(value, @get(others + [item])) }
  }

  @numbering.check_items(others, @shape().group_size - 1, @shape().has_repeats)
  var members = others + [0], values = List<T?>()
  values.reserve_exact(@item_count())
  for item in 0..@item_count() {
    invariant members.size == others.size + 1 and members[..others.size] == others
    invariant values.size == item
      and every i, value in values { identical(value, @get(others + [i])) }

    members[others.size] = item
    prove members == others + [item]
    values.push(@get(members))
  }

  values
}

// Adds an item, and returns its number, which is the highest. It calls `value_of` once for each new
// cell, with the members in ascending order, so the new item is the last of them.
pub fn Table.add_item<T: Owned, E>(edit self, value_of: fn([Int]) -> T fails E) -> ignorable Size
    fails Problem | E {
  claim succeeds
    == (Numbering.new((old self).shape(), (old self).item_count() + 1) returns larger
      and every cell in (old @cells.size)..larger.cell_count {
        value_of(larger.group_at(cell)) succeeds
      })

  claim if fails Problem(problem) {
    problem is :too_many_cells and Numbering.new(@shape(), @item_count() + 1) fails _
  }

  claim if fails { identical(self, old self) }
  claim if succeeds {
    result == (old self).item_count()
      and @item_count() == result + 1
      and @shape() == (old self).shape()
  }

  claim @cells.size >= old @cells.size and identical(@cells[..old @cells.size], old @cells)
  claim every cell in (old @cells.size)..@cells.size {
    value_of(@numbering.group_at(cell)) returns value and identical(@cells[cell], value)
  }

  item = @item_count()
  proof cells_limit_items(item, @shape().group_size, @shape().spacing())
  grown = Numbering.new(@shape(), item + 1)
  proof counts_grow(item, item + 1, @shape().group_size, @shape().spacing())
  added = grown.values_from(@cells.size, value_of)
  @cells.append(added)
  @numbering = grown
  item
}

// Returns a table of just these items. Its item i is this table's `items[i]`.
pub fn Table.subset<T: Owned + Copy>(self, items: [Int]) -> Table<T> fails Problem {
  claim succeeds == (are_distinct(items) and every item in items { 0 <= item < @item_count() })
  claim if succeeds { result.is_subset_of(self, items) }
  claim if fails Problem(problem) {
    @numbering.is_problem_with(problem, items, items.size, may_repeat: false)
  }

  @numbering.check_items(items, items.size, may_repeat: false)
  proof {
    pigeonhole_in_range(items, item => item, 0, @item_count())
    counts_grow(items.size, @item_count(), @shape().group_size, @shape().spacing())
  }

  chosen = Numbering.new(@shape(), items.size)
  var cells = List<T>(), originals = List<Int>()
  cells.reserve_exact(chosen.cell_count)
  chosen.each_from(0, (cell, members) => {
    invariant cells.size == cell
    invariant every done in 0..cell {
      chosen.members_of(done) is some(group)
        and identical(some(cells[done]), @get(group.map(member => items[member])))
    }

    originals.clear()
    for at, member in members {
      invariant originals == members[..at].map(each => items[each])

      originals.push(items[member])
    }

    cells.push(@get(originals) else panic("chosen items have a cell"))
  })

  Table { numbering: chosen, cells }
}

// Renumbers the items, so that item i is the one that was `order[i]`. The order has to name each
// item once. It makes a new list of cells, so for a moment there are two.
pub fn Table.reorder<T: Owned + Copy>(edit self, order: [Int]) fails Problem {
  claim succeeds
    == (order.size == (old self).item_count()
      and are_distinct(order)
      and every item in order { 0 <= item < order.size })
  claim if succeeds { @is_subset_of(old self, order) } else { identical(self, old self) }
  claim if fails Problem(problem) {
    @numbering.is_problem_with(problem, order, @item_count(), may_repeat: false)
  }

  if order.size != @item_count() {
    fail :wrong_count(Miscount { expected: @item_count(), given: order.size })
  }

  self = @subset(order)
}

// Whether each cell has the value that the whole table has for the items that it stands for.
pub spec fn Table.is_subset_of(self, whole: Table<T>, items: [Int]) -> Bool {
  @shape() == whole.shape() and @item_count() == items.size and every cell, value in @cells {
    @numbering.members_of(cell) is some(group)
      and identical(some(value), whole.get(group.map(member => items[member])))
  }
}
