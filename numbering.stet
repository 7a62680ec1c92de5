// Converts between the members that a caller names, in any order, and cell numbers.

part proofs/item_cells

import ./counting { Spacing, count_groups, counts_are_binomials, group_count, max_count }
import ./ranking {
  advance, exact_group, exact_rank, groups_below, insert_member, is_group, rank, rank_is_in_range,
  rank_of_pair, rank_of_triple, ranks_differ, unrank, with_member, counts_grow,
}

// The most values that a List or a slice can hold. The lists in a spec function have no limit, so
// it has to check this one before it passes them to ordinary code, such as a caller's rule.
internal const max_list_size = 1 << 48

// A group's members have to fit in a List.
pub type GroupSize = Int where 1 <= it <= max_list_size

// Says which groups have a cell. With repeats, a group can hold an item more than once.
pub data Shape { group_size: GroupSize, has_repeats: Bool }

internal fn Shape.spacing(self) -> Spacing {
  if @has_repeats { 0 } else { 1 }
}

pub type Problem = wrong_count(Miscount) | no_such_item(Int) | repeated_item(Int) | too_many_cells

pub data Miscount { expected: Int, given: Int }

Problem is Shown {
  fn text(self) -> Text {
    match self {
      :wrong_count(count) => "expected a list of {count.expected}, but got a list of {count.given}"
      :no_such_item(item) => "there's no item {item}"
      :repeated_item(item) => "item {item} is named more than once"
      :too_many_cells => "there would be more cells than memory can address"
    }
  }
}

// Numbers the groups of the items `0..item_count`, and stores nothing for them.
pub type Numbering {
  pub readonly shape: Shape,
  pub readonly item_count: Size,
  pub readonly cell_count: Size,
}
  claim @cell_count == group_count(@item_count, @shape.group_size, @shape.spacing())

Numbering is Equal

pub fn Numbering.new(shape: Shape, item_count: Size) -> Numbering fails Problem {
  claim fails == (group_count(item_count, shape.group_size, shape.spacing()) > max_count)
  claim if succeeds {
    result.shape == shape and result.item_count == item_count
  } else {
    fails :too_many_cells
  }

  cell_count = count_groups(item_count, shape.group_size, shape.spacing()) else fail :too_many_cells
  Numbering { shape, item_count, cell_count }
}

internal fn Numbering.empty(shape: Shape) -> Numbering {
  Numbering { shape, item_count: 0, cell_count: 0 }
}

// Whether there's a cell for these members.
pub spec fn Numbering.has_cell(self, members: [Int]) -> Bool {
  members.size == @shape.group_size
    and (every member in members { 0 <= member < @item_count })
    and (@shape.has_repeats or are_distinct(members))
}

pub spec fn are_distinct(items: [Int]) -> Bool {
  every j in 0..items.size {
    every i in 0..j { items[i] != items[j] }
  }
}

// Whether a problem is true of a list that should name `count` items.
pub spec fn Numbering.is_problem_with(
  self,
  problem: Problem,
  items: [Int],
  count: Int,
  may_repeat: Bool,
) -> Bool {
  match problem {
    :wrong_count(miscount) =>
      items.size != count and miscount.expected == count and miscount.given == items.size
    :no_such_item(item) => items.has(item) and not 0 <= item < @item_count
    :repeated_item(item) => not may_repeat and items.count_of(item) > 1
    :too_many_cells => false
  }
}

// Returns the number of the members' cell, or none if they don't have one.
pub inline fn Numbering.find_cell(self, members: [Int]) -> Size? {
  claim never panics
  claim terminates
  claim (result is not none) == @has_cell(members)
  claim if result is some(cell) {
    cell == exact_rank(members.sorted(), @shape.spacing()) and cell < @cell_count
  }

  if members.size != @shape.group_size { return none }

  // Pairs and triples are put in order without allocating a list.
  match members {
    [a, b] => @find_pair(a, b)
    [a, b, c] => @find_triple(a, b, c)
    else => @find_group(members)
  }
}

inline fn Numbering.find_pair(self, a: Int, b: Int) -> Size? {
  proved require @shape.group_size == 2

  spacing = @shape.spacing()
  low = min(a, b)
  high = max(a, b)
  if low < 0 or high >= @item_count or high - low < spacing { return none }

  proof rank_is_in_range([low, high], @item_count, spacing)
  rank_of_pair(low, high, spacing)
}

inline fn Numbering.find_triple(self, a: Int, b: Int, c: Int) -> Size? {
  proved require @shape.group_size == 3

  spacing = @shape.spacing()
  low = min(min(a, b), c)
  middle = max(min(a, b), min(max(a, b), c))
  high = max(max(a, b), c)
  if low < 0 or high >= @item_count or middle - low < spacing or high - middle < spacing {
    return none
  }

  proof rank_is_in_range([low, middle, high], @item_count, spacing)
  rank_of_triple(low, middle, high, spacing)
}

fn Numbering.find_group(self, members: [Int]) -> Size? {
  proved require members.size == @shape.group_size
  claim (result is not none) == @has_cell(members)
  claim if result is some(cell) {
    cell == exact_rank(members.sorted(), @shape.spacing()) and cell < @cell_count
  }

  spacing = @shape.spacing()
  group = members.sorted()
  if group[0] < 0 or group[group.size - 1] >= @item_count { return none }
  for at in 1..group.size {
    if group[at] - group[at - 1] < spacing { return none }
  }

  proof rank_is_in_range(group, @item_count, spacing)
  rank(group, spacing)
}

// Returns the number of the members' cell, or fails with the reason that they don't have one.
pub inline fn Numbering.cell_of(self, members: [Int]) -> Size fails Problem {
  claim succeeds == @has_cell(members)
  claim if succeeds { @find_cell(members) == result }
  claim if fails Problem(problem) {
    @is_problem_with(problem, members, @shape.group_size, @shape.has_repeats)
  }

  if @find_cell(members) is some(cell) { return cell }
  @check_items(members, @shape.group_size, @shape.has_repeats)
  panic("members that pass every check have a cell")
}

// Returns a cell's members in ascending order, or none if there's no such cell.
pub fn Numbering.members_of(self, cell: Int) -> List<Int>? {
  claim never panics
  claim terminates
  claim (result is not none) == (0 <= cell < @cell_count)
  claim if result is some(members) { @is_group_of(members, cell) and members == @group_at(cell) }

  if not 0 <= cell < @cell_count { return none }
  members = unrank(cell, @item_count, @shape.group_size, @shape.spacing())
  proof cell_has_one_group(self, members, cell)
  members
}

// A cell's members in ascending order, as `members_of` returns them.
pub spec fn Numbering.group_at(self, cell: Int) -> [Int] {
  opaque

  claim if 0 <= cell < @cell_count { @is_group_of(result, cell) }

  exact_group(cell, @item_count, @shape.group_size, @shape.spacing())
}

// Whether these are the cell's members, in ascending order.
pub spec fn Numbering.is_group_of(self, group: [Int], cell: Int) -> Bool {
  group.size == @shape.group_size
    and is_group(group, @item_count, @shape.spacing())
    and exact_rank(group, @shape.spacing()) == cell
}

// Whether an item is one of a cell's members.
pub spec fn Numbering.holds(self, cell: Int, item: Int) -> Bool { @group_at(cell).has(item) }

// How many of the cells below `end` hold an item.
pub spec fn Numbering.count_with(self, item: Int, end: Int) -> Int {
  decreases max(end, 0)
  claim 0 <= result <= max(end, 0)

  if end <= 0 { 0 } else { @count_with(item, end - 1) + Int(@holds(end - 1, item)) }
}

// The cells below `end` that hold an item, in order.
pub spec fn Numbering.cells_with(self, item: Int, end: Int) -> [Int] {
  decreases max(end, 0)
  claim result.size == @count_with(item, end)
  claim every cell in result { 0 <= cell < end }
  claim every cell in 0..end {
    if @holds(cell, item) { result.get(@count_with(item, cell)) == cell }
  }

  if end <= 0 { return [] }
  @cells_with(item, end - 1) + if @holds(end - 1, item) { [end - 1] } else { [] }
}

// Visits the cells from `first` on, in order, with their members.
internal inline fn Numbering.each_from<E>(self, first: Size, visit: fn(Int, [Int]) fails E)
    fails E {
  if first >= @cell_count { return }

  spacing = @shape.spacing()
  var group = unrank(first, @item_count, @shape.group_size, spacing)
  for cell in first..@cell_count {
    // `advance` keeps the group in step with its cell.
    invariant cell == @cell_count or @is_group_of(group, cell)

    proof cell_has_one_group(self, group, cell)
    visit(cell, group)
    if cell + 1 < @cell_count { advance(edit group, @item_count, spacing) }
  }
}

// Visits the cells that hold an item, in order. `visit(done, cell, members)` is also told how many
// it has visited before.
internal inline fn Numbering.each_with<E>(self, item: Size, visit: fn(Int, Int, [Int]) fails E)
    fails E {
  require item < @item_count

  if @cell_count == 0 { return }

  // Each of them is the item and a group that's one smaller.
  size = @shape.group_size
  spacing = @shape.spacing()
  pool = @item_count - spacing
  count = groups_below(pool, size - 1, spacing)
  proof {
    counts_are_binomials(@item_count, size, spacing)
    item_has_a_cell_for_each_group(self, item)
  }

  var others = unrank(0, pool, size - 1, spacing), group = List.filled(size, 0)
  for done in 0..count {
    invariant done == count or exact_rank(others, spacing) == done

    insert_member(others, item, @item_count, spacing, edit group)
    proof {
      cell_has_one_group(self, group, exact_rank(group, spacing))
      item_cells_are_in_order(self, item, others)
    }

    visit(done, rank(group, spacing), group)
    if done + 1 < count { advance(edit others, pool, spacing) }
  }
}

// Makes a value for each cell from `first` on.
internal fn Numbering.values_from<T: Owned, E>(
  self,
  first: Size,
  value_of: fn([Int]) -> T fails E,
) -> List<T> fails E {
  require first <= @cell_count
  claim succeeds == every cell in first..@cell_count { value_of(@group_at(cell)) succeeds }
  claim if succeeds { result.size == @cell_count - first }
  claim if succeeds {
    every cell in first..@cell_count {
      value_of(@group_at(cell)) returns value and identical(result[cell - first], value)
    }
  }

  var values = List<T>()
  values.reserve_exact(@cell_count - first)
  @each_from(first, (cell, members) => {
    invariant values.size == cell - first
    invariant every done in first..cell {
      value_of(@group_at(done)) returns value and identical(values[done - first], value)
    }

    values.push(value_of(members))
  })

  values
}

internal fn Numbering.check_item(self, item: Int) -> Size fails Problem {
  claim if 0 <= item < @item_count { succeeds and result == item } else { fails }
  claim if fails Problem(problem) { problem == :no_such_item(item) }

  if not 0 <= item < @item_count { fail :no_such_item(item) }
  item
}

// Fails unless there are `count` items, which all exist, and differ if they have to.
internal fn Numbering.check_items(self, items: [Int], count: Size, may_repeat: Bool) fails Problem {
  claim succeeds
    == (items.size == count
      and (every item in items { 0 <= item < @item_count })
      and (may_repeat or are_distinct(items)))
  claim if fails Problem(problem) { @is_problem_with(problem, items, count, may_repeat) }

  if items.size != count {
    fail :wrong_count(Miscount { expected: count, given: items.size })
  }

  for item in items { _ = @check_item(item) }
  if not may_repeat and first_repeat(items) is some(item) { fail :repeated_item(item) }
}

fn first_repeat(items: [Int]) -> Int? {
  claim (result is none) == are_distinct(items)
  claim if result is some(item) { items.count_of(item) > 1 }

  var seen = Set<Int>()
  for at, item in items {
    invariant every other: Int { seen.has(other) == items[..at].has(other) }

    if seen.has(item) { return item }
    seen.add(item)
  }

  none
}

internal proof fn cell_has_one_group(numbering: Numbering, group: [Int], cell: Int) {
  require numbering.is_group_of(group, cell)
  claim 0 <= cell < numbering.cell_count and group == numbering.group_at(cell)

  rank_is_in_range(group, numbering.item_count, numbering.shape.spacing())
  ranks_differ(group, numbering.group_at(cell), numbering.item_count, numbering.shape.spacing())
}

internal proof fn cell_has_its_members(numbering: Numbering, members: [Int], cell: Int) {
  require numbering.find_cell(members) is some(found) and found == cell
  claim numbering.group_at(cell) == members.sorted()
    and is_permutation(numbering.group_at(cell), members)

  cell_has_one_group(numbering, members.sorted(), cell)
}

internal proof fn ordering_reaches_cell(numbering: Numbering, members: [Int], cell: Int) {
  require 0 <= cell < numbering.cell_count, is_permutation(members, numbering.group_at(cell))
  claim numbering.find_cell(members) is some(found) and found == cell

  group = numbering.group_at(cell)
  permutation_transitive(members.sorted(), members, group)
  prove group.sorted() == group
}
