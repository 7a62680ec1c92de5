// Gives each group its rank, which is its cell number. Here a group is always in ascending order.
//
// Groups are ordered by their highest member, then by their next highest, and so on. So a rank
// doesn't depend on how many items there are, and a new item's groups come after all the others.

import ./counting { Spacing, count_groups, counts_are_binomials, group_count, max_count }

// Whether the members are in ascending order, at least `spacing` apart, and all below `items`.
pub spec fn is_group(group: [Int], items: Int, spacing: Spacing) -> Bool {
  (every i in 0..group.size { 0 <= group[i] < items }) and every j in 0..group.size {
    every i in 0..j { group[i] + spacing <= group[j] }
  }
}

// The number of groups that come before this one. Those are the ones whose highest member is lower,
// and the ones with the same highest member whose other members come first.
pub spec fn exact_rank(group: [Int], spacing: Spacing) -> Int {
  claim result >= 0

  if group.size == 0 { return 0 }
  exact_rank(group[..group.size - 1], spacing)
    + group_count(group[group.size - 1], group.size, spacing)
}

// The group that has this rank. As in `group_count`, it either leaves out the last item, or ends
// with it.
pub spec fn exact_group(cell: Int, items: Int, size: Int, spacing: Spacing) -> [Int] {
  opaque

  decreases max(items, 0) + max(size, 0)
  claim if size >= 0 and 0 <= cell < group_count(items, size, spacing) {
    result.size == size and is_group(result, items, spacing) and exact_rank(result, spacing) == cell
  }

  if size <= 0 or items <= 0 { return [] }
  without_last = group_count(items - 1, size, spacing)
  if cell < without_last { return exact_group(cell, items - 1, size, spacing) }
  exact_group(cell - without_last, items - spacing, size - 1, spacing) + [items - 1]
}

pub fn rank(group: [Int], spacing: Spacing) -> Size {
  proved require every member in group { 0 <= member <= max_count }
  proved require exact_rank(group, spacing) <= max_count
  claim result == exact_rank(group, spacing)

  var total: Size = 0
  for at, member in group {
    invariant total == exact_rank(group[..at], spacing)

    total += groups_below(member, at + 1, spacing)
  }

  total
}

pub inline fn rank_of_pair(low: Size, high: Size, spacing: Spacing) -> Size {
  proved require exact_rank([low, high], spacing) <= max_count
  claim result == exact_rank([low, high], spacing)

  groups_below(low, 1, spacing) + groups_below(high, 2, spacing)
}

pub inline fn rank_of_triple(low: Size, middle: Size, high: Size, spacing: Spacing) -> Size {
  proved require exact_rank([low, middle, high], spacing) <= max_count
  claim result == exact_rank([low, middle, high], spacing)

  rank_of_pair(low, middle, spacing) + groups_below(high, 3, spacing)
}

pub inline fn groups_below(item: Size, size: Size, spacing: Spacing) -> Size {
  proved require group_count(item, size, spacing) <= max_count
  claim result == group_count(item, size, spacing)

  count_groups(item, size, spacing) else panic("a part of a table has more cells than the whole")
}

// Returns the group that has this rank. It finds the highest member first.
pub fn unrank(cell: Size, items: Size, size: Size, spacing: Spacing) -> List<Int> {
  proved require cell < group_count(items, size, spacing) <= max_count
  claim result.size == size
    and is_group(result, items, spacing)
    and exact_rank(result, spacing) == cell

  var group = List.filled(size, 0), rest: Size = cell, limit: Size = items
  for at in reverse 0..size {
    invariant group.size == size
      and limit <= items
      and rest < group_count(limit, at, spacing) <= max_count
    invariant every i in at..size { limit - 1 + spacing <= group[i] }
    invariant rest + rank_of_top(group[at..], at, spacing) == cell

    member = highest_member(rest, limit, at + 1, spacing)
    proof counts_grow(member + 1, limit, at + 1, spacing)
    group[at] = member
    rest -= groups_below(member, at + 1, spacing)
    limit = member + 1 - spacing
  }

  group
}

// The highest member of the group that has this rank, found by a binary search.
fn highest_member(cell: Size, items: Size, size: Size, spacing: Spacing) -> Size {
  proved require size >= 1 and cell < group_count(items, size, spacing) <= max_count
  claim result < items
  claim group_count(result, size, spacing) <= cell < group_count(result + 1, size, spacing)

  var low: Size = 0, high: Size = items
  while high - low > 1 {
    invariant low < high <= items

    // The groups whose highest member is m have the ranks from group_count(m) to the next count.
    invariant group_count(low, size, spacing) <= cell < group_count(high, size, spacing)

    middle = (low + high) / 2
    proof counts_grow(middle, items, size, spacing)
    if groups_below(middle, size, spacing) <= cell { low = middle } else { high = middle }
  }

  low
}

// The group that's made of an item and some other members. If members can't repeat, the others are
// numbered as if the item weren't there.
pub spec fn with_member(others: [Int], item: Int, spacing: Spacing) -> [Int] {
  claim result.size == others.size + 1

  if others.size == 0 or others[others.size - 1] + spacing <= item { return others + [item] }
  with_member(others[..others.size - 1], item, spacing) + [others[others.size - 1] + spacing]
}

// Writes `with_member(others, item, spacing)` over `group`.
pub inline fn insert_member(
  others: [Int],
  item: Size,
  items: Size,
  spacing: Spacing,
  edit group: [Int],
) {
  proved require group.size == others.size + 1 and item < items
  proved require is_group(others, items - spacing, spacing)
  claim is_group(group, items, spacing) and group.has(item)
  claim group == with_member(others, item, spacing)

  lower = others.find_where(other => other >= item) else others.size
  for at in 0..group.size {
    group[at] = if at < lower {
      others[at]
    } else if at == lower {
      item
    } else {
      others[at - 1] + spacing
    }
  }

  proof member_goes_between(others, item, items - spacing, spacing, lower)
}

// Turns a group into the one with the next rank. It raises the lowest member that has room above
// it, and puts those below that one back at the start.
pub inline fn advance(edit group: [Int], items: Size, spacing: Spacing) {
  proved require is_group(group, items, spacing)
  proved require exact_rank(group, spacing) + 1 < group_count(items, group.size, spacing)
  claim is_group(group, items, spacing)
    and exact_rank(group, spacing) == exact_rank(old group, spacing) + 1

  var at: Size = 0
  while at + 1 < group.size and group[at] + spacing == group[at + 1] {
    invariant at < group.size and group[at..] == (old group)[at..] and at * spacing <= group[at]
    invariant exact_rank((old group)[..at], spacing) + 1
      == group_count(group[at] + 1 - spacing, at, spacing)

    group[at] = at * spacing
    at += 1
  }

  group[at] += 1
  proof {
    lowest_group_is_first(group[..at], spacing)
    rank_splits(group, at + 1, spacing)
    rank_splits(old group, at + 1, spacing)
  }
}

proof fn lowest_group_is_first(group: [Int], spacing: Spacing) {
  require every i in 0..group.size { group[i] == i * spacing }
  decreases group.size
  claim exact_rank(group, spacing) == 0

  if group.size > 0 {
    lowest_group_is_first(group[..group.size - 1], spacing)
    counts_are_binomials(group[group.size - 1], group.size, spacing)
  }
}

// What a group's highest members add to its rank, if it has `below` other members.
spec fn rank_of_top(top: [Int], below: Int, spacing: Spacing) -> Int {
  claim result >= 0

  if top.size == 0 { return 0 }
  group_count(top[0], below + 1, spacing) + rank_of_top(top[1..], below + 1, spacing)
}

proof fn rank_splits(group: [Int], at: Int, spacing: Spacing) {
  require 0 <= at <= group.size
  decreases group.size - at
  claim exact_rank(group, spacing)
    == exact_rank(group[..at], spacing) + rank_of_top(group[at..], at, spacing)

  if at < group.size { rank_splits(group, at + 1, spacing) }
}

pub proof fn counts_grow(fewer: Int, more: Int, size: Int, spacing: Spacing) {
  require fewer <= more
  claim group_count(fewer, size, spacing) <= group_count(more, size, spacing)
}

// So a table that fits in memory always has a number for one more item.
pub proof fn cells_limit_items(items: Int, size: Int, spacing: Spacing) {
  require size >= 1
  decreases max(items, 0) + size
  claim items < group_count(items, size, spacing) + size

  if items >= size {
    cells_limit_items(items - 1, size, spacing)
    if size > 1 { cells_limit_items(items - spacing, size - 1, spacing) }
  }
}

pub proof fn rank_is_in_range(group: [Int], items: Int, spacing: Spacing) {
  require is_group(group, items, spacing)
  decreases group.size
  claim exact_rank(group, spacing) < group_count(items, group.size, spacing)

  if group.size > 0 {
    highest = group[group.size - 1]
    rank_is_in_range(group[..group.size - 1], highest + 1 - spacing, spacing)
    counts_grow(highest + 1, items, group.size, spacing)
  }
}

pub proof fn ranks_differ(a: [Int], b: [Int], items: Int, spacing: Spacing) {
  require a.size == b.size, is_group(a, items, spacing), is_group(b, items, spacing)
  require exact_rank(a, spacing) == exact_rank(b, spacing)
  decreases a.size
  claim a == b

  if a.size > 0 {
    last = a.size - 1
    rank_is_in_range(a, a[last] + 1, spacing)
    rank_is_in_range(b, b[last] + 1, spacing)
    if a[last] < b[last] { counts_grow(a[last] + 1, b[last], a.size, spacing) }
    if b[last] < a[last] { counts_grow(b[last] + 1, a[last], a.size, spacing) }
    ranks_differ(a[..last], b[..last], items, spacing)
  }
}

// The item goes in above the members that are lower than it.
pub proof fn member_goes_between(
  others: [Int],
  item: Int,
  items: Int,
  spacing: Spacing,
  lower: Int,
) {
  require is_group(others, items, spacing), 0 <= lower <= others.size
  require every at, other in others { (other < item) == (at < lower) }
  decreases others.size
  claim every at, member in with_member(others, item, spacing) {
    member
      == if at < lower { others[at] } else if at == lower { item } else { others[at - 1] + spacing }
  }

  if others.size > lower {
    member_goes_between(others[..others.size - 1], item, items, spacing, lower)
  }
}
