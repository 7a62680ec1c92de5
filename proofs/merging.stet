// Proves that a merge gives its rule the right values, and stores each answer in the right cell.

part of pairtable

// Whether these are the new values for the first `done` of the cells that hold `kept`, apart from
// those that hold `dropped` too.
spec fn Table.are_merged_cells<T: Owned + Copy, E>(
  self,
  merged: [(Int, T)],
  kept: Int,
  dropped: Int,
  rule: fn([Int], [T]) -> T fails E,
  done: Int,
) -> Bool {
  (every change in merged {
    @numbering.holds(change.0, kept) and @is_merged_value(change.1, change.0, kept, dropped, rule)
  })
    and every cell in 0..@cells.size {
      if @numbering.holds(cell, kept)
          and not @numbering.holds(cell, dropped)
          and @numbering.count_with(kept, cell) < done {
        merged.any(change => change.0 == cell)
      }
    }
}

// How many of the first `done` cells that hold `kept` the rule is asked about.
spec fn count_asked(numbering: Numbering, kept: Int, dropped: Int, done: Int) -> Int {
  opaque

  claim if done == 0 { result == 0 }
  claim if done == numbering.count_with(kept, numbering.cell_count) {
    result == cells_to_merge(numbering, kept, dropped).size
  }

  cells = numbering.cells_with(kept, numbering.cell_count)
  cells[..done.clamp(0, cells.size)].filter(cell => not numbering.holds(cell, dropped)).size
}

proof fn visit_asks_once(numbering: Numbering, kept: Int, dropped: Int, cell: Int, done: Int) {
  require 0 <= cell < numbering.cell_count, numbering.holds(cell, kept)
  require numbering.count_with(kept, cell) == done
  claim count_asked(numbering, kept, dropped, done + 1)
    == count_asked(numbering, kept, dropped, done) + Int(not numbering.holds(cell, dropped))

  cells = numbering.cells_with(kept, numbering.cell_count)
  prove cells[..done + 1] == cells[..done] + [cell]
}

// Whether a mix has a group's members, in some order, with `dropped` for `kept` so many times.
spec fn has_moved_over(mix: [Int], group: [Int], kept: Int, dropped: Int, count: Int) -> Bool {
  opaque
  every member: Int {
    mix.count_of(member)
      == group.count_of(member)
        + if member == dropped { count } else if member == kept { -count } else { 0 }
  }
}

proof fn one_more_moves_over(
  mix: [Int],
  group: [Int],
  kept: Int,
  dropped: Int,
  count: Int,
  at: Int,
) {
  require has_moved_over(mix, group, kept, dropped, count),
    0 <= at < mix.size,
    mix[at] == kept,
    kept != dropped
  claim has_moved_over(mix.with_item_at(at, dropped), group, kept, dropped, count + 1)
}

proof fn count_among_others(group: [Int], item: Int, member: Int) {
  decreases group.size

  spec others = group.filter(other => other != item)
  claim others.size + group.count_of(item) == group.size
  claim others.count_of(member) == if member == item { 0 } else { group.count_of(member) }

  if group.size > 0 { count_among_others(group[..group.size - 1], item, member) }
}

proof fn count_among_repeats(repeats: Int, kept: Int, dropped: Int, count: Int, member: Int) {
  require repeats >= 0, count >= 0, kept != dropped
  decreases repeats
  claim range_list(0, repeats).map(at => if at < count { dropped } else { kept }).count_of(member)
    == if member == dropped {
      min(count, repeats)
    } else if member == kept {
      max(repeats - count, 0)
    } else {
      0
    }

  if repeats > 0 {
    count_among_repeats(repeats - 1, kept, dropped, count, member)
  }
}

pub proof fn mixes_have_cells(
  numbering: Numbering,
  cell: Int,
  kept: Int,
  dropped: Int,
  count: Int,
) {
  require 0 <= cell < numbering.cell_count, 0 <= dropped < numbering.item_count
  require numbering.holds(cell, kept), not numbering.holds(cell, dropped)
  claim numbering.has_cell(mix_of(numbering, cell, kept, dropped, count))
    and numbering.find_cell(mix_of(numbering, cell, kept, dropped, count)) is some(found)
    and found == mix_cell(numbering, cell, kept, dropped, count)

  group = numbering.group_at(cell)
  count_among_others(group, kept, kept)
  prove numbering.has_cell(mix_of(numbering, cell, kept, dropped, count))
}

// The order of a mix's members doesn't matter.
proof fn mix_has_one_cell(
  numbering: Numbering,
  cell: Int,
  kept: Int,
  dropped: Int,
  mix: [Int],
  count: Int,
) {
  require 0 <= cell < numbering.cell_count, 0 <= dropped < numbering.item_count, count >= 0
  require numbering.holds(cell, kept), not numbering.holds(cell, dropped)
  require has_moved_over(mix, numbering.group_at(cell), kept, dropped, count)
  claim numbering.find_cell(mix) is some(found)
    and found == mix_cell(numbering, cell, kept, dropped, count)

  group = numbering.group_at(cell)
  plain = mix_of(numbering, cell, kept, dropped, count)
  found = mix_cell(numbering, cell, kept, dropped, count)
  mixes_have_cells(numbering, cell, kept, dropped, count)
  cell_has_its_members(numbering, plain, found)
  unfold has_moved_over(mix, group, kept, dropped, count)
  count_among_others(group, kept, kept)
  prove every member in mix + plain { mix.count_of(member) == plain.count_of(member) } by {
    count_among_repeats(group.count_of(kept), kept, dropped, count, member)
  }

  prove is_permutation(mix, plain)
  ordering_reaches_cell(numbering, mix, found)
}

// `written` has the rule's values, and still has the dropped item.
proof fn removal_finishes_merge<T: Owned + Copy, E>(
  after: Table<T>,
  written: Table<T>,
  before: Table<T>,
  kept: Int,
  dropped: Int,
  gap: Gap,
  rule: fn([Int], [T]) -> T fails E,
) {
  spec numbering = before.numbering
  spec items = items_left(before.item_count(), dropped, gap)

  require written.numbering == numbering,
    0 <= dropped < numbering.item_count,
    after.is_subset_of(written, items)
  require every cell, value in written.cells {
    if numbering.holds(cell, kept) {
      numbering.holds(cell, dropped) or before.is_merged_value(value, cell, kept, dropped, rule)
    } else {
      identical(value, before.cells[cell])
    }
  }

  claim after.is_merge_of(before, kept, dropped, gap, rule)

  prove every cell, value in after.cells {
    numbering.find_cell(after.numbering.group_at(cell).map(member => items[member])) is some(was)
      and identical(value, written.cells[was])
      and not numbering.holds(was, dropped)
  } by {
    originals = after.numbering.group_at(cell).map(member => items[member])
    prove identical(some(value), written.get(originals))
    prove not originals.has(dropped)
    if numbering.find_cell(originals) is some(was) {
      cell_has_its_members(numbering, originals, was)
    }
  }
}
