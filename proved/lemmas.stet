// Steps on the way to the rules in this folder. No user relies on these.

part of proved

proof fn cells_tell_groups_apart(numbering: Numbering, group: [Int], other: [Int]) {
  require numbering.has_cell(group)
  claim is_permutation(other, group) == (numbering.find_cell(other) == numbering.find_cell(group))

  if is_permutation(other, group) { order_is_ignored(numbering, other, group) }
  if numbering.find_cell(other) == numbering.find_cell(group) {
    cells_are_not_shared(numbering, other, group)
  }
}

// The cell that members have after a removal stands for the one that they had before it.
proof fn survivor_keeps_its_cell(
  before: Numbering,
  after: Numbering,
  members: [Int],
  removed: Int,
  gap: Gap,
) {
  require after.shape == before.shape, after.item_count == before.item_count - 1
  require 0 <= removed < before.item_count, before.has_cell(members), not members.has(removed)

  spec renumbered = members.map(item => number_after(item, removed, before.item_count, gap))
  spec items = items_left(before.item_count, removed, gap)
  claim after.has_cell(renumbered)
    and after.find_cell(renumbered) is some(cell)
    and before.find_cell(members) is some(was)
    and before.find_cell(after.group_at(cell).map(item => items[item])) == was
    and before.group_at(was) == members.sorted()

  prove after.has_cell(renumbered) and renumbered.map(item => items[item]) == members
  if after.find_cell(renumbered) is some(cell) and before.find_cell(members) is some(was) {
    cell_has_its_members(after, renumbered, cell)
    cell_has_its_members(before, members, was)
    order_is_ignored(before, after.group_at(cell).map(item => items[item]), members)
  }
}

proof fn pair_has_two_values(table: Table<Int>, kept: Int, dropped: Int, other: Int) {
  require table.shape().group_size == 2, kept != dropped, other != kept, other != dropped
  require every item in [kept, dropped, other] { 0 <= item < table.item_count() }
  claim table.numbering.find_cell([other, kept]) is some(cell)
    and table.numbering.find_cell([other, dropped]) is some(second)
    and table.numbering.holds(cell, kept)
    and others_in(table.numbering, cell, kept) == [other]
    and table.values_to_merge(cell, kept, dropped) == [table.cells[cell], table.cells[second]]

  numbering = table.numbering
  if numbering.find_cell([other, kept]) is some(cell) {
    cell_has_its_members(numbering, [other, kept], cell)
    prove numbering.group_at(cell) == [min(other, kept), max(other, kept)]
    prove others_in(numbering, cell, kept) == [other]
    prove mix_of(numbering, cell, kept, dropped, 0) == [other, kept]
    prove mix_of(numbering, cell, kept, dropped, 1) == [other, dropped]
    mixes_have_cells(numbering, cell, kept, dropped, 0)
    mixes_have_cells(numbering, cell, kept, dropped, 1)
  }
}

// Doing some steps and then some more is the same as doing them all.
proof fn steps_add_up(history: History<Int>, cluster: Int, start: Int, middle: Int, end: Int) {
  require 0 <= start <= middle <= end <= history.steps.size
  decreases middle - start
  claim history.cluster_after(cluster, start, end)
    == history.cluster_after(history.cluster_after(cluster, start, middle), middle, end)

  if start < middle {
    steps_add_up(history, cluster, start + 1, middle, end)
    steps_add_up(history, history.item_count + start, start + 1, middle, end)
  }
}
