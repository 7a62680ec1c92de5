// This file is only here for its proofs, and the package's users can't import it. It states the
// package's rules in terms of the calls that a user makes.

import ./numbering { Numbering, cell_has_its_members }
import ./pairtable {
  Diagonal, Gap, Mismatch, Shape, Table, items_left, mix_of, mix_cell, mixes_have_cells, others_in,
  cells_to_merge, count_mismatches, is_mismatch, History,
}
import ./ranking { ranks_differ }

// What the closures below fail with, so that the proofs cover a callback that fails.
pub data Refused {}

// The closures below look their arguments up in one of these, and fail if they aren't there. It may
// hold anything, so it stands for any callback that gives the same arguments the same answer.
pub type Answers<Arguments: Key> = Map<Arguments, Int>

// Every ordering of the same members reaches the same cell.
pub proof fn order_is_ignored(numbering: Numbering, a: [Int], b: [Int]) {
  require is_permutation(a, b)
  claim numbering.find_cell(a) == numbering.find_cell(b)

  prove a.sorted() == b.sorted()
}

// No two groups share a cell.
pub proof fn cells_are_not_shared(numbering: Numbering, a: [Int], b: [Int]) {
  require numbering.find_cell(a) is some(cell) and numbering.find_cell(b) == cell
  claim is_permutation(a, b)

  ranks_differ(a.sorted(), b.sorted(), numbering.item_count, numbering.shape.spacing())
}

// Cell numbers have no gaps: each one converts to members that reach it.
pub proof fn cells_have_no_gaps(numbering: Numbering, cell: Int) {
  require 0 <= cell < numbering.cell_count
  claim numbering.members_of(cell) is some(members) and numbering.find_cell(members) == cell
}

// A cell's number converts back to the members that reached it.
pub proof fn members_come_back(numbering: Numbering, members: [Int], cell: Size) {
  require numbering.find_cell(members) == cell
  claim numbering.members_of(cell) is some(group) and group == members.sorted()

  if numbering.members_of(cell) is some(group) {
    ranks_differ(group, members.sorted(), numbering.item_count, numbering.shape.spacing())
  }
}

// A table's own conversions are its numbering's, and a cell's number reaches its members' value.
pub proof fn numbers_reach_values(table: Table<Int>, members: [Int], cell: Size) {
  require table.cell_of(members) returns found and found == cell
  claim table.members_of(cell) is some(group) and group == members.sorted()
  claim table.get_cell(cell) == table.cells[cell] and table.get(members) == table.cells[cell]

  members_come_back(table.numbering, members, cell)
}

// A table has something to read for its own members and cell numbers, and for no others.
pub proof fn only_cells_are_read(table: Table<Int>, members: [Int], cell: Int) {
  claim (table.get(members) is not none) == table.numbering.has_cell(members)
  claim (table.cell_of(members) succeeds) == table.numbering.has_cell(members)
  claim (table.get_cell(cell) is not none) == (0 <= cell < table.cells.size)
  claim (table.members_of(cell) is not none) == (0 <= cell < table.cells.size)
}

// A value that's set is read back by every ordering of its members, and by no other members.
pub fn set_then_get(edit table: Table<Int>, members: [Int], value: Int, other: [Int]) {
  claim never panics
  claim terminates
  claim if succeeds {
    table.get(other)
      == if is_permutation(other, members) { some(value) } else { (old table).get(other) }
  }

  table.set(members, value)
  proof if table.numbering.find_cell(other) == table.numbering.find_cell(members) {
    cells_are_not_shared(table.numbering, other, members)
  }
}

// After a list is set, every ordering of a listed group reads its value, and no other value has
// changed. A list that's refused changes nothing.
pub fn set_many_then_get(edit table: Table<Int>, entries: [(List<Int>, Int)], members: [Int]) {
  claim never panics
  claim terminates
  claim table.numbering == old table.numbering
  claim if succeeds {
    every entry in entries {
      if is_permutation(members, entry.0) { table.get(members) == entry.1 }
    }
  }

  claim if fails or every entry in entries { not is_permutation(members, entry.0) } {
    table.get(members) == (old table).get(members)
  }

  table.set_many(entries)
  prove every entry in entries {
    is_permutation(members, entry.0)
      == (table.numbering.find_cell(members) == table.numbering.find_cell(entry.0))
  } by {
    cells_tell_groups_apart(table.numbering, entry.0, members)
  }
}

// A list is accepted just when each entry's members have a cell, and no group is there twice, in
// any order.
pub fn set_many_or_refuse(edit table: Table<Int>, entries: [(List<Int>, Int)]) {
  claim succeeds == every at, entry in entries {
    table.numbering.has_cell(entry.0)
      and every earlier in 0..at { not is_permutation(entry.0, entries[earlier].0) }
  }

  prove every at, entry in entries {
    every earlier in 0..at {
      if table.numbering.has_cell(entry.0) {
        is_permutation(entry.0, entries[earlier].0)
          == (table.numbering.find_cell(entry.0) == table.numbering.find_cell(entries[earlier].0))
      }
    }
  } by {
    if table.numbering.has_cell(entry.0) {
      cells_tell_groups_apart(table.numbering, entry.0, entries[earlier].0)
    }
  }

  table.set_many(entries)
}

proof fn cells_tell_groups_apart(numbering: Numbering, group: [Int], other: [Int]) {
  require numbering.has_cell(group)
  claim is_permutation(other, group) == (numbering.find_cell(other) == numbering.find_cell(group))

  if is_permutation(other, group) { order_is_ignored(numbering, other, group) }
  if numbering.find_cell(other) == numbering.find_cell(group) {
    cells_are_not_shared(numbering, other, group)
  }
}

// Changing a value in place through `get` changes the members' cell, and nothing else.
pub fn edit_by_members(edit table: Table<Int>, members: [Int], value: Int) {
  claim table.numbering == old table.numbering
  claim table.cells
    == if table.numbering.find_cell(members) is some(cell) {
      (old table.cells).with_item_at(cell, value)
    } else {
      old table.cells
    }

  if edit table.get(members) is some(stored) { stored = value }
}

// The same goes for `get_cell`.
pub fn edit_by_number(edit table: Table<Int>, cell: Int, value: Int) {
  claim table.numbering == old table.numbering
  claim table.cells
    == if 0 <= cell < table.cells.size {
      (old table.cells).with_item_at(cell, value)
    } else {
      old table.cells
    }

  if edit table.get_cell(cell) is some(stored) { stored = value }
}

// Adding an item leaves every group with the cell number and the value that it had.
pub fn add_moves_nothing(edit table: Table<Int>, members: [Int], answers: Answers<List<Int>>) {
  claim never panics
  claim terminates
  claim if succeeds { table.item_count() == (old table).item_count() + 1 }
  claim if (old table).numbering.has_cell(members) {
    table.cell_of(members) == (old table).cell_of(members)
      and table.get(members) == (old table).get(members)
  }

  table.add_item(group => answers.get(group) else fail Refused {})
}

// In a subset or a new order, any members have the value of the items that they stand for.
pub proof fn subsets_keep_values(
  part: Table<Int>,
  whole: Table<Int>,
  items: [Int],
  members: [Int],
) {
  require part.is_subset_of(whole, items), part.numbering.has_cell(members)
  claim part.get(members) == whole.get(members.map(member => items[member]))

  if part.numbering.find_cell(members) is some(cell) {
    sorted_items = members.sorted().map(member => items[member])
    named_items = members.map(member => items[member])
    members_come_back(part.numbering, members, cell)

    // The cell holds the whole table's value for one ordering of the same items.
    prove whole.get(sorted_items) == some(part.cells[cell])

    // The order that they were named in is another.
    prove is_permutation(sorted_items, named_items) by {
      // Renaming the members of two orderings gives two orderings.
      permutation_map(members.sorted(), members, member => items[member])
    }

    order_is_ignored(whole.numbering, sorted_items, named_items)
  }
}

// An item's number after another one is removed.
spec fn number_after(item: Int, removed: Int, item_count: Int, gap: Gap) -> Int {
  match gap {
    :shift_down => if item > removed { item - 1 } else { item }
    :move_last => if item == item_count - 1 { removed } else { item }
  }
}

// Whether members that didn't include a removed item have this value under their new numbers.
spec fn has_renumbered(
  after: Table<Int>,
  members: [Int],
  removed: Int,
  gap: Gap,
  value: Int?,
) -> Bool {
  renumbered = members.map(item => number_after(item, removed, after.item_count() + 1, gap))
  after.numbering.has_cell(renumbered) and after.get(renumbered) == value
}

proof fn survivors_are_renumbered(
  before: Numbering,
  after: Numbering,
  members: [Int],
  removed: Int,
  gap: Gap,
) {
  require after.shape == before.shape, after.item_count == before.item_count - 1
  require 0 <= removed < before.item_count, before.has_cell(members), not members.has(removed)

  spec renumbered = members.map(item => number_after(item, removed, before.item_count, gap))
  spec items = items_left(before.item_count, removed, gap)
  claim after.has_cell(renumbered) and renumbered.map(item => items[item]) == members
}

// Removing an item loses no value but its own, and gives none to the wrong items.
pub fn removal_loses_nothing_else(edit table: Table<Int>, item: Int, gap: Gap, members: [Int]) {
  claim never panics
  claim terminates
  claim if succeeds and (old table).numbering.has_cell(members) and not members.has(item) {
    has_renumbered(table, members, item, gap, (old table).get(members))
  }

  spec before = table
  table.remove_item(item, gap)
  proof if before.numbering.has_cell(members) and not members.has(item) {
    survivor_keeps_its_cell(before.numbering, table.numbering, members, item, gap)
    renumbered = members.map(member => number_after(member, item, table.item_count() + 1, gap))
    if table.numbering.find_cell(renumbered) is some(cell) {
      prove before.get(members) == some(table.cells[cell])
    }
  }
}

// After a swap, members have the value that they'd have had with the two items exchanged.
pub fn swap_then_get(edit table: Table<Int>, a: Int, b: Int, members: [Int]) {
  claim never panics
  claim terminates
  claim if succeeds and table.numbering.has_cell(members) {
    table.get(members) == (old table).get(members.map(item => if item == a {
      b
    } else if item == b {
      a
    } else {
      item
    }))
  }

  spec before = table
  table.swap_items(a, b)
  proof if table.numbering.find_cell(members) is some(cell) {
    order = range_list(0, table.item_count()).swapped(a, b)
    group = table.numbering.group_at(cell)
    cell_has_its_members(table.numbering, members, cell)
    order_is_ignored(
      before.numbering,
      group.map(item => order[item]),
      members.map(item => order[item]),
    )
    prove before.get(group.map(item => order[item])) == some(table.cells[cell])
  }
}

// A merge rule's answers, by its `others` and `values`.
pub type MergeAnswers = Answers<(List<Int>, List<Int>)>

fn look_up(answers: MergeAnswers, others: [Int], values: [Int]) -> Int fails Refused {
  answers.get((copy others, copy values)) else fail Refused {}
}

// Merging two items leaves alone every value that's about neither of them.
pub fn merge_loses_nothing_else(
  edit table: Table<Int>,
  kept: Int,
  dropped: Int,
  gap: Gap,
  answers: MergeAnswers,
  members: [Int],
) {
  claim never panics
  claim terminates
  spec is_bystander =
    (old table).numbering.has_cell(members) and not members.has(kept) and not members.has(dropped)
  claim if succeeds and is_bystander {
    has_renumbered(table, members, dropped, gap, (old table).get(members))
  }

  spec before = table
  table.merge_items(kept, dropped, (others, values) => look_up(answers, others, values), gap)

  proof if is_bystander {
    survivor_keeps_its_cell(before.numbering, table.numbering, members, dropped, gap)
    renumbered = members.map(member => number_after(member, dropped, table.item_count() + 1, gap))
    if table.numbering.find_cell(renumbered) is some(cell)
        and before.numbering.find_cell(members) is some(was) {
      prove not before.numbering.holds(was, kept)
      prove table.cells[cell] == before.cells[was]
    }
  }
}

// The cell that members have after a removal stands for the one that they had before it.
proof fn survivor_keeps_its_cell(
  before: Numbering,
  after: Numbering,
  members: [Int],
  removed: Int,
  gap: Gap,
) {
  require after.shape == before.shape, after.item_count == before.item_count - 1
  require 0 <= removed < before.item_count, before.has_cell(members), not members.has(removed)

  spec renumbered = members.map(item => number_after(item, removed, before.item_count, gap))
  spec items = items_left(before.item_count, removed, gap)
  claim after.has_cell(renumbered)
    and after.find_cell(renumbered) is some(cell)
    and before.find_cell(members) is some(was)
    and before.find_cell(after.group_at(cell).map(item => items[item])) == was
    and before.group_at(was) == members.sorted()

  survivors_are_renumbered(before, after, members, removed, gap)
  if after.find_cell(renumbered) is some(cell) and before.find_cell(members) is some(was) {
    cell_has_its_members(after, renumbered, cell)
    cell_has_its_members(before, members, was)
    order_is_ignored(before, after.group_at(cell).map(item => items[item]), members)
  }
}

// In clustering, the merged item's distance to another is what the rule makes of that one's
// distances to `kept` and to `dropped`.
pub fn merge_then_get(
  edit table: Table<Int>,
  kept: Int,
  dropped: Int,
  gap: Gap,
  answers: MergeAnswers,
  other: Int,
) -> Int {
  require table.shape().group_size == 2,
    0 <= other < table.item_count(),
    other != kept,
    other != dropped
  claim if succeeds {
    (old table).get([other, kept]) is some(to_kept)
      and (old table).get([other, dropped]) is some(to_dropped)
      and look_up(answers, [other], [to_kept, to_dropped]) returns answer
      and table.get([number_after(other, dropped, (old table).item_count(), gap), result]) == answer
  }

  spec before = table
  merged =
    table.merge_items(kept, dropped, (others, values) => look_up(answers, others, values), gap)

  proof {
    survivor_keeps_its_cell(before.numbering, table.numbering, [other, kept], dropped, gap)
    prove [other, kept].map(item => number_after(item, dropped, before.item_count(), gap))
      == [number_after(other, dropped, before.item_count(), gap), merged]
    pair_has_two_values(before, kept, dropped, other)
    pair = [number_after(other, dropped, before.item_count(), gap), merged]
    if table.numbering.find_cell(pair) is some(cell)
        and before.numbering.find_cell([other, kept]) is some(was) {
      items = items_left(before.item_count(), dropped, gap)
      prove before.numbering.find_cell(table.numbering.group_at(cell).map(item => items[item]))
        == was
      prove before.is_merged_value(
        table.cells[cell],
        was,
        kept,
        dropped,
        (others, values) => look_up(answers, others, values),
      )
      prove look_up(answers, [other], before.values_to_merge(was, kept, dropped)) returns value
        and value == table.cells[cell]
    }
  }

  merged
}

proof fn pair_has_two_values(table: Table<Int>, kept: Int, dropped: Int, other: Int) {
  require table.shape().group_size == 2, kept != dropped, other != kept, other != dropped
  require every item in [kept, dropped, other] { 0 <= item < table.item_count() }
  claim table.numbering.find_cell([other, kept]) is some(cell)
    and table.numbering.find_cell([other, dropped]) is some(second)
    and table.numbering.holds(cell, kept)
    and others_in(table.numbering, cell, kept) == [other]
    and table.values_to_merge(cell, kept, dropped) == [table.cells[cell], table.cells[second]]

  numbering = table.numbering
  if numbering.find_cell([other, kept]) is some(cell) {
    cell_has_its_members(numbering, [other, kept], cell)
    prove numbering.group_at(cell) == [min(other, kept), max(other, kept)]
    prove others_in(numbering, cell, kept) == [other]
    prove mix_of(numbering, cell, kept, dropped, 0) == [other, kept]
    prove mix_of(numbering, cell, kept, dropped, 1) == [other, dropped]
    mixes_have_cells(numbering, cell, kept, dropped, 0)
    mixes_have_cells(numbering, cell, kept, dropped, 1)
  }
}

// An imported table gives back the square's values, from both sides of the diagonal.
pub fn import_then_get(rows: [List<Int>], diagonal: Diagonal, row: Size, column: Size) -> Int? {
  require row < rows.size, column < rows.size
  claim if succeeds {
    result
      == if row == column and diagonal is :drop_diagonal { none } else { some(rows[row][column]) }
  }

  imported = Table.from_square(rows, diagonal)
  proof order_is_ignored(imported.numbering, [row, column], [column, row])
  imported.get([row, column])
}

// In the next few functions, the callback adds the members that it's given to `calls`.

// Whether the calls were for the cells from `first` on, in order, and none came after a failure.
spec fn are_in_cell_order(
  calls: [List<Int>],
  numbering: Numbering,
  first: Int,
  answers: Answers<List<Int>>,
) -> Bool {
  first + calls.size <= numbering.cell_count and every at, members in calls {
    members == numbering.group_at(first + at) and (at == calls.size - 1 or answers.has(members))
  }
}

spec fn were_all_answered(calls: [List<Int>], answers: Answers<List<Int>>) -> Bool {
  every members in calls { answers.has(members) }
}

// Filling a table calls the callback once for each cell, in order, and stops if it fails.
pub fn filling_asks_once(
  shape: Shape,
  item_count: Size,
  answers: Answers<List<Int>>,
  edit calls: List<List<Int>>,
) {
  require calls.is_empty()
  claim if Numbering.new(shape, item_count) returns numbering {
    are_in_cell_order(calls, numbering, 0, answers)
      and succeeds == were_all_answered(calls, answers)
      and (fails or calls.size == numbering.cell_count)
  }

  _ = Table.filled_by(shape, item_count, members => {
    // The prover can find this by itself, but only near the limit of its search.
    invariant if Numbering.new(shape, item_count) returns numbering {
      are_in_cell_order(calls, numbering, 0, answers) and were_all_answered(calls, answers)
    }

    calls.push(members)
    answers.get(members) else fail Refused {}
  })
}

// Adding an item does the same for the new cells.
pub fn adding_asks_once(
  edit table: Table<Int>,
  answers: Answers<List<Int>>,
  edit calls: List<List<Int>>,
) {
  require calls.is_empty()
  claim if Numbering.new((old table).shape(), (old table).item_count() + 1) returns grown {
    are_in_cell_order(calls, grown, old table.cells.size, answers)
      and succeeds == were_all_answered(calls, answers)
      and (fails or old table.cells.size + calls.size == grown.cell_count)
  }

  spec before = table
  table.add_item(members => {
    invariant if Numbering.new(before.shape(), before.item_count() + 1) returns grown {
      are_in_cell_order(calls, grown, before.cells.size, answers)
        and were_all_answered(calls, answers)
    }

    calls.push(members)
    answers.get(members) else fail Refused {}
  })
}

// So does `each`, which also passes each cell's value.
pub fn each_visits_once(
  table: Table<Int>,
  answers: Answers<List<Int>>,
  edit calls: List<List<Int>>,
  edit values: List<Int>,
) {
  require calls.is_empty(), values.is_empty()
  claim are_in_cell_order(calls, table.numbering, 0, answers)
  claim values == table.cells[..calls.size]
  claim succeeds == were_all_answered(calls, answers)
  claim if succeeds { calls.size == table.cells.size }

  table.each((members, value) => {
    calls.push(members)
    values.push(value)
    if not answers.has(members) { fail Refused {} }
  })
}

// `each_with` does the same for just the cells that hold the item.
pub fn each_with_visits_once(
  table: Table<Int>,
  item: Int,
  answers: Answers<List<Int>>,
  edit calls: List<List<Int>>,
  edit values: List<Int>,
) {
  require calls.is_empty(), values.is_empty()

  spec cells = table.numbering.cells_with(item, table.cells.size)
  claim calls.size <= cells.size and values.size == calls.size
  claim every at, members in calls {
    members == table.numbering.group_at(cells[at]) and values[at] == table.cells[cells[at]]
  }

  claim every at in 0..calls.size - 1 { answers.has(calls[at]) }
  claim succeeds == (0 <= item < table.item_count() and were_all_answered(calls, answers))
  claim if succeeds { calls.size == cells.size }

  table.each_with(item, (members, value) => {
    invariant calls.size <= cells.size
      and values.size == calls.size
      and were_all_answered(calls, answers)
    invariant every at, group in calls {
      group == table.numbering.group_at(cells[at]) and values[at] == table.cells[cells[at]]
    }

    calls.push(members)
    values.push(value)
    if not answers.has(members) { fail Refused {} }
  })
}

// A merge calls its rule as many times as there are cells to merge, and stops if it fails. The
// order of the calls is only tested.
pub fn merging_asks_once(
  edit table: Table<Int>,
  kept: Int,
  dropped: Int,
  gap: Gap,
  answers: Answers<List<Int>>,
  edit calls: List<List<Int>>,
) {
  require calls.is_empty()
  claim every at in 0..calls.size - 1 { answers.has(calls[at]) }
  claim if succeeds {
    calls.size == cells_to_merge(old table.numbering, kept, dropped).size
      and were_all_answered(calls, answers)
  }

  table.merge_items(kept, dropped, (others, _) => {
    calls.push(others)
    answers.get(others) else fail Refused {}
  }, gap)
}

// An import asks about each mismatch once, row by row, and stops if that fails.
pub fn reconciling_asks_once(
  rows: [List<Int>],
  diagonal: Diagonal,
  answers: Answers<Mismatch>,
  edit calls: List<Mismatch>,
) {
  require calls.is_empty()
  claim are_in_reading_order(calls, rows)
  claim every at in 0..calls.size - 1 { answers.has(calls[at]) }
  claim if succeeds {
    calls.size == count_mismatches(rows, rows.size, 0)
      and every place in calls { answers.has(place) }
  }

  _ = Table.from_square_reconciled(rows, diagonal, (mismatch, _, _) => {
    invariant are_in_reading_order(calls, rows) and every place in calls { answers.has(place) }

    calls.push(mismatch)
    answers.get(mismatch) else fail Refused {}
  })
}

// Whether these are the square's first few mismatches, in order.
spec fn are_in_reading_order(calls: [Mismatch], rows: [List<Int>]) -> Bool {
  every at, place in calls {
    is_mismatch(rows, place.row, place.column)
      and count_mismatches(rows, place.row, place.column) == at
  }
}

fn look_up_whole(answers: Answers<[Int; 6]>, arguments: [Int; 6]) -> Int fails Refused {
  answers.get(arguments) else fail Refused {}
}

// This has the claims of `cluster_by` proved for whole numbers, whatever the rule.
pub fn cluster_whole_numbers(table: Table<Int>, answers: Answers<[Int; 6]>) -> History<Int> {
  claim never panics
  claim terminates

  table.cluster_by((x, y, d, a, b, c) => look_up_whole(answers, [x, y, d, a, b, c]))
}

// A float can't be a key, so these answers go by its bits.
pub type FloatAnswers = Map<([u64; 3], [Int; 3]), F64>

fn look_up_float(answers: FloatAnswers, x: F64, y: F64, d: F64, a: Int, b: Int, c: Int) -> F64
    fails Refused {
  answers.get(([x.bits(), y.bits(), d.bits()], [a, b, c])) else fail Refused {}
}

// This does the same for floats.
pub fn cluster_floats(table: Table<F64>, answers: FloatAnswers) -> History<F64> {
  claim never panics
  claim terminates

  table.cluster_by((x, y, d, a, b, c) => look_up_float(answers, x, y, d, a, b, c))
}

// Every table of pairs of whole numbers can be clustered by nearest and by farthest.
pub fn cluster_any_pairs(table: Table<Int>) -> (History<Int>, History<Int>) {
  claim never panics
  claim terminates
  claim succeeds == (table.shape().group_size == 2)

  (table.cluster_nearest(), table.cluster_farthest())
}

pub fn cluster_by_arithmetic(table: Table<F64>, is_ward: Bool) -> History<F64> {
  claim never panics
  claim terminates

  if is_ward { table.cluster_ward() } else { table.cluster_mean() }
}

// This has the claims of Ward's proved for F32 too.
pub fn cluster_narrow_floats(table: Table<F32>) -> History<F32> {
  claim never panics
  claim terminates

  table.cluster_ward()
}

// Doing some steps and then some more is the same as doing them all.
proof fn steps_add_up(history: History<Int>, cluster: Int, start: Int, middle: Int, end: Int) {
  require 0 <= start <= middle <= end <= history.steps.size
  decreases middle - start
  claim history.cluster_after(cluster, start, end)
    == history.cluster_after(history.cluster_after(cluster, start, middle), middle, end)

  if start < middle {
    steps_add_up(history, cluster, start + 1, middle, end)
    steps_add_up(history, history.item_count + start, start + 1, middle, end)
  }
}

// A cut gives each item one group, and a cut into fewer groups never splits a group of a finer one.
pub fn cut_twice(
  history: History<Int>,
  more: Int,
  fewer: Int,
  i: Size,
  j: Size,
) -> (List<Int>, List<Int>) {
  require fewer <= more, i < j < history.item_count
  claim never panics
  claim terminates
  claim if succeeds {
    result.0.size == history.item_count
      and result.1.size == history.item_count
      and if result.0[i] == result.0[j] { result.1[i] == result.1[j] }
  }

  (finer, coarser) = (history.cut_into(more), history.cut_into(fewer))
  proof {
    steps_add_up(history, i, 0, history.item_count - more, history.item_count - fewer)
    steps_add_up(history, j, 0, history.item_count - more, history.item_count - fewer)
  }

  (finer, coarser)
}

pub fn cut_whole_numbers(history: History<Int>, limit: Int) -> List<Int> {
  claim never panics
  claim terminates

  history.cut_at(limit)
}

pub fn cut_floats(history: History<F64>, group_count: Int, limit: F64) -> (List<Int>, List<Int>) {
  claim never panics
  claim terminates

  (history.cut_into(group_count), history.cut_at(limit))
}

// These calls give the generic functions a type and a closure to be proved for. They also rule out
// panics and endless loops, which the other claims say nothing about.

pub fn number_and_find(shape: Shape, item_count: Size, members: [Int]) -> Size {
  claim never panics
  claim terminates

  Numbering.new(shape, item_count).cell_of(members)
}

pub fn make_and_read(
  shape: Shape,
  item_count: Size,
  take cells: List<Int>,
  members: [Int],
  cell: Int,
) {
  claim never panics
  claim terminates

  _ = Table<Int>.new(shape)
  _ = Table.filled(shape, item_count, 0) catch _ {}
  table = Table.from_cells(shape, item_count, cells)
  _ = (table.get(members), table.get_cell(cell), table.members_of(cell), table.cell_of(members))
}

pub fn take_subset(table: Table<Int>, items: [Int]) -> Table<Int> {
  claim never panics
  claim terminates

  table.subset(items)
}

pub fn read_row(table: Table<Int>, others: [Int]) -> List<Int?> {
  claim never panics
  claim terminates

  table.row(others)
}

pub fn put_in_order(edit table: Table<Int>, order: [Int]) {
  claim never panics
  claim terminates

  table.reorder(order)
}

pub fn fill_or_refuse(shape: Shape, item_count: Size, answers: Answers<List<Int>>) -> Table<Int> {
  claim never panics
  claim terminates

  Table.filled_by(shape, item_count, group => answers.get(group) else fail Refused {})
}

// An import panics if the table would have over 2^56 cells. That takes more rows than this, and no
// such square fits in memory, but a proof can't know that.
const max_rows = 1 << 28

pub fn import_or_refuse(rows: [List<Int>], diagonal: Diagonal) -> Table<Int> {
  require rows.size <= max_rows
  claim never panics
  claim terminates

  Table.from_square(rows, diagonal)
}

pub fn reconcile_or_refuse(
  rows: [List<Int>],
  diagonal: Diagonal,
  answers: Answers<(Mismatch, Int, Int)>,
) -> Table<Int> {
  require rows.size <= max_rows
  claim never panics
  claim terminates

  Table.from_square_reconciled(rows, diagonal, (mismatch, above, below) => {
    answers.get((mismatch, above, below)) else fail Refused {}
  })
}

pub fn visit_all(table: Table<Int>, answers: Answers<List<Int>>) {
  claim never panics
  claim terminates

  table.each((members, _) => if not answers.has(members) { fail Refused {} })
}

pub fn visit_item(table: Table<Int>, item: Int, answers: Answers<List<Int>>) {
  claim never panics
  claim terminates

  table.each_with(item, (members, _) => if not answers.has(members) { fail Refused {} })
}
