// This file is only here for its proofs, and the package's users can't import it. It states the
// package's rules in terms of the calls that a user makes.

import ./numbering { Numbering }
import ./pairtable { Diagonal, Gap, Mismatch, Shape, Table }
import ./ranking { ranks_differ }

// What the closures below fail with, so that the proofs cover a callback that fails.
pub data Refused {}

// The closures below look their arguments up in one of these, and fail if they aren't there. It may
// hold anything, so it stands for any callback that gives the same arguments the same answer.
pub type Answers<Arguments: Key> = Map<Arguments, Int>

// Every ordering of the same members reaches the same cell.
pub proof fn order_is_ignored(numbering: Numbering, a: [Int], b: [Int]) {
  require is_permutation(a, b)
  claim numbering.find_cell(a) == numbering.find_cell(b)

  prove a.sorted() == b.sorted()
}

// No two groups share a cell.
pub proof fn cells_are_not_shared(numbering: Numbering, a: [Int], b: [Int]) {
  require numbering.find_cell(a) is some(cell) and numbering.find_cell(b) == cell
  claim is_permutation(a, b)

  ranks_differ(a.sorted(), b.sorted(), numbering.item_count, numbering.shape.step())
}

// Cell numbers have no gaps: each one converts to members that reach it.
pub proof fn cells_have_no_gaps(numbering: Numbering, cell: Int) {
  require 0 <= cell < numbering.cell_count
  claim numbering.members_of(cell) is some(members) and numbering.find_cell(members) == cell
}

// A cell's number converts back to the members that reached it.
pub proof fn members_come_back(numbering: Numbering, members: [Int], cell: Size) {
  require numbering.find_cell(members) == cell
  claim numbering.members_of(cell) is some(group) and group == members.sorted()

  if numbering.members_of(cell) is some(group) {
    ranks_differ(group, members.sorted(), numbering.item_count, numbering.shape.step())
  }
}

// A value that's set is read back by every ordering of its members, and by no other members.
pub fn set_then_get(edit table: Table<Int>, members: [Int], value: Int, other: [Int]) {
  claim if succeeds {
    table.get(other)
      == if is_permutation(other, members) { some(value) } else { (old table).get(other) }
  }

  table.set(members, value)
  proof if table.numbering.find_cell(other) == table.numbering.find_cell(members) {
    cells_are_not_shared(table.numbering, other, members)
  }
}

// Adding an item leaves every group with the cell number and the value that it had.
pub fn add_moves_nothing(edit table: Table<Int>, members: [Int], answers: Answers<List<Int>>) {
  claim if succeeds { table.item_count() == (old table).item_count() + 1 }
  claim if (old table).numbering.has_cell(members) {
    table.cell_of(members) == (old table).cell_of(members)
      and table.get(members) == (old table).get(members)
  }

  table.add_item(group => answers.get(group) else fail Refused {})
}

// In a subset or a new order, any members have the value of the items that they stand for.
pub proof fn subsets_keep_values(
  part: Table<Int>,
  whole: Table<Int>,
  items: [Int],
  members: [Int],
) {
  require part.is_subset_of(whole, items), part.numbering.has_cell(members)
  claim part.get(members) == whole.get(members.map(member => items[member]))

  if part.numbering.find_cell(members) is some(cell) {
    sorted_items = members.sorted().map(member => items[member])
    named_items = members.map(member => items[member])
    members_come_back(part.numbering, members, cell)
    prove part.get(members) == some(part.cells[cell])

    // The cell holds the whole table's value for one ordering of the same items.
    prove whole.get(sorted_items) == some(part.cells[cell])
    prove is_permutation(sorted_items, named_items) by {
      permutation_map(members.sorted(), members, member => items[member])
    }

    order_is_ignored(whole.numbering, sorted_items, named_items)
  }
}

// An imported table gives back the square's values, from both sides of the diagonal.
pub fn import_then_get(rows: [List<Int>], diagonal: Diagonal, row: Size, column: Size) -> Int? {
  require row < rows.size, column < rows.size
  claim if succeeds {
    result
      == if row == column and diagonal is :drop_diagonal { none } else { some(rows[row][column]) }
  }

  imported = Table.from_square(rows, diagonal)
  proof order_is_ignored(imported.numbering, [row, column], [column, row])
  imported.get([row, column])
}

// In the next few functions, the callback adds the members that it's given to `calls`.

// Whether the calls were for the cells from `first` on, in order, and none came after a failure.
spec fn are_in_cell_order(
  calls: [List<Int>],
  numbering: Numbering,
  first: Int,
  answers: Answers<List<Int>>,
) -> Bool {
  first + calls.size <= numbering.cell_count and every at, members in calls {
    members == numbering.group_at(first + at) and (at == calls.size - 1 or answers.has(members))
  }
}

spec fn were_all_answered(calls: [List<Int>], answers: Answers<List<Int>>) -> Bool {
  every members in calls { answers.has(members) }
}

// Filling a table calls the callback once for each cell, in order, and stops if it fails.
pub fn filling_asks_once(
  shape: Shape,
  item_count: Size,
  answers: Answers<List<Int>>,
  edit calls: List<List<Int>>,
) {
  require calls.is_empty()
  claim if Numbering.new(shape, item_count) returns numbering {
    are_in_cell_order(calls, numbering, 0, answers)
      and succeeds == were_all_answered(calls, answers)
      and (fails or calls.size == numbering.cell_count)
  }

  _ = Table.filled_by(shape, item_count, members => {
    calls.push(members)
    answers.get(members) else fail Refused {}
  })
}

// Adding an item does the same for the new cells.
pub fn adding_asks_once(
  edit table: Table<Int>,
  answers: Answers<List<Int>>,
  edit calls: List<List<Int>>,
) {
  require calls.is_empty()
  claim if Numbering.new((old table).shape(), (old table).item_count() + 1) returns grown {
    are_in_cell_order(calls, grown, old table.cells.size, answers)
      and succeeds == were_all_answered(calls, answers)
      and (fails or old table.cells.size + calls.size == grown.cell_count)
  }

  spec before = table
  table.add_item(members => {
    invariant if Numbering.new(before.shape(), before.item_count() + 1) returns grown {
      are_in_cell_order(calls, grown, before.cells.size, answers)
        and were_all_answered(calls, answers)
    }

    calls.push(members)
    answers.get(members) else fail Refused {}
  })
}

// So does `each`, which also passes each cell's value.
pub fn each_visits_once(
  table: Table<Int>,
  answers: Answers<List<Int>>,
  edit calls: List<List<Int>>,
  edit values: List<Int>,
) {
  require calls.is_empty(), values.is_empty()
  claim are_in_cell_order(calls, table.numbering, 0, answers)
  claim values == table.cells[..calls.size]
  claim succeeds == were_all_answered(calls, answers)
  claim if succeeds { calls.size == table.cells.size }

  table.each((members, value) => {
    calls.push(members)
    values.push(value)
    if not answers.has(members) { fail Refused {} }
  })
}

// `each_with` does the same for just the cells that hold the item.
pub fn each_with_visits_once(
  table: Table<Int>,
  item: Int,
  answers: Answers<List<Int>>,
  edit calls: List<List<Int>>,
  edit values: List<Int>,
) {
  require calls.is_empty(), values.is_empty()

  spec cells = cells_with(table.numbering, item, table.cells.size)
  claim calls.size <= cells.size and values.size == calls.size
  claim every at, members in calls {
    members == table.numbering.group_at(cells[at]) and values[at] == table.cells[cells[at]]
  }

  claim every at in 0..calls.size - 1 { answers.has(calls[at]) }
  claim succeeds == (0 <= item < table.item_count() and were_all_answered(calls, answers))
  claim if succeeds { calls.size == cells.size }

  table.each_with(item, (members, value) => {
    invariant calls.size <= cells.size
      and values.size == calls.size
      and were_all_answered(calls, answers)
    invariant every at, group in calls {
      group == table.numbering.group_at(cells[at]) and values[at] == table.cells[cells[at]]
    }

    calls.push(members)
    values.push(value)
    if not answers.has(members) { fail Refused {} }
  })
}

// The cells below `end` that hold an item, in order.
spec fn cells_with(numbering: Numbering, item: Int, end: Int) -> [Int] {
  decreases max(end, 0)
  claim result.size == numbering.count_with(item, end)
  claim every cell in result { 0 <= cell < end }
  claim every cell in 0..end {
    if numbering.holds(cell, item) { result.get(numbering.count_with(item, cell)) == cell }
  }

  if end <= 0 { return [] }
  cells_with(numbering, item, end - 1) + if numbering.holds(end - 1, item) { [end - 1] } else { [] }
}

// These calls give the generic functions a type and a closure to be proved for.

pub fn read_row(table: Table<Int>, others: [Int]) -> List<Int?> { table.row(others) }
pub fn put_in_order(edit table: Table<Int>, order: [Int]) { table.reorder(order) }

pub fn fill_or_refuse(shape: Shape, item_count: Size, answers: Answers<List<Int>>) -> Table<Int> {
  Table.filled_by(shape, item_count, group => answers.get(group) else fail Refused {})
}

pub fn merge_or_refuse(
  edit table: Table<Int>,
  kept: Int,
  dropped: Int,
  gap: Gap,
  answers: Answers<(List<Int>, List<Int>)>,
) {
  table.merge_items(kept, dropped, (others, values) => {
    answers.get((copy others, copy values)) else fail Refused {}
  }, gap)
}

pub fn reconcile_or_refuse(
  rows: [List<Int>],
  diagonal: Diagonal,
  answers: Answers<(Mismatch, Int, Int)>,
) -> Table<Int> {
  Table.from_square_reconciled(rows, diagonal, (mismatch, above, below) => {
    answers.get((mismatch, above, below)) else fail Refused {}
  })
}
