// The rules that README.md lists under "Cells and values".

part of proved

// Every ordering of the same members reaches the same cell.
pub proof fn order_is_ignored(numbering: Numbering, a: [Int], b: [Int]) {
  require is_permutation(a, b)
  claim numbering.find_cell(a) == numbering.find_cell(b)

  prove a.sorted() == b.sorted()
}

// No two groups share a cell.
pub proof fn cells_are_not_shared(numbering: Numbering, a: [Int], b: [Int]) {
  require numbering.find_cell(a) is some(cell) and numbering.find_cell(b) == cell
  claim is_permutation(a, b)

  ranks_differ(a.sorted(), b.sorted(), numbering.item_count, numbering.shape.spacing())
}

// Cell numbers have no gaps: each one converts to members that reach it.
pub proof fn cells_have_no_gaps(numbering: Numbering, cell: Int) {
  require 0 <= cell < numbering.cell_count
  claim numbering.members_of(cell) is some(members) and numbering.find_cell(members) == cell
}

// A cell's number converts back to the members that reached it.
pub proof fn members_come_back(numbering: Numbering, members: [Int], cell: Size) {
  require numbering.find_cell(members) == cell
  claim numbering.members_of(cell) is some(group) and group == members.sorted()

  if numbering.members_of(cell) is some(group) {
    ranks_differ(group, members.sorted(), numbering.item_count, numbering.shape.spacing())
  }
}

// A table's own conversions are its numbering's, and a cell's number reaches its members' value.
pub proof fn numbers_reach_values(table: Table<Int>, members: [Int], cell: Size) {
  require table.cell_of(members) returns found and found == cell
  claim table.members_of(cell) is some(group) and group == members.sorted()
  claim table.get_cell(cell) == table.cells[cell] and table.get(members) == table.cells[cell]

  members_come_back(table.numbering, members, cell)
}

// A table has something to read for its own members and cell numbers, and for no others.
pub proof fn only_cells_are_read(table: Table<Int>, members: [Int], cell: Int) {
  claim (table.get(members) is not none) == table.numbering.has_cell(members)
  claim (table.cell_of(members) succeeds) == table.numbering.has_cell(members)
  claim (table.get_cell(cell) is not none) == (0 <= cell < table.cells.size)
  claim (table.members_of(cell) is not none) == (0 <= cell < table.cells.size)
}

// A value that's set is read back by every ordering of its members, and by no other members.
pub fn set_changes_one_group(edit table: Table<Int>, members: [Int], value: Int, other: [Int]) {
  claim never panics
  claim terminates
  claim if succeeds {
    table.get(other)
      == if is_permutation(other, members) { some(value) } else { (old table).get(other) }
  }

  table.set(members, value)
  proof if table.numbering.find_cell(other) == table.numbering.find_cell(members) {
    cells_are_not_shared(table.numbering, other, members)
  }
}

// After a list is set, every ordering of a listed group reads its value, and no other value has
// changed. A list that's refused changes nothing.
pub fn list_sets_just_its_groups(
  edit table: Table<Int>,
  entries: [(List<Int>, Int)],
  members: [Int],
) {
  claim never panics
  claim terminates
  claim table.numbering == old table.numbering
  claim if succeeds {
    every entry in entries {
      if is_permutation(members, entry.0) { table.get(members) == entry.1 }
    }
  }

  claim if fails or every entry in entries { not is_permutation(members, entry.0) } {
    table.get(members) == (old table).get(members)
  }

  table.set_many(entries)
  prove every entry in entries {
    is_permutation(members, entry.0)
      == (table.numbering.find_cell(members) == table.numbering.find_cell(entry.0))
  } by {
    cells_tell_groups_apart(table.numbering, entry.0, members)
  }
}

// A list is accepted just when each entry's members have a cell, and no group is there twice, in
// any order.
pub fn only_good_lists_are_accepted(edit table: Table<Int>, entries: [(List<Int>, Int)]) {
  claim succeeds == every at, entry in entries {
    table.numbering.has_cell(entry.0)
      and every earlier in 0..at { not is_permutation(entry.0, entries[earlier].0) }
  }

  prove every at, entry in entries {
    every earlier in 0..at {
      if table.numbering.has_cell(entry.0) {
        is_permutation(entry.0, entries[earlier].0)
          == (table.numbering.find_cell(entry.0) == table.numbering.find_cell(entries[earlier].0))
      }
    }
  } by {
    if table.numbering.has_cell(entry.0) {
      cells_tell_groups_apart(table.numbering, entry.0, entries[earlier].0)
    }
  }

  table.set_many(entries)
}

// Changing a value in place through `get` changes the members' cell, and nothing else.
pub fn get_edits_one_cell(edit table: Table<Int>, members: [Int], value: Int) {
  claim table.numbering == old table.numbering
  claim table.cells
    == if table.numbering.find_cell(members) is some(cell) {
      (old table.cells).with_item_at(cell, value)
    } else {
      old table.cells
    }

  if edit table.get(members) is some(stored) { stored = value }
}

// The same goes for `get_cell`.
pub fn get_cell_edits_one_cell(edit table: Table<Int>, cell: Int, value: Int) {
  claim table.numbering == old table.numbering
  claim table.cells
    == if 0 <= cell < table.cells.size {
      (old table.cells).with_item_at(cell, value)
    } else {
      old table.cells
    }

  if edit table.get_cell(cell) is some(stored) { stored = value }
}
