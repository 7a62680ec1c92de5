import pairtable { Miscount, Shape, Table, pairs, pairs_with_repeats, triples }
import ./model { all_groups, small_shapes }

test "a value is read back in any order of its members" {
  var scores = Table.filled(triples, 4, 0)
  scores.set([3, 0, 2], 9)
  expect scores.get([0, 2, 3]) == 9 and scores.get([2, 3, 0]) == 9
  expect scores.cells == [0, 0, 9, 0]
  expect scores.cell_of([2, 0, 3]) == 2 and scores.members_of(2) == [0, 2, 3]
}

test "a value can be changed in place, by its members or its number" {
  var notes = Table<Text>.filled(pairs_with_repeats, 2, "")
  if edit notes.get([1, 0]) is some(note) { note.add("met") }
  if edit notes.get_cell(1) is some(note) { note.add(" twice") }
  expect notes.cells == ["", "met twice", ""]
  expect notes.get_cell(3) is none and notes.get_cell(-1) is none
}

test "members without a cell can't be read or set" {
  var distances = Table.filled(pairs, 3, 1)
  expect distances.get([1, 1]) is none and distances.get([0, 3]) is none
  expect distances.set([1, 1], 5) fails :repeated_item(1)
  expect distances.set([0, 3], 5) fails :no_such_item(3)
  expect distances.set([], 5) fails :wrong_count(Miscount { expected: 2, given: 0 })
  expect distances == Table.filled(pairs, 3, 1)
}

test "a number that isn't a cell's has no value and no members" {
  distances = Table.filled(pairs, 3, 1)
  cell = each(Int.min_value(), -2, -1, 3, 4, Int.max_value())
  expect distances.get_cell(cell) is none and distances.members_of(cell) is none
}

test "a table is made from its cells only if there are the right number" {
  distances = Table<Int>.from_cells(pairs, 3, [5, 6, 7])
  expect distances.get([1, 2]) == 7
  expect Table<Int>.from_cells(pairs, 4, distances.cells) fails :wrong_count(Miscount {
    expected: 6,
    given: 3,
  })

  expect Table<Int>.from_cells(pairs, 3, [5, 6, 7, 8]) fails :wrong_count(Miscount {
    expected: 3,
    given: 4,
  })
}

test "tables with the same cells differ if their shapes or item counts do" {
  expect Table<Int>.from_cells(pairs, 3, [1, 2, 3])
    != Table<Int>.from_cells(pairs_with_repeats, 2, [1, 2, 3])
  expect Table<Int>.new(pairs) != Table<Int>.from_cells(pairs, 1, [])
}

test "a table can have items but no cells" {
  expect Table<Int>.new(triples).item_count() == 0
  few = Table.filled(Shape { group_size: 1 << 48, has_repeats: false }, 2, 0)
  expect few.item_count() == 2 and few.cells.is_empty()
}

test "a table with too many cells is refused before its values are counted or asked for" {
  expect Table.filled(triples, 1 << 40, 0) fails :too_many_cells
  expect Table<Int>.from_cells(triples, 1 << 40, []) fails :too_many_cells
  expect Table<Int>.filled_by(triples, 1 << 40, _ => panic("called")) fails :too_many_cells
}

test "filling and visiting a table go through the groups in cell order" {
  shape = each(small_shapes())
  item_count = each(0..7)
  groups = all_groups(shape, item_count)
  labels = Table.filled_by(shape, item_count, members => members.list())
  expect labels.cells == groups

  var visited = List<(List<Int>, List<Int>)>()
  labels.each((members, label) => visited.push((members, label)))
  expect visited == groups.map(group => (group, group))
}
