import pairtable {
  Miscount, Numbering, Problem, Shape, pairs, pairs_with_repeats, triples, triples_with_repeats,
}
import ./model { all_groups, all_lists, small_shapes }

test "pairs are numbered down the rows of the lower triangle" {
  numbering = Numbering.new(pairs, 4)
  expect [[1, 0], [2, 0], [2, 1], [3, 0]].map(pair => numbering.cell_of(pair)) == [0, 1, 2, 3]

  diagonal = Numbering.new(pairs_with_repeats, 4)
  expect [[0, 0], [1, 0], [1, 1], [2, 0]].map(pair => diagonal.cell_of(pair)) == [0, 1, 2, 3]
}

test "triples are numbered by their highest member, and then by their next highest" {
  numbering = Numbering.new(triples, 4)
  expect [[2, 1, 0], [3, 1, 0], [3, 2, 0], [3, 2, 1]].map(triple => numbering.cell_of(triple))
    == [0, 1, 2, 3]

  repeating = Numbering.new(triples_with_repeats, 2)
  expect [[0, 0, 0], [1, 0, 0], [1, 1, 0], [1, 1, 1]].map(triple => repeating.cell_of(triple))
    == [0, 1, 2, 3]
}

test "every ordering of a group has the group's place in a list of them all" {
  shape = each(small_shapes())
  item_count = each(0..7)
  numbering = Numbering.new(shape, item_count)
  groups = all_groups(shape, item_count)
  expect numbering.cell_count == groups.size
  for members in all_lists(shape.group_size, item_count) {
    expect numbering.find_cell(members) == groups.find(members.sorted())
  }
}

test "a cell number converts back to its members" {
  shape = each(small_shapes())
  item_count = each(0..7)
  numbering = Numbering.new(shape, item_count)
  groups = all_groups(shape, item_count)
  for cell, group in groups { expect numbering.members_of(cell) == group }
  expect numbering.members_of(-1) is none and numbering.members_of(groups.size) is none
}

test "conversions are exact in the largest numberings" (number: u64) {
  (group_size, item_count) = each((1, 1 << 56), (2, 379_625_061), (3, 756_000), (7, 850), (29, 31))
  numbering = Numbering.new(Shape { group_size, has_repeats: each(false, true) }, item_count)
  from_start = Int(number % u64(numbering.cell_count))
  for cell in [from_start, numbering.cell_count - 1 - from_start] {
    members = numbering.members_of(cell) else panic("the cell is in range")
    expect numbering.cell_of(members.reversed()) == cell
  }
}

test "members that have no cell are refused, with the reason" {
  numbering = Numbering.new(triples, 4)
  expect numbering.cell_of([0, 1]) fails :wrong_count(Miscount { expected: 3, given: 2 })
  expect numbering.cell_of([0, 4, 1]) fails :no_such_item(4)
  expect numbering.cell_of([0, 1, -1]) fails :no_such_item(-1)
  expect numbering.cell_of([2, 1, 2]) fails :repeated_item(2)
}

test "numbers far out of range find nothing" {
  shape = each(small_shapes())
  var members = List.filled_by(shape.group_size, i => i)
  members[each(0..members.size)] = each(Int.min_value(), -1, 5, Int.max_value())
  expect Numbering.new(shape, 5).find_cell(members) is none
}

test "a numbering that's too large is refused" {
  expect Numbering.new(pairs, 379_625_062).cell_count == 72_057_593_659_439_391
  expect Numbering.new(pairs, 379_625_063) fails :too_many_cells
  expect Numbering.new(Shape { group_size: 50, has_repeats: false }, 100) fails :too_many_cells
}

test "a problem says what was wrong" {
  miscount = Problem.wrong_count(Miscount { expected: 2, given: 3 })
  expect "{miscount}" == "expected a list of 2, but got a list of 3"
  expect "{Problem.no_such_item(7)}" == "there's no item 7"
  expect "{Problem.repeated_item(1)}" == "item 1 is named more than once"
  expect "{Problem.too_many_cells}" == "there would be more cells than memory can address"
}
