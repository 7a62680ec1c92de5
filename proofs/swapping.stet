// Proves that swapping two items pairs up the cells, each with its mirror image.

part of pairtable

spec fn mirrored(member: Int, a: Int, b: Int) -> Int {
  if member == a { b } else if member == b { a } else { member }
}

// The cell whose members are this one's, with a and b exchanged.
spec fn mirror_cell(layout: Numbering, cell: Int, a: Int, b: Int) -> Int {
  opaque
  layout.find_cell(layout.group_at(cell).map(member => mirrored(member, a, b))) else cell
}

// How many more times a cell holds a than b.
spec fn surplus(layout: Numbering, cell: Int, a: Int, b: Int) -> Int {
  layout.group_at(cell).count_of(a) - layout.group_at(cell).count_of(b)
}

// Where a cell's value came from, once `done` of a's cells are visited. A cell and its mirror image
// change places on the visit to the one that holds a more often.
spec fn swapped_from(layout: Numbering, cell: Int, a: Int, b: Int, done: Int) -> Int {
  opaque
  mirror = mirror_cell(layout, cell, a, b)
  visited = if surplus(layout, cell, a, b) > 0 { cell } else { mirror }
  if layout.count_with(a, visited) < done { mirror } else { cell }
}

proof fn mirror_exchanges_counts(group: [Int], a: Int, b: Int, member: Int) {
  decreases group.size
  claim group.map(each => mirrored(each, a, b)).count_of(member)
    == group.count_of(mirrored(member, a, b))

  if group.size > 0 {
    mirror_exchanges_counts(group[..group.size - 1], a, b, member)
  }
}

proof fn mirror_has_a_cell(layout: Numbering, cell: Int, a: Int, b: Int) {
  require 0 <= cell < layout.cell_count, 0 <= a < layout.item_count, 0 <= b < layout.item_count

  spec image = layout.group_at(cell).map(member => mirrored(member, a, b))
  spec mirror = mirror_cell(layout, cell, a, b)
  claim layout.find_cell(image) is some(found) and found == mirror
  claim 0 <= mirror < layout.cell_count and is_permutation(layout.group_at(mirror), image)

  cell_has_its_members(layout, image, mirror)
}

// Whether a cell is its own mirror image, or else just one of the two holds a more often than b.
spec fn is_paired(layout: Numbering, cell: Int, a: Int, b: Int) -> Bool {
  mirror = mirror_cell(layout, cell, a, b)
  0 <= mirror < layout.cell_count
    and mirror_cell(layout, mirror, a, b) == cell
    and surplus(layout, mirror, a, b) == -surplus(layout, cell, a, b)
    and (surplus(layout, cell, a, b) != 0 or mirror == cell)
    and (surplus(layout, cell, a, b) <= 0 or layout.holds(cell, a))
    and (surplus(layout, cell, a, b) >= 0 or layout.holds(mirror, a))
}

proof fn mirrors_pair_up(layout: Numbering, cell: Int, a: Int, b: Int) {
  require 0 <= cell < layout.cell_count, 0 <= a < layout.item_count, 0 <= b < layout.item_count
  claim is_paired(layout, cell, a, b)

  mirror = mirror_cell(layout, cell, a, b)
  group = layout.group_at(cell)
  image = group.map(member => mirrored(member, a, b))
  mirror_has_a_cell(layout, cell, a, b)

  // A mirror image's own image is the group again.
  permutation_map(layout.group_at(mirror), image, member => mirrored(member, a, b))
  prove image.map(member => mirrored(member, a, b)) == group
  ordering_reaches_cell(layout, layout.group_at(mirror).map(member => mirrored(member, a, b)), cell)

  mirror_exchanges_counts(group, a, b, a)
  mirror_exchanges_counts(group, a, b, b)

  // Sorting the image doesn't change a's count.
  permutation_count_of(layout.group_at(mirror), image, a)
  permutation_count_of(layout.group_at(mirror), image, b)  // The same goes for b.
  if surplus(layout, cell, a, b) == 0 {
    prove every member in image + group { image.count_of(member) == group.count_of(member) } by {
      mirror_exchanges_counts(group, a, b, member)
    }

    ordering_reaches_cell(layout, image, cell)
  }
}

// Nothing has moved before the first visit, and every cell has its image's value after the last.
proof fn visits_swap_every_pair(layout: Numbering, a: Int, b: Int) {
  require 0 <= a < layout.item_count, 0 <= b < layout.item_count

  spec count = layout.count_with(a, layout.cell_count)
  claim every cell in 0..layout.cell_count {
    swapped_from(layout, cell, a, b, 0) == cell
      and swapped_from(layout, cell, a, b, count) == mirror_cell(layout, cell, a, b)
  } by {
    mirrors_pair_up(layout, cell, a, b)
    item_cells_have_own_places(layout, a, layout.cell_count)
  }
}

// A visit swaps the cell with its mirror image if it holds a more often, and moves nothing else.
proof fn visit_swaps_one_pair(layout: Numbering, cell: Int, a: Int, b: Int, done: Int) {
  require 0 <= cell < layout.cell_count, 0 <= a < layout.item_count, 0 <= b < layout.item_count
  require layout.holds(cell, a), done == layout.count_with(a, cell)

  spec mirror = mirror_cell(layout, cell, a, b)
  spec swaps = surplus(layout, cell, a, b) > 0
  claim every at in 0..layout.cell_count {
    swapped_from(layout, at, a, b, done + 1) == swapped_from(
      layout,
      if swaps and at == cell { mirror } else if swaps and at == mirror { cell } else { at },
      a,
      b,
      done,
    )
  } by {
    mirrors_pair_up(layout, cell, a, b)
    mirrors_pair_up(layout, at, a, b)
    item_cells_have_own_places(layout, a, layout.cell_count)
  }
}

proof fn mirrors_make_a_swap<T: Owned>(after: Table<T>, before: Table<T>, a: Int, b: Int) {
  spec layout = before.numbering

  require after.numbering == layout, 0 <= a < layout.item_count, 0 <= b < layout.item_count
  require every cell, value in after.cells {
    identical(some(value), before.cells.get(mirror_cell(layout, cell, a, b)))
  }

  claim after.is_subset_of(before, range_list(0, layout.item_count).swapped(a, b))

  items = range_list(0, layout.item_count).swapped(a, b)
  prove every cell, value in after.cells {
    identical(some(value), before.get(layout.group_at(cell).map(member => items[member])))
  } by {
    prove layout.group_at(cell).map(member => items[member])
      == layout.group_at(cell).map(member => mirrored(member, a, b))
  }
}
