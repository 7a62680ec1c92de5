// Proves that swapping two items pairs up the cells, each with its mirror image.

part of pairtable

spec fn mirrored(member: Int, a: Int, b: Int) -> Int {
  if member == a { b } else if member == b { a } else { member }
}

// The cell whose members are this one's, with a and b exchanged.
spec fn mirror_cell(numbering: Numbering, cell: Int, a: Int, b: Int) -> Int {
  opaque
  numbering.find_cell(numbering.group_at(cell).map(member => mirrored(member, a, b))) else cell
}

// How many more times a cell holds a than b.
spec fn surplus(numbering: Numbering, cell: Int, a: Int, b: Int) -> Int {
  numbering.group_at(cell).count_of(a) - numbering.group_at(cell).count_of(b)
}

// Where a cell's value came from, once `done` of a's cells are visited. A cell and its mirror image
// change places on the visit to the one that holds a more often.
spec fn swapped_from(numbering: Numbering, cell: Int, a: Int, b: Int, done: Int) -> Int {
  opaque
  mirror = mirror_cell(numbering, cell, a, b)
  visited = if surplus(numbering, cell, a, b) > 0 { cell } else { mirror }
  if numbering.count_with(a, visited) < done { mirror } else { cell }
}

proof fn mirror_exchanges_counts(group: [Int], a: Int, b: Int, member: Int) {
  decreases group.size
  claim group.map(each => mirrored(each, a, b)).count_of(member)
    == group.count_of(mirrored(member, a, b))

  if group.size > 0 {
    mirror_exchanges_counts(group[..group.size - 1], a, b, member)
  }
}

proof fn mirror_has_a_cell(numbering: Numbering, cell: Int, a: Int, b: Int) {
  require 0 <= cell < numbering.cell_count,
    0 <= a < numbering.item_count,
    0 <= b < numbering.item_count

  spec image = numbering.group_at(cell).map(member => mirrored(member, a, b))
  spec mirror = mirror_cell(numbering, cell, a, b)
  claim numbering.find_cell(image) is some(found) and found == mirror
  claim 0 <= mirror < numbering.cell_count and is_permutation(numbering.group_at(mirror), image)

  cell_has_its_members(numbering, image, mirror)
}

// Whether a cell is its own mirror image, or else just one of the two holds a more often than b.
spec fn is_paired(numbering: Numbering, cell: Int, a: Int, b: Int) -> Bool {
  mirror = mirror_cell(numbering, cell, a, b)
  0 <= mirror < numbering.cell_count
    and mirror_cell(numbering, mirror, a, b) == cell
    and surplus(numbering, mirror, a, b) == -surplus(numbering, cell, a, b)
    and (surplus(numbering, cell, a, b) != 0 or mirror == cell)
    and (surplus(numbering, cell, a, b) <= 0 or numbering.holds(cell, a))
    and (surplus(numbering, cell, a, b) >= 0 or numbering.holds(mirror, a))
}

proof fn mirrors_pair_up(numbering: Numbering, cell: Int, a: Int, b: Int) {
  require 0 <= cell < numbering.cell_count,
    0 <= a < numbering.item_count,
    0 <= b < numbering.item_count
  claim is_paired(numbering, cell, a, b)

  mirror = mirror_cell(numbering, cell, a, b)
  group = numbering.group_at(cell)
  image = group.map(member => mirrored(member, a, b))
  mirror_has_a_cell(numbering, cell, a, b)

  // A mirror image's own image is the group again.
  permutation_map(numbering.group_at(mirror), image, member => mirrored(member, a, b))
  prove image.map(member => mirrored(member, a, b)) == group
  ordering_reaches_cell(
    numbering,
    numbering.group_at(mirror).map(member => mirrored(member, a, b)),
    cell,
  )

  mirror_exchanges_counts(group, a, b, a)
  mirror_exchanges_counts(group, a, b, b)

  // Sorting the image doesn't change a's count.
  permutation_count_of(numbering.group_at(mirror), image, a)
  permutation_count_of(numbering.group_at(mirror), image, b)  // The same goes for b.
  if surplus(numbering, cell, a, b) == 0 {
    prove every member in image + group { image.count_of(member) == group.count_of(member) } by {
      mirror_exchanges_counts(group, a, b, member)
    }

    ordering_reaches_cell(numbering, image, cell)
  }
}

// Nothing has moved before the first visit, and every cell has its image's value after the last.
proof fn visits_swap_every_pair(numbering: Numbering, a: Int, b: Int) {
  require 0 <= a < numbering.item_count, 0 <= b < numbering.item_count

  spec count = numbering.count_with(a, numbering.cell_count)
  claim every cell in 0..numbering.cell_count {
    swapped_from(numbering, cell, a, b, 0) == cell
      and swapped_from(numbering, cell, a, b, count) == mirror_cell(numbering, cell, a, b)
  } by {
    mirrors_pair_up(numbering, cell, a, b)
    item_cells_have_own_places(numbering, a, numbering.cell_count)
  }
}

// A visit swaps the cell with its mirror image if it holds a more often, and moves nothing else.
proof fn visit_swaps_one_pair(numbering: Numbering, cell: Int, a: Int, b: Int, done: Int) {
  require 0 <= cell < numbering.cell_count,
    0 <= a < numbering.item_count,
    0 <= b < numbering.item_count
  require numbering.holds(cell, a), done == numbering.count_with(a, cell)

  spec mirror = mirror_cell(numbering, cell, a, b)
  spec swaps = surplus(numbering, cell, a, b) > 0
  claim every at in 0..numbering.cell_count {
    swapped_from(numbering, at, a, b, done + 1) == swapped_from(
      numbering,
      if swaps and at == cell { mirror } else if swaps and at == mirror { cell } else { at },
      a,
      b,
      done,
    )
  } by {
    mirrors_pair_up(numbering, cell, a, b)
    mirrors_pair_up(numbering, at, a, b)
    item_cells_have_own_places(numbering, a, numbering.cell_count)
  }
}

proof fn mirrors_make_a_swap<T: Owned>(after: Table<T>, before: Table<T>, a: Int, b: Int) {
  spec numbering = before.numbering

  require after.numbering == numbering, 0 <= a < numbering.item_count, 0 <= b < numbering.item_count
  require every cell, value in after.cells {
    identical(some(value), before.cells.get(mirror_cell(numbering, cell, a, b)))
  }

  claim after.is_subset_of(before, range_list(0, numbering.item_count).swapped(a, b))

  items = range_list(0, numbering.item_count).swapped(a, b)
  prove every cell, value in after.cells {
    identical(some(value), before.get(numbering.group_at(cell).map(member => items[member])))
  } by {
    prove numbering.group_at(cell).map(member => items[member])
      == numbering.group_at(cell).map(member => mirrored(member, a, b))
  }
}
