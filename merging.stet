// Merges two items under a rule that the caller supplies.

part of pairtable

// Makes two items into one, which takes the place of `kept`, and then removes `dropped`. It returns
// the merged item's number, which the removal may have changed.
//
// `rule(others, values)` is called once for each of the merged item's cells. `others` is the cell's
// other members, in ascending order and by their numbers before the merge. `values` is what they
// had with `kept`, and then with `dropped`. A cell that repeats the merged item has a value for
// each mix of the two, so the diagonal of pairs gets (kept, kept), (kept, dropped) and
// (dropped, dropped). Without repeats, a cell that held both items is just removed.
pub fn Table.merge_items<T: Owned + Copy, E>(
  edit self,
  kept: Int,
  dropped: Int,
  rule: fn([Int], [T]) -> T fails E,
  gap: Gap = :shift_down,
) -> ignorable Size fails Problem | E {
  spec count = (old self).item_count()
  claim succeeds
    == (0 <= kept < count
      and 0 <= dropped < count
      and kept != dropped
      and every cell in 0..(old @cells.size) {
        (old self).can_merge_cell(cell, kept, dropped, rule)
      })

  claim if fails Problem(problem) {
    @numbering.is_problem_with(problem, [kept, dropped], 2, may_repeat: false)
  }

  claim if succeeds {
    @shape() == (old self).shape()
      and @item_count() == (old self).item_count() - 1
      and result < @item_count()
  } else {
    identical(self, old self)
  }

  claim if succeeds { items_left(count, dropped, gap)[result] == kept }
  claim if succeeds { @is_merge_of(old self, kept, dropped, gap, rule) }

  @numbering.check_items([kept, dropped], 2, may_repeat: false)

  // Nothing is written until every value is known, since the rule may fail.
  merged = @merged_cells(kept, dropped, rule)
  spec before = self
  spec changes = merged
  for done, (cell, value) in take merged {
    invariant every at, stored in @cells {
      if changes[..done].any(change => change.0 == at) {
        before.is_merged_value(stored, at, kept, dropped, rule)
      } else {
        identical(stored, before.cells[at])
      }
    }

    @cells[cell] = value
  }

  spec written = self
  @remove_item(dropped, gap)
  proof removal_finishes_merge(self, written, before, kept, dropped, gap, rule)
  match gap {
    :shift_down => if kept > dropped { kept - 1 } else { kept }
    :move_last => if kept == @item_count() { dropped } else { kept }
  }
}

// Returns the number and the new value of each cell that holds `kept` and not `dropped`.
fn Table.merged_cells<T: Owned + Copy, E>(
  self,
  kept: Size,
  dropped: Size,
  rule: fn([Int], [T]) -> T fails E,
) -> List<(Int, T)> fails E {
  proved require kept < @item_count() and dropped < @item_count() and kept != dropped
  claim succeeds == every cell in 0..@cells.size { @can_merge_cell(cell, kept, dropped, rule) }
  claim if succeeds {
    @are_merged_cells(result, kept, dropped, rule, @numbering.count_with(kept, @cells.size))
  }

  proof item_cells_have_own_places(@numbering, kept, @cells.size)
  var merged = List<(Int, T)>(), others = List<Int>(), mix = List<Int>(), values = List<T>()
  @numbering.each_with(kept, (done, cell, members) => {
    invariant @are_merged_cells(merged, kept, dropped, rule, done)
    invariant merged.size == count_asked(@numbering, kept, dropped, done)

    proof visit_asks_once(@numbering, kept, dropped, cell, done)
    if members.has(dropped) { return }

    others.clear()
    mix.clear()
    mix.extend(members)
    values.clear()
    values.push(@cells[cell])
    proof mix_has_one_cell(@numbering, cell, kept, dropped, mix, 0)
    for at, member in members {
      invariant others == members[..at].filter(other => other != kept)
        and others.size + values.size == at + 1
      invariant mix.size == members.size and mix[at..] == members[at..]
      invariant has_moved_over(mix, members, kept, dropped, values.size - 1)
      invariant values.size >= 1 and every count, value in values {
        identical(some(value), @cells.get(mix_cell(@numbering, cell, kept, dropped, count)))
      }

      if member == kept {
        proof one_more_moves_over(mix, members, kept, dropped, values.size - 1, at)
        mix[at] = dropped
        proof mix_has_one_cell(@numbering, cell, kept, dropped, mix, values.size)
        values.push(@get(mix) else panic("each mix of the two items has a cell"))
      } else {
        others.push(member)
      }
    }

    prove others == others_in(@numbering, cell, kept)
    prove identical(values, @values_to_merge(cell, kept, dropped))
    merged.push((cell, rule(others, values)))
  })

  merged
}

// Whether each of the merged item's cells has the rule's value, and each other cell has the value
// that its items had.
pub spec fn Table.is_merge_of<T: Owned + Copy, E>(
  self,
  before: Table<T>,
  kept: Int,
  dropped: Int,
  gap: Gap,
  rule: fn([Int], [T]) -> T fails E,
) -> Bool {
  items = items_left(before.item_count(), dropped, gap)
  @shape() == before.shape() and @item_count() == items.size and every cell, value in @cells {
    before.numbering.find_cell(@numbering.group_at(cell).map(member => items[member])) is some(was)
      and if before.numbering.holds(was, kept) {
        before.is_merged_value(value, was, kept, dropped, rule)
      } else {
        identical(value, before.cells[was])
      }
  }
}

// Whether this is what the rule returns for a cell that holds `kept`. The rule is ordinary code, so
// here and below its values have to fit in a List, as they do in any merge that runs.
pub spec fn Table.is_merged_value<T: Owned + Copy, E>(
  self,
  value: T,
  cell: Int,
  kept: Int,
  dropped: Int,
  rule: fn([Int], [T]) -> T fails E,
) -> Bool {
  values = @values_to_merge(cell, kept, dropped)
  0 <= cell < @cells.size
    and values.size <= max_list_size
    and rule(others_in(@numbering, cell, kept), values) returns merged
    and identical(value, merged)
}

// Whether the rule succeeds for a cell, or isn't asked about it.
pub spec fn Table.can_merge_cell<T: Owned + Copy, E>(
  self,
  cell: Int,
  kept: Int,
  dropped: Int,
  rule: fn([Int], [T]) -> T fails E,
) -> Bool {
  values = @values_to_merge(cell, kept, dropped)
  if 0 <= cell < @cells.size
      and @numbering.holds(cell, kept)
      and not @numbering.holds(cell, dropped) {
    values.size <= max_list_size and rule(others_in(@numbering, cell, kept), values) succeeds
  } else {
    true
  }
}

// The cells that a merge asks its rule about.
pub spec fn cells_to_merge(numbering: Numbering, kept: Int, dropped: Int) -> [Int] {
  opaque
  numbering.cells_with(kept, numbering.cell_count)
    .filter(cell => not numbering.holds(cell, dropped))
}

// A cell's members apart from an item, in ascending order.
pub spec fn others_in(numbering: Numbering, cell: Int, item: Int) -> [Int] {
  numbering.group_at(cell).filter(member => member != item)
}

// The values that a cell's other members have with each mix of the two items, from all `kept` to
// all `dropped`.
pub spec fn Table.values_to_merge(self, cell: Int, kept: Int, dropped: Int) -> [T] {
  if not 0 <= cell < @cells.size { return [] }
  repeats = @shape().group_size - others_in(@numbering, cell, kept).size
  range_list(0, repeats + 1).map(count => @cells[mix_cell(@numbering, cell, kept, dropped, count)])
}

// A cell's members, with `dropped` in place of `kept` so many times.
pub spec fn mix_of(numbering: Numbering, cell: Int, kept: Int, dropped: Int, count: Int) -> [Int] {
  others = others_in(numbering, cell, kept)
  repeats = numbering.shape.group_size - others.size
  others + range_list(0, repeats).map(at => if at < count { dropped } else { kept })
}

// The cell of those members. `mixes_have_cells` proves that a merge never needs the `else`.
pub spec fn mix_cell(numbering: Numbering, cell: Int, kept: Int, dropped: Int, count: Int) -> Int {
  opaque

  claim if 0 <= cell < numbering.cell_count { 0 <= result < numbering.cell_count }

  mix = mix_of(numbering, cell, kept, dropped, count)
  if numbering.has_cell(mix) and numbering.find_cell(mix) is some(found) { found } else { cell }
}
