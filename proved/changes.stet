// The rules that README.md lists under "Changing the items".

part of proved

// Adding an item leaves every group with the cell number and the value that it had.
pub fn add_moves_nothing(edit table: Table<Int>, members: [Int], answers: Answers<List<Int>>) {
  claim never panics
  claim terminates
  claim if succeeds { table.item_count() == (old table).item_count() + 1 }
  claim if (old table).numbering.has_cell(members) {
    table.cell_of(members) == (old table).cell_of(members)
      and table.get(members) == (old table).get(members)
  }

  table.add_item(group => answers.get(group) else fail Refused {})
}

// In a subset or a new order, any members have the value of the items that they stand for.
pub proof fn subsets_keep_values(
  part: Table<Int>,
  whole: Table<Int>,
  items: [Int],
  members: [Int],
) {
  require part.is_subset_of(whole, items), part.numbering.has_cell(members)
  claim part.get(members) == whole.get(members.map(member => items[member]))

  if part.numbering.find_cell(members) is some(cell) {
    sorted_items = members.sorted().map(member => items[member])
    named_items = members.map(member => items[member])
    members_come_back(part.numbering, members, cell)

    // The cell holds the whole table's value for one ordering of the same items.
    prove whole.get(sorted_items) == some(part.cells[cell])

    // The order that they were named in is another.
    prove is_permutation(sorted_items, named_items) by {
      // Renaming the members of two orderings gives two orderings.
      permutation_map(members.sorted(), members, member => items[member])
    }

    order_is_ignored(whole.numbering, sorted_items, named_items)
  }
}

// An item's number after another one is removed.
spec fn number_after(item: Int, removed: Int, item_count: Int, gap: Gap) -> Int {
  match gap {
    :shift_down => if item > removed { item - 1 } else { item }
    :move_last => if item == item_count - 1 { removed } else { item }
  }
}

// Whether members that didn't include a removed item have this value under their new numbers.
spec fn has_renumbered(
  after: Table<Int>,
  members: [Int],
  removed: Int,
  gap: Gap,
  value: Int?,
) -> Bool {
  renumbered = members.map(item => number_after(item, removed, after.item_count() + 1, gap))
  after.numbering.has_cell(renumbered) and after.get(renumbered) == value
}

// Removing an item loses no value but its own, and gives none to the wrong items.
pub fn removal_loses_nothing_else(edit table: Table<Int>, item: Int, gap: Gap, members: [Int]) {
  claim never panics
  claim terminates
  claim if succeeds and (old table).numbering.has_cell(members) and not members.has(item) {
    has_renumbered(table, members, item, gap, (old table).get(members))
  }

  spec before = table
  table.remove_item(item, gap)
  proof if before.numbering.has_cell(members) and not members.has(item) {
    survivor_keeps_its_cell(before.numbering, table.numbering, members, item, gap)
    renumbered = members.map(member => number_after(member, item, table.item_count() + 1, gap))
    if table.numbering.find_cell(renumbered) is some(cell) {
      prove before.get(members) == some(table.cells[cell])
    }
  }
}

// After a swap, members have the value that they'd have had with the two items exchanged.
pub fn swap_keeps_values(edit table: Table<Int>, a: Int, b: Int, members: [Int]) {
  claim never panics
  claim terminates
  claim if succeeds and table.numbering.has_cell(members) {
    table.get(members) == (old table).get(members.map(item => if item == a {
      b
    } else if item == b {
      a
    } else {
      item
    }))
  }

  spec before = table
  table.swap_items(a, b)
  proof if table.numbering.find_cell(members) is some(cell) {
    order = range_list(0, table.item_count()).swapped(a, b)
    group = table.numbering.group_at(cell)
    cell_has_its_members(table.numbering, members, cell)
    order_is_ignored(
      before.numbering,
      group.map(item => order[item]),
      members.map(item => order[item]),
    )
    prove before.get(group.map(item => order[item])) == some(table.cells[cell])
  }
}

// A merge rule's answers, by its `others` and `values`.
pub type MergeAnswers = Answers<(List<Int>, List<Int>)>

fn look_up(answers: MergeAnswers, others: [Int], values: [Int]) -> Int fails Refused {
  answers.get((copy others, copy values)) else fail Refused {}
}

// Merging two items leaves alone every value that's about neither of them.
pub fn merge_loses_nothing_else(
  edit table: Table<Int>,
  kept: Int,
  dropped: Int,
  gap: Gap,
  answers: MergeAnswers,
  members: [Int],
) {
  claim never panics
  claim terminates
  spec is_bystander =
    (old table).numbering.has_cell(members) and not members.has(kept) and not members.has(dropped)
  claim if succeeds and is_bystander {
    has_renumbered(table, members, dropped, gap, (old table).get(members))
  }

  spec before = table
  table.merge_items(kept, dropped, (others, values) => look_up(answers, others, values), gap)

  proof if is_bystander {
    survivor_keeps_its_cell(before.numbering, table.numbering, members, dropped, gap)
    renumbered = members.map(member => number_after(member, dropped, table.item_count() + 1, gap))
    if table.numbering.find_cell(renumbered) is some(cell)
        and before.numbering.find_cell(members) is some(was) {
      prove not before.numbering.holds(was, kept)
      prove table.cells[cell] == before.cells[was]
    }
  }
}

// In a table of pairs, the merged item's value with another item is what the rule makes of that
// one's values with `kept` and with `dropped`.
pub fn merged_pair_has_rules_answer(
  edit table: Table<Int>,
  kept: Int,
  dropped: Int,
  gap: Gap,
  answers: MergeAnswers,
  other: Int,
) -> Int {
  require table.shape().group_size == 2,
    0 <= other < table.item_count(),
    other != kept,
    other != dropped
  claim if succeeds {
    (old table).get([other, kept]) is some(to_kept)
      and (old table).get([other, dropped]) is some(to_dropped)
      and look_up(answers, [other], [to_kept, to_dropped]) returns answer
      and table.get([number_after(other, dropped, (old table).item_count(), gap), result]) == answer
  }

  spec before = table
  merged =
    table.merge_items(kept, dropped, (others, values) => look_up(answers, others, values), gap)

  proof {
    survivor_keeps_its_cell(before.numbering, table.numbering, [other, kept], dropped, gap)
    prove [other, kept].map(item => number_after(item, dropped, before.item_count(), gap))
      == [number_after(other, dropped, before.item_count(), gap), merged]
    pair_has_two_values(before, kept, dropped, other)
    pair = [number_after(other, dropped, before.item_count(), gap), merged]
    if table.numbering.find_cell(pair) is some(cell)
        and before.numbering.find_cell([other, kept]) is some(was) {
      items = items_left(before.item_count(), dropped, gap)
      prove before.numbering.find_cell(table.numbering.group_at(cell).map(item => items[item]))
        == was
      prove before.is_merged_value(
        table.cells[cell],
        was,
        kept,
        dropped,
        (others, values) => look_up(answers, others, values),
      )
      prove look_up(answers, [other], before.values_to_merge(was, kept, dropped)) returns value
        and value == table.cells[cell]
    }
  }

  merged
}
