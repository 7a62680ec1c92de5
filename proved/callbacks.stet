// The rules that README.md lists under "Callbacks". In each, the callback adds what it's given to
// `calls`.

part of proved

// Whether the calls were for the cells from `first` on, in order, and none came after a failure.
spec fn are_in_cell_order(
  calls: [List<Int>],
  numbering: Numbering,
  first: Int,
  answers: Answers<List<Int>>,
) -> Bool {
  first + calls.size <= numbering.cell_count and every at, members in calls {
    members == numbering.group_at(first + at) and (at == calls.size - 1 or answers.has(members))
  }
}

spec fn were_all_answered(calls: [List<Int>], answers: Answers<List<Int>>) -> Bool {
  every members in calls { answers.has(members) }
}

// Filling a table calls the callback once for each cell, in order, and stops if it fails.
pub fn filling_asks_once(
  shape: Shape,
  item_count: Size,
  answers: Answers<List<Int>>,
  edit calls: List<List<Int>>,
) {
  require calls.is_empty()
  claim if Numbering.new(shape, item_count) returns numbering {
    are_in_cell_order(calls, numbering, 0, answers)
      and succeeds == were_all_answered(calls, answers)
      and (fails or calls.size == numbering.cell_count)
  }

  _ = Table.filled_by(shape, item_count, members => {
    // The prover can find this by itself, but only near the limit of its search.
    invariant if Numbering.new(shape, item_count) returns numbering {
      are_in_cell_order(calls, numbering, 0, answers) and were_all_answered(calls, answers)
    }

    calls.push(members)
    answers.get(members) else fail Refused {}
  })
}

// Adding an item does the same for the new cells.
pub fn adding_asks_once(
  edit table: Table<Int>,
  answers: Answers<List<Int>>,
  edit calls: List<List<Int>>,
) {
  require calls.is_empty()
  claim if Numbering.new((old table).shape(), (old table).item_count() + 1) returns grown {
    are_in_cell_order(calls, grown, old table.cells.size, answers)
      and succeeds == were_all_answered(calls, answers)
      and (fails or old table.cells.size + calls.size == grown.cell_count)
  }

  spec before = table
  table.add_item(members => {
    invariant if Numbering.new(before.shape(), before.item_count() + 1) returns grown {
      are_in_cell_order(calls, grown, before.cells.size, answers)
        and were_all_answered(calls, answers)
    }

    calls.push(members)
    answers.get(members) else fail Refused {}
  })
}

// So does `each`, which also passes each cell's value.
pub fn each_visits_once(
  table: Table<Int>,
  answers: Answers<List<Int>>,
  edit calls: List<List<Int>>,
  edit values: List<Int>,
) {
  require calls.is_empty(), values.is_empty()
  claim are_in_cell_order(calls, table.numbering, 0, answers)
  claim values == table.cells[..calls.size]
  claim succeeds == were_all_answered(calls, answers)
  claim if succeeds { calls.size == table.cells.size }

  table.each((members, value) => {
    calls.push(members)
    values.push(value)
    if not answers.has(members) { fail Refused {} }
  })
}

// `each_with` does the same for just the cells that hold the item.
pub fn each_with_visits_once(
  table: Table<Int>,
  item: Int,
  answers: Answers<List<Int>>,
  edit calls: List<List<Int>>,
  edit values: List<Int>,
) {
  require calls.is_empty(), values.is_empty()

  spec cells = table.numbering.cells_with(item, table.cells.size)
  claim calls.size <= cells.size and values.size == calls.size
  claim every at, members in calls {
    members == table.numbering.group_at(cells[at]) and values[at] == table.cells[cells[at]]
  }

  claim every at in 0..calls.size - 1 { answers.has(calls[at]) }
  claim succeeds == (0 <= item < table.item_count() and were_all_answered(calls, answers))
  claim if succeeds { calls.size == cells.size }

  table.each_with(item, (members, value) => {
    invariant calls.size <= cells.size
      and values.size == calls.size
      and were_all_answered(calls, answers)
    invariant every at, group in calls {
      group == table.numbering.group_at(cells[at]) and values[at] == table.cells[cells[at]]
    }

    calls.push(members)
    values.push(value)
    if not answers.has(members) { fail Refused {} }
  })
}

// A merge calls its rule as many times as there are cells to merge, and stops if it fails. The
// order of the calls is only tested.
pub fn merging_asks_once(
  edit table: Table<Int>,
  kept: Int,
  dropped: Int,
  gap: Gap,
  answers: Answers<List<Int>>,
  edit calls: List<List<Int>>,
) {
  require calls.is_empty()
  claim every at in 0..calls.size - 1 { answers.has(calls[at]) }
  claim if succeeds {
    calls.size == cells_to_merge(old table.numbering, kept, dropped).size
      and were_all_answered(calls, answers)
  }

  table.merge_items(kept, dropped, (others, _) => {
    calls.push(others)
    answers.get(others) else fail Refused {}
  }, gap)
}

// An import asks about each mismatch once, row by row, and stops if that fails.
pub fn reconciling_asks_once(
  rows: [List<Int>],
  diagonal: Diagonal,
  answers: Answers<Mismatch>,
  edit calls: List<Mismatch>,
) {
  require calls.is_empty()
  claim are_in_reading_order(calls, rows)
  claim every at in 0..calls.size - 1 { answers.has(calls[at]) }
  claim if succeeds {
    calls.size == count_mismatches(rows, rows.size, 0)
      and every place in calls { answers.has(place) }
  }

  _ = Table.from_square_reconciled(rows, diagonal, (mismatch, _, _) => {
    invariant are_in_reading_order(calls, rows) and every place in calls { answers.has(place) }

    calls.push(mismatch)
    answers.get(mismatch) else fail Refused {}
  })
}

// Whether these are the square's first few mismatches, in order.
spec fn are_in_reading_order(calls: [Mismatch], rows: [List<Int>]) -> Bool {
  every at, place in calls {
    is_mismatch(rows, place.row, place.column)
      and count_mismatches(rows, place.row, place.column) == at
  }
}
