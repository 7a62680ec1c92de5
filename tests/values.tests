// The proofs are for tables of Int. These try the types whose values behave least like it.

import pairtable { Diagonal, Table, pairs }

test "a cell that holds none is still a cell" {
  var scores = Table<Int?>.filled(pairs, 3, none)
  scores.set([0, 2], some(5))
  expect scores.get([0, 1]) is some(value) and value is none
  expect scores.row([0]).map(cell => cell is not none) == [false, true, true]

  scores.add_item(pair => if pair[0] == 1 { some(7) } else { none })
  scores.reorder([3, 2, 1, 0])
  expect scores.cells == [none, some(7), none, none, some(5), none]

  scores.merge_items(0, 1, (_, values) => values[0] else values[1])
  expect scores.cells == [some(7), some(5), none]
}

test "a square can mark its missing values with none" {
  rows: List<List<F64?>> = [[some(0.0), none], [none, some(0.0)]]
  expect Table.from_square(rows, :keep_diagonal).cells == [some(0.0), none, some(0.0)]
}

test "a square that marks its missing values with NaN can be reconciled" {
  nan = 0.0 / 0.0
  rows: List<List<F64>> = [[0.0, nan, 2.0], [nan, 0.0, 3.0], [2.0, 3.0, 0.0]]
  var distances = Table.from_square_reconciled(rows, :drop_diagonal, (mismatch, above, below) => {
    if above.is_nan() and below.is_nan() { above } else { fail mismatch }
  })

  distances.reorder([2, 1, 0])
  expect distances.cells[..2] == [3.0, 2.0] and distances.cells[2].is_nan()
}

test "of two values that are equal but not the same, the one below the diagonal is imported" {
  rows: List<List<F64>> = [[1.0, 0.0], [-0.0, 1.0]]
  diagonal = each(Diagonal.all)
  imported = each(
    Table.from_square(rows, diagonal),
    Table.from_square_reconciled(rows, diagonal, (_, above, _) => above),
  )

  expect imported.get([0, 1]) is some(zero) and 1.0 / zero == -F64.infinity()
}

unique type Ticket { number: Int }

test "values that can't be copied can be added, swapped and removed" {
  var tickets = Table<Ticket>.new(pairs)
  for _ in 0..4 {
    tickets.add_item(pair => Ticket { number: 10 * pair[1] + pair[0] })
  }

  tickets.swap_items(0, 3)
  tickets.remove_item(1)
  expect tickets.cells.map(ticket => ticket.number) == [32, 30, 20]
}

test "a list can set values that can't be copied" {
  var tickets = Table.filled_by(pairs, 3, _ => Ticket { number: 0 })
  tickets.set_many([([2, 1], Ticket { number: 7 }), ([0, 1], Ticket { number: 8 })])
  expect tickets.cells.map(ticket => ticket.number) == [8, 0, 7]
}
