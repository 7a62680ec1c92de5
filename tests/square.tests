import pairtable { Diagonal, Mismatch, NotSquare, Table, pairs, pairs_with_repeats }

const symmetric: List<List<Int>> = [[1, 2, 3], [2, 4, 5], [3, 5, 6]]

// (1, 2) has the lower cell number, but (0, 3) is read first.
const lopsided: List<List<Int>> = [[0, 1, 2, 30], [1, 0, 40, 5], [2, 4, 0, 6], [3, 5, 6, 0]]

test "a symmetric square is imported with or without its diagonal" {
  expect Table.from_square(symmetric, :drop_diagonal) == Table<Int>.from_cells(pairs, 3, [2, 3, 5])
  expect Table.from_square(symmetric, :keep_diagonal)
    == Table<Int>.from_cells(pairs_with_repeats, 3, [1, 2, 4, 3, 5, 6])
  expect Table<Int>.from_square([], each(Diagonal.all)).item_count() == 0
}

test "an import fails at the first mismatch that's read" {
  expect Table.from_square(lopsided, each(Diagonal.all)) fails Mismatch { row: 0, column: 3 }
}

test "rows of the wrong size are refused before any value is compared" {
  rows: List<List<Int>> = [[0, 1, 2], [9, 0, 3], each([2, 3].list(), [2, 3, 0, 0].list())]
  problem = NotSquare { row: 2, size: rows[2].size, expected: 3 }
  expect Table.from_square(rows, :drop_diagonal) fails NotSquare(found) and found == problem
  expect Table.from_square_reconciled(rows, :drop_diagonal, (_, a, _) => a) fails NotSquare {
    row: 2,
    ..,
  }
}

test "only mismatches are reconciled, in the order that they're read" {
  var seen = List<(Int, Int, Int, Int)>()
  imported = Table.from_square_reconciled(lopsided, :drop_diagonal, (at, above, below) => {
    seen.push((at.row, at.column, above, below))
    above + below
  })

  expect seen == [(0, 3, 30, 3), (1, 2, 40, 4)]
  expect imported.cells == [1, 2, 44, 33, 5, 6]
}

test "a reconciled square agrees with a plain reading of it" (values: [Bool; 16]) {
  size = each(0..5)
  rows = List.filled_by(size, i => List.filled_by(size, j => Int(values[4 * i + j])))
  imported = Table.from_square_reconciled(rows, :keep_diagonal, (_, above, _) => 10 + above)
  for i in 0..size {
    for j in i..size {
      expect imported.get([j, i])
        == if rows[i][j] == rows[j][i] { rows[i][j] } else { 10 + rows[i][j] }
    }
  }
}

test "a way to reconcile can accept small differences and refuse the rest" {
  rows: List<List<F64>> = [[0.0, 1.0, 2.0], [1.0001, 0.0, 3.0], [2.0, 7.0, 0.0]]
  expect Table.from_square_reconciled(rows, :drop_diagonal, (mismatch, above, below) => {
    if (above - below).abs() < 0.01 { above } else { fail mismatch }
  }) fails Mismatch { row: 1, column: 2 }
}

test "a NaN is a mismatch, except on the diagonal" {
  nan = 0.0 / 0.0
  expect Table<F64>.from_square([[1.0, nan], [nan, 1.0]], :keep_diagonal) fails Mismatch {
    row: 0,
    column: 1,
  }

  expect Table<F64>.from_square([[nan, 1.0], [1.0, nan]], :keep_diagonal).cells.size == 3
}

test "a failed import says where" {
  expect "{Mismatch { row: 0, column: 3 }}"
    == "the table isn't symmetric: (0, 3) differs from (3, 0)"
  expect "{NotSquare { row: 2, size: 1, expected: 3 }}"
    == "the table isn't square: row 2 has size 1, not 3"
}
