// Imports a full square table as a table of pairs.

part of pairtable

// Whether each item's value with itself gets a cell, which makes the shape `pairs_with_repeats`.
pub type Diagonal = keep_diagonal | drop_diagonal

// The first row whose size isn't the number of rows.
pub data NotSquare { row: Int, size: Int, expected: Int }

// A place above the diagonal whose value isn't `==` to its mirror image's.
pub data Mismatch { row: Int, column: Int }

NotSquare is Shown {
  fn text(self) -> Text {
    "the table isn't square: row {@row} has size {@size}, not {@expected}"
  }
}

Mismatch is Shown {
  fn text(self) -> Text {
    "the table isn't symmetric: ({@row}, {@column}) differs from ({@column}, {@row})"
  }
}

// Imports a symmetric square. Otherwise it fails at the first mismatch, reading row by row.
pub fn Table.from_square<T: Owned + Copy + Equal>(rows: [List<T>], diagonal: Diagonal) -> Table<T>
    fails NotSquare | Mismatch {
  claim (fails NotSquare { .. }) == not is_square(rows)
  claim if fails NotSquare(problem) { problem.is_first_in(rows) }
  claim succeeds == (is_square(rows) and matches_before(rows, rows.size, 0))
  claim if fails Mismatch { row, column } {
    0 <= row < column < rows.size
      and rows[row][column] != rows[column][row]
      and matches_before(rows, row, column)
  }

  claim if succeeds { result.is_lower_triangle_of(rows, diagonal) }

  check_square(rows)
  for row in 0..rows.size {
    invariant matches_before(rows, row, 0)

    for column in row + 1..rows.size {
      invariant matches_before(rows, row, column)

      if rows[row][column] != rows[column][row] { fail Mismatch { row, column } }
    }
  }

  lower_triangle(rows, diagonal)
}

// Imports a square that needn't be symmetric. For each mismatch, reading row by row, it stores
// `reconcile(mismatch, above, below)`, where `above` is the value above the diagonal.
pub fn Table.from_square_reconciled<T: Owned + Copy + Equal, E>(
  rows: [List<T>],
  diagonal: Diagonal,
  reconcile: fn(Mismatch, T, T) -> T fails E,
) -> Table<T> fails NotSquare | E {
  claim (fails NotSquare { .. }) == not is_square(rows)
  claim if fails NotSquare(problem) { problem.is_first_in(rows) }
  claim succeeds == can_reconcile_before(rows, rows.size, 0, reconcile)
  claim if succeeds { is_square(rows) and result.item_count() == rows.size }
  claim if succeeds {
    result.shape() == Shape { group_size: 2, has_repeats: diagonal is :keep_diagonal }
  }

  claim if succeeds { result.is_reconciled_before(rows, rows.size, 0, reconcile) }

  check_square(rows)
  var imported = lower_triangle(rows, diagonal)
  spec numbering = imported.numbering
  spec var asked = 0
  for row in 0..rows.size {
    invariant asked == count_mismatches(rows, row, 0)

    for column in row + 1..rows.size {
      invariant asked == count_mismatches(rows, row, column)
      invariant imported.numbering == numbering
        and imported.is_reconciled_before(rows, row, column, reconcile)

      prove every i in 0..rows.size {
        every j in i..rows.size {
          if numbering.find_cell([j, i]) == numbering.find_cell([row, column]) {
            i == row and j == column
          }
        }
      } by {
        if numbering.find_cell([j, i]) == numbering.find_cell([row, column]) {
          ranks_differ([i, j], [row, column], rows.size, numbering.shape.spacing())
        }
      }

      above = rows[row][column]
      below = rows[column][row]
      if above == below { continue }

      edit value = imported.get([row, column]) else panic("each pair of rows has a cell")
      value = reconcile(Mismatch { row, column }, above, below)
      spec asked += 1
    }
  }

  imported
}

fn check_square<T: Owned>(rows: [List<T>]) fails NotSquare {
  claim succeeds == is_square(rows)
  claim if fails NotSquare(problem) { problem.is_first_in(rows) }

  for row, values in rows {
    if values.size != rows.size {
      fail NotSquare { row, size: values.size, expected: rows.size }
    }
  }
}

// The cells of a table of pairs are the rows of the square's lower triangle, one after another.
fn lower_triangle<T: Owned + Copy>(rows: [List<T>], diagonal: Diagonal) -> Table<T> {
  proved require is_square(rows)
  claim result.is_lower_triangle_of(rows, diagonal)

  shape = if diagonal is :keep_diagonal { pairs_with_repeats } else { pairs }
  spacing = shape.spacing()
  numbering = Numbering.new(shape, rows.size) catch _ {
    panic("a square is larger than its triangle")
  }

  var cells = List<T>()
  cells.reserve_exact(numbering.cell_count)
  for row, values in rows {
    invariant cells.size == group_count(row, 2, spacing)
    invariant every high in 0..row {
      every low in 0..high + 1 - spacing {
        group_count(high, 2, spacing) + low < cells.size
          and identical(cells[group_count(high, 2, spacing) + low], rows[high][low])
      }
    }

    proof small_counts(row + 1 - spacing, spacing)
    cells.extend(values[..row + 1 - spacing])
  }

  prove every high in 0..rows.size {
    every low in 0..high + 1 - spacing {
      numbering.find_cell([high, low]) == group_count(high, 2, spacing) + low
    }
  }

  Table { numbering, cells }
}

pub spec fn is_square<T: Exact>(rows: [List<T>]) -> Bool {
  every values in rows { values.size == rows.size }
}

// Whether this describes the first of the rows that has the wrong size.
pub spec fn NotSquare.is_first_in<T: Exact>(self, rows: [List<T>]) -> Bool {
  0 <= @row < rows.size
    and @size == rows[@row].size
    and @expected == rows.size
    and @size != @expected
    and every values in rows[..@row] { values.size == rows.size }
}

// Whether every place above the diagonal that's read before this one matches its mirror image.
pub spec fn matches_before<T: Owned + Equal>(rows: [List<T>], row: Int, column: Int) -> Bool {
  is_square(rows) and every i in 0..rows.size {
    every j in i + 1..rows.size {
      if i < row or (i == row and j < column) { rows[i][j] == rows[j][i] }
    }
  }
}

// Whether this place is above the diagonal, and doesn't match its mirror image.
pub spec fn is_mismatch<T: Owned + Equal>(rows: [List<T>], row: Int, column: Int) -> Bool {
  is_square(rows) and 0 <= row < column < rows.size and rows[row][column] != rows[column][row]
}

// How many mismatches are read before this place.
pub spec fn count_mismatches<T: Owned + Equal>(rows: [List<T>], row: Int, column: Int) -> Int {
  decreases (max(row, 0), max(column, 0))

  if row >= 0 and column > row + 1 {
    return count_mismatches(rows, row, column - 1) + Int(is_mismatch(rows, row, column - 1))
  }

  if row <= 0 { 0 } else { count_mismatches(rows, row - 1, rows.size) }
}

pub spec fn Table.is_lower_triangle_of(self, rows: [List<T>], diagonal: Diagonal) -> Bool {
  is_square(rows)
    and @item_count() == rows.size
    and @shape() == Shape { group_size: 2, has_repeats: diagonal is :keep_diagonal }
    and every row in 0..rows.size {
      every column in 0..row + 1 - @shape().spacing() {
        identical(@get([row, column]), some(rows[row][column]))
      }
    }
}

// Whether each mismatch that's read before this place is reconciled, and every other cell has the
// square's value.
pub spec fn Table.is_reconciled_before<T: Owned + Equal, E>(
  self,
  rows: [List<T>],
  row: Int,
  column: Int,
  reconcile: fn(Mismatch, T, T) -> T fails E,
) -> Bool {
  is_square(rows) and every i in 0..rows.size {
    every j in i + @shape().spacing()..rows.size {
      if i < j and rows[i][j] != rows[j][i] and (i < row or (i == row and j < column)) {
        reconcile(Mismatch { row: i, column: j }, rows[i][j], rows[j][i]) returns value
          and identical(@get([j, i]), some(value))
      } else {
        identical(@get([j, i]), some(rows[j][i]))
      }
    }
  }
}

// Whether `reconcile` succeeds for each mismatch that's read before this place.
pub spec fn can_reconcile_before<T: Owned + Equal, E>(
  rows: [List<T>],
  row: Int,
  column: Int,
  reconcile: fn(Mismatch, T, T) -> T fails E,
) -> Bool {
  is_square(rows) and every i in 0..rows.size {
    every j in i + 1..rows.size {
      if rows[i][j] != rows[j][i] and (i < row or (i == row and j < column)) {
        reconcile(Mismatch { row: i, column: j }, rows[i][j], rows[j][i]) succeeds
      }
    }
  }
}
