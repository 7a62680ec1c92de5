// The rules that README.md lists under "Imports".

part of proved

// An imported table gives back the square's values, from both sides of the diagonal.
pub fn import_keeps_values(rows: [List<Int>], diagonal: Diagonal, row: Size, column: Size) -> Int? {
  require row < rows.size, column < rows.size
  claim if succeeds {
    result
      == if row == column and diagonal is :drop_diagonal { none } else { some(rows[row][column]) }
  }

  imported = Table.from_square(rows, diagonal)
  proof order_is_ignored(imported.numbering, [row, column], [column, row])
  imported.get([row, column])
}
