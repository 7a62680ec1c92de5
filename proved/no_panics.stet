// Each function here shows that some calls finish, and don't panic. The other calls have those two
// claims beside their rules.
//
// A generic function's own claims are proved for the types and closures that it's given, so these
// calls also decide which those are.

part of proved

pub fn numbering_never_panics(shape: Shape, item_count: Size, members: [Int]) -> Size {
  claim never panics
  claim terminates

  Numbering.new(shape, item_count).cell_of(members)
}

pub fn making_and_reading_never_panic(
  shape: Shape,
  item_count: Size,
  take cells: List<Int>,
  members: [Int],
  cell: Int,
) {
  claim never panics
  claim terminates

  _ = Table<Int>.new(shape)
  _ = Table.filled(shape, item_count, 0) catch _ {}
  table = Table.from_cells(shape, item_count, cells)
  _ = (table.get(members), table.get_cell(cell), table.members_of(cell), table.cell_of(members))
}

pub fn subset_never_panics(table: Table<Int>, items: [Int]) -> Table<Int> {
  claim never panics
  claim terminates

  table.subset(items)
}

pub fn row_never_panics(table: Table<Int>, others: [Int]) -> List<Int?> {
  claim never panics
  claim terminates

  table.row(others)
}

pub fn reorder_never_panics(edit table: Table<Int>, order: [Int]) {
  claim never panics
  claim terminates

  table.reorder(order)
}

pub fn filled_by_never_panics(
  shape: Shape,
  item_count: Size,
  answers: Answers<List<Int>>,
) -> Table<Int> {
  claim never panics
  claim terminates

  Table.filled_by(shape, item_count, group => answers.get(group) else fail Refused {})
}

// An import panics if the table would have over 2^56 cells. That takes more rows than this, and no
// such square fits in memory, but a proof can't know that.
const max_rows = 1 << 28

pub fn import_never_panics(rows: [List<Int>], diagonal: Diagonal) -> Table<Int> {
  require rows.size <= max_rows
  claim never panics
  claim terminates

  Table.from_square(rows, diagonal)
}

pub fn reconciling_never_panics(
  rows: [List<Int>],
  diagonal: Diagonal,
  answers: Answers<(Mismatch, Int, Int)>,
) -> Table<Int> {
  require rows.size <= max_rows
  claim never panics
  claim terminates

  Table.from_square_reconciled(rows, diagonal, (mismatch, above, below) => {
    answers.get((mismatch, above, below)) else fail Refused {}
  })
}

pub fn each_never_panics(table: Table<Int>, answers: Answers<List<Int>>) {
  claim never panics
  claim terminates

  table.each((members, _) => if not answers.has(members) { fail Refused {} })
}

pub fn each_with_never_panics(table: Table<Int>, item: Int, answers: Answers<List<Int>>) {
  claim never panics
  claim terminates

  table.each_with(item, (members, _) => if not answers.has(members) { fail Refused {} })
}

fn look_up_whole(answers: Answers<[Int; 6]>, arguments: [Int; 6]) -> Int fails Refused {
  answers.get(arguments) else fail Refused {}
}

// This also has the claims of `cluster_by` proved for whole numbers, whatever the rule.
pub fn clustering_ints_never_panics(table: Table<Int>, answers: Answers<[Int; 6]>) -> History<Int> {
  claim never panics
  claim terminates

  table.cluster_by((x, y, d, a, b, c) => look_up_whole(answers, [x, y, d, a, b, c]))
}

// A float can't be a key, so these answers go by its bits.
pub type FloatAnswers = Map<([u64; 3], [Int; 3]), F64>

fn look_up_float(answers: FloatAnswers, x: F64, y: F64, d: F64, a: Int, b: Int, c: Int) -> F64
    fails Refused {
  answers.get(([x.bits(), y.bits(), d.bits()], [a, b, c])) else fail Refused {}
}

// This does the same for floats.
pub fn clustering_floats_never_panics(table: Table<F64>, answers: FloatAnswers) -> History<F64> {
  claim never panics
  claim terminates

  table.cluster_by((x, y, d, a, b, c) => look_up_float(answers, x, y, d, a, b, c))
}

pub fn mean_and_ward_never_panic(table: Table<F64>, is_ward: Bool) -> History<F64> {
  claim never panics
  claim terminates

  if is_ward { table.cluster_ward() } else { table.cluster_mean() }
}

// This also has the claims of Ward's proved for F32.
pub fn ward_of_f32_never_panics(table: Table<F32>) -> History<F32> {
  claim never panics
  claim terminates

  table.cluster_ward()
}

pub fn cutting_ints_never_panics(history: History<Int>, limit: Int) -> List<Int> {
  claim never panics
  claim terminates

  history.cut_at(limit)
}

pub fn cutting_floats_never_panics(
  history: History<F64>,
  group_count: Int,
  limit: F64,
) -> (List<Int>, List<Int>) {
  claim never panics
  claim terminates

  (history.cut_into(group_count), history.cut_at(limit))
}
