// Clustering as a user would do it without the package's help: search every cell, and merge.

import pairtable { History, Table, pairs }

pub type Steps<T: Owned> = List<(Int, Int, T, Int)>

// A history's steps, each as (first part, second part, distance, size).
pub fn steps_of<T: Owned + Copy>(history: History<T>) -> Steps<T> {
  history.steps.map(step => (step.first, step.second, step.distance, step.size))
}

// A merge keeps the lower item and shifts the later ones down, so the items stay in leader order.
pub fn cluster_by_hand<T: Owned + Copy + Ordered>(
  original: Table<T>,
  rule: fn(T, T, T, Int, Int, Int) -> T,
) -> Steps<T> {
  count = original.item_count()
  var left = Table.filled_by(pairs, count, pair => original.get(pair) else panic("it's a pair"))
  var clusters = List.filled_by(count, item => (item, 1)), steps = Steps<T>()
  while left.item_count() > 1 {
    var closest = 0
    for cell, distance in left.cells {
      if distance < left.cells[closest] { closest = cell }
    }

    pair = left.members_of(closest) else panic("it's a cell")
    d = left.cells[closest]
    (first, a) = clusters[pair[0]]
    (second, b) = clusters[pair[1]]
    left.merge_items(pair[0], pair[1], (others, values) => {
      rule(values[0], values[1], d, a, b, clusters[others[0]].1)
    })

    clusters[pair[0]] = (count + steps.size, a + b)
    clusters.remove(pair[1])
    steps.push((first, second, d, a + b))
  }

  steps
}

// Ward's formula as it's written, for distances whose squares a float can hold.
pub fn ward_by_hand(x: F64, y: F64, d: F64, a: Int, b: Int, c: Int) -> F64 {
  sum = F64(a + c) * (x * x) + F64(b + c) * (y * y) - F64(c) * (d * d)
  if x == y and y == d { d } else { max((sum / F64(a + b + c)).sqrt(), min(x, y)) }
}

// The cells of five items that lie on a line at 0, 11, 2, 18 and 6.
pub const line: List<Int> = [11, 2, 9, 18, 7, 16, 6, 5, 4, 12]

pub fn float_table(item_count: Size, cells: [Int]) -> Table<F64> {
  Table.from_cells(pairs, item_count, cells.map(cell => F64(cell)))
}

pub fn with_diagonal<T: Owned + Copy>(distances: Table<T>, diagonal: T) -> Table<T> {
  Table.filled_by(pairtable.pairs_with_repeats, distances.item_count(), pair => {
    distances.get(pair) else diagonal
  })
}

pub fn scaled<T: Float>(distances: Table<T>, factor: T) -> Table<T> {
  Table.from_cells(pairs, distances.item_count(), distances.cells.map(cell => cell * factor))
}

// A power of two changes no rounding, so the steps of a table that's scaled by one are the first
// table's, multiplied. That gives infinity just where a float can't hold a step.
pub fn multiplied<T: Float>(steps: Steps<T>, factor: T) -> Steps<T> {
  steps.map(step => (step.0, step.1, step.2 * factor, step.3))
}
