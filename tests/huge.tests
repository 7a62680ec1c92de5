// Ward's, where the distances between clusters reach or pass the largest float.

import pairtable { Table, pairs }
import ./by_hand { steps_of }

const infinity = F64.infinity()

// Item 1 is `huge` from all the others.
fn with_outlier<T: Float>(huge: T) -> Table<T> {
  Table.from_cells(pairs, 5, [huge, huge, huge, T(1), huge, huge, T(7), huge, T(4), T(3)])
}

fn check_outlier<T: Float + Ordered>(huge: T, limit: T) {
  history = with_outlier(huge).cluster_ward()
  about_huge = history.steps[2].distance
  expect steps_of(history)
    == [(0, 3, T(1), 2), (2, 4, T(4), 2), (5, 6, about_huge, 4), (7, 1, T(infinity), 5)]
  expect (about_huge / huge - T(1)).abs() <= T(2) * T.epsilon()
  expect history.cut_into(2) == [0, 1, 0, 0, 0] and history.cut_at(limit) == [0, 1, 0, 0, 0]
  expect history.order() == [0, 3, 2, 4, 1]
}

test "an item that's a huge distance from all the others is joined last" {
  check_outlier(1.6e308, 1.7e308)
}

test "it's joined last as F32 too" { check_outlier(F32(3.2e38), F32(3.3e38)) }

fn check_farthest_outlier<T: Float + Ordered>(largest: T) {
  history = with_outlier(largest).cluster_ward()
  expect history.steps.map(step => (step.first, step.second)) == [(0, 3), (2, 4), (5, 6), (7, 1)]
  expect history.cut_into(2) == [0, 1, 0, 0, 0]
}

test "it's joined last when that distance is the largest float" {
  check_farthest_outlier(F64.max_value())
  check_farthest_outlier(F32.max_value())
}

test "a step that a float can hold is finite, though a distance on the way to it is too large" {
  cells: List<F64> = [0.0, 9e307, 9e307, 1.6e308, 1.6e308, 7e307]
  history = Table.from_cells(pairs, 4, cells).cluster_ward()
  expect steps_of(history) == [(0, 1, 0.0, 2), (2, 3, 7e307, 2), (4, 5, 1.7677669529663689e308, 4)]
  expect history.cut_at(1.78e308) == [0, 0, 0, 0]
}

test "a tie past the largest float goes to the first cell" {
  twins = Table.filled_by(pairs, 6, pair => {
    if pair[0] / 2 == pair[1] / 2 { 0.0 } else { F64.max_value() }
  })

  expect steps_of(twins.cluster_ward())
    == [(0, 1, 0.0, 2), (2, 3, 0.0, 2), (4, 5, 0.0, 2), (6, 7, infinity, 4), (9, 8, infinity, 6)]
}

test "where nothing passes the largest float, every bit counts" {
  expect steps_of(with_outlier(1e300).cluster_ward())
    == [(0, 3, 1.0, 2), (2, 4, 4.0, 2), (5, 6, 1e300, 4), (7, 1, 1.1832159566199233e300, 5)]

  largest = F64.max_value()
  expect steps_of(Table.filled(pairs, 4, largest).cluster_ward())
    == [(0, 1, largest, 2), (4, 2, largest, 3), (5, 3, largest, 4)]
  expect steps_of(Table<F64>.from_cells(pairs, 3, [5e-324, 1e308, 1e308]).cluster_ward())
    == [(0, 1, 5e-324, 2), (3, 2, 1.1547005383792515e308, 3)]
}
