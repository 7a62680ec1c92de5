// Ward's, where the distances between clusters reach or pass the largest float.

import pairtable { Table, pairs }
import random
import ./by_hand { cluster_by_hand, multiplied, scaled, steps_of, ward_by_hand, with_diagonal }

const infinity = F64.infinity()

// Item 1 is `huge` from all the others.
fn with_outlier<T: Float>(huge: T) -> Table<T> {
  Table.from_cells(pairs, 5, [huge, huge, huge, T(1), huge, huge, T(7), huge, T(4), T(3)])
}

fn check_outlier<T: Float + Ordered>(huge: T, limit: T) {
  history = with_outlier(huge).cluster_ward()
  about_huge = history.steps[2].distance
  expect steps_of(history)
    == [(0, 3, T(1), 2), (2, 4, T(4), 2), (5, 6, about_huge, 4), (7, 1, T(infinity), 5)]
  expect (about_huge / huge - T(1)).abs() <= T(2) * T.epsilon()
  expect history.cut_into(2) == [0, 1, 0, 0, 0] and history.cut_at(limit) == [0, 1, 0, 0, 0]
  expect history.order() == [0, 3, 2, 4, 1]
}

test "an item that's a huge distance from all the others is joined last" {
  check_outlier(1.6e308, 1.7e308)
}

test "it's joined last as F32 too" { check_outlier(F32(3.2e38), F32(3.3e38)) }

test "a diagonal is ignored in a table that overflows too" {
  plain = with_outlier(1.6e308)
  history = with_diagonal(plain, each(F64.nan(), -1.0, infinity)).cluster_ward()
  expect history == plain.cluster_ward()
  expect steps_of(history).last() == (7, 1, infinity, 5) and history.cut_into(2) == [0, 1, 0, 0, 0]
}

fn check_farthest_outlier<T: Float + Ordered>(largest: T) {
  history = with_outlier(largest).cluster_ward()
  expect history.steps.map(step => (step.first, step.second)) == [(0, 3), (2, 4), (5, 6), (7, 1)]
  expect history.cut_into(2) == [0, 1, 0, 0, 0]
}

test "it's joined last when that distance is the largest float" {
  check_farthest_outlier(F64.max_value())
  check_farthest_outlier(F32.max_value())
}

test "a step that a float can hold is finite, though a distance on the way to it is too large" {
  cells: List<F64> = [0.0, 9e307, 9e307, 1.6e308, 1.6e308, 7e307]
  history = Table.from_cells(pairs, 4, cells).cluster_ward()
  expect steps_of(history) == [(0, 1, 0.0, 2), (2, 3, 7e307, 2), (4, 5, 1.7677669529663689e308, 4)]
  expect history.cut_at(1.78e308) == [0, 0, 0, 0]
}

test "a tie past the largest float goes to the first cell" {
  twins = Table.filled_by(pairs, 6, pair => {
    if pair[0] / 2 == pair[1] / 2 { 0.0 } else { F64.max_value() }
  })

  expect steps_of(twins.cluster_ward())
    == [(0, 1, 0.0, 2), (2, 3, 0.0, 2), (4, 5, 0.0, 2), (6, 7, infinity, 4), (9, 8, infinity, 6)]
}

test "where nothing passes the largest float, every bit counts" {
  expect steps_of(with_outlier(1e300).cluster_ward())
    == [(0, 3, 1.0, 2), (2, 4, 4.0, 2), (5, 6, 1e300, 4), (7, 1, 1.1832159566199233e300, 5)]

  largest = F64.max_value()
  expect steps_of(Table.filled(pairs, 4, largest).cluster_ward())
    == [(0, 1, largest, 2), (4, 2, largest, 3), (5, 3, largest, 4)]
  expect steps_of(Table<F64>.from_cells(pairs, 3, [5e-324, 1e308, 1e308]).cluster_ward())
    == [(0, 1, 5e-324, 2), (3, 2, 1.1547005383792515e308, 3)]
}

// Draws up to 30 items, with anything from none to all of their pairs marked as `far` apart.
fn draw_marked<T: Float>(seed: u64, far: T, near: fn(F64) -> F64) -> Table<T> {
  var rng = random.new(seed)
  (item_count, marked_tenths) = (rng.below(31), rng.below(11))
  Table.filled_by(pairs, item_count, _ => {
    if rng.below(10) < marked_tenths { far } else { T(near(rng.float())) }
  })
}

// `top` is the highest power of two that a T can hold.
fn check_by_hand<T: Float + Ordered>(seed: u64, top: T) {
  // Few levels make many ties and twins.
  levels = each(2.0, 5.0, 1e15)
  small = draw_marked(seed, T.max_value() / top, share => (share * levels).floor() / levels * 1.99)
  by_hand = cluster_by_hand(small, (x, y, d, a, b, c) => {
    T(ward_by_hand(F64(x), F64(y), F64(d), a, b, c))
  })

  factor = top / T(each(1.0, 2.0, 4.0))
  expect steps_of(scaled(small, factor).cluster_ward()) == multiplied(by_hand, factor)
}

test "Ward's clusters as it would by hand if floats had no upper limit" (seed: u64) {
  check_by_hand(seed, 2.0.powi(1023))
}

test "Ward's clusters F32 as it would by hand if floats had no upper limit" (seed: u64) {
  check_by_hand(seed, F32(2.0.powi(127)))
}

// The unmarked distances are between 2^least and 2^most.
fn check_scaling<T: Float + Ordered>(seed: u64, least: F64, most: F64) {
  large = draw_marked(seed, T.max_value(), share => (least + share * (most - least)).exp2())
  factor = T(2.0.powi(each(1, 10)))
  small_steps = steps_of(scaled(large, T(1) / factor).cluster_ward())
  expect steps_of(large.cluster_ward()) == multiplied(small_steps, factor)
}

test "a power of two changes no join, however far the distances are from the marks" (seed: u64) {
  if each(false, true) {
    check_scaling<F32>(seed, -100.0, 127.0)
  } else {
    check_scaling<F64>(seed, -1000.0, 1023.0)
  }
}

// No table of as many items has greater distances between its clusters than heaps of twins have.
test "steps that are many times the largest float come in the right order" {
  largest = F64.max_value()
  heaps = Table.filled_by(pairs, 900, pair => {
    match (pair[0] / 300, pair[1] / 300) {
      (0, 1) | (0, 2) => largest
      (1, 2) => 0.99 * largest
      else => 0.0
    }
  })

  history = heaps.cluster_ward()
  expect history.steps[896..].map(step => step.distance) == [0.0, infinity, infinity]
  expect history.cut_into(2) == List.filled_by(900, item => min(item / 300, 1))
}

// Items 3 and 4 together are past the largest float from the others, so Ward's has to make
// headroom.
fn first_step_beside_overflow<T: Float + Ordered>(distance: T) -> T {
  (one, far) = (T(1), T.max_value())
  cells: List<T> = [distance, one, one, far, far, far, far, far, far, one]
  steps = Table.from_cells(pairs, 5, cells).cluster_ward().steps
  expect steps[3].distance == T(infinity)
  steps[0].distance
}

// `least_exact` and `grain` are the limit that README.md gives.
fn check_accuracy<T: Float + Ordered>(least_exact: T, grain: T) {
  with_last_bit = least_exact * (T(1) + T.epsilon())
  expect first_step_beside_overflow(with_last_bit) == with_last_bit
  expect first_step_beside_overflow(T(2.75) * grain) == T(3) * grain
  expect first_step_beside_overflow(T(0.25) * grain) == T(0)
}

test "beside an overflow, only distances near the smallest float are rounded" {
  check_accuracy(1.0.ldexp(-1006), 1.0.ldexp(-1058))
  check_accuracy(F32(1.0.ldexp(-110)), F32(1.0.ldexp(-133)))
}
