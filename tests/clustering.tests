import pairtable { ClusterProblem, Pair, Shape, Table, pairs, triples }
import random
import ./by_hand { cluster_by_hand, float_table, line, steps_of, with_diagonal }

test "nearest and farthest cluster whole numbers, and ignore a diagonal" {
  plain = Table.from_cells(pairs, 5, line)
  distances = each(plain, with_diagonal(plain, -1))
  expect steps_of(distances.cluster_nearest())
    == [(0, 2, 2, 2), (5, 4, 4, 3), (6, 1, 5, 4), (7, 3, 7, 5)]
  expect steps_of(distances.cluster_farthest())
    == [(0, 2, 2, 2), (1, 4, 5, 2), (5, 6, 11, 4), (7, 3, 18, 5)]
}

test "nearest and farthest cluster floats, and ignore a diagonal" {
  plain = float_table(5, line)
  distances = each(plain, with_diagonal(plain, -1.0), with_diagonal(plain, F64.nan()))
  expect steps_of(distances.cluster_nearest())
    == [(0, 2, 2.0, 2), (5, 4, 4.0, 3), (6, 1, 5.0, 4), (7, 3, 7.0, 5)]
  expect steps_of(distances.cluster_farthest())
    == [(0, 2, 2.0, 2), (1, 4, 5.0, 2), (5, 6, 11.0, 4), (7, 3, 18.0, 5)]
}

test "a table can be changed and clustered again, and its first history stays as it was" {
  var distances = Table.from_cells(pairs, 5, line)
  first = distances.cluster_farthest()
  distances.remove_item(0, :move_last)
  expect distances.cells == [5, 4, 9, 12, 7, 16]

  distances.set_many([([3, 0], 1)])
  expect steps_of(distances.cluster_farthest()) == [(0, 3, 1, 2), (4, 1, 7, 3), (5, 2, 16, 4)]
  expect first.item_count == 5
  expect first.cut_into(2) == [0, 0, 0, 1, 0] and first.order() == [0, 2, 1, 4, 3]
}

test "a tie goes to the leaders whose cell comes first" {
  distances = Table<u8>.from_cells(pairs, 4, [5, 5, 1, 1, 5, 5])
  expect steps_of(distances.cluster_nearest()) == [(1, 2, 1, 2), (0, 3, 1, 2), (5, 4, 5, 4)]

  zeros = Table<F64>.from_cells(pairs, 3, [0.0, -0.0, -0.0])
  expect steps_of(zeros.cluster_nearest()) == [(0, 1, 0.0, 2), (3, 2, 0.0, 3)]
}

test "the largest and smallest whole numbers are distances like any others" {
  (low, high) = (Int.min_value(), Int.max_value())
  distances = Table<Int>.from_cells(pairs, 3, [high, high - 1, low])
  expect steps_of(distances.cluster_nearest()) == [(1, 2, low, 2), (0, 3, high - 1, 3)]
  expect steps_of(distances.cluster_farthest()) == [(1, 2, low, 2), (0, 3, high, 3)]
}

test "a table of one item or none has no steps" {
  item_count = each(0, 1)
  history = Table.filled(each(pairs, pairtable.pairs_with_repeats), item_count, 0).cluster_nearest()
  expect history.item_count == item_count and history.steps.is_empty()
}

test "a rule is asked about each other cluster, and may answer less than the step's distance" {
  var calls = List<(Int, Int, Int, Int, Int, Int)>()
  history = Table<Int>.from_cells(pairs, 4, [4, 6, 8, 9, 7, 5]).cluster_by((x, y, d, a, b, c) => {
    calls.push((x, y, d, a, b, c))
    min(x, y) - d
  })

  expect calls == [(6, 8, 4, 1, 1, 1), (9, 7, 4, 1, 1, 1), (3, 5, 2, 2, 1, 1)]
  expect steps_of(history) == [(0, 1, 4, 2), (4, 2, 2, 3), (5, 3, 1, 4)]
}

test "a rule that answers NaN is refused with its step, and isn't called again" {
  (nan_call, nan_step) = each((1, 0), (2, 0), (3, 1))
  var calls = 0
  expect float_table(4, [4, 6, 8, 9, 7, 5]).cluster_by((x, y, d, _, _, _) => {
    calls += 1
    if calls == nan_call { F64.nan() } else { min(x, y) - d }
  }) fails :nan_at_step(step) and step == nan_step

  expect calls == nan_call
}

test "only pairs can be clustered" {
  shape = each(triples, pairtable.triples_with_repeats, Shape { group_size: 1, has_repeats: true })
  expect Table.filled(shape, each(0, 4), 1).cluster_nearest() fails :not_pairs
}

test "the first NaN in cell order is refused before any rule is called" {
  nan = F64.nan()
  plain = Table<F64>.from_cells(pairs, 4, [1.0, 1.0, nan, nan, 1.0, 1.0])
  expect each(plain, with_diagonal(plain, nan))
    .cluster_by((_, _, _, _, _, _) => panic("called")) fails :nan_distance(Pair {
      first: 1,
      second: 2,
    })
}

expect "{ClusterProblem.not_pairs}" == "only a table of pairs can be clustered"
expect "{ClusterProblem.nan_at_step(3)}" == "the linkage gave NaN at step 3"

expect "{ClusterProblem.nan_distance(Pair { first: 1, second: 2 })}"
  == "the distance between items 1 and 2 is NaN"

// A rule that depends on all its arguments, often ties, and can move a cluster nearer or farther.
fn erratic(x: Int, y: Int, d: Int, a: Int, b: Int, c: Int) -> Int {
  (x + 2 * y + 3 * d + 5 * a + 7 * b + 11 * c) % 13
}

fn check_against_hand(distances: Table<Int>) {
  expect steps_of(distances.cluster_nearest())
    == cluster_by_hand(distances, (x, y, _, _, _, _) => min(x, y))
  expect steps_of(distances.cluster_farthest())
    == cluster_by_hand(distances, (x, y, _, _, _, _) => max(x, y))

  var calls = List<[Int; 6]>(), calls_by_hand = List<[Int; 6]>()
  history = distances.cluster_by((x, y, d, a, b, c) => {
    calls.push([x, y, d, a, b, c])
    erratic(x, y, d, a, b, c)
  })

  expect steps_of(history) == cluster_by_hand(distances, (x, y, d, a, b, c) => {
    calls_by_hand.push([x, y, d, a, b, c])
    erratic(x, y, d, a, b, c)
  })

  expect calls == calls_by_hand
}

test "every table of four items and three distances is clustered as it would be by hand" {
  for code in 0..3.pow(6) {
    check_against_hand(Table.from_cells(pairs, 4, List.filled_by(6, at => code / 3.pow(at) % 3)))
  }
}

test "generated tables are clustered as they would be by hand" (seed: u64, size: u8, spread: u8) {
  var rng = random.new(seed)
  shape = Shape { group_size: 2, has_repeats: rng.below(2) == 0 }
  check_against_hand(Table.filled_by(shape, size % 20, _ => rng.below(Int(spread) + 1)))
}

// The search for the closest pair has tiles of 8, 64 and 512 items.
test "tables that end at or just past a tile's edge are clustered as they would be by hand" {
  item_count = each(7, 8, 9, 16, 17, 63, 64, 65, 73, 130)
  spread = each(1, 2, 30, 1_000_000)
  var rng = random.new(u64(item_count))
  check_against_hand(Table.filled_by(pairs, item_count, _ => rng.below(spread)))
}

test "ties between the largest tiles go to the first cell too" {
  var rng = random.new(1)
  distances = Table.filled_by(pairs, 530, _ => rng.below(2000))
  expect steps_of(distances.cluster_by(erratic)) == cluster_by_hand(distances, erratic)
}

test "correlations that are turned into distances, as README.md says, join the most alike" {
  table = Table<F64>.from_cells(pairs, 3, [0.99, -0.9, -0.8])
  distances = Table.from_cells(table.shape(), table.item_count(), table.cells.map(r => 1.0 - r))
  expect distances.cluster_mean().cut_into(2) == [0, 0, 1]
}
