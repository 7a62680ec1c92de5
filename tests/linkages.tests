// The linkages that do arithmetic: mean and Ward's.

import pairtable { ClusterProblem, Pair, Table, pairs, triples }
import random
import ./by_hand {
  Steps, cluster_by_hand, float_table, line, multiplied, scaled, steps_of, ward_by_hand,
  with_diagonal,
}

const infinity = F64.infinity()

fn are_near(steps: Steps<F64>, expected: Steps<F64>, tolerance: F64) -> Bool {
  steps.map(step => (step.0, step.1, step.3)) == expected.map(step => (step.0, step.1, step.3))
    and List.filled_by(steps.size, k => steps[k].2 - expected[k].2).all(e => e.abs() <= tolerance)
}

test "mean and Ward's cluster the items on a line, as F64 or F32" {
  by_mean: Steps<F64> = [(0, 2, 2.0, 2), (5, 4, 5.0, 3), (1, 3, 7.0, 2), (6, 7, 71.0 / 6.0, 5)]
  by_ward: Steps<F64> = [
    (0, 2, 2.0, 2),
    (1, 4, 5.0, 2),
    (5, 6, 112.5.sqrt(), 4),
    (7, 3, 280.9.sqrt(), 5),
  ]

  plain = float_table(5, line)
  distances = each(plain, with_diagonal(plain, -1.0), with_diagonal(plain, F64.nan()))
  expect are_near(steps_of(distances.cluster_mean()), by_mean, 1e-14)
  expect are_near(steps_of(distances.cluster_ward()), by_ward, 1e-14)

  narrow = Table.from_cells(pairs, 5, line.map(cell => F32(cell)))
  expect are_near(widened(steps_of(narrow.cluster_mean())), by_mean, 4e-6)
  expect are_near(widened(steps_of(narrow.cluster_ward())), by_ward, 4e-6)
}

fn widened(steps: Steps<F32>) -> Steps<F64> {
  steps.map(step => (step.0, step.1, F64(step.2), step.3))
}

test "the mean of equal distances is exactly that distance" {
  d = each(0.1, -0.1, 0.7, F64.max_value(), F64.min_value(), F64.from_bits(1), infinity)
  expect steps_of(Table.filled(pairs, 5, d).cluster_mean())
    == [(0, 1, d, 2), (5, 2, d, 3), (6, 3, d, 4), (7, 4, d, 5)]
}

test "Ward's keeps a tie, so a cut at that distance leaves one group" {
  expect steps_of(Table.filled(pairs, 3, 1.7).cluster_ward()) == [(0, 1, 1.7, 2), (3, 2, 1.7, 3)]

  history = Table.filled(pairs, 4, 0.3).cluster_ward()
  expect steps_of(history) == [(0, 1, 0.3, 2), (4, 2, 0.3, 3), (5, 3, 0.3, 4)]
  expect history.cut_at(0.3) == [0, 0, 0, 0]
}

test "Ward's of equal distances is exactly that distance, as F64 or F32" {
  d = each(0.0, 0.1, 0.7, 1e200, 1e-200, F64.max_value(), F64.from_bits(1))
  expect Table.filled(pairs, 40, d).cluster_ward().steps.all(step => step.distance == d)

  narrow = each(F32(0.1), F32(1.7), F32.max_value(), F32.from_bits(1))
  expect Table.filled(pairs, 40, narrow).cluster_ward().steps.all(step => step.distance == narrow)
}

test "away from a tie, Ward's has the formula's exact bits" {
  expect steps_of(float_table(5, line).cluster_ward())
    == [(0, 2, 2.0, 2), (1, 4, 5.0, 2), (5, 6, 10.606601717798215, 4), (7, 3, 16.76007159889241, 5)]
}

test "Ward's steps never go down, though the distances differ only in their last bits" (seed: u64) {
  var rng = random.new(seed)
  least = (1.0 + rng.float()) * each(1.0, 1e200, 1e-200, 1e-320)
  distances = Table.filled_by(pairs, 12, _ => F64.from_bits(least.bits() + u64(rng.below(3))))
  steps = distances.cluster_ward().steps
  for k in 1..steps.size { expect steps[k - 1].distance <= steps[k].distance }
}

test "mean takes negative and infinite distances, and Ward's refuses them" {
  distances = Table<F64>.from_cells(pairs, 3, [infinity, -1.0, infinity])
  expect steps_of(distances.cluster_mean()) == [(0, 2, -1.0, 2), (3, 1, infinity, 3)]
  expect distances.cluster_ward() fails :unfit_for_ward(Pair { first: 0, second: 1 })
}

test "Ward's names the first pair that's either NaN or unfit" {
  nan = F64.nan()
  unfit = each(-F64.from_bits(1), -infinity, infinity)
  expect Table<F64>.from_cells(pairs, 4, [0.0, -0.0, unfit, nan, 1.0, 1.0])
    .cluster_ward() fails :unfit_for_ward(Pair { first: 1, second: 2 })
  expect Table<F64>.from_cells(pairs, 4, [0.0, -0.0, nan, unfit, 1.0, 1.0])
    .cluster_ward() fails :nan_distance(Pair { first: 1, second: 2 })
  expect Table.filled(triples, 4, unfit).cluster_ward() fails :not_pairs
}

expect "{ClusterProblem.unfit_for_ward(Pair { first: 0, second: 1 })}"
  == "Ward's can't use the negative or infinite distance of items 0 and 1"

test "the mean of opposite infinities is refused with its step" {
  cells: List<F64> = [-infinity, -infinity, -infinity, -infinity, -infinity, infinity]
  expect Table.from_cells(pairs, 4, cells).cluster_mean() fails :nan_at_step(1)
}

test "the mean of huge distances doesn't overflow, whatever their signs" {
  unit = 2.0.powi(1021)
  (low, high) = (-7.0 * unit, 7.0 * unit)
  distances = Table<F64>.from_cells(pairs, 4, [low, low, low, high, high, -5.0 * unit])
  expect distances.cluster_mean().steps[2].distance == 3.0 * unit

  endless = Table<F64>.from_cells(pairs, 4, [low, low, low, low, low, infinity])
  expect endless.cluster_mean().steps[2].distance == infinity
}

test "scaling the distances scales the history, even where their squares can't be held" {
  scale = 2.0.powi(each(-1000, -540, -467, 463, 512, 1019))
  plain = float_table(5, line)
  distances = scaled(plain, scale)
  expect steps_of(distances.cluster_mean()) == multiplied(steps_of(plain.cluster_mean()), scale)
  expect steps_of(distances.cluster_ward()) == multiplied(steps_of(plain.cluster_ward()), scale)
}

test "mean and Ward's cluster as they would by hand" (seed: u64, size: u8, spread: u8) {
  var rng = random.new(seed)
  distances = Table.filled_by(pairs, size % 20, _ => F64(rng.below(Int(spread) + 1)) / 10.0)
  expect steps_of(distances.cluster_mean()) == cluster_by_hand(distances, (x, y, _, a, b, _) => {
    ((F64(a) * x + F64(b) * y) / F64(a + b)).clamp(min(x, y), max(x, y))
  })

  expect steps_of(distances.cluster_ward()) == cluster_by_hand(distances, ward_by_hand)
}

test "Ward's clusters near ties as it would by hand" (seed: u64) {
  var rng = random.new(seed)
  least = 1.0 + rng.float()
  distances = Table.filled_by(pairs, 12, _ => F64.from_bits(least.bits() + u64(rng.below(3))))
  expect steps_of(distances.cluster_ward()) == cluster_by_hand(distances, ward_by_hand)
}

// This goes by what the two linkages mean, and not by their formulas.
test "mean averages the items' distances, and Ward's compares the clusters' centers" (seed: u64) {
  var rng = random.new(seed)
  places = List.filled_by(12, _ => rng.float())
  distances = Table.filled_by(pairs, 12, pair => (places[pair[0]] - places[pair[1]]).abs())
  is_ward = each(false, true)
  history = if is_ward { distances.cluster_ward() } else { distances.cluster_mean() }
  var clusters = places.map(place => List.filled(1, place))
  for step in history.steps {
    (first, second) = (clusters[step.first], clusters[step.second])
    (a, b) = (F64(first.size), F64(second.size))
    expected = if is_ward {
      (2.0 * a * b / (a + b)).sqrt() * (first.sum() / a - second.sum() / b).abs()
    } else {
      first.sum(p => second.sum(q => (p - q).abs())) / (a * b)
    }

    expect (step.distance - expected).abs() <= 1e-12
    clusters.push(first + second)
  }
}
