// Clusters 10,000 items with each named linkage, and checks each history by what its linkage means.

import pairtable { History, Table, pairs }
import random
import ./helpers/points { Point, distance_of, scatter }
import ./helpers/timing { clustering_limit, within_limit }

const count = 10_000

type Linkage = nearest | farthest | mean | ward

fn cluster(distances: Table<F64>, linkage: Linkage) -> History<F64> {
  match linkage {
    :nearest => distances.cluster_nearest()
    :farthest => distances.cluster_farthest()
    :mean => distances.cluster_mean()
    :ward => distances.cluster_ward()
  }
}

// Works out two clusters' distance from their items. Ward's needs the sum of the squared distances
// within each of them, and the sum between them is returned too.
fn measure(
  distances: Table<F64>,
  linkage: Linkage,
  first: [Int],
  second: [Int],
  within: (F64, F64),
) -> (F64, F64) {
  var least = F64.infinity(), most = 0.0, sum = 0.0, squares = 0.0
  for p in first {
    for q in second {
      distance = distances.get([p, q]) else panic("item {p} is in both parts of a step")
      least = min(least, distance)
      most = max(most, distance)
      sum += distance
      squares += distance * distance
    }
  }

  (a, b) = (F64(first.size), F64(second.size))
  distance = match linkage {
    :nearest => least
    :farthest => most
    :mean => sum / (a * b)
    :ward => (2.0 * (squares - within.0 * b / a - within.1 * a / b) / (a + b)).sqrt()
  }

  (distance, squares)
}

fn check(name: Str, distances: Table<F64>, linkage: Linkage) {
  history =
    within_limit("{name}, {linkage.name}", clustering_limit, () => cluster(distances, linkage))
  if history.steps.size != count - 1 { panic("there are {history.steps.size} steps") }

  var clusters = List.filled_by(count, item => List.filled(1, item))
  var within = List.filled(count, 0.0), previous = 0.0
  for k, step in history.steps {
    first = replace(edit clusters[step.first], [])
    second = replace(edit clusters[step.second], [])
    parts = (within[step.first], within[step.second])
    (expected, squares) = measure(distances, linkage, first, second, parts)
    if not (step.distance - expected).abs() <= 1e-6 * expected { panic("step {k} is wrong") }

    // With these linkages, a step that passes over a closer pair is followed by a lower one.
    if step.distance < previous { panic("step {k} should have come earlier") }
    previous = step.distance
    clusters.push(first + second)
    within.push(parts.0 + parts.1 + squares)
  }

  if clusters.last() != history.order() { panic("the order is wrong") }
  if history.cut_into(100).max() != 99 { panic("the cut is wrong") }
}

fn between(points: [Point]) -> Table<F64> {
  Table.filled_by(pairs, points.size, pair => distance_of(points, pair))
}

fn main() {
  var rng = random.new(1)
  scattered = scatter(edit rng, count)
  check("scattered", between(scattered), :farthest)
  check("scattered", between(scattered), :ward)

  // Nearly every distance ties with millions of others.
  heaped = List.filled_by(count, _ => (F64(rng.below(3)), F64(rng.below(3))))
  check("nine heaps", between(heaped), :nearest)

  // Every item is nearest to the same cluster, which moves away at every step.
  hub = Table.filled_by(pairs, count, pair => if pair[0] == 0 { 1.0 } else { 2.0 })
  check("a hub", hub, :mean)
}
