// Clusters 10,000 points by Ward's, with one pair in a hundred marked by the largest float.

import pairtable { History, Table, pairs }
import random
import ./helpers/points { distance_of, scatter }
import ./helpers/timing { clustering_limit, within_limit }

const count = 10_000

fn cluster(divisor: F64) -> History<F64> {
  var rng = random.new(1)
  points = scatter(edit rng, count)
  distances = Table.filled_by(pairs, count, pair => {
    distance = if rng.below(100) == 0 { F64.max_value() } else { distance_of(points, pair) }
    distance / divisor
  })

  within_limit("divided by {divisor}", clustering_limit, () => distances.cluster_ward())
}

fn main() {
  divisor = 2.0.powi(100)
  (large, small) = (cluster(1.0), cluster(divisor))
  for k in 0..count - 1 {
    (step, expected) = (large.steps[k], small.steps[k])
    if (step.first, step.second) != (expected.first, expected.second) {
      panic("step {k} joins the wrong parts")
    }

    if step.distance != expected.distance * divisor { panic("step {k} has the wrong distance") }
  }
}
