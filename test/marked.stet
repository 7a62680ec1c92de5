// Clusters 10,000 points by Ward's, with one pair in a hundred marked by the largest float.

import pairtable { History, Table, pairs }
import random

const count = 10_000

// A run takes a few seconds. One whose time grew with the cube of the count would take minutes.
const time_limit = 60s

fn cluster(divisor: F64) -> History<F64> {
  var rng = random.new(1)
  points = List.filled_by(count, _ => (rng.float(), rng.float()))
  distances = Table.filled_by(pairs, count, pair => {
    (p, q) = (points[pair[0]], points[pair[1]])
    distance = if rng.below(100) == 0 { F64.max_value() } else { (p.0 - q.0).hypot(p.1 - q.1) }
    distance / divisor
  })

  started = Clock.monotonic()
  history = distances.cluster_ward()
  elapsed = Clock.monotonic() - started
  Console.print("divided by {divisor}: {elapsed}")
  if elapsed > time_limit { panic("that's too slow") }
  history
}

fn main() {
  divisor = 2.0.powi(100)
  (large, small) = (cluster(1.0), cluster(divisor))
  for k in 0..count - 1 {
    (step, expected) = (large.steps[k], small.steps[k])
    if (step.first, step.second) != (expected.first, expected.second) {
      panic("step {k} joins the wrong parts")
    }

    if step.distance != expected.distance * divisor { panic("step {k} has the wrong distance") }
  }
}
