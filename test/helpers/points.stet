// Points in a plane, for the scripts to cluster.

import random

pub type Point = (F64, F64)

// Draws points in the unit square.
pub fn scatter(edit rng: random.Rng, count: Size) -> List<Point> {
  List.filled_by(count, _ => (rng.float(), rng.float()))
}

pub fn distance_of(points: [Point], pair: [Int]) -> F64 {
  (p, q) = (points[pair[0]], points[pair[1]])
  (p.0 - q.0).hypot(p.1 - q.1)
}
