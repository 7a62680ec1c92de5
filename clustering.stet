// Clusters the items of a table of distances, by joining the closest two until one is left.

part of pairtable

pub type Step<T: Owned> = history.Step<T>
pub type History<T: Owned> = history.History<T>
pub type CutProblem = history.CutProblem

// Two items, of which `first` is the lower.
pub data Pair { first: Int, second: Int }

// A distance is `unfit_for_ward` if it's negative or infinite. `nan_at_step` has the number of the
// step whose linkage gave NaN.
pub type ClusterProblem = not_pairs | nan_distance(Pair) | unfit_for_ward(Pair) | nan_at_step(Int)

ClusterProblem is Shown {
  fn text(self) -> Text {
    match self {
      :not_pairs => "only a table of pairs can be clustered"
      :nan_distance(pair) => "the distance between items {pair.first} and {pair.second} is NaN"
      :unfit_for_ward(pair) =>
        "Ward's can't use the negative or infinite distance of items {pair.first} and {pair.second}"
      :nan_at_step(step) => "the linkage gave NaN at step {step}"
    }
  }
}

// Clusters the items, where two clusters are as far apart as their nearest items.
pub fn Table.cluster_nearest<T: Owned + Copy + Ordered>(self) -> History<T> fails ClusterProblem {
  @cluster_by((x, y, _, _, _, _) => if y < x { y } else { x })
}

// Clusters the items, where two clusters are as far apart as their farthest items.
pub fn Table.cluster_farthest<T: Owned + Copy + Ordered>(self) -> History<T> fails ClusterProblem {
  @cluster_by((x, y, _, _, _, _) => if y > x { y } else { x })
}

// Clusters the items, where two clusters are as far apart as their items are on average.
pub fn Table.cluster_mean<T: Float + Ordered>(self) -> History<T> fails ClusterProblem {
  @cluster_by((x, y, _, a, b, _) => T(linkages.mean(F64(x), F64(y), F64(a), F64(b))))
}

// Clusters the items by Ward's linkage, which refuses negative and infinite distances.
pub fn Table.cluster_ward<T: Float + Ordered>(self) -> History<T> fails ClusterProblem {
  triangle = @to_triangle(distance => distance < 0.0 or not distance.is_finite())
  join_all(triangle, (x, y, d, a, b, c) => {
    T(linkages.ward(F64(x), F64(y), F64(d), F64(a), F64(b), F64(c)))
  })
}

// Clusters the items by a linkage of your own. A cluster's leader is its lowest item, and of
// equally close pairs of clusters, the one whose leaders' cell comes first is joined. A diagonal is
// ignored.
//
// `rule(x, y, d, a, b, c)` returns a new cluster's distance to another one, which has c items. The
// new one's first and second parts have a and b items, are d apart, and are x and y from the other.
// At each step it's called once for each other cluster, in order of their leaders.
pub fn Table.cluster_by<T: Owned + Copy + Ordered, E>(
  self,
  rule: fn(T, T, T, Int, Int, Int) -> T fails E,
) -> History<T> fails ClusterProblem | E {
  join_all(@to_triangle(_ => false), rule)
}

fn join_all<T: Owned + Copy + Ordered, E>(
  take triangle: Triangle<T>,
  rule: fn(T, T, T, Int, Int, Int) -> T fails E,
) -> History<T> fails ClusterProblem | E {
  count = triangle.rows.size

  // Each leader's cluster has its number and size in these.
  var numbers = List.filled_by(count, item => item), sizes = List.filled(count, 1)
  var steps = List<Step<T>>(), tiles = Tiles.new(triangle)
  while tiles.closest(proof_only(triangle)) is some(Link { distance, first, second }) {
    (a, b) = (sizes[first], sizes[second])
    spec before = triangle
    triangle.is_leader[second] = false
    tiles.update(triangle, second, proof_only(before))
    spec without_second = triangle
    for other in 0..count {
      if other == first or not triangle.is_leader[other] { continue }
      (x, y) = (triangle.distance(first, other), triangle.distance(second, other))
      linked = rule(x, y, distance, a, b, sizes[other])
      if is_nan(linked) { fail ClusterProblem.nan_at_step(steps.size) }
      triangle.set_distance(first, other, linked)
    }

    tiles.update(triangle, first, proof_only(without_second))
    steps.push(Step { first: numbers[first], second: numbers[second], distance, size: a + b })
    numbers[first] = count + steps.size - 1
    sizes[first] = a + b
  }

  History.new(count, steps)
}

// Copies the distances, without any diagonal, or fails if they can't be clustered.
fn Table.to_triangle<T: Owned + Copy + Ordered>(self, is_unfit: fn(T) -> Bool) -> Triangle<T>
    fails ClusterProblem {
  if @shape().group_size != 2 { fail :not_pairs }

  step = @shape().step()
  var rows = List<List<T>>()
  for second in 0..@item_count() {
    start = groups_below(second, 2, step)
    row = @cells[start..start + second]
    for first, distance in row {
      if is_nan(distance) { fail :nan_distance(Pair { first, second }) }
      if is_unfit(distance) { fail :unfit_for_ward(Pair { first, second }) }
    }

    rows.push(row)
  }

  Triangle { rows, is_leader: List.filled(@item_count(), true) }
}
