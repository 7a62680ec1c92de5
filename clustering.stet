// Clusters the items of a table of distances, by joining the closest two until one is left.

part of pairtable

pub type Step<T: Owned> = history.Step<T>
pub type History<T: Owned> = history.History<T>
pub type CutProblem = history.CutProblem

// Two items, of which `first` is the lower.
pub data Pair { first: Int, second: Int }

// A distance is `unfit_for_ward` if it's negative or infinite. `nan_at_step` has the number of the
// step whose linkage gave NaN.
pub type ClusterProblem = not_pairs | nan_distance(Pair) | unfit_for_ward(Pair) | nan_at_step(Int)

ClusterProblem is Shown {
  fn text(self) -> Text {
    match self {
      :not_pairs => "only a table of pairs can be clustered"
      :nan_distance(pair) => "the distance between items {pair.first} and {pair.second} is NaN"
      :unfit_for_ward(pair) =>
        "Ward's can't use the negative or infinite distance of items {pair.first} and {pair.second}"
      :nan_at_step(step) => "the linkage gave NaN at step {step}"
    }
  }
}

// Clusters the items, where two clusters are as far apart as their nearest items.
pub fn Table.cluster_nearest<T: Owned + Copy + Ordered>(self) -> History<T> fails ClusterProblem {
  @cluster_by((x, y, _, _, _, _) => if y < x { y } else { x })
}

// Clusters the items, where two clusters are as far apart as their farthest items.
pub fn Table.cluster_farthest<T: Owned + Copy + Ordered>(self) -> History<T> fails ClusterProblem {
  @cluster_by((x, y, _, _, _, _) => if y > x { y } else { x })
}

// Clusters the items, where two clusters are as far apart as their items are on average.
pub fn Table.cluster_mean<T: Float + Ordered>(self) -> History<T> fails ClusterProblem {
  @cluster_by((x, y, _, a, b, _) => T(linkages.mean(F64(x), F64(y), F64(a), F64(b))))
}

// Clusters the items by Ward's linkage, which refuses negative and infinite distances. It joins the
// clusters that it would if floats had no upper limit, and a step that's past that is at infinity.
pub fn Table.cluster_ward<T: Float + Ordered>(self) -> History<T> fails ClusterProblem {
  claim if succeeds { @is_fit(ward_limits()) }
  claim if fails ClusterProblem(problem) { @has_problem(problem, ward_limits()) }
  claim if succeeds { never_go_down(result.steps) }

  joined = join_by_ward(@to_triangle(ward_limits()), proof_only(self))

  // Ward's passes an infinite distance on to each cluster that's made from it, so the last step
  // shows whether any overflowed.
  if joined.steps.last() is some(last) and last.distance > T.max_value() {
    return @cluster_ward_with_headroom()
  }

  joined
}

// Of n items, no two clusters are more than the square root of n / 2 times as far apart as the
// farthest two items. That's under 2^14 for any table, and the rest allows for rounding.
const ward_headroom = 2.0.powi(16)

// Distances that overflow all tie, so this clusters smaller ones, and multiplies the steps back.
// A power of two changes no rounding, except near the smallest float.
fn Table.cluster_ward_with_headroom<T: Float + Ordered>(self) -> History<T> fails ClusterProblem {
  claim if fails ClusterProblem(problem) { @has_problem(problem, ward_limits()) }
  claim if succeeds { never_go_down(result.steps) }

  headroom = T(ward_headroom)
  var triangle = @to_triangle(ward_limits())
  spec before = triangle
  triangle.divide(headroom)
  proof copy_is_divided_too(self, before, triangle)
  joined = join_by_ward(triangle, proof_only(@divided(headroom)))
  steps = joined.steps.map(step => Step { ..step, distance: step.distance * headroom })
  History.new(joined.item_count, steps)
}

fn join_by_ward<T: Float + Ordered>(
  take triangle: Triangle<T>,
  table: ProofOnly<Table<T>>,
) -> History<T> fails ClusterProblem {
  proved require table.starts_as(triangle)
  claim if succeeds { never_go_down(result.steps) }
  claim if fails ClusterProblem(problem) { is_nan_at_step<T>(problem) }

  joined = join_all(triangle, (x, y, d, a, b, c) => linkages.ward(x, y, d, a, b, c), table)
  proof ward_never_goes_down(table, joined.steps)
  joined
}

// Clusters the items by a linkage of your own. A cluster's leader is its lowest item, and of
// equally close pairs of clusters, the one whose leaders' cell comes first is joined. A diagonal is
// ignored.
//
// `rule(x, y, d, a, b, c)` returns a new cluster's distance to another one, which has c items. The
// new one's first and second parts have a and b items, are d apart, and are x and y from the other.
// At each step it's called once for each other cluster, in order of their leaders.
pub fn Table.cluster_by<T: Owned + Copy + Ordered, E>(
  self,
  rule: fn(T, T, T, Int, Int, Int) -> T fails E,
) -> History<T> fails ClusterProblem | E {
  claim if succeeds {
    result.item_count == @item_count() and result.steps.size == max(@item_count() - 1, 0)
  }

  claim if succeeds { @are_steps_by_hand(result.steps, rule) }
  claim if succeeds { @is_fit(none) }
  claim if fails ClusterProblem(problem) { @has_problem(problem, none) }

  join_all(@to_triangle(none), rule, proof_only(self))
}

// The least and the most that a distance may be. Only Ward's has limits.
type Limits<T: Owned> = (T, T)?

fn ward_limits<T: Float + Ordered>() -> Limits<T> { (T(0), T.max_value()) }

fn is_outside<T: Owned + Ordered>(limits: Limits<T>, distance: T) -> Bool {
  limits is some((least, most)) and (distance < least or distance > most)
}

// Copies the distances, without any diagonal, or fails if they can't be clustered.
fn Table.to_triangle<T: Owned + Copy + Ordered>(self, limits: Limits<T>) -> Triangle<T>
    fails ClusterProblem {
  claim if succeeds { @starts_as(result) }
  claim succeeds == @is_fit(limits)
  claim if fails ClusterProblem(problem) { @has_problem(problem, limits) }

  if @shape().group_size != 2 { fail :not_pairs }

  spacing = @shape().spacing()
  var rows = List<List<T>>()
  for second in 0..@item_count() {
    invariant rows.size == second and @is_copied_to(rows) and @is_fit_before(0, second, limits)

    proof row_is_a_run_of_cells(self, second)
    start = groups_below(second, 2, spacing)
    row = @cells[start..start + second]
    for first, distance in row {
      invariant every done in 0..first { row[done] == row[done] }
      invariant @is_fit_before(first, second, limits)

      if is_nan(distance) { fail :nan_distance(Pair { first, second }) }
      if is_outside(limits, distance) { fail :unfit_for_ward(Pair { first, second }) }
    }

    rows.push(row)
  }

  Triangle { rows, is_leader: List.filled(@item_count(), true) }
}

pub spec fn Table.is_fit<T: Owned + Ordered>(self, limits: Limits<T>) -> Bool {
  @is_fit_before(0, @item_count(), limits)
}

// Whether the table is of pairs, and no pair whose cell is before this one's is NaN or unfit.
pub spec fn Table.is_fit_before<T: Owned + Ordered>(
  self,
  first: Int,
  second: Int,
  limits: Limits<T>,
) -> Bool {
  @shape().group_size == 2 and every high in 0..@item_count() {
    every low in 0..high {
      if high < second or (high == second and low < first) {
        @get([low, high]) is some(distance)
          and distance == distance
          and not is_outside(limits, distance)
      }
    }
  }
}

// Whether a refusal is true of the table. Of `nan_at_step`, it only says that T has a NaN.
pub spec fn Table.has_problem<T: Owned + Ordered>(
  self,
  problem: ClusterProblem,
  limits: Limits<T>,
) -> Bool {
  match problem {
    :not_pairs => @shape().group_size != 2
    :nan_distance(Pair { first, second }) => first < second
      and @is_fit_before(first, second, limits)
      and @get([first, second]) is some(distance)
      and distance != distance
    :unfit_for_ward(Pair { first, second }) => first < second
      and @is_fit_before(first, second, limits)
      and @get([first, second]) is some(distance)
      and distance == distance
      and is_outside(limits, distance)
    :nan_at_step(_) => @is_fit(limits) and has_nan<T>()
  }
}

// Whether each step's distance is at least that of the step before it.
pub spec fn never_go_down<T: Owned + Ordered>(steps: [Step<T>]) -> Bool {
  every k in 1..steps.size { steps[k - 1].distance <= steps[k].distance }
}
