// Clusters the items of a table of distances, by joining the closest two until one is left.
// Ward's, which has more to do than the linkages here, is in clustering/ward.stet.

part of pairtable

pub type Step<T: Owned> = history.Step<T>
pub type History<T: Owned> = history.History<T>
pub type CutProblem = history.CutProblem

// Two items, of which `first` is the lower.
pub data Pair { first: Int, second: Int }

// A distance is `unfit_for_ward` if it's negative or infinite. `nan_at_step` has the number of the
// step whose linkage gave NaN.
pub type ClusterProblem = not_pairs | nan_distance(Pair) | unfit_for_ward(Pair) | nan_at_step(Int)

ClusterProblem is Shown {
  fn text(self) -> Text {
    match self {
      :not_pairs => "only a table of pairs can be clustered"
      :nan_distance(pair) => "the distance between items {pair.first} and {pair.second} is NaN"
      :unfit_for_ward(pair) =>
        "Ward's can't use the negative or infinite distance of items {pair.first} and {pair.second}"
      :nan_at_step(step) => "the linkage gave NaN at step {step}"
    }
  }
}

// Clusters the items, where two clusters are as far apart as their nearest items.
pub fn Table.cluster_nearest<T: Owned + Copy + Ordered>(self) -> History<T> fails ClusterProblem {
  @cluster_by((x, y, _, _, _, _) => if y < x { y } else { x })
}

// Clusters the items, where two clusters are as far apart as their farthest items.
pub fn Table.cluster_farthest<T: Owned + Copy + Ordered>(self) -> History<T> fails ClusterProblem {
  @cluster_by((x, y, _, _, _, _) => if y > x { y } else { x })
}

// Clusters the items, where two clusters are as far apart as their items are on average.
pub fn Table.cluster_mean<T: Float + Ordered>(self) -> History<T> fails ClusterProblem {
  @cluster_by((x, y, _, a, b, _) => T(mean.weighted(F64(x), F64(y), F64(a), F64(b))))
}

// Clusters the items by a linkage of your own. A cluster's leader is its lowest item, and of
// equally close pairs of clusters, the one whose leaders' cell comes first is joined. A diagonal is
// ignored.
//
// `rule(x, y, d, a, b, c)` returns a new cluster's distance to another one, which has c items. The
// new one's first and second parts have a and b items, are d apart, and are x and y from the other.
// At each step it's called once for each other cluster, in order of their leaders.
pub fn Table.cluster_by<T: Owned + Copy + Ordered, E>(
  self,
  rule: fn(T, T, T, Int, Int, Int) -> T fails E,
) -> History<T> fails ClusterProblem | E {
  claim if succeeds {
    result.item_count == @item_count() and result.steps.size == max(@item_count() - 1, 0)
  }

  claim if succeeds { @are_steps_by_hand(result.steps, rule) }
  claim if succeeds { @has_no_nan_before(0, @item_count()) }
  claim if fails ClusterProblem(problem) { @has_problem(problem) }

  join_all(@to_triangle(refuse_nan), rule, proof_only(self))
}

fn refuse_nan<T: Equal>(pair: Pair, distance: T) fails ClusterProblem {
  if is_nan(distance) { fail :nan_distance(pair) }
}

// Copies the distances, without any diagonal. It checks each on the way, in cell order, so that the
// table is only read once.
fn Table.to_triangle<T: Owned + Copy + Ordered>(
  self,
  check: fn(Pair, T) fails ClusterProblem,
) -> Triangle<T> fails ClusterProblem {
  claim if succeeds { @starts_as(result) }
  claim succeeds == @passes_before(0, @item_count(), check)
  claim if fails ClusterProblem(problem) { @is_first_refusal(problem, check) }

  if @shape().group_size != 2 { fail :not_pairs }

  spacing = @shape().spacing()
  var rows = List<List<T>>()
  for second in 0..@item_count() {
    invariant rows.size == second and @is_copied_to(rows) and @passes_before(0, second, check)

    proof row_is_a_run_of_cells(self, second)
    start = groups_below(second, 2, spacing)
    row = @cells[start..start + second]
    for first, distance in row {
      invariant @passes_before(first, second, check)

      check(Pair { first, second }, distance)
    }

    rows.push(row)
  }

  clusters = List.filled_by(@item_count(), item => Cluster { number: item, size: 1 })
  Triangle { rows, clusters }
}

// Whether the table is of pairs, and no pair whose cell is before this one's has a NaN.
pub spec fn Table.has_no_nan_before<T: Owned + Ordered>(self, first: Int, second: Int) -> Bool {
  @shape().group_size == 2 and every high in 0..@item_count() {
    every low in 0..high {
      if high < second or (high == second and low < first) {
        @get([low, high]) is some(distance) and distance == distance
      }
    }
  }
}

// Whether a refusal is true of the table. Of `nan_at_step`, it only says that T has a NaN.
pub spec fn Table.has_problem<T: Owned + Ordered>(self, problem: ClusterProblem) -> Bool {
  match problem {
    :not_pairs => @shape().group_size != 2
    :nan_distance(Pair { first, second }) => first < second
      and @has_no_nan_before(first, second)
      and @get([first, second]) is some(distance)
      and distance != distance
    :unfit_for_ward(_) => false
    :nan_at_step(_) => @has_no_nan_before(0, @item_count()) and has_nan<T>()
  }
}
