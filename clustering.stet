// Clusters the items of a table of distances, by joining the closest two until one is left.

part of pairtable

pub type Step<T: Owned> = history.Step<T>
pub type History<T: Owned> = history.History<T>
pub type CutProblem = history.CutProblem

// Two items, of which `first` is the lower.
pub data Pair { first: Int, second: Int }

// A distance is `unfit_for_ward` if it's negative or infinite. `nan_at_step` has the number of the
// step whose linkage gave NaN.
pub type ClusterProblem = not_pairs | nan_distance(Pair) | unfit_for_ward(Pair) | nan_at_step(Int)

ClusterProblem is Shown {
  fn text(self) -> Text {
    match self {
      :not_pairs => "only a table of pairs can be clustered"
      :nan_distance(pair) => "the distance between items {pair.first} and {pair.second} is NaN"
      :unfit_for_ward(pair) =>
        "Ward's can't use the negative or infinite distance of items {pair.first} and {pair.second}"
      :nan_at_step(step) => "the linkage gave NaN at step {step}"
    }
  }
}

// Clusters the items, where two clusters are as far apart as their nearest items.
pub fn Table.cluster_nearest<T: Owned + Copy + Ordered>(self) -> History<T> fails ClusterProblem {
  @cluster_by((x, y, _, _, _, _) => if y < x { y } else { x })
}

// Clusters the items, where two clusters are as far apart as their farthest items.
pub fn Table.cluster_farthest<T: Owned + Copy + Ordered>(self) -> History<T> fails ClusterProblem {
  @cluster_by((x, y, _, _, _, _) => if y > x { y } else { x })
}

// Clusters the items, where two clusters are as far apart as their items are on average.
pub fn Table.cluster_mean<T: Float + Ordered>(self) -> History<T> fails ClusterProblem {
  @cluster_by((x, y, _, a, b, _) => T(linkages.mean(F64(x), F64(y), F64(a), F64(b))))
}

// Clusters the items by Ward's linkage, which refuses negative and infinite distances. It joins the
// clusters that it would if floats had no upper limit, and a step that's past that is at infinity.
pub fn Table.cluster_ward<T: Float + Ordered>(self) -> History<T> fails ClusterProblem {
  claim if succeeds { @is_fit(ward_limits()) }
  claim if fails ClusterProblem(problem) { @has_problem(problem, ward_limits()) }
  claim if succeeds { never_go_down(result.steps) }

  joined = join_by_ward(@to_triangle(ward_limits()), proof_only(self))

  // Ward's passes an infinite distance on to each cluster that's made from it, so the last step
  // shows whether any overflowed.
  if joined.steps.last() is some(last) and last.distance > T.max_value() {
    return @cluster_ward_with_headroom()
  }

  joined
}

// Of n items, no two clusters are more than the square root of n / 2 times as far apart as the
// farthest two items. That's under 2^14 for any table, and the rest allows for rounding.
const ward_headroom = 2.0.powi(16)

// Distances that overflow all tie, so this clusters smaller ones, and multiplies the steps back.
// A power of two changes no rounding, except near the smallest float.
fn Table.cluster_ward_with_headroom<T: Float + Ordered>(self) -> History<T> fails ClusterProblem {
  claim if fails ClusterProblem(problem) { @has_problem(problem, ward_limits()) }
  claim if succeeds { never_go_down(result.steps) }

  headroom = T(ward_headroom)
  var triangle = @to_triangle(ward_limits())
  spec before = triangle
  triangle.divide(headroom)
  proof copy_is_divided_too(self, before, triangle)
  joined = join_by_ward(triangle, proof_only(@divided(headroom)))
  steps = joined.steps.map(step => Step { ..step, distance: step.distance * headroom })
  History.new(joined.item_count, steps)
}

fn join_by_ward<T: Float + Ordered>(
  take triangle: Triangle<T>,
  table: ProofOnly<Table<T>>,
) -> History<T> fails ClusterProblem {
  proved require table.starts_as(triangle)
  claim if succeeds { never_go_down(result.steps) }
  claim if fails ClusterProblem(problem) { is_nan_at_step<T>(problem) }

  joined = join_all(triangle, (x, y, d, a, b, c) => linkages.ward(x, y, d, a, b, c), table)
  proof ward_never_goes_down(table, joined.steps)
  joined
}

// Clusters the items by a linkage of your own. A cluster's leader is its lowest item, and of
// equally close pairs of clusters, the one whose leaders' cell comes first is joined. A diagonal is
// ignored.
//
// `rule(x, y, d, a, b, c)` returns a new cluster's distance to another one, which has c items. The
// new one's first and second parts have a and b items, are d apart, and are x and y from the other.
// At each step it's called once for each other cluster, in order of their leaders.
pub fn Table.cluster_by<T: Owned + Copy + Ordered, E>(
  self,
  rule: fn(T, T, T, Int, Int, Int) -> T fails E,
) -> History<T> fails ClusterProblem | E {
  claim if succeeds {
    result.item_count == @item_count() and result.steps.size == max(@item_count() - 1, 0)
  }

  claim if succeeds { @are_steps_by_hand(result.steps, rule) }
  claim if succeeds { @is_fit(none) }
  claim if fails ClusterProblem(problem) { @has_problem(problem, none) }

  join_all(@to_triangle(none), rule, proof_only(self))
}

// The least and the most that a distance may be. Only Ward's has limits.
type Limits<T: Owned> = (T, T)?

fn ward_limits<T: Float + Ordered>() -> Limits<T> { (T(0), T.max_value()) }

fn is_outside<T: Owned + Ordered>(limits: Limits<T>, distance: T) -> Bool {
  limits is some((least, most)) and (distance < least or distance > most)
}

// Joins the closest two clusters until one is left. `table` has the distances that the triangle
// starts with, which only the proof needs.
fn join_all<T: Owned + Copy + Ordered, E>(
  take start: Triangle<T>,
  rule: fn(T, T, T, Int, Int, Int) -> T fails E,
  table: ProofOnly<Table<T>>,
) -> History<T> fails ClusterProblem | E {
  proved require table.starts_as(start)
  claim if succeeds {
    result.item_count == table.item_count() and result.steps.size == max(table.item_count() - 1, 0)
  }

  claim if succeeds { table.are_steps_by_hand(result.steps, rule) }
  claim if fails ClusterProblem(problem) { is_nan_at_step<T>(problem) }

  var triangle = start
  count = triangle.rows.size

  // Each leader's cluster has its number and size in these.
  var numbers = List.filled_by(count, item => item), sizes = List.filled(count, 1)
  var steps = List<Step<T>>(), tiles = Tiles.new(triangle)
  while tiles.closest(proof_only(triangle)) is some(link) {
    invariant triangle.is_valid() and triangle.rows.size == count and tiles.are_up_to_date(triangle)
    invariant steps.size + triangle.is_leader.count(is_leader => is_leader) == count
    invariant sizes.sum() == count and every size in sizes { size >= 0 }
    invariant history.are_parts_earlier(count, steps)
    invariant count == 0 or triangle.is_leader[0]
    invariant tracks_clusters(count, steps, triangle.is_leader, numbers, sizes)
    invariant table.tracks_distances(steps, triangle, numbers, rule)
    invariant table.are_steps_by_hand(steps, rule)
    decreases count - steps.size

    (first, second) = (link.first, link.second)
    spec before = triangle
    triangle.is_leader[second] = false
    tiles.update(triangle, second, proof_only(before))

    spec without_second = triangle
    link_to_others(edit triangle, link, sizes, steps.size, rule)
    tiles.update(triangle, first, proof_only(without_second))

    size = sizes[first] + sizes[second]
    step = Step {
      first: numbers[first],
      second: numbers[second],
      distance: copy link.distance,
      size,
    }

    proof {
      closest_link_is_next_step(table, steps, step, before, numbers, sizes, link, rule)
      step_renames_clusters(count, steps, step, before.is_leader, numbers, sizes, first, second)
      step_links_clusters(
        table, steps, step, before, without_second, triangle, numbers, sizes, link, rule,
      )
    }

    numbers[first] = count + steps.size
    sizes[first] = size
    sizes[second] = 0
    steps.push(step)
  }

  proof one_leader_is_left(triangle)
  History.new(count, steps)
}

// Gives a link's first leader the distances of the two clusters together.
fn link_to_others<T: Owned + Copy + Ordered, E>(
  edit triangle: Triangle<T>,
  link: Link<T>,
  sizes: [Int],
  step_number: Int,
  rule: fn(T, T, T, Int, Int, Int) -> T fails E,
) fails ClusterProblem | E {
  proved require triangle.is_valid() and sizes.size == triangle.rows.size
  proved require link.first < link.second < sizes.size and not triangle.is_leader[link.second]
  claim if succeeds {
    triangle.is_valid()
      and triangle.is_leader == old triangle.is_leader
      and triangle.differs_only_at(old triangle, link.first)
  }

  claim if succeeds {
    is_linked_below(triangle, old triangle, link, sizes, sizes.size, rule)
  }

  claim if fails ClusterProblem(problem) { problem == :nan_at_step(step_number) and has_nan<T>() }

  spec before = triangle
  (a, b) = (sizes[link.first], sizes[link.second])
  for other in 0..sizes.size {
    // The leaders before `other` have the rule's answers, and no other cell has changed.
    invariant is_linked_below(triangle, before, link, sizes, other, rule)
    invariant every high in 0..sizes.size {
      every low in 0..high {
        if not (low == link.first and high < other and before.is_leader[high])
            and not (high == link.first and low < other and before.is_leader[low]) {
          identical(triangle.rows[high][low], before.rows[high][low])
        }
      }
    }

    if other == link.first or not triangle.is_leader[other] { continue }
    (x, y) = (triangle.distance(link.first, other), triangle.distance(link.second, other))
    linked = rule(x, y, link.distance, a, b, sizes[other])
    if is_nan(linked) { fail ClusterProblem.nan_at_step(step_number) }
    triangle.set_distance(link.first, other, linked)
  }
}

// Copies the distances, without any diagonal, or fails if they can't be clustered.
fn Table.to_triangle<T: Owned + Copy + Ordered>(self, limits: Limits<T>) -> Triangle<T>
    fails ClusterProblem {
  claim if succeeds { @starts_as(result) }
  claim succeeds == @is_fit(limits)
  claim if fails ClusterProblem(problem) { @has_problem(problem, limits) }

  if @shape().group_size != 2 { fail :not_pairs }

  spacing = @shape().spacing()
  var rows = List<List<T>>()
  for second in 0..@item_count() {
    invariant rows.size == second and @is_copied_to(rows) and @is_fit_before(0, second, limits)

    proof row_is_a_run_of_cells(self, second)
    start = groups_below(second, 2, spacing)
    row = @cells[start..start + second]
    for first, distance in row {
      invariant every done in 0..first { row[done] == row[done] }
      invariant @is_fit_before(first, second, limits)

      if is_nan(distance) { fail :nan_distance(Pair { first, second }) }
      if is_outside(limits, distance) { fail :unfit_for_ward(Pair { first, second }) }
    }

    rows.push(row)
  }

  Triangle { rows, is_leader: List.filled(@item_count(), true) }
}

pub spec fn Table.is_fit<T: Owned + Ordered>(self, limits: Limits<T>) -> Bool {
  @is_fit_before(0, @item_count(), limits)
}

// Whether the table is of pairs, and no pair whose cell is before this one's is NaN or unfit.
pub spec fn Table.is_fit_before<T: Owned + Ordered>(
  self,
  first: Int,
  second: Int,
  limits: Limits<T>,
) -> Bool {
  @shape().group_size == 2 and every high in 0..@item_count() {
    every low in 0..high {
      if high < second or (high == second and low < first) {
        @get([low, high]) is some(distance)
          and distance == distance
          and not is_outside(limits, distance)
      }
    }
  }
}

// Whether a refusal is true of the table. Of `nan_at_step`, it only says that T has a NaN.
pub spec fn Table.has_problem<T: Owned + Ordered>(
  self,
  problem: ClusterProblem,
  limits: Limits<T>,
) -> Bool {
  match problem {
    :not_pairs => @shape().group_size != 2
    :nan_distance(Pair { first, second }) => first < second
      and @is_fit_before(first, second, limits)
      and @get([first, second]) is some(distance)
      and distance != distance
    :unfit_for_ward(Pair { first, second }) => first < second
      and @is_fit_before(first, second, limits)
      and @get([first, second]) is some(distance)
      and distance == distance
      and is_outside(limits, distance)
    :nan_at_step(_) => @is_fit(limits) and has_nan<T>()
  }
}

// Whether each step's distance is at least that of the step before it.
pub spec fn never_go_down<T: Owned + Ordered>(steps: [Step<T>]) -> Bool {
  every k in 1..steps.size { steps[k - 1].distance <= steps[k].distance }
}

// The rest of this file says what it is to cluster by hand. It goes by the clusters' own numbers,
// and works everything out from the table and the steps so far.

// Whether each step joins the closest two clusters that the steps before it left.
pub spec fn Table.are_steps_by_hand<T: Owned + Copy + Ordered, E>(
  self,
  steps: [Step<T>],
  rule: fn(T, T, T, Int, Int, Int) -> T fails E,
) -> Bool {
  last = steps.last() else return true
  earlier = steps[..steps.size - 1]
  @are_steps_by_hand(earlier, rule) and @is_next_step(earlier, last, rule)
}

pub spec fn Table.is_next_step<T: Owned + Copy + Ordered, E>(
  self,
  steps: [Step<T>],
  step: Step<T>,
  rule: fn(T, T, T, Int, Int, Int) -> T fails E,
) -> Bool {
  count = @item_count()
  (first, second) = (leader_of(count, steps, step.first), leader_of(count, steps, step.second))
  is_left(count, steps, step.first)
    and is_left(count, steps, step.second)
    and first < second
    and step.size == size_of(count, steps, step.first) + size_of(count, steps, step.second)
    and identical(@distance_after(steps, step.first, step.second, rule), some(step.distance))
    and every q in 0..count + steps.size {
      every p in 0..count + steps.size {
        (low, high) = (leader_of(count, steps, p), leader_of(count, steps, q))
        if is_left(count, steps, p) and is_left(count, steps, q) and low < high {
          @distance_after(steps, p, q, rule) is some(distance)
            and (step.distance < distance
              or (step.distance == distance
                and (second < high or (second == high and first <= low))))
        }
      }
    }
}

// Whether a cluster has been made, and hasn't become a part of another.
pub spec fn is_left<T: Owned>(item_count: Int, steps: [Step<T>], cluster: Int) -> Bool {
  claim if result and item_count >= 0 { 0 <= cluster < item_count + steps.size }

  last = steps.last() else return 0 <= cluster < item_count
  cluster == item_count + steps.size - 1
    or (cluster != last.first
      and cluster != last.second
      and is_left(item_count, steps[..steps.size - 1], cluster))
}

pub spec fn leader_of<T: Owned>(item_count: Int, steps: [Step<T>], cluster: Int) -> Int {
  last = steps.last() else return cluster
  earlier = steps[..steps.size - 1]
  if cluster != item_count + earlier.size { return leader_of(item_count, earlier, cluster) }
  min(leader_of(item_count, earlier, last.first), leader_of(item_count, earlier, last.second))
}

pub spec fn size_of<T: Owned>(item_count: Int, steps: [Step<T>], cluster: Int) -> Int {
  claim Int.min_value() <= result <= Int.max_value()

  last = steps.last() else return 1
  earlier = steps[..steps.size - 1]
  if cluster == item_count + earlier.size {
    last.size
  } else {
    size_of(item_count, earlier, cluster)
  }
}

// The distance between two clusters, or none if the rule fails to give it.
pub spec fn Table.distance_after<T: Owned + Copy, E>(
  self,
  steps: [Step<T>],
  p: Int,
  q: Int,
  rule: fn(T, T, T, Int, Int, Int) -> T fails E,
) -> T? {
  count = @item_count()
  last = steps.last()
    else return if 0 <= p < count and 0 <= q < count { @get([p, q]) } else { none }
  earlier = steps[..steps.size - 1]
  newest = count + earlier.size
  if p != newest and q != newest { return @distance_after(earlier, p, q, rule) }

  other = if p == newest { q } else { p }
  x = try @distance_after(earlier, last.first, other, rule)
  y = try @distance_after(earlier, last.second, other, rule)
  (a, b) = (size_of(count, earlier, last.first), size_of(count, earlier, last.second))
  if rule(x, y, last.distance, a, b, size_of(count, earlier, other)) returns linked {
    some(linked)
  } else {
    none
  }
}
