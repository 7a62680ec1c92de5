// Clusters by Ward's linkage, and joins the clusters that it would if floats had no upper limit.
//
// Two things can overflow, so there are two scalings. Each is by a power of two, which changes no
// rounding except near the smallest float.
// - The formula squares its distances, so one of 1e200 would overflow on the way to an answer that
//   a float can hold, and one of 1e-200 would vanish. `ward_formula` scales each call's distances
//   by `squaring_scale`, and scales its answer back.
// - The answer itself can be past the largest float, and then can't be stored or compared. No one
//   call can mend that, so `cluster_ward` starts again with the whole table divided by `headroom`.
//
// One scaling of the table couldn't do both jobs, since no factor brings both 1e200 and 1e-200 to
// where they can be squared.

part of pairtable

// This brings the largest and smallest floats to where they can be squared and multiplied by a
// size.
const squaring_scale = 2.0.powi(600)

// Of n items, no two clusters are more than the square root of n / 2 times as far apart as the
// farthest two items. That's under 2^14 for any table, and the rest allows for rounding.
const headroom = 2.0.powi(16)

// Clusters the items by Ward's linkage, which refuses negative and infinite distances. It joins the
// clusters that it would if floats had no upper limit, and a step that's past that is at infinity.
pub fn Table.cluster_ward<T: Float + Ordered>(self) -> History<T> fails ClusterProblem {
  claim if succeeds { @is_fit_for_ward_before(0, @item_count()) }
  claim if fails ClusterProblem(problem) { @has_ward_problem(problem) }
  claim if succeeds { never_go_down(result.steps) }

  joined = join_by_ward(@to_triangle(refuse_unfit), proof_only(self))

  // Ward's passes an infinite distance on to each cluster that's made from it, so the last step
  // shows whether any overflowed.
  has_overflowed = joined.steps.last() is some(last) and last.distance > T.max_value()
  if not has_overflowed { return joined }

  // Distances that overflow all tie, so this clusters smaller ones, and multiplies the steps back.
  smaller = with_headroom(@to_triangle(refuse_unfit), proof_only(self))
  rejoined = join_by_ward(smaller, proof_only(@divided(T(headroom))))
  steps = rejoined.steps.map(step => Step { ..step, distance: step.distance * T(headroom) })
  History.new(rejoined.item_count, steps)
}

fn refuse_unfit<T: Float + Ordered>(pair: Pair, distance: T) fails ClusterProblem {
  refuse_nan(pair, distance)
  if distance < T(0) or distance > T.max_value() { fail :unfit_for_ward(pair) }
}

// Divides the copy a row at a time, so that the second run takes no more memory than the first.
fn with_headroom<T: Float + Ordered>(
  take triangle: Triangle<T>,
  table: ProofOnly<Table<T>>,
) -> Triangle<T> {
  proved require table.starts_as(triangle) and triangle.is_valid()
  claim table.divided(T(headroom)).starts_as(result) and result.is_valid()

  spec before = triangle
  for edit row in triangle.rows { row = row.map(distance => distance / T(headroom)) }
  proof copy_is_divided_too(table, before, triangle)
  triangle
}

fn join_by_ward<T: Float + Ordered>(
  take triangle: Triangle<T>,
  table: ProofOnly<Table<T>>,
) -> History<T> fails ClusterProblem {
  proved require table.starts_as(triangle) and triangle.is_valid()
  claim if succeeds { never_go_down(result.steps) }
  claim if fails ClusterProblem(problem) { is_nan_at_step<T>(problem) }

  joined = join_all(triangle, (x, y, d, a, b, c) => ward_linkage(x, y, d, a, b, c), table)
  proof ward_never_goes_down(table, joined.steps)
  joined
}

// A new cluster's distance to another one, which has c items. The new one's parts have a and b
// items, are d apart, and are x and y from the other.
//
// This compares in T and not in F64, so that its claims can be proved for F32 too.
inline fn ward_linkage<T: Float + Ordered>(x: T, y: T, d: T, a: Int, b: Int, c: Int) -> T {
  claim not (result < x and result < y)
  claim if x == d and y == d { result == d }

  // The formula could round a tie either way.
  if x == d and y == d { return d }

  distance = T(ward_formula(F64(x), F64(y), F64(d), F64(a), F64(b), F64(c)))

  // Near a tie, rounding may have put it below both x and y, and so below this step's distance.
  smallest = if y < x { y } else { x }
  if distance < smallest { smallest } else { distance }
}

// The parts were the closest pair, so d is at most x and y, and the sum is never negative.
inline fn ward_formula(x: F64, y: F64, d: F64, a: F64, b: F64, c: F64) -> F64 {
  largest = max(x, y)
  scale = if largest > 1e140 {
    1.0 / squaring_scale
  } else if largest < 1e-140 {
    squaring_scale
  } else {
    1.0
  }

  sum = (a + c) * squared(x * scale) + (b + c) * squared(y * scale) - c * squared(d * scale)
  (sum / (a + b + c)).sqrt() / scale
}

inline fn squared(x: F64) -> F64 { x * x }

// Whether each step's distance is at least that of the step before it.
pub spec fn never_go_down<T: Owned + Ordered>(steps: [Step<T>]) -> Bool {
  every k in 1..steps.size { steps[k - 1].distance <= steps[k].distance }
}

// Whether the table is of pairs, and each pair whose cell is before this one's has a distance
// that's finite and not negative.
pub spec fn Table.is_fit_for_ward_before<T: Float + Ordered>(
  self,
  first: Int,
  second: Int,
) -> Bool {
  @shape().group_size == 2 and every high in 0..@item_count() {
    every low in 0..high {
      if high < second or (high == second and low < first) {
        @get([low, high]) is some(distance) and T(0) <= distance <= T.max_value()
      }
    }
  }
}

// Whether a refusal by Ward's is true of the table, and any pair that it names is the first that's
// either NaN or unfit.
pub spec fn Table.has_ward_problem<T: Float + Ordered>(self, problem: ClusterProblem) -> Bool {
  match problem {
    :not_pairs => @shape().group_size != 2
    :nan_distance(pair) =>
      @has_problem(problem) and @is_fit_for_ward_before(pair.first, pair.second)
    :unfit_for_ward(Pair { first, second }) => first < second
      and @is_fit_for_ward_before(first, second)
      and @get([first, second]) is some(distance)
      and (distance < T(0) or distance > T.max_value())
    :nan_at_step(_) => @is_fit_for_ward_before(0, @item_count())
  }
}
