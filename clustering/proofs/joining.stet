// Why the distances that are kept in the leaders' cells are the ones that clustering by hand has.

part of pairtable

// Whether these are the first few rows of the table's lower triangle.
spec fn Table.is_copied_to<T: Owned + Ordered>(self, rows: [List<T>]) -> Bool {
  (every second in 0..rows.size { rows[second].size == second }) and every second in 0..rows.size {
    every first in 0..second {
      identical(@get([first, second]), some(rows[second][first]))
        and identical(@get([second, first]), some(rows[second][first]))
    }
  }
}

// Whether the triangle has all the table's distances, and each item is a cluster of its own.
spec fn Table.starts_as<T: Owned + Ordered>(self, triangle: Triangle<T>) -> Bool {
  @is_copied_to(triangle.rows)
    and triangle.is_leader.size == @item_count()
    and triangle.rows.size == @item_count()
    and every is_leader in triangle.is_leader { is_leader }
}

// Whether the table is of pairs, and each pair whose cell is before this one's passes a check.
spec fn Table.passes_before<T: Owned>(
  self,
  first: Int,
  second: Int,
  check: fn(Pair, T) fails ClusterProblem,
) -> Bool {
  @shape().group_size == 2 and every high in 0..@item_count() {
    every low in 0..high {
      if high < second or (high == second and low < first) {
        @get([low, high]) is some(distance)
          and check(Pair { first: low, second: high }, distance) succeeds
      }
    }
  }
}

// Whether the table isn't of pairs, or else this is the check's failure for the first bad pair.
spec fn Table.is_first_refusal<T: Owned>(
  self,
  problem: ClusterProblem,
  check: fn(Pair, T) fails ClusterProblem,
) -> Bool {
  if @shape().group_size != 2 { return problem is :not_pairs }
  any second in 0..@item_count() {
    any first in 0..second {
      @passes_before(first, second, check)
        and @get([first, second]) is some(distance)
        and check(Pair { first, second }, distance) fails ClusterProblem(refusal)
        and refusal == problem
    }
  }
}

// Whether a refusal blames the linkage for a NaN, and T has one.
spec fn is_nan_at_step<T: Owned + Ordered>(problem: ClusterProblem) -> Bool {
  problem is :nan_at_step(_) and has_nan<T>()
}

proof fn row_is_a_run_of_cells<T: Owned>(table: Table<T>, second: Int) {
  require table.shape().group_size == 2, 0 <= second < table.item_count()

  spec start = group_count(second, 2, table.shape().spacing())
  claim start + second <= table.cells.size
  claim every first in 0..second {
    identical(table.get([first, second]), some(table.cells[start + first]))
      and identical(table.get([second, first]), some(table.cells[start + first]))
  }

  spacing = table.shape().spacing()
  counts_grow(second + 1, table.item_count(), 2, spacing)
  small_counts(second + 1 - spacing, spacing)
  prove every first in 0..second {
    table.numbering.find_cell([first, second]) == start + first
      and table.numbering.find_cell([second, first]) == start + first
  } by {
    small_counts(first, spacing)
  }
}

// Whether the leaders stand for just the clusters that are left, and have their numbers and sizes.
spec fn tracks_clusters<T: Owned>(
  count: Int,
  steps: [Step<T>],
  is_leader: [Bool],
  numbers: [Int],
  sizes: [Int],
) -> Bool {
  is_leader.size == count
    and numbers.size == count
    and sizes.size == count
    and (every item in 0..count {
      if is_leader[item] {
        is_left(count, steps, numbers[item])
          and leader_of(count, steps, numbers[item]) == item
          and size_of(count, steps, numbers[item]) == sizes[item]
      }
    })
    and every cluster in 0..count + steps.size {
      leader = leader_of(count, steps, cluster)
      if is_left(count, steps, cluster) {
        0 <= leader < count and is_leader[leader] and numbers[leader] == cluster
      }
    }
}

spec fn Table.tracks_distances<T: Owned + Copy, E>(
  self,
  steps: [Step<T>],
  triangle: Triangle<T>,
  numbers: [Int],
  rule: fn(T, T, T, Int, Int, Int) -> T fails E,
) -> Bool {
  every second in 0..numbers.size {
    every first in 0..second {
      if triangle.are_leaders(first, second) {
        identical(
          @distance_after(steps, numbers[first], numbers[second], rule),
          some(triangle.rows[second][first]),
        )
          and identical(
            @distance_after(steps, numbers[second], numbers[first], rule),
            some(triangle.rows[second][first]),
          )
      }
    }
  }
}

// Whether the link's first leader has the rule's distance to each other leader below `end`.
spec fn is_linked_below<T: Owned + Copy + Ordered, E>(
  after: Triangle<T>,
  before: Triangle<T>,
  link: Link<T>,
  sizes: [Int],
  end: Int,
  rule: fn(T, T, T, Int, Int, Int) -> T fails E,
) -> Bool {
  (first, second) = (link.first, link.second)
  after.is_valid()
    and before.is_valid()
    and after.rows.size == sizes.size
    and before.rows.size == sizes.size
    and first < second < sizes.size
    and end <= sizes.size
    and every other in 0..end {
      if other != first and other != second and before.is_leader[other] {
        rule(
          before.rows[max(first, other)][min(first, other)],
          before.rows[max(second, other)][min(second, other)],
          link.distance,
          sizes[first],
          sizes[second],
          sizes[other],
        ) returns linked and identical(after.rows[max(first, other)][min(first, other)], linked)
      }
    }
}

spec fn is_step_for<T: Owned>(step: Step<T>, link: Link<T>, numbers: [Int], sizes: [Int]) -> Bool {
  link.first < link.second < numbers.size
    and sizes.size == numbers.size
    and step.first == numbers[link.first]
    and step.second == numbers[link.second]
    and identical(step.distance, link.distance)
    and step.size == sizes[link.first] + sizes[link.second]
}

proof fn closest_link_is_next_step<T: Owned + Copy + Ordered, E>(
  table: Table<T>,
  steps: [Step<T>],
  step: Step<T>,
  triangle: Triangle<T>,
  numbers: [Int],
  sizes: [Int],
  link: Link<T>,
  rule: fn(T, T, T, Int, Int, Int) -> T fails E,
) {
  require triangle.is_valid(),
    triangle.is_closest(some(link)),
    is_step_for(step, link, numbers, sizes)
  require tracks_clusters(table.item_count(), steps, triangle.is_leader, numbers, sizes)
  require table.tracks_distances(steps, triangle, numbers, rule)
  require table.are_steps_by_hand(steps, rule)
  claim table.are_steps_by_hand(steps + [step], rule)
}

proof fn step_renames_clusters<T: Owned>(
  count: Int,
  steps: [Step<T>],
  step: Step<T>,
  is_leader: [Bool],
  numbers: [Int],
  sizes: [Int],
  first: Int,
  second: Int,
) {
  require tracks_clusters(count, steps, is_leader, numbers, sizes)
  require 0 <= first < second < count, is_leader[first], is_leader[second]
  require step.first == numbers[first], step.second == numbers[second]
  claim tracks_clusters(
    count,
    steps + [step],
    is_leader.with_item_at(second, false),
    numbers.with_item_at(first, count + steps.size),
    sizes.with_item_at(first, step.size).with_item_at(second, 0),
  )
}

proof fn step_links_clusters<T: Owned + Copy + Ordered, E>(
  table: Table<T>,
  steps: [Step<T>],
  step: Step<T>,
  before: Triangle<T>,
  without_second: Triangle<T>,
  after: Triangle<T>,
  numbers: [Int],
  sizes: [Int],
  link: Link<T>,
  rule: fn(T, T, T, Int, Int, Int) -> T fails E,
) {
  require before.is_valid(), before.has_link(link), is_step_for(step, link, numbers, sizes)
  require tracks_clusters(table.item_count(), steps, before.is_leader, numbers, sizes)
  require table.tracks_distances(steps, before, numbers, rule)
  require identical(without_second.rows, before.rows),
    without_second.is_leader == before.is_leader.with_item_at(link.second, false)
  require after.is_leader == without_second.is_leader,
    after.differs_only_at(without_second, link.first)
  require is_linked_below(after, without_second, link, sizes, sizes.size, rule)
  claim table.tracks_distances(
    steps + [step],
    after,
    numbers.with_item_at(link.first, table.item_count() + steps.size),
    rule,
  )
}

proof fn one_leader_is_left<T: Owned + Ordered>(triangle: Triangle<T>) {
  require triangle.is_valid(),
    triangle.is_closest(none),
    triangle.rows.size == 0 or triangle.is_leader[0]
  claim triangle.is_leader.count(is_leader => is_leader) == min(triangle.rows.size, 1)
}
