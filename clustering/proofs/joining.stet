// Why the distances that are kept in the leaders' cells are the ones that clustering by hand has.

part of pairtable

// Whether these are the first few rows of the table's lower triangle.
spec fn Table.is_copied_to<T: Owned + Ordered>(self, rows: [List<T>]) -> Bool {
  (every second in 0..rows.size { rows[second].size == second }) and every second in 0..rows.size {
    every first in 0..second {
      identical(@get([first, second]), some(rows[second][first]))
        and identical(@get([second, first]), some(rows[second][first]))
    }
  }
}

// Whether the triangle has all the table's distances, and each item is a cluster of its own.
spec fn Table.starts_as<T: Owned + Ordered>(self, triangle: Triangle<T>) -> Bool {
  @is_copied_to(triangle.rows)
    and triangle.clusters.size == @item_count()
    and triangle.rows.size == @item_count()
    and every item, cluster in triangle.clusters { cluster.number == item and cluster.size == 1 }
}

// Whether the table is of pairs, and each pair whose cell is before this one's passes a check.
spec fn Table.passes_before<T: Owned>(
  self,
  first: Int,
  second: Int,
  check: fn(Pair, T) fails ClusterProblem,
) -> Bool {
  @shape().group_size == 2 and every high in 0..@item_count() {
    every low in 0..high {
      if high < second or (high == second and low < first) {
        @get([low, high]) is some(distance)
          and check(Pair { first: low, second: high }, distance) succeeds
      }
    }
  }
}

// Whether the table isn't of pairs, or else this is the check's failure for the first bad pair.
spec fn Table.is_first_refusal<T: Owned>(
  self,
  problem: ClusterProblem,
  check: fn(Pair, T) fails ClusterProblem,
) -> Bool {
  if @shape().group_size != 2 { return problem is :not_pairs }
  any second in 0..@item_count() {
    any first in 0..second {
      @passes_before(first, second, check)
        and @get([first, second]) is some(distance)
        and check(Pair { first, second }, distance) fails ClusterProblem(refusal)
        and refusal == problem
    }
  }
}

// Whether a refusal blames the linkage for a NaN, and T has one.
spec fn is_nan_at_step<T: Owned + Ordered>(problem: ClusterProblem) -> Bool {
  problem is :nan_at_step(_) and has_nan<T>()
}

proof fn row_is_a_run_of_cells<T: Owned>(table: Table<T>, second: Int) {
  require table.shape().group_size == 2, 0 <= second < table.item_count()

  spec start = group_count(second, 2, table.shape().spacing())
  claim start + second <= table.cells.size
  claim every first in 0..second {
    identical(table.get([first, second]), some(table.cells[start + first]))
      and identical(table.get([second, first]), some(table.cells[start + first]))
  }

  spacing = table.shape().spacing()
  counts_grow(second + 1, table.item_count(), 2, spacing)
  small_counts(second + 1 - spacing, spacing)
  prove every first in 0..second {
    table.numbering.find_cell([first, second]) == start + first
      and table.numbering.find_cell([second, first]) == start + first
  } by {
    small_counts(first, spacing)
  }
}

// Whether these are just the clusters that the steps leave, each at its leader.
spec fn tracks_clusters<T: Owned>(steps: [Step<T>], clusters: [Cluster]) -> Bool {
  count = clusters.size
  (every item, cluster in clusters {
    if cluster.size > 0 {
      is_left(count, steps, cluster.number)
        and leader_of(count, steps, cluster.number) == item
        and size_of(count, steps, cluster.number) == cluster.size
    }
  })
    and every number in 0..count + steps.size {
      leader = leader_of(count, steps, number)
      if is_left(count, steps, number) {
        0 <= leader < count and clusters[leader].size > 0 and clusters[leader].number == number
      }
    }
}

// Whether each two leaders' cell has the distance that their clusters have by hand.
spec fn Table.tracks_distances<T: Owned + Copy, E>(
  self,
  steps: [Step<T>],
  triangle: Triangle<T>,
  rule: fn(T, T, T, Int, Int, Int) -> T fails E,
) -> Bool {
  every second in 0..triangle.clusters.size {
    every first in 0..second {
      if triangle.are_leaders(first, second) {
        (p, q) = (triangle.clusters[first].number, triangle.clusters[second].number)
        identical(@distance_after(steps, p, q, rule), some(triangle.rows[second][first]))
          and identical(@distance_after(steps, q, p, rule), some(triangle.rows[second][first]))
      }
    }
  }
}

// Whether the link's first leader has the rule's distance to each other leader below `end`.
spec fn is_linked_below<T: Owned + Copy + Ordered, E>(
  after: Triangle<T>,
  before: Triangle<T>,
  link: Link<T>,
  second_size: Int,
  end: Int,
  rule: fn(T, T, T, Int, Int, Int) -> T fails E,
) -> Bool {
  (first, second) = (link.first, link.second)
  after.is_valid()
    and before.is_valid()
    and after.rows.size == before.rows.size
    and first < second < before.rows.size
    and end <= before.rows.size
    and Int.min_value() <= second_size <= Int.max_value()
    and every other in 0..end {
      if other != first and other != second and before.clusters[other].size > 0 {
        rule(
          before.rows[max(first, other)][min(first, other)],
          before.rows[max(second, other)][min(second, other)],
          link.distance,
          before.clusters[first].size,
          second_size,
          before.clusters[other].size,
        ) returns linked and identical(after.rows[max(first, other)][min(first, other)], linked)
      }
    }
}

spec fn is_step_for<T: Owned>(step: Step<T>, link: Link<T>, clusters: [Cluster]) -> Bool {
  link.first < link.second < clusters.size
    and step.first == clusters[link.first].number
    and step.second == clusters[link.second].number
    and identical(step.distance, link.distance)
    and step.size == clusters[link.first].size + clusters[link.second].size
}

// Whether a link's two clusters have become one with this number, and the others are as they were.
spec fn have_joined<T: Owned>(
  after: [Cluster],
  before: [Cluster],
  link: Link<T>,
  number: Int,
) -> Bool {
  link.first < link.second < before.size
    and after.size == before.size
    and before[link.first].size > 0
    and before[link.second].size > 0
    and after[link.first].number == number
    and after[link.first].size == before[link.first].size + before[link.second].size
    and after[link.second].size == 0
    and every item, cluster in after {
      if item != link.first and item != link.second { cluster == before[item] }
    }
}

proof fn closest_link_is_next_step<T: Owned + Copy + Ordered, E>(
  table: Table<T>,
  steps: [Step<T>],
  step: Step<T>,
  triangle: Triangle<T>,
  link: Link<T>,
  rule: fn(T, T, T, Int, Int, Int) -> T fails E,
) {
  require triangle.is_valid(), triangle.rows.size == table.item_count()
  require triangle.is_closest(some(link)), is_step_for(step, link, triangle.clusters)
  require tracks_clusters(steps, triangle.clusters), table.tracks_distances(steps, triangle, rule)
  require table.are_steps_by_hand(steps, rule)
  claim table.are_steps_by_hand(steps + [step], rule)
}

proof fn step_renames_clusters<T: Owned>(
  steps: [Step<T>],
  step: Step<T>,
  before: [Cluster],
  after: [Cluster],
  link: Link<T>,
) {
  require tracks_clusters(steps, before), is_step_for(step, link, before)
  require have_joined(after, before, link, before.size + steps.size)
  claim tracks_clusters(steps + [step], after)
}

proof fn step_links_clusters<T: Owned + Copy + Ordered, E>(
  table: Table<T>,
  steps: [Step<T>],
  step: Step<T>,
  before: Triangle<T>,
  after: Triangle<T>,
  link: Link<T>,
  rule: fn(T, T, T, Int, Int, Int) -> T fails E,
) {
  spec count = table.item_count()

  require before.rows.size == count, before.has_link(link), is_step_for(step, link, before.clusters)
  require tracks_clusters(steps, before.clusters), table.tracks_distances(steps, before, rule)
  require have_joined(after.clusters, before.clusters, link, count + steps.size)
  require is_linked_below(after, before, link, before.clusters[link.second].size, count, rule)
  require every second in 0..count {
    every first in 0..second {
      if first != link.first and second != link.first and after.are_leaders(first, second) {
        identical(after.rows[second][first], before.rows[second][first])
      }
    }
  }

  claim table.tracks_distances(steps + [step], after, rule)
}

proof fn one_leader_is_left<T: Owned + Ordered>(triangle: Triangle<T>) {
  require triangle.is_valid(), triangle.is_closest(none)
  require triangle.rows.size == 0 or triangle.is_leader(0)
  claim triangle.clusters.count(cluster => cluster.size > 0) == min(triangle.rows.size, 1)
}
