// The loop that every linkage shares.

part of pairtable

// Joins the closest two clusters until one is left. `table` has the distances that the triangle
// starts with, which only the proof needs.
fn join_all<T: Owned + Copy + Ordered, E>(
  take start: Triangle<T>,
  rule: fn(T, T, T, Int, Int, Int) -> T fails E,
  table: ProofOnly<Table<T>>,
) -> History<T> fails ClusterProblem | E {
  proved require table.starts_as(start) and start.is_valid()
  claim if succeeds {
    result.item_count == table.item_count() and result.steps.size == max(table.item_count() - 1, 0)
  }

  claim if succeeds { table.are_steps_by_hand(result.steps, rule) }
  claim if fails ClusterProblem(problem) { is_nan_at_step<T>(problem) }

  count = start.rows.size
  var triangle = start, tiles = Tiles.new(triangle), steps = List<Step<T>>()
  while tiles.closest(proof_only(triangle)) is some(link) {
    invariant triangle.is_valid() and triangle.rows.size == count and tiles.are_up_to_date(triangle)
    invariant steps.size + triangle.clusters.count(cluster => cluster.size > 0) == count
    invariant triangle.clusters.sum(cluster => cluster.size) == count
    invariant every cluster in triangle.clusters { cluster.size >= 0 }
    invariant history.are_parts_earlier(count, steps)
    invariant count == 0 or triangle.is_leader(0)
    invariant tracks_clusters(steps, triangle.clusters)
    invariant table.tracks_distances(steps, triangle, rule)
    invariant table.are_steps_by_hand(steps, rule)
    decreases count - steps.size

    (first, second) = (triangle.clusters[link.first], triangle.clusters[link.second])
    step = Step {
      first: first.number,
      second: second.number,
      distance: copy link.distance,
      size: first.size + second.size,
    }

    // The tiles catch up with one item at a time.
    spec before = triangle
    triangle.clusters[link.second].size = 0
    tiles.update(triangle, link.second, proof_only(before))

    spec without_second = triangle
    link_to_others(edit triangle, link, second.size, steps.size, rule)
    triangle.clusters[link.first] = Cluster { number: count + steps.size, size: step.size }
    tiles.update(triangle, link.first, proof_only(without_second))

    proof {
      closest_link_is_next_step(table, steps, step, before, link, rule)
      step_renames_clusters(steps, step, before.clusters, triangle.clusters, link)
      step_links_clusters(table, steps, step, before, triangle, link, rule)
    }

    steps.push(step)
  }

  proof one_leader_is_left(triangle)
  History.new(count, steps)
}

// Gives a link's first leader the distances of the two clusters together. The second cluster has
// already been taken out of the triangle, and had `second_size` items.
fn link_to_others<T: Owned + Copy + Ordered, E>(
  edit triangle: Triangle<T>,
  link: Link<T>,
  second_size: Int,
  step_number: Int,
  rule: fn(T, T, T, Int, Int, Int) -> T fails E,
) fails ClusterProblem | E {
  proved require triangle.is_valid() and link.first < link.second < triangle.rows.size
  proved require not triangle.is_leader(link.second)
  claim if succeeds {
    triangle.is_valid()
      and triangle.clusters == old triangle.clusters
      and triangle.differs_only_at(old triangle, link.first)
  }

  claim if succeeds {
    is_linked_below(triangle, old triangle, link, second_size, triangle.rows.size, rule)
  }

  claim if fails ClusterProblem(problem) { problem == :nan_at_step(step_number) and has_nan<T>() }

  spec before = triangle
  first_size = triangle.clusters[link.first].size
  for other in 0..triangle.rows.size {
    // The leaders before `other` have the rule's answers, and no other cell has changed.
    invariant is_linked_below(triangle, before, link, second_size, other, rule)
    invariant every high in 0..before.rows.size {
      every low in 0..high {
        if not (low == link.first and high < other and before.is_leader(high))
            and not (high == link.first and low < other and before.is_leader(low)) {
          identical(triangle.rows[high][low], before.rows[high][low])
        }
      }
    }

    if other == link.first or not triangle.is_leader(other) { continue }
    (x, y) = (triangle.distance(link.first, other), triangle.distance(link.second, other))
    linked = rule(x, y, link.distance, first_size, second_size, triangle.clusters[other].size)
    if is_nan(linked) { fail ClusterProblem.nan_at_step(step_number) }
    triangle.set_distance(link.first, other, linked)
  }
}
