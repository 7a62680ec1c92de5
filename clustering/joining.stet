// The loop that every linkage shares.

part of pairtable

// Joins the closest two clusters until one is left. `table` has the distances that the triangle
// starts with, which only the proof needs.
fn join_all<T: Owned + Copy + Ordered, E>(
  take start: Triangle<T>,
  rule: fn(T, T, T, Int, Int, Int) -> T fails E,
  table: ProofOnly<Table<T>>,
) -> History<T> fails ClusterProblem | E {
  proved require table.starts_as(start) and start.is_valid()
  claim if succeeds {
    result.item_count == table.item_count() and result.steps.size == max(table.item_count() - 1, 0)
  }

  claim if succeeds { table.are_steps_by_hand(result.steps, rule) }
  claim if fails ClusterProblem(problem) { is_nan_at_step<T>(problem) }

  var triangle = start
  count = triangle.rows.size

  // Each leader's cluster has its number and size in these.
  var numbers = List.filled_by(count, item => item), sizes = List.filled(count, 1)
  var steps = List<Step<T>>(), tiles = Tiles.new(triangle)
  while tiles.closest(proof_only(triangle)) is some(link) {
    invariant triangle.is_valid() and triangle.rows.size == count and tiles.are_up_to_date(triangle)
    invariant steps.size + triangle.is_leader.count(is_leader => is_leader) == count
    invariant sizes.sum() == count and every size in sizes { size >= 0 }
    invariant history.are_parts_earlier(count, steps)
    invariant count == 0 or triangle.is_leader[0]
    invariant tracks_clusters(count, steps, triangle.is_leader, numbers, sizes)
    invariant table.tracks_distances(steps, triangle, numbers, rule)
    invariant table.are_steps_by_hand(steps, rule)
    decreases count - steps.size

    (first, second) = (link.first, link.second)
    spec before = triangle
    triangle.is_leader[second] = false
    tiles.update(triangle, second, proof_only(before))

    spec without_second = triangle
    link_to_others(edit triangle, link, sizes, steps.size, rule)
    tiles.update(triangle, first, proof_only(without_second))

    size = sizes[first] + sizes[second]
    step = Step {
      first: numbers[first],
      second: numbers[second],
      distance: copy link.distance,
      size,
    }

    proof {
      closest_link_is_next_step(table, steps, step, before, numbers, sizes, link, rule)
      step_renames_clusters(count, steps, step, before.is_leader, numbers, sizes, first, second)
      step_links_clusters(
        table, steps, step, before, without_second, triangle, numbers, sizes, link, rule,
      )
    }

    numbers[first] = count + steps.size
    sizes[first] = size
    sizes[second] = 0
    steps.push(step)
  }

  proof one_leader_is_left(triangle)
  History.new(count, steps)
}

// Gives a link's first leader the distances of the two clusters together.
fn link_to_others<T: Owned + Copy + Ordered, E>(
  edit triangle: Triangle<T>,
  link: Link<T>,
  sizes: [Int],
  step_number: Int,
  rule: fn(T, T, T, Int, Int, Int) -> T fails E,
) fails ClusterProblem | E {
  proved require triangle.is_valid() and sizes.size == triangle.rows.size
  proved require link.first < link.second < sizes.size and not triangle.is_leader[link.second]
  claim if succeeds {
    triangle.is_valid()
      and triangle.is_leader == old triangle.is_leader
      and triangle.differs_only_at(old triangle, link.first)
  }

  claim if succeeds {
    is_linked_below(triangle, old triangle, link, sizes, sizes.size, rule)
  }

  claim if fails ClusterProblem(problem) { problem == :nan_at_step(step_number) and has_nan<T>() }

  spec before = triangle
  (a, b) = (sizes[link.first], sizes[link.second])
  for other in 0..sizes.size {
    // The leaders before `other` have the rule's answers, and no other cell has changed.
    invariant is_linked_below(triangle, before, link, sizes, other, rule)
    invariant every high in 0..sizes.size {
      every low in 0..high {
        if not (low == link.first and high < other and before.is_leader[high])
            and not (high == link.first and low < other and before.is_leader[low]) {
          identical(triangle.rows[high][low], before.rows[high][low])
        }
      }
    }

    if other == link.first or not triangle.is_leader[other] { continue }
    (x, y) = (triangle.distance(link.first, other), triangle.distance(link.second, other))
    linked = rule(x, y, link.distance, a, b, sizes[other])
    if is_nan(linked) { fail ClusterProblem.nan_at_step(step_number) }
    triangle.set_distance(link.first, other, linked)
  }
}
