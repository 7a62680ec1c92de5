// Why Ward's steps never go down: each joins the closest pair, and the linkage never answers less
// than both x and y.

part of pairtable

spec fn Table.are_ward_steps<T: Float + Ordered>(self, steps: [Step<T>]) -> Bool {
  @are_steps_by_hand(steps, (x, y, d, a, b, c) => ward_linkage(x, y, d, a, b, c))
}

spec fn Table.ward_distance<T: Float + Ordered>(self, steps: [Step<T>], p: Int, q: Int) -> T? {
  @distance_after(steps, p, q, (x, y, d, a, b, c) => ward_linkage(x, y, d, a, b, c))
}

spec fn Table.divided<T: Float>(self, divisor: T) -> Table<T> {
  Table { numbering: @numbering, cells: @cells.map(cell => cell / divisor) }
}

// The prover can find this by itself, but it takes a long search, which importers repeat.
proof fn copy_is_divided_too<T: Float + Ordered>(
  table: Table<T>,
  before: Triangle<T>,
  after: Triangle<T>,
) {
  spec divisor = T(headroom)

  require table.starts_as(before), before.is_valid()
  require after.clusters == before.clusters, after.rows.size == before.rows.size
  require every second, row in before.rows {
    identical(after.rows[second], row.map(distance => distance / divisor))
  }

  claim table.divided(divisor).starts_as(after) and after.is_valid()

  prove every distance: T {
    if distance == distance { distance / divisor == distance / divisor }
  }
}

proof fn ward_never_goes_down<T: Float + Ordered>(table: Table<T>, steps: [Step<T>]) {
  require table.are_ward_steps(steps)
  decreases steps.size
  claim never_go_down(steps)

  if steps.size >= 2 {
    earlier = steps[..steps.size - 1]
    last = steps[steps.size - 1]
    ward_never_goes_down(table, earlier)
    step_leaves_nothing_closer(table, earlier, last.first, last.second)
  }
}

// After a step, no two of the clusters that are left are closer than its parts were.
proof fn step_leaves_nothing_closer<T: Float + Ordered>(
  table: Table<T>,
  steps: [Step<T>],
  p: Int,
  q: Int,
) {
  require steps.size > 0, table.are_ward_steps(steps)
  require p != q, is_left(table.item_count(), steps, p), is_left(table.item_count(), steps, q)

  spec step = steps[steps.size - 1]
  claim if table.ward_distance(steps, p, q) is some(distance) { not distance < step.distance }

  // Either the step left both alone, or it made one of them, which is then no closer to the other
  // than one of its parts was.
  newest = table.item_count() + steps.size - 1
  if p != newest and q != newest {
    last_step_was_closest(table, steps, p, q)
  } else {
    other = if p == newest { q } else { p }
    last_step_was_closest(table, steps, step.first, other)
    last_step_was_closest(table, steps, step.second, other)
  }
}

// `is_next_step` says this only where p has the lower leader.
proof fn last_step_was_closest<T: Float + Ordered>(
  table: Table<T>,
  steps: [Step<T>],
  p: Int,
  q: Int,
) {
  require steps.size > 0, table.are_ward_steps(steps)

  spec earlier = steps[..steps.size - 1]

  require p != q, is_left(table.item_count(), earlier, p), is_left(table.item_count(), earlier, q)

  claim table.ward_distance(earlier, p, q) is some(distance)
    and steps[earlier.size].distance <= distance

  leaders_differ(table, earlier, p, q)
  distance_is_symmetric(table, earlier, p, q)
}

proof fn leaders_differ<T: Float + Ordered>(table: Table<T>, steps: [Step<T>], p: Int, q: Int) {
  require table.are_ward_steps(steps)
  require p != q, is_left(table.item_count(), steps, p), is_left(table.item_count(), steps, q)
  decreases steps.size
  claim leader_of(table.item_count(), steps, p) != leader_of(table.item_count(), steps, q)

  if steps.last() is some(last) {
    earlier = steps[..steps.size - 1]
    newest = table.item_count() + earlier.size
    if p != newest and q != newest {
      leaders_differ(table, earlier, p, q)
    } else {
      other = if p == newest { q } else { p }
      leaders_differ(table, earlier, last.first, other)
      leaders_differ(table, earlier, last.second, other)
    }
  }
}

proof fn distance_is_symmetric<T: Float + Ordered>(
  table: Table<T>,
  steps: [Step<T>],
  p: Int,
  q: Int,
) {
  decreases steps.size
  claim identical(table.ward_distance(steps, p, q), table.ward_distance(steps, q, p))

  if steps.size > 0 { distance_is_symmetric(table, steps[..steps.size - 1], p, q) }
}
