// Says what it is to cluster by hand, for the claims to compare the code with. It goes by the
// clusters' own numbers, and works everything out from the table and the steps so far.

part of pairtable

// Whether each step joins the closest two clusters that the steps before it left.
pub spec fn Table.are_steps_by_hand<T: Owned + Copy + Ordered, E>(
  self,
  steps: [Step<T>],
  rule: fn(T, T, T, Int, Int, Int) -> T fails E,
) -> Bool {
  last = steps.last() else return true
  earlier = steps[..steps.size - 1]
  @are_steps_by_hand(earlier, rule) and @is_next_step(earlier, last, rule)
}

pub spec fn Table.is_next_step<T: Owned + Copy + Ordered, E>(
  self,
  steps: [Step<T>],
  step: Step<T>,
  rule: fn(T, T, T, Int, Int, Int) -> T fails E,
) -> Bool {
  count = @item_count()
  (first, second) = (leader_of(count, steps, step.first), leader_of(count, steps, step.second))
  is_left(count, steps, step.first)
    and is_left(count, steps, step.second)
    and first < second
    and step.size == size_of(count, steps, step.first) + size_of(count, steps, step.second)
    and identical(@distance_after(steps, step.first, step.second, rule), some(step.distance))
    and every q in 0..count + steps.size {
      every p in 0..count + steps.size {
        (low, high) = (leader_of(count, steps, p), leader_of(count, steps, q))
        if is_left(count, steps, p) and is_left(count, steps, q) and low < high {
          @distance_after(steps, p, q, rule) is some(distance)
            and (step.distance < distance
              or (step.distance == distance
                and (second < high or (second == high and first <= low))))
        }
      }
    }
}

// Whether a cluster has been made, and hasn't become a part of another.
pub spec fn is_left<T: Owned>(item_count: Int, steps: [Step<T>], cluster: Int) -> Bool {
  claim if result and item_count >= 0 { 0 <= cluster < item_count + steps.size }

  last = steps.last() else return 0 <= cluster < item_count
  cluster == item_count + steps.size - 1
    or (cluster != last.first
      and cluster != last.second
      and is_left(item_count, steps[..steps.size - 1], cluster))
}

pub spec fn leader_of<T: Owned>(item_count: Int, steps: [Step<T>], cluster: Int) -> Int {
  last = steps.last() else return cluster
  earlier = steps[..steps.size - 1]
  if cluster != item_count + earlier.size { return leader_of(item_count, earlier, cluster) }
  min(leader_of(item_count, earlier, last.first), leader_of(item_count, earlier, last.second))
}

pub spec fn size_of<T: Owned>(item_count: Int, steps: [Step<T>], cluster: Int) -> Int {
  claim Int.min_value() <= result <= Int.max_value()

  last = steps.last() else return 1
  earlier = steps[..steps.size - 1]
  if cluster == item_count + earlier.size {
    last.size
  } else {
    size_of(item_count, earlier, cluster)
  }
}

// The distance between two clusters, or none if the rule fails to give it.
pub spec fn Table.distance_after<T: Owned + Copy, E>(
  self,
  steps: [Step<T>],
  p: Int,
  q: Int,
  rule: fn(T, T, T, Int, Int, Int) -> T fails E,
) -> T? {
  count = @item_count()
  last = steps.last()
    else return if 0 <= p < count and 0 <= q < count { @get([p, q]) } else { none }
  earlier = steps[..steps.size - 1]
  newest = count + earlier.size
  if p != newest and q != newest { return @distance_after(earlier, p, q, rule) }

  other = if p == newest { q } else { p }
  x = try @distance_after(earlier, last.first, other, rule)
  y = try @distance_after(earlier, last.second, other, rule)
  (a, b) = (size_of(count, earlier, last.first), size_of(count, earlier, last.second))
  if rule(x, y, last.distance, a, b, size_of(count, earlier, other)) returns linked {
    some(linked)
  } else {
    none
  }
}
