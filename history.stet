// The record of a clustering, and the groups and the order that follow from it.

import ./nan { is_nan }

// The joining of two clusters, of which `first` has the lower leader. `size` counts both's items.
pub data Step<T: Owned> { first: Int, second: Int, distance: T, size: Int }

// The items are the clusters `0..item_count`, and step k makes cluster `item_count + k`.
pub type History<T: Owned> { pub readonly item_count: Size, pub readonly steps: List<Step<T>> }
  claim are_all_steps(@item_count, @steps)

// Whether there are enough steps to leave one cluster, and each joins two that were made before it.
pub spec fn are_all_steps<T: Owned>(item_count: Int, steps: [Step<T>]) -> Bool {
  steps.size == max(item_count - 1, 0) and are_parts_earlier(item_count, steps)
}

pub spec fn are_parts_earlier<T: Owned>(item_count: Int, steps: [Step<T>]) -> Bool {
  every k, step in steps {
    0 <= step.first < item_count + k and 0 <= step.second < item_count + k
  }
}

History is Equal

internal fn History.new(item_count: Size, take steps: List<Step<T>>) -> History<T> {
  proved require are_all_steps(item_count, steps)

  History { item_count, steps }
}

pub type CutProblem = bad_group_count(Int) | nan_limit

CutProblem is Shown {
  fn text(self) -> Text {
    match self {
      :bad_group_count(count) => "the items can't be cut into {count} groups"
      :nan_limit => "can't cut at a distance of NaN"
    }
  }
}

// Returns each item's group number, with the groups numbered from 0 in order of their leaders.
// There can be from one group to one for each item, and none if there are no items.
pub fn History.cut_into(self, group_count: Int) -> List<Int> fails CutProblem {
  claim succeeds == (1 <= group_count <= @item_count or (group_count == 0 and @item_count == 0))
  claim if fails CutProblem(problem) { problem == :bad_group_count(group_count) }
  claim if succeeds { @is_cut_after(result, @item_count - group_count) }

  if not min(1, @item_count) <= group_count <= @item_count { fail :bad_group_count(group_count) }
  @groups_after(@item_count - group_count)
}

// Like `cut_into`, for the groups that there are before the first step that's above a distance.
pub fn History.cut_at<T: Owned + Ordered>(self, limit: T) -> List<Int> fails CutProblem {
  claim succeeds == (limit == limit)
  claim if fails CutProblem(problem) { problem is :nan_limit }
  claim if succeeds { @is_cut_after(result, @count_up_to(limit)) }

  if is_nan(limit) { fail :nan_limit }
  @groups_after(@steps.find_where(step => step.distance > limit) else @steps.size)
}

fn History.groups_after(self, step_count: Size) -> List<Int> {
  proved require step_count <= @steps.size
  claim @is_cut_after(result, step_count)

  // Going back through the steps, each cluster ends up wherever the one that it's a part of does.
  var ends_in = List.filled_by(@item_count + step_count, cluster => cluster)
  for k in reverse 0..step_count {
    invariant every cluster, end in ends_in { end == @cluster_after(cluster, k, step_count) }

    whole = ends_in[@item_count + k]
    ends_in[@steps[k].first] = whole
    ends_in[@steps[k].second] = whole
  }

  number_in_order(ends_in[..@item_count])
}

// Numbers the different clusters from 0, in the order that they first appear.
fn number_in_order(clusters: [Int]) -> List<Int> {
  claim result.size == clusters.size and are_numbered_in_order(result)
  claim every j in 0..clusters.size {
    every i in 0..j { (result[i] == result[j]) == (clusters[i] == clusters[j]) }
  }

  var numbers = Map<Int, Int>(), groups = List<Int>()
  for at, cluster in clusters {
    invariant groups.size == at and are_numbered_in_order(groups)
    invariant every i in 0..at { numbers.get(clusters[i]) == groups[i] }
    invariant every _, number in numbers { 0 <= number < numbers.size }
    invariant every key, number in numbers {
      every other, other_number in numbers { key == other or number != other_number }
    }

    invariant numbers.size == 0 or groups.has(numbers.size - 1)
    invariant every _, number in numbers { number == 0 or groups.has(number - 1) }

    next = numbers.size
    groups.push(numbers.get_or_insert(cluster, next))
  }

  groups
}

// Returns the items in an order, for `Table.reorder`, that has each step's first part directly
// before its second.
pub fn History.order(self) -> List<Int> {
  if @item_count == 0 { return [] }

  // The last cluster to be made has every item. A recursion could be as deep as there are items.
  var items = List<Int>(), waiting: List<Int> = [@item_count + @steps.size - 1]
  while waiting.pop() is some(cluster) {
    if cluster < @item_count {
      items.push(cluster)
    } else {
      step = @steps[cluster - @item_count]
      waiting.extend([step.second, step.first])
    }
  }

  items
}

// Whether two items have the same group just when the first few steps put them in one cluster.
pub spec fn History.is_cut_after(self, groups: [Int], step_count: Int) -> Bool {
  groups.size == @item_count and are_numbered_in_order(groups) and every j in 0..groups.size {
    every i in 0..j {
      (groups[i] == groups[j])
        == (@cluster_after(i, 0, step_count) == @cluster_after(j, 0, step_count))
    }
  }
}

// Whether the groups are numbered from 0, in order of their leaders.
pub spec fn are_numbered_in_order(groups: [Int]) -> Bool {
  every item, group in groups {
    group == 0 or (group > 0 and any lower in 0..item { groups[lower] == group - 1 })
  }
}

// What a cluster has become a part of, or else itself, after the steps `start..end`.
pub spec fn History.cluster_after(self, cluster: Int, start: Int, end: Int) -> Int {
  decreases max(end - start, 0)

  if not 0 <= start < min(end, @steps.size) { return cluster }
  is_joined = cluster == @steps[start].first or cluster == @steps[start].second
  @cluster_after(if is_joined { @item_count + start } else { cluster }, start + 1, end)
}

// How many steps come before the first one that's above a distance.
pub spec fn History.count_up_to<T: Owned + Ordered>(self, limit: T) -> Int {
  claim 0 <= result <= @steps.size
  claim every step in @steps[..result] { not step.distance > limit }
  claim result == @steps.size or @steps[result].distance > limit

  @steps.find_where(step => limit < step.distance) else @steps.size
}
