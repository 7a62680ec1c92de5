import pairtable { CutProblem, History, Table, pairs }
import random
import ./by_hand { float_table, line }

test "a history is cut by a count of groups or by a distance, and puts the items in order" {
  var distances = float_table(5, line)
  history = distances.cluster_mean()
  expect history.cut_into(3) == [0, 1, 0, 2, 0] and history.cut_into(2) == [0, 1, 0, 1, 0]
  expect history.cut_at(7.0) == [0, 1, 0, 1, 0] and history.cut_at(1.0) == [0, 1, 2, 3, 4]
  expect history.cut_at(F64.infinity()) == [0, 0, 0, 0, 0]
  expect history.cut_at(-F64.infinity()) == [0, 1, 2, 3, 4]
  expect history.order() == [0, 2, 4, 1, 3]

  distances.reorder(history.order())
  expect distances == float_table(5, [2, 6, 4, 11, 9, 5, 18, 16, 12, 7])
}

test "a group count that's out of range is refused, and so is a cut at NaN" {
  history = float_table(5, line).cluster_mean()
  count = each(0, 6, -1, Int.min_value(), Int.max_value())
  expect history.cut_into(count) fails :bad_group_count(given) and given == count
  expect history.cut_at(F64.nan()) fails :nan_limit
}

expect "{CutProblem.bad_group_count(6)}" == "the items can't be cut into 6 groups"
expect "{CutProblem.nan_limit}" == "can't cut at a distance of NaN"

test "the order goes by leaders, and not by which part was made first" {
  expect Table<Int>.from_cells(pairs, 4, [5, 5, 1, 1, 5, 5]).cluster_nearest().order()
    == [0, 3, 1, 2]
}

test "a cut at the one distance that all the items have leaves one group" {
  expect Table.filled(pairs, 5, 0.1).cluster_mean().cut_at(0.1) == [0, 0, 0, 0, 0]
}

test "a cut stops at the first step that's above it, though later ones are lower" {
  distances = Table<Int>.from_cells(pairs, 4, [4, 6, 8, 9, 7, 5])
  history = distances.cluster_by((x, y, d, _, _, _) => min(x, y) - d)
  expect history.cut_at(3) == [0, 1, 2, 3] and history.cut_at(4) == [0, 0, 0, 0]
}

test "one item makes one group" {
  history = Table.filled(pairs, 1, 0.0).cluster_ward()
  expect history.cut_into(1) == [0] and history.cut_at(5.0) == [0] and history.order() == [0]
  expect history.cut_into(each(0, 2)) fails :bad_group_count(_)
}

test "no items make no groups" {
  history = Table<F64>.new(pairs).cluster_mean()
  expect history.cut_into(0).is_empty() and history.cut_at(5.0).is_empty()
  expect history.order().is_empty()
  expect history.cut_into(each(1, -1)) fails :bad_group_count(_)
  expect history.cut_at(F64.nan()) fails :nan_limit
}

// Each cluster's items, with its first part's before its second's.
fn items_of_clusters(history: History<Int>) -> List<List<Int>> {
  var clusters = List.filled_by(history.item_count, item => List.filled(1, item))
  for step in history.steps { clusters.push(clusters[step.first] + clusters[step.second]) }
  clusters
}

fn groups_by_hand(history: History<Int>, step_count: Int) -> List<Int> {
  clusters = items_of_clusters(history)[..history.item_count + step_count].list()
  leaders = List.filled_by(history.item_count, item => {
    clusters.last_where(items => items.has(item))?.min() else panic("an item is a cluster")
  })

  leaders.map(leader => Set.of(leaders).count(other => other < leader))
}

test "cuts and the order follow the steps of any history" (seed: u64, size: u8) {
  var rng = random.new(seed)
  count = Int(size) % 16 + 1
  distances = Table.filled_by(pairs, count, _ => rng.below(40))
  history = distances.cluster_by((_, _, _, _, _, _) => rng.below(40))
  expect items_of_clusters(history).last() == history.order()
  expect history.order().sorted() == List.filled_by(count, item => item)

  for group_count in 1..=count {
    groups = history.cut_into(group_count)
    expect groups == groups_by_hand(history, count - group_count)
    expect Set.of(groups).size == group_count

    // If no group is split, an item's group in this cut decides its group in a coarser one.
    for fewer in 1..group_count {
      coarser = history.cut_into(fewer)
      expect Set.of(List.filled_by(count, i => (groups[i], coarser[i]))).size == group_count
    }
  }

  for limit in -1..=40 {
    var done = 0
    while history.steps.get(done) is some(step) and step.distance <= limit { done += 1 }
    expect history.cut_at(limit) == groups_by_hand(history, done)
  }
}
