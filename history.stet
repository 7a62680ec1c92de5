// The record of a clustering, and the groups and the order that follow from it.

// The joining of two clusters, of which `first` has the lower leader. `size` counts both's items.
pub data Step<T: Owned> { first: Int, second: Int, distance: T, size: Int }

// The items are the clusters `0..item_count`, and step k makes cluster `item_count + k`.
pub type History<T: Owned> { pub readonly item_count: Size, pub readonly steps: List<Step<T>> }

History is Equal

internal fn History.new(item_count: Size, take steps: List<Step<T>>) -> History<T> {
  History { item_count, steps }
}

pub type CutProblem = bad_group_count(Int) | nan_limit

CutProblem is Shown {
  fn text(self) -> Text {
    match self {
      :bad_group_count(count) => "the items can't be cut into {count} groups"
      :nan_limit => "can't cut at a distance of NaN"
    }
  }
}

// Returns each item's group number, with the groups numbered from 0 in order of their leaders.
// There can be from one group to one for each item, and none if there are no items.
pub fn History.cut_into(self, group_count: Int) -> List<Int> fails CutProblem {
  if not min(1, @item_count) <= group_count <= @item_count { fail :bad_group_count(group_count) }
  @groups_after(@item_count - group_count)
}

// Like `cut_into`, for the groups that there are before the first step that's above a distance.
pub fn History.cut_at<T: Owned + Ordered>(self, limit: T) -> List<Int> fails CutProblem {
  if is_nan(limit) { fail :nan_limit }
  @groups_after(@steps.find_where(step => step.distance > limit) else @steps.size)
}

fn History.groups_after(self, step_count: Size) -> List<Int> {
  // Going back through the steps, each cluster ends up wherever the one that it's a part of does.
  var ends_in = List.filled_by(@item_count + step_count, cluster => cluster)
  for k in reverse 0..step_count {
    whole = ends_in[@item_count + k]
    ends_in[@steps[k].first] = whole
    ends_in[@steps[k].second] = whole
  }

  number_in_order(ends_in[..@item_count])
}

// Numbers the different clusters from 0, in the order that they first appear.
fn number_in_order(clusters: [Int]) -> List<Int> {
  var numbers = Map<Int, Int>(), groups = List<Int>()
  for cluster in clusters {
    next = numbers.size
    groups.push(numbers.get_or_insert(cluster, next))
  }

  groups
}

// Returns the items in an order, for `Table.reorder`, that has each step's first part directly
// before its second.
pub fn History.order(self) -> List<Int> {
  if @item_count == 0 { return [] }

  // The last cluster to be made has every item. A recursion could be as deep as there are items.
  var items = List<Int>(), waiting: List<Int> = [@item_count + @steps.size - 1]
  while waiting.pop() is some(cluster) {
    if cluster < @item_count {
      items.push(cluster)
    } else {
      step = @steps[cluster - @item_count]
      waiting.extend([step.second, step.first])
    }
  }

  items
}

// Only NaN differs from itself, so this also works for types that have none.
internal fn is_nan<T: Equal>(distance: T) -> Bool { distance != distance }
