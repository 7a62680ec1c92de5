// The rules that README.md lists under "Clusters and cuts".

part of proved

// Every table of pairs of whole numbers can be clustered by nearest and by farthest.
pub fn any_whole_numbers_can_be_clustered(table: Table<Int>) -> (History<Int>, History<Int>) {
  claim never panics
  claim terminates
  claim succeeds == (table.shape().group_size == 2)

  (table.cluster_nearest(), table.cluster_farthest())
}

// A cut gives each item one group, and a cut into fewer groups never splits a group of a finer one.
pub fn coarser_cut_splits_no_group(
  history: History<Int>,
  more: Int,
  fewer: Int,
  i: Size,
  j: Size,
) -> (List<Int>, List<Int>) {
  require fewer <= more, i < j < history.item_count
  claim never panics
  claim terminates
  claim if succeeds {
    result.0.size == history.item_count
      and result.1.size == history.item_count
      and if result.0[i] == result.0[j] { result.1[i] == result.1[j] }
  }

  (finer, coarser) = (history.cut_into(more), history.cut_into(fewer))
  proof {
    steps_add_up(history, i, 0, history.item_count - more, history.item_count - fewer)
    steps_add_up(history, j, 0, history.item_count - more, history.item_count - fewer)
  }

  (finer, coarser)
}
