// Checks which calls a callback gets: each one once, in order, and none after it has failed.

import pairtable { Diagonal, Gap, Mismatch, Table, pairs }
import ./model { all_groups, labeled, small_shapes }

// Says which call failed, to show that the caller gets the callback's own failure.
data Stopped { call: Int }

type Recorder { calls: List<List<Int>> = [], failing_call: Int }

// Returns the call's arguments, as a value to store.
fn Recorder.record(edit self, arguments: [Int]) -> List<Int> fails Stopped {
  @calls.push(arguments)
  if @calls.size - 1 == @failing_call { fail Stopped { call: @failing_call } }
  arguments
}

// Records a visit to a cell of a labeled table.
fn Recorder.visit(edit self, members: [Int], label: [Int]) fails Stopped {
  expect label == members
  _ = @record(members)
}

// Runs an action with a callback that fails at each call in turn, and then with one that doesn't.
fn check_calls<E>(expected: [List<Int>], action: fn(edit Recorder) fails Stopped | E) {
  for failing_call in 0..expected.size {
    var recorder = Recorder { failing_call }
    expect action(edit recorder) fails Stopped { call } and call == failing_call
    expect recorder.calls == expected[..=failing_call]
  }

  var recorder = Recorder { failing_call: -1 }
  expect action(edit recorder) succeeds
  expect recorder.calls == expected
}

test "filling a table asks for each cell once, in order, until that fails" {
  shape = each(small_shapes())
  item_count = each(0..6)
  check_calls(all_groups(shape, item_count), (edit recorder) => {
    _ = Table.filled_by(shape, item_count, members => recorder.record(members))
  })
}

test "adding an item asks for each new cell once, in order, and a failure changes nothing" {
  shape = each(small_shapes())
  item = each(0..5)
  var labels = labeled(shape, item)
  check_calls(all_groups(shape, item + 1).filter(group => group.has(item)), (edit recorder) => {
    expect labels == labeled(shape, item)
    labels.add_item(members => recorder.record(members))
  })

  expect labels == labeled(shape, item + 1)
}

test "a visit reaches each cell once, in order, until the visitor fails" {
  shape = each(small_shapes())
  labels = labeled(shape, 5)
  groups = all_groups(shape, 5)
  check_calls(groups, (edit recorder) => {
    labels.each((members, label) => recorder.visit(members, label))
  })

  for item in 0..5 {
    check_calls(groups.filter(group => group.has(item)), (edit recorder) => {
      labels.each_with(item, (members, label) => recorder.visit(members, label))
    })
  }
}

test "a merge asks for each of the merged item's cells once, and a failure changes nothing" {
  shape = each(small_shapes())
  (kept, dropped) = each((0, 1), (1, 3), (4, 0))
  gap = each(Gap.all)
  var labels = labeled(shape, 5)
  expected = all_groups(shape, 5)
    .filter(group => group.has(kept) and not group.has(dropped))
    .map(group => group.filter(member => member != kept))
  check_calls(expected, (edit recorder) => {
    expect labels == labeled(shape, 5)
    labels.merge_items(kept, dropped, (others, _) => recorder.record(others), gap)
  })
}

test "an import asks about each mismatch once, row by row, until that fails" {
  diagonal = each(Diagonal.all)

  // Only item 2's row matches its column.
  rows = List.filled_by(5, row => List.filled_by(5, column => {
    List.filled(1, if row == 2 or column == 2 { 0 } else { row })
  }))

  check_calls([[0, 1], [0, 3], [0, 4], [1, 3], [1, 4], [3, 4]], (edit recorder) => {
    _ = Table.from_square_reconciled(rows, diagonal, (at, _, _) => {
      recorder.record([at.row, at.column])
    })
  })
}

test "a clustering asks its rule until that fails, and the table is as it was" {
  distances = Table<Int>.from_cells(pairs, 4, [4, 6, 8, 9, 7, 5])
  check_calls([[6, 8, 4, 1, 1, 1], [9, 7, 4, 1, 1, 1], [3, 5, 2, 2, 1, 1]], (edit recorder) => {
    _ = distances.cluster_by((x, y, d, a, b, c) => {
      _ = recorder.record([x, y, d, a, b, c])
      min(x, y) - d
    })
  })

  expect distances.cells == [4, 6, 8, 9, 7, 5]
}
