// Setting many cells from one list.

import pairtable { BadEntry, EntryProblem, Miscount, Table, pairs, pairs_with_repeats, triples }
import random
import ./model { all_groups, small_shapes }

type Entries = List<(List<Int>, Int)>

fn four_items() -> Table<Int> { Table.from_cells(pairs, 4, [1, 2, 3, 4, 5, 6]) }

test "a list replaces its groups' values, and no others" {
  var scores = four_items()
  scores.set_many([([1, 3], 50), ([0, 1], 10)])
  expect scores.cells == [10, 2, 3, 4, 50, 6]
}

test "an empty list changes nothing, even in a table with no items" {
  before = each(four_items(), Table<Int>.new(pairs))
  var scores = copy before
  scores.set_many([])
  expect scores == before
}

test "a list can set a table with repeats" {
  var scores = Table<Int>.from_cells(pairs_with_repeats, 3, [1, 2, 3, 4, 5, 6])
  scores.set_many([([2, 2], 60), ([0, 2], 40)])
  expect scores.cells == [1, 2, 3, 40, 5, 60]
}

test "a list can set triples of texts" {
  var notes = Table<Text>.from_cells(triples, 4, ["a", "b", "c", "d"])
  notes.set_many([([0, 2, 3], "x"), ([0, 1, 2], "y")])
  expect notes.cells == ["y", "b", "x", "d"]
}

// Checks that the list is refused at this entry, and that none of it is set.
fn check_refused(entries: Entries, position: Int, problem: EntryProblem) {
  var scores = four_items()
  expect scores.set_many(entries) fails BadEntry(bad) and bad == BadEntry { position, problem }
  expect scores == four_items()
}

test "an entry is refused for the reason that setting it alone gives" {
  check_refused([([0, 4], 9), ([1, 1], 9)], 0, :refused(:no_such_item(4)))
  check_refused([([1, 1], 9)], 0, :refused(:repeated_item(1)))
  check_refused([([0, 1, 2], 9)], 0, :refused(:wrong_count(Miscount { expected: 2, given: 3 })))
}

test "a group that's listed twice is refused, whatever its value and its members' order" {
  again: (List<Int>, Int) = (each([0, 1], [1, 0]), each(7, 1))
  check_refused([([2, 3], 6), ([0, 1], 1), ([0, 2], 2), again, ([0, 9], 7)], 3, :already_listed(1))
}

test "the entries before a bad one aren't set" {
  check_refused([([0, 1], 10), ([1, 3], 50), ([-1, 2], 9)], 2, :refused(:no_such_item(-1)))
  check_refused([([0, 1], 10), ([1, 3], 50), ([3, 1], 9)], 2, :already_listed(1))
}

expect "{BadEntry { position: 0, problem: :refused(:no_such_item(4)) }}"
  == "can't set entry 0: there's no item 4"

expect "{BadEntry { position: 3, problem: :already_listed(1) }}"
  == "can't set entry 3: entry 1 has already listed its group"

// Sets the entries one by one, and looks back through the list for each one's group.
fn set_by_hand(original: Table<Int>, entries: Entries) -> Table<Int> {
  var scores = copy original
  for position, (members, value) in entries {
    scores.set(members, value) catch problem {
      fail BadEntry { position, problem: :refused(problem) }
    }

    if entries[..position].find_where(entry => entry.0.sorted() == members.sorted()) is some(at) {
      fail BadEntry { position, problem: :already_listed(at) }
    }
  }

  scores
}

test "generated lists are set or refused as they would be by hand" (seed: u64) {
  var rng = random.new(seed)
  shape = each(small_shapes())
  groups = all_groups(shape, 6)
  original = Table.from_cells(shape, 6, List.filled_by(groups.size, cell => cell))
  entries = List.filled_by(rng.below(8), position => {
    var members = copy groups[rng.below(groups.size)]
    if rng.below(8) == 0 {
      members = List.filled_by(rng.below(6), _ => rng.below(8) - 1)
    }

    rng.shuffle(edit members)
    (members, 1000 + position)
  })

  var scores = copy original
  expected = set_by_hand(original, entries) catch BadEntry(first_bad) {
    expect scores.set_many(entries) fails BadEntry(bad) and bad == first_bad
    expect scores == original
    return
  }

  scores.set_many(entries)
  expect scores == expected
}
