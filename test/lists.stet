// Sets many short lists on a large table, and then one long list, and checks every value.

import pairtable { Table, pairs }
import ./helpers/timing { within_limit }

type Entries = List<(List<Int>, Int)>

// These are the entries for every so many cells, and each value is its own cell's number.
fn spaced_entries(scores: Table<Int>, first: Int, count: Size, spacing: Int) -> Entries {
  List.filled_by(count, at => {
    cell = (first + at) * spacing
    (scores.members_of(cell) else panic("there's no cell {cell}"), cell)
  })
}

fn check(scores: Table<Int>, count: Int, spacing: Int) {
  for cell, value in scores.cells {
    is_listed = cell % spacing == 0 and cell / spacing < count
    if value != (if is_listed { cell } else { -1 }) { panic("cell {cell} is wrong") }
  }
}

// If a call did anything for each of the table's cells, this would take minutes.
fn set_short_lists() {
  var scores = Table.filled(pairs, 10_000, -1)
  lists = List.filled_by(10_000, at => spaced_entries(scores, at * 10, 10, 499))
  within_limit("10,000 lists of ten", 1s, () => for entries in lists { scores.set_many(entries) })
  check(scores, 100_000, 499)
}

// So would this, if each entry were compared with all the earlier ones.
fn set_long_list() {
  var scores = Table.filled(pairs, 3000, -1)
  entries = spaced_entries(scores, 0, 1_000_000, 4)
  within_limit("a list of a million", 10s, () => scores.set_many(entries))
  check(scores, 1_000_000, 4)
}

fn main() {
  set_short_lists()
  set_long_list()
}
