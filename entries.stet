// Sets many cells from one list, whose entries each have a group's members and a value.

part of pairtable

// The first entry of a list that can't be set. Positions are counted from 0.
pub data BadEntry { position: Int, problem: EntryProblem }

// `refused` has the reason that `set` gives for the entry, and `already_listed` has the position of
// the earlier entry for the same group.
pub type EntryProblem = refused(Problem) | already_listed(Int)

BadEntry is Shown {
  fn text(self) -> Text { "can't set entry {@position}: {@problem}" }
}

EntryProblem is Shown {
  fn text(self) -> Text {
    match self {
      :refused(problem) => "{problem}"
      :already_listed(earlier) => "entry {earlier} has already listed its group"
    }
  }
}

// Replaces the value of each listed group. It fails at the first entry that `set` would refuse, or
// whose group was listed before, and then it sets nothing.
pub fn Table.set_many(edit self, take entries: List<(List<Int>, T)>) fails BadEntry {
  cells = listed_cells(@numbering, entries)
  for position, (_, value) in take entries { @cells[cells[position]] = value }
}

// Returns each entry's cell, or fails at the first bad entry.
fn listed_cells<T: Owned>(layout: Numbering, entries: [(List<Int>, T)]) -> List<Size>
    fails BadEntry {
  // Groups are told apart by their cells, since their members can be in any order.
  var cells = List<Size>(), positions = Map<Size, Int>()
  for position, (members, _) in entries {
    cell = layout.cell_of(members) catch problem {
      fail BadEntry { position, problem: :refused(problem) }
    }

    if positions.get(cell) is some(earlier) {
      fail BadEntry { position, problem: :already_listed(earlier) }
    }

    positions[cell] = position
    cells.push(cell)
  }

  cells
}
