// Sets many cells from one list, whose entries each have a group's members and a value.

part of pairtable

// The first entry of a list that can't be set. Positions are counted from 0.
pub data BadEntry { position: Int, problem: EntryProblem }

// `refused` has the reason that `set` gives for the entry, and `already_listed` has the position of
// the earlier entry for the same group.
pub type EntryProblem = refused(Problem) | already_listed(Int)

BadEntry is Shown {
  fn text(self) -> Text { "can't set entry {@position}: {@problem}" }
}

EntryProblem is Shown {
  fn text(self) -> Text {
    match self {
      :refused(problem) => "{problem}"
      :already_listed(earlier) => "entry {earlier} has already listed its group"
    }
  }
}

// Replaces the value of each listed group. It fails at the first entry that `set` would refuse, or
// whose group was listed before, and then it sets nothing.
pub fn Table.set_many(edit self, take entries: List<(List<Int>, T)>) fails BadEntry {
  claim succeeds == are_good_before(@numbering, old entries, old entries.size)
  claim if fails BadEntry(bad) { bad.is_first_in(@numbering, old entries) }
  claim @numbering == old @numbering
  claim if succeeds {
    @has_set_before(old self, old entries, old entries.size)
  } else {
    identical(self, old self)
  }

  cells = listed_cells(@numbering, entries)
  for position, (_, value) in take entries {
    invariant @numbering == old @numbering and @has_set_before(old self, old entries, position)

    @cells[cells[position]] = value
  }
}

// Returns each entry's cell, or fails at the first bad entry.
fn listed_cells<T: Owned>(numbering: Numbering, entries: [(List<Int>, T)]) -> List<Size>
    fails BadEntry {
  claim succeeds == are_good_before(numbering, entries, entries.size)
  claim if fails BadEntry(bad) { bad.is_first_in(numbering, entries) }
  claim if succeeds {
    result.size == entries.size
      and every at, cell in result { numbering.find_cell(entries[at].0) == cell }
  }

  // Groups are told apart by their cells, since their members can be in any order.
  var cells = List<Size>(), positions = Map<Size, Int>()
  for position, (members, _) in entries {
    invariant cells.size == position and are_good_before(numbering, entries, position)
    invariant every at, cell in cells {
      numbering.find_cell(entries[at].0) == cell and positions.get(cell) == at
    }

    invariant every cell, at in positions { cells.get(at) == cell }

    cell = numbering.cell_of(members) catch problem {
      fail BadEntry { position, problem: :refused(problem) }
    }

    if positions.get(cell) is some(earlier) {
      fail BadEntry { position, problem: :already_listed(earlier) }
    }

    positions[cell] = position
    cells.push(cell)
  }

  cells
}

// Whether each entry before `end` has a cell, and no two have the same one.
pub spec fn are_good_before<T: Owned>(
  numbering: Numbering,
  entries: [(List<Int>, T)],
  end: Int,
) -> Bool {
  0 <= end <= entries.size and every at in 0..end {
    numbering.has_cell(entries[at].0) and every earlier in 0..at {
      numbering.find_cell(entries[earlier].0) != numbering.find_cell(entries[at].0)
    }
  }
}

// Whether this is the first bad entry, and its problem is true of it.
pub spec fn BadEntry.is_first_in<T: Owned>(
  self,
  numbering: Numbering,
  entries: [(List<Int>, T)],
) -> Bool {
  @position < entries.size and are_good_before(numbering, entries, @position) and match @problem {
    :refused(problem) =>
      numbering.cell_of(entries[@position].0) fails Problem(reason) and reason == problem
    :already_listed(earlier) => 0 <= earlier < @position
      and numbering.find_cell(entries[earlier].0) == numbering.find_cell(entries[@position].0)
  }
}

// Whether each entry before `end` has its value, and every other cell has the one that it had.
pub spec fn Table.has_set_before(
  self,
  before: Table<T>,
  entries: [(List<Int>, T)],
  end: Int,
) -> Bool {
  end <= entries.size
    and (every at in 0..end { identical(@get(entries[at].0), some(entries[at].1)) })
    and every cell, value in @cells {
      identical(some(value), before.get_cell(cell))
        or any at in 0..end { @numbering.find_cell(entries[at].0) == cell }
    }
}
