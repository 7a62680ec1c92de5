// Keeps track of the closest two clusters, so that a step needn't search every cell.
//
// The triangle is covered with square tiles, each of which knows its closest link. Those are
// covered with larger tiles in turn, up to one that covers everything. A step changes the rows and
// columns of two items, so only the tiles that those cross are searched again.
//
// That takes the same time whatever the distances are. Remembering each row's nearest cluster
// doesn't: if many rows have the same one, they may all have to be searched again at every step.

import ./triangle { Link, Triangle }

// A tile covers this many rows and columns of the level below. Wider ones take less memory, and
// longer to search.
const width = 8

// `grid[row][column]` is a tile's closest link, if it has any. Only the lower triangle is kept.
type Grid<T: Owned> = List<List<Link<T>?>>

// The first level covers the triangle's cells, and the last has one tile at most.
pub type Tiles<T: Owned> { levels: List<Grid<T>> }

pub fn Tiles.new<T: Owned + Copy + Ordered>(triangle: Triangle<T>) -> Tiles<T> {
  var tiles = Tiles<T> { levels: [] }, size = triangle.rows.size
  loop {
    size = size.ceil_div(width)
    level = tiles.levels.size
    tiles.levels.push(List.filled_by(size, row => {
      List.filled_by(row + 1, column => tiles.search(triangle, level, row, column))
    }))

    if size <= 1 { return tiles }
  }
}

// Returns the closest two clusters, or none if there aren't two. A tie goes to the first cell.
pub fn Tiles.closest<T: Owned + Copy>(self) -> Link<T>? {
  top = @levels[@levels.size - 1]
  if top.is_empty() { none } else { top[0][0] }
}

// Catches up with a change to one item's distances, or with its no longer being a leader.
pub fn Tiles.update<T: Owned + Copy + Ordered>(edit self, triangle: Triangle<T>, item: Size) {
  is_gone = not triangle.is_leader[item]
  var line = item
  for level in 0..@levels.size {
    line /= width
    for other in 0..@levels[level].size {
      (row, column) = (max(line, other), min(line, other))

      // Losing some links only matters to a tile if its closest is one of them.
      if is_gone and not (@levels[level][row][column] is some(link) and link.has(item)) { continue }
      @levels[level][row][column] = @search(triangle, level, row, column)
    }
  }
}

// Finds a tile's closest link, from the level below it.
fn Tiles.search<T: Owned + Copy + Ordered>(
  self,
  triangle: Triangle<T>,
  level: Size,
  row: Size,
  column: Size,
) -> Link<T>? {
  if level == 0 {
    search_cells(triangle, row, column)
  } else {
    search_tiles(@levels[level - 1], row, column)
  }
}

fn search_cells<T: Owned + Copy + Ordered>(
  triangle: Triangle<T>,
  row: Size,
  column: Size,
) -> Link<T>? {
  var best: Link<T>? = none
  for second in row * width..min((row + 1) * width, triangle.rows.size) {
    if not triangle.is_leader[second] { continue }
    cells = triangle.rows[second]
    for first in column * width..min((column + 1) * width, second) {
      if not triangle.is_leader[first] { continue }

      // The cells are read in order, so the first of several equal ones stays.
      distance = cells[first]
      if best is some(link) and link.distance <= distance { continue }
      best = Link { distance, first, second }
    }
  }

  best
}

fn search_tiles<T: Owned + Copy + Ordered>(below: Grid<T>, row: Size, column: Size) -> Link<T>? {
  var best: Link<T>? = none
  for inner_row in row * width..min((row + 1) * width, below.size) {
    for inner_column in column * width..min((column + 1) * width, inner_row + 1) {
      link = below[inner_row][inner_column] else continue
      if best is some(leading) and not link.comes_before(leading) { continue }
      best = link
    }
  }

  best
}
