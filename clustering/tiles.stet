// Keeps track of the closest two clusters, so that a step needn't search every cell.
//
// The triangle is covered with square tiles, each of which knows its closest link. Those are
// covered with larger tiles in turn, up to one that covers everything. A step changes the rows and
// columns of two items, so only the tiles that those cross are searched again.
//
// So no distances can make a step slow. They could if each row just remembered its nearest cluster:
// where many rows have the same one, they may all have to be searched again at every step.

part proofs/tiles

import ./triangle { Link, Triangle }

// A tile covers this many rows and columns of the level below. Wider ones take less memory, and
// longer to search.
const width = 8

// `grid[row][column]` is a tile's closest link, if it has any. Only the lower triangle is kept.
type Grid<T: Owned> = List<List<Link<T>?>>

// The first level covers the triangle's cells, and the last has one tile at most.
pub type Tiles<T: Owned> { levels: List<Grid<T>> }

pub fn Tiles.new<T: Owned + Copy + Ordered>(triangle: Triangle<T>) -> Tiles<T> {
  proved require triangle.is_valid()
  claim result.are_up_to_date(triangle)

  var tiles = Tiles<T> { levels: [] }, size = triangle.rows.size
  loop {
    // Each level is made from the finished one below it.
    invariant tiles.are_right_below(triangle, tiles.levels.size)
    invariant size == line_count(triangle.rows.size, tiles.levels.size)
    decreases size

    size = size.ceil_div(width)
    level = tiles.levels.size
    var grid = Grid<T>()
    for row in 0..size {
      // The prover can find this by itself, but it takes a long search, which importers repeat.
      invariant grid.size == row and every done in 0..row {
        is_right_row(grid[done], triangle, level + 1, done) and grid[done].size == done + 1
      }

      var links = List<Link<T>?>()
      for column in 0..row + 1 {
        invariant links.size == column and is_right_row(links, triangle, level + 1, row)

        links.push(tiles.search(triangle, level, row, column))
      }

      grid.push(links)
    }

    tiles.levels.push(grid)
    if size <= 1 { return tiles }
  }
}

// Returns the closest two clusters, or none if there aren't two. A tie goes to the first cell.
pub fn Tiles.closest<T: Owned + Copy + Ordered>(
  self,
  triangle: ProofOnly<Triangle<T>>,
) -> Link<T>? {
  proved require @are_up_to_date(triangle)
  claim triangle.is_closest(result)

  prove every item in 0..triangle.rows.size {
    line_of(item, @levels.size) == 0 and @levels[@levels.size - 1].size == 1
  } by {
    line_exists(item, triangle.rows.size, @levels.size)
  }

  top = @levels[@levels.size - 1]
  if top.is_empty() { none } else { top[0][0] }
}

// Catches up with a change to one item's distances, or with its no longer being a leader.
// `before` is the triangle as it was, which only the proof needs.
pub fn Tiles.update<T: Owned + Copy + Ordered>(
  edit self,
  triangle: Triangle<T>,
  item: Size,
  before: ProofOnly<Triangle<T>>,
) {
  proved require triangle.is_valid() and item < triangle.rows.size
  proved require before.is_valid()
    and @are_up_to_date(before)
    and triangle.differs_only_at(before, item)
  claim @are_up_to_date(triangle)

  spec was = @levels
  is_gone = not triangle.is_leader(item)
  var line = item
  for level in 0..@levels.size {
    // The levels below have caught up, and the rest are still right for `before`.
    invariant @are_right_below(triangle, level)
    invariant @levels.size == was.size and line == line_of(item, level)
    invariant every above in level..was.size { identical(@levels[above], was[above]) }

    line /= width
    prove is_right_grid(@levels[level], before, level + 1)
    proof line_exists(item, triangle.rows.size, level + 1)
    proof other_tiles_are_unchanged(@levels[level], triangle, before, item, level + 1)
    for other in 0..@levels[level].size {
      invariant every r in 0..@levels[level].size {
        every c in 0..r + 1 {
          if (r == line and c >= other) or (c == line and r >= other) {
            identical(@levels[level][r][c], was[level][r][c])
          } else {
            is_closest_in(@levels[level][r][c], triangle, level + 1, r, c)
          }
        }
      }

      (row, column) = (max(line, other), min(line, other))
      prove is_closest_in(@levels[level][row][column], before, level + 1, row, column)

      // Losing some links only matters to a tile if its closest is one of them.
      if is_gone and not (@levels[level][row][column] is some(link) and link.has(item)) {
        proof losing_links_changes_nothing(
          @levels[level][row][column],
          triangle,
          before,
          item,
          level + 1,
          row,
          column,
        )
        continue
      }

      @levels[level][row][column] = @search(triangle, level, row, column)
    }
  }
}

// Finds a tile's closest link, from the level below it.
fn Tiles.search<T: Owned + Copy + Ordered>(
  self,
  triangle: Triangle<T>,
  level: Size,
  row: Size,
  column: Size,
) -> Link<T>? {
  proved require triangle.is_valid() and level <= @levels.size
  proved require level == 0 or is_right_grid(@levels[level - 1], triangle, level)
  claim is_closest_in(result, triangle, level + 1, row, column)

  if level == 0 {
    search_cells(triangle, row, column)
  } else {
    best = search_tiles(@levels[level - 1], row, column)
    proof closest_of_tiles_is_closest(best, @levels[level - 1], triangle, level, row, column)
    best
  }
}

fn search_cells<T: Owned + Copy + Ordered>(
  triangle: Triangle<T>,
  row: Size,
  column: Size,
) -> Link<T>? {
  proved require triangle.is_valid()
  claim is_closest_in(result, triangle, 1, row, column)

  var best: Link<T>? = none
  for second in row * width..min((row + 1) * width, triangle.rows.size) {
    if not triangle.is_leader(second) { continue }

    // This is the whole row. Giving its size spares the inner loop a bounds check.
    cells = triangle.rows[second][..second]
    for first in column * width..min((column + 1) * width, second) {
      invariant is_closest_so_far(best, triangle, row, column, second, first)

      if not triangle.is_leader(first) { continue }

      // The cells are read in order, so the first of several equal ones stays.
      distance = cells[first]
      if best is some(link) and link.distance <= distance { continue }
      best = Link { distance, first, second }
    }
  }

  best
}

fn search_tiles<T: Owned + Copy + Ordered>(below: Grid<T>, row: Size, column: Size) -> Link<T>? {
  proved require is_comparable(below)
  claim leads_so_far(result, below, row, column, below.size, 0)

  var best: Link<T>? = none
  for inner_row in row * width..min((row + 1) * width, below.size) {
    for inner_column in column * width..min((column + 1) * width, inner_row + 1) {
      invariant leads_so_far(best, below, row, column, inner_row, inner_column)

      link = below[inner_row][inner_column] else continue
      if best is some(leading) and not link.comes_before(leading) { continue }
      best = link
    }
  }

  best
}
