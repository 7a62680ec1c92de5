// Why each tile knows the closest link of the cells that it covers.

part of tiles

// The row or column that an item's cells are in, under so many levels of tiles.
spec fn line_of(item: Int, depth: Int) -> Int {
  decreases max(depth, 0)
  claim if item >= 0 { 0 <= result <= item }

  if depth <= 0 { item } else { line_of(item, depth - 1) / width }
}

spec fn line_count(item_count: Int, depth: Int) -> Int {
  decreases max(depth, 0)
  claim if item_count >= 0 { 0 <= result <= item_count }

  if depth <= 0 { item_count } else { (line_count(item_count, depth - 1) + width - 1) / width }
}

// Whether this is what a search of all the cells under a tile would find.
spec fn is_closest_in<T: Owned + Ordered>(
  best: Link<T>?,
  triangle: Triangle<T>,
  depth: Int,
  row: Int,
  column: Int,
) -> Bool {
  (if best is some(link) {
    triangle.has_link(link)
      and line_of(link.second, depth) == row
      and line_of(link.first, depth) == column
  })
    and every second in 0..triangle.rows.size {
      every first in 0..second {
        if triangle.are_leaders(first, second)
            and line_of(second, depth) == row
            and line_of(first, depth) == column {
          triangle.is_no_closer(first, second, best)
        }
      }
    }
}

spec fn is_right_row<T: Owned + Ordered>(
  links: [Link<T>?],
  triangle: Triangle<T>,
  depth: Int,
  row: Int,
) -> Bool {
  every column in 0..links.size { is_closest_in(links[column], triangle, depth, row, column) }
}

spec fn has_shape<T: Owned>(grid: Grid<T>, item_count: Int, depth: Int) -> Bool {
  grid.size == line_count(item_count, depth)
    and every row in 0..grid.size { grid[row].size == row + 1 }
}

spec fn is_right_grid<T: Owned + Ordered>(
  grid: Grid<T>,
  triangle: Triangle<T>,
  depth: Int,
) -> Bool {
  has_shape(grid, triangle.rows.size, depth) and every row in 0..grid.size {
    every column in 0..row + 1 {
      is_closest_in(grid[row][column], triangle, depth, row, column)
    }
  }
}

spec fn Tiles.are_right_below<T: Owned + Ordered>(self, triangle: Triangle<T>, end: Int) -> Bool {
  end <= @levels.size
    and every level in 0..end { is_right_grid(@levels[level], triangle, level + 1) }
}

pub spec fn Tiles.are_up_to_date<T: Owned + Ordered>(self, triangle: Triangle<T>) -> Bool {
  @levels.size > 0
    and line_count(triangle.rows.size, @levels.size) <= 1
    and @are_right_below(triangle, @levels.size)
}

// Whether this is the closest of the cells that a first-level tile has before a given one.
spec fn is_closest_so_far<T: Owned + Ordered>(
  best: Link<T>?,
  triangle: Triangle<T>,
  row: Int,
  column: Int,
  next_second: Int,
  next_first: Int,
) -> Bool {
  (if best is some(link) {
    triangle.has_link(link)
      and link.second / width == row
      and link.first / width == column
      and (link.second < next_second or (link.second == next_second and link.first < next_first))
  })
    and every second in 0..triangle.rows.size {
      every first in 0..second {
        if triangle.are_leaders(first, second)
            and second / width == row
            and first / width == column
            and (second < next_second or (second == next_second and first < next_first)) {
          triangle.is_no_closer(first, second, best)
        }
      }
    }
}

spec fn is_comparable<T: Owned + Ordered>(grid: Grid<T>) -> Bool {
  (every row in 0..grid.size { grid[row].size == row + 1 }) and every row in 0..grid.size {
    every column in 0..row + 1 {
      if grid[row][column] is some(link) { link.distance == link.distance }
    }
  }
}

// Whether this is the closest link of the smaller tiles that a tile has before a given one.
spec fn leads_so_far<T: Owned + Ordered>(
  best: Link<T>?,
  below: Grid<T>,
  row: Int,
  column: Int,
  next_row: Int,
  next_column: Int,
) -> Bool {
  (best is none or any r in 0..below.size {
    any c in 0..below[r].size {
      r / width == row and c / width == column and identical(below[r][c], best)
    }
  })
    and every r in 0..below.size {
      every c in 0..below[r].size {
        if r / width == row
            and c / width == column
            and (r < next_row or (r == next_row and c < next_column))
            and below[r][c] is some(link) {
          best is some(leading) and not link.comes_before(leading)
        }
      }
    }
}

proof fn line_exists(item: Int, item_count: Int, depth: Int) {
  require 0 <= item < item_count
  claim line_of(item, depth) < line_count(item_count, depth)
}

proof fn lines_are_in_order(first: Int, second: Int, depth: Int) {
  require 0 <= first <= second
  claim line_of(first, depth) <= line_of(second, depth)
}

proof fn closest_of_tiles_is_closest<T: Owned + Ordered>(
  best: Link<T>?,
  below: Grid<T>,
  triangle: Triangle<T>,
  depth: Int,
  row: Int,
  column: Int,
) {
  require depth >= 0, triangle.is_valid(), is_right_grid(below, triangle, depth)
  require leads_so_far(best, below, row, column, below.size, 0)
  claim is_closest_in(best, triangle, depth + 1, row, column)

  prove every second in 0..triangle.rows.size {
    every first in 0..second {
      if triangle.are_leaders(first, second)
          and line_of(second, depth + 1) == row
          and line_of(first, depth + 1) == column {
        triangle.is_no_closer(first, second, best)
      }
    }
  } by {
    line_exists(second, triangle.rows.size, depth)
    lines_are_in_order(first, second, depth)
    prove triangle.is_no_closer(first, second, below[line_of(second, depth)][line_of(first, depth)])
  }
}

proof fn other_tiles_are_unchanged<T: Owned + Ordered>(
  grid: Grid<T>,
  triangle: Triangle<T>,
  before: Triangle<T>,
  item: Int,
  depth: Int,
) {
  require is_right_grid(grid, before, depth), triangle.differs_only_at(before, item)
  claim every row in 0..grid.size {
    every column in 0..row + 1 {
      if row != line_of(item, depth) and column != line_of(item, depth) {
        is_closest_in(grid[row][column], triangle, depth, row, column)
      }
    }
  }
}

proof fn losing_links_changes_nothing<T: Owned + Ordered>(
  best: Link<T>?,
  triangle: Triangle<T>,
  before: Triangle<T>,
  item: Int,
  depth: Int,
  row: Int,
  column: Int,
) {
  require is_closest_in(best, before, depth, row, column), triangle.differs_only_at(before, item)
  require 0 <= item < triangle.clusters.size, not triangle.is_leader(item)
  require not (best is some(link) and link.has(item))
  claim is_closest_in(best, triangle, depth, row, column)
}
