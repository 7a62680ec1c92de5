// The clusters that are left and the distances between them, part of the way through a clustering.

// Two clusters' leaders, of which `first` is the lower, and how far apart the clusters are.
pub data Link<T: Owned> { distance: T, first: Size, second: Size }

pub inline fn Link.has(self, item: Int) -> Bool { @first == item or @second == item }

// Whether this link is the closer one, or is as close and has the earlier cell.
pub inline fn Link.comes_before<T: Owned + Ordered>(self, other: Link<T>) -> Bool {
  @distance < other.distance
    or (@distance == other.distance and (@second, @first) < (other.second, other.first))
}

// A cluster's number in the history, and how many items it has.
pub data Cluster { number: Int, size: Int }

// A cluster is kept at its leader, which is its lowest item, so that no cell ever moves.
// `clusters[item]` is the one that an item leads, and is empty if it leads none. An optional would
// slow the search. `rows[second][first]` is the distance between two leaders, and other items'
// cells are ignored.
pub data Triangle<T: Owned> { rows: List<List<T>>, clusters: List<Cluster> }

pub inline fn Triangle.is_leader(self, item: Int) -> Bool { @clusters[item].size > 0 }

// Whether each pair has a cell, and none is NaN, so that any two links can be compared.
pub spec fn Triangle.is_valid<T: Owned + Ordered>(self) -> Bool {
  @clusters.size == @rows.size
    and (every second in 0..@rows.size { @rows[second].size == second })
    and every second in 0..@rows.size {
      every first in 0..second { @rows[second][first] == @rows[second][first] }
    }
}

// Whether these are two leaders, with the lower one first.
pub spec fn Triangle.are_leaders(self, first: Int, second: Int) -> Bool {
  0 <= first < second < @rows.size
    and second < @clusters.size
    and first < @rows[second].size
    and @clusters[first].size > 0
    and @clusters[second].size > 0
}

pub spec fn Triangle.has_link(self, link: Link<T>) -> Bool {
  @are_leaders(link.first, link.second) and identical(link.distance, @rows[link.second][link.first])
}

// Whether there's a link, and these two leaders are farther apart, or as far and in no earlier
// cell.
pub spec fn Triangle.is_no_closer<T: Owned + Ordered>(
  self,
  first: Int,
  second: Int,
  best: Link<T>?,
) -> Bool {
  @are_leaders(first, second)
    and best is some(link)
    and (link.distance < @rows[second][first]
      or (link.distance == @rows[second][first]
        and (link.second < second or (link.second == second and link.first <= first))))
}

// Whether this is what a search of every cell would find.
pub spec fn Triangle.is_closest<T: Owned + Ordered>(self, best: Link<T>?) -> Bool {
  (if best is some(link) { @has_link(link) }) and every second in 0..@rows.size {
    every first in 0..second {
      if @are_leaders(first, second) { @is_no_closer(first, second, best) }
    }
  }
}

// Whether nothing has changed but an item's distances, or its no longer being a leader.
pub spec fn Triangle.differs_only_at(self, before: Triangle<T>, item: Int) -> Bool {
  @rows.size == before.rows.size and every second in 0..@rows.size {
    every first in 0..second {
      if first != item and second != item {
        @are_leaders(first, second) == before.are_leaders(first, second)
          and if @are_leaders(first, second) {
            identical(@rows[second][first], before.rows[second][first])
          }
      }
    }
  }
}

pub inline fn Triangle.distance<T: Owned + Copy>(self, a: Size, b: Size) -> T {
  if a < b { @rows[b][a] } else { @rows[a][b] }
}

pub inline fn Triangle.set_distance(edit self, a: Size, b: Size, take distance: T) {
  if a < b { @rows[b][a] = distance } else { @rows[a][b] = distance }
}
