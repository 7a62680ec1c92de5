// The distances between the clusters that are left, part of the way through a clustering.

// Two clusters' leaders, of which `first` is the lower, and how far apart the clusters are.
pub data Link<T: Owned> { distance: T, first: Size, second: Size }

// A cluster's distances are kept in its leader's cells, so that no cell ever moves.
// `rows[second][first]` is the distance between two leaders, and other items' cells are ignored.
pub data Triangle<T: Owned> { rows: List<List<T>>, is_leader: List<Bool> }

pub inline fn Triangle.distance<T: Owned + Copy>(self, a: Size, b: Size) -> T {
  @rows[max(a, b)][min(a, b)]
}

pub inline fn Triangle.set_distance(edit self, a: Size, b: Size, take distance: T) {
  @rows[max(a, b)][min(a, b)] = distance
}

// Returns the closest two clusters, or none if there aren't two. A tie goes to the first cell.
pub fn Triangle.closest<T: Owned + Copy + Ordered>(self) -> Link<T>? {
  var best: Link<T>? = none
  for second, row in @rows {
    for first, distance in row {
      if not @is_leader[first] or not @is_leader[second] { continue }
      if best is some(link) and link.distance <= distance { continue }
      best = Link { distance, first, second }
    }
  }

  best
}
