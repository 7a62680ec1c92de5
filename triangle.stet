// The distances between the clusters that are left, part of the way through a clustering.

// Two clusters' leaders, of which `first` is the lower, and how far apart the clusters are.
pub data Link<T: Owned> { distance: T, first: Size, second: Size }

pub inline fn Link.has(self, item: Int) -> Bool { @first == item or @second == item }

// Whether this link is the closer one, or is as close and has the earlier cell.
pub inline fn Link.comes_before<T: Owned + Ordered>(self, other: Link<T>) -> Bool {
  @distance < other.distance
    or (@distance == other.distance and (@second, @first) < (other.second, other.first))
}

// A cluster's distances are kept in its leader's cells, so that no cell ever moves.
// `rows[second][first]` is the distance between two leaders, and other items' cells are ignored.
pub data Triangle<T: Owned> { rows: List<List<T>>, is_leader: List<Bool> }

pub inline fn Triangle.distance<T: Owned + Copy>(self, a: Size, b: Size) -> T {
  @rows[max(a, b)][min(a, b)]
}

pub inline fn Triangle.set_distance(edit self, a: Size, b: Size, take distance: T) {
  @rows[max(a, b)][min(a, b)] = distance
}
