// Clusters some cities by road distance. It keeps merging the two closest clusters, and a cluster's
// distance to another is the mean of the distances between their cities.

import pairtable { Mismatch, Table }

const cities: List<Text> = ["Amsterdam", "Brussels", "Lyon", "Milan", "Paris"]

// Kilometers from the row's city to the column's. Two of the routes are longer one way.
const routes: List<List<F64>> = [
  [0.0, 210.0, 920.0, 1080.0, 500.0],
  [210.0, 0.0, 730.0, 900.0, 316.0],
  [920.0, 730.0, 0.0, 440.0, 470.0],
  [1080.0, 900.0, 460.0, 0.0, 850.0],
  [500.0, 304.0, 470.0, 850.0, 0.0],
]

data Cluster { name: Text, size: F64 }

fn mean_of_both_ways(route: Mismatch, there: F64, back: F64) -> F64 {
  Console.print("{cities[route.row]} to {cities[route.column]} is {there} km, and {back} km back")
  (there + back) / 2.0
}

fn main() {
  var distances = Table.from_square_reconciled(routes, :drop_diagonal, mean_of_both_ways)
  var clusters = cities.map(name => Cluster { name, size: 1.0 })

  while distances.cells.find_min_by(km => km) is some(closest) {
    members = distances.members_of(closest) else panic("the cell was just found")
    (kept, dropped) = (members[0], members[1])
    (a, b) = (clusters[kept], clusters[dropped])
    Console.print("{distances.cells[closest].to_fixed(0)} km: {a.name} + {b.name}")

    size = a.size + b.size
    distances.merge_items(kept, dropped, (_, km) => (km[0] * a.size + km[1] * b.size) / size)

    // The table only knows items by their numbers, so the list gets the same changes.
    clusters[kept] = Cluster { name: "({a.name}, {b.name})", size }
    clusters.remove(dropped)
  }
}
