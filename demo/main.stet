// Clusters some cities by road distance. A cluster's distance to another is the mean of the
// distances between their cities.

import pairtable { Mismatch, Table }

const cities: List<Text> = ["Amsterdam", "Brussels", "Lyon", "Milan", "Paris"]

// Kilometers from the row's city to the column's. Two of the routes are longer one way.
const routes: List<List<F64>> = [
  [0.0, 210.0, 920.0, 1080.0, 500.0],
  [210.0, 0.0, 730.0, 900.0, 316.0],
  [920.0, 730.0, 0.0, 440.0, 470.0],
  [1080.0, 900.0, 460.0, 0.0, 850.0],
  [500.0, 304.0, 470.0, 850.0, 0.0],
]

fn mean_of_both_ways(route: Mismatch, there: F64, back: F64) -> F64 {
  Console.print("{cities[route.row]} to {cities[route.column]} is {there} km, and {back} km back")
  (there + back) / 2.0
}

fn print_groups(title: Str, groups: [Int]) {
  var names = Map<Int, List<Text>>()
  for city, group in groups { names.get_or_insert(group, []).push(cities[city]) }
  Console.print("{title}: {names.map((_, group) => group.join(", ")).join(" | ")}")
}

fn main() {
  distances = Table.from_square_reconciled(routes, :drop_diagonal, mean_of_both_ways)
  history = distances.cluster_mean()

  // Each step makes the cluster with the next number, so its name goes at the end.
  var names = copy cities
  for step in history.steps {
    (first, second) = (names[step.first], names[step.second])
    Console.print("{step.distance.to_fixed(0)} km: {first} + {second}")
    names.push("({first}, {second})")
  }

  print_groups("Two groups", history.cut_into(2))
  print_groups("Cut at 420 km", history.cut_at(420.0))
}
