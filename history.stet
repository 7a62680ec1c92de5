// The record of a clustering.

// The joining of two clusters, of which `first` has the lower leader. `size` counts both's items.
pub data Step<T: Owned> { first: Int, second: Int, distance: T, size: Int }

// The items are the clusters `0..item_count`, and step k makes cluster `item_count + k`.
pub type History<T: Owned> { pub readonly item_count: Size, pub readonly steps: List<Step<T>> }

History is Equal

internal fn History.new(item_count: Size, take steps: List<Step<T>>) -> History<T> {
  History { item_count, steps }
}
