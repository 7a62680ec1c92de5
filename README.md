# pairtable
A Stet package that stores one value for each unordered pair, triple or larger group of items, such as distances, correlations or compatibility scores. The values are packed in one list, so pairs take half the room of a square. Items are numbered from 0, and you can add, remove, reorder, merge and cluster them.

Add it to a project with `stet add DIR local/pairtable`, where DIR is this folder.

```stet
import local/pairtable { Table }

fn main() {
  rows: List<List<Int>> = [[0, 5, 9], [5, 0, 7], [9, 7, 0]]
  var distances = Table.from_square(rows, :drop_diagonal)
  Console.print("{distances.cells}")  // [5, 9, 7]

  // The callback gets each new pair, with the new item last.
  to_new_item = [4, 6, 8]
  distances.add_item(pair => to_new_item[pair[0]])
  distances.set([3, 1], 2)
  Console.print("{distances.row([1])}")  // [some(5), none, some(7), some(2)]

  // Items 1 and 3 become one, which is as near to each other item as the nearer of them was.
  distances.merge_items(1, 3, (_, values) => values.min() else panic("there's always a value"))
  distances.each((pair, distance) => Console.print("{pair} {distance}"))
  // [0, 1] 4
  // [0, 2] 9
  // [1, 2] 7
}
```
demo/main.stet is a longer example, which clusters some cities.

## Calls
A table's shape is `pairs`, `triples`, `pairs_with_repeats`, `triples_with_repeats`, or any `Shape { group_size, has_repeats }`. With repeats, `[2, 2]` has a cell too. Members can be given in any order, and always come back in ascending order.

| Call | What it does |
|-|-|
| `Table<T>.new(shape)` | Makes a table with no items. |
| `Table.filled(shape, item_count, value)`, `filled_by(…, value_of)`, `from_cells(…, cells)` | Makes one from a value, a function of the members, or a list in cell order. |
| `Table.from_square(rows, diagonal)` | Imports a square, or fails with `NotSquare` or the first `Mismatch`. `diagonal` is `:keep_diagonal` or `:drop_diagonal`. |
| `Table.from_square_reconciled(rows, diagonal, reconcile)` | Stores `reconcile(mismatch, above, below)` for each pair that differs. |
| `get(members)`, `get_cell(number)` | Returns the value, which you can change in place, or none if there's no such cell. |
| `set(members, value)` | Replaces a value. |
| `set_many(entries)` | Replaces a value for each `(members, value)` in a list, or fails with the first `BadEntry`. |
| `cell_of(members)`, `members_of(number)` | Converts between members and cell numbers. |
| `cells`, `item_count()`, `shape()` | The values in cell order, the number of items, and the shape. |
| `row(others)` | Lists the value that `others` have with each item: `row([2])` for pairs, or `row([2, 5])` for triples. |
| `each(visit)`, `each_with(item, visit)` | Visits every cell, or those that hold an item. |
| `add_item(value_of)` | Adds an item, and returns its number. |
| `remove_item(item, gap)` | Removes an item and its cells. |
| `merge_items(kept, dropped, rule, gap)` | Makes two items into one, and returns its number. |
| `subset(items)`, `reorder(order)` | Makes item i the one that was `items[i]`, in a new table or in this one. Both copy the cells. |
| `swap_items(a, b)` | Gives two items each other's numbers, in place. |
| `Numbering.new(shape, item_count)` | Has `cell_count`, `cell_of`, `find_cell` and `members_of` without any storage, for up to 2^56 cells. |

- **Cell order.** Cells are ordered by their highest member, then by their next highest, and so on. For pairs that's [0, 1], [0, 2], [1, 2], [0, 3], [1, 3], [2, 3]. SciPy's `pdist` and R's `dist` use another order, and `from_cells` can't tell if you give it theirs.
- **Failures.** A call fails with a `Problem` if it's given an unknown item, a repeat that isn't allowed or a list of the wrong size. `set_many` puts that in a `BadEntry`. Any callback may fail too. Either way, the table is left as it was.
- **Memory.** A table that doesn't fit in memory ends the program, long before it has enough cells to fail with `too_many_cells`. If a size comes from outside, see that it's in range (a negative item count or a group size of 0 panics), and then check `Numbering.new(shape, item_count).cell_count`. Converting or visiting a cell also takes 8 bytes for each member, so limit the group size too.
- **Callbacks.** One can't read the table that it's changing, so read what it needs first, such as the distance between the two items that you merge. If it can fail with a `Problem` of its own, the compiler refuses a `catch e` on the call, since it couldn't tell whose that is. Catch it in the calling function's caller, or fail with another type.
- **Merging.** `rule(others, values)` is called for each of the merged item's cells. `others` is the cell's other members, by their old numbers, and `values` is what they had with `kept` and with `dropped`. A cell that repeats the merged item gets more: the diagonal of pairs gets (kept, kept), (kept, dropped) and (dropped, dropped). Without repeats, a cell that held both items is removed, and the rule doesn't see it.
- **The gap.** By default (`:shift_down`) later items move down by one, as with a List's `remove`, which can move every cell. `:move_last` gives the last item the free number, as `swap_remove` does, and only touches those two items' cells.
- **Removing many items.** Use `table = table.subset(items_to_keep)`. Removing every other item of 10,000 one at a time took over two minutes, where a subset took about 0.1 s. A removal also gives no memory back, and replacing the table with a subset does.
- **Speed.** For 10,000 items, which is 50 million pairs, filling or importing took about 0.3 s, a removal 0.05 s, reordering 2 s, and merging them all into one with `:move_last` 3 s.

## Setting a list
`set_many` sets a whole list or none of it. It works for every shape and every kind of value, and never adds items.

```stet
import local/pairtable { Table, pairs }

fn main() {
  var scores = Table<Int>.from_cells(pairs, 4, [1, 2, 3, 4, 5, 6])
  scores.set_many([([1, 3], 50), ([0, 1], 10)])
  Console.print("{scores.cells}")  // [10, 2, 3, 4, 50, 6]

  scores.set_many([([2, 3], 60), ([0, 2], 20), ([3, 2], 70)]) catch bad {
    Console.print("{bad}")  // can't set entry 2: entry 0 has already listed its group
    if bad.problem is :already_listed(earlier) {
      Console.print("see lines {earlier + 1} and {bad.position + 1}")  // see lines 1 and 3
    }
  }

  Console.print("{scores.cells}")  // [10, 2, 3, 4, 50, 6]
}
```
- **Failures.** A `BadEntry` has the first bad entry's `position`, counted from 0, and its `problem`, which is an `EntryProblem`. That's `refused(reason)` with the `Problem` that `set` would give, or `already_listed(position)` if an earlier entry has the same members, in any order and with any value.
- **Speed.** Time and memory grow with the list's length, and not with the table's size. 10,000 lists of ten took 3 ms in all on a table of 10,000 items, and one list of a million entries took 0.05 s.

## Clustering
Each item starts as a cluster, and each step joins the two closest, until one is left. The table has to be of pairs, and any diagonal is ignored. It's only read.

The closest are those with the lowest value, so turn correlations or scores into distances first, or the least alike items will be joined. For correlations, one way is `Table.from_cells(table.shape(), table.item_count(), table.cells.map(r => 1.0 - r))`.

```stet
import local/pairtable { Table, pairs }

fn main() {
  places = [0.0, 11.0, 2.0, 18.0, 6.0]
  var distances = Table.filled_by(pairs, 5, pair => (places[pair[0]] - places[pair[1]]).abs())
  history = distances.cluster_mean()
  for step in history.steps {
    Console.print("{step.first} + {step.second} at {step.distance.to_fixed(1)}: {step.size} items")
  }
  // 0 + 2 at 2.0: 2 items
  // 5 + 4 at 5.0: 3 items
  // 1 + 3 at 7.0: 2 items
  // 6 + 7 at 11.8: 5 items

  Console.print("{history.cut_into(3)}")  // [0, 1, 0, 2, 0]
  Console.print("{history.cut_at(7.0)}")  // [0, 1, 0, 1, 0]
  distances.reorder(history.order())  // The order is [0, 2, 4, 1, 3].
}
```
The linkage gives a new cluster's distance to each other one. Say its first and second parts have a and b items, are d apart, and are x and y from a cluster of c items.

| Call | Linkage | Distances |
|-|-|-|
| `cluster_nearest()`, `cluster_farthest()` | The smaller or larger of x and y | Whole numbers or floats |
| `cluster_mean()` | (ax + by) / (a + b), never rounded to outside x and y | Floats |
| `cluster_ward()` | The square root of ((a+c)x² + (b+c)y² − cd²) / (a+b+c), never rounded to below both x and y, and exactly d if all three are equal | Floats that are finite and not negative |
| `cluster_by(rule)` | `rule(x, y, d, a, b, c)`, which may fail, or answer less than d | Whole numbers or floats |

Each returns a `History`, which doesn't need the table any more.

| Call | What it does |
|-|-|
| `steps`, `item_count` | Each `Step` has `first`, `second`, `distance` and `size`. Items keep their numbers, and step k makes cluster `item_count + k`. |
| `cut_into(group_count)` | Returns each item's group number after the first `item_count - group_count` steps. |
| `cut_at(limit)` | Does the same for the steps before the first one that's above a distance. |
| `order()` | Lists the items for `reorder`, with each step's first part directly before its second. |

- **Leaders.** A cluster's leader is its lowest item. Of equally close pairs of clusters, the one whose leaders' cell comes first is joined, and its first part has the lower leader. Your rule is asked about the other clusters in order of their leaders, and groups are numbered from 0 in that order.
- **Failures.** Clustering fails with your rule's failure, or a `ClusterProblem`: `not_pairs`, `nan_distance(pair)` or `unfit_for_ward(pair)` for the first such pair in cell order, or `nan_at_step(step)` if the linkage gives NaN. A cut fails with a `CutProblem`: `bad_group_count(count)` unless that's from 1 to `item_count` (or 0, if there are no items), or `nan_limit`. As with other callbacks, you can't `catch e` on a call whose rule can fail with a `ClusterProblem` of its own.
- **Huge distances.** Ward's joins the clusters that it would if floats had no upper limit, so you can mark pairs with the largest float. A step is at infinity only if its own distance is past that, and such steps still come in the right order. If any distance between two clusters passes it, Ward's clusters the table a second time, scaled down, which takes twice as long in all. Only then, every distance below 2^-1006 (about 1.5e-303) is rounded to a multiple of 2^-1058, so some may tie or become 0. For F32, those are 2^-110 (about 7.7e-34) and 2^-133.
- **Speed.** The time grows with the number of cells, whatever the distances. 10,000 points in a plane took 4 to 5 s with each named linkage, and 2 s when most distances tied. It needs a copy of the cells, and about half a byte more for each.

## What's proved
These hold for every group size and number of items, with or without repeats, within the limits under "Where the proofs stop".

Cells and values:
- Every ordering of the same members reaches the same cell, and no other members do.
- Cell numbers have no gaps, and each converts back to its members.
- `get`, `get_cell` and `members_of` return none just when there's no such cell.
- A value that's set, or replaced through `get` or `get_cell`, is read back, and no other value changes. A row has the values that `get` returns.
- After `set_many`, each listed group has its listed value, and every other cell has the value that it had.
- `set_many` accepts a list just when each entry's members have a cell, and no group is listed twice in any order. Otherwise it sets nothing, and names the first bad entry and what's wrong with it.

Changing the items:
- Adding an item leaves every other cell's number and value as they were.
- After a subset, a new order, a swap or a removal, each group has the value that its items had. A removal loses only the removed item's cells, whichever way it fills the gap.
- After a merge, each of the merged item's cells has your rule's answer for the `others` and `values` that are described under "Merging". A group that held neither item keeps its value. The call returns the merged item's number.

Importing:
- A symmetric square is imported with all its values, apart from a diagonal that you drop. Any other fails at its first mismatch, reading row by row.
- If you reconcile a square, the mismatched cells get your values and the rest get the square's.

Callbacks:
- `filled_by`, `add_item`, `each` and `each_with` call yours once for each of their cells, in cell order, with its members. The first two store its answer there, and the last two also pass it the cell's value.
- `reconcile` is called once for each mismatch, row by row. A merge's rule is called as many times as the merged item has cells.
- If one of those callbacks fails, so does the call, and the callback isn't called again.

Failures, apart from clustering's:
- A call fails only if its input is invalid, there would be over 2^56 cells, or your callback fails. A change that fails leaves the table as it was.
- A refusal's `Problem` is true of your input, and `NotSquare` describes the first row of the wrong size.
- Every call of a Table or a Numbering finishes, and doesn't panic.

Clustering:
- When `cluster_by` returns a history, its steps go on until one cluster is left. Each joins the two closest clusters, ties included, by the distances that your table and your rule give, and lists the right parts, distance and size.
- Your table doesn't change. The compiler sees to that, since clustering can only read it.
- `cluster_by` and `cluster_ward` refuse a table that isn't of pairs, or has a NaN between two items. If they blame a pair, it's the first bad one in cell order.
- Nearest and farthest accept every table of pairs of Int. That a good table of floats is accepted is only tested.
- With Ward's, no step's distance is below that of the step before it. Its linkage gives exactly d when x, y and d are equal, and never less than the smaller of x and y.
- The mean's formula, in F64, never gives a number outside x and y. That `cluster_mean` uses it correctly is only tested.
- A cut gives each item one group. Two items share it just when the cut's steps put them in one cluster, and groups are numbered in order of their leaders.
- A cut into fewer groups never splits a group of a finer one.
- A cut is refused just when its count is out of range or its distance is NaN.
- Clustering and cuts finish, and don't panic.

### Where the proofs stop
- They're for tables of Int. Clustering's are for F64 too, and Ward's are for F64 and F32. The code is the same for other types, and a few of those are tested. With floats, a NaN doesn't match its mirror image, so a square that has one off its diagonal has to be reconciled.
- They're for any callback that finishes, doesn't panic, and gives the same arguments the same answer. Callbacks that count their calls are tested.
- They start from sizes that are in range. An item count that's negative, or a group size of 0, panics in your own code before the call begins.
- They assume that memory doesn't run out, and that an import has at most 2^28 rows, which is more than memory could hold. Speed is only measured.
- A program that says `must not panic` is refused a release if it clusters, or uses calls such as `set`, though they're proved not to panic. Put `claim never panics` at the top of its `main` instead, and it's released.
- `stet prove` lists some proof steps as "Not proved, since this program doesn't build their code". That's about the demo and the scripts in test/, which don't use every call. The same run proves those steps for the package, and `stet prove proved.stet` checks the package alone.

### What's only tested
- The order of the calls to a merge's rule.
- That a callback's failure reaches you unchanged, which `Problem` you get when several are true, and the text of each failure.
- That the reason in a `BadEntry` is the very one that `set` gives. It's proved to be the one that `cell_of` gives.
- What the four named shapes are, and that the default gap is `:shift_down`.
- That nearest, farthest, mean and Ward's follow the formulas in the table above, and which distances Ward's finds unfit. They take their steps by the same code as `cluster_by`.
- That Ward's joins the clusters that it would if floats had no upper limit, that a step is infinite only if it's past the largest float, and that multiplying by a power of two changes no join.
- How often a linkage's rule is called and in what order, and that `nan_at_step` comes only when it gives NaN, with the right step.
- That a cut into g groups has exactly g, and everything about `order()`.

The tests also compare the package with a plain model, on small tables with groups of up to four, on a few with groups of up to 17 or thousands of cells, and on generated histories. `set_many` is compared with setting the entries one by one. Clustering is compared with a search of every cell and a merge by hand, on up to 530 items. Scripts check tables of millions of cells, a list of a million entries, and clusterings of 10,000 items. Indexes and sums that the compiler doesn't prove in your build are checked at run time.
