# pairtable
pairtable is a Stet package that stores one value for each unordered pair, triple or larger group of items. It suits distances, correlations and compatibility scores, which are the same in both directions, so that a square table would waste half its cells. Items are numbered from 0, and you can add, remove, reorder, merge and cluster them.

Its main rules are proved. Every ordering of a group reaches the same cell, values stay with their items through each change, and a change that fails leaves the table as it was. [What's proved](#whats-proved) and [What's only tested](#whats-only-tested) give the details. Read [Limits and warnings](#limits-and-warnings) before you use large tables or outside data.

## Getting started
Run `stet add DIR local/pairtable` in your project, where DIR is this folder. Then save this program as src/main.stet, and run `stet run`.

```stet
import local/pairtable { Table }

fn main() {
  rows: List<List<Int>> = [[0, 5, 9], [5, 0, 7], [9, 7, 0]]
  var distances = Table.from_square(rows, :drop_diagonal)
  Console.print("{distances.cells}")  // [5, 9, 7]

  // The callback gets each new pair, with the new item last.
  to_new_item = [4, 6, 8]
  distances.add_item(pair => to_new_item[pair[0]])
  distances.set([3, 1], 2)
  Console.print("{distances.row([1])}")  // [some(5), none, some(7), some(2)]

  // Items 1 and 3 become one, which is as near to each other item as the nearer of them was.
  distances.merge_items(1, 3, (_, values) => values.min() else panic("there's always a value"))
  Console.print("{distances.cells}")  // [4, 9, 7]

  // Clustering joins the closest items first, and a cut gives each item's group.
  history = distances.cluster_nearest()
  Console.print("{history.cut_into(2)}")  // [0, 0, 1]
}
```
demo/main.stet is a longer example, which clusters some cities.

## Using a table
A table's shape is `pairs`, `triples`, `pairs_with_repeats`, `triples_with_repeats` or any `Shape { group_size, has_repeats }`. With repeats, `[2, 2]` has a cell too. You can give a group's members in any order, and they come back in ascending order.

Cells are ordered by their highest member, then by their next highest, and so on. For pairs that's [0, 1], [0, 2], [1, 2], [0, 3], [1, 3], [2, 3].

| Call | What it does |
|-|-|
| `Table<T>.new(shape)` | Makes a table with no items. |
| `Table.filled(shape, item_count, value)`, `filled_by(…, value_of)`, `from_cells(…, cells)` | Makes one from a value, a function of the members, or a list in cell order. |
| `Table.from_square(rows, diagonal)` | Imports a square with `:keep_diagonal` or `:drop_diagonal`, or fails with `NotSquare` or the first `Mismatch`. |
| `Table.from_square_reconciled(rows, diagonal, reconcile)` | Stores `reconcile(mismatch, above, below)` for each pair that differs. |
| `get(members)`, `get_cell(number)` | Returns the value, which you can change in place, or none if there's no such cell. |
| `set(members, value)` | Replaces a value. |
| `set_many(entries)` | Replaces a value for each `(members, value)` in a list, and never adds items. |
| `cell_of(members)`, `members_of(number)` | Converts between members and cell numbers. |
| `cells`, `item_count()`, `shape()` | Gives the values in cell order, the number of items, or the shape. |
| `row(others)` | Lists the value that `others` have with each item, as in `row([2])` for pairs or `row([2, 5])` for triples. |
| `each(visit)`, `each_with(item, visit)` | Visits every cell, or those that hold an item. |
| `add_item(value_of)` | Adds an item, and returns its number. |
| `remove_item(item, gap)` | Removes an item and its cells. |
| `merge_items(kept, dropped, rule, gap)` | Makes two items into one, and returns its number. |
| `subset(items)`, `reorder(order)` | Makes item i the one that was `items[i]`, in a new table or in this one. Both copy the cells. |
| `swap_items(a, b)` | Gives two items each other's numbers, in place. |
| `Numbering.new(shape, item_count)` | Offers `cell_count`, `cell_of`, `find_cell` and `members_of` without any storage. |

**Failures.** A call fails with a `Problem` if it's given an unknown item, a repeat that isn't allowed or a list of the wrong size. Any callback may fail too. Either way, the table is left as it was.

**Lists.** `set_many` sets a whole list or none of it. It fails with a `BadEntry`, which has the first bad entry's `position`, counted from 0, and its `problem`. That `EntryProblem` is `refused(reason)` with the `Problem` that `set` would give, or `already_listed(position)` if an earlier entry has the same members, in any order and with any value.

**The gap.** After a removal or a merge, later items move down by one (`:shift_down`, the default), which can move every cell. `:move_last` gives the last item the free number instead, and only touches those two items' cells.

**Merging.** `rule(others, values)` is called for each of the merged item's cells. `others` is the cell's other members, by their old numbers, and `values` is what they had with `kept` and with `dropped`. A cell that repeats the merged item gets more, so the diagonal of pairs gets (kept, kept), (kept, dropped) and (dropped, dropped).

## Clustering
Clustering takes a table of pairs, and ignores any diagonal. Each item starts as a cluster, and each step joins the two closest, until one is left. A cluster's leader is its lowest item. Of equally close pairs, the one whose leaders' cell comes first is joined, and its first part has the lower leader.

The linkage gives the new cluster's distance to each other one. Say that its first and second parts have a and b items, are d apart, and are x and y from a cluster of c items.

| Call | Linkage | Distances |
|-|-|-|
| `cluster_nearest()`, `cluster_farthest()` | The smaller or larger of x and y | Whole numbers or floats |
| `cluster_mean()` | (ax + by) / (a + b), never rounded to outside x and y | Floats |
| `cluster_ward()` | The square root of ((a+c)x² + (b+c)y² − cd²) / (a+b+c), never rounded to below both x and y, and exactly d if all three are equal | Floats that are finite and not negative |
| `cluster_by(rule)` | `rule(x, y, d, a, b, c)`, which may fail, or answer less than d. It's asked once about each other cluster, in order of their leaders. | Whole numbers or floats |

Each returns a `History`, which doesn't need the table any more.

| Call | What it does |
|-|-|
| `steps`, `item_count` | Each `Step` has `first`, `second`, `distance` and `size`. Items keep their numbers, and step k makes cluster `item_count + k`. |
| `cut_into(group_count)` | Returns each item's group after the first `item_count - group_count` steps. Groups are numbered from 0, in order of their leaders. |
| `cut_at(limit)` | Does the same for the steps before the first one that's above a distance. |
| `order()` | Lists the items for `reorder`, with each step's first part directly before its second. |

Clustering fails with your rule's failure or with a `ClusterProblem`. That's `not_pairs`, `nan_distance(pair)` or `unfit_for_ward(pair)` for the first bad pair in cell order, or `nan_at_step(step)` if the linkage gives NaN. A cut fails with a `CutProblem`, which is `nan_limit` or `bad_group_count(count)`. The count has to be from 1 to `item_count`, or 0 if there are no items.

## Limits and warnings
### Your data
- **Other programs order cells differently.** SciPy's `pdist` and R's `dist` do, and `from_cells` can't tell if you give it their order.
- **A NaN doesn't match its mirror image,** so a square that has one off its diagonal has to be reconciled.
- **A merge can drop values.** Without repeats, each cell that held both items is removed, and your rule doesn't see it. For triples, that's one cell for each other item.
- **Clustering joins the lowest values,** so turn correlations or scores into distances first, or the least alike items will be joined. For correlations, one way is `Table.from_cells(table.shape(), table.item_count(), table.cells.map(r => 1.0 - r))`.
- **Huge distances can cost Ward's some accuracy.** It joins the clusters that it would if floats had no upper limit, so you can mark pairs with the largest float. A step is at infinity only if its own distance is past that, and such steps still come in the right order. But if any distance between two clusters passes it, Ward's runs again, scaled down, which takes twice as long in all. Only then, every distance below 2^-1006 (about 1.5e-303) is rounded to a multiple of 2^-1058, so some may tie or become 0. For F32, those are 2^-110 (about 7.7e-34) and 2^-133.

### Your program
- **A callback can't read the table that it's changing.** Read what it needs first, such as the distance between the two items that you merge.
- **A callback's failure needs a type of its own.** If it can fail with a `Problem`, or a linkage's rule with a `ClusterProblem`, the compiler refuses a `catch e` on the call, since it couldn't tell whose that is. Catch it in the calling function's caller, or fail with another type.
- **`must not panic` stops a release** of a program that clusters or uses calls such as `set`, though they're proved not to panic. Put `claim never panics` at the top of `main` instead.

### Memory and time
- **A table that doesn't fit in memory ends the program.** Only one of over 2^56 cells fails with `too_many_cells`. A negative item count or a group size of 0 panics. So if a size comes from outside, see that it's in range, and then check `Numbering.new(shape, item_count).cell_count`. Limit the group size too, since converting or visiting a cell takes 8 bytes for each member.
- **Removing many items is slow, and frees no memory.** Use `table = table.subset(items_to_keep)`, which is quick and gives the memory back.
- **Clustering needs a copy of the cells,** and about half a byte more for each. Its time grows with the number of cells, whatever the distances.
- **A list's time and memory grow with its length,** and not with the table's size.

These times were measured for 10,000 items, which is 50 million pairs.

| Work | Time |
|-|-|
| Filling or importing | 0.3 s |
| Reordering | 2 s |
| Removing one item | 0.05 s |
| Removing every other item | Over 2 minutes, or 0.1 s by `subset` |
| Merging all the items into one, with `:move_last` | 3 s |
| Setting 10,000 lists of ten | 3 ms |
| Setting one list of a million entries (on 3,000 items) | 0.05 s |
| Clustering points in a plane, with any named linkage | 4 to 5 s, or 2 s if most distances tie |

## What's proved
These rules hold for every group size and number of items, with or without repeats, within the limits under [Where the proofs stop](#where-the-proofs-stop). Beside each is the function that has its claim. A plain name is in the file that its heading gives, and one such as `Table.row` is the call itself.

### Cells and values (proved/cells.stet)
| Rule | Claim |
|-|-|
| Every ordering of the same members reaches the same cell, and no other members do. | `order_is_ignored`, `cells_are_not_shared` |
| Cell numbers have no gaps, and each converts back to its members. | `cells_have_no_gaps`, `members_come_back` |
| `get`, `get_cell` and `members_of` return none just when there's no such cell. | `only_cells_are_read` |
| A value that's set or replaced in place is read back, and no other value changes. | `set_changes_one_group`, `get_edits_one_cell`, `get_cell_edits_one_cell` |
| A row has the values that `get` returns. | `Table.row` |
| After `set_many`, each listed group has its listed value, and no other has changed. | `list_sets_just_its_groups` |
| A list is accepted just when each entry has a cell, and no group is listed twice in any order. Otherwise nothing is set, and the first bad entry is named, with what's wrong. | `only_good_lists_are_accepted`, `Table.set_many` |

### Changing the items (proved/changes.stet)
| Rule | Claim |
|-|-|
| Adding an item leaves every other cell's number and value as they were. | `add_moves_nothing` |
| After a subset, a new order or a swap, each group has the value that its items had. | `Table.subset`, `Table.reorder`, `subsets_keep_values`, `swap_keeps_values` |
| So it does after a removal, which loses only the removed item's cells. | `removal_loses_nothing_else` |
| A merge gives each of the merged item's cells your rule's answer, and returns that item's number. A group that held neither item keeps its value. | `Table.merge_items`, `merged_pair_has_rules_answer`, `merge_loses_nothing_else` |

### Imports (proved/imports.stet)
| Rule | Claim |
|-|-|
| A symmetric square keeps all its values, apart from a diagonal that you drop. | `import_keeps_values` |
| Any other fails at its first row of the wrong size, or else at its first mismatch, reading row by row. | `Table.from_square` |
| If you reconcile a square, mismatched cells get your values, and the rest get the square's. | `Table.from_square_reconciled` |

### Callbacks (proved/callbacks.stet)
Each of these claims also says that a callback isn't called again after it fails, and that the call then fails too.

| Rule | Claim |
|-|-|
| `filled_by` and `add_item` call yours once for each new cell, in order, with its members, and store its answer there. | `filling_asks_once`, `adding_asks_once`, `Table.filled_by`, `Table.add_item` |
| `each` and `each_with` visit their cells once each, in order, with their members and values. | `each_visits_once`, `each_with_visits_once` |
| `reconcile` is called once for each mismatch, row by row. | `reconciling_asks_once` |
| A merge's rule is called as many times as the merged item has cells. | `merging_asks_once` |

### Clusters and cuts (proved/clustering.stet)
| Rule | Claim |
|-|-|
| The steps of `cluster_by` go on until one cluster is left. Each joins the two closest, ties included, by the distances that your table and rule give, and lists the right parts, distance and size. | `Table.cluster_by` |
| `cluster_by` and Ward's refuse a table that isn't of pairs, or has a NaN between two items. Ward's refuses a negative or infinite distance too. A pair that they blame is the first bad one in cell order. | `Table.cluster_by`, `Table.cluster_ward` |
| Nearest and farthest accept every table of pairs of Int. | `any_whole_numbers_can_be_clustered` |
| Ward's steps never go down. | `Table.cluster_ward` |
| Its linkage gives exactly d when x, y and d are equal, and never less than both x and y. | `ward_linkage` in clustering/ward.stet |
| The mean's formula, in F64, never gives a number outside x and y. | `weighted` in clustering/mean.stet |
| A cut gives each item one group, numbered in order of the leaders. Two items share a group just when the cut's steps put them in one cluster. A cut is refused just when its count is out of range or its distance is NaN. | `History.cut_into`, `History.cut_at` |
| A cut into fewer groups never splits a group of a finer one. | `coarser_cut_splits_no_group` |

Clustering never changes your table, since the compiler only lets it read.

### Failures and panics (proved/no_panics.stet)
| Rule | Claim |
|-|-|
| Apart from clustering, a call fails only if its input is invalid, there would be over 2^56 cells, or your callback fails. Its `Problem` is true of your input, and a change that fails leaves the table as it was. | The call itself, such as `Table.set` |
| Every call of a Table or a Numbering, and every cut, finishes and doesn't panic. | A name such as `row_never_panics`, or else the call's rule above |

### Where the proofs stop
- They're for tables of Int. Clustering's are for F64 too, and Ward's are for F64 and F32. The code is the same for other types, and a few of those are tested.
- They're for any callback that finishes, doesn't panic, and gives the same arguments the same answer. Callbacks that count their calls are tested.
- They assume that sizes are in range, that memory doesn't run out, and that an import has at most 2^28 rows, which is more than memory could hold.
- Indexes and sums that the compiler doesn't prove in your build are checked at run time.
- `stet prove` lists some steps as "Not proved, since this program doesn't build their code". That's about the demo and the scripts, which don't use every call. The same run proves those steps for the package, and `stet prove proved.stet` checks the package alone.

## What's only tested
- A callback's failure reaches you unchanged, and a merge calls its rule in cell order.
- The tests fix which `Problem` you get when several are true, the text of each failure, the four named shapes and the default gap.
- The reason in a `BadEntry` is the one that `set` gives. It's proved to be the one that `cell_of` gives.
- Clustering accepts a good table of floats, and the four named linkages follow their formulas. They take their steps by the same code as `cluster_by`.
- Ward's joins the clusters that it would if floats had no upper limit, a step is infinite only if it's past the largest float, and multiplying by a power of two changes no join.
- A linkage's rule is called as often as it should be, and in order. `nan_at_step` comes only when it gives NaN, with the right step.
- A cut into g groups has exactly g, and `order()` is right.

The tests in tests/ also compare the package with a plain model, on small tables with groups of up to four, on a few with groups of up to 17 or thousands of cells, and on generated changes. They compare `set_many` with setting entries one by one, and clustering with a search by hand, on up to 530 items. The scripts in test/ check tables of millions of cells, a list of a million entries, and clusterings of 10,000 items. Speed is only measured.
