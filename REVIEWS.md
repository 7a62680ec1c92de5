# Reviews

## 2027-01-07, at 404ecb5
No bug found.

### What I tried
All of it was from programs that import the package, as a user's would.
- 63,725 random calls against a separate model, with groups of one to six, with and without repeats: adding, removing, merging, swapping, reordering, subsets, rows and `set_many`. Some had unknown or repeated items, or lists of the wrong size. Every cell and every failure's text matched.
- 3,000 clusterings of up to 73 items against a search by hand, with all four linkages, and mean and Ward's in F32 too. Many had ties, distances a bit or two apart, or NaN on the diagonal. Every step matched to the bit, as did the order and the cuts for F64.
- Values that the proofs leave out: floats, u8, Bool, Text, optionals, lists, records and ones that can't be copied. Clusterings of the largest and smallest whole numbers, a rule that answers less than d, callbacks that fail at their last cell, and empty and lopsided squares.
- Cell numbers at the limit of 2^56, and groups of a million members.
- Times for 10,000 items. Growing one by one took 0.5 s, and 10,000 refused lists under 1 ms. Clustering took 1 to 6 s with equal, falling or huge distances, and up to 14 s with subnormal ones.
- README's three examples print what they say. A program that uses a dozen value types passed `stet release`, in 3 min 20 s on four cores.

### For the owner to decide
These are deliberate or a matter of reading, but each could hurt a user.
1. **A merge of triples loses values that the rule never sees.** Four items have the triples 10, 20, 30, 40. Merging 0 and 1 with a sum leaves just 70, since [0, 1, 2] and [0, 1, 3] are dropped. README.md and NOTES.md say so, but someone who merges counts loses 30 of 100 with no warning.
2. **A list in the other usual order is accepted.** `from_cells` can only check a list's size, and SciPy's `pdist` and R's `dist` put (0, 3) before (1, 2). For four items, their list 1, 2, 3, 12, 13, 23 gives [0, 3] the value 12 and [1, 2] the value 3. Three items come out the same either way, so a small trial doesn't show it. Only NOTES.md gave the order, so I'm adding it to README.md.
3. **Once Ward's overflows, that distance stays infinite.** Four points on a line at 0, 0, 9e307 and 1.6e308 have the cells 0, 9e307, 9e307, 1.6e308, 1.6e308, 7e307. The last step should be at 1.7678e308, which a float can hold, and the same table halved gives half of that. It's at infinity. F32 does the same near 3e38. NOTES.md says that Ward's doesn't overflow "on the way to an answer that a float can hold", which is true of one use of the formula, but not of a whole clustering. It takes distances near the largest float, so I don't count it as a bug.
4. **A bad size ends the program, and can't be caught.** `Table.filled(pairs, 10_000_000, 1)` runs out of memory, as README.md warns. The check that it advises, `Numbering.new(shape, item_count)`, itself panics in the caller if the count is -1. So does making a Shape whose group size is 0.
5. **A square with NaN in both of a pair's places "isn't symmetric".** `from_square` refuses [[0, NaN], [NaN, 0]] with "(0, 1) differs from (1, 0)", though they look the same. NOTES.md says so, and nothing is lost.

## 2027-01-07, at 68a48c5
No bug found.

### What I tried
The first review checked the answers against a model, so this one looked at how the package is built and used.
- Other builds. One program made 20,000 random changes to tables of lists, clustered 300 sets of tables, and converted 8,632 cell numbers, some on each side of 2^53. The optimized, development and JavaScript builds printed the same, to the bit, and the numbers matched Python's binomials. No copy, subset or row shared a value with its table, and none of the 6,726 failures changed one.
- Known answers, from a Wasm library. For 2,000 shuffled points on a line, nearest gave the sorted gaps, and half of Ward's squared steps added up to the points' sum of squares. The ticket's cases of four and five items were exact for Ward's.
- Clustering by Decimal, Duration, i128, u64, ranged and distinct numbers, texts, tuples and records. A NaN inside a tuple is refused. Optional distances don't compile, so a missing one can't pass as the closest.
- Callbacks that fail with the package's own `Problem`, `ClusterProblem` or `NotSquare`, a table reordered by its own cells, tables of tables, four tasks clustering one table, and a trip through JSON. An importer can't edit or move out `cells`, `numbering` or `steps`.
- Times. `set_many` doesn't slow down with the table's size, even when the table is in a record or a Map, or its entries are read from it. Swaps, removals, merges and new orders kept in step with the members that they visit, for groups of 1 to 10,000. In JavaScript, Ward's took 38 s for 10,000 items that took 10 s natively.
- Older callers. The tests and demo from before each of the last two tickets still compile. They pass too, but for one that expects Ward's to round past a tie, which the ticket changed. `stet release` of the package passes.

### For the owner to decide
The first review's five are still open. These could hurt a user too.
1. **Correlations and scores are clustered backwards, with no warning.** SPEC.md and README.md offer the table for those, but clustering always joins the lowest value. Three items with the correlations 0.99, -0.9 and -0.8 are cut into the groups [0, 1, 0], which parts the two that are nearly the same. README.md speaks of distances there, but doesn't say to convert a score first.
2. **Removing many items takes minutes with the default gap.** Removing every other item of 10,000 by `remove_item` took 168 s, and `subset` made the same table in 0.1 s. README.md says that a removal can move every cell, but doesn't point to `subset` for this.
3. **A program that says `must not panic` can't be released with the package.** It's rejected at `set`, `set_many`, `add_item` and `cluster_nearest`, even for a table of Int, though README.md says that they're proved not to panic. They are: the same program is released if its `main` says `claim never panics` instead. README.md doesn't mention that.
4. **Removing items gives no memory back.** A table of 10,000 items that was cut down to 10 still held 382 MB, until it was replaced by a `subset` of itself.

## What the owner decided
Nothing above is still open. The first review's third point was a bug, and is fixed. README.md now covers the second review's four. The rest keep their answers: the cells that a merge of triples drops, a list of cells in another order, sizes out of range, and mirrored NaNs.
