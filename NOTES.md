# Notes

## Open questions about the spec
None.

## Rules that must always hold
1. I reach the same cell whatever order I name its members in.
2. Cell numbers have no gaps, no two groups share one, and a number converts back to its members.
3. Adding an item never moves or changes a cell that I already have.
4. After I remove, reorder, extract or merge items, each value still belongs to the same items, unless my merge rule replaced it.
5. A square that isn't symmetric is refused at its first mismatched pair, unless I say how to reconcile it.
6. A change that's refused, or whose callback fails, leaves my table as it was.
7. My callback is called once for each cell that needs it, in order. If it fails, it isn't called again, and I get its failure.
8. Each step of a clustering joins the two closest clusters, ties included, just as if I'd searched every cell and merged by hand. Ward's goes by the distances as it rounds them, within the limit that README.md gives under "Huge distances".
9. Clustering never changes my table, whether it succeeds or fails.
10. A cut puts each item in exactly one group, and a cut into fewer groups never splits a group of a finer one.
11. After I set a list, each listed group has its listed value, and every other cell has the value that it had.
12. A list that has a group twice is never accepted, whatever order its members are in.
13. With Ward's, no step's distance is below that of the step before it.
14. With Ward's, multiplying every distance by a power of two changes no join, so long as every distance still fits a float and none comes near the smallest one.
15. A step of Ward's is at infinity only if its distance is past the largest float.

## Other rules
- Cells are ordered by their highest member, then by their next highest, and so on. For pairs, that's the rows of the lower triangle. Callers may have saved `cells`, so this order mustn't change.
- A group may have just one member. A table with too few items for any group has no cells.
- A subset can't name an item twice, even if members may repeat, and an item can't be merged with itself.
- An import checks the size of every row before it compares any values, and never compares the diagonal.
- Two values can be `==` and not the same, as 0.0 and -0.0 are. An import keeps the one below the diagonal.
- `reconcile` is called only for pairs that differ, row by row.
- The first mismatch is the first that's read, row by row and left to right. So (0, 3) comes before (1, 2), though its cell number is higher.
- An import compares with `==`, so a NaN doesn't match its mirror image. A square that marks missing values with NaN has to be reconciled.
- After a removal or a merge, the later items move down by one, unless the caller asks for the last item to fill the gap.
- With repeats, a cell that holds both merged items is among the values that the rule is given. Without them it's dropped. For pairs that's one value, but for triples it's one for each other item.
- Only a table of over 2^56 cells is refused as too large. A smaller one that doesn't fit in memory ends the program, as a List does.

### Setting a list
- An entry is bad if setting it alone would be refused, or if an earlier entry has listed its group, even with the same value. The list is refused at its first bad entry, and then none of it is set, not even the entries before that one (rule 6).
- The refusal has the entry's position, counted from 0, and either the reason that setting it alone gives or the earlier entry's position. Its text says the same. It's a type of its own, so that a program's `match` on `Problem` needs no new arm.
- A list never adds items, and any table accepts an empty one.
- Time and memory grow with the list's length, and not with the table's size.

### Clustering
- It takes pairs, and ignores any diagonal. A cluster's leader is its lowest item. Of equally close pairs of clusters, the one whose leaders' cell comes first is joined, and its first part has the lower leader. 0.0 and -0.0 are equally close.
- With n items, step k makes cluster n + k.
- Nearest, farthest and a caller's rule work on whole numbers and floats. Mean and Ward's need floats, and don't compile for anything else.
- A mean is never outside the two distances that it's made from.
- When x, y and d are all equal, Ward's gives exactly that distance, and it never gives less than the smaller of x and y. Otherwise it's the formula as it's written.
- The formulas for mean and Ward's don't overflow or underflow on the way to an answer that a float can hold. For F32, they're worked out in F64 and then rounded.
- Ward's joins the clusters that it would if floats had no upper limit, with the same rule for ties. A table in which no distance between clusters passes the largest float loses no accuracy or time to that.
- A caller's rule is called once for each other cluster at each step, in order of their leaders. It may answer less than the step's distance. It isn't called again after it fails or answers NaN.
- A NaN distance is refused, and so is a negative or infinite one for Ward's. The refusal names the first pair in cell order that's either, before any rule is called. -0.0 isn't negative.
- A linkage that gives NaN is refused with its step. The mean of infinity and -infinity does. Ward's never does.
- A cut into g groups does the first n − g steps, where g is from 1 to n, or 0 if there are no items. A cut at a distance stops at the first step that's above it, even if later ones are lower, and NaN is refused. Groups are numbered in order of their leaders.
- In a history's order, each step's first part comes directly before its second.
- 10,000 items take seconds with each named linkage, however many distances tie, in about one more table's memory.
