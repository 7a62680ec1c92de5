# Notes

## Open questions about the spec
None.

## Rules that must always hold
1. I reach the same cell whatever order I name its members in.
2. Cell numbers have no gaps, no two groups share one, and a number converts back to its members. The cell order never changes, since I may have saved `cells`.
3. Adding an item never moves or changes a cell that I already have.
4. After I remove, reorder, extract or merge items, each value still belongs to the same items, unless my merge rule replaced it.
5. A square that isn't symmetric is refused at its first mismatched pair, unless I say how to reconcile it. It's read row by row and left to right, so (0, 3) comes before (1, 2), though its cell number is higher.
6. A change that's refused, or whose callback fails, leaves my table as it was. So does every clustering, whether it succeeds or fails.
7. My callback is called once for each cell that needs it, in order. If it fails, it isn't called again, and I get its failure.
8. After I set a list, each listed group has its listed value, and every other cell has the value that it had. A list that has a group twice is never accepted, whatever order its members are in.
9. Each step of a clustering joins the two closest clusters, ties included, just as if I'd searched every cell and merged by hand. Ward's goes by the distances as it rounds them, within the limit that README.md gives under "Huge distances".
10. A cut puts each item in exactly one group, and a cut into fewer groups never splits a group of a finer one.
11. With Ward's, no step's distance is below that of the step before it, and a step is at infinity only if its distance is past the largest float.
12. With Ward's, multiplying every distance by a power of two changes no join, so long as every distance still fits a float and none comes near the smallest one.

## Other rules
- A group may have just one member. A table with too few items for any group has no cells.
- Two tables are equal only if their shapes, item counts and cells all are.
- A subset can't name an item twice, even if members may repeat, and an item can't be merged with itself.
- If several problems are true of a list of items, a wrong size is reported first, then the first unknown item, and then the first item to be named a second time.
- An import checks the size of every row before it compares any values. It compares them with `==`, and never compares the diagonal. Of two values that are equal but not the same, as 0.0 and -0.0 are, it keeps the one below the diagonal.
- Any table accepts an empty list of entries.
- In clustering, 0.0 and -0.0 are equally close, and -0.0 isn't negative.
- A table that can't be clustered is refused before a caller's rule is called. The rule isn't called again after it answers NaN.
- The mean of infinity and -infinity is NaN, and is refused with its step. Ward's never gives NaN.
- The formulas for mean and Ward's don't overflow or underflow on the way to an answer that a float can hold. For F32, they're worked out in F64 and then rounded.
