# Notes

## Open questions about the spec
- **Which mismatched pair is "first"?** We take the order in which a square is read: row by row, left to right. So (0, 3) comes before (1, 2), though its cell number is higher.
- **Is a NaN equal to its mirror image?** We compare with `==`, so it isn't. A square that marks missing values with NaN has to be imported with a way to reconcile them.
- **What happens to item numbers after a removal or a merge?** By default the later items move down by one and keep their order. A caller can ask for the last item to fill the gap instead, which is much cheaper.
- **What becomes of a cell that holds both merged items?** With repeated members, it's among the values that the rule is given. Without them there's no cell for it to go to, so it's dropped. For pairs that's one value, but for triples it's one for each other item.
- **Should a table that's too large for memory be refused?** We refuse only over 2^56 cells, and a smaller table that doesn't fit ends the program, as a List does. The alternative is a limit on cells that the caller passes.

## Rules that must always hold
1. I reach the same cell whatever order I name its members in.
2. Cell numbers have no gaps, no two groups share one, and a number converts back to its members.
3. Adding an item never moves or changes a cell that I already have.
4. After I remove, reorder, extract or merge items, each value still belongs to the same items, unless my merge rule replaced it.
5. A square that isn't symmetric is refused at its first mismatched pair, unless I say how to reconcile it.
6. A change that's refused, or whose callback fails, leaves my table as it was.
7. My callback is called once for each cell that needs it, in order. If it fails, it isn't called again, and I get its failure.

## Other rules
- Cells are ordered by their highest member, then by their next highest, and so on. For pairs, that's the rows of the lower triangle. Callers may have saved `cells`, so this order mustn't change.
- A group may have just one member. A table with too few items for any group has no cells.
- A subset can't name an item twice, even if members may repeat, and an item can't be merged with itself.
- An import checks the size of every row before it compares any values, and never compares the diagonal.
- Two values can be `==` and not the same, as 0.0 and -0.0 are. An import keeps the one below the diagonal.
- `reconcile` is called only for pairs that differ, row by row.
