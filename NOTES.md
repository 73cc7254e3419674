# Notes

## Open questions
None.

## Rules that must always hold
1. Every order that I'm given has each item once, and respects every edge.
2. Ranking an order returns the index that it came from, so no order is listed twice.
3. A count is exact. Otherwise I'm told that it overflowed or that the budget ran out, and I get no number.
4. A pair is called forced only when a path links the two, and then no valid order has them the other way round.
5. Given fair random bits, every valid order is equally likely to be drawn.
6. No valid order puts an item before its earliest position or after its latest, and some order reaches each.
7. A run's completions are exactly the valid orders that begin with its done items. Each is counted once, ranks to the index that it came from, and is equally likely to be drawn.
8. A run's answers depend only on its graph and its done list, so a step that's refused, undone or taken back leaves no trace.
9. With nothing done, a run gives the whole graph's indexes, and the same sample for the same bits.
10. Taking back an item leaves the other done items done, in their order.
11. A request to take back an item changes nothing if it fails.
12. What the package claims, a program that imports it can rely on and be released with.
13. Up to 2,000 items, two graphs that allow the same orders fit the same budgets.
14. Positions given all at once are those given one at a time.

## Other rules
- No items have one order, the empty one, and their `positions` are an empty list.
- An edge from an item to itself is a cycle. No item is forced before itself, and 0 orders put it there.
- `count_before` and `chance_before` each start with a fresh budget. A forced pair uses none of it, and nor does a run's pair that has a done item. The other calls on an `Orders` or a `Run` have no budget.
- A pair's query is refused if its working numbers wouldn't fit in what's left of its budget, at a byte a step, even if it would be quick.
- With nothing done, a run's pair takes the same steps as the whole graph's.
- A step costs the same in any graph.
- A budget of 0 or less is exhausted at once.
- A chance can round to 0 or 1 for a pair that isn't forced, and so can a ready item's share.
- `sample` throws away a draw that's out of range. After 128 in a row it fails with `BadRandomness`, so a stuck source can't hang it. A graph with one order asks for no bits.
- Callers may store an index, so the numbering mustn't change between versions.
- A run numbers its completions from 0 without gaps, in the order in which the whole graph lists them.
- A bad step is a failure, and never a panic. A bad starting list fails as its first bad step would. If the item is waiting, the failure names the lowest undone item with an edge to it.
- A bad request to take back an item is a failure too, and never a panic. If the item is needed, the failure names the lowest done item with an edge from it.
- A `waiting` or `needed` failure goes by the edges as they were written, implied ones included.
- An item that's taken back is ready again, and each done item after it moves up a position. A later undo takes the last item of the new done list.
- A run checks that an order is valid before it looks at how it begins. A valid one with another beginning is refused with the first position that differs.
- Being done doesn't make a pair forced.
