# Notes

## Open questions
None.

## Rules that must always hold
1. Every order that the package gives has each item once, and respects every edge.
2. Ranking an order returns the index that it came from, so no order is listed twice.
3. A count is exact. Otherwise the call reports that it overflowed or that the budget ran out, and gives no number.
4. A pair is called forced only when a path links the two, and then no valid order has them the other way round.
5. Given fair random bits, every valid order is equally likely to be drawn.
6. No valid order puts an item before its earliest position or after its latest, and some order reaches each, whether positions are given one at a time or all at once.
7. A run's completions are exactly the valid orders that begin with its done items. Each is counted once, ranks to the index that it came from, and is equally likely to be drawn.
8. A run's answers depend only on its graph and its done list. So a step that's undone or taken back leaves no trace, and a step or a request to take one back changes nothing if it's refused.
9. With nothing done, a run gives the whole graph's indexes, and the same sample for the same bits.
10. Taking back an item leaves the other done items done, in their order.
11. A program that imports the package can rely on what it claims, and still be released.
12. Up to 2,000 items, two graphs that allow the same orders fit the same budgets.
13. An index gives the same order in every version, since callers may store it.

## Other rules
- A graph with no items has one order, the empty one, and its `positions` are an empty list.
- An edge from an item to itself is a cycle. No item is forced before itself, and 0 orders put it there.
- A pair's query is refused if its working numbers wouldn't fit in what's left of its budget, at a byte a step, even if it would be quick.
- With nothing done, a run's pair takes the same steps as the whole graph's.
- A step costs the same in any graph.
- A budget of 0 or less is exhausted at once.
- `sample` asks for no bits if there's only one order.
- A `waiting` or `needed` failure goes by the edges as they were written, implied ones included.
- Taking back an item moves each done item after it up a position. A later undo takes the last item of the new done list.
- A run checks that an order is valid before it looks at how it begins. A valid one with another beginning is refused with the first position that differs.
- Being done doesn't make a pair forced.
