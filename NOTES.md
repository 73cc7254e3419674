# Notes

## Open questions
- **Which order is the nth?** The spec doesn't say. The numbering follows the way that the graph splits, because that's much faster on wide graphs than dictionary order. So the orders aren't listed in dictionary order.
- **Is a graph with a cycle an error, or does it have 0 orders?** It's refused, and the failure names the cycle, since that's what its author has to mend.
- **When does a count overflow?** 21 unrelated items already have more orders than an Int holds. So the calls that return an Int report overflow, and each has a `big_` twin that never does.
- **Should fetching, ranking, listing and sampling have a budget?** The spec gives one only to counts, so they have none. But a graph that's counted in a second can take 40 seconds to sample. A budget would give those calls a new way to fail.
- **Should a step cost more in a very large graph?** It doesn't, so the default budget can take 15 seconds to run out there, against 5 elsewhere. Charging more would refuse some graphs that are counted now.

## Rules that must always hold
1. Every order that I'm given has each item once, and respects every edge.
2. Ranking an order returns the index that it came from, so no order is listed twice.
3. A count is exact. Otherwise I'm told that it overflowed or that the budget ran out, and I get no number.
4. A pair is called forced only when a path links the two, and then no valid order has them the other way round.
5. Given fair random bits, every valid order is equally likely to be drawn.
6. No valid order puts an item before its earliest position or after its latest, and some order reaches each.

## Other rules
- No items have one order, the empty one.
- An edge from an item to itself is a cycle. No item is forced before itself, and 0 orders put it there.
- `count_before` and `chance_before` each start with a fresh budget. A forced pair uses none of it, and the other calls on an `Orders` have no budget.
- A pair's query is refused if its working numbers wouldn't fit in what's left of its budget, at a byte a step, even if it would be quick.
- A budget of 0 or less is exhausted at once.
- A chance can round to 0 or 1 for a pair that isn't forced.
- `sample` throws away a draw that's out of range. After 128 in a row it fails with `BadRandomness`, so a stuck source can't hang it. A graph with one order asks for no bits.
- Callers may store an index, so the numbering mustn't change between versions.
