# orders
A Stet package that counts, lists and uniformly samples the orders that a set of precedence edges allows, and says how often one item comes before another.

Add it to your project with `stet add PATH/TO/THIS/FOLDER local/orders`. Items are numbered from 0, and an edge `(a, b)` means that a comes somewhere before b.

```stet
import local/orders { Orders, Precedence }
import random

fn main() {
  rules = Precedence.new(4, [(0, 2), (1, 2), (1, 3)])
  Console.print("{rules.earliest(3)} to {rules.latest(3)}")  // 1 to 3
  Console.print("{rules.is_forced(1, 3)} {rules.is_forced(0, 3)}")  // true false

  all = Orders.new(rules)
  Console.print("{all.count()}")  // 5
  Console.print("{all.chance_before(0, 3)}")  // 0.8
  Console.print("{all.rank([1, 0, 3, 2])}")  // 3
  for order in all.iter() { Console.print("{order}") }

  var rng = random.new(7)
  Console.print("{all.sample(() => rng.next())}")
}
```
[demo/main.stet](demo/main.stet) is a longer program, whose items have names.

## The calls
A `Precedence` is the graph. Its calls need no counting, so they work on any graph, in about linear time each.

| Call | What it does |
|-|-|
| `Precedence.new(item_count, edges)` | Fails with `BadGraph` if an edge names no item, the edges form a cycle, or there are over 2^30 items or edges. |
| `check(order)` | Fails with `BadOrder`, which says what's wrong, unless the order is valid. |
| `is_forced(a, b)` | Says whether a comes before b in every valid order. |
| `earliest(item)`, `latest(item)` | The lowest and highest position that the item can have, from 0. |

An `Orders` counts a graph's orders once, and answers from those counts. It keeps the graph as `rules`.

| Call | What it does |
|-|-|
| `Orders.new(rules, max_steps)` | Counts the orders, or fails with `OverBudget`. |
| `count()` | The number of valid orders. |
| `nth(index)` | The order with that index, from 0, or none if there isn't one. |
| `rank(order)` | The order's index. It fails with `BadOrder` if the order isn't valid. |
| `iter()`, `iter_from(index)` | Lists the orders by index, one at a time. `iter_from` takes a `big.Nat`. |
| `sample(random_word)` | Draws an order uniformly, given a closure that returns 64 random bits. |
| `count_before(a, b, max_steps)` | The number of orders that put a before b, or `OverBudget`. |
| `chance_before(a, b, max_steps)` | The same, as a share from 0 to 1, rounded to an F64. |

- **Counts outgrow an Int quickly:** 21 unrelated items are enough. `count`, `rank` and `count_before` then fail with `Overflow`. `big_count`, `big_nth`, `big_rank` and `big_count_before` use a `big.Nat`, and never overflow. Nor do listing, sampling and chances.
- **The numbering isn't dictionary order.** It depends only on the number of items and on which pairs are forced, so reordering, repeating or spelling out implied edges doesn't change an index.
- **Asking about an item that doesn't exist** is a mistake in the caller, and panics as a list's index would.

## How large a graph can be
The graph is split into independent and consecutive parts. Where a part won't split, the package tries each item that could finish first, splits what's left again, and remembers every set of items that it has met. That can take exponential time, so it has a budget. Steps are counted and not timed, so a call ends the same way on every machine.

- **`max_steps` is optional.** Its default of 500 million usually gives up within 5 seconds, but can take 15 on a tangled graph of half a million items. It allows about half a gigabyte, on top of a few copies of the graph.
- **Fetching, ranking, listing and sampling have no budget,** and can take far longer than counting did. The time for one order grows with the number of items times the length of the count, and a listing pays that for each order.

| Graph | Counting | One sample |
|-|-|-|
| 12 items, 14 random edges | 0.1 ms | 5 µs |
| 40 items, 80 random edges | 0.2 s | 30 µs |
| 60 items, 150 random edges | over the default budget | |
| A 10 by 10 grid | 0.5 s | 25 µs |
| A binary tree of 2,000 items | 3 ms | 5 ms |
| 10,000 unrelated items | 10 ms | 0.2 s |
| A chain of a million items | 0.5 s | 50 ms |
| That chain, and 20,000 unrelated items | 0.8 s | 40 s |

## What's proved
A valid order has each item once and respects every edge. The counts are proved against a list that's proved to hold each valid order exactly once. The claims are in [core/precedence.stet](core/precedence.stet) and [core/counted.stet](core/counted.stet), and core/theory/ has the mathematics behind them.

- **Counts are exact.** `big_count` is the number of valid orders. `big_count_before`, unless its budget runs out, is the number that have the pair that way round.
- **Every order that you're given is valid,** whether it comes from `nth`, `iter` or `sample`.
- **Ranking an order returns the index that it came from,** and every valid order is what `big_nth` gives for its rank. `nth` returns none exactly for the indexes outside the count, and a listing takes each index in turn. So `iter` lists every valid order once.
- `count`, `rank` and `count_before` give the same numbers as their `big_` twins, and report overflow exactly when those don't fit in an Int.
- **A sample favors no order, if the bits that reach it are fair.** Each try makes a number of the fewest bits that can hold any index, and uses no random bit twice. The first try that's below the count is the index of the order that you get, and it only gives up after 128 that aren't. The last step, from that to "equally likely", isn't itself a claim. That the bits are the ones your closure returned is only tested.
- `check` and `big_rank` accept exactly the valid orders. A graph that `Precedence.new` accepts has at least one.
- `is_forced` says yes only when a path of edges links the pair, and then every valid order has them that way round. When it says no of two different items, no path leads from the first to the second.
- No valid order puts an item before `earliest` or after `latest`, and some order reaches each.
- A pair's three calls run out of budget together, and never for a forced pair.
- **Every loop ends, and no index, sum or division in this package's code can fail.**

**Where the proofs stop**
- They rely on Stet's own libraries `big`, `graph` and std, which are proved separately, and not in full. `graph` has two of the three calls of `panic` that `stet add` reports. They aren't proved unreachable, though `Precedence.new` refuses an edge that leads nowhere.
- Asking about an item that doesn't exist panics, and memory can run out. One `panic` is left in `chance_before`, because `big` makes no claim about dividing to a float.
- The claims about `sample` are proved for the closures that this project passes it. They don't show that your bits are fair.
- Nothing proves that a budget is enough for a graph, or that it limits time and memory.

**Only tested**
- **The budget.** The tests pin the steps that several graphs take, and test/large.stet sees four hard cases refused at the default.
- **Memory.** On many shapes of graph, the tests hold counting and a pair's query to their budgets, and fetching, ranking and sampling to an amount in proportion to the order.
- **That the numbering stays as it is,** however the edges are written. The tests compare it with a plain model, and with indexes that the first version gave.
- That `chance_before` divides its two counts and rounds to the nearest F64.
- That just the bad graphs are refused, and the reasons that `BadGraph` and `BadOrder` give.

The tests also compare the package with brute force on every graph shape of up to five items and on random larger ones, and its counts with known formulas on graphs of up to a million items.
