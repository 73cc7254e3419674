# orders
A Stet package that counts, lists and uniformly samples the orders that a set of precedence edges allows, and says how often one item comes before another. It can also follow a run that's under way, and say what can go next.

Add it to your project with `stet add PATH/TO/THIS/FOLDER local/orders`. Items are numbered from 0, and an edge `(a, b)` means that a comes somewhere before b.

```stet
import local/orders { Orders, Precedence }
import random

fn main() {
  rules = Precedence.new(4, [(0, 2), (1, 2), (1, 3)])
  Console.print("{rules.earliest(3)} to {rules.latest(3)}")  // 1 to 3
  Console.print("{rules.is_forced(1, 3)} {rules.is_forced(0, 3)}")  // true false

  all = Orders.new(rules)
  Console.print("{all.count()}")  // 5
  Console.print("{all.chance_before(0, 3)}")  // 0.8
  Console.print("{all.rank([1, 0, 3, 2])}")  // 3
  for order in all.iter() { Console.print("{order}") }

  var rng = random.new(7)
  Console.print("{all.sample(() => rng.next())}")
}
```
[demo/main.stet](demo/main.stet) is a longer program, whose items have names.

## The calls
A `Precedence` is the graph. Its calls need no counting, so they work on any graph, and all but `positions` take about linear time.

| Call | What it does |
|-|-|
| `Precedence.new(item_count, edges)` | Fails with `BadGraph` if an edge names no item, the edges form a cycle, or there are over 2^30 items or edges. |
| `check(order)` | Fails with `BadOrder`, which says what's wrong, unless the order is valid. |
| `is_forced(a, b)` | Says whether a comes before b in every valid order. |
| `earliest(item)`, `latest(item)` | The lowest and highest position that the item can have, from 0. |
| `positions()` | Both of those for every item, by item number. Each `PositionRange` has an `earliest` and a `latest`. |

An `Orders` counts a graph's orders once, and answers from those counts. It keeps the graph as `rules`.

| Call | What it does |
|-|-|
| `Orders.new(rules, max_steps)` | Counts the orders, or fails with `OverBudget`. |
| `count()` | The number of valid orders. |
| `nth(index)` | The order with that index, from 0, or none if there isn't one. |
| `rank(order)` | The order's index. It fails with `BadOrder` if the order isn't valid. |
| `iter()`, `iter_from(index)` | Lists the orders by index, one at a time. `iter_from` takes a `big.Nat`. |
| `sample(random_word)` | Draws an order uniformly, given a closure that returns 64 random bits. **A narrower source skews it,** as the next section explains. |
| `count_before(a, b, max_steps)` | The number of orders that put a before b, or `OverBudget`. |
| `chance_before(a, b, max_steps)` | The same, as a share from 0 to 1, rounded to an F64. |

- **Counts outgrow an Int quickly:** 21 unrelated items are enough. `count`, `rank` and `count_before` then fail with `Overflow`. `big_count`, `big_nth`, `big_rank` and `big_count_before` use a `big.Nat`, and never overflow. Nor do listing, sampling and chances.
- **The numbering isn't dictionary order.** It depends only on the number of items and on which pairs are forced, so reordering, repeating or spelling out implied edges doesn't change an index.
- **Asking about an item that doesn't exist** is a mistake in the caller, and panics as a list's index would.

## Sampling needs all 64 bits
`sample` trusts every bit of each word. **A source with fewer random bits gives skewed samples, and no error.** If the upper half of each word is zero, most orders of a large graph can never be drawn: with 14 unrelated items, every sample begins with item 0. A graph with at most 2^32 orders still looks fine, so a small test won't show it.

If your source gives 32 bits at a time, make each word from two draws:

```stet
import local/orders { Orders, Precedence }
import random

// This stands for your own source. All 32 of its bits have to be random.
fn next_u32(edit rng: random.Rng) -> u32 { u32(rng.next() >> 32) }

fn main() {
  all = Orders.new(Precedence.new(14, []))
  var rng = random.new(7)
  order = all.sample(() => (u64(next_u32(edit rng)) << 32) | u64(next_u32(edit rng)))
  Console.print("{order}")
}
```

## Following a run
A `Run` is a counted graph, with the items that are done so far. Its *completions* are the whole valid orders that begin with those items. Items keep their numbers, and positions count from the start of the whole order.

```stet
import local/orders { Orders, Precedence, Run }

fn main() {
  all = Orders.new(Precedence.new(4, [(0, 2), (1, 2), (1, 3)]))
  var run = Run.new(all, [])
  for item in run.ready() {
    Console.print("{item}: {run.count_next(item)} of {run.count()}")  // 0: 2 of 5, then 1: 3 of 5
  }

  run.advance(1)
  run.advance(2) catch e { Console.print("{e}") }  // item 2 is still waiting for item 0
  Console.print("{run.ready()} {run.earliest(0)} to {run.latest(0)}")  // [0, 3] 1 to 2
  for order in run.iter() { Console.print("{order}") }  // The three orders that begin with 1.

  run.advance(0)
  run.advance(3)
  run.take_back(1) catch e { Console.print("{e}") }  // item 1 is needed by item 3, which is done
  run.take_back(0)
  Console.print("{run.done()} {run.ready()}")  // [1, 3] [0]

  while run.undo() is not none {}
  Console.print("{run.done()} {run.chance_next(1)}")  // [] 0.6
}
```
A run borrows its `Orders`, and keeps it as `orders`. Any number of runs can follow the same one.

| Call | What it does |
|-|-|
| `Run.new(all, done)` | Starts with these items done, or fails as the first bad step among them would. |
| `advance(item)` | Does the item next. Otherwise it changes nothing, and fails with a `BadStep`: `no_such_item`, `already_done`, or `waiting`, which also names the lowest undone item with an edge to it. |
| `undo()` | Takes back the last done item and returns it, or none if nothing is done. |
| `take_back(item)` | Takes back a done item, which is then ready again. The others stay done, in their order. Otherwise it changes nothing, and fails with a `BadTakeBack`: `no_such_item`, `not_done`, or `needed` if it has an edge to a done item. `needed` also names the lowest such item, which has to be taken back first. |
| `done()` | The done items, in order. |
| `ready()` | The items that can go next, lowest first. |
| `count_next(item)`, `chance_next(item)` | The number of completions that take the item next, and their share. Both are 0 unless it's ready. |
| `count`, `nth`, `rank`, `iter`, `iter_from`, `sample` | As for an `Orders`, among the completions. They're numbered from 0, in the sequence in which the whole graph lists them. `rank` fails with `OtherBeginning` for a valid order that isn't one of them. |
| `count_before`, `chance_before` | As for an `Orders`, among the completions. A pair that's forced or has a done item needs no budget. |
| `earliest(item)`, `latest(item)` | The lowest and highest position that a completion gives the item. |
| `positions()` | Both of those for every item, by item number. |

Each count and index has a `big_` twin here too, and only overflows if it's too large itself.

## How large a graph can be
The graph is split into independent and consecutive parts. Where a part won't split, the package tries each item that could finish first, splits what's left again, and remembers every set of items that it has met. That can take exponential time, so it has a budget. Steps are counted and not timed, so a call ends the same way on every machine.

- **`max_steps` is optional.** Its default of 500 million usually gives up within 5 seconds, but can take 15 on a tangled graph of half a million items. It allows about half a gigabyte, on top of a few copies of the graph.
- **Implied edges cost no steps in a graph of up to 2,000 items.** There, graphs that allow the same orders fit the same budgets. In a larger graph, counting pays for every different edge, so leave out the implied ones if you can.
- **A pair's query can exhaust its budget on a graph that's easy to count.** A binary tree of 3,000 items is counted in milliseconds, but many of its pairs need more than the default.
- **Fetching, ranking, listing and sampling have no budget,** and can take far longer than counting did. The time for one order grows with the number of items times the length of the count, and a listing pays that for each order.
- **`positions` has no budget either,** and takes memory in proportion to the graph. It passes over the graph twice for every 512 items, so 100,000 items take 0.2 s, and about a second more for each million edges. A chain of a million takes 20 s.

| Graph | Counting | One sample |
|-|-|-|
| 12 items, 14 random edges | 0.1 ms | 5 µs |
| 40 items, 80 random edges | 0.2 s | 30 µs |
| 60 items, 150 random edges | over the default budget | |
| A 10 by 10 grid | 0.5 s | 25 µs |
| A binary tree of 2,000 items | 3 ms | 5 ms |
| 10,000 unrelated items | 10 ms | 0.2 s |
| A chain of a million items | 0.5 s | 50 ms |
| That chain, and 20,000 unrelated items | 0.8 s | 40 s |

A run uses the counts that are already there, so only its pair's query has a budget, and any graph that was counted can be followed to its end. A step or a share takes longer the more deeply its item is nested, and a step also rewrites the count. `take_back` undoes and redoes the steps after its item, but only rewrites the count once. The other calls take about as long as for the whole graph, after counting again the parts that the run has begun. A pair's budget doesn't pay for that, so it doesn't limit that time or memory. These times are for a whole run, with every ready item's share at every step.

| Graph | Counting | Following |
|-|-|-|
| 300 items, with edges to the 5th and 9th after each | 0.1 s | 1 ms |
| A chain of a million items | 0.5 s | 0.2 s |
| 3,000 unrelated items | 1 ms | 0.1 s |
| A chain of 500 items, each of which also waits for an item of its own | 6 ms | 2 s |
| 40,000 stages of 10 items, whose count has 260,000 digits | 0.3 s | 14 s |

## What's proved
A valid order has each item once and respects every edge. The claims are in [core/precedence.stet](core/precedence.stet), [core/counted.stet](core/counted.stet), [core/drawing.stet](core/drawing.stet) and [core/run.stet](core/run.stet), and core/theory/ has the mathematics behind them.

**Of a graph**
- **Counts are exact.** `big_count` is the number of valid orders. `big_count_before`, unless its budget runs out, is the number that have the pair that way round.
- **Every order that you're given is valid,** whether it comes from `nth`, `iter` or `sample`.
- **Ranking an order returns the index that it came from.** Each index below the count has an order, no other index has one, and `iter` lists every valid order once.
- `count`, `rank` and `count_before` give the same numbers as their `big_` twins, and report overflow exactly when those don't fit in an Int.
- **A sample is the order at a fairly drawn index.** Each try makes a number from fresh bits, and can give any index. The first try that's below the count picks your order. It follows that fair bits make every order equally likely, though that last step isn't itself proved.
- `check` and `big_rank` accept exactly the valid orders. A graph that `Precedence.new` accepts has at least one.
- **Two different items are called forced exactly when a path of edges leads from the first to the second.** Every valid order then has them that way round.
- No valid order puts an item before `earliest` or after `latest`, and some order reaches each. `positions` gives the same numbers as those two calls.
- `count_before`, `big_count_before` and `chance_before` all need the same budget for a pair, and none if it's forced.
- **Every loop ends, and no index, sum or division in this package's code can fail.**

**Of a run**
- **Its counts are exact.** `big_count` is the number of valid orders that begin with its done items. `big_count_next` is the number of those that take the item next, and `big_count_before`, unless its budget runs out, is the number that have the pair that way round. The calls that return an Int report overflow exactly when their own answer doesn't fit.
- **A step or a starting list is allowed exactly when some valid order begins that way.** `ready` lists just the items that are allowed next, lowest first. A refusal gives the true reason for the first bad step, and changes nothing. `undo` removes just the last item.
- **A done item can be taken back unless it has an edge to another done item.** The others then stay done, in their order, and the item is ready. A refusal gives the true reason, and changes nothing.
- A refusal that names a second item, as `waiting` and `needed` do, names the lowest one.
- **Completions are numbered from 0 without gaps, in the sequence in which the whole graph lists them.** `nth`, `iter` and `sample` only give completions, `big_rank` accepts exactly those, and ranking one returns the index that it came from. With nothing done, the indexes are the whole graph's.
- `sample` draws a completion's index in the same fair way as an order's.
- No completion puts an item before `earliest` or after `latest`, and some completion reaches each. `positions` gives the same numbers as those two calls.
- A pair's three calls all need the same budget, and none if the pair is forced or has a done item.
- **Its history leaves no trace.** Its counts, indexes, positions and ready items depend only on the graph and the done list, whatever was refused, undone or taken back on the way.

**Where the proofs stop**
- They rely on Stet's own libraries `big`, `graph` and std, which aren't proved in full.
- Asking about an item that doesn't exist panics, and memory can run out.
- `stet add` reports three calls of `panic`, which aren't proved unreachable. Two are in `graph`, and one is where a chance is worked out. It also reports two guards and three loops, which the package's claims do prove safe.
- The claims about `sample` are proved for the closures that this project passes it. Nothing checks that your bits are fair.
- Nothing proves that a budget is enough for a graph, or that it limits time and memory.

**Only tested**
- **That a program which relies on these claims can be released.** Its release proves them again, which can take a few minutes the first time. [slow/importers.sh](slow/importers.sh) releases four such programs from nothing, and one of them makes every call. `stet prove` here can pass when that fails, so run it after changing core/.
- **Chances and shares:** that `chance_before` and `chance_next` give the ratio of their two counts, rounded to the nearest F64.
- **That every good graph is accepted,** and that `BadGraph`, `BadOrder` and `OtherBeginning` give the right reasons.
- **That `sample` uses the bits that your closure returned, and only gives up after 128 misses in a row.** Also that a run with nothing done draws the whole graph's sample from the same bits, and that a finished one asks for none.
- **That the numbering stays as it is,** however the edges are written. The tests compare it with a plain model, and with indexes that the first version gave.
- **The budget.** The tests pin the steps that several graphs take, and check that implied edges don't change them, that a run's history doesn't change a pair's, and that a step never adds to them. test/large.stet sees four hard cases refused at the default.
- **Memory.** On many shapes of graph, the tests hold counting and a pair's query to their budgets, and fetching, ranking, sampling and a run's steps to an amount in proportion to the order. They hold `positions` to one in proportion to the graph.
- **How fast `positions` is.** test/large.stet gives it 3 seconds on each of four graphs of about 100,000 items.
- **How fast a run is.** test/large.stet follows the graph of 300 items in less time than counting it takes, and a chain of 100,000 within 3 seconds. It takes back an item from before that chain within a second, and the first of 10,000 unrelated items no slower than by undoing and advancing.

The tests also compare the package with brute force on every graph shape of up to five items and on random larger ones, and its counts with known formulas on graphs of up to a million items. They compare every run of those small graphs with brute force too, and runs of larger ones with counting the remaining items afresh.
