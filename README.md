# orders
A dependency graph rarely fixes a single order. This Stet package tells a tester or a scheduler how much freedom is left. It counts, lists and uniformly samples the orders that a set of precedence edges allows, and says how often one item comes before another. It can also follow a run that's under way, and say what can go next.

## Counting a graph's orders
Add the package to your project with `stet add PATH/TO/THIS/FOLDER local/orders`. Items are numbered from 0, and an edge `(a, b)` means that a comes somewhere before b. An order is *valid* if it has each item once and respects every edge.

Describe the graph as a `Precedence`, count it once with `Orders.new`, and then ask your questions.

```stet
import local/orders { Orders, Precedence }
import random

fn main() {
  rules = Precedence.new(4, [(0, 2), (1, 2), (1, 3)])
  Console.print("{rules.earliest(3)} to {rules.latest(3)}")  // 1 to 3
  Console.print("{rules.is_forced(1, 3)} {rules.is_forced(0, 3)}")  // true false

  all = Orders.new(rules)
  Console.print("{all.count()}")  // 5
  Console.print("{all.chance_before(0, 3)}")  // 0.8
  Console.print("{all.rank([1, 0, 3, 2])}")  // 3
  for order in all.iter() { Console.print("{order}") }  // All five, from [0, 1, 2, 3].

  var rng = random.new(7)
  Console.print("{all.sample(() => rng.next())}")  // [1, 0, 2, 3]
}
```
[demo/main.stet](demo/main.stet) is a longer program, whose items have names.

## What's proved, and what's only tested
These things are proved of a graph's orders, and of those that can still complete a run.
- **Counts are exact,** including a pair's. A call that returns an Int reports overflow exactly when its answer doesn't fit.
- **Every order that you're given is valid,** and in a run it begins with the done items.
- **Each order has just one index,** and ranking it returns that index. The indexes go from 0 without gaps, and a listing gives every order once. A run's are in the same sequence as the whole graph's.
- **A sample is the order at the first drawn index that's in range,** and each draw can give any index. It follows that fair bits make every order equally likely, though that last step isn't itself proved.
- **Two different items are called forced exactly when a path of edges leads from the first to the second.**
- **No order puts an item before its earliest position or after its latest,** and some order reaches each.
- `check` accepts exactly the valid orders, and a graph that's accepted has at least one.
- A pair's three calls all need the same budget, and none if the pair is forced or has a done item.
- **A run allows a step exactly when some valid order begins that way.** It takes back a done item unless that has an edge to another done item. `undo` removes just the last item. A refusal gives the true reason, and changes nothing.
- **A run's history leaves no trace** in its counts, indexes, positions or ready items.
- Every loop ends, and no index, sum or division in this package's code can fail.

The proofs rely on Stet's libraries `big`, `graph` and std, which aren't proved in full, and memory can still run out. `stet add` reports three calls of `panic` that aren't proved unreachable, two in `graph` and one where a chance is worked out. It also reports two guards and three loops, which the claims do prove safe.

These things are only tested.
- A chance is the ratio of its two counts, rounded to the nearest F64.
- Every good graph is accepted, and `BadGraph`, `BadOrder` and `OtherBeginning` give the right reasons.
- `sample` uses the bits that your closure returned, and only gives up after 128 misses. With nothing done, a run draws what the whole graph does. The claims about sampling are proved just for the closures that this project passes.
- The numbering stays the same in every version, however the edges are written.
- A budget limits time and memory, and implied edges cost none of it in a graph of up to 2,000 items.
- Following a run and `positions` are quick on large graphs, and the calls that have no budget take memory in proportion to the graph.
- A program that relies on the claims can be released. Its first release proves them again, which can take a few minutes.

The tests also compare the answers with brute force on small graphs, and with known formulas on large ones.

## The calls
A `Precedence` needs no counting, so its calls work on any graph. All but `positions` take about linear time.

| Call | What it does |
|-|-|
| `Precedence.new(item_count, edges)` | Fails with `BadGraph` if an edge names no item, the edges form a cycle, or there are over 2^30 items or edges. |
| `check(order)` | Fails with `BadOrder`, which says what's wrong, unless the order is valid. |
| `is_forced(a, b)` | Says whether a comes before b in every valid order. |
| `earliest(item)`, `latest(item)` | Returns the item's lowest or highest position, from 0. |
| `positions()` | Returns both for every item, as a `PositionRange` with an `earliest` and a `latest`. |

An `Orders` answers from its counts, and keeps the graph as `rules`.

| Call | What it does |
|-|-|
| `Orders.new(rules, max_steps)` | Counts the orders, or fails with `OverBudget`. |
| `count()` | Returns the number of valid orders. |
| `nth(index)`, `rank(order)` | Turns an index into an order, or back. `nth` returns none if there's no such order, and `rank` fails with `BadOrder`. |
| `iter()`, `iter_from(index)` | Lists the orders by index, one at a time. `iter_from` takes a `big.Nat`. |
| `sample(random_word)` | Draws an order, given a closure that returns 64 random bits. It fails with `BadRandomness` if 128 draws in a row are out of range. |
| `count_before(a, b, max_steps)`, `chance_before(a, b, max_steps)` | Returns the number or the share of the orders that put a before b, or fails with `OverBudget`. |

- **Counts outgrow an Int quickly,** as with 21 unrelated items, and a call then fails with `Overflow`. `big_count`, `big_nth`, `big_rank` and `big_count_before` use a `big.Nat`, and never overflow. Nor do listing, sampling and chances.
- **A chance can round to 0 or 1** though it isn't certain, so ask `is_forced`, or a run's `ready`.
- **The numbering isn't dictionary order.** It depends only on the number of items and the forced pairs, so you can store an index.
- **Asking about an item that doesn't exist panics,** as a list's index would.
- **`sample` needs all 64 bits.** A narrower source gives skewed samples and no error, and a test with at most 2^32 orders won't show it. If your source gives 32 bits, make each word from two draws, as in `() => (u64(next_u32()) << 32) | u64(next_u32())`.

## Following a run
A `Run` is a counted graph, with the items that are done so far. Its *completions* are the whole valid orders that begin with those items. It borrows its `Orders` and keeps it as `orders`, so any number of runs can follow the same one.

```stet
import local/orders { Orders, Precedence, Run }

fn main() {
  all = Orders.new(Precedence.new(4, [(0, 2), (1, 2), (1, 3)]))
  var run = Run.new(all, [])
  for item in run.ready() {
    Console.print("{item}: {run.count_next(item)} of {run.count()}")  // 0: 2 of 5, then 1: 3 of 5
  }

  run.advance(1)
  run.advance(2) catch e { Console.print("{e}") }  // item 2 is still waiting for item 0
  Console.print("{run.ready()} {run.earliest(0)} to {run.latest(0)}")  // [0, 3] 1 to 2
  for order in run.iter() { Console.print("{order}") }  // The three orders that begin with 1.

  run.advance(0)
  run.advance(3)
  run.take_back(1) catch e { Console.print("{e}") }  // item 1 is needed by item 3, which is done
  run.take_back(0)
  Console.print("{run.done()} {run.ready()}")  // [1, 3] [0]

  while run.undo() is not none {}
  Console.print("{run.done()} {run.chance_next(1)}")  // [] 0.6
}
```

| Call | What it does |
|-|-|
| `Run.new(all, done)` | Starts with these items done, or fails as the first bad step among them would. |
| `advance(item)` | Does the item next, or fails with a `BadStep`: `no_such_item`, `already_done`, or `waiting`, which names the lowest undone item with an edge to it. |
| `undo()` | Takes back the last done item and returns it, or returns none. |
| `take_back(item)` | Makes a done item ready again, and leaves the others done in their order. Or it fails with a `BadTakeBack`: `no_such_item`, `not_done`, or `needed`, which names the lowest done item with an edge from it. |
| `done()`, `ready()` | Returns the done items in order, or those that can go next, lowest first. |
| `count_next(item)`, `chance_next(item)` | Returns the number or the share of the completions that take the item next, which is 0 unless it's ready. `big_count_next` never overflows. |

A run also has `earliest`, `latest`, `positions` and all the questions of an `Orders`, which it answers among its completions. Positions count from the start of the whole order. `rank` fails with `OtherBeginning` for a valid order that isn't a completion.

## How large a graph can be
Counting splits the graph into independent and consecutive parts. A part that won't split can take exponential time, so counting has a budget of steps, and ends the same way on every machine. A binary tree of 2,000 items takes milliseconds, and a 10 by 10 grid or a chain of a million takes half a second. But 60 items with 150 random edges can be over the default budget.

- **`max_steps` is optional.** Its `default_budget` of 500 million usually gives up within 5 seconds, or 15 on a very large graph. It allows about half a gigabyte, on top of a few copies of the graph.
- **Implied edges cost no steps in a graph of up to 2,000 items.** In a larger one, leave them out if you can.
- **Each query about a pair has a fresh budget,** which it can exhaust on a graph that's easy to count, such as a binary tree of 3,000 items.
- **No other call has a budget, and some can take far longer than counting did.** Fetching, ranking, sampling or listing one order takes time that grows with the number of items times the length of the count. That's 0.2 s for 10,000 unrelated items, and 40 s for 20,000 beside a chain of a million.
- **`positions` takes time that grows as the square of the graph,** though its memory only grows in proportion. That's 0.2 s for 100,000 items, with a second more for each million edges, and 20 s for a chain of a million.
- **Any counted graph can be followed to its end,** but a step or a share is slower if its item is deeply nested or the count is long. Asking for every share along a chain whose items each wait for one of their own takes 2 s for 500 links, and minutes for 2,000. `take_back` undoes and redoes the steps after its item.
- **A run counts again the parts that it has begun** before it fetches, ranks, samples, lists or compares a pair. A pair's budget doesn't limit that time or memory.

## Changing the package
The code and its claims are in core/, with the lemmas in core/proofs/ and the mathematics in core/theory/. `stet prove` can pass here while an importer's release fails, so run [slow/importers.sh](slow/importers.sh) after any change to core/.
