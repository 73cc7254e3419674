# Reviews

## 2027-01-07, at 4e36982
**No bug found.** All of this went through a separate program that added the package with `stet add`.

- **Answers.** 2,300 graphs of up to 158 items (grids, trees, braids and random ones, nested side by side and in sequence) agreed with a separate Python model, over good and bad steps, undos and requests to take back. That covered counts, ready items, shares and chances to the last bit, pairs, positions and each refusal's reason. Ranks came back as their orders and kept the whole graph's sequence, and indexes and samples were the same in a fresh run with implied edges added.
- **Edges of the rules.** No items, item numbers beyond 32 bits, over 2^30 items, 1,000 graphs with cycles, chances down to subnormal and 0, indexes past the end, a source of bits that fails or is stuck, and 8 tasks on one counted graph. The README's examples print what they say.
- **Size.** A chain of 2 million, an item with a million edges from it, an edge repeated 3 million times, and a `Precedence` of 2^27 items (5 s and 3.7 GB, so the limit of 2^30 wasn't tried). In 11 trials on six large graphs, `take_back` was faster than undoing and advancing, or within 2 ms of it.

### Known gaps, for the owner to decide
README.md or NOTES.md names each of these. They're here because they could hurt a user.

1. **Following a deeply nested graph can take minutes.** Take a chain of k items, each of which also waits for an item of its own: the edges (i, i + 1) and (k + i, i). Advance by random ready items, and ask for each ready item's share at every step. That takes 2 s for k = 500, as the README says, but 26 s for 1,000 and **6½ minutes for 2,000**, which is counted in 0.2 s. With the edges reversed it takes 0.15 s. The shares still add up to 1, and no budget applies. Is that fast enough for a pipeline whose steps each have an input?
2. **`take_back` refuses an item that has an edge to a done item,** though the ticket says "any done item". In its graph N, from [1, 3], taking back 1 fails as `needed(1, 3)`. The refusal looks right, since no valid order begins with [3]. But a scheduler that learns of a failure late may often meet it, and has to take back the dependent items itself, one at a time. This is the open question in NOTES.md.
3. **One step can put a pair over a budget that was enough before it.** Count 50,000 unrelated items with a budget of a billion. `chance_before(0, 1)` gives 0.5 at the default budget, but in a run that has done item 2 it fails with `OverBudget`, because the run pays to count again. It also happened on a graph of 42,403 items that was counted within the default.
4. **A source with fewer than 64 random bits skews samples, with no warning.** With 20 unrelated items and `() => rng.next() >> 32`, all of 100,000 samples began with the same item. The README does ask for 64 bits, but a 32-bit generator is an easy mistake.

## 2027-01-07, a second review, at b6d0282
**One bug: a program that relies on the package's claims can't be released.** No answer was wrong. This review looked at importers that prove things, long numbers, other targets and the budget.

### Bug
**Input.** In a new `tool` project, run `stet add THIS/FOLDER local/orders`, put this in src/main.stet, and run `stet release`.
```stet
must terminate

import local/orders { Orders, Precedence, Run }

fn main() {
  all = Orders.new(Precedence.new(4, [(0, 2), (1, 2), (1, 3)]))
  run = Run.new(all, [1])
  Console.print("{run.count()}")
}
```
**The right answer** is a release that prints 3. SPEC.md asks for a package that other programs import, and README.md says that every loop ends, and that the package's claims prove the loops that `stet add` reports. The same program passes `stet prove` in a subfolder of this project.

**What happened,** with Stet 20270105-b000e3838:
```
deps/local.orders/core/progress.stet:264:3: warning: may-not-terminate: Can't prove that this loop ends. This is in package `local/orders`. Its author needs to fix it. …
release: FAILED: 2 claims aren't proved (deps/local.orders/core/beginning.stet:210, deps/local.orders/core/proofs/plan.stet:212).
```
Two other kinds of importer are refused too, and both pass `stet prove` inside this project:
- The README's example of a run, with `must only panic explicitly` above it. This one also fails at core/theory/remainders.stet:41.
- A program with no `must` line and no `Run`, that has one claim of its own. A function that returns `all.nth(0)`, with `claim if result is some(order) { order.size == all.rules.item_count }`, fails at core/proofs/plan.stet:212.

The importer's `stet prove deps` passes, but doesn't help its release. This project's own `stet prove --thorough` passes, so the gate doesn't see the failure. Importers that need none of the package's claims are released as usual.

### What else was tried
- **Long numbers.** 120 nested graphs of 400 to 9,000 items, with counts of up to 22,751 digits, agreed with a separate Python model. That covered the order at each index tried (including those at a word's boundary), ranks, listings, every item's positions, and a run's counts and shares after taking back. Pairs were compared on the graphs of up to 1,500 items.
- **Other targets, and the version before `take_back`.** On 90 graphs, the native, JavaScript and Wasm builds gave the same answers, samples and refusals for lack of budget. So did 51cfbda, in the same time.
- **The budget.** On over 30 large or hard graphs, counting and a pair's query always ended within 7 seconds at the default. A cycle of 2 million items is refused in 0.1 s.

### More known gaps, for the owner to decide
1. **Every item's positions take minutes on a long graph.** Asking for `earliest` and `latest` of each item in a chain takes 58 s for 100,000 items, and **4 minutes for 200,000**, which is counted in 0.1 s. The README does say that each call is linear, but SPEC.md offers "each item's" positions, and no call gives them all at once.
2. **Implied edges can put a graph over its budget.** Put 100 setup items before a 10 by 10 grid. With an edge from each to the grid's first item, it's counted in 0.6 s. With an edge from each to every item of the grid, which allows the same orders, it fails with `OverBudget`. So does an 11 by 11 grid with all its implied edges. The README says that such edges don't change an index, and doesn't warn that they cost steps.
3. **A pair can be refused on a graph that's easy to count.** A binary tree of 3,000 items, with the edges ((i - 1) / 2, i), is counted in 8 ms. But `chance_before` failed with `OverBudget` for 9 of 20 random pairs. The pair (2999, 2000) took 10 s with a larger budget.
4. **A listing can take over half a minute for each order,** as the README warns. For a chain of a million items and 20,000 unrelated ones, the first three orders took 74 s. No budget applies.
