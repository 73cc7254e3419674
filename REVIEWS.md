# Reviews

## 2027-01-07, at 4e36982
**No bug found.** All of this went through a separate program that added the package with `stet add`.

- **Answers.** 2,300 graphs of up to 158 items (grids, trees, braids and random ones, nested side by side and in sequence) agreed with a separate Python model, over good and bad steps, undos and requests to take back. That covered counts, ready items, shares and chances to the last bit, pairs, positions and each refusal's reason. Ranks came back as their orders and kept the whole graph's sequence, and indexes and samples were the same in a fresh run with implied edges added.
- **Edges of the rules.** No items, item numbers beyond 32 bits, over 2^30 items, 1,000 graphs with cycles, chances down to subnormal and 0, indexes past the end, a source of bits that fails or is stuck, and 8 tasks on one counted graph. The README's examples print what they say.
- **Size.** A chain of 2 million, an item with a million edges from it, an edge repeated 3 million times, and a `Precedence` of 2^27 items (5 s and 3.7 GB, so the limit of 2^30 wasn't tried). In 11 trials on six large graphs, `take_back` was faster than undoing and advancing, or within 2 ms of it.

### Known gaps, for the owner to decide
README.md or NOTES.md names each of these. They're here because they could hurt a user.

1. **Following a deeply nested graph can take minutes.** Take a chain of k items, each of which also waits for an item of its own: the edges (i, i + 1) and (k + i, i). Advance by random ready items, and ask for each ready item's share at every step. That takes 2 s for k = 500, as the README says, but 26 s for 1,000 and **6½ minutes for 2,000**, which is counted in 0.2 s. With the edges reversed it takes 0.15 s. The shares still add up to 1, and no budget applies. Is that fast enough for a pipeline whose steps each have an input?
2. **`take_back` refuses an item that has an edge to a done item,** though the ticket says "any done item". In its graph N, from [1, 3], taking back 1 fails as `needed(1, 3)`. The refusal looks right, since no valid order begins with [3]. But a scheduler that learns of a failure late may often meet it, and has to take back the dependent items itself, one at a time. This is the open question in NOTES.md.
3. **One step can put a pair over a budget that was enough before it.** Count 50,000 unrelated items with a budget of a billion. `chance_before(0, 1)` gives 0.5 at the default budget, but in a run that has done item 2 it fails with `OverBudget`, because the run pays to count again. It also happened on a graph of 42,403 items that was counted within the default.
4. **A source with fewer than 64 random bits skews samples, with no warning.** With 20 unrelated items and `() => rng.next() >> 32`, all of 100,000 samples began with the same item. The README does ask for 64 bits, but a 32-bit generator is an easy mistake.
