// Runs each call on graphs of a realistic size, and well beyond it.
import big { Nat }
import orders { Orders, Precedence, default_budget }
import random

fn verify(name: Str, is_right: Bool) {
  if not is_right { panic("wrong answer: {name}") }
}

// Returns the product of the numbers from 1 to n, in steps of `step`, from the top down.
fn factorial(n: Int, step: Int = 1) -> Nat {
  var product = Nat.from_u64(1), factor = n
  while factor > 1 {
    product = product.mul(Nat.from_u64(u64(factor)))
    factor -= step
  }

  product
}

fn try_graph(name: Str, item_count: Size, edges: [(Int, Int)], expected: Nat) {
  start = Clock.monotonic()
  all = Orders.new(Precedence.new(item_count, edges))
  verify("{name}: count", all.big_count() == expected)

  var rng = random.new(1)
  order = all.sample(() => rng.next())
  verify("{name}: rank", all.big_nth(all.big_rank(order)) == order)

  a = item_count - 1
  b = item_count - 2
  verify("{name}: pair", all.big_count_before(a, b).add(all.big_count_before(b, a)) == expected)
  verify("{name}: position", order[all.rules.earliest(a)..all.rules.latest(a) + 1].has(a))
  Console.print("{name}: {Clock.monotonic() - start}")
}

fn try_hard_graph(name: Str, item_count: Size, edges: [(Int, Int)]) {
  start = Clock.monotonic()
  rules = Precedence.new(item_count, edges)
  _ = Orders.new(rules) catch e {
    verify("{name}: budget", e.budget == default_budget)
    return Console.print("{name}: refused in {Clock.monotonic() - start}")
  }

  panic("{name} didn't run out of budget")
}

// Counting is quick here, but the last item has 5,000 positions in its own part, and 5,000 items
// of another to merge with at each.
fn try_hard_pair() {
  start = Clock.monotonic()
  var edges = List.filled_by(9_998, at => (at, at + 2))
  edges.push((0, 10_000))
  all = Orders.new(Precedence.new(10_001, edges))
  _ = all.chance_before(10_000, 5_001) catch e {
    verify("a hard pair: budget", e.budget == default_budget)
    return Console.print("a hard pair: refused in {Clock.monotonic() - start}")
  }

  panic("a hard pair didn't run out of budget")
}

fn main() {
  try_graph("10,000 free items", 10_000, [], factorial(10_000))

  chain = List.filled_by(999_998, at => (at, at + 1))
  try_graph("a long chain and a free item", 1_000_000, chain, Nat.from_u64(1_000_000))

  // Its parts are nested 2,000 deep.
  comb = List.filled_by(1_999, at => (at / 2 * 2, at + 1))
  try_graph("a comb", 2_000, comb, factorial(1_999, 2))

  // This doesn't split. Its count is the 300th Catalan number.
  var ladder = List.filled_by(598, at => (at, at + 2))
  for rung in 0..300 { ladder.push((2 * rung, 2 * rung + 1)) }
  catalan = factorial(600).div_rem(factorial(300).mul(factorial(301)))?.quotient
  try_graph("a ladder", 600, ladder, catalan else panic("a factorial is never 0"))

  // Each of these has too much work of a different kind: sets to remember, words to multiply, and
  // edges to look at again each time that an item is taken off.
  var rng = random.new(1)
  try_hard_graph("a tangle", 200, List.filled_by(400, _ => (rng.below(100), 100 + rng.below(100))))
  try_hard_graph("300,000 free items", 300_000, [])
  try_hard_graph("a longer comb", 60_000, List.filled_by(59_999, at => (at / 2 * 2, at + 1)))
  try_hard_pair()
}
