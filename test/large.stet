// Runs each call on graphs of a realistic size, and well beyond it.
import big { Nat }
import orders { Orders, Precedence, default_budget }
import random

fn verify(name: Str, is_right: Bool) {
  if not is_right { panic("wrong answer: {name}") }
}

// Returns the product of the numbers from 1 to n, in steps of `step`, from the top down.
fn factorial(n: Int, step: Int = 1) -> Nat {
  var product = Nat.from_u64(1), factor = n
  while factor > 1 {
    product = product.mul(Nat.from_u64(u64(factor)))
    factor -= step
  }

  product
}

fn try_graph(name: Str, item_count: Size, edges: [(Int, Int)], expected: Nat) {
  start = Clock.monotonic()
  all = Orders.new(Precedence.new(item_count, edges))
  verify("{name}: count", all.big_count() == expected)

  var rng = random.new(1)
  order = all.sample(() => rng.next())
  verify("{name}: rank", all.big_nth(all.big_rank(order)) == order)

  a = item_count - 1
  b = item_count - 2
  verify("{name}: pair", all.big_count_before(a, b).add(all.big_count_before(b, a)) == expected)
  verify("{name}: position", order[all.rules.earliest(a)..all.rules.latest(a) + 1].has(a))
  Console.print("{name}: {Clock.monotonic() - start}")
}

fn try_hard_graph() {
  var rng = random.new(1)
  edges = List.filled_by(400, _ => (rng.below(100), 100 + rng.below(100)))
  rules = Precedence.new(200, edges)
  _ = Orders.new(rules) catch e { return verify("budget", e.budget == default_budget) }
  panic("a hard graph didn't run out of budget")
}

fn main() {
  try_graph("10,000 free items", 10_000, [], factorial(10_000))

  chain = List.filled_by(999_998, at => (at, at + 1))
  try_graph("a long chain and a free item", 1_000_000, chain, Nat.from_u64(1_000_000))

  // Its parts are nested 2,000 deep.
  comb = List.filled_by(1_999, at => (at / 2 * 2, at + 1))
  try_graph("a comb", 2_000, comb, factorial(1_999, 2))

  // This doesn't split. Its count is the 300th Catalan number.
  var ladder = List.filled_by(598, at => (at, at + 2))
  for rung in 0..300 { ladder.push((2 * rung, 2 * rung + 1)) }
  catalan = factorial(600).div_rem(factorial(300).mul(factorial(301)))?.quotient
  try_graph("a ladder", 600, ladder, catalan else panic("a factorial is never 0"))

  try_hard_graph()
}
