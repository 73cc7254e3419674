// Runs each call on graphs of a realistic size, and well beyond it. It's all one script, since
// scripts run side by side and would disturb each other's times.
import big { Nat }
import orders { Orders, OverBudget, PositionRange, Run, default_budget }
import random
import /tests/graphs { Example, braid, chain, comb, grid, two_chains, unrelated }
import /tests/helpers { orders_of, rules_of }

fn main() {
  try_every_call()
  try_following()
  try_taking_back()
  try_implied_edges()
  try_positions()
  try_pair_after_a_step()
  try_refusals()
}

fn verify(name: Str, is_right: Bool) {
  if not is_right { panic("wrong answer: {name}") }
}

// Prints how long the work takes, and returns that.
fn time<E>(name: Str, work: fn() fails E) -> Duration {
  start = Clock.monotonic()
  work()
  taken = Clock.monotonic() - start
  Console.print("{name}: {taken}")
  taken
}

fn verify_time<E>(name: Str, limit: Duration, work: fn() fails E) {
  if time(name, work) >= limit { panic("too slow: {name} is allowed {limit}") }
}

fn verify_refused(name: Str, budget: Int, call: fn() fails OverBudget) {
  call() catch e { return verify("{name}: budget", e.budget == budget) }
  panic("{name} didn't run out of budget")
}

// Returns the product of the numbers from 1 to n, in steps of `step`, from the top down.
fn factorial(n: Int, step: Int = 1) -> Nat {
  var product = Nat.from_u64(1), factor = n
  while factor > 1 {
    product = product.mul(Nat.from_u64(u64(factor)))
    factor -= step
  }

  product
}

fn divide(n: Nat, divisor: Nat) -> Nat {
  division = n.div_rem(divisor) else panic("the divisor is 0")
  verify("a division's remainder", division.remainder.is_zero())
  division.quotient
}

fn try_every_call() {
  try_graph("10,000 free items", unrelated(10_000), factorial(10_000))
  try_graph(
    "a long chain and a free item",
    chain(999_999).beside(unrelated(1)),
    Nat.from_u64(1_000_000),
  )
  try_graph("a comb", comb(2_000), factorial(1_999, 2))

  // This doesn't split. Its count is the 300th Catalan number.
  try_graph("a ladder", grid(300, 2), divide(factorial(600), factorial(300).mul(factorial(301))))
}

fn try_graph(name: Str, example: Example, expected: Nat) {
  _ = time(name, () => {
    all = orders_of(example)
    verify("{name}: count", all.big_count() == expected)

    var rng = random.new(1)
    order = all.sample(() => rng.next())
    verify("{name}: rank", all.big_nth(all.big_rank(order)) == order)

    (a, b) = (example.item_count - 1, example.item_count - 2)
    verify("{name}: pair", all.big_count_before(a, b).add(all.big_count_before(b, a)) == expected)
    verify("{name}: position", order[all.rules.earliest(a)..all.rules.latest(a) + 1].has(a))
    try_run(name, all, order)
  })
}

// Asks each question halfway along this order, and then goes on to its end and back to its start.
fn try_run(name: Str, all: Orders, order: [Int]) {
  half = order.size / 2
  var run = Run.new(all, order[..half])
  verify("{name}: run's rank", run.big_nth(run.big_rank(order)) == copy order)

  (a, b) = (order[half], order[order.size - 1])
  both_ways = run.big_count_before(a, b).add(run.big_count_before(b, a))
  verify("{name}: run's pair", both_ways == run.big_count())
  verify("{name}: run's position", run.earliest(a) == half and run.latest(b) == order.size - 1)

  for item in order[half..] { run.advance(item) }
  verify("{name}: finished run", run.count() == 1)
  while run.undo() is not none {}
  verify("{name}: undone run", run.big_count() == all.big_count())
}

fn try_following() {
  rules = rules_of(braid(300))
  follow("a braid", braid(300), time("counting a braid", () => { _ = Orders.new(rules) }))
  follow("a chain", chain(100_000), 3s)

  // Here the chain is one of two parts, and a last item has an edge from every other.
  to_last = List.filled_by(100_001, at => (at, 100_001))
  follow("a funnel", chain(100_000).beside(unrelated(2)).with_edges(to_last), 3s)
}

// Goes from nothing done to the end, and asks for the count and each share at every step.
fn follow(name: Str, example: Example, limit: Duration) {
  all = orders_of(example)
  verify_time("following {name}", limit, () => {
    var run = Run.new(all, []), rng = random.new(1)
    for _ in 0..example.item_count {
      ready = run.ready()
      total = ready.sum(item => run.chance_next(item))
      verify("{name}: shares", not run.big_count().is_zero() and (total - 1.0).abs() < 1e-9)
      run.advance(rng.choice(ready) else panic("{name}: nothing is ready"))
    }
  })
}

fn try_taking_back() {
  // The free item was done before nearly all of the chain.
  beside_chain = orders_of(chain(100_000).beside(unrelated(1)))
  var long = Run.new(beside_chain, [100_000] + List.filled_by(99_998, item => item))
  verify("beside a chain: before", long.count() == 1)
  verify_time("taking back from before a chain", 1s, () => long.take_back(100_000))
  verify("beside a chain: after", long.count() == 3 and long.ready() == [99_998, 100_000])

  // Taking back the first of 10,000 done items has to be no slower than doing that by hand.
  free = orders_of(unrelated(10_000))
  done = List.filled_by(10_000, item => item)
  var run = Run.new(free, done), by_hand = Run.new(free, done)
  limit = time("taking back a free item by hand", () => {
    while by_hand.undo() is not none {}
    for item in done[1..] { by_hand.advance(item) }
  })

  verify_time("taking back a free item", limit, () => run.take_back(0))
  verify("free items: done", run.done() == by_hand.done() and run.count() == by_hand.count())
}

// Without their implied edges, these two are counted in about a second.
fn try_implied_edges() {
  _ = time("implied edges", () => {
    verify(
      "a grid that's spelled out",
      "{orders_of(grid(11, 11).spelled_out()).big_count()}"
        == "551174774146602245392053367437420001094064949488253888377205259492780127332520000",
    )

    // Each of 100 setup items has an edge to every item of the grid.
    to_grid = List.filled_by(10_000, at => (at / 100, 100 + at % 100))
    all = orders_of(unrelated(100).beside(grid(10, 10)).with_edges(to_grid))
    verify(
      "a grid with setup items",
      "{divide(all.big_count(), factorial(100))}"
        == "599868742615440724911356453304513631101279740967209774643120000",
    )

    verify("a grid with setup items: pair", all.chance_before(101, 110) == 0.5)
  })
}

fn try_positions() {
  line = rules_of(chain(100_000))
  verify_positions("a chain", () => line.positions(), List.filled_by(100_000, item => (item, item)))

  square = rules_of(grid(300, 300))
  in_square = List.filled_by(90_000, item => {
    (row, column) = (item / 300, item % 300)
    ((row + 1) * (column + 1) - 1, 90_000 - (300 - row) * (300 - column))
  })

  verify_positions("a grid", () => square.positions(), in_square)

  all = orders_of(chain(100_000).beside(unrelated(1)))
  run = Run.new(all, [0])
  in_run = List.filled_by(100_001, item => match item {
    0 => (0, 0)
    100_000 => (1, 100_000)
    else => (item, item + 1)
  })

  verify_positions("a run", () => run.positions(), in_run)

  // Each ten items come before all of the next ten, and they're numbered in no useful order.
  var rng = random.new(1), items = List.filled_by(100_000, item => item)
  rng.shuffle(edit items)
  edges = List.filled_by(999_900, at => (items[at / 10], items[(at / 100 + 1) * 10 + at % 10]))
  layers = rules_of(Example { item_count: 100_000, edges })
  var in_layers = List.filled(100_000, (0, 0))
  for place, item in items { in_layers[item] = (place / 10 * 10, place / 10 * 10 + 9) }
  verify_positions("a million edges", () => layers.positions(), in_layers)
}

fn verify_positions(name: Str, positions: fn() -> List<PositionRange>, expected: [(Int, Int)]) {
  var ranges = List<PositionRange>()
  verify_time("all positions in {name}", 3s, () => { ranges = positions() })
  verify("{name}: positions", ranges.map(range => (range.earliest, range.latest)) == expected)
}

// Counting what's left again takes more than the default budget, but that isn't the pair's work.
fn try_pair_after_a_step() {
  all = Orders.new(rules_of(unrelated(50_000)), 1_000_000_000)
  verify("a pair at the start", all.chance_before(0, 1, 1_000_000) == 0.5)
  run = Run.new(all, [2])
  verify("a pair after a step", run.chance_before(0, 1) == 0.5)
  verify("a pair after a step, on less", run.chance_before(0, 1, 2_000_000) == 0.5)
  verify_time("refusing a pair with no budget", 100ms, () => {
    verify_refused("a pair with no budget", 0, () => { _ = run.chance_before(0, 1, 0) })
  })
}

fn try_refusals() {
  // Each of these has too much work of a different kind: sets to remember, words to multiply, and
  // edges to look at again each time that an item is taken off.
  var rng = random.new(1)
  edges = List.filled_by(400, _ => (rng.below(100), 100 + rng.below(100)))
  for (name, example) in [
    ("a tangle", Example { item_count: 200, edges }),
    ("300,000 free items", unrelated(300_000)),
    ("a longer comb", comb(60_000)),
  ] {
    rules = rules_of(example)
    try_refusal(name, () => { _ = Orders.new(rules) })
  }

  // Counting is quick here, but the last item has 5,000 positions in its own part, and 5,000 items
  // of another to merge with at each.
  all = orders_of(two_chains(10_000).beside(unrelated(1)).with_edges([(0, 10_000)]))
  try_refusal("a hard pair", () => { _ = all.chance_before(10_000, 5_001) })
}

fn try_refusal(name: Str, call: fn() fails OverBudget) {
  _ = time("refusing {name}", () => verify_refused(name, default_budget, call))
}
