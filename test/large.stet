// Runs each call on graphs of a realistic size, and well beyond it.
import big { Nat }
import orders { Orders, PositionRange, Precedence, Run, default_budget }
import random

fn verify(name: Str, is_right: Bool) {
  if not is_right { panic("wrong answer: {name}") }
}

// Returns the product of the numbers from 1 to n, in steps of `step`, from the top down.
fn factorial(n: Int, step: Int = 1) -> Nat {
  var product = Nat.from_u64(1), factor = n
  while factor > 1 {
    product = product.mul(Nat.from_u64(u64(factor)))
    factor -= step
  }

  product
}

fn try_graph(name: Str, item_count: Size, edges: [(Int, Int)], expected: Nat) {
  start = Clock.monotonic()
  all = Orders.new(Precedence.new(item_count, edges))
  verify("{name}: count", all.big_count() == expected)

  var rng = random.new(1)
  order = all.sample(() => rng.next())
  verify("{name}: rank", all.big_nth(all.big_rank(order)) == order)

  a = item_count - 1
  b = item_count - 2
  verify("{name}: pair", all.big_count_before(a, b).add(all.big_count_before(b, a)) == expected)
  verify("{name}: position", order[all.rules.earliest(a)..all.rules.latest(a) + 1].has(a))
  Console.print("{name}: {Clock.monotonic() - start}")
  try_run(name, all, order)
}

// Asks each question halfway along this order, and then goes on to its end and back to its start.
fn try_run(name: Str, all: Orders, order: [Int]) {
  start = Clock.monotonic()
  half = order.size / 2
  var run = Run.new(all, order[..half])
  verify("{name}: run's rank", run.big_nth(run.big_rank(order)) == copy order)

  (a, b) = (order[half], order[order.size - 1])
  both_ways = run.big_count_before(a, b).add(run.big_count_before(b, a))
  verify("{name}: run's pair", both_ways == run.big_count())
  verify("{name}: run's position", run.earliest(a) == half and run.latest(b) == order.size - 1)

  for item in order[half..] { run.advance(item) }
  verify("{name}: finished run", run.count() == 1)
  while run.undo() is not none {}
  verify("{name}: undone run", run.big_count() == all.big_count())
  Console.print("{name}, as a run: {Clock.monotonic() - start}")
}

// Goes from nothing done to the end, and asks for the count and each share at every step.
fn time_to_follow(name: Str, all: Orders) -> Duration {
  start = Clock.monotonic()
  var run = Run.new(all, []), rng = random.new(1)
  for _ in 0..all.rules.item_count {
    ready = run.ready()
    total = ready.sum(item => run.chance_next(item))
    verify("{name}: shares", not run.big_count().is_zero() and (total - 1.0).abs() < 1e-9)
    run.advance(rng.choice(ready) else panic("{name}: nothing is ready"))
  }

  taken = Clock.monotonic() - start
  Console.print("{name}: followed in {taken}")
  taken
}

fn try_following() {
  edges = List.filled_by(295, at => (at, at + 5)) + List.filled_by(291, at => (at, at + 9))
  rules = Precedence.new(300, edges)
  start = Clock.monotonic()
  braid = Orders.new(rules)
  counting = Clock.monotonic() - start
  Console.print("a braid: counted in {counting}")
  verify("a braid: time", time_to_follow("a braid", braid) <= counting)

  links = List.filled_by(99_999, at => (at, at + 1))
  verify(
    "a chain: time",
    time_to_follow("a chain", Orders.new(Precedence.new(100_000, links))) < 3s,
  )

  // Here the chain is one of two parts, and a last item has an edge from every other.
  funnel = Precedence.new(100_002, links + List.filled_by(100_001, at => (at, 100_001)))
  verify("a funnel: time", time_to_follow("a funnel", Orders.new(funnel)) < 3s)
}

// Takes back the first of 10,000 done items, which has to be no slower than doing that by hand.
fn try_against_by_hand() {
  all = Orders.new(Precedence.new(10_000, []))
  done = List.filled_by(10_000, item => item)
  var run = Run.new(all, done), by_hand = Run.new(all, done)
  start = Clock.monotonic()
  run.take_back(0)
  middle = Clock.monotonic()
  while by_hand.undo() is not none {}
  for item in done[1..] { by_hand.advance(item) }
  (taken, taken_by_hand) = (middle - start, Clock.monotonic() - middle)
  Console.print("free items: taken back in {taken}, and by hand in {taken_by_hand}")
  verify("free items: done", run.done() == by_hand.done() and run.count() == by_hand.count())
  verify("free items: time", taken <= taken_by_hand)
}

// Takes back an item that was done before nearly all of a long chain.
fn try_taking_back() {
  all = Orders.new(Precedence.new(100_001, List.filled_by(99_999, at => (at, at + 1))))
  var run = Run.new(all, [100_000] + List.filled_by(99_998, item => item))
  verify("beside a chain: before", run.count() == 1)
  start = Clock.monotonic()
  run.take_back(100_000)
  taken = Clock.monotonic() - start
  Console.print("beside a chain: taken back in {taken}")
  verify("beside a chain: after", run.count() == 3 and run.ready() == [99_998, 100_000])
  verify("beside a chain: time", taken <= 1s)
}

// Each item has an edge to the next in its row, and the next in its column.
fn grid_edges(width: Size) -> List<(Int, Int)> {
  List
    .filled_by(width * width, item => item)
    .flat_map(item => [(item, item + 1), (item, item + width)])
    .filter(((a, b)) => b < width * width and (b % width > 0 or b == a + width))
}

// Without their implied edges, these two are counted in about a second.
fn try_implied_edges() {
  start = Clock.monotonic()
  var edges = List<(Int, Int)>()
  for second in 0..121 {
    for first in 0..second {
      if first % 11 <= second % 11 { edges.push((first, second)) }
    }
  }

  verify(
    "a grid that's spelled out",
    "{Orders.new(Precedence.new(121, edges)).big_count()}"
      == "551174774146602245392053367437420001094064949488253888377205259492780127332520000",
  )

  edges = grid_edges(10).map(((a, b)) => (100 + a, 100 + b))
  edges.append(List.filled_by(10_000, at => (at / 100, 100 + at % 100)))
  all = Orders.new(Precedence.new(200, edges))
  grid_count = all.big_count().div_rem(factorial(100)) else panic("a factorial is never 0")
  verify(
    "a grid with setup items",
    grid_count.remainder.is_zero()
      and "{grid_count.quotient}"
        == "599868742615440724911356453304513631101279740967209774643120000",
  )

  verify("a grid with setup items: pair", all.chance_before(101, 110) == 0.5)
  Console.print("implied edges: {Clock.monotonic() - start}")
}

fn time_positions(
  name: Str,
  item_count: Size,
  positions: fn() -> List<PositionRange>,
  expected: fn(Int) -> (Int, Int),
) {
  start = Clock.monotonic()
  ranges = positions()
  taken = Clock.monotonic() - start
  Console.print("{name}: all positions in {taken}")
  verify(
    "{name}: positions",
    ranges.map(range => (range.earliest, range.latest)) == List.filled_by(item_count, expected),
  )
  verify("{name}: time for positions", taken <= 3s)
}

fn try_positions() {
  links = List.filled_by(99_999, at => (at, at + 1))
  chain = Precedence.new(100_000, links)
  time_positions("a chain", 100_000, () => chain.positions(), item => (item, item))

  grid = Precedence.new(90_000, grid_edges(300))
  time_positions(
    "a grid",
    90_000,
    () => grid.positions(),
    item => {
      (row, column) = (item / 300, item % 300)
      ((row + 1) * (column + 1) - 1, 90_000 - (300 - row) * (300 - column))
    },
  )

  all = Orders.new(Precedence.new(100_001, links))
  run = Run.new(all, [0])
  time_positions(
    "a run",
    100_001,
    () => run.positions(),
    item => match item {
      0 => (0, 0)
      100_000 => (1, 100_000)
      else => (item, item + 1)
    },
  )

  // Each ten items come before all of the next ten, and they're numbered in no useful order.
  var rng = random.new(1), items = List.filled_by(100_000, item => item)
  rng.shuffle(edit items)
  edges = List.filled_by(999_900, at => (items[at / 10], items[(at / 100 + 1) * 10 + at % 10]))
  var places = List.filled(100_000, 0)
  for place, item in items { places[item] = place }
  layers = Precedence.new(100_000, edges)
  time_positions(
    "a million edges",
    100_000,
    () => layers.positions(),
    item => { (places[item] / 10 * 10, places[item] / 10 * 10 + 9) },
  )
}

// Counting what's left again takes more than the default budget, but that isn't the pair's work.
fn try_pair_after_a_step() {
  start = Clock.monotonic()
  all = Orders.new(Precedence.new(50_000, []), 1_000_000_000)
  verify("a pair at the start", all.chance_before(0, 1, 1_000_000) == 0.5)
  run = Run.new(all, [2])
  verify("a pair after a step", run.chance_before(0, 1) == 0.5)
  verify("a pair after a step, on less", run.chance_before(0, 1, 2_000_000) == 0.5)
  Console.print("a pair after a step: {Clock.monotonic() - start}")

  asked = Clock.monotonic()
  _ = run.chance_before(0, 1, 0) catch e {
    return verify("a pair with no budget", e.budget == 0 and Clock.monotonic() - asked < 100ms)
  }

  panic("a pair was answered with no budget")
}

fn try_hard_graph(name: Str, item_count: Size, edges: [(Int, Int)]) {
  start = Clock.monotonic()
  rules = Precedence.new(item_count, edges)
  _ = Orders.new(rules) catch e {
    verify("{name}: budget", e.budget == default_budget)
    return Console.print("{name}: refused in {Clock.monotonic() - start}")
  }

  panic("{name} didn't run out of budget")
}

// Counting is quick here, but the last item has 5,000 positions in its own part, and 5,000 items
// of another to merge with at each.
fn try_hard_pair() {
  start = Clock.monotonic()
  var edges = List.filled_by(9_998, at => (at, at + 2))
  edges.push((0, 10_000))
  all = Orders.new(Precedence.new(10_001, edges))
  _ = all.chance_before(10_000, 5_001) catch e {
    verify("a hard pair: budget", e.budget == default_budget)
    return Console.print("a hard pair: refused in {Clock.monotonic() - start}")
  }

  panic("a hard pair didn't run out of budget")
}

fn main() {
  try_graph("10,000 free items", 10_000, [], factorial(10_000))

  chain = List.filled_by(999_998, at => (at, at + 1))
  try_graph("a long chain and a free item", 1_000_000, chain, Nat.from_u64(1_000_000))

  // Its parts are nested 2,000 deep.
  comb = List.filled_by(1_999, at => (at / 2 * 2, at + 1))
  try_graph("a comb", 2_000, comb, factorial(1_999, 2))

  // This doesn't split. Its count is the 300th Catalan number.
  var ladder = List.filled_by(598, at => (at, at + 2))
  for rung in 0..300 { ladder.push((2 * rung, 2 * rung + 1)) }
  catalan = factorial(600).div_rem(factorial(300).mul(factorial(301)))?.quotient
  try_graph("a ladder", 600, ladder, catalan else panic("a factorial is never 0"))

  try_following()
  try_taking_back()
  try_against_by_hand()
  try_implied_edges()
  try_positions()
  try_pair_after_a_step()

  // Each of these has too much work of a different kind: sets to remember, words to multiply, and
  // edges to look at again each time that an item is taken off.
  var rng = random.new(1)
  try_hard_graph("a tangle", 200, List.filled_by(400, _ => (rng.below(100), 100 + rng.below(100))))
  try_hard_graph("300,000 free items", 300_000, [])
  try_hard_graph("a longer comb", 60_000, List.filled_by(59_999, at => (at / 2 * 2, at + 1)))
  try_hard_pair()
}
