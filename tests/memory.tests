import orders { Orders, OverBudget, Precedence, Run }
import random
import tasks
import ./graphs { Example, chain, grid, pipeline, tree, unrelated, zigzag }
import ./helpers { orders_of, rules_of }

// Fails the test if the call ever holds more than this many bytes.
fn within<R: Copy + Owned, E: Copy>(bytes: Int, call: concurrent fn() -> R fails E) -> R {
  tasks.isolated(limits: tasks.Limits { memory: bytes }, call)
}

// Each of these makes a different part of the work large, and so does each pair of them.
type Kind = long_chain | short_chain | free | tree | stages | ladder | zigzag

fn Kind.graph(self) -> Example {
  match self {
    :long_chain => chain(12_000)
    :short_chain => chain(1_500)
    :free => unrelated(1_000)
    :tree => tree(500)
    :stages => pipeline(200, unrelated(5))
    :ladder => grid(2, 40)
    :zigzag => zigzag(24)
  }
}

// A step stands for a byte, give or take a quarter. Apart from that, a call may hold a few copies
// of the graph.
fn allowance(example: Example, max_steps: Int) -> Int {
  max_steps * 5 / 4 + 32 * example.item_count + 96 * example.edges.size
}

const budgets = [0, 100_000, 1_000_000, 3_000_000, 8_000_000]

test "counting holds no more memory than its budget, whether or not that's enough" {
  example = each(Kind.all).graph().beside(each(Kind.all).graph())
  rules = rules_of(example)
  for max_steps in budgets {
    expect within(allowance(example, max_steps), () => {
      _ = Orders.new(rules, max_steps) catch OverBudget(_) { return }
    }) succeeds
  }
}

test "a pair's query holds no more memory than its budget, whether or not that's enough" {
  one = each(Kind.all).graph()
  other = each(Kind.all).graph()
  example = one.beside(other)
  all = orders_of(example)
  (first, second) = (one.item_count / 2, one.item_count + other.item_count / 2)
  for max_steps in budgets {
    expect within(allowance(example, max_steps), () => {
      _ = all.chance_before(first, second, max_steps) catch OverBudget(_) { return }
    }) succeeds
  }
}

test "a run's pair holds no more memory than its budget, whether or not that's enough" {
  one = each(Kind.all).graph()
  example = one.beside(each(Kind.all).graph())
  all = orders_of(example)
  var run = Run.new(all, [])
  for _ in 0..3 { run.advance(run.ready()[0]) }
  (first, second) = (run.ready()[0], example.item_count - 1)
  for max_steps in budgets {
    expect within(allowance(example, max_steps), () => {
      _ = run.chance_before(first, second, max_steps) catch OverBudget(_) { return }
    }) succeeds
  }
}

test "a pair in two long chains is refused before it outgrows its budget" {
  all = orders_of(chain(2_000).beside(chain(20_000)))
  expect within(8_000_000, () => all.chance_before(1_000, 12_000, 8_000_000)) fails OverBudget {
    ..,
  }
}

test "a pair in two long chains is answered if the budget has room for it" {
  all = orders_of(chain(2_001).beside(chain(20_001)))
  expect within(30_000_000, () => all.chance_before(1_000, 12_001, 30_000_000)) == 0.5
}

test "a graph that's far too large for the budget is refused before memory is set aside for it" {
  rules = Precedence.new(200_000, [])
  expect within(8_000_000, () => Orders.new(rules, 1_000_000)) fails OverBudget { .. }
}

fn drawn_from(all: Orders) -> List<Int> {
  var rng = random.new(1)
  all.sample(() => rng.next())
}

// The calls that have no budget should need memory in proportion to the order and its index.
fn expect_lean_numbering(example: Example) {
  all = orders_of(example)
  bytes = 10_000 + 160 * example.item_count + 16 * all.big_count().bytes().size
  order = within(bytes, () => drawn_from(all))
  index = within(bytes, () => all.big_rank(order))
  expect within(bytes, () => all.big_nth(index)) == order
}

test "drawing, ranking and fetching an order take memory in proportion to it" {
  expect_lean_numbering(each(Kind.all).graph().beside(unrelated(each(0, 30))))
}

// A stage's count takes one word or several, and it's tangled, nested or neither.
test "drawing, ranking and fetching take memory in proportion to a pipeline of 60,000 items" {
  stage = each(unrelated(2), unrelated(40), zigzag(4), tree(31))
  row = pipeline(60_000 / (stage.item_count + 1), stage)
  expect_lean_numbering(row.beside(unrelated(each(0, 1))))
}

// Its index takes 8 KB, and it has 1,000 stages.
test "ranking an order of a long pipeline doesn't keep a copy of its index for each stage" {
  all = orders_of(pipeline(1_000, unrelated(21)))
  order = all.nth(0) else panic("there's always an order")
  expect within(2_000_000, () => all.big_rank(order)).is_zero()
}

test "drawing an order of a long pipeline doesn't keep a copy of its index for each stage" {
  all = orders_of(pipeline(1_000, unrelated(21)))
  expect within(2_000_000, () => drawn_from(all)) succeeds
}

test "a run takes memory in proportion to the graph, from its start to its end and back" {
  example = each(Kind.all).graph().beside(unrelated(each(0, 30)))
  all = orders_of(example)
  expect within(20_000 + 400 * example.item_count, () => {
    var run = Run.new(all, [])
    while run.ready().last() is some(item) { run.advance(item) }
    while run.undo() is not none {}
    copy run.big_count()
  }) == all.big_count()
}

// A table of which items lead to which would take 18 MB for the long chain.
test "every item's positions take memory in proportion to the graph" {
  example = each(Kind.all).graph()
  all = orders_of(example)
  var run = Run.new(all, [])
  run.advance(run.ready()[0])
  bytes = 10_000 + 160 * example.item_count + 96 * example.edges.size
  expect within(bytes, () => all.rules.positions().size) == example.item_count
  expect within(bytes, () => run.positions().size) == example.item_count
}
