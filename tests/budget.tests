import orders { Orders, OverBudget, Precedence, Run }
import random
import ./generated { RandomGraph }
import ./graphs { Example, chain, grid, letter_n, pipeline, tree, unrelated, zigzag }
import ./helpers { orders_of, rules_of }

// Returns the smallest budget that's enough for the call.
fn steps_for(call: fn(Int) fails OverBudget) -> Int {
  (1 << 22).partition_point(max_steps => {
    call(max_steps) catch e {
      expect e.budget == max_steps
      return true
    }

    false
  })
}

fn counting_steps(example: Example) -> Int {
  rules = rules_of(example)
  steps_for(max_steps => { _ = Orders.new(rules, max_steps) })
}

fn pair_steps(example: Example, first: Int, second: Int) -> Int {
  all = orders_of(example)
  steps_for(max_steps => { _ = all.big_count_before(first, second, max_steps) })
}

// Each of these three has work of one kind, and expects a step or more for each piece of it.
test "every edge that splitting looks at is charged for" {
  // Each of 30 items has an edge to each of 30 others, so none is implied.
  edges = List.filled_by(900, at => (at / 30, 30 + at % 30))
  halves = 2 * counting_steps(unrelated(30))
  expect counting_steps(Example { item_count: 60, edges }) - halves >= edges.size
}

test "every word that merging independent parts multiplies is charged for" {
  // Working out 500! takes 500 multiplications, of numbers that grow to 59 words.
  expect counting_steps(unrelated(500)) - counting_steps(chain(500)) >= 500 * 59 / 2
}

test "every count that a pair's query works out is charged for" {
  // Item 300 comes after item 0, so it can have any of 300 positions beside the chain from 0 to
  // 299. For each, the query counts the ways to put from 0 to 300 of the other chain before it.
  var edges = chain(601).edges.filter(edge => edge.0 != 299 and edge.0 != 300)
  edges.push((0, 300))
  all = orders_of(Example { item_count: 601, edges })
  expect all.big_count_before(300, 450, 300 * 301 * 10) fails OverBudget { .. }
}

// A call ends the same way on every machine. These graphs reach every charge, so a changed number
// means that one was lost or added. If that's meant, time test/large.stet before you change it.
test "counting takes the steps that it always has" {
  expect counting_steps(unrelated(30)) == 7_348
  expect counting_steps(tree(31)) == 14_700
  expect counting_steps(zigzag(30)) == 241_387
}

test "a grid takes no more steps with its implied edges spelled out" {
  example = each(grid(4, 4), grid(4, 4).spelled_out())
  expect Orders.new(rules_of(example), 21_829).count() == 24_024
}

// Edges that are implied, repeated or in another order allow the same orders.
fn expect_same_steps(example: Example, edit rng: random.Rng) {
  items = List.filled_by(min(example.item_count, 20), _ => rng.below(example.item_count))
  var other = example.with_implied_edges(items)
  rng.shuffle(edit other.edges)
  (first, second) = (rng.below(example.item_count), rng.below(example.item_count))
  expect counting_steps(other) == counting_steps(example)
  expect pair_steps(other, first, second) == pair_steps(example, first, second)
}

test "graphs that allow the same orders take the same steps" (drawn: RandomGraph<12, 40>) {
  var rng = random.new(drawn.seed)
  expect_same_steps(drawn.example(), edit rng)
}

test "graphs of 2,000 items that allow the same orders take the same steps" {
  example = each(chain(2_000), tree(2_000), pipeline(399, letter_n()).beside(chain(4)))
  var rng = random.new(1)
  expect example.item_count == 2_000
  expect_same_steps(example, edit rng)
}

test "a pair's query takes the steps that it always has" {
  expect pair_steps(unrelated(30), 0, 29) == 1_284
  expect pair_steps(tree(31), 15, 30) == 20_802
  expect pair_steps(zigzag(30), 3, 20) == 1_470_579
}

test "all three of a pair's calls keep to the same budget" {
  all = orders_of(zigzag(8))
  needed = pair_steps(zigzag(8), 1, 4)
  expect needed > 0
  expect all.count_before(1, 4, needed) succeeds
  expect all.count_before(1, 4, needed - 1) fails OverBudget { budget: needed - 1 }
  expect steps_for(max_steps => { _ = all.chance_before(1, 4, max_steps) }) == needed
}

test "a budget of 0 or less is exhausted at once, but a forced pair uses none" {
  budget = each(0, -1, Int.min_value())
  expect Orders.new(Precedence.new(each(0, 1, 3), []), budget) fails OverBudget { budget }

  all = Orders.new(Precedence.new(3, [(0, 1)]))
  expect all.count_before(0, 2, budget) fails OverBudget { budget }
  expect all.chance_before(0, 2, budget) fails OverBudget { budget }
  expect all.count_before(0, 1, budget) == 3 and all.count_before(1, 0, budget) == 0
  expect all.chance_before(0, 1, budget) == 1.0 and all.count_before(2, 2, budget) == 0
}

fn steps_in(run: Run, first: Int, second: Int) -> Int {
  steps_for(max_steps => { _ = run.big_count_before(first, second, max_steps) })
}

fn run_pair_steps(example: Example, done: [Int], first: Int, second: Int) -> Int {
  all = orders_of(example)
  steps_in(Run.new(all, done), first, second)
}

test "with nothing done, a run's pair takes the whole graph's steps" {
  example = each(unrelated(30), tree(31), zigzag(30))
  expect run_pair_steps(example, [], 15, 20) == pair_steps(example, 15, 20)
}

test "a step that was undone doesn't change the budget that a run's pair needs" {
  example = zigzag(12).beside(tree(7))
  all = orders_of(example)
  var run = Run.new(all, [4, 15, 6, 5])
  while run.done().size > 1 { _ = run.undo() }
  expect steps_in(run, 1, 16) == run_pair_steps(example, [4], 1, 16)
}

test "an item that was taken back doesn't change the budget that a run's pair needs" {
  example = zigzag(12).beside(tree(7))
  all = orders_of(example)
  var run = Run.new(all, [8, 4, 15, 6, 5])
  run.take_back(8)
  expect steps_in(run, 1, 16) == run_pair_steps(example, [4, 15, 6, 5], 1, 16)
}

test "a run's pair doesn't pay for counting again the parts that the run has begun" {
  expect run_pair_steps(unrelated(500), [2], 0, 1) == pair_steps(unrelated(499), 0, 1)
}

// Follows one order to its end, and asks about a pair at each step.
fn expect_no_more_steps(example: Example, edit rng: random.Rng) {
  all = orders_of(example)
  order = all.sample(() => rng.next())
  (first, second) = (rng.below(order.size), rng.below(order.size))
  var run = Run.new(all, [])
  for item in order {
    needed = steps_in(run, first, second)
    run.advance(item)
    expect run.big_count_before(first, second, needed) succeeds
  }
}

test "a budget that's enough for a pair is still enough after any step" (
  drawn: RandomGraph<12, 40>,
) {
  var rng = random.new(drawn.seed)
  expect_no_more_steps(drawn.example(), edit rng)
}

test "a pair's budget is still enough after any step when counts take several words" {
  example = each(unrelated(60), tree(63), zigzag(10).beside(unrelated(40)))
  var rng = random.new(each(0..4))
  expect_no_more_steps(example, edit rng)
}
