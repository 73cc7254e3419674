import orders { Orders, OverBudget, Overflow, Precedence, Run }
import ./generated { Between }
import ./graphs { grid, random_graph, small_graphs, tree, two_chains, zigzag }
import ./helpers { orders_of, rules_of }
import ./model

test "a pair's count is the number of valid orders that have it that way round" {
  for example in small_graphs() {
    all = orders_of(example)
    valid = model.valid_orders(example)
    for first in 0..example.item_count {
      for second in 0..example.item_count {
        expect all.count_before(first, second)
          == valid.count(order => model.position(order, first) < model.position(order, second))
      }
    }
  }
}

test "a pair's count is the count of the graph with that pair as one more edge" (
  seed: Int,
  edge_count: Between<0, 24>,
  first: Between<0, 11>,
  second: Between<0, 11>,
) {
  example = random_graph(seed, 12, edge_count)
  with_pair = example.with_edges([(Int(first), Int(second))])
  expect orders_of(example).count_before(first, second) == model.count_by_subsets(with_pair)
}

test "a pair's count of many words is the count of the graph with that pair as one more edge" {
  example = each(grid(3, 20), zigzag(40), random_graph(1, 120, 50))
  (first, second) = each((2, 20), (6, 23), (19, 37))
  with_pair = example.with_edges([(first, second)])
  expect orders_of(example).big_count_before(first, second) == orders_of(with_pair).big_count()
}

test "two leaves of a tree can be compared, though an edge between them would tangle it" {
  expect orders_of(tree(127)).chance_before(63, 126, 1_000_000) == 0.5
  tangled = rules_of(tree(127).with_edges([(63, 126)]))
  expect Orders.new(tangled, 1_000_000) fails OverBudget { .. }
}

test "a chance is a share of all the orders" {
  all = Orders.new(Precedence.new(3, [(0, 1)]))
  expect all.chance_before(0, 2) == 2.0 / 3.0 and all.chance_before(2, 0) == 1.0 / 3.0
  expect all.chance_before(0, 1) == 1.0 and all.chance_before(1, 0) == 0.0
}

test "a pair that's all but certain isn't called forced" {
  chains = orders_of(two_chains(200))
  expect chains.count_before(199, 0) == 1
  expect chains.chance_before(0, 199) == 1.0 and not chains.rules.is_forced(0, 199)
}

test "a chance can round to 0 though an order has the pair that way round, and so can a run's" {
  chains = orders_of(two_chains(1_200))
  expect chains.count_before(1_199, 0) == 1
  expect chains.chance_before(1_199, 0) == 0.0 and not chains.rules.is_forced(0, 1_199)

  run = Run.new(chains, [1])
  expect run.count_before(1_199, 0) == 1 and run.chance_before(1_199, 0) == 0.0
}

test "a pair's count reports overflow, and an exhausted budget" {
  all = Orders.new(Precedence.new(200, []))
  expect all.count_before(0, 1) fails Overflow {}
  expect all.chance_before(0, 1) == 0.5
  expect all.big_count_before(0, 1, 100) fails OverBudget { budget: 100 }
}
