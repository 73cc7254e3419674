import orders { OverBudget, Overflow, Run }
import random
import ./graphs { all_graphs, n_and_a_free_item, random_graph, tree, unrelated, zigzag }
import ./helpers { orders_of }
import ./model

test "a pair is counted among the completions" {
  all = orders_of(n_and_a_free_item())
  run = Run.new(all, [1])
  expect run.count_before(0, 3) == 8 and run.chance_before(0, 3) == 2.0 / 3.0
  expect run.count_before(4, 0) == 4
}

test "a pair that's forced or has a done item needs no budget, and being done doesn't force it" {
  all = orders_of(n_and_a_free_item())
  (run, budget) = (Run.new(all, [1]), each(0, -1, Int.min_value()))
  expect run.count_before(0, 3, budget) fails OverBudget { budget }
  expect run.chance_before(0, 3, budget) fails OverBudget { budget }
  expect run.count_before(1, 0, budget) == 12 and run.count_before(0, 1, budget) == 0
  expect run.count_before(0, 2, budget) == 12 and run.count_before(2, 0, budget) == 0
  expect run.count_before(3, 3, budget) == 0 and run.count_before(1, 1, budget) == 0
  expect Run.new(all, [4, 1]).chance_before(4, 1, budget) == 1.0
  expect not run.orders.rules.is_forced(1, 0)
}

test "the count of a run's pair only overflows if it's too large itself" {
  all = orders_of(unrelated(23))
  var run = Run.new(all, [22, 21])
  expect run.count_before(0, 1) fails Overflow {}
  expect run.chance_before(0, 1) == 0.5 and run.count_before(0, 22) == 0
  run.advance(20)
  expect run.count_before(0, 1) == 1_216_451_004_088_320_000
}

test "the count of a run's pair is the number of completions that have it that way round" {
  example = each(all_graphs(4) + List.filled_by(12, seed => random_graph(seed, 6, 6)))
  all = orders_of(example)
  for done, completions in model.by_beginning(model.valid_orders(example)) {
    run = Run.new(all, done)
    for first in 0..example.item_count {
      for second in 0..example.item_count {
        expect run.count_before(first, second) == completions.count(
          order => model.position(order, first) < model.position(order, second)
        )
      }
    }
  }
}

test "in larger graphs, the count of a run's pair is what counting the remaining items gives" {
  example = each(random_graph(1, 80, 45), zigzag(24).beside(tree(31)))
  all = orders_of(example)
  var rng = random.new(each(0..8))
  order = all.sample(() => rng.next())
  done = order[..rng.below(order.size - 1)]
  left = order[done.size..].sorted()
  (first, second) = (rng.below(left.size), rng.below(left.size))
  expect Run.new(all, done).big_count_before(left[first], left[second])
    == orders_of(example.without(done)).big_count_before(first, second)
}
