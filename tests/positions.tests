import orders { PositionRange, Precedence, Run }
import random
import ./generated { Between }
import ./graphs {
  all_graphs, letter_n, n_and_a_free_item, pipeline, random_graph, small_graphs, tree, unrelated,
}
import ./helpers { orders_of, rules_of }
import ./model

test "an item waits for everything that leads to it, not just its longest chain" {
  diamond = Precedence.new(5, [(0, 1), (0, 2), (1, 3), (2, 3)])
  expect List.filled_by(5, item => diamond.earliest(item)) == [0, 1, 1, 3, 0]
  expect List.filled_by(5, item => diamond.latest(item)) == [1, 3, 3, 4, 4]
}

test "the earliest and latest positions are the extremes among the valid orders" {
  for example in small_graphs() {
    rules = rules_of(example)
    valid = model.valid_orders(example)
    for item in 0..example.item_count {
      positions = valid.map(order => model.position(order, item))
      expect positions.min() == rules.earliest(item) and positions.max() == rules.latest(item)
    }
  }
}

test "a run's positions count from the start of the whole order" {
  all = orders_of(letter_n())
  run = Run.new(all, [1])
  expect List.filled_by(4, item => run.earliest(item)) == [1, 0, 2, 1]
  expect List.filled_by(4, item => run.latest(item)) == [2, 0, 3, 3]
}

test "a run's positions are the extremes among its completions" {
  for example in small_graphs() {
    all = orders_of(example)
    for done, completions in model.by_beginning(model.valid_orders(example)) {
      run = Run.new(all, done)
      for item in 0..example.item_count {
        positions = completions.map(order => model.position(order, item))
        expect positions.min() == run.earliest(item) and positions.max() == run.latest(item)
      }
    }
  }
}

fn pairs_of(ranges: [PositionRange]) -> List<(Int, Int)> {
  ranges.map(range => (range.earliest, range.latest))
}

test "every item's positions come at once, by item number" {
  all = orders_of(letter_n())
  expect pairs_of(all.rules.positions()) == [(0, 2), (0, 1), (2, 3), (1, 3)]
  expect pairs_of(Run.new(all, [1]).positions()) == [(1, 2), (0, 0), (2, 3), (1, 3)]
}

test "a run's positions follow the done list that taking back an item leaves" {
  all = orders_of(n_and_a_free_item())
  var run = Run.new(all, [4, 1, 0])
  run.take_back(4)
  expect run.count() == 6
  expect pairs_of(run.positions()) == [(1, 1), (0, 0), (2, 4), (2, 4), (2, 4)]
}

test "no items have no positions" {
  all = orders_of(unrelated(0))
  expect all.rules.positions().is_empty() and Run.new(all, []).positions().is_empty()
}

fn one_at_a_time(rules: Precedence) -> List<(Int, Int)> {
  List.filled_by(rules.item_count, item => (rules.earliest(item), rules.latest(item)))
}

test "positions given all at once are those given one at a time" (
  seed: Int,
  size: Between<1, 40>,
  edges_each: Between<0, 4>,
) {
  rules = rules_of(random_graph(seed, size, size * edges_each))
  expect pairs_of(rules.positions()) == one_at_a_time(rules)
}

test "positions given all at once are those given one at a time, in graphs too large to count" {
  size = each(63, 64, 65, 511, 512, 513, 1_024, 1_600)
  rules = rules_of(random_graph(size, size, size * each(1, 3, 10)))
  expect pairs_of(rules.positions()) == one_at_a_time(rules)
}

fn expect_same_positions(run: Run) {
  item_count = run.orders.rules.item_count
  expect pairs_of(run.positions())
    == List.filled_by(item_count, item => (run.earliest(item), run.latest(item)))
}

test "positions given all at once are those given one at a time, in every run of a small graph" {
  for example in all_graphs(4) {
    all = orders_of(example)
    for done, _ in model.by_beginning(model.valid_orders(example)) {
      expect_same_positions(Run.new(all, done))
    }
  }
}

test "positions given all at once are those given one at a time, in a run of a larger graph" {
  all = orders_of(tree(600).beside(pipeline(150, letter_n())))
  var rng = random.new(each(0..8))
  order = all.sample(() => rng.next())
  expect_same_positions(Run.new(all, order[..rng.below(order.size + 1)]))
}
