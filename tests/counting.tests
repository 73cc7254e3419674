import orders { Orders, OverBudget, Overflow, Precedence }
import ./generated { RandomGraph }
import ./graphs { chain, grid, random_graph, small_graphs, two_chains, unrelated, zigzag }
import ./helpers { orders_of, rules_of }
import ./model

test "no items have one order" { expect Orders.new(Precedence.new(0, [])).count() == 1 }

test "the count is the number of arrangements that are valid" {
  for example in small_graphs() {
    expect orders_of(example).count() == model.valid_orders(example).size
  }
}

test "the count agrees with one that never splits the graph" (drawn: RandomGraph<13, 40>) {
  example = drawn.example()
  expect orders_of(example).count() == model.count_by_subsets(example)
}

test "large counts match the known formulas" {
  // The 50th Catalan number, the hook length formula, and the 50th Euler number.
  expect "{orders_of(grid(2, 50)).big_count()}" == "1978261657756160653623774456"
  expect "{orders_of(grid(7, 7)).big_count()}" == "475073684264389879228560"
  expect "{orders_of(zigzag(50)).big_count()}"
    == "6053285248188621896314383785111649088103498225146815121"
}

test "a graph that's one item too large to have its implied edges dropped is answered rightly" {
  all = orders_of(chain(2_000).with_edges(two_chains(2_000).edges).beside(unrelated(1)))
  expect all.count() == 2_001 and all.count_before(2_000, 499) == 500
  for item, range in all.rules.positions() {
    expected = if item == 2_000 { (0, 2_000) } else { (item, item + 1) }
    expect (range.earliest, range.latest) == expected
    expect (all.rules.earliest(item), all.rules.latest(item)) == expected
  }
}

test "a count that doesn't fit in an Int is reported, and never wrapped" {
  expect Orders.new(Precedence.new(20, [])).count() == 2_432_902_008_176_640_000
  too_many = Orders.new(Precedence.new(21, []))
  expect too_many.count() fails Overflow {}
  expect "{too_many.big_count()}" == "51090942171709440000"

  // 21! / 4 fits in 64 bits, but not in 63.
  expect Orders.new(Precedence.new(21, [(0, 1), (2, 3)])).count() fails Overflow {}
}

test "a budget either runs out or makes no difference" (max_steps: i16) {
  rules = rules_of(grid(3, 3))
  all = Orders.new(rules, max_steps) catch e {
    expect e == OverBudget { budget: max_steps } and max_steps < 10_000
    return
  }

  expect all.count() == 42 and max_steps > 0
}

test "a hard graph runs out of budget" {
  rules = rules_of(random_graph(1, 200, 400))
  expect Orders.new(rules, 1_000_000) fails OverBudget { budget: 1_000_000 }
}
