import orders { Precedence }
import ./generated { Between }
import ./graphs { Example, all_graphs }
import ./helpers { rules_of }
import ./model

test "an edge has to join two items that exist" {
  expect Precedence.new(3, [(0, 3)]) fails :no_such_item(3)
  expect Precedence.new(3, [(0, 1), (-1, 2)]) fails :no_such_item(-1)
  expect Precedence.new(0, [(0, 0)]) fails :no_such_item(0)
}

test "too many items are refused before any memory is set aside" {
  expect Precedence.new(1 << 40, []) fails :too_large
}

test "an edge from an item to itself is a cycle" {
  expect Precedence.new(2, [(1, 1)]) fails :cycle([1])
}

test "a graph is refused, with a real cycle, exactly when it has no valid order" (
  pairs: List<(Between<0, 3>, Between<0, 3>)>,
) {
  edges = pairs.map(((first, second)) => (Int(first), Int(second)))
  has_order = not model.valid_orders(Example { item_count: 4, edges }).is_empty()
  _ = Precedence.new(4, edges) catch e {
    :cycle(items) = e else panic("{e}")
    expect not has_order and not items.is_empty()
    for at, item in items { expect edges.has((item, items[(at + 1) % items.size])) }
    return
  }

  expect has_order
}

test "check says what's wrong with an order" {
  rules = Precedence.new(3, [(2, 0), (2, 0)])
  rules.check([2, 1, 0])
  expect rules.check([2, 0]) fails :wrong_length
  expect rules.check([2, 0, 3]) fails :unknown_item(3)
  expect rules.check([2, 0, -1]) fails :unknown_item(-1)
  expect rules.check([2, 0, 0]) fails :repeated_item(0)
  expect rules.check([0, 1, 2]) fails :broken_edge(2, 0)
}

fn passes_check(rules: Precedence, order: [Int]) -> Bool {
  rules.check(order) catch _ { return false }
  true
}

test "check accepts exactly the model's orders" {
  for example in all_graphs(4) {
    rules = rules_of(example)
    expect model.permutations(4).filter(order => passes_check(rules, order))
      == model.valid_orders(example)
  }
}
