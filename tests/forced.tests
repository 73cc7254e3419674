import orders { Precedence }
import ./graphs { small_graphs }
import ./helpers { rules_of }
import ./model

test "a pair is forced through a chain of edges, and only in its direction" {
  rules = Precedence.new(4, [(3, 1), (1, 0), (3, 2)])
  expect rules.is_forced(3, 0)
  expect not rules.is_forced(0, 3) and not rules.is_forced(1, 2) and not rules.is_forced(3, 3)
}

test "a pair is forced exactly when every valid order agrees on it" {
  for example in small_graphs() {
    rules = rules_of(example)
    valid = model.valid_orders(example)
    for first in 0..example.item_count {
      for second in 0..example.item_count {
        expect rules.is_forced(first, second)
          == valid.all(order => model.position(order, first) < model.position(order, second))
      }
    }
  }
}
