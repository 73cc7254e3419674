import big { Nat }
import orders { Orders, Precedence }
import ./helpers { orders_of }
import ./model { Example }

fn by_index(all: Orders) -> List<List<Int>> {
  List.filled_by(all.count(), index => all.nth(index) else panic("order {index} is missing"))
}

test "the indexes give each valid order exactly once" {
  for example in model.small_graphs() {
    expect by_index(orders_of(example)).sorted() == example.valid_orders().sorted()
  }
}

test "there's no order outside the count" {
  all = Orders.new(Precedence.new(3, [(0, 1)]))
  expect all.nth(each(-1, 3, Int.min_value(), Int.max_value())) is none
  expect all.big_nth(Nat.from_u64(1).shl(64)) is none
}

// Callers may store an index, so a change here would break them.
test "the numbering stays as it is" {
  expect by_index(Orders.new(Precedence.new(3, [(2, 0)]))) == [[1, 2, 0], [2, 1, 0], [2, 0, 1]]
  expect by_index(Orders.new(Precedence.new(4, [(0, 2), (1, 2), (1, 3)])))
    == [[0, 1, 2, 3], [0, 1, 3, 2], [1, 0, 2, 3], [1, 0, 3, 2], [1, 3, 0, 2]]
}

test "the numbering doesn't depend on how the edges are written" {
  example = model.random_graph(each(0..20), 7, 10)
  all = orders_of(example)
  var edges = example.edges.reversed()
  for first in 0..7 {
    for second in 0..7 {
      if all.rules.is_forced(first, second) { edges.push((first, second)) }
    }
  }

  expect by_index(orders_of(Example { item_count: 7, edges })) == by_index(all)
}
