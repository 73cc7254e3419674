import big { Nat }
import orders { Orders, Overflow, Precedence }
import random
import ./helpers { orders_of }
import ./model { Example }

fn by_index(all: Orders) -> List<List<Int>> {
  List.filled_by(all.count(), index => all.nth(index) else panic("order {index} is missing"))
}

test "the indexes give each valid order exactly once" {
  for example in model.small_graphs() {
    expect by_index(orders_of(example)).sorted() == example.valid_orders().sorted()
  }
}

test "there's no order outside the count" {
  all = Orders.new(Precedence.new(3, [(0, 1)]))
  expect all.nth(each(-1, 3, Int.min_value(), Int.max_value())) is none
  expect all.big_nth(Nat.from_u64(1).shl(64)) is none
}

// Callers may store an index, so a change here would break them.
test "the numbering stays as it is" {
  expect by_index(Orders.new(Precedence.new(3, [(2, 0)]))) == [[1, 2, 0], [2, 1, 0], [2, 0, 1]]
  expect by_index(Orders.new(Precedence.new(4, [(0, 2), (1, 2), (1, 3)])))
    == [[0, 1, 2, 3], [0, 1, 3, 2], [1, 0, 2, 3], [1, 0, 3, 2], [1, 3, 0, 2]]
}

test "the numbering doesn't depend on how the edges are written" {
  example = model.random_graph(each(0..20), 7, 10)
  all = orders_of(example)
  var edges = example.edges.reversed()
  for first in 0..7 {
    for second in 0..7 {
      if all.rules.is_forced(first, second) { edges.push((first, second)) }
    }
  }

  expect by_index(orders_of(Example { item_count: 7, edges })) == by_index(all)
}

test "ranking an order returns the index that it came from" {
  for example in model.small_graphs() {
    all = orders_of(example)
    for index, order in by_index(all) { expect all.rank(order) == index }
  }
}

type ItemCount = Int where 1 <= it <= 24
type EdgeCount = Int where 0 <= it <= 60

fn expect_round_trips(example: Example, seed: Int) {
  all = orders_of(example)
  count = all.big_count()
  var rng = random.new(seed)
  between = Nat.from_bytes(rng.bytes(count.bytes().size + 1)).div_rem(count)?.remainder
  for each_index in [some(Nat.zero()), between, count.checked_sub(Nat.from_u64(1))] {
    index = each_index else panic("the count is 0")
    order = all.big_nth(index) else panic("order {index} is missing")
    expect example.is_valid(order) and all.big_rank(order) == index
  }
}

test "so it does in larger graphs" (seed: Int, item_count: ItemCount, edge_count: EdgeCount) {
  expect_round_trips(model.random_graph(seed, item_count, edge_count), seed)
}

test "so it does when an index takes many words" {
  expect_round_trips(
    each(model.random_graph(1, 300, 120), model.grid(3, 20), model.zigzag(40)),
    each(0..3),
  )
}

test "an order that isn't valid has no rank" {
  all = Orders.new(Precedence.new(3, [(0, 1)]))
  expect all.rank([1, 0, 2]) fails :broken_edge(0, 1)
  expect all.rank([0, 1]) fails :wrong_length
  expect all.rank([0, 1, 1]) fails :repeated_item(1)
  expect all.rank([0, 1, 7]) fails :unknown_item(7)
}

test "a rank only overflows if it's too large itself" {
  all = Orders.new(Precedence.new(30, []))
  expect all.rank(all.nth(Int.max_value()) else panic("missing")) == Int.max_value()
  expect all.rank(all.big_nth(Nat.from_u64(1 << 63)) else panic("missing")) fails Overflow {}
}
