import big { Nat }
import orders { Orders, Overflow, Precedence }
import random
import ./generated { RandomGraph }
import ./graphs {
  Example, fork, grid, letter_n, random_graph, small_graphs, tree, unrelated, zigzag,
}
import ./helpers { orders_of }
import ./model
import ./numbering_model

fn by_index(all: Orders) -> List<List<Int>> {
  List.filled_by(all.count(), index => all.nth(index) else panic("order {index} is missing"))
}

test "the indexes give each valid order exactly once" {
  for example in small_graphs() {
    expect by_index(orders_of(example)).sorted() == model.valid_orders(example).sorted()
  }
}

test "there's no order outside the count" {
  all = Orders.new(Precedence.new(3, [(0, 1)]))
  expect all.nth(each(-1, 3, Int.min_value(), Int.max_value())) is none
  expect all.big_nth(Nat.from_u64(1).shl(64)) is none
}

// Callers may store an index, so a change here would break them.
test "the numbering stays as it is" {
  expect by_index(Orders.new(Precedence.new(3, [(2, 0)]))) == [[1, 2, 0], [2, 1, 0], [2, 0, 1]]
  expect by_index(orders_of(letter_n()))
    == [[0, 1, 2, 3], [0, 1, 3, 2], [1, 0, 2, 3], [1, 0, 3, 2], [1, 3, 0, 2]]
}

test "the last part's order changes fastest" {
  expect by_index(Orders.new(Precedence.new(4, [(0, 2), (0, 3), (1, 2), (1, 3)])))
    == [[0, 1, 2, 3], [0, 1, 3, 2], [1, 0, 2, 3], [1, 0, 3, 2]]
}

test "every small graph is numbered as the plain model says" {
  for example in small_graphs() {
    expect by_index(orders_of(example)) == numbering_model.orders_by_index(example)
  }
}

// It takes six items to have two independent parts that each have several orders.
test "a graph whose parts each have several orders is numbered as the plain model says" {
  shapes: List<Example> = [fork(), Example { item_count: 3, edges: [(1, 0), (2, 0)] }, zigzag(4)]

  one = shapes[each(0..3)]
  other = shapes[each(0..3)]
  var example = one.beside(other)
  if each(false, true) {
    for first in 0..one.item_count {
      for second in one.item_count..example.item_count { example.edges.push((second, first)) }
    }
  }

  expect by_index(orders_of(example)) == numbering_model.orders_by_index(example)
}

fn expect_stored(example: Example, digits: Str, order: [Int]) {
  all = orders_of(example)
  index = Nat.parse_decimal(digits) else panic("{digits} isn't a number")
  expect all.big_nth(index) == copy order and all.big_rank(order) == index
}

// The first version gave these. Don't record them again to make this pass.
test "stored indexes of several words still give their orders" {
  expect_stored(unrelated(24), "383444222396522075045409", [
    14, 20, 3, 2, 18, 1, 16, 15, 19, 12, 21, 6, 4, 23, 17, 5, 9, 13, 7, 0, 10, 11, 22, 8,
  ])

  expect_stored(tree(31), "46250015986910883887307", [
    24, 22, 19, 28, 26, 25, 20, 23, 16, 21, 18, 10, 11, 30, 12, 15, 7, 9, 5, 27, 29, 4, 14, 13, 6,
    17, 8, 2, 3, 1, 0,
  ])

  edges = List.filled_by(30, at => (at * 7 % 40, (at * 7 + 3 + at % 5) % 40))
  scattered = Example { item_count: 40, edges: edges.filter(edge => edge.0 < edge.1) }
  expect_stored(scattered, "93072436413636510336767844705228443", [
    13, 8, 29, 20, 1, 32, 4, 21, 7, 24, 2, 11, 6, 9, 16, 34, 17, 14, 15, 12, 39, 23, 18, 27, 22, 36,
    25, 0, 28, 30, 31, 3, 26, 35, 10, 33, 5, 37, 38, 19,
  ])

  expect_stored(zigzag(36), "25475705680461711591326425856452534", [
    22, 18, 8, 32, 30, 34, 2, 10, 24, 6, 16, 7, 28, 20, 4, 14, 26, 15, 21, 5, 9, 23, 19, 12, 27, 31,
    13, 33, 3, 11, 35, 17, 29, 0, 25, 1,
  ])
}

test "the numbering doesn't depend on how the edges are written" {
  example = random_graph(each(0..20), 7, 10)
  all = orders_of(example)
  var edges = example.edges.reversed()
  for first in 0..7 {
    for second in 0..7 {
      if all.rules.is_forced(first, second) { edges.push((first, second)) }
    }
  }

  expect by_index(orders_of(Example { item_count: 7, edges })) == by_index(all)
}

test "ranking an order returns the index that it came from" {
  for example in small_graphs() {
    all = orders_of(example)
    for index, order in by_index(all) { expect all.rank(order) == index }
  }
}

fn expect_round_trips(example: Example, seed: Int) {
  all = orders_of(example)
  count = all.big_count()
  var rng = random.new(seed)
  between = Nat.from_bytes(rng.bytes(count.bytes().size + 1)).div_rem(count)?.remainder
  for each_index in [some(Nat.zero()), between, count.checked_sub(Nat.from_u64(1))] {
    index = each_index else panic("the count is 0")
    order = all.big_nth(index) else panic("order {index} is missing")
    expect model.is_valid(example, order) and all.big_rank(order) == index
  }
}

test "ranking an order of a larger graph returns the index that it came from" (
  drawn: RandomGraph<24, 60>,
) {
  expect_round_trips(drawn.example(), drawn.seed)
}

test "ranking an order returns the index that it came from, when that takes many words" {
  expect_round_trips(each(random_graph(1, 300, 120), grid(3, 20), zigzag(40)), each(0..3))
}

test "an order that isn't valid has no rank" {
  all = Orders.new(Precedence.new(3, [(0, 1)]))
  expect all.rank([1, 0, 2]) fails :broken_edge(0, 1)
  expect all.rank([0, 1]) fails :wrong_length
  expect all.rank([0, 1, 1]) fails :repeated_item(1)
  expect all.rank([0, 1, 7]) fails :unknown_item(7)
}

test "a rank only overflows if it's too large itself" {
  all = Orders.new(Precedence.new(30, []))
  expect all.rank(all.nth(Int.max_value()) else panic("missing")) == Int.max_value()
  expect all.rank(all.big_nth(Nat.from_u64(1 << 63)) else panic("missing")) fails Overflow {}
}
