import big { Nat }
import orders { Orders, Precedence }
import ./helpers { orders_of }
import ./model

test "the list has every valid order, each at its own index" {
  example = model.random_graph(each(0..10), 6, 6)
  all = orders_of(example)
  listed = all.iter().list()
  expect listed.sorted() == example.valid_orders().sorted()
  for index, order in listed { expect all.rank(order) == index }
}

test "no items have one order, which is empty" {
  expect Orders.new(Precedence.new(0, [])).iter().list() == [[]]
}

test "a listing can start anywhere, and stops at the end" {
  all = Orders.new(Precedence.new(30, []))
  last = all.big_count().checked_sub(Nat.from_u64(1)) else panic("the count is 0")
  expect all.iter().first() == List.filled_by(30, at => at)
  expect all.iter_from(last).list() == [List.filled_by(30, at => 29 - at)]
  expect all.iter_from(all.big_count()).list().is_empty()
}
