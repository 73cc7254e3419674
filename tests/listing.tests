import big { Nat }
import orders { Orders, Precedence, Run }
import ./graphs { all_graphs, chain, n_and_a_free_item, random_graph, zigzag }
import ./helpers { orders_of }
import ./model

test "the list has every valid order, each at its own index" {
  example = random_graph(each(0..10), 6, 6)
  all = orders_of(example)
  listed = all.iter().list()
  expect listed.sorted() == model.valid_orders(example).sorted()
  for index, order in listed { expect all.rank(order) == index }
}

test "no items have one order, which is empty" {
  expect Orders.new(Precedence.new(0, [])).iter().list() == [[]]
}

test "a listing can start anywhere, and stops at the end" {
  all = Orders.new(Precedence.new(30, []))
  last = all.big_count().checked_sub(Nat.from_u64(1)) else panic("the count is 0")
  expect all.iter().first() == List.filled_by(30, at => at)
  expect all.iter_from(last).list() == [List.filled_by(30, at => 29 - at)]
  expect all.iter_from(all.big_count()).list().is_empty()
}

test "a run lists the orders of the whole graph's listing that begin with its done items" {
  for example in all_graphs(4) + [zigzag(5).beside(chain(1))] {
    all = orders_of(example)
    for done, completions in model.by_beginning(all.iter().list()) {
      expect Run.new(all, done).iter().list() == completions
    }
  }
}

test "a run's listing can start from an index" {
  all = orders_of(n_and_a_free_item())
  run = Run.new(all, [1])
  expect run.iter_from(Nat.from_u64(10)).list() == [[1, 4, 0, 3, 2], [1, 4, 3, 0, 2]]
  expect run.iter_from(Nat.from_u64(each(12, 13, u64.max_value()))).list().is_empty()
}
