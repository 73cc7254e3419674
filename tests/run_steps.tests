import orders { Run }
import ./graphs { Example, letter_n, small_graphs }
import ./helpers { orders_of }
import ./model

test "a bad step is refused with its reason, and changes nothing" {
  all = orders_of(letter_n())
  var run = Run.new(all, [1])
  expect run.advance(2) fails :waiting(2, 0)
  expect run.advance(1) fails :already_done(1)
  for item in [4, -1, Int.min_value(), Int.max_value(), 1 << 32] {
    expect run.advance(item) fails :no_such_item(item)
  }

  expect run.done() == [1] and run.ready() == [0, 3]
}

test "a bad starting list fails as its first bad step would" {
  all = orders_of(letter_n())
  expect Run.new(all, [2]) fails :waiting(2, 0)
  expect Run.new(all, [0, 3, 9]) fails :waiting(3, 1)
  expect Run.new(all, [0, 9, 3]) fails :no_such_item(9)
  expect Run.new(all, [1, 3, 0, 2, 2]) fails :already_done(2)
}

test "a waiting item names the lowest undone item with an edge to it" {
  all = orders_of(Example { item_count: 5, edges: [(3, 4), (1, 4), (2, 4), (1, 4), (0, 3)] })
  expect Run.new(all, [4]) fails :waiting(4, 1)
  expect Run.new(all, [1, 4]) fails :waiting(4, 2)
  expect Run.new(all, [1, 2, 4]) fails :waiting(4, 3)
}

test "an item can be waiting by way of an implied edge" {
  all = orders_of(Example { item_count: 3, edges: [(0, 1), (1, 2), (0, 2)] })
  var run = Run.new(all, [])
  expect run.advance(2) fails :waiting(2, 0)
}

test "undo takes back the items of the starting list too" {
  all = orders_of(letter_n())
  var run = Run.new(all, [1, 3, 0, 2])
  expect run.ready().is_empty()
  expect run.undo() == 2 and run.undo() == 0
  expect run.done() == [1, 3] and run.ready() == [0]
  expect run.undo() == 3 and run.undo() == 1 and run.undo() is none
  expect run.done().is_empty() and run.ready() == [0, 1]
}

test "the ready items are those that some completion takes next, and no other step is allowed" {
  for example in small_graphs() {
    all = orders_of(example)
    for done, completions in model.by_beginning(model.valid_orders(example)) {
      nexts = Set.of(completions.filter_map(order => order.get(done.size))).keys().sorted()
      var run = Run.new(all, done)
      for item in 0..example.item_count {
        if nexts.has(item) {
          run.advance(item)
          expect run.done() == done + [item] and run.undo() == item
        } else {
          expect run.advance(item) fails
        }

        expect run.done() == done and run.ready() == nexts
      }
    }
  }
}
