import orders { Overflow, Run }
import ./graphs { Example, letter_n, n_and_a_free_item, small_graphs, unrelated }
import ./helpers { orders_of }
import ./model

test "an item that's taken back is ready again, and those after it move up" {
  all = orders_of(letter_n())
  var run = Run.new(all, [0, 1])
  expect run.count() == 2
  run.take_back(0)
  expect run.done() == [1] and run.count() == 3 and run.ready() == [0, 3]
  expect run.earliest(1) == 0 and run.latest(1) == 0
  expect run.earliest(0) == 1 and run.latest(0) == 2
}

test "a step can be taken back, and a later undo takes the last item that's still done" {
  all = orders_of(letter_n())
  var run = Run.new(all, [1])
  run.advance(3)
  run.advance(0)
  run.take_back(3)
  expect run.done() == [1, 0] and run.iter().list() == [[1, 0, 2, 3], [1, 0, 3, 2]]
  expect run.undo() == 0 and run.done() == [1]
}

test "an item can be taken back from a finished run, and done again" {
  all = orders_of(letter_n())
  var run = Run.new(all, [1, 3, 0, 2])
  run.take_back(3)
  expect run.done() == [1, 0, 2] and run.ready() == [3] and run.chance_next(3) == 1.0
  run.advance(3)
  expect run.done() == [1, 0, 2, 3]
}

test "an item can be needed by way of an implied edge" {
  all = orders_of(Example { item_count: 3, edges: [(2, 1), (1, 0), (2, 0)] })
  var run = Run.new(all, [2, 1, 0])
  expect run.take_back(2) fails :needed(2, 0)
  expect run.done() == [2, 1, 0]
}

test "an item waits again for one that's taken back, though the edge between them is repeated" {
  all = orders_of(letter_n().with_edges([(0, 2), (0, 2)]))
  var run = Run.new(all, [0, 1])
  expect run.ready() == [2, 3]
  run.take_back(0)
  expect run.ready() == [0, 3]
  expect run.advance(2) fails :waiting(2, 0)
  run.advance(0)
  expect run.ready() == [2, 3] and run.count() == 2
}

test "an item that isn't done or doesn't exist can't be taken back, and nothing changes" {
  all = orders_of(letter_n())
  var run = Run.new(all, [1])
  expect run.take_back(0) fails :not_done(0)
  for item in [4, -1, Int.min_value(), Int.max_value(), (1 << 32) + 1] {
    expect run.take_back(item) fails :no_such_item(item)
  }

  expect run.done() == [1] and run.count() == 3
  run.take_back(1)
  expect run.done().is_empty() and run.count() == 5
  expect run.take_back(1) fails :not_done(1)
}

test "an item can't be taken back until the done items that need it have been" {
  all = orders_of(letter_n())
  var run = Run.new(all, [1, 3, 0, 2])
  expect run.take_back(1) fails :needed(1, 2)
  expect run.done() == [1, 3, 0, 2] and run.count() == 1 and run.ready().is_empty()
  run.take_back(2)
  expect run.take_back(1) fails :needed(1, 3)
  run.take_back(3)
  run.take_back(1)
  expect run.done() == [0] and run.count() == 2
}

test "a needed item names the lowest done item with an edge from it" {
  all = orders_of(Example { item_count: 5, edges: [(4, 3), (4, 1), (4, 2), (4, 3), (3, 0)] })
  var run = Run.new(all, [4, 3, 0, 2])
  expect run.take_back(4) fails :needed(4, 2)
}

test "taking back an item changes the run's indexes and pairs, and not another run's" {
  all = orders_of(n_and_a_free_item())
  var run = Run.new(all, [4, 1])
  other = Run.new(all, [4, 1])
  run.take_back(4)
  expect run.count() == 12 and run.nth(3) == [1, 0, 2, 4, 3] and run.count_before(4, 0) == 4
  expect other.done() == [4, 1] and other.count() == 3
}

test "an item can be taken back though the count then overflows" {
  all = orders_of(unrelated(22))
  var run = Run.new(all, [21, 7])
  expect run.count() == 2_432_902_008_176_640_000
  run.take_back(21)
  expect run.done() == [7]
  expect run.count() fails Overflow {}
  expect "{run.big_count()}" == "51090942171709440000"
}

test "a done item can be taken back exactly when some valid order begins with the others" {
  for example in small_graphs() {
    all = orders_of(example)
    beginnings = model.by_beginning(model.valid_orders(example))
    for done, _ in beginnings {
      start = Run.new(all, done)
      for item in done {
        var run = copy start
        others = done.filter(other => other != item)
        if beginnings.get(others) is some(completions) {
          run.take_back(item)
          expect run.done() == others and run.count() == completions.size
          expect run.ready().has(item)
        } else {
          lowest = others.filter(other => example.edges.has((item, other))).sorted()[0]
          expect run.take_back(item) fails :needed(item, lowest)
          expect run.done() == done and run.count() == start.count()
        }
      }
    }
  }
}
