import big { Nat }
import orders { Overflow, Run }
import random
import sim
import tasks
import ./graphs {
  braid, chain, grid, letter_n, pipeline, random_graph, small_graphs, tree, unrelated, zigzag,
}
import ./helpers { orders_of }
import ./model

test "a run says how many completions take each item next" {
  all = orders_of(letter_n())
  var run = Run.new(all, [])
  expect run.count() == 5 and run.ready() == [0, 1]
  expect List.filled_by(4, item => run.count_next(item)) == [2, 3, 0, 0]
  expect List.filled_by(4, item => run.chance_next(item)) == [0.4, 0.6, 0.0, 0.0]

  run.advance(1)
  expect run.count() == 3 and run.ready() == [0, 3]
  expect List.filled_by(4, item => run.count_next(item)) == [2, 0, 0, 1]
}

test "a refused step keeps the count, and an undo brings back the one before" {
  all = orders_of(letter_n())
  var run = Run.new(all, [1])
  expect run.advance(each(2, 1, 4, -1)) fails
  expect run.count() == 3
  expect run.undo() == 1 and run.count() == 5
  expect run.undo() is none and run.count() == 5
}

test "a finished run has one completion" {
  all = orders_of(letter_n())
  var run = Run.new(all, [1, 3, 0, 2])
  expect run.count() == 1 and run.count_next(each(0..4)) == 0
  expect run.undo() == 2 and run.undo() == 0 and run.chance_next(0) == 1.0

  empty = orders_of(unrelated(0))
  expect Run.new(empty, []).count() == 1
}

test "asking about an item that doesn't exist is the caller's mistake" {
  sim.allow_panics(2)
  all = orders_of(letter_n())
  (run, item) = (Run.new(all, [1]), each(-1, 4))
  expect tasks.isolated(() => run.big_count_next(item)) fails tasks.StopReport { .. }
  expect tasks.isolated(() => run.chance_next(item)) fails tasks.StopReport { .. }
}

test "a run's count only overflows if it's too large itself" {
  all = orders_of(unrelated(22))
  var run = Run.new(all, [21])
  expect run.count() fails Overflow {}
  expect "{run.big_count()}" == "51090942171709440000"
  expect run.count_next(7) == 2_432_902_008_176_640_000
  run.advance(7)
  expect run.count() == 2_432_902_008_176_640_000
  expect Run.new(all, []).count_next(7) fails Overflow {}
}

test "a run is followed deep into a tangled graph" {
  all = orders_of(braid(300))
  run = Run.new(all, List.filled_by(290, item => item))
  expect run.count() == 94_500 and run.ready() == [290, 291, 292, 293, 294]
  expect run.ready().map(item => run.count_next(item)) == [22_680, 18_900, 18_900, 18_900, 15_120]
}

test "a run's counts and shares are those of the valid orders that begin with its done items" {
  for example in small_graphs() {
    all = orders_of(example)
    for done, completions in model.by_beginning(model.valid_orders(example)) {
      run = Run.new(all, done)
      expect run.count() == completions.size
      for item in 0..example.item_count {
        hits = completions.count(order => order.get(done.size) == item)
        expect run.count_next(item) == hits
        expect run.chance_next(item) == F64(hits) / F64(completions.size)
      }
    }
  }
}

fn share(hits: Nat, total: Nat) -> F64? { hits.to_integer().divide_to_float(total.to_integer()) }

test "in larger graphs, a run's counts and shares are what counting the remaining items gives" {
  example = each(
    random_graph(1, 60, 35),
    zigzag(22),
    grid(3, 12).beside(tree(15)),
    pipeline(3, zigzag(6).beside(tree(7))).beside(chain(5)),
  )

  all = orders_of(example)
  var run = Run.new(all, []), rng = random.new(each(0..3))
  while rng.choice(run.ready()) is some(next) {
    for item in run.ready() {
      hits = orders_of(example.without(run.done() + [item])).big_count()
      expect run.big_count_next(item) == hits
      expect run.chance_next(item) == share(hits, run.big_count())
    }

    if rng.below(4) == 0 { _ = run.undo() } else { run.advance(next) }
    expect run.big_count() == orders_of(example.without(run.done())).big_count()
  }
}
