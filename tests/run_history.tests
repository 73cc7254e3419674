// A run's answers depend only on its graph and its done list.
import big { Nat }
import orders { Orders, Run }
import random
import tasks
import ./generated { RandomGraph }
import ./graphs { tree, zigzag }
import ./helpers { orders_of }

data Answers {
  ready: List<Int>,
  count: Nat,
  items: List<(Nat, F64, Int, Int)>,
  pair: Nat,
  drawn: List<Int>,
  rank: Nat,
}

fn answers(run: Run) -> Answers {
  item_count = run.orders.rules.item_count
  var rng = random.new(1)
  drawn = run.sample(() => rng.next())
  Answers {
    ready: run.ready(),
    count: run.big_count(),
    items: List.filled_by(item_count, item => {
      (run.big_count_next(item), run.chance_next(item), run.earliest(item), run.latest(item))
    }),
    pair: run.big_count_before(0, item_count - 1),
    rank: run.big_rank(drawn),
    drawn,
  }
}

// Tries any item, undoes a step or takes a ready one, and checks the run against a new one.
fn wander(edit run: Run, edit rng: random.Rng) {
  var done = copy run.done()
  kind = rng.below(5)
  if kind < 2 {
    expect run.undo() == done.pop()
  } else {
    any_item = rng.below(run.orders.rules.item_count + 2) - 1
    item = if kind == 2 { any_item } else { rng.choice(run.ready()) else any_item }
    if run.ready().has(item) { done.push(item) }
    run.advance(item) catch _ {}
  }

  expect run.done() == done and answers(run) == answers(Run.new(run.orders, done))
}

test "refused and undone steps leave no trace, and nor do the steps of a copy" (
  drawn: RandomGraph<14, 30>,
) {
  all = orders_of(drawn.example())
  var rng = random.new(drawn.seed)
  var run = Run.new(all, all.sample(() => rng.next())[..rng.below(drawn.item_count + 1)])
  var other = copy run
  for _ in 0..15 {
    wander(edit run, edit rng)
    wander(edit other, edit rng)
  }
}

// Asks for any item to be taken back, and checks the run against a new one.
fn try_taking_back(edit run: Run, edit rng: random.Rng) {
  rules = run.orders.rules
  item = rng.below(rules.item_count + 2) - 1
  var done = copy run.done()
  if done.has(item) and not done.any(other => rules.is_forced(item, other)) {
    run.take_back(item)
    done.retain(other => other != item)
  } else {
    expect run.take_back(item) fails
  }

  expect run.done() == done and answers(run) == answers(Run.new(run.orders, done))
}

test "taking back an item leaves no trace, and nor does a request for it that's refused" (
  drawn: RandomGraph<14, 30>,
) {
  all = orders_of(drawn.example())
  var rng = random.new(drawn.seed)
  var run = Run.new(all, all.sample(() => rng.next()))
  for _ in 0..15 {
    try_taking_back(edit run, edit rng)
    wander(edit run, edit rng)
  }
}

test "taking back the last item does what undo does" {
  all = orders_of(zigzag(9).beside(tree(7)))
  var rng = random.new(each(0..4))
  var run = Run.new(all, all.sample(() => rng.next()))
  var other = copy run
  while other.undo() is some(item) {
    run.take_back(item)
    expect run.done() == other.done() and answers(run) == answers(other)
  }
}

fn answers_after_wandering(all: Orders, seed: Int) -> Answers {
  var run = Run.new(all, []), rng = random.new(seed)
  for _ in 0..40 {
    wander(edit run, edit rng)
    expect tasks.yield_now()
    if rng.below(3) == 0 { try_taking_back(edit run, edit rng) }
  }

  answers(run)
}

test "several tasks can follow one counted graph at the same time" {
  all = orders_of(zigzag(9).beside(tree(7)))
  seeds: List<Int> = [1, 2, 3, 4]
  expect tasks.map(seeds, seed => answers_after_wandering(all, seed))
    == seeds.map(seed => answers_after_wandering(all, seed))
}
