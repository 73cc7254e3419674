// Makes every public call, and relies on what each one claims. A new call belongs here too.
must only panic explicitly
must terminate

import local/orders { BadOrder, Orders, OtherBeginning, OverBudget, Overflow, Precedence, Run }

spec fn is_before(order: [Int], first: Int, second: Int) -> Bool {
  every i, a in order {
    every j, b in order { a != first or b != second or i < j }
  }
}

fn graph_of(item_count: Size, edges: [(Int, Int)]) -> Precedence {
  claim if succeeds { result.item_count == item_count and result.edges == edges }

  Precedence.new(item_count, edges)
}

fn check(rules: Precedence, order: [Int]) {
  claim succeeds == rules.allows(order)
  claim succeeds == (rules.valid_orders().count_of(order) == 1)

  proof rules.valid_orders_are_exact(order)
  rules.check(order)
}

fn is_forced(rules: Precedence, first: Int, second: Int) -> Bool {
  require 0 <= first < rules.item_count, 0 <= second < rules.item_count
  claim first == second or result == any path: List<Int> { rules.is_path(path, first, second) }
  claim every order: List<Int> {
    if result and rules.allows(order) { is_before(order, first, second) }
  }

  rules.is_forced(first, second)
}

fn extremes(rules: Precedence, item: Int) -> (Int, Int) {
  require 0 <= item < rules.item_count
  claim every order: List<Int> {
    every at, each in order {
      if rules.allows(order) and each == item { result.0 <= at <= result.1 }
    }
  }

  claim any order in rules.valid_orders() { not order.first_items(result.0).has(item) }

  (rules.earliest(item), rules.latest(item))
}

fn earliest_two_ways(rules: Precedence, item: Int) -> (Int, Int) {
  require 0 <= item < rules.item_count
  claim result.0 == result.1

  proof rules.positions_agree(item)
  (rules.positions()[item].earliest, rules.earliest(item))
}

fn counted(rules: Precedence) -> Orders {
  claim if succeeds { identical(result.rules, rules) }

  Orders.new(rules)
}

fn count(all: Orders) -> Int {
  claim fails == (all.rules.valid_orders().size > Int.max_value())
  claim if succeeds { result == all.rules.valid_orders().size >= 1 }

  all.count()
}

fn nth(all: Orders, index: Int) -> List<Int>? {
  claim (result is not none) == (0 <= index < all.rules.valid_orders().size)
  claim if result is some(order) { all.rules.allows(order) and all.rank(order) == index }

  all.nth(index)
}

fn rank(all: Orders, order: [Int]) -> Int {
  claim (fails BadOrder) == not all.rules.allows(order)
  claim if succeeds { result == all.index_of(order) }

  all.rank(order)
}

fn round_trip(all: Orders, order: [Int]) -> List<Int>? {
  claim succeeds == all.rules.allows(order)
  claim if succeeds { result is some(found) and found == order }

  index = all.big_rank(order)
  proof all.nth_undoes_rank(order, index)
  all.big_nth(index)
}

fn second_listed(all: Orders) -> List<Int>? {
  claim (result is not none) == (all.rules.valid_orders().size > 1)
  claim if result is some(order) { all.rules.allows(order) and all.index_of(order) == 1 }

  var listing = all.iter()
  _ = listing.next()
  listing.next()
}

fn sample(all: Orders, word: u64) -> List<Int> {
  claim if succeeds { all.rules.allows(result) }

  all.sample(() => word)
}

fn pair(all: Orders, first: Int, second: Int) -> (Int, F64) {
  require 0 <= first < all.rules.item_count, 0 <= second < all.rules.item_count
  claim if succeeds { result.0 == all.rules.orders_with(first, second) }
  claim if all.rules.is_forced(first, second) { succeeds or fails Overflow }

  (all.count_before(first, second), all.chance_before(first, second))
}

fn start(all: Orders, done: [Int]) -> Run {
  from all

  claim succeeds == all.rules.can_begin_with(done)
  claim if succeeds { identical(result.orders, all) and result.done() == done }

  Run.new(all, done)
}

fn ready(run: Run) -> List<Int> {
  claim every item: Int { result.has(item) == (run.completions_by(item) > 0) }
  claim every at in 1..result.size { result[at - 1] < result[at] }

  run.ready()
}

fn advance(edit run: Run, item: Int) {
  claim succeeds == ((old run).completions_by(item) > 0)
  claim if succeeds { run.done() == (old run).done() + [item] } else { identical(run, old run) }
  claim if fails :waiting(_, other) { run.orders.rules.edges.has((other, item)) }

  run.advance(item)
}

fn undo(edit run: Run) -> Int? {
  claim (old run).done() == if result is some(item) { run.done() + [item] } else { run.done() }

  run.undo()
}

fn take_back(edit run: Run, item: Int) {
  claim if succeeds {
    run.done() == (old run).done().filter(other => other != item)
  }

  claim if succeeds { run.completions_by(item) > 0 } else { identical(run, old run) }
  claim if fails :needed(_, other) { run.orders.rules.edges.has((item, other)) }

  run.take_back(item)
}

fn run_counts(run: Run, item: Int) -> (Int, Int, F64) {
  require 0 <= item < run.orders.rules.item_count
  claim if succeeds {
    result.0 == run.completions().size and result.1 == run.completions_by(item)
  }

  (run.count(), run.count_next(item), run.chance_next(item))
}

fn run_extremes(run: Run, item: Int) -> (Int, Int) {
  require 0 <= item < run.orders.rules.item_count
  claim result.0 <= result.1
  claim every order in run.completions() { not order.first_items(result.0).has(item) }

  (run.earliest(item), run.latest(item))
}

fn run_latest_two_ways(run: Run, item: Int) -> (Int, Int) {
  require 0 <= item < run.orders.rules.item_count
  claim result.0 == result.1

  proof run.positions_agree(item)  // Citing a lemma makes the release prove it.
  (run.positions()[item].latest, run.latest(item))
}

fn run_nth(run: Run, index: Int) -> List<Int>? {
  claim (result is not none) == (0 <= index < run.completions().size)
  claim if result is some(order) { run.allows(order) and run.index_of(order) == index }

  run.nth(index)
}

fn is_listed_before(run: Run, a: [Int], b: [Int]) -> Bool {
  claim if succeeds { run.completions().count_of(a) == 1 }
  claim if succeeds { result == (run.orders.index_of(a) < run.orders.index_of(b)) }
  claim if succeeds and run.done().size == 0 { run.index_of(a) == run.orders.index_of(a) }

  is_lower = run.rank(a) < run.rank(b)
  proof run.completions_are_exact(a)
  proof run.keeps_the_sequence(a, b)  // Citing a lemma makes the release prove it.
  proof if run.done().size == 0 { run.starts_as_the_whole(a) }
  is_lower
}

fn run_first_listed(run: Run) -> List<Int>? {
  claim if result is some(order) { run.allows(order) and run.index_of(order) == 0 }

  var listing = run.iter()
  listing.next()
}

fn run_sample(run: Run, word: u64) -> List<Int> {
  claim if succeeds { run.allows(result) }

  run.sample(() => word)
}

fn run_pair(run: Run, first: Int, second: Int) -> (Int, F64) {
  require 0 <= first < run.orders.rules.item_count, 0 <= second < run.orders.rules.item_count
  claim if succeeds { result.0 == run.completions_with(first, second) }
  claim if run.done().has(first) { succeeds or fails Overflow }

  (run.count_before(first, second), run.chance_before(first, second))
}

fn show(order: List<Int>?) { Console.print("{order else []}") }

fn main() {
  rules = graph_of(4, [(0, 2), (1, 2), (1, 3)])
  check(rules, [1, 3, 0, 2])
  Console.print("{is_forced(rules, 1, 3)} {extremes(rules, 3)} {earliest_two_ways(rules, 2)}")

  all = counted(rules)
  Console.print("{count(all)} {rank(all, [1, 0, 3, 2])} {pair(all, 0, 3)} {sample(all, 4)}")
  show(nth(all, 0))
  show(second_listed(all))
  show(round_trip(all, [1, 0, 3, 2]))

  var run = start(all, [1])
  Console.print("{ready(run)} {run_counts(run, 0)} {run_extremes(run, 0)} {run_pair(run, 0, 3)}")
  Console.print("{is_listed_before(run, [1, 0, 3, 2], [1, 3, 0, 2])} {run_sample(run, 2)}")
  Console.print("{run_latest_two_ways(run, 0)}")
  show(run_nth(run, 1))
  show(run_first_listed(run))

  advance(edit run, 0)
  advance(edit run, 3)
  take_back(edit run, 0)
  Console.print("{undo(edit run) else -1} {run.done()}")

  for order in all.iter_from(all.big_rank([1, 3, 0, 2])) { show(order) }
  for order in run.iter() { show(order) }
}
