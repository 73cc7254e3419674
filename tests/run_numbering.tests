import big { Nat }
import orders { OtherBeginning, Overflow, Run }
import random
import ./generated { RandomGraph }
import ./graphs {
  Example, chain, fork, grid, letter_n, n_and_a_free_item, pipeline, random_graph, small_graphs,
  tree, unrelated, zigzag,
}
import ./helpers { orders_of }
import ./model
import ./numbering_model

fn by_index(run: Run) -> List<List<Int>> {
  List.filled_by(run.count(), index => run.nth(index) else panic("completion {index} is missing"))
}

test "completions are numbered without gaps, in the sequence of the whole graph" {
  all = orders_of(n_and_a_free_item())
  run = Run.new(all, [1])
  expect by_index(run).map(order => all.rank(order)) == [2, 3, 4, 7, 8, 9, 12, 13, 14, 17, 18, 19]
  expect run.nth(3) == [1, 0, 2, 4, 3] and run.rank([1, 4, 3, 0, 2]) == 11
  expect run.nth(each(-1, 12, Int.min_value(), Int.max_value())) is none
}

test "completions aren't in the sequence that a graph of the remaining items has" {
  all = orders_of(Example { item_count: 4, edges: [(0, 1), (0, 2)] })
  expect by_index(Run.new(all, [0]))
    == [[0, 1, 2, 3], [0, 2, 1, 3], [0, 1, 3, 2], [0, 2, 3, 1], [0, 3, 1, 2], [0, 3, 2, 1]]
}

test "a finished run's only completion is its done list" {
  all = orders_of(letter_n())
  run = Run.new(all, [1, 3, 0, 2])
  expect run.nth(0) == [1, 3, 0, 2] and run.nth(1) is none and run.rank([1, 3, 0, 2]) == 0
}

test "an order has no rank if it isn't valid, or else if it has another beginning" {
  all = orders_of(n_and_a_free_item())
  run = Run.new(all, [1])
  expect run.rank([0, 1, 2, 3, 4]) fails OtherBeginning { position: 0 }
  expect run.rank([1, 2, 0, 3, 4]) fails :broken_edge(0, 2)
  expect run.rank([0, 2, 1, 3, 4]) fails :broken_edge(1, 2)
  expect run.rank([]) fails :wrong_length
  expect Run.new(all, [1, 0, 4]).rank([1, 4, 0, 2, 3]) fails OtherBeginning { position: 1 }
}

test "a run's rank only overflows if it's too large itself" {
  all = orders_of(unrelated(30))
  run = Run.new(all, [29])
  expect run.rank(run.nth(Int.max_value()) else panic("missing")) == Int.max_value()
  expect run.rank(run.big_nth(Nat.from_u64(1 << 63)) else panic("missing")) fails Overflow {}
}

fn expect_numbered_as_model(example: Example) {
  all = orders_of(example)
  for done, completions in model.by_beginning(numbering_model.orders_by_index(example)) {
    run = Run.new(all, done)
    expect by_index(run) == completions and run.nth(completions.size) is none
    for index, order in completions { expect run.rank(order) == index }
  }
}

test "every run of a small graph is numbered as the plain model's listing, without the others" {
  for example in small_graphs() { expect_numbered_as_model(example) }
}

test "every run of a graph whose parts each have several orders is numbered as the model says" {
  expect_numbered_as_model(
    each(
      fork().beside(letter_n()),
      tree(3).beside(fork()).beside(chain(1)),
      pipeline(2, letter_n()),
      pipeline(1, fork().beside(chain(1))).beside(chain(1)),
    )
  )
}

// Neighbors in the run's numbering have to be in the same sequence in the whole graph's.
fn expect_in_sequence(example: Example, seed: Int) {
  all = orders_of(example)
  var rng = random.new(seed)
  order = all.sample(() => rng.next())
  run = Run.new(all, order[..rng.below(order.size + 1)])
  index = run.big_rank(order)
  expect run.big_nth(index) == order
  for gap in [0, 3, 20, 70] {
    later = index.add(Nat.from_u64(1).shl(gap))
    other = run.big_nth(later) else continue
    expect model.is_valid(example, other) and run.big_rank(other) == later
    expect all.big_rank(other).compare(all.big_rank(order)) > 0
  }
}

test "completions keep the whole graph's sequence in larger graphs" (drawn: RandomGraph<24, 60>) {
  expect_in_sequence(drawn.example(), drawn.seed)
}

test "completions keep the whole graph's sequence when an index takes many words" {
  expect_in_sequence(
    each(random_graph(1, 300, 120), grid(3, 20), zigzag(40), tree(100)),
    each(0..5),
  )
}
