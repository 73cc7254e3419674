// Graphs for the tests to try. This isn't a .tests file, because test/large.stet uses it too.
import random

pub data Example { item_count: Size, edges: List<(Int, Int)> }

pub fn unrelated(item_count: Size) -> Example { Example { item_count, edges: [] } }

pub fn chain(item_count: Size) -> Example {
  Example { item_count, edges: List.filled_by(item_count - 1, at => (at, at + 1)) }
}

// A chain of the even items, and one of the odd.
pub fn two_chains(item_count: Size) -> Example {
  Example { item_count, edges: List.filled_by(item_count - 2, at => (at, at + 2)) }
}

// A binary tree, in which each item comes before its parent.
pub fn tree(item_count: Size) -> Example {
  Example { item_count, edges: List.filled_by(item_count - 1, at => (at + 1, at / 2)) }
}

// A chain of the even items, each of which also comes before the odd item after it. Its parts are
// nested as deeply as it has items.
pub fn comb(item_count: Size) -> Example {
  Example { item_count, edges: List.filled_by(item_count - 1, at => (at / 2 * 2, at + 1)) }
}

// Each item comes before the one to its right, and the one below it.
pub fn grid(rows: Size, columns: Size) -> Example {
  var edges = List<(Int, Int)>()
  for item in 0..rows * columns {
    if item % columns > 0 { edges.push((item - 1, item)) }
    if item >= columns { edges.push((item - columns, item)) }
  }

  Example { item_count: rows * columns, edges }
}

// Each even item comes before the odd ones beside it.
pub fn zigzag(item_count: Size) -> Example {
  edges =
    List.filled_by(item_count - 1, at => if at % 2 == 0 { (at, at + 1) } else { (at + 1, at) })
  Example { item_count, edges }
}

// Each item comes before the ones that are 5 and 9 after it. It's narrow, and doesn't split.
pub fn braid(item_count: Size) -> Example {
  edges = List.filled_by(item_count, item => item).flat_map(at => [(at, at + 5), (at, at + 9)])
  Example { item_count, edges: edges.filter(edge => edge.1 < item_count) }
}

// The smallest graph that doesn't split. Its edges are drawn like the letter.
pub fn letter_n() -> Example { Example { item_count: 4, edges: [(0, 2), (1, 2), (1, 3)] } }

// Graph N, and an item 4 that has no edge.
pub fn n_and_a_free_item() -> Example { letter_n().beside(unrelated(1)) }

// An item that comes before two others.
pub fn fork() -> Example { Example { item_count: 3, edges: [(2, 0), (2, 1)] } }

// Copies of the stage in a row, with one item before each and one at the end.
pub fn pipeline(stage_count: Size, stage: Example) -> Example {
  var edges = List<(Int, Int)>()
  for done in 0..stage_count {
    start = done * (stage.item_count + 1) + 1
    end = start + stage.item_count
    for item in start..end { edges.extend([(start - 1, item), (item, end)]) }
    for (first, second) in stage.edges { edges.push((start + first, start + second)) }
  }

  Example { item_count: stage_count * (stage.item_count + 1) + 1, edges }
}

// Both graphs, with no edge between them. The other's items are numbered after this one's.
pub fn Example.beside(self, other: Example) -> Example {
  Example {
    item_count: @item_count + other.item_count,
    edges: @edges + other.edges.map(((a, b)) => (a + @item_count, b + @item_count)),
  }
}

pub fn Example.with_edges(self, more: [(Int, Int)]) -> Example {
  Example { item_count: @item_count, edges: @edges + more }
}

// The graph of the items that aren't done, which are numbered again from 0.
pub fn Example.without(self, done: [Int]) -> Example {
  left = List.filled_by(@item_count, item => item).filter(item => not done.has(item))
  edges = @edges.filter_map(((first, second)) => (try left.find(first), try left.find(second)))
  Example { item_count: left.size, edges }
}

// The graph with more edges: one from each of these items to all that a path from it leads to.
pub fn Example.with_implied_edges(self, items: [Int]) -> Example {
  var nexts = List.filled(@item_count, List<Int>())
  for (first, second) in @edges { nexts[first].push(second) }
  implied = items.flat_map(item => led_to(nexts, item).map(later => (item, later)))
  @with_edges(implied)
}

// The items that a path from this one leads to.
fn led_to(nexts: [List<Int>], item: Int) -> List<Int> {
  var found = Set<Int>(), todo = copy nexts[item]
  while todo.pop() is some(next) {
    if found.add(next) { todo.extend(nexts[next]) }
  }

  found.keys()
}

// The graph with an edge for every pair that a path links.
pub fn Example.spelled_out(self) -> Example {
  @with_implied_edges(List.filled_by(@item_count, item => item))
}

// Every graph on this many items whose edges lead from lower numbers to higher ones. Apart from the
// numbering, that's every graph without a cycle.
pub fn all_graphs(item_count: Size) -> List<Example> {
  var all = [Example { item_count, edges: [] }].list()
  for second in 0..item_count {
    for first in 0..second {
      all.append(all.map(each => Example { item_count, edges: each.edges + [(first, second)] }))
    }
  }

  all
}

// A graph without a cycle, whose items are numbered in no useful order. Its edges may repeat.
pub fn random_graph(seed: Int, item_count: Size, edge_tries: Size) -> Example {
  var rng = random.new(seed), names = List.filled_by(item_count, item => item)
  rng.shuffle(edit names)
  var edges = List<(Int, Int)>()
  for _ in 0..edge_tries {
    a = rng.below(item_count)
    b = rng.below(item_count)
    if a != b { edges.push((names[min(a, b)], names[max(a, b)])) }
  }

  Example { item_count, edges }
}

// Every graph of up to five items, and random ones of six and seven.
pub fn small_graphs() -> List<Example> {
  var all = List<Example>()
  for item_count in 0..=5 { all.append(all_graphs(item_count)) }
  for seed in 0..40 { all.push(random_graph(seed, 6 + seed % 2, 5 + seed % 9)) }
  all
}
