// Items, the edges between them, and what it means for an order to be valid.
part positions, proofs/precedence, proofs/positions, proofs/all_positions

import graph
import ./ancestors
import ./predecessors { Predecessors }
import ./theory/beginnings { is_beginning }
import ./theory/consecutive
import ./theory/independent
import ./theory/listing
import ./theory/lists { position }
import ./theory/merging { apart_from, only }
import ./theory/paths { ancestor_count, leads_to }
import ./theory/tallies

// The items are the numbers from 0 to `item_count - 1`. An edge `(a, b)` says that a comes
// somewhere before b. The edges never form a cycle, so there's always a valid order.
pub type Precedence {
  pub readonly item_count: Size,
  pub readonly edges: List<(Int, Int)>,
  forward: graph.Graph,
  backward: graph.Graph,
  sorted: List<u32>,  // One of the valid orders.
}
  claim are_between_items(@edges, @item_count) and @edges.size <= 1 << 30
  claim @forward.node_count == @item_count and has_just(@forward, @edges)
  claim @backward.node_count == @item_count and has_just(@backward, flipped(@edges))
  claim listing.is_order(@edges, range_list(0, @item_count), @sorted)

pub type BadGraph =
  | no_such_item(Int)
  | cycle(List<Int>)  // Each item has an edge to the next, and the last has one to the first.
  | too_large

BadGraph is Shown {
  fn text(self) -> Text {
    match self {
      :no_such_item(item) => "an edge names item {item}, which doesn't exist"
      :cycle(items) => "the edges form a cycle through the items {items}"
      :too_large => "there are more than 2^30 items or edges"
    }
  }
}

pub type BadOrder = wrong_length | unknown_item(Int) | repeated_item(Int) | broken_edge(Int, Int)

BadOrder is Shown {
  fn text(self) -> Text {
    match self {
      :wrong_length => "the order's length isn't the number of items"
      :unknown_item(item) => "the order has item {item}, which doesn't exist"
      :repeated_item(item) => "the order has item {item} twice"
      :broken_edge(first, second) => "item {first} has to come before item {second}"
    }
  }
}

// Edges may be repeated, or implied by others.
pub fn Precedence.new(item_count: Size, edges: [(Int, Int)]) -> Precedence fails BadGraph {
  claim if succeeds { result.item_count == item_count and result.edges == edges }

  for (first, second) in edges {
    if not 0 <= first < item_count { fail :no_such_item(first) }
    if not 0 <= second < item_count { fail :no_such_item(second) }
  }

  forward = graph.Graph.from_edges(item_count, edges) else fail :too_large
  var sorted = forward.reverse_toposort() catch cycle {
    fail :cycle(cycle.nodes.map(item => Int(item)))
  }

  proof reversed_is_valid(forward, edges, sorted)
  sorted.reverse()
  backward = graph.Graph.from_edges(item_count, flip(edges)) else fail :too_large
  Precedence { item_count, edges, forward, backward, sorted }
}

// Fails, and says why, unless this is a valid order.
pub fn Precedence.check(self, order: [Int]) fails BadOrder {
  claim succeeds == @allows(order)

  if order.size != @item_count { fail :wrong_length }
  var positions = List<Int?>.filled(@item_count, none)
  for at, item in order {
    invariant every i in 0..at {
      0 <= order[i] < @item_count and positions[order[i]] == some(i)
    }

    invariant every each, position in positions {
      if position is some(i) { 0 <= i < at and order[i] == each }
    }

    if not 0 <= item < @item_count { fail :unknown_item(item) }
    if positions[item] is not none { fail :repeated_item(item) }
    positions[item] = at
  }

  for (first, second) in @edges {
    if positions[first] is some(a) and positions[second] is some(b) and a >= b {
      fail :broken_edge(first, second)
    }
  }
}

// Whether `first` comes before `second` in every valid order, which is so exactly when a path of
// edges leads from the one to the other.
pub fn Precedence.is_forced(self, first: Int, second: Int) -> Bool {
  require 0 <= first < @item_count, 0 <= second < @item_count
  claim if result {
    any path: List<Int> { @is_path(path, first, second) }
  }

  claim if not result and first != second {
    every path: List<Int> { not @is_path(path, first, second) }
  }

  claim if result {
    every order: List<Int> {
      if @allows(order) { puts_before(order, first, second) }
    }
  }

  reached = search(@forward, proof_only(@edges), first)
  at = reached.find(u32(second)) else return false
  if first == second { return false }
  proof found_by_path(self, first, second, reached, at)
  prove every order: List<Int> {
    if @allows(order) { puts_before(order, first, second) }
  } by {
    path_is_respected(self, order, path_to(@edges, first, reached, at), first, second)
  }

  true
}

// The items that this one has an edge to, once for each edge.
internal fn Precedence.successors(self, item: Int) -> [u32] {
  proved require 0 <= item < @item_count
  claim every later in result { later < @item_count and @edges.has((item, Int(later))) }
  claim every later in 0..@item_count { result.count_of(u32(later)) == @edges_between(item, later) }
  claim every edge in @edges { edge.0 != item or result.has(u32(edge.1)) }

  @forward.successors(item)
}

// The items that have an edge to this one.
internal fn Precedence.predecessors(self, item: Int) -> [u32] {
  proved require 0 <= item < @item_count
  claim every earlier in result { earlier < @item_count and @edges.has((Int(earlier), item)) }
  claim every edge in @edges { edge.1 != item or result.has(u32(edge.0)) }

  @backward.successors(item)
}

// Returns the valid order that sorts the items by their longest chain of predecessors, and then by
// number. Repeated and implied edges don't change it, and nor does the order of the edges.
internal fn Precedence.standard_order(self) -> List<Int> {
  claim @allows(result)

  depths = @depths()
  var order = List.filled_by(@item_count, item => item)
  order.sort_by_int(item => depths[item])
  order
}

// Returns the length of the longest chain that leads to each item.
fn Precedence.depths(self) -> List<Int> {
  claim result.size == @item_count and every edge in @edges { result[edge.0] < result[edge.1] }

  proof sorted_has_each_once(self)
  var depths = List.filled(@item_count, 0)
  for at, item in @sorted {
    invariant depths.size == @item_count and every depth in depths { 0 <= depth <= at }
    invariant every edge in @edges {
      if @sorted[..at].has(u32(edge.1)) { depths[edge.0] < depths[edge.1] }
    }

    befores = @backward.successors(item)
    var depth = 0
    for done, before in befores {
      invariant 0 <= depth <= at + 1 and every i in 0..done { depths[befores[i]] < depth }

      depth = max(depth, depths[before] + 1)
    }

    depths[item] = depth
  }

  depths
}

fn flip(edges: [(Int, Int)]) -> List<(Int, Int)> {
  claim result == flipped(edges)

  edges.map(edge => (edge.1, edge.0))
}

// Returns `start` and all the items that it leads to.
fn search(links: graph.Graph, edges: ProofOnly<[(Int, Int)]>, start: Int) -> List<u32> {
  require 0 <= start < links.node_count
  proved require has_just(links, edges) and are_between_items(edges, links.node_count)
  claim is_full_search(edges, links.node_count, start, result)

  links.reachable([start])
}

// Whether `path` follows edges from `first` to `second`.
pub spec fn Precedence.is_path(self, path: [Int], first: Int, second: Int) -> Bool {
  path.size >= 2
    and path[0] == first
    and path[path.size - 1] == second
    and every i in 1..path.size { @edges.has((path[i - 1], path[i])) }
}

// A valid order has each item once, and respects every edge.
pub spec fn Precedence.allows(self, order: [Int]) -> Bool {
  order.size == @item_count
    and (every item in order { 0 <= item < @item_count })
    and order.all_distinct(item => item)
    and every edge in @edges { puts_before(order, edge.0, edge.1) }
}

// Every valid order, once each. The counts are claimed to be counts of this list.
pub spec fn Precedence.valid_orders(self) -> [List<Int>] {
  // So what a call claims of this list holds of any order that `allows` accepts, with no lemma.
  claim every order: List<Int> { result.has(order) == @allows(order) } by {
    listing.listed_once(@edges, range_list(0, @item_count), order)
    allows_is_order(self, order)
  }

  listing.orders(@edges, range_list(0, @item_count))
}

pub proof fn Precedence.valid_orders_are_exact(self, order: [Int]) {
  claim @valid_orders().count_of(order) == Int(@allows(order))

  listing.listed_once(@edges, range_list(0, @item_count), order)
  allows_is_order(self, order)
}

// The number of valid orders that put `first` before `second`.
pub spec fn Precedence.orders_with(self, first: Int, second: Int) -> Int {
  @valid_orders().count(order => puts_before(order, first, second))
}

// The valid orders that begin with these items, once each.
pub spec fn Precedence.completions(self, done: [Int]) -> [List<Int>] {
  @valid_orders().filter(order => done.is_prefix_of(order))
}

// Whether some valid order begins with these items.
pub spec fn Precedence.can_begin_with(self, done: [Int]) -> Bool { @completions(done).size > 0 }

// The number of completions that put `first` before `second`.
pub spec fn Precedence.completions_with(self, done: [Int], first: Int, second: Int) -> Int {
  @completions(done).count(order => puts_before(order, first, second))
}

pub spec fn puts_before(order: [Int], first: Int, second: Int) -> Bool {
  every i in 0..order.size {
    every j in 0..order.size {
      if order[i] == first and order[j] == second { i < j }
    }
  }
}

spec fn are_between_items(edges: [(Int, Int)], item_count: Int) -> Bool {
  every edge in edges { 0 <= edge.0 < item_count and 0 <= edge.1 < item_count }
}

spec fn has_just(links: graph.Graph, edges: [(Int, Int)]) -> Bool {
  links.has_edges_among(edges) and every edge in edges { links.has_edge(edge.0, u32.wrap(edge.1)) }
}

spec fn flipped(edges: [(Int, Int)]) -> [(Int, Int)] { edges.map(edge => (edge.1, edge.0)) }
