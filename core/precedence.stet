// Items, the edges between them, and what it means for an order to be valid.
import graph

// The items are the numbers from 0 to `item_count - 1`. An edge `(a, b)` says that a comes
// somewhere before b. The edges never form a cycle, so there's always a valid order.
pub type Precedence {
  pub readonly item_count: Size,
  pub readonly edges: List<(Int, Int)>,
  forward: graph.Graph,
}
  claim are_between_items(@edges, @item_count)

pub type BadGraph =
  | no_such_item(Int)
  | cycle(List<Int>)  // Each item has an edge to the next, and the last has one to the first.
  | too_large

BadGraph is Shown {
  fn text(self) -> Text {
    match self {
      :no_such_item(item) => "an edge names item {item}, which doesn't exist"
      :cycle(items) => "the edges form a cycle through the items {items}"
      :too_large => "there are more than 2^30 items or edges"
    }
  }
}

pub type BadOrder = wrong_length | unknown_item(Int) | repeated_item(Int) | broken_edge(Int, Int)

BadOrder is Shown {
  fn text(self) -> Text {
    match self {
      :wrong_length => "the order's length isn't the number of items"
      :unknown_item(item) => "the order has item {item}, which doesn't exist"
      :repeated_item(item) => "the order has item {item} twice"
      :broken_edge(first, second) => "item {first} has to come before item {second}"
    }
  }
}

// Edges may be repeated, or implied by others.
pub fn Precedence.new(item_count: Size, edges: [(Int, Int)]) -> Precedence fails BadGraph {
  claim if succeeds { result.item_count == item_count and result.edges == edges }

  for (first, second) in edges {
    if not 0 <= first < item_count { fail :no_such_item(first) }
    if not 0 <= second < item_count { fail :no_such_item(second) }
  }

  forward = graph.Graph.from_edges(item_count, edges) else fail :too_large
  _ = forward.reverse_toposort() catch cycle { fail :cycle(cycle.nodes.map(item => Int(item))) }
  Precedence { item_count, edges, forward }
}

// Fails, and says why, unless this is a valid order.
pub fn Precedence.check(self, order: [Int]) fails BadOrder {
  claim succeeds == @allows(order)

  if order.size != @item_count { fail :wrong_length }
  var positions = List<Int?>.filled(@item_count, none)
  for at, item in order {
    invariant every i in 0..at {
      0 <= order[i] < @item_count and positions[order[i]] == some(i)
    }

    invariant every each, position in positions {
      if position is some(i) { 0 <= i < at and order[i] == each }
    }

    if not 0 <= item < @item_count { fail :unknown_item(item) }
    if positions[item] is not none { fail :repeated_item(item) }
    positions[item] = at
  }

  for (first, second) in @edges {
    if positions[first] is some(a) and positions[second] is some(b) and a >= b {
      fail :broken_edge(first, second)
    }
  }
}

// A valid order has each item once, and respects every edge.
pub spec fn Precedence.allows(self, order: [Int]) -> Bool {
  order.size == @item_count
    and (every item in order { 0 <= item < @item_count })
    and order.all_distinct(item => item)
    and every edge in @edges { puts_before(order, edge.0, edge.1) }
}

pub spec fn puts_before(order: [Int], first: Int, second: Int) -> Bool {
  every i in 0..order.size {
    every j in 0..order.size {
      if order[i] == first and order[j] == second { i < j }
    }
  }
}

spec fn are_between_items(edges: [(Int, Int)], item_count: Int) -> Bool {
  every edge in edges { 0 <= edge.0 < item_count and 0 <= edge.1 < item_count }
}
