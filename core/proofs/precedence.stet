// Lemmas about paths and valid orders.
part of precedence

// Each item in `reached` is the start, or has an edge from an earlier one.
spec fn is_search(edges: [(Int, Int)], start: Int, reached: [u32]) -> Bool {
  every i in 0..reached.size {
    reached[i] == start or any j in 0..i { edges.has((Int(reached[j]), Int(reached[i]))) }
  }
}

// The search has each item that the start leads to, once, and the start itself.
spec fn is_full_search(edges: [(Int, Int)], item_count: Int, start: Int, reached: [u32]) -> Bool {
  0 <= start < item_count
    and is_search(edges, start, reached)
    and reached.has(u32.wrap(start))
    and reached.all_distinct(item => item)
    and (every item in reached { item < item_count })
    and every edge in edges {
      not reached.has(u32.wrap(edge.0)) or reached.has(u32.wrap(edge.1))
    }
}

// The path by which a search got to `reached[at]`.
spec fn path_to(edges: [(Int, Int)], start: Int, reached: [u32], at: Int) -> [Int] {
  decreases max(at, 0)

  if not 0 <= at < reached.size or reached[at] == start { return [start] }
  from =
    reached[..at].find_where(item => edges.has((Int(item), Int(reached[at])))) else return [start]
  path_to(edges, start, reached, from) + [Int(reached[at])]
}

proof fn path_to_follows_edges(edges: [(Int, Int)], start: Int, reached: [u32], at: Int) {
  require is_search(edges, start, reached), 0 <= at < reached.size

  spec path = path_to(edges, start, reached, at)
  claim 1 <= path.size <= at + 1 and path[0] == start and path[path.size - 1] == reached[at]
  claim every i in 1..path.size { edges.has((path[i - 1], path[i])) }

  decreases at

  if reached[..at].find_where(item => edges.has((Int(item), Int(reached[at])))) is some(from) {
    path_to_follows_edges(edges, start, reached, from)
  }
}

proof fn found_by_path(rules: Precedence, first: Int, second: Int, reached: [u32], at: Int) {
  require is_search(rules.edges, first, reached), 0 <= at < reached.size
  require reached[at] == second, first != second
  claim rules.is_path(path_to(rules.edges, first, reached, at), first, second)
  claim path_to(rules.edges, first, reached, at).size <= reached.size

  path_to_follows_edges(rules.edges, first, reached, at)
}

proof fn has_every_item(rules: Precedence, order: [Int], item: Int) {
  require rules.allows(order), 0 <= item < rules.item_count
  claim order.has(item)

  pigeonhole_in_range(order, each => each, 0, rules.item_count)
}

proof fn path_is_respected(rules: Precedence, order: [Int], path: [Int], first: Int, second: Int) {
  require rules.allows(order), rules.is_path(path, first, second)
  require are_between_items(rules.edges, rules.item_count)
  claim puts_before(order, first, second)
  decreases path.size

  if path.size > 2 {
    between = path[path.size - 2]
    path_is_respected(rules, order, path[..path.size - 1], first, between)
    has_every_item(rules, order, between)
  }
}

pub proof fn allows_is_order(rules: Precedence, order: [Int]) {
  spec items = range_list(0, rules.item_count)
  claim rules.allows(order) == listing.is_order(rules.edges, items, order)

  lists.members_of_range(order, rules.item_count)
  if rules.allows(order) {
    prove every item in 0..rules.item_count { order.has(item) } by {
      has_every_item(rules, order, item)
    }
  } else if listing.is_order(rules.edges, items, order) {
    listing.order_size(rules.edges, items, order)
  }
}

proof fn reversed_is_valid(forward: graph.Graph, edges: [(Int, Int)], sorted: [u32]) {
  spec count = forward.node_count

  require has_just(forward, edges), are_between_items(edges, count)
  require sorted.size == count, (every item in sorted { item < count })
  require every item in 0..count { sorted.has(u32(item)) }
  require every i in 0..sorted.size { forward.all_successors_in(sorted[i], sorted, i) }

  claim listing.is_order(edges, range_list(0, count), sorted.reversed())

  pigeonhole(range_list(0, count), item => u32.wrap(item), sorted)
  prove every edge in edges {
    every at, item in sorted { item != edge.0 or sorted[..at].has(u32(edge.1)) }
  }
}

proof fn sorted_has_each_once(rules: Precedence) {
  claim rules.sorted.size == rules.item_count and rules.sorted.all_distinct(item => item)
  claim every item in rules.sorted { item < rules.item_count }
  claim every item in 0..rules.item_count { rules.sorted.has(u32(item)) }

  allows_is_order(rules, rules.sorted)
}

// Each valid order has both items, once each, so their positions say which comes first.
pub proof fn Precedence.pair_by_position(self, first: Int, second: Int) {
  require 0 <= first < @item_count, 0 <= second < @item_count
  claim @orders_with(first, second)
    == tallies.ways_before(@edges, range_list(0, @item_count), first, second)
  claim every order in @valid_orders() {
    order.size == @item_count
      and @allows(order)
      and puts_before(order, first, second) == (position(order, first) < position(order, second))
      and puts_before(order, second, first) == (position(order, second) < position(order, first))
  }

  prove every order in @valid_orders() {
    @allows(order) and order.has(first) and order.has(second)
  } by {
    @valid_orders_are_exact(order)
    has_every_item(self, order, first)
    has_every_item(self, order, second)
  }
}

// `graph` doesn't claim how often it keeps an edge. All that a proof knows is that an item's
// successors are a list, whose size fits in a Size.
pub const max_repeats = 1 << 56

// How often the edge is listed.
pub spec fn Precedence.edges_between(self, first: Int, second: Int) -> Int {
  opaque

  claim 0 <= result <= max_repeats and (result > 0) == @edges.has((first, second))

  if not 0 <= first < @item_count or not 0 <= second < @item_count { return 0 }
  @forward.successors(first).count_of(u32(second))
}

pub proof fn Precedence.describe_completion(self, done: [Int], order: [Int]) {
  claim @completions(done).count_of(order) == Int(@allows(order) and done.is_prefix_of(order))
  claim @completions(done).has(order) == (@allows(order) and done.is_prefix_of(order))
  claim @valid_orders().has(order) == @allows(order)
  claim if @allows(order) {
    every item in 0..@item_count { order.has(item) }
  }

  @valid_orders_are_exact(order)
  allows_is_order(self, order)
}

pub proof fn Precedence.pull_forward(self, done: [Int], order: [Int]) {
  require is_beginning(@edges, @item_count, done), @valid_orders().has(order)
  claim @allows(order) and every item in 0..@item_count { order.has(item) }
  claim @completions(done).has(done + apart_from(order, done))

  @describe_completion(done, order)
  allows_is_order(self, order)
  beginnings.pulled_forward(@edges, @item_count, done, order)
  @describe_completion(done, done + apart_from(order, done))
}

// Steps that each wait for their edges never lead to a dead end, and there are no other beginnings.
pub proof fn Precedence.beginnings_are_exact(self, done: [Int]) {
  claim @can_begin_with(done) == is_beginning(@edges, @item_count, done)

  if is_beginning(@edges, @item_count, done) {
    allows_is_order(self, @sorted)
    @valid_orders_are_exact(@sorted)
    @pull_forward(done, @sorted)
  } else if @completions(done).first() is some(order) {
    @describe_completion(done, order)
    beginnings.valid_after(@edges, @item_count, done, order[done.size..])
  }
}
