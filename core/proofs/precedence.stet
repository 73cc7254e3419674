// Lemmas about paths and valid orders.
part of precedence

// Each item in `reached` is the start, or has an edge from an earlier one.
spec fn is_search(edges: [(Int, Int)], start: Int, reached: [u32]) -> Bool {
  every i in 0..reached.size {
    reached[i] == start or any j in 0..i { edges.has((Int(reached[j]), Int(reached[i]))) }
  }
}

// The search has each item that the start leads to, once, and the start itself.
spec fn is_full_search(edges: [(Int, Int)], item_count: Int, start: Int, reached: [u32]) -> Bool {
  0 <= start < item_count
    and is_search(edges, start, reached)
    and reached.has(u32.wrap(start))
    and reached.all_distinct(item => item)
    and (every item in reached { item < item_count })
    and every edge in edges {
      not reached.has(u32.wrap(edge.0)) or reached.has(u32.wrap(edge.1))
    }
}

// The path by which a search got to `reached[at]`.
spec fn path_to(edges: [(Int, Int)], start: Int, reached: [u32], at: Int) -> [Int] {
  decreases max(at, 0)

  if not 0 <= at < reached.size or reached[at] == start { return [start] }
  from =
    reached[..at].find_where(item => edges.has((Int(item), Int(reached[at])))) else return [start]
  path_to(edges, start, reached, from) + [Int(reached[at])]
}

proof fn path_to_follows_edges(edges: [(Int, Int)], start: Int, reached: [u32], at: Int) {
  require is_search(edges, start, reached), 0 <= at < reached.size

  spec path = path_to(edges, start, reached, at)
  claim 1 <= path.size <= at + 1 and path[0] == start and path[path.size - 1] == reached[at]
  claim every i in 1..path.size { edges.has((path[i - 1], path[i])) }

  decreases at

  if reached[..at].find_where(item => edges.has((Int(item), Int(reached[at])))) is some(from) {
    path_to_follows_edges(edges, start, reached, from)
  }
}

proof fn found_by_path(rules: Precedence, first: Int, second: Int, reached: [u32], at: Int) {
  require is_search(rules.edges, first, reached), 0 <= at < reached.size
  require reached[at] == second, first != second
  claim rules.is_path(path_to(rules.edges, first, reached, at), first, second)
  claim path_to(rules.edges, first, reached, at).size <= reached.size

  path_to_follows_edges(rules.edges, first, reached, at)
}

proof fn has_every_item(rules: Precedence, order: [Int], item: Int) {
  require rules.allows(order), 0 <= item < rules.item_count
  claim order.has(item)

  pigeonhole_in_range(order, each => each, 0, rules.item_count)
}

proof fn path_is_respected(rules: Precedence, order: [Int], path: [Int], first: Int, second: Int) {
  require rules.allows(order), rules.is_path(path, first, second)
  require are_between_items(rules.edges, rules.item_count)
  claim puts_before(order, first, second)
  decreases path.size

  if path.size > 2 {
    between = path[path.size - 2]
    path_is_respected(rules, order, path[..path.size - 1], first, between)
    has_every_item(rules, order, between)
  }
}

proof fn comes_before(rules: Precedence, order: [Int], item: Int, reached: [u32], at: Int) {
  require rules.allows(order), are_between_items(rules.edges, rules.item_count)
  require is_search(flipped(rules.edges), item, reached), 0 <= at < reached.size
  require 0 <= item < rules.item_count
  claim position(order, reached[at]) <= position(order, item) < order.size
  decreases at

  has_every_item(rules, order, item)
  if reached[..at].find_where(each => flipped(rules.edges).has((Int(each), Int(reached[at]))))
      is some(from) {
    has_every_item(rules, order, reached[at])
    comes_before(rules, order, item, reached, from)
  }
}

proof fn all_come_before(rules: Precedence, order: [Int], item: Int, reached: [u32]) {
  require rules.allows(order), are_between_items(rules.edges, rules.item_count)
  require is_search(flipped(rules.edges), item, reached), reached.all_distinct(each => each)
  require 0 <= item < rules.item_count
  claim reached.size <= position(order, item) + 1

  prove every at in 0..reached.size {
    position(order, reached[at]) <= position(order, item) < order.size
  } by {
    comes_before(rules, order, item, reached, at)
  }

  pigeonhole_in_range(reached, each => position(order, each), 0, position(order, item) + 1)
}

proof fn comes_after(rules: Precedence, order: [Int], item: Int, reached: [u32], at: Int) {
  require rules.allows(order), are_between_items(rules.edges, rules.item_count)
  require is_search(rules.edges, item, reached), 0 <= at < reached.size
  require 0 <= item < rules.item_count
  claim position(order, item) <= position(order, reached[at]) < order.size
  decreases at

  has_every_item(rules, order, item)
  if reached[..at].find_where(each => rules.edges.has((Int(each), Int(reached[at]))))
      is some(from) {
    has_every_item(rules, order, reached[at])
    comes_after(rules, order, item, reached, from)
  }
}

proof fn all_come_after(rules: Precedence, order: [Int], item: Int, reached: [u32]) {
  require rules.allows(order), are_between_items(rules.edges, rules.item_count)
  require is_search(rules.edges, item, reached), reached.all_distinct(each => each)
  require 0 <= item < rules.item_count
  claim reached.size <= order.size - position(order, item)

  prove every at in 0..reached.size {
    position(order, item) <= position(order, reached[at]) < order.size
  } by {
    comes_after(rules, order, item, reached, at)
  }

  pigeonhole_in_range(reached, each => position(order, each), position(order, item), order.size)
}

pub proof fn allows_is_order(rules: Precedence, order: [Int]) {
  spec items = range_list(0, rules.item_count)
  claim rules.allows(order) == listing.is_order(rules.edges, items, order)

  lists.members_of_range(order, rules.item_count)
  if rules.allows(order) {
    prove every item in 0..rules.item_count { order.has(item) } by {
      has_every_item(rules, order, item)
    }
  } else if listing.is_order(rules.edges, items, order) {
    listing.order_size(rules.edges, items, order)
  }
}

proof fn reversed_is_valid(forward: graph.Graph, edges: [(Int, Int)], sorted: [u32]) {
  spec count = forward.node_count

  require has_just(forward, edges), are_between_items(edges, count)
  require sorted.size == count, (every item in sorted { item < count })
  require every item in 0..count { sorted.has(u32(item)) }
  require every i in 0..sorted.size { forward.all_successors_in(sorted[i], sorted, i) }

  claim listing.is_order(edges, range_list(0, count), sorted.reversed())

  pigeonhole(range_list(0, count), item => u32.wrap(item), sorted)
  prove every edge in edges {
    every at, item in sorted { item != edge.0 or sorted[..at].has(u32(edge.1)) }
  }
}

proof fn sorted_has_each_once(rules: Precedence) {
  claim rules.sorted.size == rules.item_count and rules.sorted.all_distinct(item => item)
  claim every item in rules.sorted { item < rules.item_count }
  claim every item in 0..rules.item_count { rules.sorted.has(u32(item)) }

  allows_is_order(rules, rules.sorted)
}

// The items of `set` can all be moved to the front if no edge leads into it, or to the back if none
// leads out.
proof fn moved_is_valid(rules: Precedence, set: [Int], to_front: Bool) {
  require lists.is_distinct(set), every item in set { 0 <= item < rules.item_count }
  require every edge in rules.edges {
    set.has(edge.0) == set.has(edge.1) or set.has(edge.0) == to_front
  }

  spec moved = only(rules.sorted, set)
  spec rest = apart_from(rules.sorted, set)
  spec order = if to_front { moved + rest } else { rest + moved }
  claim rules.valid_orders().has(order) and rules.allows(order)
  claim moved.size == set.size and lists.same_members(moved, set)

  lists.members_of_range(rules.sorted, rules.item_count)
  independent.rows_respect(rules.edges, rules.sorted, set)
  lists.same_members_same_size(moved, set)
  consecutive.respects_both(rules.edges, moved, rest)
  consecutive.respects_both(rules.edges, rest, moved)
  prove lists.same_members(order, rules.sorted)
  lists.members_of_range(order, rules.item_count)
  allows_is_order(rules, order)
  rules.valid_orders_are_exact(order)
}

proof fn earliest_by_search(rules: Precedence, item: Int, reached: [u32]) {
  require is_full_search(flipped(rules.edges), rules.item_count, item, reached)
  claim rules.is_leading_to(item, reached)

  prove every order in rules.valid_orders() {
    every at in 0..reached.size { position(order, reached[at]) <= position(order, item) }
  } by {
    comes_before(rules, order, item, reached, at)
  }

  prove every order in rules.valid_orders() { reached.size - 1 <= position(order, item) } by {
    all_come_before(rules, order, item, reached)
  }

  best = only(rules.sorted, reached) + apart_from(rules.sorted, reached)
  moved_is_valid(rules, reached, true)
  prove position(best, item) == reached.size - 1
}

proof fn latest_by_search(rules: Precedence, item: Int, reached: [u32]) {
  require is_full_search(rules.edges, rules.item_count, item, reached)

  spec latest = rules.item_count - reached.size
  claim is_highest(rules.valid_orders(), item, latest)

  prove every order in rules.valid_orders() { position(order, item) <= latest } by {
    all_come_after(rules, order, item, reached)
  }

  best = apart_from(rules.sorted, reached) + only(rules.sorted, reached)
  moved_is_valid(rules, reached, false)
  prove position(best, item) == latest
}

// Each valid order has both items, once each, so their positions say which comes first.
pub proof fn Precedence.pair_by_position(self, first: Int, second: Int) {
  require 0 <= first < @item_count, 0 <= second < @item_count
  claim @orders_with(first, second)
    == tallies.ways_before(@edges, range_list(0, @item_count), first, second)
  claim every order in @valid_orders() {
    order.size == @item_count
      and @allows(order)
      and puts_before(order, first, second) == (position(order, first) < position(order, second))
      and puts_before(order, second, first) == (position(order, second) < position(order, first))
  }

  prove every order in @valid_orders() {
    @allows(order) and order.has(first) and order.has(second)
  } by {
    @valid_orders_are_exact(order)
    has_every_item(self, order, first)
    has_every_item(self, order, second)
  }
}

// How often the edge is listed.
pub spec fn Precedence.edges_between(self, first: Int, second: Int) -> Int {
  opaque

  claim 0 <= result <= 1 << 56 and (result > 0) == @edges.has((first, second))

  if not 0 <= first < @item_count or not 0 <= second < @item_count { return 0 }
  @forward.successors(first).count_of(u32(second))
}

// No valid order has any of `leading` after the item, and one has nothing else before it.
pub spec fn Precedence.is_leading_to(self, item: Int, leading: [Int]) -> Bool {
  lists.is_distinct(leading)
    and leading.has(item)
    and (every other in leading { 0 <= other < @item_count })
    and (every order in @valid_orders() {
      every other in leading { position(order, other) <= position(order, item) }
    })
    and is_lowest(@valid_orders(), item, leading.size - 1)
}

pub proof fn Precedence.describe_completion(self, done: [Int], order: [Int]) {
  claim @completions(done).count_of(order) == Int(@allows(order) and done.is_prefix_of(order))
  claim @completions(done).has(order) == (@allows(order) and done.is_prefix_of(order))
  claim @valid_orders().has(order) == @allows(order)
  claim if @allows(order) {
    every item in 0..@item_count { order.has(item) }
  }

  @valid_orders_are_exact(order)
  allows_is_order(self, order)
}

pub proof fn Precedence.pull_forward(self, done: [Int], order: [Int]) {
  require is_beginning(@edges, @item_count, done), @valid_orders().has(order)
  claim @allows(order) and every item in 0..@item_count { order.has(item) }
  claim @completions(done).has(done + apart_from(order, done))

  @describe_completion(done, order)
  allows_is_order(self, order)
  beginnings.pulled_forward(@edges, @item_count, done, order)
  @describe_completion(done, done + apart_from(order, done))
}

// Steps that each wait for their edges never lead to a dead end, and there are no other beginnings.
pub proof fn Precedence.beginnings_are_exact(self, done: [Int]) {
  claim @can_begin_with(done) == is_beginning(@edges, @item_count, done)

  if is_beginning(@edges, @item_count, done) {
    allows_is_order(self, @sorted)
    @valid_orders_are_exact(@sorted)
    @pull_forward(done, @sorted)
  } else if @completions(done).first() is some(order) {
    @describe_completion(done, order)
    beginnings.valid_after(@edges, @item_count, done, order[done.size..])
  }
}

// Every completion has a done item where it was done.
pub proof fn stays_put(rules: Precedence, done: [Int], item: Int) {
  require is_beginning(rules.edges, rules.item_count, done), done.has(item)
  claim is_lowest(rules.completions(done), item, position(done, item))
  claim is_highest(rules.completions(done), item, position(done, item))

  rules.beginnings_are_exact(done)
  prove every order in rules.completions(done) { position(order, item) == position(done, item) }
}

// No completion has an undone item before the done ones and those that lead to it, and one has it
// straight after them.
pub proof fn earliest_after(rules: Precedence, done: [Int], item: Int, leading: [Int]) {
  require is_beginning(rules.edges, rules.item_count, done), not done.has(item)
  require rules.is_leading_to(item, leading)

  spec earliest = done.size + apart_from(leading, done).size - 1
  claim is_lowest(rules.completions(done), item, earliest)

  prove every order in rules.completions(done) { earliest <= position(order, item) } by {
    rules.describe_completion(done, order)
    at = position(order, item)
    prove at >= done.size
    prove every other in leading { order.has(other) and position(order, other) <= at }
    prove every other in leading { done.has(other) or done.size <= position(order, other) }
    beginnings.what_is_left(leading, done)
    prove every other in apart_from(leading, done) {
      position(order, other) < order.size and order[position(order, other)] == other
    }

    prove every other in apart_from(leading, done) { done.size <= position(order, other) <= at }
    pigeonhole_in_range(
      apart_from(leading, done),
      other => position(order, other),
      done.size,
      at + 1,
    )
  }

  if rules.valid_orders().first_where(order => position(order, item) == leading.size - 1)
      is some(best) {
    rules.pull_forward(done, best)
    beginnings.position_when_pulled(done, best, item)
    ahead = best[..leading.size - 1]
    prove every other in leading { (ahead + [item]).has(other) }
    pigeonhole(leading, other => other, ahead + [item])
    prove every other in ahead + [item] { leading.has(other) }
    prove lists.is_distinct(ahead + [item])
    pigeonhole(apart_from(ahead + [item], done), other => other, apart_from(leading, done))
    prove rules.completions(done).has(done + apart_from(best, done))
  }
}

// Moving the done items to the front can only make an undone item later.
pub proof fn latest_after(rules: Precedence, done: [Int], item: Int, latest: Int) {
  require is_beginning(rules.edges, rules.item_count, done), not done.has(item)
  require 0 <= item < rules.item_count, is_highest(rules.valid_orders(), item, latest)
  claim is_highest(rules.completions(done), item, latest)

  if rules.valid_orders().first_where(order => position(order, item) == latest) is some(best) {
    rules.pull_forward(done, best)
    beginnings.position_when_pulled(done, best, item)
    beginnings.few_are_done(best[..latest], done)
  }
}
