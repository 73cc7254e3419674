// Why a search from an item gives its lowest and highest position, whatever a run has done.
part of precedence

// The list is of the item's ancestors: no valid order has any of them after the item, and one has
// nothing else before it.
pub spec fn Precedence.is_leading_to(self, item: Int, leading: [Int]) -> Bool {
  lists.is_distinct(leading)
    and leading.has(item)
    and (every other in leading { 0 <= other < @item_count })
    and (every order in @valid_orders() {
      every other in leading { position(order, other) <= position(order, item) }
    })
    and is_lowest(@valid_orders(), item, leading.size - 1)
}

// One such list, for a claim that has no search to take it from.
pub spec fn Precedence.leading(self, item: Int) -> [Int] {
  opaque

  ancestors_of(@edges, @sorted, item)
}

pub proof fn Precedence.leading_is_exact(self, item: Int) {
  require 0 <= item < @item_count
  claim @is_leading_to(item, @leading(item))

  sorted_leads_forward(self)
  ancestors_are_a_full_search(@edges, @sorted, item)
  earliest_by_search(self, item, ancestors_of(@edges, @sorted, item))
}

proof fn comes_before(rules: Precedence, order: [Int], item: Int, reached: [u32], at: Int) {
  require rules.allows(order), are_between_items(rules.edges, rules.item_count)
  require is_search(flipped(rules.edges), item, reached), 0 <= at < reached.size
  require 0 <= item < rules.item_count
  claim position(order, reached[at]) <= position(order, item) < order.size
  decreases at

  has_every_item(rules, order, item)
  if reached[..at].find_where(each => flipped(rules.edges).has((Int(each), Int(reached[at]))))
      is some(from) {
    has_every_item(rules, order, reached[at])
    comes_before(rules, order, item, reached, from)
  }
}

proof fn all_come_before(rules: Precedence, order: [Int], item: Int, reached: [u32]) {
  require rules.allows(order), are_between_items(rules.edges, rules.item_count)
  require is_search(flipped(rules.edges), item, reached), reached.all_distinct(each => each)
  require 0 <= item < rules.item_count
  claim reached.size <= position(order, item) + 1

  prove every at in 0..reached.size {
    position(order, reached[at]) <= position(order, item) < order.size
  } by {
    comes_before(rules, order, item, reached, at)
  }

  pigeonhole_in_range(reached, each => position(order, each), 0, position(order, item) + 1)
}

proof fn comes_after(rules: Precedence, order: [Int], item: Int, reached: [u32], at: Int) {
  require rules.allows(order), are_between_items(rules.edges, rules.item_count)
  require is_search(rules.edges, item, reached), 0 <= at < reached.size
  require 0 <= item < rules.item_count
  claim position(order, item) <= position(order, reached[at]) < order.size
  decreases at

  has_every_item(rules, order, item)
  if reached[..at].find_where(each => rules.edges.has((Int(each), Int(reached[at]))))
      is some(from) {
    has_every_item(rules, order, reached[at])
    comes_after(rules, order, item, reached, from)
  }
}

proof fn all_come_after(rules: Precedence, order: [Int], item: Int, reached: [u32]) {
  require rules.allows(order), are_between_items(rules.edges, rules.item_count)
  require is_search(rules.edges, item, reached), reached.all_distinct(each => each)
  require 0 <= item < rules.item_count
  claim reached.size <= order.size - position(order, item)

  prove every at in 0..reached.size {
    position(order, item) <= position(order, reached[at]) < order.size
  } by {
    comes_after(rules, order, item, reached, at)
  }

  pigeonhole_in_range(reached, each => position(order, each), position(order, item), order.size)
}

// The items of `set` can all be moved to the front if no edge leads into it, or to the back if none
// leads out.
proof fn moved_is_valid(rules: Precedence, set: [Int], to_front: Bool) {
  require lists.is_distinct(set), every item in set { 0 <= item < rules.item_count }
  require every edge in rules.edges {
    set.has(edge.0) == set.has(edge.1) or set.has(edge.0) == to_front
  }

  spec moved = only(rules.sorted, set)
  spec rest = apart_from(rules.sorted, set)
  spec order = if to_front { moved + rest } else { rest + moved }
  claim rules.valid_orders().has(order) and rules.allows(order)
  claim moved.size == set.size and lists.same_members(moved, set)

  lists.members_of_range(rules.sorted, rules.item_count)
  independent.rows_respect(rules.edges, rules.sorted, set)
  lists.same_members_same_size(moved, set)
  consecutive.respects_both(rules.edges, moved, rest)
  consecutive.respects_both(rules.edges, rest, moved)
  prove lists.same_members(order, rules.sorted)
  lists.members_of_range(order, rules.item_count)
  allows_is_order(rules, order)
  rules.valid_orders_are_exact(order)
}

proof fn earliest_by_search(rules: Precedence, item: Int, reached: [u32]) {
  require is_full_search(flipped(rules.edges), rules.item_count, item, reached)
  claim rules.is_leading_to(item, reached)

  prove every order in rules.valid_orders() {
    every at in 0..reached.size { position(order, reached[at]) <= position(order, item) }
  } by {
    comes_before(rules, order, item, reached, at)
  }

  prove every order in rules.valid_orders() { reached.size - 1 <= position(order, item) } by {
    all_come_before(rules, order, item, reached)
  }

  // This order has the ancestors first, and so has the item as early as that allows.
  best = only(rules.sorted, reached) + apart_from(rules.sorted, reached)
  moved_is_valid(rules, reached, true)
  prove position(best, item) == reached.size - 1
}

proof fn latest_by_search(rules: Precedence, item: Int, reached: [u32]) {
  require is_full_search(rules.edges, rules.item_count, item, reached)

  spec latest = rules.item_count - reached.size
  claim is_highest(rules.valid_orders(), item, latest)

  prove every order in rules.valid_orders() { position(order, item) <= latest } by {
    all_come_after(rules, order, item, reached)
  }

  best = apart_from(rules.sorted, reached) + only(rules.sorted, reached)
  moved_is_valid(rules, reached, false)
  prove position(best, item) == latest
}

// Every completion has a done item where it was done.
pub proof fn stays_put(rules: Precedence, done: [Int], item: Int) {
  require is_beginning(rules.edges, rules.item_count, done), done.has(item)
  claim is_lowest(rules.completions(done), item, position(done, item))
  claim is_highest(rules.completions(done), item, position(done, item))

  rules.beginnings_are_exact(done)
  prove every order in rules.completions(done) { position(order, item) == position(done, item) }
}

// No completion has an undone item before the done ones and those that lead to it, and one has it
// straight after them.
pub proof fn earliest_after(rules: Precedence, done: [Int], item: Int, leading: [Int]) {
  require is_beginning(rules.edges, rules.item_count, done), not done.has(item)
  require rules.is_leading_to(item, leading)

  spec earliest = done.size + apart_from(leading, done).size - 1
  claim is_lowest(rules.completions(done), item, earliest)

  prove every order in rules.completions(done) { earliest <= position(order, item) } by {
    rules.describe_completion(done, order)
    at = position(order, item)
    prove at >= done.size
    prove every other in leading { order.has(other) and position(order, other) <= at }
    prove every other in leading { done.has(other) or done.size <= position(order, other) }
    beginnings.what_is_left(leading, done)
    prove every other in apart_from(leading, done) {
      position(order, other) < order.size and order[position(order, other)] == other
    }

    prove every other in apart_from(leading, done) { done.size <= position(order, other) <= at }
    pigeonhole_in_range(
      apart_from(leading, done),
      other => position(order, other),
      done.size,
      at + 1,
    )
  }

  if rules.valid_orders().first_where(order => position(order, item) == leading.size - 1)
      is some(best) {
    rules.pull_forward(done, best)
    beginnings.position_when_pulled(done, best, item)
    ahead = best[..leading.size - 1]
    prove every other in leading { (ahead + [item]).has(other) }
    pigeonhole(leading, other => other, ahead + [item])
    prove every other in ahead + [item] { leading.has(other) }
    prove lists.is_distinct(ahead + [item])
    pigeonhole(apart_from(ahead + [item], done), other => other, apart_from(leading, done))
    prove rules.completions(done).has(done + apart_from(best, done))
  }
}

// Moving the done items to the front can only make an undone item later.
pub proof fn latest_after(rules: Precedence, done: [Int], item: Int, latest: Int) {
  require is_beginning(rules.edges, rules.item_count, done), not done.has(item)
  require 0 <= item < rules.item_count, is_highest(rules.valid_orders(), item, latest)
  claim is_highest(rules.completions(done), item, latest)

  if rules.valid_orders().first_where(order => position(order, item) == latest) is some(best) {
    rules.pull_forward(done, best)
    beginnings.position_when_pulled(done, best, item)
    beginnings.few_are_done(best[..latest], done)
  }
}
