// What a beginning's bookkeeping stands for, and why its positions are the extremes.
part of beginning

spec fn waits_for(rules: Precedence, done: [Int], end: Int, item: Int) -> Int {
  range_list(0, end)
    .sum(other => if done.has(other) { 0 } else { rules.edges_between(other, item) })
}

spec fn are_positions(positions: [u32?], done: [Int]) -> Bool {
  every item, position in positions {
    if position is some(at) { at < done.size and done[at] == item } else { not done.has(item) }
  }
}

proof fn waits_are_few(rules: Precedence, done: [Int], end: Int, item: Int) {
  require end >= 0
  claim waits_for(rules, done, end, item) <= end * (1 << 56)
  decreases end

  if end > 0 { waits_are_few(rules, done, end - 1, item) }
}

proof fn waits_for_nothing(rules: Precedence, done: [Int], item: Int) {
  require not done.has(item)
  claim (waits_for(rules, done, rules.item_count, item) == 0)
    == can_go_next(rules.edges, done, item)

  if waits_for(rules, done, rules.item_count, item) == 0 {
    prove every other in 0..rules.item_count {
      done.has(other) or rules.edges_between(other, item) == 0
    }
  }
}

proof fn waits_after(rules: Precedence, done: [Int], next: Int, item: Int) {
  require 0 <= next < rules.item_count
  claim waits_for(rules, done + [next], rules.item_count, item) >= 0
  claim done.has(next)
    or waits_for(rules, done + [next], rules.item_count, item)
      == waits_for(rules, done, rules.item_count, item) - rules.edges_between(next, item)

  sum_differs_at(
    range_list(0, rules.item_count),
    next,
    other => if done.has(other) { 0 } else { rules.edges_between(other, item) },
    other => if (done + [next]).has(other) { 0 } else { rules.edges_between(other, item) },
  )
}

// A step only changes the item's own readiness, and that of the items that it has an edge to.
proof fn step_is_local(rules: Precedence, done: [Int], next: Int) {
  require is_beginning(rules.edges, rules.item_count, done), is_next(rules, done, next)

  spec count = rules.item_count
  spec after = done + [next]
  claim is_beginning(rules.edges, count, after) and done.size < count <= 1 << 30
  claim every item in 0..count {
    waits_for(rules, after, count, item) >= 0
      and waits_for(rules, after, count, item)
        == waits_for(rules, done, count, item) - rules.edges_between(next, item)
  }

  claim every item in 0..count {
    if rules.edges.has((next, item)) {
      not is_next(rules, done, item)
        and is_next(rules, after, item) == (waits_for(rules, after, count, item) == 0)
    } else {
      is_next(rules, after, item) == (item != next and is_next(rules, done, item))
    }
  }

  pigeonhole_in_range(after, item => item, 0, count)
  prove every item in 0..count {
    waits_for(rules, after, count, item) >= 0
      and waits_for(rules, after, count, item)
        == waits_for(rules, done, count, item) - rules.edges_between(next, item)
  } by {
    waits_after(rules, done, next, item)
  }

  prove every item in 0..count {
    if rules.edges.has((next, item)) {
      is_next(rules, after, item) == (waits_for(rules, after, count, item) == 0)
    }
  } by {
    waits_for_nothing(rules, after, item)
  }
}

proof fn stays_put(rules: Precedence, done: [Int], item: Int) {
  require is_beginning(rules.edges, rules.item_count, done)
  claim rules.completions(done).size > 0
  claim every order in rules.completions(done) {
    not done.has(item) or position(order, item) == position(done, item)
  }

  rules.beginnings_are_exact(done)
}

// No completion has an undone item before the done ones and those that lead to it, and one has it
// straight after them.
proof fn earliest_after(rules: Precedence, done: [Int], item: Int, leading: [Int]) {
  require is_beginning(rules.edges, rules.item_count, done), not done.has(item)
  require rules.is_leading_to(item, leading)

  spec earliest = done.size + apart_from(leading, done).size - 1
  claim is_lowest(rules.completions(done), item, earliest)

  prove every order in rules.completions(done) { earliest <= position(order, item) } by {
    rules.describe_completion(done, order)
    at = position(order, item)
    prove at >= done.size
    prove every other in leading { order.has(other) and position(order, other) <= at }
    prove every other in leading { done.has(other) or done.size <= position(order, other) }
    beginnings.what_is_left(leading, done)
    prove every other in apart_from(leading, done) {
      position(order, other) < order.size and order[position(order, other)] == other
    }

    prove every other in apart_from(leading, done) { done.size <= position(order, other) <= at }
    pigeonhole_in_range(
      apart_from(leading, done),
      other => position(order, other),
      done.size,
      at + 1,
    )
  }

  if rules.valid_orders().first_where(order => position(order, item) == leading.size - 1)
      is some(best) {
    rules.pull_forward(done, best)
    beginnings.position_when_pulled(done, best, item)
    ahead = best[..leading.size - 1]
    prove every other in leading { (ahead + [item]).has(other) }
    pigeonhole(leading, other => other, ahead + [item])
    prove every other in ahead + [item] { leading.has(other) }
    prove lists.is_distinct(ahead + [item])
    pigeonhole(apart_from(ahead + [item], done), other => other, apart_from(leading, done))
    prove rules.completions(done).has(done + apart_from(best, done))
  }
}

// Moving the done items to the front can only make an undone item later.
proof fn latest_after(rules: Precedence, done: [Int], item: Int, latest: Int) {
  require is_beginning(rules.edges, rules.item_count, done), not done.has(item)
  require 0 <= item < rules.item_count, is_highest(rules.valid_orders(), item, latest)
  claim is_highest(rules.completions(done), item, latest)

  if rules.valid_orders().first_where(order => position(order, item) == latest) is some(best) {
    rules.pull_forward(done, best)
    beginnings.position_when_pulled(done, best, item)
    beginnings.few_are_done(best[..latest], done)
  }
}
