// What a beginning's bookkeeping stands for.
part of beginning

spec fn waits_for(rules: Precedence, done: [Int], end: Int, item: Int) -> Int {
  range_list(0, end)
    .sum(other => if done.has(other) { 0 } else { rules.edges_between(other, item) })
}

spec fn is_where_done(done_at: [u32?], done: [Int]) -> Bool {
  every item, entry in done_at {
    if entry is some(at) { at < done.size and done[at] == item } else { not done.has(item) }
  }
}

proof fn waits_are_few(rules: Precedence, done: [Int], end: Int, item: Int) {
  require end >= 0
  claim waits_for(rules, done, end, item) <= end * max_repeats
  decreases end

  if end > 0 { waits_are_few(rules, done, end - 1, item) }
}

proof fn waits_for_nothing(rules: Precedence, done: [Int], item: Int) {
  require not done.has(item)
  claim (waits_for(rules, done, rules.item_count, item) == 0)
    == can_go_next(rules.edges, done, item)

  if waits_for(rules, done, rules.item_count, item) == 0 {
    prove every other in 0..rules.item_count {
      done.has(other) or rules.edges_between(other, item) == 0
    }
  }
}

proof fn waits_after(rules: Precedence, done: [Int], next: Int, item: Int) {
  require 0 <= next < rules.item_count
  claim waits_for(rules, done + [next], rules.item_count, item) >= 0
  claim done.has(next)
    or waits_for(rules, done + [next], rules.item_count, item)
      == waits_for(rules, done, rules.item_count, item) - rules.edges_between(next, item)

  sum_differs_at(
    range_list(0, rules.item_count),
    next,
    other => if done.has(other) { 0 } else { rules.edges_between(other, item) },
    other => if (done + [next]).has(other) { 0 } else { rules.edges_between(other, item) },
  )
}

// A step only changes the item's own readiness, and that of the items that it has an edge to.
proof fn step_is_local(rules: Precedence, done: [Int], next: Int) {
  require is_beginning(rules.edges, rules.item_count, done), is_next(rules, done, next)

  spec count = rules.item_count
  spec after = done + [next]
  claim is_beginning(rules.edges, count, after) and done.size < count <= 1 << 30
  claim every item in 0..count {
    waits_for(rules, after, count, item) >= 0
      and waits_for(rules, after, count, item)
        == waits_for(rules, done, count, item) - rules.edges_between(next, item)
  }

  claim every item in 0..count {
    if rules.edges.has((next, item)) {
      not is_next(rules, done, item)
        and is_next(rules, after, item) == (waits_for(rules, after, count, item) == 0)
    } else {
      is_next(rules, after, item) == (item != next and is_next(rules, done, item))
    }
  }

  pigeonhole_in_range(after, item => item, 0, count)
  prove every item in 0..count {
    waits_for(rules, after, count, item) >= 0
      and waits_for(rules, after, count, item)
        == waits_for(rules, done, count, item) - rules.edges_between(next, item)
  } by {
    waits_after(rules, done, next, item)
  }

  prove every item in 0..count {
    if rules.edges.has((next, item)) {
      is_next(rules, after, item) == (waits_for(rules, after, count, item) == 0)
    }
  } by {
    waits_for_nothing(rules, after, item)
  }
}
