// Carries what's proved of the places that are left over to the completions.
part of run

// If the others can stay done, doing the item again would leave as many completions as there were.
proof fn taken_back(all: Orders, done: [Int], item: Int) {
  spec edges = all.rules.edges
  spec count = all.rules.item_count

  require is_beginning(edges, count, done)

  spec others = minus(done, item)
  claim if done.has(item) {
    all.rules.can_begin_with(others) == not beginnings.is_needed(edges, done, item)
  }

  claim if done.has(item) and all.rules.can_begin_with(others) {
    is_beginning(edges, count, others)
      and is_next(all.rules, others, item)
      and all.rules.can_begin_with(others + [item])
      and all.rules.completions(others + [item]).size == all.rules.completions(done).size
  }

  claim every at, each in done { each != item or others == done[..at] + done[at + 1..] } by {
    lists.minus_at(done, at)
  }

  all.rules.beginnings_are_exact(others)
  if done.has(item) {
    beginnings.one_fewer(edges, count, done, item)
    if all.rules.can_begin_with(others) {
      beginnings.same_are_left(range_list(0, count), others + [item], done)
      beginnings.count_after(edges, count, done, _ => true)
      beginnings.count_after(edges, count, others + [item], _ => true)
    }
  }
}

// A bad step stays bad, whatever follows it.
proof fn no_way_on(rules: Precedence, done: [Int], end: Int) {
  require 0 <= end <= done.size
  claim rules.can_begin_with(done[..end]) or not rules.can_begin_with(done)
}

// The plan is of what the run has left.
spec fn Run.has_left(self, rest: Plan) -> Bool {
  plan = @orders.plan
  rest.builds_on(plan) and is_rest(plan, plan.whole, @trail.progress.done, rest, rest.whole)
}

proof fn describe_rest(run: Run, rest: Plan) {
  require run.has_left(rest)
  claim rest.count(rest.whole) == run.completions().size
  claim rest.members(rest.whole) == undone(rest.items.size, run.trail.progress.done)

  done_by_place(run.orders, run.done())
}

// After the done items, a valid order of the places that are left makes a completion.
proof fn completion_by_item(run: Run, rest: Plan, places: [Int]) {
  require run.has_left(rest), is_order_of(rest, rest.whole, places)

  spec plan = run.orders.plan
  spec whole = run.trail.progress.done + places
  spec order = run.done() + renamed(places, plan.items)
  claim run.allows(order) and order == renamed(whole, plan.items)
  claim renamed(order, plan.places) == whole
  claim progress.is_completion(plan, plan.whole, run.trail.progress.done, whole)
  claim apart_from(whole, run.trail.progress.done) == places

  start = run.trail.progress.done
  done_by_place(run.orders, run.done())
  progress.listed_is_order(rest, rest.whole, places)
  beginnings.valid_after(plan.links, plan.items.size, start, places)
  progress.listed_is_order(plan, plan.whole, whole)
  renaming.stays_valid(run.orders.rules.edges, plan.links, plan.items, plan.places, whole)
  prove renamed(start, plan.items) == run.done()
  prove order == renamed(whole, plan.items)
  precedence.allows_is_order(run.orders.rules, order)
  beginnings.undone_items(plan.items.size, start)
  lists.members_of_range(whole, plan.items.size)
  prove only(start, plan.members(plan.whole)) == start
  prove apart_from(start, start).size == 0 and apart_from(places, start) == places
}

proof fn completion_by_place(run: Run, rest: Plan, order: [Int]) {
  require run.has_left(rest), run.allows(order)

  spec places = renamed(order[run.done().size..], rest.places)
  claim is_order_of(rest, rest.whole, places)
  claim order == run.done() + renamed(places, rest.items)

  plan = run.orders.plan
  counted.order_by_place(run.orders, order)
  prove renamed(order, plan.places) == run.trail.progress.done + places
  beginnings.valid_after(plan.links, plan.items.size, run.trail.progress.done, places)
  progress.listed_is_order(rest, rest.whole, places)
}

// The plan of what's left keeps the sequence, so its index counts the completions that come
// earlier.
proof fn index_by_place(run: Run, rest: Plan, places: [Int]) {
  require run.has_left(rest), is_order_of(rest, rest.whole, places)

  spec order = run.done() + renamed(places, rest.items)
  claim run.allows(order) and run.index_of(order) == index_in(rest, rest.whole, places)
  claim 0 <= run.index_of(order) < run.completions().size

  (all, plan, start) = (run.orders, run.orders.plan, run.trail.progress.done)
  describe_rest(run, rest)
  completion_by_item(run, rest, places)
  indexes.index_is_in_range(rest, rest.whole, places)
  indexes.counts_lower_indexes(rest, places)
  beginnings.count_by_place(
    all.rules.edges,
    plan.links,
    plan.items,
    plan.places,
    run.done(),
    other => all.index_of(other) < all.index_of(order),
  )

  prove every other in listing.orders(rest.links, rest.members(rest.whole)) {
    (all.index_of(renamed(start + other, plan.items)) < all.index_of(order))
      == (index_in(rest, rest.whole, other) < index_in(rest, rest.whole, places))
  } by {
    progress.listed_is_order(rest, rest.whole, other)
    completion_by_item(run, rest, other)
    progress.sequence_of(plan, plan.whole, start, rest, rest.whole, start + other, start + places)
  }

  rests = listing.orders(rest.links, rest.members(rest.whole))
  prove rests
    == listing.orders(plan.links, undone(plan.items.size, renamed(run.done(), plan.places)))
  prove run.index_of(order)
    == rests.count(other => all.index_of(renamed(start + other, plan.items)) < all.index_of(order))
  lists.same_count(
    rests,
    other => all.index_of(renamed(start + other, plan.items)) < all.index_of(order),
    other => index_in(rest, rest.whole, other) < index_in(rest, rest.whole, places),
  )
}

// Each completion has both items, once each, so their positions say which comes first.
proof fn settled_pair(run: Run, first: Int, second: Int) {
  require 0 <= first < run.orders.rules.item_count, 0 <= second < run.orders.rules.item_count

  spec done = run.done()
  spec count = run.completions_with(first, second)
  claim if first == second or position(done, second) < position(done, first) { count == 0 }
  claim if position(done, first) < position(done, second) { count == run.completions().size }
  claim every order in run.completions() {
    run.orders.rules.allows(order)
      and order.size == run.orders.rules.item_count
      and puts_before(order, first, second) == (position(order, first) < position(order, second))
      and puts_before(order, second, first) == (position(order, second) < position(order, first))
  }

  run.orders.rules.pair_by_position(first, second)
  prove every order in run.completions() {
    min(position(order, first), done.size) == position(done, first)
      and min(position(order, second), done.size) == position(done, second)
  }
}

proof fn pair_by_place(run: Run, rest: Plan, first: Int, second: Int) {
  require 0 <= first < run.orders.rules.item_count, 0 <= second < run.orders.rules.item_count
  require run.has_left(rest), not run.done().has(first), not run.done().has(second)

  spec one = rest.places[first]
  spec other = rest.places[second]
  claim rest.has_all(rest.whole, [one, other])
  claim run.completions_with(first, second)
    == tallies.ways_before(rest.links, rest.members(rest.whole), one, other)

  (plan, start) = (run.orders.plan, run.trail.progress.done)
  settled_pair(run, first, second)
  beginnings.undone_items(plan.items.size, start)
  prove not start.has(one) and not start.has(other)
  beginnings.count_by_place(
    run.orders.rules.edges,
    plan.links,
    plan.items,
    plan.places,
    run.done(),
    order => position(order, first) < position(order, second),
  )

  prove every places in listing.orders(rest.links, rest.members(rest.whole)) {
    position(renamed(start + places, plan.items), first) == start.size + position(places, one)
      and position(renamed(start + places, plan.items), second)
        == start.size + position(places, other)
  } by {
    progress.listed_is_order(rest, rest.whole, places)
    prove every place in start + places { 0 <= place < plan.items.size }
    prove position(renamed(start + places, plan.items), first) == position(start + places, one)
    prove position(renamed(start + places, plan.items), second) == position(start + places, other)
  }

  lists.same_count(
    run.completions(),
    order => puts_before(order, first, second),
    order => position(order, first) < position(order, second),
  )
  prove run.completions_with(first, second)
    == run.completions().count(order => position(order, first) < position(order, second))

  rests = listing.orders(rest.links, rest.members(rest.whole))
  prove rests
    == listing.orders(plan.links, undone(plan.items.size, renamed(run.done(), plan.places)))
  prove run.completions_with(first, second) == rests.count(places => {
    position(renamed(start + places, plan.items), first)
      < position(renamed(start + places, plan.items), second)
  })

  // `one` and `other` stand for their expressions, which index a list. `same_count` is proved for
  // whatever its closures capture, where those indexes might be out of range, so it gets the
  // values.
  (place, other_place) = (one, other)
  lists.same_count(
    rests,
    places => {
      position(renamed(start + places, plan.items), first)
        < position(renamed(start + places, plan.items), second)
    },
    places => position(places, place) < position(places, other_place),
  )
}
