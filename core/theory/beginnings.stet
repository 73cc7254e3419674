// The valid orders that begin with some items are those items, and then a valid order of the rest.
import ./consecutive { followed_by }
import ./independent
import ./listing { is_order, orders, respects, ways }
import ./lists { minus, position }
import ./merging { apart_from }
import ./renaming { is_renaming, renamed }

// Whatever has a link to a done item is done too.
pub spec fn is_closed(links: [(Int, Int)], done: [Int]) -> Bool {
  every link in links { done.has(link.0) or not done.has(link.1) }
}

pub spec fn is_beginning(links: [(Int, Int)], count: Int, done: [Int]) -> Bool {
  (every item in done { 0 <= item < count }) and respects(links, done) and is_closed(links, done)
}

pub spec fn can_go_next(links: [(Int, Int)], done: [Int], item: Int) -> Bool {
  not done.has(item) and every link in links { link.1 != item or done.has(link.0) }
}

// The item has a link to a done one.
pub spec fn is_needed(links: [(Int, Int)], done: [Int], item: Int) -> Bool {
  any link in links { link.0 == item and done.has(link.1) }
}

pub spec fn undone(count: Int, done: [Int]) -> [Int] { apart_from(range_list(0, count), done) }

pub spec fn are_within(links: [(Int, Int)], count: Int) -> Bool {
  count >= 0 and every link in links { 0 <= link.0 < count and 0 <= link.1 < count }
}

pub proof fn one_more(links: [(Int, Int)], count: Int, done: [Int], item: Int) {
  claim is_beginning(links, count, done + [item])
    == (is_beginning(links, count, done) and 0 <= item < count and can_go_next(links, done, item))
}

pub proof fn first_few(links: [(Int, Int)], count: Int, done: [Int], end: Int) {
  require is_beginning(links, count, done), 0 <= end <= done.size
  claim is_beginning(links, count, done[..end])
}

// The other done items are still a beginning unless one needs this item, and it can then go next.
pub proof fn one_fewer(links: [(Int, Int)], count: Int, done: [Int], item: Int) {
  require is_beginning(links, count, done), done.has(item)
  claim is_beginning(links, count, minus(done, item)) == not is_needed(links, done, item)
  claim can_go_next(links, minus(done, item), item)
}

pub proof fn what_is_left(set: [Int], done: [Int]) {
  claim if lists.is_distinct(set) { lists.is_distinct(apart_from(set, done)) }
  claim if lists.is_ascending(set) { lists.is_ascending(apart_from(set, done)) }
}

pub proof fn same_are_left(set: [Int], done: [Int], other: [Int]) {
  require lists.same_members(done, other)
  claim apart_from(set, done) == apart_from(set, other)
}

pub proof fn done_item_is_ignored(set: [Int], done: [Int], item: Int) {
  require done.has(item)
  claim apart_from(lists.minus(set, item), done) == apart_from(set, done)
}

pub proof fn undone_items(count: Int, done: [Int]) {
  claim lists.is_ascending(undone(count, done))
  claim every item in undone(count, done) { 0 <= item < count and not done.has(item) }
  claim every item in 0..count { done.has(item) or undone(count, done).has(item) }
}

pub proof fn valid_after(links: [(Int, Int)], count: Int, done: [Int], rest: [Int]) {
  require are_within(links, count)
  claim is_order(links, range_list(0, count), done + rest)
    == (is_beginning(links, count, done) and is_order(links, undone(count, done), rest))

  consecutive.respects_both(links, done, rest)
  lists.members_of_range(done + rest, count)
  undone_items(count, done)
  if is_order(links, range_list(0, count), done + rest) {
    prove is_closed(links, done)
    prove lists.same_members(rest, undone(count, done))
  }
}

pub proof fn count_after(links: [(Int, Int)], count: Int, done: [Int], test: fn([Int]) -> Bool) {
  require are_within(links, count), is_beginning(links, count, done)

  spec completions = orders(links, range_list(0, count)).filter(order => done.is_prefix_of(order))
  claim completions.size == ways(links, undone(count, done))
  claim completions.count(test)
    == orders(links, undone(count, done)).count(rest => test(done + rest))

  rests = orders(links, undone(count, done))
  other = followed_by(done, rests)
  undone_items(count, done)
  prove every order in completions + other {
    completions.count_of(order) == other.count_of(order)
  } by {
    prove done.is_prefix_of(order)
    prove order == done + order[done.size..]
    listing.listed_once(links, range_list(0, count), order)
    listing.listed_once(links, undone(count, done), order[done.size..])
    valid_after(links, count, done, order[done.size..])
  }

  prove is_permutation(completions, other)
}

// Moving the done items to the front of a valid order leaves it valid.
pub proof fn pulled_forward(links: [(Int, Int)], count: Int, done: [Int], order: [Int]) {
  require are_within(links, count), is_beginning(links, count, done)
  require is_order(links, range_list(0, count), order)
  claim is_order(links, range_list(0, count), done + apart_from(order, done))

  prove lists.same_members(apart_from(order, done), undone(count, done))

  valid_after(links, count, done, apart_from(order, done))
}

// An undone item then comes after the done ones, and the undone ones that it came after before.
pub proof fn position_when_pulled(done: [Int], order: [Int], item: Int) {
  require order.has(item), not done.has(item)

  spec ahead = order[..position(order, item)]
  claim position(done + apart_from(order, done), item) == done.size + apart_from(ahead, done).size

  at = position(order, item)
  prove order == ahead + [item] + order[at + 1..]
}

// Together, the done items and the undone ones of a set are at least as many as the set's.
pub proof fn few_are_done(set: [Int], done: [Int]) {
  require lists.is_distinct(set)
  claim set.size <= done.size + apart_from(set, done).size

  pigeonhole(set, item => item, done + apart_from(set, done))
}

pub proof fn stays_a_beginning(
  edges: [(Int, Int)],
  links: [(Int, Int)],
  items: [Int],
  places: [Int],
  done: [Int],
) {
  require is_renaming(edges, links, items, places), are_within(links, items.size)
  require is_beginning(edges, items.size, done)
  claim is_beginning(links, items.size, renamed(done, places))

  prove every link in links {
    renamed(done, places).has(link.0) or not renamed(done, places).has(link.1)
  } by {
    prove edges.has((items[link.0], items[link.1]))
  }
}

// The completions that pass a test can be counted among the orders of the places that are left.
pub proof fn count_by_place(
  edges: [(Int, Int)],
  links: [(Int, Int)],
  items: [Int],
  places: [Int],
  done: [Int],
  test: fn([Int]) -> Bool,
) {
  require is_renaming(edges, links, items, places), are_within(links, items.size)
  require is_beginning(edges, items.size, done)

  spec all = range_list(0, items.size)
  spec start = renamed(done, places)
  claim orders(edges, all).filter(order => done.is_prefix_of(order)).count(test)
    == orders(links, undone(items.size, start)).count(rest => test(renamed(start + rest, items)))

  stays_a_beginning(edges, links, items, places, done)
  renaming.same_counts(
    edges,
    links,
    items,
    places,
    order => done.is_prefix_of(order) and test(order),
  )
  count_after(links, items.size, start, order => test(renamed(order, items)))
  listing.all_valid(links, all)
  prove every order in orders(links, all) {
    done.is_prefix_of(renamed(order, items)) == start.is_prefix_of(order)
  } by {
    lists.members_of_range(order, items.size)
  }

  lists.count_filtered(orders(edges, all), order => done.is_prefix_of(order), test)
  lists.count_filtered(
    orders(links, all),
    order => start.is_prefix_of(order),
    order => test(renamed(order, items)),
  )
  lists.same_count(
    orders(links, all),
    order => done.is_prefix_of(renamed(order, items)) and test(renamed(order, items)),
    order => start.is_prefix_of(order) and test(renamed(order, items)),
  )
}
