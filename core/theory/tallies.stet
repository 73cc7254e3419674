// The two counts that a pair's query needs, and how they follow from the item that goes first.
import ./listing { are_firsts, orders, ways }
import ./lists { after, is_distinct, minus, position }
import ./merging

// The valid orders that put the item at this position.
pub spec fn ways_at(links: [(Int, Int)], set: [Int], item: Int, at: Int) -> Int {
  orders(links, set).count(order => position(order, item) == at)
}

pub spec fn spread_of(links: [(Int, Int)], set: [Int], item: Int) -> [Int] {
  opaque

  claim result.size == set.size
  claim every at, count in result { count == ways_at(links, set, item, at) }

  range_list(0, set.size).map(at => ways_at(links, set, item, at))
}

// The valid orders that put `first` before `second`.
pub spec fn ways_before(links: [(Int, Int)], set: [Int], first: Int, second: Int) -> Int {
  orders(links, set).count(order => position(order, first) < position(order, second))
}

pub proof fn positions_fit(links: [(Int, Int)], set: [Int], item: Int) {
  require is_distinct(set), set.has(item)
  claim every order in orders(links, set) { position(order, item) < set.size }

  listing.all_valid(links, set)
}

pub proof fn nowhere_else(links: [(Int, Int)], set: [Int], item: Int, at: Int) {
  require is_distinct(set), set.has(item), not 0 <= at < set.size
  claim ways_at(links, set, item, at) == 0

  positions_fit(links, set, item)
}

pub proof fn sum_by_position(links: [(Int, Int)], set: [Int], item: Int, weight: fn(Int) -> Int) {
  require is_distinct(set), set.has(item)
  claim orders(links, set).sum(order => weight(position(order, item)))
    == range_list(0, set.size).sum(at => spread_of(links, set, item)[at] * weight(at))

  positions_fit(links, set, item)
  lists.sum_by_key(orders(links, set), order => position(order, item), set.size, weight)
}

pub proof fn spread_adds_up(links: [(Int, Int)], set: [Int], item: Int) {
  require is_distinct(set), set.has(item)
  claim spread_of(links, set, item).sum() == ways(links, set)

  positions_fit(links, set, item)
  lists.count_by_key(orders(links, set), order => position(order, item), set.size)
  unfold spread_of(links, set, item)
}

// The orders that begin with `head` and put the item at this position.
pub spec fn at_after(links: [(Int, Int)], set: [Int], head: Int, item: Int, at: Int) -> Int {
  if head != item { return ways_at(links, minus(set, head), item, at - 1) }
  if at == 0 { ways(links, minus(set, head)) } else { 0 }
}

pub proof fn at_by_first(links: [(Int, Int)], set: [Int], firsts: [Int], item: Int, at: Int) {
  require set.size > 0, are_firsts(links, set, firsts)
  claim ways_at(links, set, item, at) == firsts.sum(head => at_after(links, set, head, item, at))

  listing.count_by_first(links, set, firsts, order => position(order, item) == at)
  prove every head in firsts {
    after(head, orders(links, minus(set, head))).count(order => position(order, item) == at)
      == at_after(links, set, head, item, at)
  } by {
    merging.count_at_after(head, orders(links, minus(set, head)), item, at)
  }
}

// The orders that begin with `head` and put `first` before `second`.
pub spec fn before_after(
  links: [(Int, Int)],
  set: [Int],
  head: Int,
  first: Int,
  second: Int,
) -> Int {
  if head == second { return 0 }
  rest = minus(set, head)
  if head == first { ways(links, rest) } else { ways_before(links, rest, first, second) }
}

pub proof fn before_by_first(
  links: [(Int, Int)],
  set: [Int],
  firsts: [Int],
  first: Int,
  second: Int,
) {
  require set.size > 0, are_firsts(links, set, firsts)
  claim ways_before(links, set, first, second)
    == firsts.sum(head => before_after(links, set, head, first, second))

  listing.count_by_first(links, set, firsts, o => position(o, first) < position(o, second))
  prove every head in firsts {
    after(head, orders(links, minus(set, head)))
        .count(o => position(o, first) < position(o, second))
      == before_after(links, set, head, first, second)
  } by {
    prove every rest in orders(links, minus(set, head)) {
      (position([head] + rest, first) < position([head] + rest, second))
        == (head != second and (head == first or position(rest, first) < position(rest, second)))
    } by {
      prove ([head] + rest)[1..] == rest
    }
  }
}
