// If no link joins two sets, a valid order of both is a merge of a valid order of each.
import ./factorials { merge_count, merges_around }
import ./listing { is_order, orders, respects, ways }
import ./lists { is_distinct, position, same_members }
import ./merging { apart_from, merges, only, others_before }
import ./tallies { spread_of, ways_at, ways_before }

// `set` is made of `one` and `other`, and no link joins those.
pub spec fn are_apart(links: [(Int, Int)], set: [Int], one: [Int], other: [Int]) -> Bool {
  is_distinct(set)
    and is_distinct(one)
    and is_distinct(other)
    and (every x in set { one.has(x) or other.has(x) })
    and (every a in one { set.has(a) })
    and (every b in other { set.has(b) })
    and every a in one {
      every b in other { a != b and not links.has((a, b)) and not links.has((b, a)) }
    }
}

pub proof fn rows_respect(links: [(Int, Int)], order: [Int], set: [Int]) {
  require respects(links, order)
  claim respects(links, only(order, set)) and respects(links, apart_from(order, set))
}

proof fn merge_respects(links: [(Int, Int)], order: [Int], one: [Int]) {
  require respects(links, only(order, one)), respects(links, apart_from(order, one))
  require every a in order {
    every b in order { one.has(a) == one.has(b) or not links.has((a, b)) }
  }

  claim respects(links, order)
  decreases order.size

  if order.size > 0 { merge_respects(links, order[1..], one) }
}

proof fn valid_by_rows(links: [(Int, Int)], set: [Int], one: [Int], other: [Int], order: [Int]) {
  require are_apart(links, set, one, other)
  claim is_order(links, set, order)
    == (is_order(links, one, only(order, one)) and is_order(links, other, apart_from(order, one)))

  if is_order(links, set, order) {
    rows_respect(links, order, one)
    prove same_members(only(order, one), one)
    prove same_members(apart_from(order, one), other)
  } else if is_order(links, one, only(order, one))
      and is_order(links, other, apart_from(order, one)) {
    prove every x in order { one.has(x) or other.has(x) }
    prove same_members(order, set)
    merge_respects(links, order, one)
  }
}

// Every valid order of `one`, merged with the row in every way.
spec fn merged_with(links: [(Int, Int)], one: [Int], row: [Int]) -> [List<Int>] {
  orders(links, one).flat_map(own => merges(own, row))
}

proof fn merged_with_once(links: [(Int, Int)], one: [Int], row: [Int], order: [Int]) {
  require is_distinct(one), every b in row { not one.has(b) }
  claim merged_with(links, one, row).count_of(order)
    == Int(is_order(links, one, only(order, one)) and apart_from(order, one) == row)

  listing.all_valid(links, one)
  prove every own in orders(links, one) {
    identical(own, only(order, one)) or merges(own, row).count_of(order) == 0
  } by {
    merging.merged_once(one, own, row, order)
  }

  lists.count_of_in_pieces(orders(links, one), own => merges(own, row), only(order, one), order)
  listing.listed_once(links, one, only(order, one))
  merging.merged_once(one, only(order, one), row, order)
}

proof fn all_merged_once(links: [(Int, Int)], set: [Int], one: [Int], other: [Int], order: [Int]) {
  require are_apart(links, set, one, other)
  claim orders(links, other).flat_map(row => merged_with(links, one, row)).count_of(order)
    == Int(is_order(links, set, order))

  rest = apart_from(order, one)
  listing.all_valid(links, other)
  prove every row in orders(links, other) {
    identical(row, rest) or merged_with(links, one, row).count_of(order) == 0
  } by {
    merged_with_once(links, one, row, order)
  }

  lists.count_of_in_pieces(orders(links, other), row => merged_with(links, one, row), rest, order)
  listing.listed_once(links, other, rest)
  merged_with_once(links, one, rest, order)
  valid_by_rows(links, set, one, other, order)
}

proof fn count_by_rows(
  links: [(Int, Int)],
  set: [Int],
  one: [Int],
  other: [Int],
  test: fn([Int]) -> Bool,
) {
  require are_apart(links, set, one, other)
  claim orders(links, set).count(test)
    == orders(links, other).sum(row => merged_with(links, one, row).count(test))
  claim ways(links, set) == orders(links, other).sum(row => merged_with(links, one, row).size)

  all = orders(links, other).flat_map(row => merged_with(links, one, row))
  prove every order in orders(links, set) + all {
    all.count_of(order) == Int(is_order(links, set, order))
  } by {
    all_merged_once(links, set, one, other, order)
  }

  listing.counts_as(links, set, all, test)
  lists.count_in_pieces(orders(links, other), row => merged_with(links, one, row), test)
}

// Each valid order of `other` is a row that shares nothing with `one`.
proof fn rows_fit(links: [(Int, Int)], set: [Int], one: [Int], other: [Int]) {
  require are_apart(links, set, one, other)
  claim every row in orders(links, other) {
    row.size == other.size and every b in row { not one.has(b) }
  }

  listing.all_valid(links, other)
}

proof fn size_of_merged(links: [(Int, Int)], one: [Int], row: [Int]) {
  require is_distinct(one)
  claim merged_with(links, one, row).size == ways(links, one) * merge_count(one.size, row.size)

  listing.all_valid(links, one)
  each = merge_count(one.size, row.size)
  lists.count_in_pieces(orders(links, one), own => merges(own, row), _ => true)
  sum_bounds(orders(links, one), own => merges(own, row).size, each, each)
}

pub proof fn count(links: [(Int, Int)], set: [Int], one: [Int], other: [Int]) {
  require are_apart(links, set, one, other)
  claim ways(links, set)
    == ways(links, one) * merge_count(one.size, other.size) * ways(links, other)

  each = ways(links, one) * merge_count(one.size, other.size)
  prove every row in orders(links, other) { merged_with(links, one, row).size == each } by {
    size_of_merged(links, one, row)
  }

  count_by_rows(links, set, one, other, _ => true)
  sum_bounds(orders(links, other), row => merged_with(links, one, row).size, each, each)
}

// For an item with this spread, the ways to merge its part with a row of `others` that put `total`
// items before it. That's either all of the items, or just the others.
pub spec fn merged_ways(spread: [Int], others: Int, counts_own: Bool, total: Int) -> Int {
  range_list(0, spread.size).sum(own => merged_term(spread, others, counts_own, total, own))
}

pub spec fn merged_term(spread: [Int], others: Int, counts_own: Bool, total: Int, own: Int) -> Int {
  before = if counts_own { total - own } else { total }
  (spread.get(own) else 0) * merges_around(own, spread.size - 1 - own, others, before)
}

// The merges of `own` with the row all have those two as their rows.
proof fn rows_of_merges(one: [Int], own: [Int], row: [Int]) {
  require (every a in own { one.has(a) }), every b in row { not one.has(b) }
  claim every order in merges(own, row) {
    only(order, one) == own and apart_from(order, one) == row
  }

  prove every order in merges(own, row) {
    only(order, one) == own and apart_from(order, one) == row
  } by {
    merging.merged_once(one, own, row, order)
  }
}

spec fn ahead_of(order: [Int], one: [Int], item: Int, counts_own: Bool) -> Int {
  if counts_own { position(order, item) } else { others_before(order, one, item) }
}

proof fn count_merged(
  links: [(Int, Int)],
  one: [Int],
  row: [Int],
  item: Int,
  counts_own: Bool,
  total: Int,
) {
  require is_distinct(one), one.has(item), every b in row { not one.has(b) }
  claim merged_with(links, one, row).count(o => ahead_of(o, one, item, counts_own) == total)
    == merged_ways(spread_of(links, one, item), row.size, counts_own, total)

  listing.all_valid(links, one)
  prove every own in orders(links, one) {
    merges(own, row).count(o => ahead_of(o, one, item, counts_own) == total)
      == weight(one.size, row.size, counts_own, total, position(own, item))
  } by {
    at = if counts_own { total } else { total + position(own, item) }
    rows_of_merges(one, own, row)
    merging.count_merges_at(own, row, item, at)
    count_same(
      merges(own, row),
      o => ahead_of(o, one, item, counts_own) == total,
      o => position(o, item) == at,
    )
  }

  lists.count_in_pieces(
    orders(links, one),
    own => merges(own, row),
    o => ahead_of(o, one, item, counts_own) == total,
  )

  tallies.sum_by_position(links, one, item, at => weight(one.size, row.size, counts_own, total, at))
  sum_same(
    range_list(0, one.size),
    at => (spread_of(links, one, item).get(at) else 0)
      * weight(one.size, row.size, counts_own, total, at),
    at => merged_term(spread_of(links, one, item), row.size, counts_own, total, at),
  )
}

spec fn weight(size: Int, others: Int, counts_own: Bool, total: Int, own: Int) -> Int {
  merges_around(own, size - 1 - own, others, if counts_own { total - own } else { total })
}

pub proof fn count_at(
  links: [(Int, Int)],
  set: [Int],
  one: [Int],
  other: [Int],
  item: Int,
  at: Int,
) {
  require are_apart(links, set, one, other), one.has(item)

  spec each = merged_ways(spread_of(links, one, item), other.size, true, at)
  claim ways_at(links, set, item, at) == each * ways(links, other)

  rows_fit(links, set, one, other)
  prove every row in orders(links, other) {
    merged_with(links, one, row).count(o => position(o, item) == at) == each
  } by {
    count_merged(links, one, row, item, true, at)
  }

  count_by_rows(links, set, one, other, o => position(o, item) == at)
  sum_bounds(
    orders(links, other),
    row => merged_with(links, one, row).count(o => position(o, item) == at),
    each,
    each,
  )
}

// Two items of the same part are as often in order as they are in that part alone.
pub proof fn count_together(
  links: [(Int, Int)],
  set: [Int],
  one: [Int],
  other: [Int],
  first: Int,
  second: Int,
) {
  require are_apart(links, set, one, other), one.has(first), one.has(second)

  spec merge_ways = merge_count(one.size, other.size)
  spec each = ways_before(links, one, first, second) * merge_ways
  claim ways_before(links, set, first, second) == each * ways(links, other)

  rows_fit(links, set, one, other)
  listing.all_valid(links, one)
  prove every row in orders(links, other) {
    merged_with(links, one, row).count(o => position(o, first) < position(o, second)) == each
  } by {
    prove every own in orders(links, one) {
      merges(own, row).count(o => position(o, first) < position(o, second))
        == if position(own, first) < position(own, second) { merge_ways } else { 0 }
    } by {
      rows_of_merges(one, own, row)
      prove every o in merges(own, row) {
        (position(o, first) < position(o, second)) == (position(own, first) < position(own, second))
      } by {
        merging.compared(o, one, first, second)
      }
    }

    lists.count_in_pieces(
      orders(links, one),
      own => merges(own, row),
      o => position(o, first) < position(o, second),
    )

    lists.sum_of_some(
      orders(links, one),
      own => merges(own, row).count(o => position(o, first) < position(o, second)),
      own => position(own, first) < position(own, second),
      merge_ways,
    )
  }

  count_by_rows(links, set, one, other, o => position(o, first) < position(o, second))
  sum_bounds(
    orders(links, other),
    row => merged_with(links, one, row).count(o => position(o, first) < position(o, second)),
    each,
    each,
  )
}

// The merges with a row that put fewer than `end` of its items before the item with this spread.
pub spec fn ways_ahead(spread: [Int], others: Int, end: Int) -> Int {
  range_list(0, end).sum(before => merged_ways(spread, others, false, before))
}

proof fn count_ahead(links: [(Int, Int)], one: [Int], row: [Int], item: Int, end: Int) {
  require is_distinct(one), one.has(item), end >= 0, every b in row { not one.has(b) }
  claim merged_with(links, one, row).count(o => others_before(o, one, item) < end)
    == ways_ahead(spread_of(links, one, item), row.size, end)

  claim every o in merged_with(links, one, row) {
    o.has(item) and apart_from(o, one) == row and 0 <= others_before(o, one, item) <= row.size
  }

  prove every o in merged_with(links, one, row) {
    o.has(item) and apart_from(o, one) == row and 0 <= others_before(o, one, item) <= row.size
  } by {
    merged_with_once(links, one, row, o)
    merging.compared(o, one, item, item)
  }

  lists.count_by_key(merged_with(links, one, row), o => others_before(o, one, item), end)
  prove every before in range_list(0, end) {
    merged_with(links, one, row).count(o => others_before(o, one, item) == before)
      == merged_ways(spread_of(links, one, item), row.size, false, before)
  } by {
    count_merged(links, one, row, item, false, before)
  }
}

// The orders of two independent parts that put an item of one before an item of the other.
pub spec fn ways_across(first: [Int], second: [Int]) -> Int {
  range_list(0, second.size).sum(at => second[at] * ways_ahead(first, second.size, at + 1))
}

pub proof fn count_across(
  links: [(Int, Int)],
  set: [Int],
  one: [Int],
  other: [Int],
  first: Int,
  second: Int,
) {
  require are_apart(links, set, one, other), one.has(first), other.has(second)

  spec spread = spread_of(links, one, first)
  claim ways_before(links, set, first, second)
    == ways_across(spread, spread_of(links, other, second))
  claim ways(links, set) == ways_ahead(spread, other.size, other.size + 1) * ways(links, other)

  rows_fit(links, set, one, other)
  all = ways_ahead(spread, other.size, other.size + 1)
  prove every row in orders(links, other) {
    merged_with(links, one, row).size == all
      and merged_with(links, one, row).count(o => position(o, first) < position(o, second))
        == ways_ahead(spread, other.size, position(row, second) + 1)
  } by {
    end = position(row, second) + 1
    count_ahead(links, one, row, first, other.size + 1)
    count_ahead(links, one, row, first, end)
    prove every o in merged_with(links, one, row) {
      (position(o, first) < position(o, second)) == (others_before(o, one, first) < end)
    } by {
      merging.compared(o, one, first, second)
    }
  }

  count_by_rows(links, set, one, other, o => position(o, first) < position(o, second))
  sum_bounds(orders(links, other), row => merged_with(links, one, row).size, all, all)
  tallies.sum_by_position(links, other, second, at => ways_ahead(spread, other.size, at + 1))
}
