// If no link joins two sets, a valid order of both is a merge of a valid order of each.
import ./factorials { merge_count, merges_around }
import ./listing { is_order, orders, respects, ways }
import ./lists { is_distinct, position, same_members }
import ./merging { apart_from, merges, only, others_before }
import ./tallies { spread_of, ways_at, ways_before }

// `set` is made of `one` and `other`, and no link joins those.
pub spec fn are_apart(links: [(Int, Int)], set: [Int], one: [Int], other: [Int]) -> Bool {
  is_distinct(set)
    and is_distinct(one)
    and is_distinct(other)
    and (every x in set { one.has(x) or other.has(x) })
    and (every a in one { set.has(a) })
    and (every b in other { set.has(b) })
    and every a in one {
      every b in other { a != b and not links.has((a, b)) and not links.has((b, a)) }
    }
}

proof fn respects_by_first(links: [(Int, Int)], order: [Int]) {
  require order.size > 0
  claim respects(links, order)
    == (respects(links, order[1..])
      and not order[1..].has(order[0])
      and every x in order { not links.has((x, order[0])) })
}

pub proof fn rows_respect(links: [(Int, Int)], order: [Int], set: [Int]) {
  require respects(links, order)
  claim respects(links, only(order, set)) and respects(links, apart_from(order, set))
}

proof fn merge_respects(links: [(Int, Int)], order: [Int], one: [Int]) {
  require respects(links, only(order, one)), respects(links, apart_from(order, one))
  require every a in order {
    every b in order { one.has(a) == one.has(b) or not links.has((a, b)) }
  }

  claim respects(links, order)
  decreases order.size

  if order.size > 0 {
    merging.by_first(order, one)
    row = if one.has(order[0]) { only(order, one) } else { apart_from(order, one) }
    prove row[1..]
      == if one.has(order[0]) { only(order[1..], one) } else { apart_from(order[1..], one) }
    respects_by_first(links, row)
    merge_respects(links, order[1..], one)
    respects_by_first(links, order)
  }
}

proof fn valid_by_rows(links: [(Int, Int)], set: [Int], one: [Int], other: [Int], order: [Int]) {
  require are_apart(links, set, one, other)
  claim is_order(links, set, order)
    == (is_order(links, one, only(order, one)) and is_order(links, other, apart_from(order, one)))

  if is_order(links, set, order) {
    rows_respect(links, order, one)
    prove same_members(only(order, one), one)
    prove same_members(apart_from(order, one), other)
  } else if is_order(links, one, only(order, one))
      and is_order(links, other, apart_from(order, one)) {
    prove every x in order { one.has(x) or other.has(x) }
    prove same_members(order, set)
    merge_respects(links, order, one)
  }
}

// Every valid order of `one`, merged with the row in every way.
spec fn merged_with(links: [(Int, Int)], one: [Int], row: [Int]) -> [List<Int>] {
  orders(links, one).flat_map(own => merges(own, row))
}

proof fn merged_with_once(links: [(Int, Int)], one: [Int], row: [Int], order: [Int]) {
  require is_distinct(one), every b in row { not one.has(b) }
  claim merged_with(links, one, row).count_of(order)
    == Int(is_order(links, one, only(order, one)) and apart_from(order, one) == row)

  listing.all_valid(links, one)
  prove every own in orders(links, one) {
    identical(own, only(order, one)) or merges(own, row).count_of(order) == 0
  } by {
    merging.merged_once(one, own, row, order)
  }

  lists.count_of_in_pieces(orders(links, one), own => merges(own, row), only(order, one), order)
  listing.listed_once(links, one, only(order, one))
  merging.merged_once(one, only(order, one), row, order)
}

proof fn all_merged_once(links: [(Int, Int)], set: [Int], one: [Int], other: [Int], order: [Int]) {
  require are_apart(links, set, one, other)
  claim orders(links, other).flat_map(row => merged_with(links, one, row)).count_of(order)
    == Int(is_order(links, set, order))

  rest = apart_from(order, one)
  listing.all_valid(links, other)
  prove every row in orders(links, other) {
    identical(row, rest) or merged_with(links, one, row).count_of(order) == 0
  } by {
    merged_with_once(links, one, row, order)
  }

  lists.count_of_in_pieces(orders(links, other), row => merged_with(links, one, row), rest, order)
  listing.listed_once(links, other, rest)
  merged_with_once(links, one, rest, order)
  valid_by_rows(links, set, one, other, order)
}

proof fn count_by_rows(
  links: [(Int, Int)],
  set: [Int],
  one: [Int],
  other: [Int],
  test: fn([Int]) -> Bool,
) {
  require are_apart(links, set, one, other)
  claim orders(links, set).count(test)
    == orders(links, other).sum(row => merged_with(links, one, row).count(test))
  claim ways(links, set) == orders(links, other).sum(row => merged_with(links, one, row).size)

  all = orders(links, other).flat_map(row => merged_with(links, one, row))
  prove every order in orders(links, set) + all {
    all.count_of(order) == Int(is_order(links, set, order))
  } by {
    all_merged_once(links, set, one, other, order)
  }

  listing.counts_as(links, set, all, test)
  lists.count_in_pieces(orders(links, other), row => merged_with(links, one, row), test)
}

// Each valid order of `other` is a row that shares nothing with `one`.
proof fn rows_fit(links: [(Int, Int)], set: [Int], one: [Int], other: [Int]) {
  require are_apart(links, set, one, other)
  claim every row in orders(links, other) {
    row.size == other.size and every b in row { not one.has(b) }
  }

  listing.all_valid(links, other)
}

proof fn size_of_merged(links: [(Int, Int)], one: [Int], row: [Int]) {
  require is_distinct(one)
  claim merged_with(links, one, row).size == ways(links, one) * merge_count(one.size, row.size)

  listing.all_valid(links, one)
  each = merge_count(one.size, row.size)
  lists.count_in_pieces(orders(links, one), own => merges(own, row), _ => true)
  sum_bounds(orders(links, one), own => merges(own, row).size, each, each)
}

pub proof fn count(links: [(Int, Int)], set: [Int], one: [Int], other: [Int]) {
  require are_apart(links, set, one, other)
  claim ways(links, set)
    == ways(links, one) * merge_count(one.size, other.size) * ways(links, other)

  each = ways(links, one) * merge_count(one.size, other.size)
  rows_fit(links, set, one, other)
  prove every row in orders(links, other) { merged_with(links, one, row).size == each } by {
    size_of_merged(links, one, row)
  }

  count_by_rows(links, set, one, other, _ => true)
  sum_bounds(orders(links, other), row => merged_with(links, one, row).size, each, each)
}
