// If all of one set has to come before all of another, a valid order of both is one of each in
// turn.
import ./listing { can_go_first, is_order, orders, respects, ways }
import ./lists { is_distinct, minus, position }
import ./tallies { ways_at, ways_before }

pub spec fn can_go_last(links: [(Int, Int)], set: [Int], last: Int) -> Bool {
  every other in set { not links.has((last, other)) }
}

// Whatever can end `one` has a link to whatever can begin `other`.
pub spec fn is_cut(links: [(Int, Int)], one: [Int], other: [Int]) -> Bool {
  respects(links, one + other) and every a in one {
    every b in other {
      if can_go_last(links, one, a) and can_go_first(links, other, b) { links.has((a, b)) }
    }
  }
}

pub proof fn respects_both(links: [(Int, Int)], one: [Int], other: [Int]) {
  claim respects(links, one + other)
    == (respects(links, one) and respects(links, other) and every a in one {
      every b in other { a != b and not links.has((b, a)) }
    })
}

pub proof fn shorter_cut(links: [(Int, Int)], one: [Int], other: [Int], beyond: [Int]) {
  require is_cut(links, one, other + beyond)
  claim is_cut(links, one, other)
}

proof fn cut_without_first(links: [(Int, Int)], one: [Int], other: [Int], first: Int) {
  require is_cut(links, one, other), one.size > 0, can_go_first(links, one + other, first)
  claim can_go_first(links, one, first) and is_cut(links, minus(one, first), other)
  claim minus(one + other, first) == minus(one, first) + other

  prove can_go_last(links, one, one[one.size - 1])
  prove every a in minus(one, first) {
    if can_go_last(links, minus(one, first), a) { can_go_last(links, one, a) }
  }
}

pub proof fn comes_in_turn(links: [(Int, Int)], one: [Int], other: [Int], order: [Int]) {
  require is_cut(links, one, other), is_order(links, one + other, order)
  claim order.size == one.size + other.size
  claim is_order(links, one, order[..one.size]) and is_order(links, other, order[one.size..])
  decreases one.size

  listing.order_size(links, one + other, order)
  if one.size > 0 {
    listing.first_and_rest(links, one + other, order)
    cut_without_first(links, one, other, order[0])
    comes_in_turn(links, minus(one, order[0]), other, order[1..])
  }
}

proof fn valid_in_turn(links: [(Int, Int)], one: [Int], other: [Int], a: [Int], b: [Int]) {
  require respects(links, one + other), is_order(links, one, a), is_order(links, other, b)
  claim is_order(links, one + other, a + b)
}

pub spec fn followed_by(start: [Int], rests: [List<Int>]) -> [List<Int>] {
  rests.map(rest => start + rest)
}

pub proof fn count_of_followed(start: [Int], rests: [List<Int>], order: [Int]) {
  claim followed_by(start, rests).count_of(order)
    == if order.size >= start.size and order[..start.size] == start {
      rests.count_of(order[start.size..])
    } else {
      0
    }
}

proof fn all_once(links: [(Int, Int)], one: [Int], other: [Int], order: [Int]) {
  require is_cut(links, one, other)
  claim orders(links, one).flat_map(a => followed_by(a, orders(links, other))).count_of(order)
    == Int(is_order(links, one + other, order))

  start = order[..min(one.size, order.size)]
  rest = order[start.size..]
  listing.all_valid(links, one)

  lists.count_of_in_pieces(
    orders(links, one),
    a => followed_by(a, orders(links, other)),
    start,
    order,
  )
  count_of_followed(start, orders(links, other), order)
  listing.listed_once(links, other, rest)
  if is_order(links, one + other, order) {
    comes_in_turn(links, one, other, order)
  } else if is_order(links, one, start) and is_order(links, other, rest) {
    valid_in_turn(links, one, other, start, rest)
  }
}

// The orders whose two halves each pass a test.
proof fn count_halves(
  links: [(Int, Int)],
  one: [Int],
  other: [Int],
  test: fn([Int]) -> Bool,
  front: fn([Int]) -> Bool,
  back: fn([Int]) -> Bool,
) {
  require is_cut(links, one, other)
  require every a in orders(links, one) {
    every b in orders(links, other) { test(a + b) == (front(a) and back(b)) }
  }

  spec backs = orders(links, other).count(back)
  claim orders(links, one + other).count(test) == orders(links, one).count(front) * backs

  all = orders(links, one).flat_map(a => followed_by(a, orders(links, other)))
  prove every order in orders(links, one + other) + all {
    all.count_of(order) == Int(is_order(links, one + other, order))
  } by {
    all_once(links, one, other, order)
  }

  listing.counts_as(links, one + other, all, test)
  lists.count_in_pieces(orders(links, one), a => followed_by(a, orders(links, other)), test)
  prove every a in orders(links, one) {
    followed_by(a, orders(links, other)).count(test) == if front(a) { backs } else { 0 }
  }

  lists.sum_of_some(
    orders(links, one),
    a => followed_by(a, orders(links, other)).count(test),
    front,
    backs,
  )
}

pub proof fn count(links: [(Int, Int)], one: [Int], other: [Int]) {
  require is_cut(links, one, other)
  claim ways(links, one + other) == ways(links, one) * ways(links, other)

  count_halves(links, one, other, _ => true, _ => true, _ => true)
}

proof fn positions_in_turn(links: [(Int, Int)], one: [Int], other: [Int], item: Int) {
  require is_distinct(one)
  claim every a in orders(links, one) {
    every b in orders(links, other) {
      position(a + b, item)
        == if one.has(item) { position(a, item) } else { one.size + position(b, item) }
    }
  }

  listing.all_valid(links, one)
}

pub proof fn count_at(links: [(Int, Int)], one: [Int], other: [Int], item: Int, at: Int) {
  require is_cut(links, one, other)
  claim ways_at(links, one + other, item, at)
    == if one.has(item) {
      ways_at(links, one, item, at) * ways(links, other)
    } else {
      ways(links, one) * ways_at(links, other, item, at - one.size)
    }

  positions_in_turn(links, one, other, item)
  if one.has(item) {
    count_halves(
      links,
      one,
      other,
      o => position(o, item) == at,
      a => position(a, item) == at,
      _ => true,
    )
  } else {
    count_halves(
      links,
      one,
      other,
      o => position(o, item) == at,
      _ => true,
      b => position(b, item) == at - one.size,
    )
  }
}

pub proof fn count_together(links: [(Int, Int)], one: [Int], other: [Int], x: Int, y: Int) {
  require is_cut(links, one, other), one.has(x) == one.has(y)
  claim ways_before(links, one + other, x, y)
    == if one.has(x) {
      ways_before(links, one, x, y) * ways(links, other)
    } else {
      ways(links, one) * ways_before(links, other, x, y)
    }

  positions_in_turn(links, one, other, y)
  if one.has(x) {
    count_halves(
      links,
      one,
      other,
      o => position(o, x) < position(o, y),
      a => position(a, x) < position(a, y),
      _ => true,
    )
  } else {
    count_halves(
      links,
      one,
      other,
      o => position(o, x) < position(o, y),
      _ => true,
      b => position(b, x) < position(b, y),
    )
  }
}

pub proof fn count_across(links: [(Int, Int)], one: [Int], other: [Int], x: Int, y: Int) {
  require is_cut(links, one, other), one.has(x), not one.has(y)
  claim ways_before(links, one + other, x, y) == ways(links, one + other)
  claim ways_before(links, one + other, y, x) == 0

  tallies.positions_fit(links, one, x)
  count(links, one, other)
  count_halves(links, one, other, o => position(o, x) < position(o, y), _ => true, _ => true)
}
