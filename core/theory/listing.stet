// What the package's counts are proved against: a list of every valid order of a set. A link
// `(a, b)` says that a comes before b, and those that leave the set don't matter.
import ./lists { after, is_distinct, minus, same_members }

// Nothing is repeated, and no link leads backward.
pub spec fn respects(links: [(Int, Int)], order: [Int]) -> Bool {
  every j in 0..order.size {
    every i in 0..j + 1 {
      (i == j or order[i] != order[j]) and not links.has((order[j], order[i]))
    }
  }
}

pub spec fn is_order(links: [(Int, Int)], set: [Int], order: [Int]) -> Bool {
  respects(links, order) and same_members(order, set)
}

pub spec fn can_go_first(links: [(Int, Int)], set: [Int], first: Int) -> Bool {
  set.has(first) and every other in set { not links.has((other, first)) }
}

pub spec fn orders(links: [(Int, Int)], set: [Int]) -> [List<Int>] {
  opaque

  decreases (set.size, 1)

  if set.size == 0 { [[]] } else { set.flat_map(first => starting_with(links, set, first)) }
}

pub spec fn starting_with(links: [(Int, Int)], set: [Int], first: Int) -> [List<Int>] {
  decreases (set.size, 0)

  if can_go_first(links, set, first) { after(first, orders(links, minus(set, first))) } else { [] }
}

pub spec fn ways(links: [(Int, Int)], set: [Int]) -> Int { orders(links, set).size }

pub proof fn first_and_rest(links: [(Int, Int)], set: [Int], order: [Int]) {
  require order.size > 0
  claim is_order(links, set, order)
    == (can_go_first(links, set, order[0]) and is_order(links, minus(set, order[0]), order[1..]))
}

// The list has each valid order once, and nothing else.
pub proof fn listed_once(links: [(Int, Int)], set: [Int], order: [Int]) {
  require is_distinct(set)
  claim orders(links, set).count_of(order) == Int(is_order(links, set, order))
  decreases set.size

  if set.size > 0 {
    first = if order.size > 0 { order[0] } else { set[0] }

    // An order can only be listed under its own first item.
    prove every x in set {
      x == first or starting_with(links, set, x).count_of(order) == 0
    } by {
      lists.count_of_after(x, orders(links, minus(set, x)), order)
    }

    lists.count_of_in_pieces(set, x => starting_with(links, set, x), first, order)
    lists.count_of_after(first, orders(links, minus(set, first)), order)
    lists.distinct_counts(set, first)
    if order.size > 0 {
      first_and_rest(links, set, order)
      if set.has(first) { listed_once(links, minus(set, first), order[1..]) }
    }
  }
}

pub proof fn order_size(links: [(Int, Int)], set: [Int], order: [Int]) {
  require is_distinct(set), is_order(links, set, order)
  claim order.size == set.size

  lists.same_members_same_size(order, set)
}

pub proof fn listed_if_valid(links: [(Int, Int)], set: [Int], order: [Int]) {
  require is_distinct(set)
  claim orders(links, set).has(order) == is_order(links, set, order)

  listed_once(links, set, order)
}

pub proof fn all_valid(links: [(Int, Int)], set: [Int]) {
  require is_distinct(set)
  claim every order in orders(links, set) { is_order(links, set, order) and order.size == set.size }

  prove every order in orders(links, set) {
    is_order(links, set, order) and order.size == set.size
  } by {
    listed_if_valid(links, set, order)
    order_size(links, set, order)
  }
}

pub proof fn none_repeated(links: [(Int, Int)], set: [Int]) {
  require is_distinct(set)
  claim orders(links, set).all_distinct(order => order)

  prove every order in orders(links, set) { orders(links, set).count_of(order) <= 1 } by {
    listed_once(links, set, order)
  }
}

pub proof fn has_an_order(links: [(Int, Int)], set: [Int]) {
  require respects(links, set)
  claim ways(links, set) >= 1

  listed_if_valid(links, set, set)
}

// Any list with each valid order once has the same counts.
pub proof fn counts_as(
  links: [(Int, Int)],
  set: [Int],
  other: [List<Int>],
  test: fn([Int]) -> Bool,
) {
  require is_distinct(set)
  require every order in orders(links, set) + other {
    other.count_of(order) == Int(is_order(links, set, order))
  }

  claim orders(links, set).count(test) == other.count(test) and ways(links, set) == other.size

  prove every order in orders(links, set) + other {
    orders(links, set).count_of(order) == other.count_of(order)
  } by {
    listed_once(links, set, order)
  }

  prove is_permutation(orders(links, set), other)
}

// `firsts` lists the members that can go first.
pub spec fn are_firsts(links: [(Int, Int)], set: [Int], firsts: [Int]) -> Bool {
  firsts == set.filter(first => can_go_first(links, set, first))
}

pub proof fn count_by_first(
  links: [(Int, Int)],
  set: [Int],
  firsts: [Int],
  test: fn([Int]) -> Bool,
) {
  require set.size > 0, are_firsts(links, set, firsts)
  claim orders(links, set).count(test)
    == firsts.sum(first => after(first, orders(links, minus(set, first))).count(test))
  claim ways(links, set) == firsts.sum(first => ways(links, minus(set, first)))

  filter_flat_map(
    set,
    first => can_go_first(links, set, first),
    first => starting_with(links, set, first),
  )

  lists.count_in_pieces(firsts, first => starting_with(links, set, first), test)
  prove every first in firsts {
    starting_with(links, set, first) == after(first, orders(links, minus(set, first)))
  }

  sum_same(
    firsts,
    first => Int(starting_with(links, set, first).size),
    first => ways(links, minus(set, first)),
  )
}

pub proof fn few_members(links: [(Int, Int)], set: [Int]) {
  require set.size <= 1, respects(links, set)
  claim orders(links, set) == [set]
}
