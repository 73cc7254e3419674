// Taking an order apart into the rows of its parts, laid end to end.
import ./consecutive
import ./dealing { is_shuffle }
import ./listing { is_order }
import ./lists { is_distinct }
import ./merging { only }
import ./partitions { are_consecutive, is_partition, joined, sizes_of }

// Where the value at this position goes when each pile's values are put together.
pub spec fn slot_of(sizes: [Int], shuffle: [Int], at: Int) -> Int {
  if not 0 <= at < shuffle.size or not 0 <= shuffle[at] < sizes.size { return -1 }
  sizes[..shuffle[at]].sum() + shuffle[..at].count_of(shuffle[at])
}

pub spec fn is_grouped(sizes: [Int], shuffle: [Int], values: [Int], rows: [Int]) -> Bool {
  values.size == shuffle.size == rows.size
    and every at, value in values { rows.get(slot_of(sizes, shuffle, at)) == some(value) }
}

proof fn slot_is_in_pile(sizes: [Int], shuffle: [Int], at: Int) {
  require is_shuffle(sizes, shuffle), 0 <= at < shuffle.size
  claim sizes[..shuffle[at]].sum() <= slot_of(sizes, shuffle, at) < sizes[..shuffle[at] + 1].sum()
}

pub proof fn slots_are_all_used(sizes: [Int], shuffle: [Int]) {
  require is_shuffle(sizes, shuffle)
  claim every at in 0..shuffle.size { 0 <= slot_of(sizes, shuffle, at) < shuffle.size }
  claim every j in 0..shuffle.size {
    every i in 0..j { slot_of(sizes, shuffle, i) != slot_of(sizes, shuffle, j) }
  }

  claim every slot in 0..shuffle.size {
    any at in 0..shuffle.size { slot_of(sizes, shuffle, at) == slot }
  }

  dealing.shuffle_size(sizes, shuffle)
  prove every at in 0..shuffle.size { 0 <= slot_of(sizes, shuffle, at) < shuffle.size } by {
    slot_is_in_pile(sizes, shuffle, at)
  }

  prove every j in 0..shuffle.size {
    every i in 0..j { slot_of(sizes, shuffle, i) != slot_of(sizes, shuffle, j) }
  } by {
    slot_is_in_pile(sizes, shuffle, i)
    slot_is_in_pile(sizes, shuffle, j)
    prove shuffle[..j] == shuffle[..i] + [shuffle[i]] + shuffle[i + 1..j]
  }

  pigeonhole_in_range(
    range_list(0, shuffle.size),
    at => slot_of(sizes, shuffle, at),
    0,
    shuffle.size,
  )
}

pub proof fn grouped_one_way(sizes: [Int], shuffle: [Int], values: [Int], a: [Int], b: [Int]) {
  require is_shuffle(sizes, shuffle)
  require is_grouped(sizes, shuffle, values, a), is_grouped(sizes, shuffle, values, b)
  claim a == b

  slots_are_all_used(sizes, shuffle)
}

// For each position of the order, the part that its item is in.
pub spec fn shuffle_of(parts: [List<Int>], order: [Int]) -> [Int] {
  claim result.size == order.size

  order.map(item => parts.find_where(part => part.has(item)) else -1)
}

pub spec fn rows_of(parts: [List<Int>], order: [Int]) -> [Int] {
  claim every item in result { order.has(item) }

  last = parts.last() else return []
  rows_of(parts[..parts.size - 1], order) + only(order, last)
}

// `rows` is a valid order of each part in turn.
pub spec fn are_rows(links: [(Int, Int)], parts: [List<Int>], rows: [Int]) -> Bool {
  last = parts.last() else return rows.size == 0
  start = rows.size - last.size
  start >= 0
    and is_order(links, last, rows[start..])
    and are_rows(links, parts[..parts.size - 1], rows[..start])
}

pub proof fn consecutive_rows(links: [(Int, Int)], parts: [List<Int>], order: [Int]) {
  require are_consecutive(links, parts), is_order(links, joined(parts), order)
  claim are_rows(links, parts, order)
  decreases parts.size

  if parts.last() is some(last) {
    earlier = parts[..parts.size - 1]
    consecutive.comes_in_turn(links, joined(earlier), last, order)
    consecutive_rows(links, earlier, order[..order.size - last.size])
  }
}

// The rows of consecutive parts are already end to end, whatever follows them.
pub proof fn consecutive_rows_are_in_turn(
  links: [(Int, Int)],
  parts: [List<Int>],
  order: [Int],
  more: [Int],
) {
  require are_consecutive(links, parts), is_order(links, joined(parts), order)
  require every x in more { not joined(parts).has(x) }
  claim rows_of(parts, order + more) == order
  decreases parts.size

  if parts.last() is some(last) {
    earlier = parts[..parts.size - 1]
    consecutive.comes_in_turn(links, joined(earlier), last, order)
    consecutive.respects_both(links, joined(earlier), last)
    (front, back) = (order[..joined(earlier).size], order[joined(earlier).size..])
    consecutive_rows_are_in_turn(links, earlier, front, back + more)
    prove order + more == front + (back + more)
    prove only(front, last).size == 0 and only(back, last) == back and only(more, last).size == 0
    prove only(order + more, last) == back
  }
}

spec fn are_subsets(set: [Int], parts: [List<Int>]) -> Bool {
  every part in parts {
    is_distinct(part) and every x in part { set.has(x) }
  }
}

pub proof fn row_is_valid(links: [(Int, Int)], set: [Int], part: [Int], order: [Int]) {
  require is_order(links, set, order), is_distinct(part), every x in part { set.has(x) }
  claim is_order(links, part, only(order, part)) and only(order, part).size == part.size

  listing.order_size(links, part, only(order, part))
}

proof fn rows_are_valid(links: [(Int, Int)], set: [Int], parts: [List<Int>], order: [Int]) {
  require is_order(links, set, order), are_subsets(set, parts)
  claim are_rows(links, parts, rows_of(parts, order))
  claim rows_of(parts, order).size == sizes_of(parts).sum()
  claim every pile, part in parts {
    every i, item in only(order, part) {
      rows_of(parts, order).get(sizes_of(parts)[..pile].sum() + i) == some(item)
    }
  }

  decreases parts.size

  if parts.last() is some(last) {
    earlier = parts[..parts.size - 1]
    rows_are_valid(links, set, earlier, order)
    row_is_valid(links, set, last, order)
  }
}

pub proof fn independent_rows(links: [(Int, Int)], set: [Int], parts: [List<Int>], order: [Int]) {
  require is_partition(set, parts), is_order(links, set, order), set.size == sizes_of(parts).sum()

  spec shuffle = shuffle_of(parts, order)
  claim is_shuffle(sizes_of(parts), shuffle) and are_rows(links, parts, rows_of(parts, order))
  claim is_grouped(sizes_of(parts), shuffle, order, rows_of(parts, order))
  claim every at, item in order {
    every pile, part in parts { (shuffle[at] == pile) == part.has(item) }
  }

  listing.order_size(links, set, order)
  rows_are_valid(links, set, parts, order)
  prove every at, item in order {
    every pile, part in parts { (shuffle[at] == pile) == part.has(item) }
  }

  prove every pile, part in parts { shuffle.count_of(pile) == part.size } by {
    row_is_valid(links, set, part, order)
  }

  prove every at, item in order {
    rows_of(parts, order).get(slot_of(sizes_of(parts), shuffle, at)) == some(item)
  } by {
    part = parts[shuffle[at]]
    place_in_row(order, shuffle, part, shuffle[at], at)
    prove order == order[..at] + [item] + order[at + 1..]
    prove only(order, part) == only(order[..at], part) + [item] + only(order[at + 1..], part)
  }
}

proof fn place_in_row(order: [Int], shuffle: [Int], part: [Int], pile: Int, end: Int) {
  require 0 <= end <= order.size == shuffle.size
  require every at, item in order { (shuffle[at] == pile) == part.has(item) }
  claim only(order[..end], part).size == shuffle[..end].count_of(pile)
  decreases end

  if end > 0 { place_in_row(order, shuffle, part, pile, end - 1) }
}
