// Dropping the done items from two orders that both begin with them doesn't change how they
// compare.
import ./dealing { index_of, is_shuffle }
import ./grouping { shuffle_of }
import ./lists
import ./merging { apart_from, only }
import ./partitions { is_partition, sizes_of }
import ./remainders { unfinished, unfinished_at }

// The order has the set's done items first, as they were done.
pub spec fn follows(done: [Int], set: [Int], order: [Int]) -> Bool {
  order == only(done, set) + apart_from(order, done)
}

// `a` compares with `b` as `c` does with `d`.
pub spec fn agree(a: Int, b: Int, c: Int, d: Int) -> Bool {
  (a < b) == (c < d) and (a == b) == (c == d)
}

proof fn only_of_only(xs: [Int], set: [Int], part: [Int]) {
  require every x in part { set.has(x) }
  claim only(only(xs, set), part) == only(xs, part)
}

proof fn only_of_left(xs: [Int], part: [Int], done: [Int]) {
  claim only(apart_from(xs, done), part) == apart_from(only(xs, part), done)
  claim only(apart_from(xs, done), apart_from(part, done)) == apart_from(only(xs, part), done)
}

pub proof fn row_follows(done: [Int], set: [Int], part: [Int], order: [Int]) {
  require follows(done, set, order), every x in part { set.has(x) }
  claim follows(done, part, only(order, part))
  claim only(apart_from(order, done), apart_from(part, done)) == apart_from(only(order, part), done)

  only_of_only(done, set, part)
  only_of_left(order, part, done)
}

proof fn only_without(xs: [Int], set: [Int], gone: Int) {
  claim only(xs, lists.minus(set, gone)) == lists.minus(only(xs, set), gone)
}

pub proof fn rest_follows(done: [Int], set: [Int], order: [Int]) {
  require follows(done, set, order), lists.is_distinct(order), only(done, set).size > 0
  claim order.size > 0 and order[0] == only(done, set)[0]
  claim follows(done, lists.minus(set, order[0]), order[1..])
  claim apart_from(order[1..], done) == apart_from(order, done)

  start = only(done, set)
  only_without(done, set, order[0])
  prove lists.minus(start[1..], order[0]) == start[1..]
}

// Two numbers compare by their high digits, and then by their low ones.
pub proof fn by_digits(high: Int, other_high: Int, low: Int, other_low: Int, base: Int) {
  require 0 <= low < base, 0 <= other_low < base
  claim if high == other_high {
    agree(high * base + low, other_high * base + other_low, low, other_low)
  } else {
    agree(high * base + low, other_high * base + other_low, high, other_high)
  }
}

// Where a shuffle's items are dealt from, among all the parts and among the unfinished ones.
proof fn piles_are_renumbered(set: [Int], parts: [List<Int>], done: [Int], item: Int) {
  require is_partition(set, parts), set.has(item), not done.has(item)
  claim unfinished(parts, done).find_where(part => part.has(item)) is some(at)
    and parts.find_where(part => part.has(item)) == some(unfinished_at(parts, done)[at])

  if parts.find_where(part => part.has(item)) is some(pile) {
    prove apart_from(parts[pile], done).has(item)
  }
}

pub proof fn shuffles_agree(set: [Int], parts: [List<Int>], done: [Int], a: [Int], b: [Int]) {
  spec left = unfinished(parts, done)
  spec one = shuffle_of(left, apart_from(a, done))
  spec other = shuffle_of(left, apart_from(b, done))

  require is_partition(set, parts), follows(done, set, a), follows(done, set, b)
  require (every x in a { set.has(x) }), every x in b { set.has(x) }
  require is_shuffle(sizes_of(parts), shuffle_of(parts, a)), is_shuffle(sizes_of(left), one)
  require is_shuffle(sizes_of(parts), shuffle_of(parts, b)), is_shuffle(sizes_of(left), other)

  claim agree(
    index_of(sizes_of(parts), shuffle_of(parts, a)),
    index_of(sizes_of(parts), shuffle_of(parts, b)),
    index_of(sizes_of(left), one),
    index_of(sizes_of(left), other),
  )

  ats = unfinished_at(parts, done)
  start = only(done, set).size
  dealing.shuffle_size(sizes_of(left), one)
  dealing.shuffle_size(sizes_of(left), other)
  prove a.size == b.size == start + one.size and one.size == other.size
  prove every i, item in apart_from(a, done) { shuffle_of(parts, a)[start + i] == ats[one[i]] } by {
    piles_are_renumbered(set, parts, done, item)
  }

  prove every i, item in apart_from(b, done) {
    shuffle_of(parts, b)[start + i] == ats[other[i]]
  } by {
    piles_are_renumbered(set, parts, done, item)
  }

  prove every i in 0..start {
    a[i] == b[i] and shuffle_of(parts, a)[i] == shuffle_of(parts, b)[i]
  }

  at = first_difference(one, other)

  dealing.in_dictionary_order(sizes_of(left), one, other, at)
  dealing.in_dictionary_order(
    sizes_of(parts),
    shuffle_of(parts, a),
    shuffle_of(parts, b),
    start + at,
  )
}

spec fn first_difference(a: [Int], b: [Int]) -> Int {
  claim 0 <= result <= min(a.size, b.size) and every i in 0..result { a[i] == b[i] }
  claim result == min(a.size, b.size) or a[result] != b[result]
  decreases a.size

  if a.size == 0 or b.size == 0 or a[0] != b[0] { 0 } else { 1 + first_difference(a[1..], b[1..]) }
}
