// What a beginning leaves of a set still splits as the set did, so an item's share of going next
// carries over from its part to the whole set.
import ./beginnings { can_go_next, is_closed }
import ./consecutive { can_go_last, is_cut }
import ./factorials { merge_count }
import ./independent { are_apart }
import ./listing { can_go_first, ways }
import ./lists { minus }
import ./merging { apart_from }
import ./partitions { are_consecutive, are_independent, joined }

pub spec fn ways_left(links: [(Int, Int)], set: [Int], done: [Int]) -> Int {
  ways(links, apart_from(set, done))
}

// What's left of each part that isn't finished.
pub spec fn unfinished(parts: [List<Int>], done: [Int]) -> [List<Int>] {
  claim every part in result { part.size > 0 }

  last = parts.last() else return []
  earlier = unfinished(parts[..parts.size - 1], done)
  if apart_from(last, done).size == 0 { earlier } else { earlier + [apart_from(last, done)] }
}

// Of the orders of what's left of the set, `hits` in `total` begin with the item.
pub spec fn has_share(
  links: [(Int, Int)],
  set: [Int],
  done: [Int],
  item: Int,
  hits: Int,
  total: Int,
) -> Bool {
  opaque

  ways_left(links, set, done + [item]) * total == ways_left(links, set, done) * hits
}

proof fn one_more_is_done(set: [Int], done: [Int], item: Int) {
  claim apart_from(set, done + [item]) == minus(apart_from(set, done), item)
  decreases set.size

  if set.last() is some(last) {
    earlier = set[..set.size - 1]
    one_more_is_done(earlier, done, item)
    prove set == earlier + [last]
    prove (done + [item]).has(last) == (done.has(last) or last == item)
  }
}

pub proof fn one_fewer_left(set: [Int], done: [Int], item: Int) {
  require lists.is_distinct(set), not done.has(item)
  claim apart_from(set, done + [item]) == minus(apart_from(set, done), item)
  claim apart_from(set, done + [item]).size == apart_from(set, done).size - Int(set.has(item))
  claim set.has(item) or apart_from(set, done + [item]) == apart_from(set, done)

  one_more_is_done(set, done, item)
  beginnings.what_is_left(set, done)
  lists.minus_is_distinct(apart_from(set, done), item)
}

proof fn cut_is_kept(links: [(Int, Int)], one: [Int], other: [Int], done: [Int]) {
  require is_cut(links, one, other), is_closed(links, done)
  claim is_cut(links, apart_from(one, done), apart_from(other, done))

  front = apart_from(one, done)
  independent.rows_respect(links, one + other, done)
  prove apart_from(one + other, done) == front + apart_from(other, done)
  consecutive.respects_both(links, one, other)
  consecutive.respects_both(links, front, apart_from(other, done))

  // Whatever follows an undone item is undone, so if any of `one` is left, all of `other` is.
  prove every a in front {
    not can_go_last(links, front, a) or can_go_last(links, one, a)
  }

  if front.last() is some(last) {
    prove can_go_last(links, front, last)
    if other.find_where(b => done.has(b)) is some(at) {
      prove can_go_first(links, other, other[at])
      prove links.has((last, other[at]))
    }

    prove apart_from(other, done) == other
  }
}

pub proof fn stay_consecutive(links: [(Int, Int)], parts: [List<Int>], done: [Int]) {
  require are_consecutive(links, parts), is_closed(links, done)
  claim are_consecutive(links, unfinished(parts, done))
  claim joined(unfinished(parts, done)) == apart_from(joined(parts), done)
  decreases parts.size

  if parts.last() is some(last) {
    earlier = parts[..parts.size - 1]
    stay_consecutive(links, earlier, done)
    cut_is_kept(links, joined(earlier), last, done)
  }
}

// Where each of the unfinished parts is among all the parts.
pub spec fn unfinished_at(parts: [List<Int>], done: [Int]) -> [Int] {
  claim lists.is_ascending(result) and result.size == unfinished(parts, done).size
  claim every i, at in result {
    0 <= at < parts.size and unfinished(parts, done)[i] == apart_from(parts[at], done)
  }

  claim every at, part in parts { apart_from(part, done).size == 0 or result.has(at) }

  last = parts.last() else return []
  earlier = unfinished_at(parts[..parts.size - 1], done)
  if apart_from(last, done).size == 0 { earlier } else { earlier + [parts.size - 1] }
}

pub proof fn stay_independent(links: [(Int, Int)], set: [Int], parts: [List<Int>], done: [Int]) {
  require are_independent(links, set, parts)
  claim are_independent(links, apart_from(set, done), unfinished(parts, done))

  unfold are_independent(links, set, parts)
  left = unfinished(parts, done)
  ats = unfinished_at(parts, done)
  beginnings.what_is_left(set, done)
  prove every i, part in left { lists.is_distinct(part) } by {
    beginnings.what_is_left(parts[ats[i]], done)
  }

  prove every i, part in left {
    every x in part { parts[ats[i]].has(x) and not done.has(x) }
  }

  prove every x in apart_from(set, done) {
    any part in left { part.has(x) }
  } by {
    if parts.find_where(part => part.has(x)) is some(at) {
      prove left[lists.position(ats, at)].has(x)
    }
  }

  prove partitions.is_partition(apart_from(set, done), left)
}

// The other parts multiply the orders alike, before the step and after it.
pub proof fn consecutive_share(
  links: [(Int, Int)],
  parts: [List<Int>],
  at: Int,
  done: [Int],
  item: Int,
  hits: Int,
  total: Int,
) {
  require are_consecutive(links, parts), 0 <= at < parts.size, parts[at].has(item)
  require is_closed(links, done), can_go_next(links, done, item)
  require has_share(links, parts[at], done, item, hits, total)
  claim has_share(links, joined(parts), done, item, hits, total)
  decreases parts.size

  earlier = parts[..parts.size - 1]
  last = parts[earlier.size]
  front = joined(earlier)
  partitions.consecutive_count(links, earlier)
  prove front.has(item) == (at < earlier.size) and last.has(item) == (at == earlier.size)
  if at < earlier.size {
    consecutive_share(links, earlier, at, done, item, hits, total)
  }

  share_across_cut(links, front, last, done, item, hits, total)
}

proof fn ways_across_cut(links: [(Int, Int)], one: [Int], other: [Int], done: [Int]) {
  require is_cut(links, one, other), is_closed(links, done)
  claim ways_left(links, one + other, done)
    == ways_left(links, one, done) * ways_left(links, other, done)

  cut_is_kept(links, one, other, done)
  consecutive.count(links, apart_from(one, done), apart_from(other, done))
}

proof fn share_across_cut(
  links: [(Int, Int)],
  one: [Int],
  other: [Int],
  done: [Int],
  item: Int,
  hits: Int,
  total: Int,
) {
  require is_cut(links, one, other), one.has(item) != other.has(item)
  require is_closed(links, done), can_go_next(links, done, item)
  require has_share(links, if one.has(item) { one } else { other }, done, item, hits, total)
  claim has_share(links, one + other, done, item, hits, total)

  ways_across_cut(links, one, other, done)
  ways_across_cut(links, one, other, done + [item])
  one_fewer_left(one, done, item)
  one_fewer_left(other, done, item)
}

proof fn ways_when_apart(links: [(Int, Int)], set: [Int], one: [Int], other: [Int], done: [Int]) {
  require are_apart(links, set, one, other)

  spec own = apart_from(one, done)
  spec others = apart_from(other, done)
  claim apart_from(set, done).size == own.size + others.size
  claim ways_left(links, set, done)
    == ways(links, own) * merge_count(own.size, others.size) * ways(links, others)

  beginnings.what_is_left(set, done)
  beginnings.what_is_left(one, done)
  beginnings.what_is_left(other, done)
  independent.count(links, apart_from(set, done), own, others)
  lists.same_members_same_size(apart_from(set, done), own + others)
}

proof fn share_when_merged(
  before: Int,
  after: Int,
  a: Int,
  b: Int,
  factor: Int,
  hits: Int,
  total: Int,
) {
  require a >= 1, b >= 0, after * (total * a) == before * hits
  claim after * merge_count(a - 1, b) * factor * (total * (a + b))
    == before * merge_count(a, b) * factor * hits

  factorials.one_more(b, a)
}

// An independent part goes next in proportion to the items that it has left.
pub proof fn independent_share(
  links: [(Int, Int)],
  set: [Int],
  parts: [List<Int>],
  at: Int,
  done: [Int],
  item: Int,
  hits: Int,
  total: Int,
) {
  require are_independent(links, set, parts), 0 <= at < parts.size, parts[at].has(item)
  require not done.has(item)
  require has_share(links, parts[at], done, item, hits, total * apart_from(parts[at], done).size)
  claim has_share(links, set, done, item, hits, total * apart_from(set, done).size)

  one = parts[at]
  other = apart_from(set, one)
  partitions.part_is_apart(links, set, parts, at)
  ways_when_apart(links, set, one, other, done)
  ways_when_apart(links, set, one, other, done + [item])
  one_fewer_left(one, done, item)
  one_fewer_left(other, done, item)
  share_when_merged(
    ways_left(links, one, done),
    ways_left(links, one, done + [item]),
    apart_from(one, done).size,
    apart_from(other, done).size,
    ways_left(links, other, done),
    hits,
    total,
  )
}
