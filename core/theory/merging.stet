// The merges of two rows, and where they put an item.
import ./factorials { merge_count, merges_around }
import ./lists { after, position }

pub spec fn only(xs: [Int], set: [Int]) -> [Int] { xs.filter(x => set.has(x)) }
pub spec fn apart_from(xs: [Int], set: [Int]) -> [Int] { xs.filter(x => not set.has(x)) }

pub spec fn merges(a: [Int], b: [Int]) -> [List<Int>] {
  opaque

  claim result.size == merge_count(a.size, b.size)
  decreases a.size + b.size

  if a.size == 0 or b.size == 0 { return [a + b] }
  after(a[0], merges(a[1..], b)) + after(b[0], merges(a, b[1..]))
}

pub proof fn by_first(xs: [Int], set: [Int]) {
  require xs.size > 0
  claim only(xs, set) == (if set.has(xs[0]) { [xs[0]] } else { [] }) + only(xs[1..], set)
  claim apart_from(xs, set)
    == (if set.has(xs[0]) { [] } else { [xs[0]] }) + apart_from(xs[1..], set)
}

pub proof fn merged_once(set: [Int], a: [Int], b: [Int], order: [Int]) {
  require (every x in a { set.has(x) }), every x in b { not set.has(x) }
  claim merges(a, b).count_of(order) == Int(only(order, set) == a and apart_from(order, set) == b)
  decreases a.size + b.size

  unfold merges(a, b)
  if a.size > 0 and b.size > 0 {
    lists.count_of_after(a[0], merges(a[1..], b), order)
    lists.count_of_after(b[0], merges(a, b[1..]), order)
    if order.size > 0 {
      by_first(order, set)
      merged_once(set, a[1..], b, order[1..])
      merged_once(set, a, b[1..], order[1..])
    }
  }
}

pub proof fn count_at_after(first: Int, rests: [List<Int>], item: Int, at: Int) {
  claim after(first, rests).count(order => position(order, item) == at)
    == if first == item {
      if at == 0 { rests.size } else { 0 }
    } else {
      rests.count(order => position(order, item) == at - 1)
    }
}

pub proof fn count_merges_at(a: [Int], b: [Int], item: Int, at: Int) {
  require a.has(item), not b.has(item)

  spec own = position(a, item)
  claim merges(a, b).count(order => position(order, item) == at)
    == merges_around(own, a.size - 1 - own, b.size, at - own)

  decreases a.size + b.size

  unfold merges(a, b)
  if b.size > 0 {
    count_at_after(a[0], merges(a[1..], b), item, at)
    count_at_after(b[0], merges(a, b[1..]), item, at)
    count_merges_at(a, b[1..], item, at - 1)
    if own > 0 {
      count_merges_at(a[1..], b, item, at - 1)
      prove merge_count(own, at - own)
        == merge_count(own - 1, at - own) + merge_count(own, at - own - 1)
    }
  } else {
    prove a + b == a
  }
}

// How many items from outside `set` come before the item.
pub spec fn others_before(order: [Int], set: [Int], item: Int) -> Int {
  position(order, item) - position(only(order, set), item)
}

// Which of two items comes first can be told from the two rows, and where they merge.
pub proof fn compared(order: [Int], set: [Int], first: Int, second: Int) {
  require set.has(first), order.has(first)
  claim 0 <= others_before(order, set, first) <= apart_from(order, set).size
  claim (position(order, first) < position(order, second))
    == if set.has(second) {
      position(only(order, set), first) < position(only(order, set), second)
    } else {
      others_before(order, set, first) <= position(apart_from(order, set), second)
    }

  decreases order.size

  if order[0] != first { compared(order[1..], set, first, second) }
}
