// General facts about lists, for the proofs of the counts.

pub spec fn is_distinct(xs: [Int]) -> Bool { xs.all_distinct(x => x) }

pub spec fn is_ascending(xs: [Int]) -> Bool {
  every j in 0..xs.size {
    every i in 0..j { xs[i] < xs[j] }
  }
}

pub spec fn same_members(a: [Int], b: [Int]) -> Bool {
  (every x in a { b.has(x) }) and every x in b { a.has(x) }
}

pub proof fn members_of_range(xs: [Int], end: Int) {
  claim same_members(xs, range_list(0, end))
    == ((every x in xs { 0 <= x < end }) and every x in 0..end { xs.has(x) })

  prove every x in 0..end { range_list(0, end)[x] == x and range_list(0, end).has(x) }
  prove every x in range_list(0, end) { 0 <= x < end }

  if same_members(xs, range_list(0, end)) {
    prove every x in 0..end { xs.has(x) }
  } else if every x in xs { 0 <= x < end } {
    prove every x in xs { range_list(0, end).has(x) }
  }
}

pub spec fn minus(xs: [Int], gone: Int) -> [Int] {
  claim result.size <= xs.size and (result.size < xs.size) == xs.has(gone)

  xs.filter(x => x != gone)
}

pub proof fn minus_at(xs: [Int], at: Int) {
  require is_distinct(xs), 0 <= at < xs.size
  claim minus(xs, xs[at]) == xs[..at] + xs[at + 1..]
}

pub proof fn minus_is_distinct(xs: [Int], gone: Int) {
  require is_distinct(xs)
  claim is_distinct(minus(xs, gone))
  claim if xs.has(gone) { minus(xs, gone).size == xs.size - 1 }
}

pub proof fn distinct_counts<T: Exact>(xs: [T], x: T) {
  require xs.all_distinct(each => each)
  claim xs.count_of(x) == Int(any each in xs { identical(each, x) })
}

pub proof fn same_members_same_size(a: [Int], b: [Int]) {
  require is_distinct(a), is_distinct(b), same_members(a, b)
  claim a.size == b.size

  pigeonhole(a, x => x, b)
  pigeonhole(b, x => x, a)
}

// If only `key`'s piece can hold `wanted`, the joined pieces hold it as often as that piece is met.
pub proof fn count_of_in_pieces<T: Exact>(
  xs: [T],
  piece: fn(T) -> [List<Int>],
  key: T,
  wanted: [Int],
) {
  require every x in xs { identical(x, key) or piece(x).count_of(wanted) == 0 }
  claim xs.flat_map(piece).count_of(wanted) == xs.count_of(key) * piece(key).count_of(wanted)
}

pub proof fn count_in_pieces<T: Exact>(
  xs: [T],
  piece: fn(T) -> [List<Int>],
  test: fn([Int]) -> Bool,
) {
  claim xs.flat_map(piece).count(test) == xs.sum(x => piece(x).count(test))
  claim xs.flat_map(piece).size == xs.sum(x => piece(x).size)
}

// Puts `first` in front of each list.
pub spec fn after(first: Int, rests: [List<Int>]) -> [List<Int>] {
  claim result.size == rests.size

  rests.map(rest => [first] + rest)
}

pub proof fn count_of_after(first: Int, rests: [List<Int>], wanted: [Int]) {
  claim after(first, rests).count_of(wanted)
    == if wanted.size > 0 and wanted[0] == first { rests.count_of(wanted[1..]) } else { 0 }
}

// Where the list first has the item, or its size if it doesn't.
pub spec fn position(xs: [Int], item: Int) -> Int {
  claim 0 <= result <= xs.size and (result == xs.size or xs[result] == item)
  claim every i in 0..result { xs[i] != item }

  if xs.size == 0 or xs[0] == item { 0 } else { 1 + position(xs[1..], item) }
}

// Adds up a weight that only depends on a key, a key at a time.
pub proof fn sum_by_key<T: Exact>(xs: [T], key: fn(T) -> Int, end: Int, weight: fn(Int) -> Int) {
  require every x in xs { 0 <= key(x) < end }
  claim xs.sum(x => weight(key(x)))
    == range_list(0, end).sum(k => xs.count(x => key(x) == k) * weight(k))

  decreases xs.size

  if xs.size > 0 {
    sum_by_key(xs[1..], key, end, weight)
    sum_differs_at(
      range_list(0, end),
      key(xs[0]),
      k => xs.count(x => key(x) == k) * weight(k),
      k => xs[1..].count(x => key(x) == k) * weight(k),
    )
  }
}

pub proof fn count_by_key<T: Exact>(xs: [T], key: fn(T) -> Int, end: Int) {
  require end >= 0, every x in xs { key(x) >= 0 }
  claim xs.count(x => key(x) < end) == range_list(0, end).sum(k => xs.count(x => key(x) == k))
  decreases end

  if end > 0 { count_by_key(xs, key, end - 1) }
}

pub proof fn sum_of_some<T: Exact>(xs: [T], term: fn(T) -> Int, test: fn(T) -> Bool, each: Int) {
  require every x in xs {
    term(x) == if test(x) { each } else { 0 }
  }

  claim xs.sum(term) == xs.count(test) * each
}

proof fn few_in_range(xs: [Int], start: Int, end: Int) {
  require is_distinct(xs), start <= end
  claim xs.count(x => start <= x < end) <= end - start

  pigeonhole_in_range(xs.filter(x => start <= x < end), x => x, start, end)
}

// If a list has each number below its size, any one of them says how many are lower.
pub proof fn count_below(xs: [Int], end: Int) {
  require is_distinct(xs), (every x in xs { 0 <= x < xs.size }), 0 <= end <= xs.size
  claim xs.count(x => x < end) == end

  few_in_range(xs, 0, end)
  few_in_range(xs, end, xs.size)
}

pub proof fn more_are_below(xs: [List<Int>], key: fn([Int]) -> Int, one: [Int], end: Int) {
  require xs.has(one)
  claim if key(one) < end {
    xs.count(x => key(x) < key(one)) < xs.count(x => key(x) < end)
  }
}

pub proof fn same_count(xs: [List<Int>], one: fn([Int]) -> Bool, other: fn([Int]) -> Bool) {
  require every x in xs { one(x) == other(x) }
  claim xs.count(one) == xs.count(other)
}

pub proof fn count_filtered(xs: [List<Int>], keep: fn([Int]) -> Bool, test: fn([Int]) -> Bool) {
  claim xs.filter(keep).count(test) == xs.count(x => keep(x) and test(x))
}

// A count over a range goes on over `size` more numbers, which `shifted` tests from 0.
pub proof fn count_further(start: Int, size: Int, test: fn(Int) -> Bool, shifted: fn(Int) -> Bool) {
  require start >= 0, size >= 0, every i in 0..size { shifted(i) == test(start + i) }
  claim range_list(0, start + size).count(test)
    == range_list(0, start).count(test) + range_list(0, size).count(shifted)
  decreases size

  if size > 0 { count_further(start, size - 1, test, shifted) }
}
